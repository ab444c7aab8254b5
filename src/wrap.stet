// Breaks a line into rows. It only sees whole words, so it can't split one.

part proofs/wrap

// Returns how many words have been used by the end of each row. It takes as few rows as it can, and
// then evens them out, so that a last word isn't left on its own.
pub fn wrap(widths: [Size], gap: Size, room: Size) -> List<Size> {
  require widths.all(width => width <= room)

  claim is_wrapping(result, widths, gap, room)

  // No other breaks give fewer rows.
  claim is_fewest(result.size, widths, gap, room)

  // If any others give as few, with none wider than some limit, then none of these is either.
  claim every other: List<Size>, limit: Size {
    if is_wrapping(other, widths, gap, limit) and other.size <= result.size {
      is_wrapping(result, widths, gap, limit)
    }
  }

  var best = fill_rows(widths, gap, room)
  var too_narrow = (widths.max() else 0) - 1, wide_enough = room
  proof no_row_is_narrower_than_its_words(widths, gap, too_narrow, best.size + 1)
  while wide_enough - too_narrow > 1 {
    invariant too_narrow < wide_enough <= room and widths.all(width => width <= too_narrow + 1)
    invariant is_wrapping(best, widths, gap, wide_enough)
      and is_fewest(best.size, widths, gap, room)
    invariant widths.is_empty() or is_fewest(best.size + 1, widths, gap, too_narrow)

    middle = (too_narrow + wide_enough) / 2
    ends = fill_rows(widths, gap, middle)
    if ends.size <= best.size {
      best = ends
      wide_enough = middle
    } else {
      too_narrow = middle
    }
  }

  best
}

// Puts as many words in each row as will fit.
fn fill_rows(widths: [Size], gap: Size, room: Size) -> List<Size> {
  proved require widths.all(width => width <= room)

  claim is_wrapping(result, widths, gap, room) and is_fewest(result.size, widths, gap, room)

  var ends = List<Size>(), start: Size = 0
  while start < widths.size {
    // No row so far could have taken another word.
    invariant start == (ends.last() else 0) and are_full(ends, widths, gap, room)

    start = row_end(widths, start, gap, room)
    ends.push(start)
  }

  proof full_rows_are_fewest(ends, widths, gap, room)
  ends
}

fn row_end(widths: [Size], start: Size, gap: Size, room: Size) -> Size {
  require start < widths.size, widths[start] <= room

  // This stands alone, so that an importer's `must terminate` can see that `fill_rows` moves on.
  claim start < result <= widths.size
  claim row_width(widths[start..result], gap) <= room
  claim result == widths.size or row_width(widths[start..result + 1], gap) > room

  var end = start + 1, used: Int = widths[start]
  while end < widths.size and used + gap + widths[end] <= room {
    invariant start < end <= widths.size and used == row_width(widths[start..end], gap)

    used += gap + widths[end]
    end += 1
  }

  end
}

spec fn row_width(widths: [Size], gap: Size) -> Int { widths.sum() + gap * (widths.size - 1) }

// Each word is in exactly one row, in order, and no row is empty or too wide.
pub spec fn is_wrapping(ends: [Size], widths: [Size], gap: Size, room: Int) -> Bool {
  (ends.last() else 0) == widths.size and every row, end in ends {
    start = if row == 0 { 0 } else { ends[row - 1] }
    start < end <= widths.size and row_width(widths[start..end], gap) <= room
  }
}

// No wrapping with this much room has fewer rows than this.
spec fn is_fewest(row_count: Int, widths: [Size], gap: Size, room: Int) -> Bool {
  every other: List<Size> {
    if is_wrapping(other, widths, gap, room) { row_count <= other.size }
  }
}
