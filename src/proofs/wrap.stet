// Why filling each row in turn takes the fewest rows.
part of wrap

// No row has room for the word after it.
spec fn are_full(ends: [Size], widths: [Size], gap: Size, room: Int) -> Bool {
  every row, end in ends {
    start = if row == 0 { 0 } else { ends[row - 1] }
    start < end <= widths.size
      and (end == widths.size or row_width(widths[start..end + 1], gap) > room)
  }
}

proof fn more_words_are_wider(
  widths: [Size],
  gap: Size,
  first: Int,
  start: Int,
  end: Int,
  last: Int,
) {
  require 0 <= first <= start <= end <= last <= widths.size

  claim row_width(widths[start..end], gap) <= row_width(widths[first..last], gap)
}

// After any number of rows, full ones have used at least as many words as any others.
proof fn full_rows_stay_ahead(
  ends: [Size],
  other: [Size],
  widths: [Size],
  gap: Size,
  room: Int,
  row: Int,
) {
  require are_full(ends, widths, gap, room), is_wrapping(other, widths, gap, room)
  require 0 <= row < min(ends.size, other.size)
  decreases row

  claim other[row] <= ends[row]

  if row > 0 {
    full_rows_stay_ahead(ends, other, widths, gap, room, row - 1)
  }

  if other[row] > ends[row] {
    (first, start) = if row == 0 { (0, 0) } else { (Int(other[row - 1]), Int(ends[row - 1])) }
    more_words_are_wider(widths, gap, first, start, ends[row] + 1, other[row])
  }
}

proof fn full_rows_are_fewest(ends: [Size], widths: [Size], gap: Size, room: Int) {
  require are_full(ends, widths, gap, room)

  claim every other: List<Size> {
    if is_wrapping(other, widths, gap, room) { ends.size <= other.size }
  } by {
    if 0 < other.size < ends.size {
      full_rows_stay_ahead(ends, other, widths, gap, room, other.size - 1)
    }
  }
}

// If a word doesn't fit, there's no wrapping at all.
proof fn no_row_is_narrower_than_its_words(widths: [Size], gap: Size, room: Int, row_count: Int) {
  require widths.is_empty() or widths.any(width => width > room)

  claim widths.is_empty() or is_fewest(row_count, widths, gap, room)

  if widths.find_where(width => width > room) is some(word) {
    prove every other: List<Size> { not is_wrapping(other, widths, gap, room) } by {
      row = other.find_where(end => word < end) else 0
      more_words_are_wider(
        widths,
        gap,
        if row == 0 { 0 } else { other[row - 1] },
        word,
        word + 1,
        other[row],
      )
    }
  }
}
