test wrap {
  [], 1, 10              => []
  [4, 5], 1, 10          => [2]
  [5, 5], 1, 10          => [1, 2]
  [10, 0, 10], 0, 10     => [2, 3]
  [3, 3, 3, 3], 1, 11    => [2, 4]
  [9, 2, 2, 2, 2], 1, 12 => [1, 5]
}

type Width = Size where it <= 12
type Widths = List<Width> where 1 <= it.size <= 7

// How many rows there are, and how wide the widest is.
fn measure(ends: [Size], widths: [Size], gap: Size) -> (Int, Int) {
  var start = 0, widest = 0
  for end in ends {
    widest = max(widest, widths[start..end].sum() + gap * (end - start - 1))
    start = end
  }

  (ends.size, widest)
}

test "no other breaks give fewer rows, or narrower ones" (words: Widths, gap: Width, spare: Width) {
  widths = words.map(width => Size(width))
  room = 12 + spare
  chosen = measure(wrap(widths, gap, room), widths, gap)
  expect chosen.1 <= room

  for breaks in 0..1 << (widths.size - 1) {
    var ends = List<Size>()
    for end in 1..widths.size {
      if (breaks >> (end - 1)) & 1 == 1 { ends.push(end) }
    }

    ends.push(widths.size)
    other = measure(ends, widths, gap)
    if other.1 <= room { expect chosen <= other }
  }
}
