// Returns each pixel's paint, and how much of a partial shadow is behind it.
pub fn decoded(runs: [u16]) -> List<(u16, u16)> {
  var pixels = List<(u16, u16)>(), next = 0
  while next < runs.size {
    (paint, length) = (runs[next] >> 4, (runs[next] & 15) + 1)
    is_partial = paint >= over_partial_shadow
    pixels.grow_by(length, (paint, if is_partial { runs[next + 1] } else { 0 }))
    next += 1 + Int(is_partial)
  }

  pixels
}

test "runs give back the pixels that they were made from" (stretches: List<(u8, u8, u8, u8)>) {
  var paints = List<u16>(), shadows = List<u8>()
  for (fill, outline, shadow, length) in stretches {
    paints.grow_by(length % 70, paint_of(fill, outline, shadow))
    shadows.grow_by(length % 70, shadow)
  }

  expected = List.filled_by(paints.size, at => {
    (paints[at], if paints[at] >= over_partial_shadow { u16(shadows[at]) } else { 0 })
  })

  paints.grow_by(lookahead, paints.last() else 0)
  shadows.grow_by(lookahead, 0)
  expect decoded(encode(paints, shadows, expected.size)) == expected
}
