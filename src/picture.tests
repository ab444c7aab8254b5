// The rows may be shorter than a block, or not a multiple of one, and the last ends the picture.
type Stride = u32 where 1 <= it <= 200

fn noise(size: Int) -> List<u8> { List.filled_by(size, at => u8(1 + at * 37 % 255)) }

test "a flip changes just its patch" (stride: Stride, left: u8, width: u8, top: Bool) {
  from = left % stride
  patch = Patch {
    left: from,
    right: from + 1 + width % (stride - from),
    top: u32(Int(top)),
    bottom: 3,
  }

  source = noise(2 * block_size + 3 * 211)
  var picture = noise(3 * stride), expected = noise(3 * stride)
  flip(edit picture, stride, patch, source, Origin { at: block_size, stride: 211 })
  for y in patch.top..patch.bottom {
    for x in patch.left..patch.right {
      expected[y * stride + x] ^= source[block_size + (y - patch.top) * 211 + (x - patch.left)]
    }
  }

  expect picture == expected
}

test "clearing takes whole blocks, but stops at the end of each row" (stride: Stride, x: u8) {
  block = Int(x % stride).round_down(block_size)
  var picture = noise(3 * stride)
  clear(edit picture, stride, Patch { left: x % stride, right: x % stride + 1, top: 1, bottom: 3 })
  for at, byte in picture {
    expect (byte == 0) == (at >= stride and block <= at % stride < block + block_size)
  }
}
