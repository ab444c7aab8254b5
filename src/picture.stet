// Paints one picture's bytes, in blocks as wide as a cache line.
//
// Painting goes down a block with one vector operation for each row. A mask leaves alone whatever
// else is in the block, so a thin slice costs no more than one operation a row.

pub const block_size = 64

// Bytes `left..right` of each of the rows `top..bottom`.
pub data Patch { left: u32, right: u32, top: u32, bottom: u32 }

// Where a patch's top left byte is in some other bytes, and how long their rows are. Those bytes
// have to go on for a block before the patch and after it.
pub data Origin { at: Size, stride: u32 }

// Changes a patch by exclusive or. Where the picture is blank that draws the source, and flipping
// it a second time undoes the first.
pub inline fn flip(edit picture: [u8], stride: u32, patch: Patch, source: [u8], origin: Origin) {
  for block in patch.left.round_down(block_size)..patch.right by block_size {
    flip_block(edit picture, stride, block, patch, source, origin)
  }
}

// Flips the part of a patch that's in the block that starts at this byte of each row.
inline fn flip_block(
  edit picture: [u8],
  stride: u32,
  block: Int,
  patch: Patch,
  source: [u8],
  origin: Origin,
) {
  mask = mask_of(block, patch)
  var at = Int(patch.top) * stride + block, from = origin.at + block - patch.left
  end = Int(patch.bottom) * stride + block
  whole_end = min(end, picture.size - block_size + 1)
  while at < whole_end {
    edit bytes = picture[at..at + block_size]
    flips = source[from..from + block_size]
    for k in 0..block_size { bytes[k] ^= flips[k] & mask[k] }
    at += stride
    from += origin.stride
  }

  // The picture may end inside a block.
  while at < end {
    for k in max(0, patch.left - block)..min(block_size, patch.right - block) {
      picture[at + k] ^= source[from + k]
    }

    at += stride
    from += origin.stride
  }
}

// Blanks a patch, and the rest of the blocks that it's in.
pub inline fn clear(edit picture: [u8], stride: u32, patch: Patch) {
  if patch.top >= patch.bottom { return }
  for block in patch.left.round_down(block_size)..patch.right by block_size {
    clear_block(edit picture, stride, block, patch.top, patch.bottom)
  }
}

// Blanks these rows of the block that starts at this byte of each row.
inline fn clear_block(edit picture: [u8], stride: u32, block: Int, top: u32, bottom: u32) {
  var at = Int(top) * stride + block
  end = Int(bottom) * stride + block
  if block + block_size <= stride {
    while at < end {
      picture[at..at + block_size].copy_from([u8(0); block_size])
      at += stride
    }
  } else {
    while at < end {
      picture[at..at + stride - block].fill(0)
      at += stride
    }
  }
}

inline fn mask_of(block: Int, patch: Patch) -> [u8; block_size] {
  from = u8(max(0, patch.left - block))
  to = u8(min(block_size, patch.right - block))
  var mask = [u8(0); block_size]
  for k in 0..block_size {
    mask[k] = if (from <= u8(k)) & (u8(k) < to) { 255 } else { 0 }
  }

  mask
}
