// Paints one picture's bytes, in blocks as wide as a cache line.
//
// Painting goes down a block with one vector operation for each row. A mask leaves alone whatever
// else is in the block, so a thin slice costs no more than one operation a row.

pub const block_size = 64

// Bytes `left..right` of each of the rows `top..bottom`.
pub data Patch { left: u32, right: u32, top: u32, bottom: u32 }

// Where a patch's top left byte is in some other bytes, and how long their rows are.
pub data Origin { at: Size, stride: u32 }

pub spec fn Origin.byte(self, source: [u8], x: Int, y: Int) -> u8 {
  source.get(@at + y * @stride + x) else 0
}

// Byte x of row y.
pub spec data Spot { x: Int, y: Int }

pub spec fn spot_of(at: Int, stride: Int) -> Spot {
  opaque

  claim if at >= 0 and stride > 0 {
    0 <= result.x < stride and 0 <= result.y and at == result.y * stride + result.x
  }

  if stride > 0 { Spot { x: at % stride, y: at / stride } } else { Spot { x: 0, y: 0 } }
}

pub spec fn Patch.has(self, spot: Spot) -> Bool {
  @left <= spot.x < @right and @top <= spot.y < @bottom
}

// The patch neither runs past the end of a row, where it would paint into the next one, nor goes
// below the last.
pub spec fn Patch.is_inside(self, size: Int, stride: Int) -> Bool {
  @left < @right <= stride and @top <= @bottom and @bottom * stride <= size
}

// The source has all of the patch, and goes on for a block before it and after it.
pub spec fn Patch.is_in_source(self, size: Int, origin: Origin) -> Bool {
  block_size <= origin.at
    and origin.at + (@bottom - 1 - @top) * origin.stride + @right - @left + block_size <= size
}

pub spec fn Patch.source_byte(self, source: [u8], origin: Origin, spot: Spot) -> u8 {
  origin.byte(source, spot.x - @left, spot.y - @top)
}

// A patch that's being flipped, with the picture as it was before.
pub spec data Flip { was: [u8], stride: Int, patch: Patch, source: [u8], origin: Origin }

// What the patch has in bytes `left..right` of the rows above `bottom` has been flipped, and
// nothing else has changed.
pub spec fn Flip.is_done(self, now: [u8], left: Int, right: Int, bottom: Int) -> Bool {
  now.size == @was.size and every at in 0..now.size {
    spot = spot_of(at, @stride)
    is_flipped = @patch.has(spot) and left <= spot.x < right and spot.y < bottom
    now[at] == @was[at] ^ if is_flipped { @patch.source_byte(@source, @origin, spot) } else { 0 }
  }
}

// Changes a patch by exclusive or. Where the picture is blank that draws the source, and flipping
// it a second time undoes the first.
pub inline fn flip(edit picture: [u8], stride: u32, patch: Patch, source: [u8], origin: Origin) {
  spec job = Flip { was: old picture, stride, patch, source, origin }

  proved require patch.is_inside(picture.size, stride), patch.is_in_source(source.size, origin)

  claim never panics
  claim job.is_done(picture, patch.left, patch.right, patch.bottom)

  for block in patch.left.round_down(block_size)..patch.right by block_size {
    invariant job.is_done(picture, patch.left, block, patch.bottom)

    flip_block(edit picture, stride, block, patch, source, origin)
  }
}

// Flips the part of a patch that's in the block that starts at this byte of each row.
inline fn flip_block(
  edit picture: [u8],
  stride: u32,
  block: Int,
  patch: Patch,
  source: [u8],
  origin: Origin,
) {
  spec job = Flip { was: old picture, stride, patch, source, origin }

  proved require patch.is_inside(picture.size, stride), patch.is_in_source(source.size, origin)
  proved require 0 <= block < patch.right, patch.left < block + block_size

  claim never panics
  claim job.is_done(picture, block, block + block_size, patch.bottom)

  mask = mask_of(block, patch)
  var at = Int(patch.top) * stride + block, from = origin.at + block - patch.left
  end = Int(patch.bottom) * stride + block
  whole_end = min(end, picture.size - block_size + 1)
  spec var y = Int(patch.top)
  while at < whole_end {
    invariant patch.top <= y and at == y * stride + block
    invariant from == origin.at + (y - patch.top) * origin.stride + block - patch.left
    invariant job.is_done(picture, block, block + block_size, y)

    flip_vector(edit picture[at..at + block_size], source[from..from + block_size], mask)
    at += stride
    from += origin.stride
    spec y += 1
  }

  // The picture may end inside a block.
  while at < end {
    invariant patch.top <= y and at == y * stride + block
    invariant from == origin.at + (y - patch.top) * origin.stride + block - patch.left
    invariant job.is_done(picture, block, block + block_size, y)

    proof row_is_contiguous(picture.size, stride, y)
    for k in max(0, patch.left - block)..min(block_size, patch.right - block) {
      picture[at + k] ^= source[from + k]
    }

    at += stride
    from += origin.stride
    spec y += 1
  }
}

inline fn flip_vector(edit bytes: [u8], flips: [u8], mask: [u8; block_size]) {
  require bytes.size == block_size, flips.size == block_size

  claim every k in 0..block_size {
    if mask[k] == 0 { bytes[k] == (old bytes)[k] }
  }

  claim every k in 0..block_size {
    if mask[k] == 255 { bytes[k] == (old bytes)[k] ^ flips[k] }
  }

  for k in 0..block_size { bytes[k] ^= flips[k] & mask[k] }
}

pub proof fn row_is_contiguous(size: Int, stride: Int, y: Int) {
  require stride > 0

  claim every at in 0..size {
    spot = spot_of(at, stride)
    if y * stride <= at < y * stride + stride {
      spot.y == y and spot.x == at - y * stride
    } else {
      spot.y != y
    }
  }
}

// Whether a spot is in one of the blocks that the patch is in.
pub spec fn Patch.blocks_have(self, spot: Spot) -> Bool {
  @left - @left % block_size <= spot.x < (@right + block_size - 1) / block_size * block_size
    and @top <= spot.y < @bottom
}

// Blanks a patch, and the rest of the blocks that it's in.
pub inline fn clear(edit picture: [u8], stride: u32, patch: Patch) {
  proved require patch.top >= patch.bottom or patch.is_inside(picture.size, stride)

  claim never panics
  claim every at in 0..picture.size {
    picture[at] == if patch.blocks_have(spot_of(at, stride)) { 0 } else { (old picture)[at] }
  }

  if patch.top >= patch.bottom { return }
  for block in patch.left.round_down(block_size)..patch.right by block_size {
    invariant every at in 0..picture.size {
      spot = spot_of(at, stride)
      picture[at] == if patch.blocks_have(spot) and spot.x < block { 0 } else { (old picture)[at] }
    }

    prove block % block_size == 0
    clear_block(edit picture, stride, block, patch.top, patch.bottom)
  }
}

// Blanks these rows of the block that starts at this byte of each row.
inline fn clear_block(edit picture: [u8], stride: u32, block: Int, top: u32, bottom: u32) {
  proved require 0 <= block < stride, top <= bottom, bottom * stride <= picture.size

  claim never panics
  claim is_cleared(picture, old picture, stride, block, top, bottom)

  var at = Int(top) * stride + block
  end = Int(bottom) * stride + block
  spec var y = Int(top)
  if block + block_size <= stride {
    while at < end {
      invariant top <= y <= bottom and at == y * stride + block
      invariant is_cleared(picture, old picture, stride, block, top, y)

      picture[at..at + block_size].copy_from([u8(0); block_size])
      at += stride
      spec y += 1
    }
  } else {
    while at < end {
      invariant top <= y <= bottom and at == y * stride + block
      invariant is_cleared(picture, old picture, stride, block, top, y)

      picture[at..at + stride - block].fill(0)
      at += stride
      spec y += 1
    }
  }
}

spec fn is_cleared(now: [u8], was: [u8], stride: Int, block: Int, top: Int, bottom: Int) -> Bool {
  now.size == was.size and every at in 0..now.size {
    spot = spot_of(at, stride)
    now[at]
      == if block <= spot.x < block + block_size and top <= spot.y < bottom { 0 } else { was[at] }
  }
}

inline fn mask_of(block: Int, patch: Patch) -> [u8; block_size] {
  proved require 0 <= block < patch.right, patch.left < block + block_size

  claim every k in 0..block_size {
    result[k] == if patch.left <= block + k < patch.right { 255 } else { 0 }
  }

  from = u8(max(0, patch.left - block))
  to = u8(min(block_size, patch.right - block))
  var mask = [u8(0); block_size]
  for k in 0..block_size {
    mask[k] = if (from <= u8(k)) & (u8(k) < to) { 255 } else { 0 }
  }

  mask
}
