// Unpacks a piece's runs into planes, which are laid out as the pictures are.
import ./frame { longest_side }
import ./picture { Spot }
import ./pieces { Piece }
import ./runs { Dot, are_runs, are_runs_for, dots_of, longest_run }
import ./shades { Palette, Shade, byte_of, dot_shade, key_stays_put }
import ./style { Style }

// A sprite has a plane for each of these, row by row. A flip is the exclusive or of a sung byte and
// an unsung one, so it moves the highlight either way, and it's 0 where there's nothing to do.
pub table Plane | depth: u32 | offset: u32 {
  color         | 3          | 0
  key           | 1          | 3
  color_flips   | 3          | 4
  key_flips     | 1          | 7
}

pub spec fn Plane.flips(self) -> Plane {
  if self is :color | :color_flips { :color_flips } else { :key_flips }
}

// The column of the screen that one of a picture's bytes is in.
pub spec fn Plane.column(self, spot: Spot) -> Int {
  if @depth == 3 { spot.x.floor_div(3) } else { spot.x }
}

// What this plane has for one of a pixel's bytes.
pub spec fn Plane.byte(self, shade: Shade, channel: Int) -> u8 {
  match self {
    :color => byte_of(shade.unsung, channel)
    :key => byte_of(shade.unsung, 3)
    :color_flips => byte_of(shade.flips, channel)
    :key_flips => byte_of(shade.flips, 3)
  }
}

// The highlight changes nothing in a column outside the rows `top..bottom`.
pub data Extent { top: u16 = u16.max_value(), bottom: u16 = 0 }

pub spec fn Extent.has(self, y: Int) -> Bool { @top <= y < @bottom }

pub spec fn Extent.is_within(self, height: Int) -> Bool {
  self == (Extent {}) or @top < @bottom <= height
}

// Usually only the colors change as a syllable is sung, and then there's no plane for the key's
// flips.
pub spec fn has_key_flips(style: Style) -> Bool {
  style.sung.fill.alpha != style.unsung.fill.alpha
    or style.sung.outline.alpha != style.unsung.outline.alpha
    or style.sung.shadow.alpha != style.unsung.shadow.alpha
}

// The run-time twin of `has_key_flips`. That has to stay a spec, since a `proved require` uses it
// (NOTES.md, "Importers").
pub fn check_has_key_flips(style: Style) -> Bool {
  claim result == has_key_flips(style)

  not style.sung.has_key_of(style.unsung)
}

// Each plane has some pixels to spare, so that a vector can spill past its end.
pub fn plane_size(width: u16, height: u16) -> Int { Int(width) * height + 2 * longest_run }

pub simd fn unpack(
  piece: Piece,
  runs: [u16],
  palette: Palette,
  edit planes: [u8],
  edit extents: [Extent],
) {
  proved require are_runs_for(runs, piece.width * piece.height), extents.size == piece.width
  proved require planes.size == bytes_for(piece.width, piece.height, palette.style)

  claim never panics
  claim is_unpacked(planes, extents, piece.height, dots_of(runs), palette.style)

  size = plane_size(piece.width, piece.height)
  extents.fill(Extent {})
  spread(
    runs,
    palette,
    edit planes[..3 * size],
    edit planes[3 * size..4 * size],
    edit planes[4 * size..7 * size],
    edit planes[7 * size..],
  )
  widen(edit extents, planes[4 * size..7 * size], 3, piece.height)
  if planes.size > 7 * size { widen(edit extents, planes[7 * size..], 1, piece.height) }
  prove every x, extent in extents {
    every y in 0..piece.height {
      extent.has(y) or shade_at(dots_of(runs), palette.style, y * piece.width + x).flips == 0
    }
  } by {
    at = y * piece.width + x
    shade = shade_at(dots_of(runs), palette.style, at)
    prove every channel in 0..3 { byte_of(shade.flips, channel) == 0 } by {
      prove is_still(planes[4 * size..7 * size], 3 * piece.width, 3 * x + channel, y)
    }

    prove byte_of(shade.flips, 3) == 0 by {
      if planes.size > 7 * size {
        prove is_still(planes[7 * size..], piece.width, x, y)
      } else {
        key_stays_put(dots_of(runs)[at], palette.style)
      }
    }
  }
}

pub spec fn bytes_for(width: Int, height: Int, style: Style) -> Int {
  (width * height + 2 * longest_run) * if has_key_flips(style) { 8 } else { 7 }
}

pub spec fn shade_at(dots: [Dot], style: Style, at: Int) -> Shade {
  if dots.get(at) is some(dot) { dot_shade(dot, style) } else { Shade { unsung: 0, flips: 0 } }
}

// These bytes start with one plane of the first `count` dots.
spec fn has_plane(bytes: [u8], plane: Plane, dots: [Dot], style: Style, count: Int) -> Bool {
  plane.depth * count <= bytes.size and every at in 0..plane.depth * count {
    bytes[at] == plane.byte(shade_at(dots, style, at / plane.depth), at % plane.depth)
  }
}

// The planes have each dot's shade, and each column's extent has all of its flips.
pub spec fn is_unpacked(
  planes: [u8],
  extents: [Extent],
  height: Int,
  dots: [Dot],
  style: Style,
) -> Bool {
  opaque
  size = dots.size + 2 * longest_run
  dots.size == extents.size * height
    and planes.size == bytes_for(extents.size, height, style)
    and has_plane(planes[..3 * size], :color, dots, style, dots.size)
    and has_plane(planes[3 * size..4 * size], :key, dots, style, dots.size)
    and has_plane(planes[4 * size..7 * size], :color_flips, dots, style, dots.size)
    and (not has_key_flips(style)
      or has_plane(planes[7 * size..], :key_flips, dots, style, dots.size))
    and every x, extent in extents {
      extent.is_within(height) and every y in 0..height {
        extent.has(y) or shade_at(dots, style, y * extents.size + x).flips == 0
      }
    }
}

// Every run is written as long as a run can be, and the next one writes over what was too much.
simd fn spread(
  runs: [u16],
  palette: Palette,
  edit color: [u8],
  edit key: [u8],
  edit color_flips: [u8],
  edit key_flips: [u8],
) {
  spec dots = dots_of(runs)
  spec style = palette.style

  require color.size == 3 * key.size, color_flips.size == color.size
  require key_flips.is_empty() or key_flips.size == key.size
  proved require are_runs(runs), dots.size + longest_run <= key.size

  claim never panics
  claim has_plane(color, :color, dots, style, dots.size),
    has_plane(key, :key, dots, style, dots.size)
  claim has_plane(color_flips, :color_flips, dots, style, dots.size)
  claim key_flips.is_empty() or has_plane(key_flips, :key_flips, dots, style, dots.size)

  var next: Size = 0, at: Size = 0
  while next < runs.size {
    invariant at <= dots.size and dots[at..] == dots_of(runs[next..])
    invariant has_plane(color, :color, dots, style, at), has_plane(key, :key, dots, style, at)
    invariant has_plane(color_flips, :color_flips, dots, style, at)
    invariant key_flips.is_empty() or has_plane(key_flips, :key_flips, dots, style, at)

    (shade, length) = palette.read_run(runs, edit next)

    key[at..at + longest_run].copy_from([u8(shade.unsung >> 24); longest_run])
    color[3 * at..3 * (at + longest_run)].copy_from(repeated_color(shade.unsung))
    color_flips[3 * at..3 * (at + longest_run)].copy_from(repeated_color(shade.flips))
    if not key_flips.is_empty() {
      key_flips[at..at + longest_run].copy_from([u8(shade.flips >> 24); longest_run])
    }

    at += length
  }
}

inline fn repeated_color(pixel: u32) -> [u8; 3 * longest_run] {
  claim every k in 0..3 * longest_run { result[k] == byte_of(pixel, k % 3) }

  bytes = pixel.le_bytes()
  var row = [u8(0); 3 * longest_run]
  for k in 0..3 * longest_run { row[k] = bytes[k % 3] }
  row
}

// Makes each column's extent hold the rows in which it has any flips. It takes 255 rows at a time,
// so that it can count them in bytes.
inline fn widen(edit extents: [Extent], flips: [u8], depth: Int, height: u16) {
  proved require depth is 1 | 3, depth * extents.size * height + 32 <= flips.size
  proved require extents.size <= longest_side, every extent in extents { extent.is_within(height) }

  claim never panics
  claim has_grown(extents, old extents, height)
  claim holds_flips(extents, flips, depth, depth * extents.size, height)

  stride = depth * extents.size
  for start in 0..height by 255 {
    count = u8(min(255, height - start))
    for block in 0..stride by 32 {
      (rises, falls) = survey(flips, stride, block, start, count)
      for k in 0..min(32, stride - block) {
        invariant holds_flips(extents, flips, depth, stride, start)
        invariant holds_flips(extents, flips, depth, block + k, start + count)

        if falls[k] == 0 { continue }
        edit extent = extents[(block + k) / depth]
        extent.top = min(extent.top, u16(start + count - rises[k]))
        extent.bottom = max(extent.bottom, u16(start + falls[k]))
      }
    }
  }
}

// For 32 bytes of each of `count` rows, returns the most rows that there are from a flip to the
// bottom, and from the top to one.
inline fn survey(
  flips: [u8],
  stride: Int,
  block: Int,
  start: Int,
  count: u8,
) -> ([u8; 32], [u8; 32]) {
  proved require 0 <= block < stride <= 3 * longest_side, 0 <= start <= longest_side
  proved require (start + count) * stride + 32 <= flips.size

  claim never panics
  claim every k in 0..32 {
    (rise, fall) = (result.0[k], result.1[k])
    ((rise == 0 and fall == 0) or 0 <= count - rise < fall <= count)
      and every y in start..start + count {
        is_still(flips, stride, block + k, y) or count - rise <= y - start < fall
      }
  }

  var rises = [u8(0); 32], falls = [u8(0); 32], at = start * stride + block
  for y in 0..count {
    invariant at == (start + y) * stride + block
    invariant every k in 0..32 {
      ((rises[k] == 0 and falls[k] == 0) or 0 <= count - rises[k] < falls[k] <= y)
        and every done in start..start + y {
          is_still(flips, stride, block + k, done) or count - rises[k] <= done - start < falls[k]
        }
    }

    row = flips[at..at + 32]

    for k in 0..32 {
      rises[k] = max(rises[k], if row[k] == 0 { 0 } else { u8(count - y) })
      falls[k] = max(falls[k], if row[k] == 0 { 0 } else { u8(y + 1) })
    }

    at += stride
  }

  (rises, falls)
}

spec fn is_still(flips: [u8], stride: Int, x: Int, y: Int) -> Bool {
  opaque
  flips.get(y * stride + x) == 0
}

spec fn has_grown(extents: [Extent], was: [Extent], height: Int) -> Bool {
  extents.size == was.size and every x, extent in extents {
    extent.is_within(height) and extent.top <= was[x].top and was[x].bottom <= extent.bottom
  }
}

// The extents have each flip in the first `width` bytes of the first `height` rows.
spec fn holds_flips(extents: [Extent], flips: [u8], depth: Int, width: Int, height: Int) -> Bool {
  require depth is 1 | 3

  every x in 0..min(width, depth * extents.size) {
    every y in 0..height {
      is_still(flips, depth * extents.size, x, y)
        or extents[if depth == 3 { x / 3 } else { x }].has(y)
    }
  }
}
