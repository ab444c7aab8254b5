// Runs of fill, outline and shadow, which is how a song keeps its lettering.
//
// A run is 16 bits. From the top, they are:
//
//   2 bits    what's behind it: no shadow that shows, a whole one, or part of one
//   2 bits    the topmost layer: shadow, outline or fill
//   8 bits    how much that layer covers, so a shadow of 0 is nothing at all
//   4 bits    its length, less one
//
// The first twelve are its paint. If it's over part of a shadow, the next item says how much.
part proofs/runs

import masks
import ./color { Coverage }
import ./style { Style }

pub const longest_run = 16
const outline_layer: u16 = 1 << 8
const fill_layer: u16 = 2 << 8
const over_shadow: u16 = 1 << 10
pub const over_partial_shadow: u16 = 2 << 10

// One pixel of a run.
pub spec data Dot { paint: u16, partial_shadow: u8 }

pub spec fn dot_of(paint: u16, shadow: u16) -> Dot {
  Dot { paint, partial_shadow: if paint >= over_partial_shadow { u8.wrap(shadow) } else { 0 } }
}

// A shadow has nothing behind it.
pub spec fn is_paint(paint: Int) -> Bool {
  0 <= paint < 256 or (0 <= paint < 3 << 10 and paint / 256 % 4 is 1 | 2)
}

// The run-time twin of `is_paint`. That has to stay a spec, since a `proved require` uses it
// (NOTES.md, "Importers").
pub inline fn check_is_paint(paint: u16) -> Bool {
  claim result == is_paint(paint)

  paint < outline_layer or (paint < 3 << 10 and paint / 256 % 4 is 1 | 2)
}

// How many items a run takes.
spec fn size_of(run: u16) -> Int {
  if run >> 4 >= over_partial_shadow { 2 } else { 1 }
}

pub spec fn are_runs(runs: [u16]) -> Bool {
  first = runs.first() else return true
  size = size_of(first)
  is_paint(first >> 4)
    and size <= runs.size
    and (size == 1 or runs[1] <= 255)
    and are_runs(runs[size..])
}

// The pixels that some runs stand for.
pub spec fn dots_of(runs: [u16]) -> [Dot] {
  first = runs.first() else return []
  dot = dot_of(first >> 4, runs.get(1) else 0)
  repeated(dot, (first & 15) + 1) + dots_of(runs[min(size_of(first), runs.size)..])
}

spec fn repeated(dot: Dot, count: Int) -> [Dot] {
  claim result.size == max(count, 0) and every each in result { each == dot }

  if count <= 0 { [] } else { repeated(dot, count - 1) + [dot] }
}

pub spec fn are_runs_for(runs: [u16], pixel_count: Int) -> Bool {
  are_runs(runs) and dots_of(runs).size == pixel_count
}

// The runs give back just the first `count` of these pixels.
spec fn encodes(runs: [u16], paints: [u16], shadows: [u8], count: Int) -> Bool {
  are_runs_for(runs, count)
    and count <= paints.size
    and count <= shadows.size
    and every at in 0..count { dots_of(runs)[at] == dot_of(paints[at], shadows[at]) }
}

// Under any fill the outline is whole, or else the style has none, so it needn't be kept.
pub inline fn paint_of(fill: u16, outline: u16, shadow: u16) -> u16 {
  claim if fill <= 255 and outline <= 255 and shadow <= 255 { is_paint(result) }
  claim fill == 0 or result != 0

  behind = if shadow == 0 {
    u16(0)
  } else if shadow == 255 {
    over_shadow
  } else {
    over_partial_shadow
  }

  if fill > 0 {
    behind | fill_layer | fill
  } else if outline > 0 {
    behind | outline_layer | outline
  } else {
    shadow
  }
}

pub fn coverage_of(paint: u16, partial_shadow: u8, style: Style) -> Coverage {
  amount = u8(paint & 255)
  shadow = if paint & over_shadow != 0 { u8(255) } else { partial_shadow }
  if paint & fill_layer != 0 {
    Coverage { fill: amount, outline: if style.outline > 0 { 255 } else { 0 }, shadow }
  } else if paint & outline_layer != 0 {
    Coverage { fill: 0, outline: amount, shadow }
  } else {
    Coverage { fill: 0, outline: 0, shadow: amount }
  }
}

// A dot gives back the coverage that it was made from.
pub proof fn paint_keeps_its_coverage(coverage: Coverage, style: Style) {
  spec dot = dot_of(paint_of(coverage.fill, coverage.outline, coverage.shadow), coverage.shadow)

  require coverage.fill == 0 or coverage.outline == if style.outline > 0 { 255 } else { 0 }

  claim coverage_of(dot.paint, dot.partial_shadow, style) == coverage
}

// How far past its last pixel `encode` reads.
pub const lookahead = 65

// Returns the runs of the first `count` pixels, given each one's paint and shadow.
pub simd fn encode(paints: [u16], shadows: [u8], count: Size) -> List<u16> {
  require count + lookahead <= paints.size, count + lookahead <= shadows.size
  proved require paints.all(paint => is_paint(paint))

  claim encodes(result, paints, shadows, count)

  var runs = List<u16>(), start = 0
  runs.reserve(count / 3)
  for block in 0..count by 64 {
    invariant 0 <= start <= block
      and (start < count or count == 0)
      and encodes(runs, paints, shadows, start)
    invariant every at in start..block { not is_end(paints, count, at) }

    these = paints[block..block + lookahead]
    var ends = ends_in(these, count - block)
    prove every k in 0..64 { has_bit(ends, k) == is_end(paints, count, block + k) }
    while ends != 0 {
      invariant 0 <= start <= min(count, block + 64) and encodes(runs, paints, shadows, start)
      invariant every k in 0..64 {
        has_bit(ends, k) == (start <= block + k and is_end(paints, count, block + k))
      }

      k = masks.first_set_bit(ends)
      ends = masks.clear_first_set_bit(ends)
      paint = these[k]
      prove every at in start..block + k { not is_end(paints, count, at) }

      proof stretch_is_even(paints, count, start, block + k)
      while block + k - start >= longest_run {
        invariant 0 <= start <= block + k and encodes(runs, paints, shadows, start)
        invariant every at in start..block + k {
          paints[at] == paint and paint < over_partial_shadow
        }

        proof one_more_run(runs, paints, shadows, start, longest_run)
        runs.push(run_of(paint, longest_run))
        start += longest_run
      }

      proof one_more_run(runs, paints, shadows, start, block + k + 1 - start)
      runs.push(run_of(paint, block + k + 1 - start))
      if paint >= over_partial_shadow { runs.push(shadows[block + k]) }
      start = block + k + 1
    }

    prove start == count or is_end(paints, count, count - 1)
  }

  runs
}

// Returns a bit for each of the next 64 pixels that ends a run. There are `left` of them in all.
inline fn ends_in(paints: [u16], left: Int) -> u64 {
  require paints.size == lookahead, left > 0

  claim every k in 0..64 { has_bit(result, k) == is_end(paints, left, k) }

  ends = masks.bitmask_x64(k => (paints[k] != paints[k + 1]) | (paints[k] >= over_partial_shadow))
  if left > 64 { return ends }
  last = u64(1) << (left - 1)

  (ends & (last - 1)) | last
}

inline fn run_of(paint: u16, length: Int) -> u16 {
  require 1 <= length <= longest_run

  claim if is_paint(paint) { result >> 4 == paint and (result & 15) + 1 == length }

  (paint <<% 4) | u16(length - 1)
}
