// What a page looks like, a byte at a time. This is only for claims, and is never built.
//
// It knows nothing of sprites, blocks, bands or what was on the screen before.
import ./frame { Frame }
import ./page { Slice }
import ./picture { Spot, spot_of }
import ./pieces { Pieces }
import ./planes { Plane }
import ./runs { Dot, dots_of }
import ./shades { Shade, dot_shade, shade_has_both_looks }
import ./style { Style }
import ./sweep { Highlight }

// What a song's pieces look like. Sprites are only ever a copy of this.
pub spec data Art { pieces: Pieces, style: Style }

pub spec fn Art.dots(self, number: Size) -> [Dot] {
  opaque
  if number < @pieces.all.size { dots_of(@pieces.runs_of(number)) } else { [] }
}

// What a slice's runs have for a pixel of the screen.
pub spec fn Art.dot(self, slice: Slice, x: Int, y: Int) -> Dot? {
  if not slice.has(x, y) { return none }
  width = @pieces.all.get(slice.piece)?.width else 0
  @dots(slice.piece).get((y - slice.y) * width + slice.skipped + x - slice.x)
}

pub spec fn Art.draws(self, slice: Slice, x: Int, y: Int) -> Bool {
  @dot(slice, x, y) is some(dot) and dot.paint != 0
}

pub spec fn Art.shade(self, slice: Slice, x: Int, y: Int) -> Shade {
  if @dot(slice, x, y) is some(dot) {
    dot_shade(dot, @style)
  } else {
    Shade { unsung: 0, flips: 0 }
  }
}

pub proof fn slice_draws_its_piece(art: Art, slice: Slice, x: Int, y: Int) {
  spec corner = slice.corner(art.pieces.all[slice.piece])

  require slice.is_cut_from(art.pieces.all), art.draws(slice, x, y)

  claim art.pieces.draws(slice.piece, Spot { x: x - corner.0, y: y - corner.1 })
}

pub spec fn Art.byte(self, slice: Slice, plane: Plane, spot: Spot) -> u8 {
  opaque

  claim slice.has(plane.column(spot), spot.y) or result == 0

  plane.byte(@shade(slice, plane.column(spot), spot.y), spot.x.floor_mod(plane.depth))
}

// What one slice puts in a byte of the color picture or the key. Only its own syllable lights it.
pub spec fn Art.drawn(self, slice: Slice, lit: Highlight, plane: Plane, spot: Spot) -> u8 {
  is_sung = lit.lights(slice.syllable, plane.column(spot))
  @byte(slice, plane, spot) ^ if is_sung { @byte(slice, plane.flips(), spot) } else { 0 }
}

// What all of these slices put there.
pub spec fn Art.shown(self, slices: [Slice], lit: Highlight, plane: Plane, spot: Spot) -> u8 {
  last = slices.last() else return 0
  @shown(slices[..slices.size - 1], lit, plane, spot) ^ @drawn(last, lit, plane, spot)
}

// Both pictures have these slices, lit this far, and nothing else.
pub spec fn Art.is_in(self, frame: Frame, slices: [Slice], lit: Highlight) -> Bool {
  (every at, byte in frame.color {
    byte == @shown(slices, lit, :color, spot_of(at, 3 * frame.width))
  }) and every at, byte in frame.key { byte == @shown(slices, lit, :key, spot_of(at, frame.width)) }
}

pub proof fn undrawn_adds_nothing(
  art: Art,
  slice: Slice,
  lit: Highlight,
  plane: Plane,
  spot: Spot,
) {
  require not art.draws(slice, plane.column(spot), spot.y)

  claim art.drawn(slice, lit, plane, spot) == 0

  if art.dot(slice, plane.column(spot), spot.y) is some(dot) {
    shade_has_both_looks(dot, art.style)
  }
}

// A byte comes from slices `first..end` alone, if the others put nothing in it.
pub proof fn others_add_nothing(
  art: Art,
  slices: [Slice],
  first: Int,
  end: Int,
  lit: Highlight,
  plane: Plane,
  spot: Spot,
) {
  require 0 <= first <= end <= slices.size
  require every at, slice in slices { first <= at < end or art.drawn(slice, lit, plane, spot) == 0 }
  decreases slices.size

  claim art.shown(slices, lit, plane, spot) == art.shown(slices[first..end], lit, plane, spot)

  last = slices.size - 1
  if last >= 0 {
    others_add_nothing(art, slices[..last], min(first, last), min(end, last), lit, plane, spot)
  }
}
