// Why moving the highlight changes just the bits that differ between its two places.
part of paint

// The bits of one byte that differ between two places of the highlight.
spec fn difference(
  art: Art,
  slices: [Slice],
  one: Highlight,
  other: Highlight,
  plane: Plane,
  spot: Spot,
) -> u8 {
  opaque
  art.shown(slices, one, plane, spot) ^ art.shown(slices, other, plane, spot)
}

proof fn difference_grows(
  art: Art,
  slices: [Slice],
  at: Int,
  one: Highlight,
  other: Highlight,
  plane: Plane,
  spot: Spot,
) {
  spec x = plane.column(spot)
  spec is_crossed = one.lights(slices[at].syllable, x) != other.lights(slices[at].syllable, x)

  require 0 <= at < slices.size

  claim difference(art, slices[..at + 1], one, other, plane, spot)
    == difference(art, slices[..at], one, other, plane, spot)
      ^ if is_crossed { art.byte(slices[at], plane.flips(), spot) } else { 0 }

  (before_one, before_other) =
    (art.shown(slices[..at], one, plane, spot), art.shown(slices[..at], other, plane, spot))
  (last_one, last_other) =
    (art.drawn(slices[at], one, plane, spot), art.drawn(slices[at], other, plane, spot))

  // At each place, the byte is what the earlier slices show, with this one's drawn over it.
  prove difference(art, slices[..at + 1], one, other, plane, spot)
    == (before_one ^ last_one) ^ (before_other ^ last_other)

  // So the earlier slices' difference and this one's can be taken apart.
  xor_regroups(before_one, last_one, before_other, last_other)

  // This one's is its flips, if it's lit at just one of the places.
  prove last_one ^ last_other
    == if is_crossed { art.byte(slices[at], plane.flips(), spot) } else { 0 }
}

// On plain bytes this is quick. Among the model's terms, the search for it can reach its limit.
proof fn xor_regroups(a: u8, b: u8, c: u8, d: u8) { claim (a ^ b) ^ (c ^ d) == (a ^ c) ^ (b ^ d) }

// `now` is `was` with these slices lit to one place, where they were lit to the other.
spec fn is_relit(
  now: [u8],
  was: [u8],
  width: Int,
  plane: Plane,
  art: Art,
  slices: [Slice],
  one: Highlight,
  other: Highlight,
) -> Bool {
  now.size == was.size and every at, byte in now {
    byte == was[at] ^ difference(art, slices, one, other, plane, spot_of(at, plane.depth * width))
  }
}

spec fn are_relit(
  now: Frame,
  was: Frame,
  art: Art,
  slices: [Slice],
  one: Highlight,
  other: Highlight,
) -> Bool {
  opaque
  now.is_like(was)
    and is_relit(now.color, was.color, now.width, :color, art, slices, one, other)
    and is_relit(now.key, was.key, now.width, :key, art, slices, one, other)
}

// `now` is `was` with one plane of a slice flipped into it.
spec fn is_flipped(now: [u8], was: [u8], width: Int, plane: Plane, art: Art, slice: Slice) -> Bool {
  now.size == was.size and every at, byte in now {
    byte == was[at] ^ art.byte(slice, plane, spot_of(at, plane.depth * width))
  }
}

spec fn are_flipped(now: Frame, was: Frame, art: Art, slice: Slice) -> Bool {
  now.is_like(was)
    and is_flipped(now.color, was.color, now.width, :color_flips, art, slice)
    and is_flipped(now.key, was.key, now.width, :key_flips, art, slice)
}

// Where the highlight is as it comes to a syllable, on its way from one place to a later one.
spec fn reaching(syllable: Int, from: Highlight, to: Highlight) -> Highlight {
  if syllable <= from.syllable { return from }
  if syllable > to.syllable { return to }
  Highlight { syllable: Size(syllable), x: 0 }
}

spec fn lights_alike(slice: Slice, one: Highlight, other: Highlight) -> Bool {
  every x in slice.x..slice.x + slice.width {
    one.lights(slice.syllable, x) == other.lights(slice.syllable, x)
  }
}

proof fn nothing_to_relight(frame: Frame, art: Art, one: Highlight, other: Highlight) {
  claim are_relit(frame, frame, art, [], one, other)
}

proof fn relit_in_place(frame: Frame, art: Art, slices: [Slice], lit: Highlight) {
  claim are_relit(frame, frame, art, slices, lit, lit)
}

proof fn relit_either_way(
  now: Frame,
  was: Frame,
  art: Art,
  slices: [Slice],
  one: Highlight,
  other: Highlight,
) {
  require are_relit(now, was, art, slices, one, other)

  claim if art.is_in(was, slices, one) { art.is_in(now, slices, other) }
  claim if art.is_in(was, slices, other) { art.is_in(now, slices, one) }

  prove every plane: Plane, spot: Spot {
    (first, second) = (art.shown(slices, one, plane, spot), art.shown(slices, other, plane, spot))
    bits = difference(art, slices, one, other, plane, spot)
    first ^ bits == second and second ^ bits == first
  }
}

// Moving the highlight from a to b, and on to c, gives what moving it from a to c does.
proof fn relit_twice(
  now: Frame,
  between: Frame,
  was: Frame,
  art: Art,
  slices: [Slice],
  a: Highlight,
  b: Highlight,
  c: Highlight,
) {
  require are_relit(between, was, art, slices, a, b), are_relit(now, between, art, slices, b, c)

  claim are_relit(now, was, art, slices, a, c)
}

// Slices `first..end` need no painting if they're lit alike at both places.
proof fn pass_over(
  now: Frame,
  was: Frame,
  art: Art,
  slices: [Slice],
  one: Highlight,
  other: Highlight,
  first: Int,
  end: Int,
) {
  require 0 <= first <= end <= slices.size, are_relit(now, was, art, slices[..first], one, other)
  require every at in first..end { lights_alike(slices[at], one, other) }
  decreases end

  claim are_relit(now, was, art, slices[..end], one, other)

  if first < end {
    pass_over(now, was, art, slices, one, other, first, end - 1)
    prove every plane: Plane, spot: Spot {
      difference(art, slices[..end], one, other, plane, spot)
        == difference(art, slices[..end - 1], one, other, plane, spot)
    } by {
      difference_grows(art, slices, end - 1, one, other, plane, spot)
    }
  }
}

// Flipping the columns of a slice that are lit at only one of two places relights it.
proof fn relight_one_more(
  now: Frame,
  between: Frame,
  was: Frame,
  art: Art,
  slices: [Slice],
  one: Highlight,
  other: Highlight,
  at: Int,
  crossed: Slice,
) {
  require 0 <= at < slices.size, are_relit(between, was, art, slices[..at], one, other)
  require are_flipped(now, between, art, crossed), crossed.is_part_of(slices[at])
  require every x in slices[at].x..slices[at].x + slices[at].width {
    (crossed.x <= x < crossed.x + crossed.width)
      == (one.lights(crossed.syllable, x) != other.lights(crossed.syllable, x))
  }

  claim are_relit(now, was, art, slices[..at + 1], one, other)

  prove every plane: Plane, spot: Spot {
    difference(art, slices[..at + 1], one, other, plane, spot)
      == difference(art, slices[..at], one, other, plane, spot)
        ^ art.byte(crossed, plane.flips(), spot)
  } by {
    difference_grows(art, slices, at, one, other, plane, spot)
  }

  flip_adds(
    now.color, between.color, was.color, now.width, :color, art, slices, one, other, at, crossed,
  )
  flip_adds(now.key, between.key, was.key, now.width, :key, art, slices, one, other, at, crossed)
}

proof fn flip_adds(
  now: [u8],
  between: [u8],
  was: [u8],
  width: Int,
  plane: Plane,
  art: Art,
  slices: [Slice],
  one: Highlight,
  other: Highlight,
  count: Int,
  crossed: Slice,
) {
  require 0 <= count < slices.size,
    is_relit(between, was, width, plane, art, slices[..count], one, other)
  require is_flipped(now, between, width, plane.flips(), art, crossed)
  require every spot: Spot {
    difference(art, slices[..count + 1], one, other, plane, spot)
      == difference(art, slices[..count], one, other, plane, spot)
        ^ art.byte(crossed, plane.flips(), spot)
  }

  claim is_relit(now, was, width, plane, art, slices[..count + 1], one, other)
}
