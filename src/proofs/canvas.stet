// Why a pixel of ink goes to the syllable that has the strongest claim on it.
part of canvas

// What a canvas has for one pixel.
spec data Cell { fill: Int, rank: Int, owner: Int }

spec fn Canvas.cell(self, at: Int) -> Cell {
  Cell { fill: @fills.get(at) else 0, rank: @ranks.get(at) else 0, owner: @owners.get(at) else 0 }
}

spec fn Canvas.is_like(self, other: Canvas) -> Bool {
  @area == other.area
    and @owners.size == other.owners.size
    and @fills.size == other.fills.size
    and @ranks.size == other.ranks.size
}

// A cell takes a new owner only from ink that's stronger than what it had.
spec fn Cell.is_pressed(self, was: Cell, strength: Int, syllable: Int, is_shared: Bool) -> Bool {
  @fill >= was.fill
    and (syllable > 0 and is_shared or @owner == was.owner)
    and if strength > 0 and letter_ink + strength > was.rank {
      @fill > 0
        and @rank == letter_ink + strength
        and (syllable == 0 or not is_shared or @owner == syllable)
    } else if was.rank > letter_ink {
      @rank == was.rank and @owner == was.owner
    } else {
      @rank <= letter_ink
    }
}

spec fn Cell.is_held(self, hold: Hold, is_shared: Bool) -> Bool {
  if hold.strength == 0 { return @rank <= letter_ink }
  @fill > 0 and @rank == letter_ink + hold.strength and (not is_shared or @owner == hold.syllable)
}

// The shape has been pressed at `left, top` of the canvas, in the columns before `x`, and in the
// rows before `y` of the vector that starts there.
spec fn Canvas.is_pressed(
  self,
  was: Canvas,
  shape: Shape,
  left: Int,
  top: Int,
  syllable: Int,
  x: Int,
  y: Int,
) -> Bool {
  @is_like(was) and every at in 0..@area.width * @area.height {
    spot = spot_of(at, @area.width)
    if spot.x < x or (spot.x < x + lanes and spot.y < y) {
      @cell(at).is_pressed(
        was.cell(at),
        strength_of(shape, spot.x - left, spot.y - top),
        syllable,
        @owners.size > 0,
      )
    } else {
      @cell(at) == was.cell(at)
    }
  }
}

// Each pixel is held by the strongest of these glyphs.
spec fn Canvas.has_glyphs(self, glyphs: [Tagged], font: Font) -> Bool {
  every at in 0..@area.width * @area.height {
    spot = spot_of(at, @area.width)
    @cell(at).is_held(strongest(glyphs, font, @area.x + spot.x, @area.y + spot.y), @owners.size > 0)
      and ((glyphs.last()?.syllable else 0) > 0 or @cell(at).owner == 0)
  }
}

spec fn Canvas.index(self, x: Int, y: Int) -> Int { (y - @area.y) * @area.width + x - @area.x }

// A pixel that no glyph reaches goes with the shadow that falls on it.
spec fn Canvas.is_owner(self, syllable: Int, x: Int, y: Int, style: Style) -> Bool {
  here = @cell(@index(x, y))
  caster = @cell(@index(x - style.shadow_right, y - style.shadow_down))
  @owners.is_empty() or syllable == if here.rank > 0 { here.owner } else { caster.owner }
}

// A syllable draws only pixels that it owns, and all of those that have ink.
spec fn Canvas.allows(self, is_drawn: Bool, syllable: Int, x: Int, y: Int, style: Style) -> Bool {
  opaque
  is_owner = @is_owner(syllable, x, y, style)
  if is_drawn { is_owner } else { not is_owner or @cell(@index(x, y)).fill == 0 }
}

// The first `count` paints are right for the box's pixels.
spec fn Canvas.has_read(
  self,
  paints: [u16],
  count: Int,
  syllable: Int,
  box: Rect,
  style: Style,
) -> Bool {
  count <= paints.size and every at in 0..count {
    spot = spot_of(at, box.width)
    @allows(paints[at] != 0, syllable, box.x + spot.x, box.y + spot.y, style)
  }
}

spec fn Canvas.owns(self, drawing: Drawing, style: Style) -> Bool {
  every spot: Spot {
    if drawing.draws(spot) { @is_owner(drawing.syllable, spot.x, spot.y, style) }
  }
}

proof fn strongest_is_drawn(
  canvas: Canvas,
  glyphs: [Tagged],
  font: Font,
  style: Style,
  spot: Spot,
) {
  spec hold = strongest(glyphs, font, spot.x, spot.y)

  require canvas.has_glyphs(glyphs, font), canvas.area.has(spot.x, spot.y), hold.strength > 0

  claim canvas.cell(canvas.index(spot.x, spot.y)).fill > 0
  claim canvas.is_owner(hold.syllable, spot.x, spot.y, style)
}

spec fn are_in_order(glyphs: [Tagged]) -> Bool {
  every later in 0..glyphs.size {
    every earlier in 0..later { glyphs[earlier].syllable <= glyphs[later].syllable }
  }
}

proof fn strongest_is_one_of_them(glyphs: [Tagged], font: Font, x: Int, y: Int) {
  spec hold = strongest(glyphs, font, x, y)

  decreases glyphs.size

  claim every glyph in glyphs { strength_at(glyph, font, x, y) <= hold.strength }
  claim hold.strength == 0 or any glyph in glyphs {
    glyph.syllable == hold.syllable and strength_at(glyph, font, x, y) == hold.strength
  }

  if glyphs.size > 0 {
    strongest_is_one_of_them(glyphs[..glyphs.size - 1], font, x, y)
  }
}
