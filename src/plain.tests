// A slow, plain renderer to compare with. It works out each pixel by itself, from every pixel of
// ink, and has no stamps, ranks or runs. It takes only the glyphs' places from the real code.
import ./color { Color }
import ./font { Font }
import ./layout { lay_out }
import ./sheet { Line }
import ./style { Style }

pub data Pictures { color: List<u8> = [], key: List<u8> = [] }

data Ink { x: Int, y: Int, amount: Int, is_mark: Bool, syllable: Int }

pub fn plain_render(lines: [Line], font: Font, style: Style, at: Duration) -> Pictures {
  pages = lay_out(lines, font, style)
  var page = pages[0]
  for later in pages {
    if later.shows_from <= at { page = later }
  }

  var inks = List<Ink>()
  for glyph in page.rows.flat_map(row => row.glyphs) {
    shape = font.shape(glyph.placed)
    box = glyph.placed.box
    for i, amount in shape.coverage {
      if amount == 0 { continue }
      (x, y) = (box.x + i % box.width, box.y + i / box.width)
      inks.push(Ink { x, y, amount, is_mark: shape.has_mark, syllable: glyph.syllable })
    }
  }

  var columns = page.sweeps.map(_ => List<Int>())
  for ink in inks { columns[ink.syllable].push(ink.x) }
  for edit inked in columns { inked.sort() }

  var pictures = Pictures {}
  for y in 0..Int(style.height) {
    near = inks.filter(ink => (ink.y - y).abs() <= style.outline)
    above = inks.filter(ink => (ink.y - (y - style.shadow_down)).abs() <= style.outline)
    for x in 0..Int(style.width) {
      here = spot(near, x, y, style.outline)
      has_shadow = style.shadow_right != 0 or style.shadow_down != 0
      caster = spot(above, x - style.shadow_right, y - style.shadow_down, style.outline)

      var look = style.unsung
      if (here.owner else caster.owner) is some(owner) {
        sweep = page.sweeps[owner]
        if is_lit(columns[owner], x, sweep.start, sweep.end, at) { look = style.sung }
      }

      var pixel = [0; 4]
      if has_shadow {
        cover(edit pixel, look.shadow, max(caster.fill, caster.outline))
      }

      cover(edit pixel, look.outline, here.outline)
      cover(edit pixel, look.fill, here.fill)
      for value in pixel[..3] { pictures.color.push(u8(value)) }
      pictures.key.push(u8(pixel[3]))
    }
  }

  pictures
}

data Spot { fill: Int = 0, outline: Int = 0, owner: Int? = none }

// A pixel belongs to a mark that's on it, or else to a letter that's on it, or else to the outline
// that reaches farthest past it. Of equals, it belongs to the one that's sung first.
fn spot(inks: [Ink], x: Int, y: Int, radius: Int) -> Spot {
  var found = Spot {}, best = (0, 0)
  for ink in inks {
    (across, down) = (ink.x - x, ink.y - y)
    if across.abs() > radius or down.abs() > radius { continue }
    distance =
      (255.0 * F64(across * across + down * down).sqrt()).floor().to_int() else panic("it's small")
    reach = 255 * radius + ink.amount - distance
    if reach <= 0 { continue }

    if radius > 0 { found.outline = max(found.outline, min(reach, 255)) }
    if distance == 0 { found.fill = max(found.fill, ink.amount) }
    strength = if distance > 0 {
      (1, reach)
    } else if ink.is_mark {
      (3, ink.amount)
    } else {
      (2, ink.amount)
    }

    if strength > best {
      best = strength
      found.owner = ink.syllable
    }
  }

  found
}

// A column lights once the highlight has got all the way across it.
fn is_lit(columns: [Int], x: Int, start: Duration, end: Duration, at: Duration) -> Bool {
  if at >= end { return true }
  if at <= start { return false }
  (left, right) = (columns[0], columns[columns.size - 1])
  (x.clamp(left, right) + 1 - left) * (end - start).micros()
    <= (right + 1 - left) * (at - start).micros()
}

fn cover(edit pixel: [Int; 4], color: Color, amount: Int) {
  opacity = rounded(Int(color.alpha) * amount)
  for channel, value in [color.red, color.green, color.blue, 255] {
    pixel[channel] = rounded(Int(value) * opacity + pixel[channel] * (255 - opacity))
  }
}

fn rounded(parts: Int) -> Int { parts.mul_div(1, 255, :half_even) else panic("255 isn't 0") }
