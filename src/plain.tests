// A slow, plain renderer to compare with. It works out each pixel by itself, from every pixel of
// ink, and has no stamps, ranks or runs. It shares no code with the real one.
import ./color { Color }
import ./plain_layout { Ink, plain_pages, with_phrases_parted }
import ./samples { Typeface }
import ./sheet { Line, Section }
import ./style { Style }

pub data Pictures { color: List<u8> = [], key: List<u8> = [] }

pub fn plain_render(
  lines: [Line],
  typeface: Typeface,
  style: Style,
  at: Duration,
  sections: [Section] = [],
) -> Pictures {
  pages = plain_pages(lines, typeface, style, sections) else panic("the song fits")
  var inks = pages[0].inks
  for page in pages[1..] {
    before = lines[page.first_line - 1]
    (rest_start, rest_end) = (before[before.size - 1].end, lines[page.first_line][0].start)
    if (rest_start.micros() + rest_end.micros()) / 2 <= at.micros() { inks = page.inks }
  }

  syllables = with_phrases_parted(lines, typeface, style).flat_map(line => line)
  var columns = syllables.map(_ => List<Int>())
  for ink in inks { columns[ink.syllable].push(ink.x) }
  for edit inked in columns { inked.sort() }

  var pictures = Pictures {}
  for y in 0..Int(style.height) {
    near = inks.filter(ink => (ink.y - y).abs() <= style.outline)
    above = inks.filter(ink => (ink.y - (y - style.shadow_down)).abs() <= style.outline)
    for x in 0..Int(style.width) {
      here = spot(near, x, y, style.outline)
      has_shadow = style.shadow_right != 0 or style.shadow_down != 0
      caster = spot(above, x - style.shadow_right, y - style.shadow_down, style.outline)

      var look = style.unsung
      if (here.owner else caster.owner) is some(owner) {
        timed = syllables[owner]
        if is_lit(columns[owner], x, timed.start, timed.end, at) { look = style.sung }
      }

      var pixel = [0; 4]
      if has_shadow {
        cover(edit pixel, look.shadow, max(caster.fill, caster.outline))
      }

      cover(edit pixel, look.outline, here.outline)
      cover(edit pixel, look.fill, here.fill)
      for value in pixel[..3] { pictures.color.push(u8(value)) }
      pictures.key.push(u8(pixel[3]))
    }
  }

  pictures
}

data Spot { fill: Int = 0, outline: Int = 0, owner: Int? = none }

// A pixel belongs to a mark that's on it, or else to a letter that's on it, or else to the outline
// that reaches farthest past it. Of equals, it belongs to the one that's sung first.
fn spot(inks: [Ink], x: Int, y: Int, radius: Int) -> Spot {
  var found = Spot {}, best = (0, 0)
  for ink in inks {
    (across, down) = (ink.x - x, ink.y - y)
    if across.abs() > radius or down.abs() > radius { continue }
    distance =
      (255.0 * F64(across * across + down * down).sqrt()).floor().to_int() else panic("it's small")
    reach = 255 * radius + ink.amount - distance
    if reach <= 0 { continue }

    if radius > 0 { found.outline = max(found.outline, min(reach, 255)) }
    if distance == 0 { found.fill = max(found.fill, ink.amount) }
    strength = if distance > 0 {
      (1, reach)
    } else if ink.is_mark {
      (3, ink.amount)
    } else {
      (2, ink.amount)
    }

    if strength > best {
      best = strength
      found.owner = ink.syllable
    }
  }

  found
}

// A column lights once the highlight has got all the way across it.
fn is_lit(columns: [Int], x: Int, start: Duration, end: Duration, at: Duration) -> Bool {
  if at >= end { return true }
  if at <= start { return false }
  (left, right) = (columns[0], columns[columns.size - 1])
  (x.clamp(left, right) + 1 - left) * (end - start).micros()
    <= (right + 1 - left) * (at - start).micros()
}

fn cover(edit pixel: [Int; 4], color: Color, amount: Int) {
  opacity = rounded(Int(color.alpha) * amount)
  for channel, value in [color.red, color.green, color.blue, 255] {
    pixel[channel] = rounded(Int(value) * opacity + pixel[channel] * (255 - opacity))
  }
}

fn rounded(parts: Int) -> Int { parts.mul_div(1, 255, :half_even) else panic("255 isn't 0") }
