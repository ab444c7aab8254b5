// How a song is shown. Sizes are in pixels, and the defaults suit a font of about 64.
import ./color { Color, Look }
import ./frame { Rect }

// Where a page sits on the screen. Its rows are always centered from side to side.
pub type Anchor = top | middle | bottom

pub type LineCount = Int where it >= 1

const shade = Color { red: 0, green: 0, blue: 0, alpha: 140 }

pub data Style {
  width: u16 = 1920,
  height: u16 = 1080,

  // Nothing is drawn this near an edge, not even a shadow.
  margin: u16 = 80,
  anchor: Anchor = :bottom,

  // A page has fewer lines if this many wouldn't fit.
  lines_per_page: LineCount = 2,
  row_gap: u16 = 8,

  // There's no outline if this is 0, and no shadow if both of its offsets are.
  outline: u8 = 4,
  shadow_right: i8 = 4,
  shadow_down: i8 = 5,

  unsung: Look = Look {
    fill: Color { red: 255, green: 255, blue: 255 },
    outline: Color { red: 16, green: 22, blue: 58 },
    shadow: shade,
  },
  sung: Look = Look {
    fill: Color { red: 255, green: 196, blue: 32 },
    outline: Color { red: 84, green: 24, blue: 8 },
    shadow: shade,
  },
}

// Returns a rectangle around all that's drawn for some ink, with its outline and its shadow.
internal fn Style.reach(self, ink: Rect) -> Rect {
  (outline, right, down) = (Int(@outline), Int(@shadow_right), Int(@shadow_down))
  Rect {
    x: ink.x - outline + min(0, right),
    y: ink.y - outline + min(0, down),
    width: ink.width + 2 * outline + right.abs(),
    height: ink.height + 2 * outline + down.abs(),
  }
}
