// The two pictures that go to the video mixer.
import ./color { Pixel }

pub data Rect { x: Int, y: Int, width: Int, height: Int }

internal fn Rect.right(self) -> Int { @x + @width }

internal fn Rect.bottom(self) -> Int { @y + @height }

// Returns the smallest rectangle that holds both.
pub fn Rect.joined(self, other: Rect) -> Rect {
  x = min(@x, other.x)
  y = min(@y, other.y)
  right = max(@x + @width, other.x + other.width)
  bottom = max(@y + @height, other.y + other.height)
  Rect { x, y, width: right - x, height: bottom - y }
}

// Grows `bounds` to hold `area`.
pub fn include(edit bounds: Rect?, area: Rect) { bounds = (bounds else area).joined(area) }

// Both pictures go row by row from the top left, with no padding.
pub type Frame {
  pub readonly width: u16,
  pub readonly height: u16,

  // Three bytes for each pixel: red, green and blue, already multiplied by the key.
  pub readonly color: List<u8>,

  // One byte for each pixel, from 0 where the video shows to 255 where the lyrics hide it.
  pub readonly key: List<u8>,
} where key.size == Int(width) * Int(height) and color.size == 3 * key.size

Frame is Equal

internal fn Frame.blank(width: u16, height: u16) -> Frame {
  size = Int(width) * Int(height)
  Frame { width, height, color: List.filled(3 * size, u8(0)), key: List.filled(size, u8(0)) }
}

// Paints `height` pixels of column x, from row y down.
internal inline fn Frame.paint_column(edit self, x: u16, y: u16, height: u16, pixel: Pixel) {
  require x < @width, Int(y) + Int(height) <= @height

  var at = Int(y) * Int(@width) + Int(x)
  for _ in 0..height {
    @color[3 * at..3 * at + 3].copy_from([pixel.red, pixel.green, pixel.blue])
    @key[at] = pixel.key
    at += @width
  }
}

internal fn Frame.erase(edit self, area: Rect) {
  require 0 <= area.x <= area.x + area.width <= @width

  for y in area.y..area.y + area.height {
    from = y * Int(@width) + area.x
    to = from + area.width
    @color[3 * from..3 * to].fill(0)
    @key[from..to].fill(0)
  }
}
