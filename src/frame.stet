// The two pictures that go to the video mixer.
import ./color { Pixel }
import ./picture { spot_of }

// No screen is wider or taller than this. It's a constant because a `proved require` can't call
// `u16.max_value()` (NOTES.md, "Importers").
pub const longest_side = Int(u16.max_value())

pub data Rect { x: Int, y: Int, width: Int, height: Int }

internal fn Rect.right(self) -> Int { @x + @width }

// It's inline so that an importer's `must not panic` checks its sum in each caller, which knows
// that the rectangle is on the screen.
internal inline fn Rect.bottom(self) -> Int { @y + @height }

internal spec fn Rect.has(self, x: Int, y: Int) -> Bool {
  @x <= x < @x + @width and @y <= y < @y + @height
}

internal spec fn Rect.holds(self, other: Rect) -> Bool {
  @x <= other.x
    and other.x + other.width <= @x + @width
    and @y <= other.y
    and other.y + other.height <= @y + @height
}

// Whether both take up the same rows of the screen.
internal fn Rect.is_level_with(self, other: Rect) -> Bool {
  @y == other.y and @height == other.height
}

internal spec fn Rect.is_on_screen(self, width: Int, height: Int) -> Bool {
  0 <= @x <= @x + @width <= width and 0 <= @y <= @y + @height <= height
}

// The run-time twin of `is_on_screen`. That has to stay a spec, since a `proved require` uses it
// (NOTES.md, "Importers").
internal fn Rect.check_is_on_screen(self, width: u16, height: u16) -> Bool {
  claim result == @is_on_screen(width, height)

  0 <= @x <= width
    and 0 <= @width <= width - @x
    and 0 <= @y <= height
    and 0 <= @height <= height - @y
}

// Returns the smallest rectangle that holds both.
pub fn Rect.joined(self, other: Rect) -> Rect {
  x = min(@x, other.x)
  y = min(@y, other.y)
  right = max(@x + @width, other.x + other.width)
  bottom = max(@y + @height, other.y + other.height)
  Rect { x, y, width: right - x, height: bottom - y }
}

internal spec fn Frame.has(self, bounds: Rect?) -> Bool {
  if bounds is some(area) { area.is_on_screen(@width, @height) }
}

internal spec fn Frame.has_pixel(self, x: Int, y: Int, pixel: Pixel) -> Bool {
  at = y * @width + x
  0 <= at < @key.size
    and (@color[3 * at], @color[3 * at + 1], @color[3 * at + 2], @key[at])
      == (pixel.red, pixel.green, pixel.blue, pixel.key)
}

internal spec fn Frame.is_blank(self) -> Bool {
  (every byte in @color { byte == 0 }) and every byte in @key { byte == 0 }
}

internal spec fn Frame.is_like(self, other: Frame) -> Bool {
  @width == other.width and @height == other.height
}

// No pixel outside the bounds is different.
internal spec fn Frame.differs_within(self, other: Frame, bounds: Rect?) -> Bool {
  @is_like(other)
    and (every at, byte in @color {
      spot = spot_of(at, 3 * @width)
      byte == other.color[at] or (bounds is some(area) and area.has(spot.x / 3, spot.y))
    })
    and every at, byte in @key {
      spot = spot_of(at, @width)
      byte == other.key[at] or (bounds is some(area) and area.has(spot.x, spot.y))
    }
}

pub spec fn holds(bounds: Rect?, inner: Rect?) -> Bool {
  if inner is some(area) { bounds is some(outer) and outer.holds(area) }
}

// Grows `bounds` to hold `area`. A player can't call `joined` for this, since that takes any two
// rectangles, and so an importer's `must not panic` finds that its sums may overflow.
pub inline fn include(edit bounds: Rect?, area: Rect) {
  was = bounds else area
  (x, y) = (min(was.x, area.x), min(was.y, area.y))
  right = max(was.x + was.width, area.x + area.width)
  bottom = max(was.y + was.height, area.y + area.height)
  bounds = Rect { x, y, width: right - x, height: bottom - y }
}

// Both pictures go row by row from the top left, with no padding.
pub type Frame {
  pub readonly width: u16,
  pub readonly height: u16,

  // Three bytes for each pixel: red, green and blue, already multiplied by the key.
  pub readonly color: List<u8>,

  // One byte for each pixel, from 0 where the video shows to 255 where the lyrics hide it.
  pub readonly key: List<u8>,
} where key.size == Int(width) * Int(height) and color.size == 3 * key.size

Frame is Equal

internal fn Frame.blank(width: u16, height: u16) -> Frame {
  claim result.width == width and result.height == height and result.is_blank()

  size = Int(width) * Int(height)
  Frame { width, height, color: zeros(3 * size), key: zeros(size) }
}

// The allocator fills a list with zeros itself, unless it's over 32 MB. Then it gets fresh pages
// from the system, which cost nothing until they're painted, and most of a picture never is.
fn zeros(size: Size) -> List<u8> {
  var bytes = List.filled(if size > 7 << 20 { max(size, 33 << 20) } else { size }, u8(0))
  bytes.truncate(size)
  bytes
}

// Lends the color picture and the key to be painted.
internal inline fn Frame.edit_pictures(edit self, paint: fn(edit [u8], edit [u8])) {
  paint(edit @color[..], edit @key[..])
}
