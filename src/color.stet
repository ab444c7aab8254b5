// Colors, and how the three layers of a letter are blended into one pixel.

// An alpha of 255 is solid, and one of 0 lets the video through untouched.
pub data Color { red: u8, green: u8, blue: u8, alpha: u8 = 255 }

// How lyrics look, either before they're sung or after.
pub data Look { fill: Color, outline: Color, shadow: Color }

// How much of a pixel each layer covers, from 0 to 255.
pub data Coverage { fill: u8, outline: u8, shadow: u8 }

// One pixel of both pictures. Its color is already multiplied by its key.
pub type Pixel {
  pub readonly red: u8,
  pub readonly green: u8,
  pub readonly blue: u8,
  pub readonly key: u8,
}
  // A mixer adds the color to the video, so any more than the key makes room for would glare.
  claim @red <= @key and @green <= @key and @blue <= @key

pub fn Pixel.clear() -> Pixel { Pixel { red: 0, green: 0, blue: 0, key: 0 } }

// Lays the outline over the shadow, and the fill over both.
internal fn Look.blend(self, coverage: Coverage) -> Pixel {
  claim if coverage == (Coverage { fill: 0, outline: 0, shadow: 0 }) { result.key == 0 }
  claim if coverage.fill == 255 and @fill.alpha == 255 {
    result.red == @fill.red
      and result.green == @fill.green
      and result.blue == @fill.blue
      and result.key == 255
  }

  Pixel.clear()
    .under(@shadow, coverage.shadow)
    .under(@outline, coverage.outline)
    .under(@fill, coverage.fill)
}

fn Pixel.under(self, color: Color, coverage: u8) -> Pixel {
  opacity = mix(0, color.alpha, coverage)
  Pixel {
    red: mix(@red, color.red, opacity),
    green: mix(@green, color.green, opacity),
    blue: mix(@blue, color.blue, opacity),
    key: mix(@key, 255, opacity),
  }
}

// Returns the nearest value to the one that's `amount` 255ths of the way from `from` to `to`.
fn mix(from: u8, to: u8, amount: u8) -> u8 {
  u8((Int(from) * (255 - Int(amount)) + Int(to) * Int(amount) + 127) / 255)
}

// Whether a pixel has the same key in both looks, whatever covers it.
internal fn Look.has_key_of(self, other: Look) -> Bool {
  claim if result {
    every coverage: Coverage { @blend(coverage).key == other.blend(coverage).key }
  }

  @fill.alpha == other.fill.alpha
    and @outline.alpha == other.outline.alpha
    and @shadow.alpha == other.shadow.alpha
}
