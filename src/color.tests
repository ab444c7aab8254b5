const look = Look {
  fill: Color { red: 255, green: 200, blue: 0 },
  outline: Color { red: 0, green: 0, blue: 100 },
  shadow: Color { red: 40, green: 40, blue: 40, alpha: 128 },
}

fn blended(fill: u8, outline: u8, shadow: u8) -> [u8; 4] {
  pixel = look.blend(Coverage { fill, outline, shadow })
  [pixel.red, pixel.green, pixel.blue, pixel.key]
}

test blended {
  0, 0, 0       => [0, 0, 0, 0]
  255, 255, 255 => [255, 200, 0, 255]
  0, 255, 255   => [0, 0, 100, 255]
  0, 0, 255     => [20, 20, 20, 128]
  51, 255, 0    => [51, 40, 80, 255]
  0, 51, 0      => [0, 0, 20, 51]
  0, 51, 255    => [16, 16, 36, 153]
}
