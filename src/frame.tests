import ./color { Color, Coverage, Look }

fn solid(red: u8, green: u8, blue: u8) -> Pixel {
  fill = Color { red, green, blue }
  Look { fill, outline: fill, shadow: fill }.blend(Coverage { fill: 255, outline: 0, shadow: 0 })
}

test "a column is painted in both pictures" {
  var frame = Frame.blank(2, 3)
  frame.paint_column(1, 1, 2, solid(7, 8, 9))
  expect frame.key == [0, 0, 0, 255, 0, 255]
  expect frame.color == [0, 0, 0, 0, 0, 0, 0, 0, 0, 7, 8, 9, 0, 0, 0, 7, 8, 9]
}

test "erasing clears just its rectangle, in both pictures" {
  var frame = Frame.blank(2, 2)
  for x in 0..2 { frame.paint_column(u16(x), 0, 2, solid(7, 8, 9)) }
  frame.erase(Rect { x: 1, y: 0, width: 1, height: 1 })
  expect frame.key == [255, 0, 255, 255]
  expect frame.color == [7, 8, 9, 0, 0, 0, 7, 8, 9, 7, 8, 9]
}

test "joined rectangles" {
  joined = Rect { x: 1, y: 5, width: 2, height: 2 }.joined(Rect { x: 4, y: 3, width: 1, height: 1 })
  expect joined == Rect { x: 1, y: 3, width: 4, height: 4 }
}
