test "joined rectangles" {
  joined = Rect { x: 1, y: 5, width: 2, height: 2 }.joined(Rect { x: 4, y: 3, width: 1, height: 1 })
  expect joined == Rect { x: 1, y: 3, width: 4, height: 4 }
}
