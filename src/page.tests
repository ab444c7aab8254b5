const area = Rect { x: 10, y: 20, width: 8, height: 5 }
const whole = Slice { piece: 0, syllable: 0, skipped: 0, x: 10, y: 20, width: 8, height: 5 }
const piece = Piece { first_run: 0, pattern: 0, syllable: 0, x: 0, y: 0, width: 8, height: 5 }

fn page_with(areas: List<Rect>) -> Page {
  rows = areas.map(_ => Span { first: 0, end: 0 })
  Page { first_line: proof_only(0), shows_from: 0s, sweeps: [], areas, slices: [], rows, spans: [] }
}

test "a row's slices have to be inside it, and go from left to right" {
  right_half = Slice { ..whole, x: 14, width: 4 }
  expect is_row([whole, whole, right_half], area)
  expect not is_row([right_half, whole], area)

  (x, y) = each((9, 20), (11, 20), (10, 19), (10, 21))
  expect not is_row([Slice { ..whole, x: u16(x), y: u16(y) }], area)
}

test "a slice has to be some of a piece's columns" {
  expect Slice { ..whole, skipped: 7, width: 1 }.check_is_cut_from([piece])
  wrong = each(
    Slice { ..whole, piece: 1 },
    Slice { ..whole, skipped: 1 },
    Slice { ..whole, width: 0 },
    Slice { ..whole, height: 4 },
  )

  expect not wrong.check_is_cut_from([piece])
}

test "a page has to be on the screen" {
  expect page_with([area]).check_is_drawable(18, 25, [])
  expect not page_with([area]).check_is_drawable(17, 25, [])
    and not page_with([area]).check_is_drawable(18, 24, [])
  expect not page_with([Rect { ..area, x: -1 }]).check_is_drawable(18, 25, [])
}

test "a row only lines up with one that has the same top and bottom" {
  page = page_with([Rect { ..area, y: 15 }, Rect { ..area, height: 0 }, area])
  expect page.row_at(Rect { ..area, x: 0, width: 99 }) is not none
  expect page.row_at(each(Rect { ..area, y: 18 }, Rect { ..area, height: 4 })) is none
}

test "slices only share columns if they're different pieces of one pattern, in one place" {
  pieces = [piece, Piece { ..piece, x: 2 }, Piece { ..piece, pattern: 1, x: 2 }]
  expect row_keeps_apart([whole, Slice { ..whole, x: 18 }], pieces)
  expect row_keeps_apart([whole, Slice { ..whole, piece: 1, x: 12 }], pieces)

  wrong = each(
    Slice { ..whole, x: 17 },
    Slice { ..whole, piece: 1, x: 13 },
    Slice { ..whole, piece: 1, x: 12, y: 21 },
    Slice { ..whole, piece: 2, x: 12 },
  )

  expect not row_keeps_apart([whole, wrong], pieces)
}
