import ./frame { Rect }

fn bar(coverage: List<u8>, has_mark: Bool = false) -> Shape {
  Shape {
    box: Rect { x: 0, y: 0, width: coverage.size, height: 1 },
    advance: 0,
    coverage,
    has_mark,
  }
}

// Returns the ranks without the blank vectors between the rows.
fn ranks_of(stamp: Stamp) -> List<u16> {
  List.filled_by(
    stamp.width * stamp.height,
    at => stamp.ranks[stamp.index(at % stamp.width, at / stamp.width)],
  )
}

test "a dot's outline is round" {
  stamp = Stamp.new(bar([255]), 2)
  expect ranks_of(stamp).map(outline_coverage) == [
    44, 195, 255, 195, 44,
    195, 255, 255, 255, 195,
    255, 255, 255, 255, 255,
    195, 255, 255, 255, 195,
    44, 195, 255, 195, 44,
  ]
}

test "a soft edge gives a soft outline" {
  stamp = Stamp.new(bar([255, 100]), 1)
  middle_row = List.filled_by(4, x => stamp.index(x, 1))
  expect middle_row.map(at => stamp.fills[at]) == [0, 255, 100, 0]
  expect middle_row.map(at => outline_coverage(stamp.ranks[at])) == [255, 255, 255, 100]
}

test "the faintest mark outranks a solid letter, and the faintest letter the thickest outline" {
  expect ranks_of(Stamp.new(bar([1], has_mark: true), 0))[0] > ranks_of(Stamp.new(bar([255]), 0))[0]

  thickest = Stamp.new(bar([255]), 255)
  expect thickest.ranks.count(rank => rank >= ranks_of(Stamp.new(bar([1]), 0))[0]) == 1
}
