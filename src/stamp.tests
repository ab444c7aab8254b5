import ./font { Rows }
import ./frame { Rect }

fn bar(coverage: List<u8>, is_mark: Bool = false) -> Shape {
  Shape {
    box: Rect { x: 0, y: 0, width: coverage.size, height: 1 },
    advance: 0,
    coverage,
    letter: Rows { bottom: if is_mark { 0 } else { 1 } },
  }
}

// Returns the ranks without the blank vectors between the rows.
fn ranks_of(stamp: Stamp) -> List<u16> {
  List.filled_by(
    stamp.width * stamp.height,
    at => stamp.ranks[stamp.index(at % stamp.width, at / stamp.width)],
  )
}

test "a dot's outline is round" {
  stamp = Stamp.new(bar([255]), Brush(2))
  expect ranks_of(stamp).map(outline_coverage) == [
    44, 195, 255, 195, 44,
    195, 255, 255, 255, 195,
    255, 255, 255, 255, 255,
    195, 255, 255, 255, 195,
    44, 195, 255, 195, 44,
  ]
}

test "a soft edge gives a soft outline" {
  stamp = Stamp.new(bar([255, 100]), Brush(1))
  middle_row = List.filled_by(4, x => stamp.index(x, 1))
  expect middle_row.map(at => stamp.fills[at]) == [0, 255, 100, 0]
  expect middle_row.map(at => outline_coverage(stamp.ranks[at])) == [255, 255, 255, 100]
}

test "the faintest mark outranks a solid letter, and the faintest letter the thickest outline" {
  expect ranks_of(Stamp.new(bar([1], is_mark: true), Brush(0)))[0]
    > ranks_of(Stamp.new(bar([255]), Brush(0)))[0]

  thickest = Stamp.new(bar([255]), Brush(255))
  expect thickest.ranks.count(rank => rank >= ranks_of(Stamp.new(bar([1]), Brush(0)))[0]) == 1
}

type Radius = u8 where it <= 20
type Coverage = List<u8> where 1 <= it.size <= 48

test "growing from the edges is the same as growing from all the ink" (
  amounts: Coverage,
  columns: u8,
  radius: Radius,
) {
  width = 1 + columns % amounts.size
  box = Rect { x: 0, y: 0, width, height: amounts.size / width }

  // Glyphs are mostly solid or blank.
  coverage = amounts[..width * box.height].map(n => [0, 255, 255, n][n % 4])
  stamp = Stamp.new(
    Shape { box, advance: 0, coverage, letter: Rows { bottom: box.height } },
    Brush(radius),
  )
  var expected = List.filled(stamp.ranks.size, u16(0))
  for at, amount in coverage {
    if amount == 0 { continue }
    for down in -Int(radius)..=radius {
      for across in -Int(radius)..=radius {
        distance = (255 * 255 * (across * across + down * down)).isqrt()
        rank = if distance == 0 {
          letter_ink + amount
        } else {
          255 * Int(radius) + amount - distance
        }

        edit best = expected[stamp.index(radius + at % width + across, radius + at / width + down)]
        if rank > best { best = u16(rank) }
      }
    }
  }

  expect stamp.ranks == expected
}
