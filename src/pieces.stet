// Keeps what each syllable draws as runs: first as a drawing, and then among the song's pieces.
import ./frame { Rect }
import ./picture { Spot }
import ./runs { are_runs_for, dots_of, encode, is_paint }

// What one syllable draws of a pattern. Its runs cover its box row by row, and may go on from the
// end of one row to the start of the next. They share no pixel with another syllable's.
pub type Drawing { pub readonly syllable: Size, pub readonly box: Rect, runs: List<u16> }
  claim are_runs_for(@runs, @box.width * @box.height)

pub spec fn Drawing.draws(self, spot: Spot) -> Bool { are_drawn_at(@runs, @box, spot) }

// Whether the runs of a box put anything at this pixel.
spec fn are_drawn_at(runs: [u16], box: Rect, spot: Spot) -> Bool {
  opaque
  box.has(spot.x, spot.y)
    and dots_of(runs).get((spot.y - box.y) * box.width + spot.x - box.x) is some(dot)
    and dot.paint != 0
}

// No two of them draw the same pixel.
pub spec fn are_disjoint(drawings: [Drawing]) -> Bool {
  every later in 0..drawings.size {
    every earlier in 0..later { drawings[earlier].is_disjoint_from(drawings[later]) }
  }
}

spec fn Drawing.is_disjoint_from(self, other: Drawing) -> Bool {
  every spot: Spot { not @draws(spot) or not other.draws(spot) }
}

// `paints` and `shadows` start with the box's pixels, row by row.
pub fn Drawing.new(syllable: Size, box: Rect, paints: [u16], shadows: [u8]) -> Drawing {
  proved require paints.all(paint => is_paint(paint))

  claim result.syllable == syllable and every spot: Spot {
    at = (spot.y - box.y) * box.width + spot.x - box.x
    result.draws(spot) == (box.has(spot.x, spot.y) and (paints.get(at) else 0) != 0)
  }

  Drawing { syllable, box, runs: encode(paints, shadows, box.width * box.height) }
}

// A drawing as it's kept. Its runs end where the next one's start.
pub data Piece {
  first_run: Size,
  pattern: u32,
  syllable: u32,
  x: u16,
  y: u16,
  width: u16,
  height: u16,
}

pub spec fn Piece.box(self) -> Rect { Rect { x: @x, y: @y, width: @width, height: @height } }

// A song's pieces. One list holds all of their runs, since hundreds would leave gaps in the heap.
pub type Pieces { pub readonly all: List<Piece>, runs: List<u16> }
  claim are_kept(@all, @runs, @runs.size) and are_kept_disjoint(@all, @runs)

// Each piece has just enough runs to cover it. The last one's end at `end`.
spec fn are_kept(pieces: [Piece], runs: [u16], end: Int) -> Bool {
  every number, piece in pieces {
    next = pieces.get(number + 1)?.first_run else end
    piece.first_run <= next <= runs.size
      and are_runs_for(runs[piece.first_run..next], piece.width * piece.height)
  }
}

// No two pieces of one pattern draw the same pixel of it.
spec fn are_kept_disjoint(pieces: [Piece], runs: [u16]) -> Bool {
  every later in 0..pieces.size {
    every earlier in 0..later {
      pieces[earlier].pattern != pieces[later].pattern or every spot: Spot {
        not are_drawn_at(kept_runs(pieces, runs, earlier), pieces[earlier].box(), spot)
          or not are_drawn_at(kept_runs(pieces, runs, later), pieces[later].box(), spot)
      }
    }
  }
}

spec fn kept_runs(pieces: [Piece], runs: [u16], number: Int) -> [u16] {
  opaque
  (first, end) =
    (pieces.get(number)?.first_run else 0, pieces.get(number + 1)?.first_run else runs.size)
  if first <= end <= runs.size { runs[first..end] } else { [] }
}

// `groups` has each pattern's drawings.
pub fn Pieces.new(groups: [List<Drawing>]) -> Pieces {
  proved require every drawings in groups { are_disjoint(drawings) }

  var all = List<Piece>(), runs = List<u16>()
  all.reserve_exact(groups.sum(drawings => Int(drawings.size)))
  runs.reserve_exact(groups.sum(drawings => drawings.sum(drawing => Int(drawing.runs.size))))
  for pattern, drawings in groups {
    spec first = all.size
    for number, drawing in drawings {
      invariant are_kept(all, runs, runs.size) and are_kept_disjoint(all, runs)
      invariant all.size == first + number and every at, piece in all {
        if at < first {
          piece.pattern < pattern
        } else {
          piece.pattern == pattern
            and piece.box() == drawings[at - first].box
            and kept_runs(all, runs, at) == drawings[at - first].runs
        }
      }

      keep(drawing, u32(pattern), edit all, edit runs)
    }
  }

  Pieces { all, runs }
}

fn keep(drawing: Drawing, pattern: u32, edit pieces: List<Piece>, edit runs: List<u16>) {
  proved require are_kept(pieces, runs, runs.size)

  claim are_kept(pieces, runs, runs.size)
  claim pieces.size == old pieces.size + 1 and every number, piece in pieces {
    if number < old pieces.size {
      piece == (old pieces)[number]
        and kept_runs(pieces, runs, number) == kept_runs(old pieces, old runs, number)
    } else {
      piece.pattern == pattern
        and piece.box() == drawing.box
        and kept_runs(pieces, runs, number) == drawing.runs
    }
  }

  box = drawing.box
  pieces.push(Piece {
    first_run: runs.size,
    pattern,
    syllable: u32(drawing.syllable),
    x: u16(box.x),
    y: u16(box.y),
    width: u16(box.width),
    height: u16(box.height),
  })

  runs.extend(drawing.runs)
}

pub fn Pieces.runs_of(self, number: Size) -> [u16] {
  proved require number < @all.size

  claim never panics
  claim are_runs_for(result, @all[number].width * @all[number].height)

  @runs[@all[number].first_run..(@all.get(number + 1)?.first_run else @runs.size)]
}

pub spec fn Pieces.draws(self, number: Size, spot: Spot) -> Bool {
  @all.get(number) is some(piece) and are_drawn_at(@runs_of(number), piece.box(), spot)
}

pub proof fn pieces_are_disjoint(pieces: Pieces, one: Size, other: Size, spot: Spot) {
  require one != other, pieces.draws(one, spot), pieces.draws(other, spot)

  claim pieces.all[one].pattern != pieces.all[other].pattern

  prove pieces.runs_of(one) == kept_runs(pieces.all, pieces.runs, one)
  prove pieces.runs_of(other) == kept_runs(pieces.all, pieces.runs, other)
}
