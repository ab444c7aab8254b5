// A player's working copy of the pieces that it has shown, unpacked from their runs into the
// pictures' own layout. Painting them is then a matter of whole vectors.
import ./page { Slice }
import ./picture { Origin, block_size }
import ./runs { Piece }

// A sprite has a plane for each of these, row by row. A flip is the exclusive or of a sung byte and
// an unsung one, so it moves the highlight either way, and it's 0 where there's nothing to do.
pub table Plane | depth: u32 | offset: u32 {
  color         | 3          | 0
  key           | 1          | 3
  color_flips   | 3          | 4
  key_flips     | 1          | 7
}

// The highlight changes nothing in a column outside the rows `top..bottom`.
pub data Extent { top: u16 = u16.max_value(), bottom: u16 = 0 }

// Where a sprite's planes and its columns' extents start.
data Sprite { at: Size, first_column: Size, width: u16, height: u16 }

// How much room some sprites take.
pub data Room { bytes: Size = 0, columns: Size = 0 }

pub type Sprites {
  pub readonly bytes: List<u8>,
  extents: List<Extent>,
  by_piece: List<Sprite?>,
  used: Room,
  pub readonly has_key_flips: Bool,
}

pub fn Room.add(edit self, piece: Piece, has_key_flips: Bool) {
  @bytes += piece.box.width * piece.box.height * (7 + Int(has_key_flips))
  @columns += piece.box.width
}

pub fn Sprites.new(piece_count: Size, room: Room, has_key_flips: Bool) -> Sprites {
  Sprites {
    bytes: List.filled(block_size + room.bytes + block_size, u8(0)),
    extents: List.filled(room.columns, Extent {}),
    by_piece: List.filled(piece_count, none),
    used: Room {},
    has_key_flips,
  }
}

// Makes sure that each of a page's slices has its sprite. If they don't fit beside the ones from
// earlier pages, those are dropped.
pub fn Sprites.load(edit self, slices: [Slice], pieces: [Piece]) {
  if slices.all(slice => @try_load(slice.piece, pieces[slice.piece])) { return }

  @by_piece.fill(none)
  @used = Room {}
  for slice in slices {
    if not @try_load(slice.piece, pieces[slice.piece]) { panic("there's room for any one page") }
  }
}

fn Sprites.try_load(edit self, number: u32, piece: Piece) -> Bool {
  if @by_piece[number] is not none { return true }

  var used = @used
  used.add(piece, @has_key_flips)
  if used.bytes > @bytes.size - 2 * block_size or used.columns > @extents.size { return false }

  at = block_size + @used.bytes
  unpack(
    piece,
    edit @bytes[at..block_size + used.bytes],
    edit @extents[@used.columns..used.columns],
  )
  @by_piece[number] = Sprite {
    at,
    first_column: @used.columns,
    width: u16(piece.box.width),
    height: u16(piece.box.height),
  }

  @used = used
  true
}

fn unpack(piece: Piece, edit planes: [u8], edit extents: [Extent]) {
  planes.fill(0)
  extents.fill(Extent {})
  size = piece.box.width * piece.box.height
  for run in piece.runs {
    (unsung, sung) = (run.unsung, run.sung)
    for y in run.y..run.y + run.height {
      at = Int(y) * piece.box.width + run.x
      planes[3 * at..][..3].copy_from([unsung.red, unsung.green, unsung.blue])
      planes[3 * size + at] = unsung.key
      planes[4 * size + 3 * at..][..3].copy_from([
        unsung.red ^ sung.red,
        unsung.green ^ sung.green,
        unsung.blue ^ sung.blue,
      ])
      if unsung.key != sung.key { planes[7 * size + at] = unsung.key ^ sung.key }
    }

    if sung != unsung {
      extents[run.x] = Extent { top: min(extents[run.x].top, run.y), bottom: run.y + run.height }
    }
  }
}

inline fn Sprites.sprite(self, slice: Slice) -> Sprite {
  @by_piece[slice.piece] else panic("a page is loaded before it's painted")
}

// Returns where one row of a slice starts, in one plane.
pub inline fn Sprites.origin(self, slice: Slice, row: u16, plane: Plane) -> Origin {
  sprite = @sprite(slice)
  start = sprite.at + Int(plane.offset) * sprite.width * sprite.height
  Origin {
    at: start + (Int(row) * sprite.width + slice.skipped) * plane.depth,
    stride: plane.depth * sprite.width,
  }
}

pub inline fn Sprites.extents_of(self, slice: Slice) -> [Extent] {
  @extents[@sprite(slice).first_column + slice.skipped..][..slice.width]
}
