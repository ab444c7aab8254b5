// A player's working copy of the pieces that it has shown, unpacked from their runs into the
// pictures' own layout. Painting them is then a matter of whole vectors.
import ./page { Page, Slice }
import ./picture { Origin, block_size }
import ./planes { Extent, Plane, has_key_flips, plane_size, unpack }
import ./runs { Palette, Piece, Pieces }
import ./style { Style }

// Where a sprite's planes and its columns' extents start.
data Sprite { at: Size, first_column: Size, width: u16, height: u16 }

// How much room some sprites take.
data Room { bytes: Size = 0, columns: Size = 0 }

pub type Sprites {
  pub readonly bytes: List<u8>,
  extents: List<Extent>,
  by_piece: List<Sprite?>,
  used: Room,
  palette: Palette,
  pub readonly has_key_flips: Bool,
}

fn Room.add(edit self, piece: Piece, style: Style) {
  @bytes += plane_size(piece.width, piece.height) * (7 + Int(has_key_flips(style)))
  @columns += piece.width
}

// Makes room for at least `kept` of these pages at a time. For a player that's usually enough for
// the whole song, but one that hardly ever repeats itself isn't all unpacked at once.
pub fn Sprites.new(pages: [Page], kept: Size, pieces: Pieces, style: Style) -> Sprites {
  var all = Room {}, most = Room {}
  for piece in pieces.all { all.add(piece, style) }
  for page in pages {
    var room = Room {}
    for slice in page.slices { room.add(pieces.all[slice.piece], style) }
    most = Room { bytes: max(most.bytes, room.bytes), columns: max(most.columns, room.columns) }
  }

  Sprites {
    bytes: List.filled(block_size + min(all.bytes, kept * most.bytes) + block_size, u8(0)),
    extents: List.filled(min(all.columns, kept * most.columns), Extent {}),
    by_piece: List.filled(pieces.all.size, none),
    used: Room {},
    palette: Palette.new(style),
    has_key_flips: has_key_flips(style),
  }
}

// Makes sure that each of a page's slices has its sprite. If they don't fit beside the ones from
// earlier pages, those are dropped.
pub fn Sprites.load(edit self, slices: [Slice], pieces: Pieces) {
  if slices.all(slice => @try_load(slice.piece, pieces)) { return }

  @by_piece.fill(none)
  @used = Room {}
  for slice in slices {
    if not @try_load(slice.piece, pieces) { panic("there's room for any one page") }
  }
}

fn Sprites.try_load(edit self, number: u32, pieces: Pieces) -> Bool {
  if @by_piece[number] is not none { return true }

  piece = pieces.all[number]
  var used = @used
  used.add(piece, @palette.style)
  if used.bytes > @bytes.size - 2 * block_size or used.columns > @extents.size { return false }

  at = block_size + @used.bytes
  unpack(
    piece,
    pieces.runs_of(number),
    @palette,
    edit @bytes[at..block_size + used.bytes],
    edit @extents[@used.columns..used.columns],
  )
  @by_piece[number] = Sprite {
    at,
    first_column: @used.columns,
    width: piece.width,
    height: piece.height,
  }

  @used = used
  true
}

inline fn Sprites.sprite(self, slice: Slice) -> Sprite {
  @by_piece[slice.piece] else panic("a page is loaded before it's painted")
}

// Returns where one row of a slice starts, in one plane.
pub inline fn Sprites.origin(self, slice: Slice, row: u16, plane: Plane) -> Origin {
  sprite = @sprite(slice)
  start = sprite.at + plane.offset * plane_size(sprite.width, sprite.height)
  Origin {
    at: start + (Int(row) * sprite.width + slice.skipped) * plane.depth,
    stride: plane.depth * sprite.width,
  }
}

pub inline fn Sprites.extents_of(self, slice: Slice) -> [Extent] {
  @extents[@sprite(slice).first_column + slice.skipped..][..slice.width]
}
