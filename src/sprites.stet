// A player's working copy of the pieces that it has shown, unpacked from their runs into the
// pictures' own layout. Painting them is then a matter of whole vectors.
part proofs/sprites

import ./model { Art }
import ./page { Page, Slice }
import ./picture { Origin, Spot, block_size }
import ./pieces { Piece, Pieces }
import ./planes {
  Extent, Plane, bytes_for, check_has_key_flips, has_key_flips, is_unpacked, plane_size, shade_at,
  unpack,
}
import ./shades { Palette, dot_shade, key_stays_put }
import ./style { Style }

// Where a sprite's planes and its columns' extents start.
data Sprite { at: Size, first_column: Size, width: u16, height: u16 }

// How much room some sprites take.
data Room { bytes: Size = 0, columns: Size = 0 }

pub type Sprites {
  pub readonly bytes: List<u8>,
  extents: List<Extent>,
  by_piece: List<Sprite?>,
  used: Room,
  palette: Palette,
  pub readonly has_key_flips: Bool,
  pub readonly art: ProofOnly<Art>,
}
  claim @palette.style == @art.style and @has_key_flips == has_key_flips(@art.style)
  claim @used.bytes + 2 * block_size <= @bytes.size and @used.columns <= @extents.size
  claim @used.bytes == bytes_taken(@by_piece, @art.style)
  claim @used.columns == columns_taken(@by_piece)

  // No sprite is ever stale, or written over by another.
  claim @by_piece.size == @art.pieces.all.size and every number, kept in @by_piece {
    if kept is some(sprite) { sprite.is_copy_of(@art, number, @bytes, @extents, @used) }
  }

spec fn Sprite.is_copy_of(
  self,
  art: Art,
  number: Size,
  bytes: [u8],
  extents: [Extent],
  used: Room,
) -> Bool {
  (end, last_column) = (@at + bytes_for(@width, @height, art.style), @first_column + @width)
  art.pieces.all.get(number) is some(piece)
    and (@width, @height) == (piece.width, piece.height)
    and block_size <= @at <= end <= block_size + used.bytes <= bytes.size
    and last_column <= used.columns <= extents.size
    and is_unpacked(
      bytes[@at..end],
      extents[@first_column..last_column],
      @height,
      art.dots(number),
      art.style,
    )
}

fn Room.add(edit self, piece: Piece, style: Style) {
  claim @bytes == old @bytes + bytes_of(piece, style) and @columns == old @columns + piece.width

  @bytes += sprite_size(piece, style)
  @columns += piece.width
}

fn sprite_size(piece: Piece, style: Style) -> Size {
  claim result == bytes_of(piece, style)

  plane_size(piece.width, piece.height) * (7 + Int(check_has_key_flips(style)))
}

// Makes room for at least `kept` of these pages at a time. For a player that's usually enough for
// the whole song, but one that hardly ever repeats itself isn't all unpacked at once.
pub fn Sprites.new(pages: [Page], kept: Size, pieces: Pieces, style: Style) -> Sprites {
  spec art = Art { pieces, style }

  require kept >= 1

  claim identical(result.art, art)
  claim every page in pages { result.has_room_for(page.slices) }

  var all = Room {}, most = Room {}
  for number, piece in pieces.all {
    invariant all.bytes == all_bytes(pieces.all[..number], style)
    invariant all.columns == all_columns(pieces.all[..number])

    all.add(piece, style)
  }

  for number, page in pages {
    invariant every done in pages[..number] {
      page_bytes(done.slices, art) <= most.bytes and page_columns(done.slices, art) <= most.columns
    }

    var room = Room {}
    for at, slice in page.slices {
      invariant room.bytes == page_bytes(page.slices[..at], art)
      invariant room.columns == page_columns(page.slices[..at], art)

      room.add(pieces.all[slice.piece], style)
    }

    most = Room { bytes: max(most.bytes, room.bytes), columns: max(most.columns, room.columns) }
  }

  Sprites {
    bytes: List.filled(block_size + min(all.bytes, kept * most.bytes) + block_size, u8(0)),
    extents: List.filled(min(all.columns, kept * most.columns), Extent {}),
    by_piece: List.filled(pieces.all.size, none),
    used: Room {},
    palette: Palette.new(style),
    has_key_flips: check_has_key_flips(style),
    art: proof_only(art),
  }
}

// There's room for the whole song, or else for a sprite for each of these slices.
pub spec fn Sprites.has_room_for(self, slices: [Slice]) -> Bool {
  min(all_bytes(@art.pieces.all, @art.style), page_bytes(slices, @art)) + 2 * block_size
      <= @bytes.size
    and min(all_columns(@art.pieces.all), page_columns(slices, @art)) <= @extents.size
}

// They're for the same song, and have the same room.
pub spec fn Sprites.is_like(self, other: Sprites) -> Bool {
  identical(@art, other.art)
    and @bytes.size == other.bytes.size
    and @extents.size == other.extents.size
}

pub spec fn Sprites.has(self, slice: Slice) -> Bool {
  slice.is_cut_from(@art.pieces.all) and @by_piece.get(slice.piece) is some(some(_))
}

// Makes sure that each of a page's slices has its sprite. If they don't fit beside the ones from
// earlier pages, those are dropped.
pub fn Sprites.load(edit self, slices: [Slice], pieces: Pieces) {
  proved require identical(pieces, @art.pieces), @has_room_for(slices)
  proved require every slice in slices { slice.is_cut_from(pieces.all) }

  claim never panics
  claim @is_like(old self) and every slice in slices { @has(slice) }

  if @try_load_all(slices, pieces) { return }

  @by_piece.fill(none)
  @used = Room {}
  if not @try_load_all(slices, pieces) { never }
}

fn Sprites.try_load_all(edit self, slices: [Slice], pieces: Pieces) -> Bool {
  spec was_empty = old @used == (Room {})

  proved require identical(pieces, @art.pieces), @has_room_for(slices)
  proved require every slice in slices { slice.is_cut_from(pieces.all) }

  claim never panics
  claim @is_like(old self)
  claim if result {
    every slice in slices { @has(slice) }
  } else {
    not was_empty
  }

  for at, slice in slices {
    invariant if was_empty {
      @used.bytes <= page_bytes(slices[..at], @art)
        and @used.columns <= page_columns(slices[..at], @art)
    }

    proof page_grows(slices, at, @art)
    proof if @by_piece[slice.piece] is none {
      one_more_fits(@by_piece, pieces.all, slice.piece, @art.style)
    }

    if not @try_load(slice.piece, pieces) { return false }
  }

  true
}

fn Sprites.try_load(edit self, number: u32, pieces: Pieces) -> Bool {
  spec bytes = old @used.bytes + bytes_of(pieces.all[number], old @art.style)
  spec columns = old @used.columns + pieces.all[number].width

  proved require identical(pieces, @art.pieces), number < pieces.all.size

  claim never panics
  claim @is_like(old self) and @used.bytes <= bytes and @used.columns <= columns
  claim result == (@by_piece[number] is not none)
  claim result or bytes + 2 * block_size > @bytes.size or columns > @extents.size
  claim every other, kept in old @by_piece { kept is none or @by_piece[other] is not none }

  if @by_piece[number] is not none { return true }

  piece = pieces.all[number]

  // This can't share `Room.add`. Nothing bounds the sums there, so an importer's `must not panic`
  // finds that they may not fit (NOTES.md, "Importers").
  size = sprite_size(piece, @palette.style)
  used = Room { bytes: @used.bytes + size, columns: @used.columns + piece.width }
  if used.bytes > @bytes.size - 2 * block_size or used.columns > @extents.size { return false }

  at = block_size + @used.bytes
  unpack(
    piece,
    pieces.runs_of(number),
    @palette,
    edit @bytes[at..block_size + used.bytes],
    edit @extents[@used.columns..used.columns],
  )
  @by_piece[number] = Sprite {
    at,
    first_column: @used.columns,
    width: piece.width,
    height: piece.height,
  }

  @used = used
  true
}

inline fn Sprites.sprite(self, slice: Slice) -> Sprite {
  proved require @has(slice)

  @by_piece[slice.piece] else never
}

// Returns where one row of a slice starts, in one plane.
pub inline fn Sprites.origin(self, slice: Slice, row: u16, plane: Plane) -> Origin {
  proved require @has(slice), row < slice.height, @has_key_flips or plane != :key_flips

  claim never panics
  claim block_size <= result.at
  claim result.at
      + (slice.height - 1 - row) * result.stride
      + plane.depth * slice.width
      + block_size
    <= @bytes.size
  claim every spot: Spot {
    if slice.has(plane.column(spot), spot.y) and slice.y + row <= spot.y {
      result.byte(@bytes, spot.x - plane.depth * slice.x, spot.y - slice.y - row)
        == @art.byte(slice, plane, spot)
    }
  } by {
    byte_is_unpacked(self, slice, plane, spot)
  }

  sprite = @sprite(slice)
  start = sprite.at + plane.offset * plane_size(sprite.width, sprite.height)
  Origin {
    at: start + (Int(row) * sprite.width + slice.skipped) * plane.depth,
    stride: plane.depth * sprite.width,
  }
}

pub inline fn Sprites.extents_of(self, slice: Slice) -> [Extent] {
  proved require @has(slice)

  claim never panics
  claim result.size == slice.width and every extent in result { extent.is_within(slice.height) }
  claim every x, extent in result {
    every y in 0..slice.height {
      extent.has(y) or @art.shade(slice, slice.x + x, slice.y + y).flips == 0
    }
  } by {
    // Without this, it takes a long search.
    extent_has_the_flips(self, slice, x, y)
  }

  @extents[@sprite(slice).first_column + slice.skipped..][..slice.width]
}

pub proof fn key_needs_no_flips(sprites: Sprites, slice: Slice) {
  require not sprites.has_key_flips

  claim every spot: Spot { sprites.art.byte(slice, :key_flips, spot) == 0 } by {
    prove every dot in sprites.art.dots(slice.piece) {
      Plane.key_flips.byte(dot_shade(dot, sprites.art.style), 0) == 0
    } by {
      key_stays_put(dot, sprites.art.style)
    }
  }
}
