// Why there's always room to unpack a page, and why a sprite has its piece's bytes.
part of sprites

spec fn bytes_of(piece: Piece, style: Style) -> Int { bytes_for(piece.width, piece.height, style) }

spec fn all_bytes(pieces: [Piece], style: Style) -> Int {
  pieces.sum(piece => bytes_of(piece, style))
}

spec fn all_columns(pieces: [Piece]) -> Int { pieces.sum(piece => Int(piece.width)) }

spec fn page_bytes(slices: [Slice], art: Art) -> Int {
  slices.sum(slice => if art.pieces.all.get(slice.piece) is some(piece) {
    bytes_of(piece, art.style)
  } else {
    0
  })
}

spec fn page_columns(slices: [Slice], art: Art) -> Int {
  slices.sum(slice => Int(art.pieces.all.get(slice.piece)?.width else 0))
}

spec fn bytes_taken(sprites: [Sprite?], style: Style) -> Int {
  sprites.sum(kept => if kept is some(sprite) {
    bytes_for(sprite.width, sprite.height, style)
  } else {
    0
  })
}

spec fn columns_taken(sprites: [Sprite?]) -> Int { sprites.sum(kept => Int(kept?.width else 0)) }

proof fn page_grows(slices: [Slice], at: Int, art: Art) {
  spec piece = art.pieces.all[slices[at].piece]

  require 0 <= at < slices.size, slices[at].piece < art.pieces.all.size

  claim page_bytes(slices[..at], art) + bytes_of(piece, art.style)
    == page_bytes(slices[..at + 1], art)
  claim page_columns(slices[..at], art) + piece.width == page_columns(slices[..at + 1], art)
  claim page_bytes(slices[..at + 1], art) <= page_bytes(slices, art)
  claim page_columns(slices[..at + 1], art) <= page_columns(slices, art)
}

// No piece is unpacked twice, so the sprites never take more room than the whole song would.
proof fn one_more_fits(sprites: [Sprite?], pieces: [Piece], number: Int, style: Style) {
  spec bytes = if pieces.get(number) is some(piece) { bytes_of(piece, style) } else { 0 }

  require sprites.size == pieces.size, 0 <= number
  require every n, kept in sprites {
    if kept is some(sprite) {
      n != number and (sprite.width, sprite.height) == (pieces[n].width, pieces[n].height)
    }
  }

  decreases pieces.size

  claim bytes_taken(sprites, style) + bytes <= all_bytes(pieces, style)
  claim columns_taken(sprites) + (pieces.get(number)?.width else 0) <= all_columns(pieces)

  last = pieces.size - 1
  if last >= 0 {
    one_more_fits(sprites[..last], pieces[..last], number, style)
  }
}

proof fn byte_is_unpacked(sprites: Sprites, slice: Slice, plane: Plane, spot: Spot) {
  require sprites.has(slice), sprites.has_key_flips or plane != :key_flips

  claim if slice.has(plane.column(spot), spot.y) and sprites.by_piece[slice.piece] is some(sprite) {
    start = sprite.at + plane.offset * plane_size(sprite.width, sprite.height)
    at = ((spot.y - slice.y) * sprite.width + slice.skipped - slice.x) * plane.depth + spot.x
    sprites.bytes.get(start + at) == sprites.art.byte(slice, plane, spot)
  }

  if slice.has(plane.column(spot), spot.y) and sprites.by_piece[slice.piece] is some(sprite) {
    pixel = (spot.y - slice.y) * sprite.width + slice.skipped + plane.column(spot) - slice.x
    prove 0 <= pixel < sprite.width * sprite.height
    unfold sprites.art.byte(slice, plane, spot)
    cases plane
  }
}

proof fn extent_has_the_flips(sprites: Sprites, slice: Slice, x: Int, y: Int) {
  spec shade = sprites.art.shade(slice, slice.x + x, slice.y + y)

  require sprites.has(slice), 0 <= x < slice.width, 0 <= y < slice.height

  claim if sprites.by_piece[slice.piece] is some(sprite) {
    sprites.extents[sprite.first_column + slice.skipped + x].has(y) or shade.flips == 0
  }

  if sprites.by_piece[slice.piece] is some(sprite) {
    pixel = y * sprite.width + slice.skipped + x

    // The slice's pixel is this one of its piece's, which is how `is_unpacked` counts them.
    prove shade == shade_at(sprites.art.dots(slice.piece), sprites.art.style, pixel)
  }
}
