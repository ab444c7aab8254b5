// A player's working copy of the pieces that it has shown, unpacked from their runs into the
// pictures' own layout. Painting them is then a matter of whole vectors.
import ./page { Page, Slice }
import ./picture { Origin, block_size }
import ./runs { Palette, Piece, Pieces, longest_run }
import ./style { Style }

// A sprite has a plane for each of these, row by row. A flip is the exclusive or of a sung byte and
// an unsung one, so it moves the highlight either way, and it's 0 where there's nothing to do.
pub table Plane | depth: u32 | offset: u32 {
  color         | 3          | 0
  key           | 1          | 3
  color_flips   | 3          | 4
  key_flips     | 1          | 7
}

// The highlight changes nothing in a column outside the rows `top..bottom`.
pub data Extent { top: u16 = u16.max_value(), bottom: u16 = 0 }

// Where a sprite's planes and its columns' extents start.
data Sprite { at: Size, first_column: Size, width: u16, height: u16 }

// How much room some sprites take.
data Room { bytes: Size = 0, columns: Size = 0 }

pub type Sprites {
  pub readonly bytes: List<u8>,
  extents: List<Extent>,
  by_piece: List<Sprite?>,
  used: Room,
  palette: Palette,
  pub readonly has_key_flips: Bool,
}

// Usually only the colors change as a syllable is sung, and then there's no plane for the key's
// flips.
fn has_key_flips(style: Style) -> Bool { not style.sung.has_key_of(style.unsung) }

// Each plane has some pixels to spare, so that a vector can spill past its end.
fn plane_size(width: Int, height: Int) -> Int { width * height + 2 * longest_run }

fn Room.add(edit self, piece: Piece, style: Style) {
  @bytes += plane_size(piece.width, piece.height) * (7 + Int(has_key_flips(style)))
  @columns += piece.width
}

// Makes room for at least `kept` of these pages at a time. For a player that's usually enough for
// the whole song, but one that hardly ever repeats itself isn't all unpacked at once.
pub fn Sprites.new(pages: [Page], kept: Size, pieces: Pieces, style: Style) -> Sprites {
  var all = Room {}, most = Room {}
  for piece in pieces.all { all.add(piece, style) }
  for page in pages {
    var room = Room {}
    for slice in page.slices { room.add(pieces.all[slice.piece], style) }
    most = Room { bytes: max(most.bytes, room.bytes), columns: max(most.columns, room.columns) }
  }

  Sprites {
    bytes: List.filled(block_size + min(all.bytes, kept * most.bytes) + block_size, u8(0)),
    extents: List.filled(min(all.columns, kept * most.columns), Extent {}),
    by_piece: List.filled(pieces.all.size, none),
    used: Room {},
    palette: Palette.new(style),
    has_key_flips: has_key_flips(style),
  }
}

// Makes sure that each of a page's slices has its sprite. If they don't fit beside the ones from
// earlier pages, those are dropped.
pub fn Sprites.load(edit self, slices: [Slice], pieces: Pieces) {
  if slices.all(slice => @try_load(slice.piece, pieces)) { return }

  @by_piece.fill(none)
  @used = Room {}
  for slice in slices {
    if not @try_load(slice.piece, pieces) { panic("there's room for any one page") }
  }
}

fn Sprites.try_load(edit self, number: u32, pieces: Pieces) -> Bool {
  if @by_piece[number] is not none { return true }

  piece = pieces.all[number]
  var used = @used
  used.add(piece, @palette.style)
  if used.bytes > @bytes.size - 2 * block_size or used.columns > @extents.size { return false }

  at = block_size + @used.bytes
  unpack(
    piece,
    pieces.runs_of(number),
    @palette,
    edit @bytes[at..block_size + used.bytes],
    edit @extents[@used.columns..used.columns],
  )
  @by_piece[number] = Sprite {
    at,
    first_column: @used.columns,
    width: piece.width,
    height: piece.height,
  }

  @used = used
  true
}

simd fn unpack(
  piece: Piece,
  runs: [u16],
  palette: Palette,
  edit planes: [u8],
  edit extents: [Extent],
) {
  size = plane_size(piece.width, piece.height)
  extents.fill(Extent {})
  spread(
    runs,
    palette,
    edit planes[..3 * size],
    edit planes[3 * size..4 * size],
    edit planes[4 * size..7 * size],
    edit planes[7 * size..],
  )
  widen(edit extents, planes[4 * size..], 3, piece.height)
  if planes.size > 7 * size { widen(edit extents, planes[7 * size..], 1, piece.height) }
}

// Every run is written as long as a run can be, and the next one writes over what was too much.
simd fn spread(
  runs: [u16],
  palette: Palette,
  edit color: [u8],
  edit key: [u8],
  edit color_flips: [u8],
  edit key_flips: [u8],
) {
  require color.size == 3 * key.size, color_flips.size == color.size
  require key_flips.is_empty() or key_flips.size == key.size

  var next: Size = 0, at: Size = 0
  while next < runs.size {
    (shade, length) = palette.read_run(runs, edit next)
    key[at..at + longest_run].copy_from([u8(shade.unsung >> 24); longest_run])
    color[3 * at..3 * (at + longest_run)].copy_from(repeated_color(shade.unsung))
    color_flips[3 * at..3 * (at + longest_run)].copy_from(repeated_color(shade.flips))
    if not key_flips.is_empty() {
      key_flips[at..at + longest_run].copy_from([u8(shade.flips >> 24); longest_run])
    }

    at += length
  }
}

inline fn repeated_color(pixel: u32) -> [u8; 3 * longest_run] {
  bytes = pixel.le_bytes()
  var row = [u8(0); 3 * longest_run]
  for k in 0..3 * longest_run { row[k] = bytes[k % 3] }
  row
}

// Makes each column's extent hold the rows in which it has any flips. It takes 255 rows at a time,
// so that it can count them in bytes.
inline fn widen(edit extents: [Extent], flips: [u8], depth: Int, height: u16) {
  stride = depth * extents.size
  for start in 0..height by 255 {
    count = u8(min(255, height - start))
    for block in 0..stride by 32 {
      // These are the most rows that there are from a flip to the bottom, and from the top to one.
      var rises = [u8(0); 32], falls = [u8(0); 32], at = start * stride + block
      for y in 0..count {
        row = flips[at..at + 32]
        for k in 0..32 {
          rises[k] = max(rises[k], if row[k] == 0 { 0 } else { u8(count - y) })
          falls[k] = max(falls[k], if row[k] == 0 { 0 } else { u8(y + 1) })
        }

        at += stride
      }

      for k in 0..min(32, stride - block) {
        if falls[k] == 0 { continue }
        edit extent = extents[(block + k) / depth]
        extent.top = min(extent.top, u16(start + count - rises[k]))
        extent.bottom = max(extent.bottom, u16(start + falls[k]))
      }
    }
  }
}

inline fn Sprites.sprite(self, slice: Slice) -> Sprite {
  @by_piece[slice.piece] else panic("a page is loaded before it's painted")
}

// Returns where one row of a slice starts, in one plane.
pub inline fn Sprites.origin(self, slice: Slice, row: u16, plane: Plane) -> Origin {
  sprite = @sprite(slice)
  start = sprite.at + plane.offset * plane_size(sprite.width, sprite.height)
  Origin {
    at: start + (Int(row) * sprite.width + slice.skipped) * plane.depth,
    stride: plane.depth * sprite.width,
  }
}

pub inline fn Sprites.extents_of(self, slice: Slice) -> [Extent] {
  @extents[@sprite(slice).first_column + slice.skipped..][..slice.width]
}
