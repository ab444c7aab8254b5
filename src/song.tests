import ./plain { plain_render }
import ./samples { bare_style, song_of, tiny_font }
import ./scenes { scene_from }

// Shows the default style's gold fill as #, and its white fill as a dash.
fn picture(frame: Frame) -> List<Text> {
  pixels = List.filled_by(frame.key.size, at => {
    if frame.key[at] == 0 {
      u8('.')
    } else if frame.color[3 * at + 2] < frame.color[3 * at] {
      '#'
    } else {
      '-'
    }
  })

  pixels.chunks(frame.width).map(row => row.utf8_lossy())
}

test "marks that hang over both neighbors light with their own syllable" {
  song = Song(song_of(["o|ị́|o"]), tiny_font(), bare_style(10, 8))
  expect picture(song.render(1s)) == [
    "....---...",
    "..---.....",
    "..........",
    "###.-.---.",
    "#.#.-.-.-.",
    "###.-.---.",
    "..........",
    "..-----...",
  ]

  expect picture(song.render(2s)) == [
    "....###...",
    "..###.....",
    "..........",
    "###.#.---.",
    "#.#.#.-.-.",
    "###.#.---.",
    "..........",
    "..#####...",
  ]
}

test "the highlight goes on from one row to the next" {
  song = Song(song_of(["o |o"]), tiny_font(), bare_style(4, 7))
  expect picture(song.render(1400ms)) == ["###.", "#.#.", "###.", "....", "#--.", "#.-.", "#--."]
}

test "the first page is up before the song, and the last stays after it" {
  song = Song(song_of(["o", "ı"]), tiny_font(), bare_style(4, 3))
  expect picture(song.render(-1s))[0] == "---."
  expect picture(song.render(1499ms))[0] == "###."
  expect picture(song.render(1500ms))[0] == ".-.."
  expect picture(song.render(24h))[0] == ".#.."
}

test "a rendering matches the plain renderer's" (seed: u32, position: u8) {
  scene = scene_from(seed)
  at = scene.moment(position)
  frame = Song(scene.lines, scene.typeface.font(), scene.style).render(at)
  expected = plain_render(scene.lines, scene.typeface, scene.style, at)
  expect frame.key == expected.key
  expect frame.color == expected.color
}

test "nothing is drawn in the margin, and no color goes beyond the key" (seed: u32, position: u8) {
  scene = scene_from(seed)
  frame = Song(scene.lines, scene.typeface.font(), scene.style).render(scene.moment(position))
  margin = Int(scene.style.margin)
  for at, key in frame.key {
    (x, y) = (at % frame.width, at / frame.width)
    expect key == 0 or (margin <= x < frame.width - margin and margin <= y < frame.height - margin)
    expect frame.color[3 * at..3 * at + 3].all(value => value <= key)
  }
}

fn short_song() -> Song {
  Song(song_of(["o"]), tiny_font(), bare_style(4, 3)) catch _ { panic("it fits") }
}

// A constant can't hold a Frozen, so this would stop compiling if a song shared its pages that way.
const built_in = short_song()

test "a song can be prepared as the program is built" {
  expect picture(built_in.render(1s))[0] == "###."
}
