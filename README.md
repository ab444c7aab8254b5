# lyrics
Sweeps color through outlined song lyrics, syllable by syllable, and follows a leader who holds a note or repeats a line. You give it glyph bitmaps, timings and live cues. It keeps a color picture and a matching transparency picture (the key) up to date for a video mixer. It reads no clock, file or device.

Add it with `stet add PATH/TO/lyrics church/lyrics`. This is a whole program:

```stet
import church/lyrics { Font, Glyph, Player, Song, Syllable }

// Stands in for a bitmap from FreeType or another rasterizer.
fn block(width: u16, height: u16, top: i16) -> Glyph {
  coverage = List.filled(Int(width) * Int(height), u8(255))
  Glyph { width, height, left: 0, top, advance: width + 6, coverage }
}

fn main() {
  var font = Font.new(space_width: 24)
  for letter in ["O", "l", "u", "w", "a", "o"] { font.add(letter, block(30, 36, 36)) }
  font.add("\u{301}", block(16, 8, 50))  // The high tone mark.

  song = Song([[
    Syllable { text: "O", start: 0s, end: 400ms },
    Syllable { text: "lú", start: 400ms, end: 800ms },
    Syllable { text: "wa ", start: 800ms, end: 1200ms },  // The space ends the word.
    Syllable { text: "o", start: 1200ms, end: 3s },
  ]], font)

  var player = Player(song)
  for tick in 0..200 {
    if tick == 100 { player.cue(:hold) }
    if tick == 150 {
      player.cue(:repeat_line)
      player.cue(:resume)
    }

    player.advance(20ms)
    // Send player.frame.color and player.frame.key to the mixer here.
  }

  Console.print("{player.position()} into the song")  // 1s into the song
}
```

demo/main.stet plays a Yoruba song in a real font, and saves pictures of it in tmp/. Build and run it with `stet build demo/main.stet -o tmp/demo && tmp/demo`.

## The calls
| Call | What it does |
|-|-|
| `font.add(letter, glyph)` | Adds a letter, a combining mark, or a letter with its marks. Add `ı` too, so that a tone mark can replace the dot of an i. |
| `Song(lines, font, style)` | Wraps the lines, puts them on pages and prepares their runs. It fails with a `BadSong` that names the line or syllable at fault. |
| `song.render(at)` | Renders one moment from nothing. |
| `player.advance(elapsed)` | Lets time pass. Call it for each video frame. If a frame isn't a whole number of microseconds, pass the difference between two readings of your clock. |
| `player.cue(cue)` | `:hold`, `:resume`, `:jump(time)`, `:jump_to_line(index)` or `:repeat_line`. A jump doesn't end a hold. |
| `player.frame` | `color` has red, green and blue bytes, **already multiplied by the key**, so set the mixer's keyer to premultiplied. `key` has a byte for each pixel, and 0 is clear. Both are full range, row by row. |
| `player.take_changed()` | Returns a rectangle around what has changed since you last asked, or none. |
| `player.position()`, `line()`, `is_held()` | For the operator's display. |

The style is optional. By default it's two lines at the foot of a 1920 by 1080 screen, in white that turns gold. src/style.stet has its sizes and colors, and NOTES.md has the finer rules. Text goes left to right, with no kerning or ligatures.

## How it works, and how fast
A line is prepared as runs of fill, outline and shadow, tagged by syllable. Each letter, and each seam where letters touch, is prepared once for the song, on whatever cores are idle. A player unpacks those runs the first time that it shows them, into room that it set aside at the start. Moving the highlight either way then flips the bits that differ between sung and unsung, in the columns that it crosses. A player uses only the caller's thread.

demo/service.stet times a long service. It prepares 20 songs of 40 lines, and plays them at 60 frames a second with holds, repeats and jumps, at two sizes and three times over. On four cores of an Intel Xeon that takes 2 s and 42 MB. Most of the time is spent waiting for memory as the pictures are painted.

| For the 20 songs | 1920 by 1080 | 3840 by 2160 |
|-|-:|-:|
| Prepare them | 25 ms | 40 ms |
| Play all 354,000 frames | 140 ms | 430 ms |

demo/bench.stet times single calls at 1920 by 1080. A frame takes 0.3 µs on average, a jump to another page 75 µs, and a rendering from nothing 0.5 ms.

## What's proved
- A hold stops the song's position, a resume goes on from there, and each jump lands where it was asked to. A jump to a line that isn't there changes nothing. Recording when each line starts is only tested.
- `advance` and `cue` never allocate memory.
- A syllable's count of lit columns is 0 before its start, all of them from its end, and never falls as the song goes on. Painting those columns is only tested.
- Given the widths of a line's words, wrapping puts each word whole in one row, in order, and no row is too wide. Finding and measuring the words is only tested.
- A blended pixel never has more color than its key allows. Keeping it as runs, and getting it into the pictures, is only tested.

## What's only tested
These are tested on generated songs, styles and cues, with glyphs that overlap.
- After any jump or frame, both pictures match a fresh rendering exactly.
- A fresh rendering matches a slow renderer that works out each pixel by itself, including which syllable an overhanging mark lights with. The two share the layout, which has its own tests. They're compared in a real font too.
- While a page stays up, only the bits that should change do, and `take_changed` returns the smallest rectangle around one move of the highlight. Painting goes 64 bytes at a time, and writes the rest of those back as they were.

Indexes and arithmetic are checked at run time, and so is that `elapsed` isn't negative.
