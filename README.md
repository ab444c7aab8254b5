# lyrics
This package shows a song's words for a congregation to follow, and sweeps color through them syllable by syllable. An operator can keep it in step with a leader who holds a note, repeats a line, loops a chorus or changes pace.

You give it glyph bitmaps, timings and live cues. It keeps a color picture and a matching transparency picture (the key) up to date for a video mixer. It reads no clock, file or device.

## Playing a song
Make a project with `stet new DIR tool empty`, and in it run `stet add PATH/TO/lyrics church/lyrics`. Save this program as src/main.stet, and run it with `stet run`.

```stet
import church/lyrics { Font, Glyph, Player, Song, Syllable }

// Stands in for a bitmap from FreeType or another rasterizer.
fn block(width: u16, height: u16, top: i16) -> Glyph {
  coverage = List.filled(Int(width) * Int(height), u8(255))
  Glyph { width, height, left: 0, top, advance: width + 6, coverage }
}

fn main() {
  var font = Font.new(space_width: 24)
  for letter in ["O", "l", "u", "w", "a", "o"] { font.add(letter, block(30, 36, 36)) }
  font.add("\u{301}", block(16, 8, 50))  // The high tone mark.

  song = Song([[
    Syllable { text: "O", start: 0s, end: 400ms },
    Syllable { text: "lú", start: 400ms, end: 800ms },
    Syllable { text: "wa ", start: 800ms, end: 1200ms },  // The space ends the word.
    Syllable { text: "o", start: 1200ms, end: 3s },
  ]], font)

  var player = Player(song)
  for tick in 0..200 {
    if tick == 100 { player.cue(:hold) }
    if tick == 150 {
      player.cue(:repeat_line)
      player.cue(:resume)
    }

    player.advance(20ms)
    // Send player.frame.color and player.frame.key to the mixer here.
  }

  Console.print("{player.position()} into the song")  // 1s into the song
}
```

1. **Fill a font.** `font.add` adds or replaces the glyph for a letter, a combining mark, or a letter with its marks. Add `ı` too, so that a tone mark can replace the dot of an i.
2. **Prepare the song.** `Song(lines, font, style, sections)` wraps the lines and puts them on pages. Each line has to take some time, and syllables can't overlap. A space at either end of a syllable ends the word. A song that can't be shown fails with a `BadSong`, which names the line, syllable or section at fault.
3. **Call `player.advance(elapsed)` for each video frame.** If a frame isn't a whole number of microseconds, pass the difference between two readings of `Clock.monotonic()`.
4. **Send `player.frame` to the mixer.** Its `color` has red, green and blue bytes that are **already multiplied by the key**, so set the mixer's keyer to premultiplied. Its `key` has a byte for each pixel, and 0 is clear. Both are full range, and go row by row.

The style and the sections are optional. By default, a page has two lines at the foot of a 1920 by 1080 screen, in white that turns gold, and src/style.stet shows what you can change. A page turns halfway through the rest before its first line.

To see a Yoruba song in a real font, run `stet build demo/main.stet -o tmp/demo && tmp/demo` in this folder. It saves its pictures in tmp/.

## The other calls
Pass the operator's cues to `player.cue`. Lines and sections count from 0, and a cue fails with `NoSuchLine`, `NoSuchSection` or `PaceOutOfRange` if its number is out of range.

| Cue | What it does |
|-|-|
| `:hold`, `:resume` | These stop the song, and let it go on. |
| `:jump(time)`, `:jump_to_line(index)`, `:jump_to_section(index)` | These go there at once, and drop any plan and any wait. |
| `:repeat_line` | This goes back to the start of the current line. It keeps a loop, but drops any other plan and any wait. |
| `:plan(passage, sequel)` | This plans what follows the current `:line` or `:section`. That can be the same passage `:again` or `:over_and_over`, or else `:section(index)`, once. It replaces any earlier plan, even a loop. |
| `:cancel_plan` | This drops the plan, and leaves any wait. |
| `:set_pace(percent)` | This sets the pace, as a whole percent from 50 to 200. It starts at 100, and at 110 each second counts as 1.1 s, in syllables, rests and waits alike. Positions, waits and jumps stay in the song's own time. |

| Call | What it returns |
|-|-|
| `player.position()`, `is_held()`, `wait()`, `pace()` | These are for the operator's display. `wait()` is what's left of the wait. |
| `player.line()`, `section()` | The current line is the last that has begun, or else the first. `section()` is the index in `song.sections` of the one that has it. |
| `player.plan()` | A plan has the line that it `follows`, the line that it `goes_to`, and whether it `loops`. It's none if there isn't one. |
| `player.take_changed()` | This is a rectangle around what has changed since you last asked, or none. |
| `song.render(at)` | This is both pictures for one moment, drawn from nothing. |

## Looping a chorus
Give the song its sections, and plan what follows while the leader is still singing. The first section starts at line 0, and each runs up to the next and starts a new page. A song that's given none has one with an empty name. To try this, put it in the `main` above, in place of all that follows the font.

```stet
  lines: List<lyrics.Line> = [
    [Syllable { text: "Oluwa", start: 1s, end: 3s }],
    [Syllable { text: "Olu", start: 4s, end: 6s }],
    [Syllable { text: "Oluwa o", start: 7s, end: 9s }],
  ]

  sections = [
    lyrics.Section { name: "Verse", first_line: 0 },
    lyrics.Section { name: "Chorus", first_line: 1 },
  ]

  var player = Player(Song(lines, font, sections: sections))
  player.cue(:jump_to_section(1))
  player.cue(:plan(:section, :over_and_over))
  player.advance(59750ms)  // The chorus has been sung ten times.

  name = player.song.sections[player.section()].name
  Console.print("{name} again in {player.wait()}")  // Chorus again in 250ms
  player.cue(:cancel_plan)  // This time is the last.
```

A plan takes effect halfway through the rest after the line that it follows, or at once if it's made later. The position goes to the planned line and waits there for what's left of the rest, so the beat is kept.

## Limits
NOTES.md has the finer rules.

**Timing**
- A loop or a plan waits out a whole instrumental break. The last line's rest is as long as the one before it, so it copies a break from there too. To avoid both, time the break as a blank line, in a section of its own.
- Until the next line begins, a repeat or a plan means the line last sung, even once the page has turned.
- With no rest between lines, a cue that's a frame late means the next line, and a page can't be read ahead. So plan ahead, and leave rests.
- A syllable can be a whole phrase, but it counts as one word, or part of one. Only if that word is too wide is the phrase parted at its spaces, as if you had given each part as a syllable. The parts share its time by their letters, which is only an estimate. For the highlight to follow the singing, time each word or syllable yourself.

**Fonts**
- Text goes from left to right, with no kerning or ligatures.
- A font that has `ó` and an underdot, but no separate tone mark, can't draw `ọ́`, and the song is refused. So add the tone marks by themselves too.
- Igbo `ị́` keeps its dot under the tone mark unless the font has both `ı` and a separate U+0323.
- If a glyph's mark touches its letter, the letter counts as a mark too, and can take pixels from a neighbor's mark that hangs over it. Leave a blank row between the two, or add them as separate glyphs.

**Proving your program**
- Your program proves some of the package's claims again, which takes about half a minute the first time.
- A module that says `must not panic` can call `advance`, `cue` and `take_changed`, and read the pictures and anything for the display. It can't call `font.add`, `Song(…)`, `Player(…)` or `render`, which aren't proved never to panic, or `Rect.joined`, which can overflow. Nor can the modules of yours that it imports, so make those calls in `main`, and pass it the player.
- `claim terminates` can't be proved of a function that calls `Song(…)`, itself or through another, since preparing uses several cores. Write `must terminate` at the top of the main file instead, which allows every call.

## Speed
Each letter is prepared once for the song, as runs of fill, outline and shadow, on whatever cores are idle. A player then repaints only the columns that the highlight crosses, on the caller's thread.

On four cores of an Intel Xeon at 1920 by 1080, a song of 40 lines is prepared in about 1 ms. A frame takes 0.3 µs on average, a jump to another page 75 µs, and a rendering from nothing 0.5 ms. demo/bench.stet times those calls, and demo/service.stet times a service of 20 songs.

## What's proved
The proofs show that a player shows what `render` would, and lights it at the right times. **That `render` draws the right words, in the right shapes and places, is only tested.** src/cues.stet says what each cue does, src/model.stet says what a page's bytes should be, and `stet prove --list-claims` lists every claim.

**Playing.** These hold for any prepared song, whatever its player has been through.
- After every frame and every cue, both pictures are byte for byte what `render` returns for that moment.
- `advance` and `cue` never panic, hang or allocate memory.
- Each cue changes the position, the hold, the plan, the wait and the pace just as this page says. It fails just if its number is out of range, and then changes nothing.
- A hold or a negative `elapsed` moves nothing, and only a cue or a plan takes the song backward.
- Time counts at the pace, and no part of a microsecond is lost, except at a jump or a repeat. Two frames do just what one does that's as long as both.
- A planned line is sung just when the next would have been, in every lap of a loop. Any other plan is used once.
- A loop stays on its own lines and their pages until a cancel, a jump or a new plan ends it.
- After a jump to a line or section, that's the current one, and its page is up. Each section starts a page, and pages turn halfway through a rest.
- While a page stays up, nothing is erased, and only the columns that the highlight has just crossed are painted, though some nearby bytes are written back unchanged. The rectangle from `take_changed` holds every change.

**Lighting.** Preparing a song gives each pixel that's drawn to a syllable.
- A pixel lights by its own syllable's times: not before the start, a column at a time in between, and wholly from the end.
- A pixel that nothing draws is clear, and no pixel has more color than its key allows.

**Preparing.** Each of these is proved of one step of `Song(…)`. How the steps join up is only tested.
- Where glyphs overlap, a pixel of ink goes to just one syllable. The strongest ink wins, and any mark beats any letter.
- Packing pixels into runs loses nothing.
- Wrapping keeps each word whole and in order, and no row is too wide. No other breaks give fewer rows, or as few with a narrower widest row.
- The parts of a phrase take up just its time, with no gap or overlap.
- Timings and sections are refused just when they break the rules here and in NOTES.md. A refusal names the first section at fault, and the fault that it has. A line that's refused for taking no time is the first such line.

The proofs of playing and lighting also rest on a few facts that `Song(…)` **checks on every call**, so that a mistake in the layout would panic then, and not during a service. They are that rows are on the screen and hold all that they draw, that no two rows or separately prepared parts overlap, and that syllables and page turns are in order.

## What's only tested
The real code is compared with a slow renderer, which has a layout of its own, and with a slow playhead. That's done on generated songs, styles and cues, and in a real font. It's the only check of these:
- Words are found and measured rightly, phrases are parted at the right places and times, and each page has the right lines. A song that fits isn't refused.
- Each glyph gets its own syllable and that syllable's times, and a mark's ink is told from its letter's. So from start to finish, it's only tested that a mark lights with its own syllable.
- Letters, marks, outlines and shadows have the right places, shapes and colors, and an outline or a shadow lights with the right syllable.

Other tests check these:
- Faults are found in the right order, and their messages are worded rightly.
- A song lights the same whether or not its letters come with their marks, and whichever kind of space was typed. No character is silently left out.
- `take_changed` returns the smallest rectangle around one move of the highlight.
- A frame costs far less than a jump to another page, and years of a loop cost about as much as that jump.
- Both examples above, and programs that make every call, can be proved, released and run from a new project (test/release_*.sh).
