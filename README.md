# lyrics
Sweeps color through outlined song lyrics, syllable by syllable, and follows a leader who holds a note, repeats a line, loops a chorus or changes pace. You give it glyph bitmaps, timings and live cues. It keeps a color picture and a matching transparency picture (the key) up to date for a video mixer. It reads no clock, file or device.

Add it with `stet add PATH/TO/lyrics church/lyrics`. This is a whole program:

```stet
import church/lyrics { Font, Glyph, Player, Song, Syllable }

// Stands in for a bitmap from FreeType or another rasterizer.
fn block(width: u16, height: u16, top: i16) -> Glyph {
  coverage = List.filled(Int(width) * Int(height), u8(255))
  Glyph { width, height, left: 0, top, advance: width + 6, coverage }
}

fn main() {
  var font = Font.new(space_width: 24)
  for letter in ["O", "l", "u", "w", "a", "o"] { font.add(letter, block(30, 36, 36)) }
  font.add("\u{301}", block(16, 8, 50))  // The high tone mark.

  song = Song([[
    Syllable { text: "O", start: 0s, end: 400ms },
    Syllable { text: "lú", start: 400ms, end: 800ms },
    Syllable { text: "wa ", start: 800ms, end: 1200ms },  // The space ends the word.
    Syllable { text: "o", start: 1200ms, end: 3s },
  ]], font)

  var player = Player(song)
  for tick in 0..200 {
    if tick == 100 { player.cue(:hold) }
    if tick == 150 {
      player.cue(:repeat_line)
      player.cue(:resume)
    }

    player.advance(20ms)
    // Send player.frame.color and player.frame.key to the mixer here.
  }

  Console.print("{player.position()} into the song")  // 1s into the song
}
```

demo/main.stet plays a Yoruba song in a real font, loops its chorus, and saves pictures of it in tmp/. Build and run it with `stet build demo/main.stet -o tmp/demo && tmp/demo`.

## Lyrics that are timed by the line
A syllable can be a whole phrase, such as `Syllable { text: "Ọlọ́run mi", start: 0s, end: 8s }`. Only a space at either end of a syllable ends a word, so a phrase counts as one word, or as part of one. If that fits on the screen, it's never parted, and the highlight crosses the phrase at one steady pace.

If it's too wide, each of its syllables is parted wherever there are spaces between its letters. The song is then drawn and lit just as if you had given those parts as syllables, with their spaces. They share the syllable's time by their letters: if it has n, the part that ends with letter k ends k/n of the way through, rounded down to a microsecond, and the next starts then. A letter with its marks counts as one, and so does a punctuation sign. Spaces don't count. So on a narrow screen, the phrase above is "Ọlọ́run " from 0 to 6 s and "mi" from 6 to 8 s.

**These times are estimates.** For the highlight to follow the singing, time each word or syllable yourself. A word that's still too wide is refused, and the refusal numbers the syllables as you gave them.

## Looping a chorus
Give the song its sections, and plan what follows while the leader is still singing. With the font above:

```stet
  lines: List<lyrics.Line> = [
    [Syllable { text: "Oluwa", start: 1s, end: 3s }],
    [Syllable { text: "Olu", start: 4s, end: 6s }],
    [Syllable { text: "Oluwa o", start: 7s, end: 9s }],
  ]

  sections = [
    lyrics.Section { name: "Verse", first_line: 0 },
    lyrics.Section { name: "Chorus", first_line: 1 },
  ]

  var player = Player(Song(lines, font, sections: sections))
  player.cue(:jump_to_section(1))
  player.cue(:plan(:section, :over_and_over))
  player.advance(59750ms)  // The chorus has been sung ten times.

  name = player.song.sections[player.section()].name
  Console.print("{name} again in {player.wait()}")  // Chorus again in 250ms
  player.cue(:cancel_plan)  // This time is the last.
```

A plan takes effect halfway through the rest after the line that it follows, when a page would turn. The position goes to the planned line and waits there for what's left of the rest, so the beat is kept. A plan that's made later than that takes effect at once. Any jump drops both the plan and the wait. `:repeat_line` drops the wait and any plan that isn't a loop, but keeps a loop exactly as it was.

A new plan replaces the old one, so **planning a line again ends a loop**. To go back over a line and keep looping, cue `:repeat_line`.

## Setting the pace
If the band is faster or slower than the song was timed, set the pace, as a whole percent from 50 to 200. A new player's is 100. After `player.cue(:set_pace(110))`, each second that passes counts as 1.1 s of the song, in syllables, rests and waits alike.

The position, the wait and a jump's time all stay in the song's own time, so at 200 a wait of 1 s is over in half a second. Setting the pace moves nothing, and leaves a hold, a plan or a wait in place. The pace then stays until you set it again.

## The calls
| Call | What it does |
|-|-|
| `font.add(letter, glyph)` | Adds a letter, a combining mark, or a letter with its marks. Add `ı` too, so that a tone mark can replace the dot of an i. |
| `Song(lines, font, style, sections)` | Wraps the lines, puts them on pages and prepares their runs. Each section starts a new page, and a song that's given none has one with an empty name. Any of Unicode's white space counts as an ordinary space, and each line has to take some time. It fails with a `BadSong` that names the line, syllable or section at fault. |
| `song.render(at)` | Renders one moment from nothing. |
| `player.advance(elapsed)` | Lets time pass. Call it for each video frame. If a frame isn't a whole number of microseconds, pass the difference between two readings of `Clock.monotonic()`. A negative `elapsed` counts as no time. |
| `player.cue(cue)` | `:hold`, `:resume`, `:jump(time)`, `:jump_to_line(index)`, `:jump_to_section(index)`, `:repeat_line`, `:plan(passage, sequel)`, `:cancel_plan` or `:set_pace(percent)`. Neither a jump nor a plan ends a hold. It fails with `NoSuchLine` or `NoSuchSection` if an index isn't there, and with `PaceOutOfRange` if a pace is below 50 or above 200. |
| `player.cue(:plan(passage, sequel))` | Plans what follows the current `:line` or `:section`. That's the same passage `:again` or `:over_and_over`, or else `:section(index)`, once. |
| `player.frame` | `color` has red, green and blue bytes, **already multiplied by the key**, so set the mixer's keyer to premultiplied. `key` has a byte for each pixel, and 0 is clear. Both are full range, row by row. |
| `player.take_changed()` | Returns a rectangle around what has changed since you last asked, or none. |
| `player.position()`, `line()`, `section()`, `is_held()`, `wait()`, `plan()`, `pace()` | For the operator's display. `section()` is an index into `song.sections`, `wait()` is what's left of the wait, and `pace()` is in percent. `plan()` is none, or has the line that it `follows`, the line that it `goes_to`, and whether it `loops`. |

The style and the sections are optional. By default the style is two lines at the foot of a 1920 by 1080 screen, in white that turns gold. src/style.stet has its sizes and colors, and NOTES.md has the finer rules. Text goes left to right, with no kerning or ligatures.

## Limits on fonts
- A font that has `ó` and an underdot, but no separate tone mark, can't draw `ọ́`, and the song is refused. So add the tone marks by themselves too.
- A glyph whose mark touches its letter is accepted, and all of it counts as a mark, so it can take pixels from a neighbor's mark that hangs over it. Leave a blank row between the two, or add them as separate glyphs.

## How it works, and how fast
A line is prepared as runs of fill, outline and shadow, tagged by syllable. Each letter, and each seam where letters touch, is prepared once for the song, on whatever cores are idle. A player unpacks those runs the first time that it shows them, into room that it set aside at the start. Moving the highlight either way then flips the bits that differ between sung and unsung, in the columns that it crosses. A player uses only the caller's thread.

demo/service.stet times a long service. It prepares 20 songs of 40 lines, and plays them at 60 frames a second with holds, repeats and jumps, at two sizes and three times over. On four cores of an Intel Xeon that takes 2 s and 42 MB. Most of the time is spent waiting for memory as the pictures are painted.

| For the 20 songs | 1920 by 1080 | 3840 by 2160 |
|-|-:|-:|
| Prepare them | 25 ms | 40 ms |
| Play all 354,000 frames | 140 ms | 430 ms |

demo/bench.stet times single calls at 1920 by 1080. A frame takes 0.3 µs on average, a jump to another page 75 µs, and a rendering from nothing 0.5 ms. Ten years of a loop in one step take as long as that jump.

## What's proved
The proofs show that a player shows what `render` would, and lights it at the right times. **That `render` draws the right words, in the right shapes and places, is only tested.** So where a rule below says that a line's page is up, it's only tested that the page has that line's words.

**Playing.** These hold for any prepared song, whatever its player has been through.
- After every frame and every cue, both pictures are byte for byte what `render` returns for that moment.
- `advance` and `cue` never panic, hang or allocate memory, whatever they're given.
- A negative `elapsed` changes nothing, and only a cue or a plan can take the song backward.
- A hold stops the position, the wait and the pictures, and a resume goes on from there.
- A cue fails just if it names a line or section that isn't there, or a pace outside 50 to 200. It then changes nothing.
- A line starts when its first syllable does, and `line()` is the last that has begun, or else the first.
- Each jump lands where it was asked to. After a jump to a line or section, that's the current one, and its page is up.
- Each section starts a page, and pages turn halfway through a rest.
- While a page stays up, nothing is erased, and only the columns that the highlight has just crossed are painted. The painter works 64 bytes at a time, so it also writes some nearby bytes back unchanged.
- The rectangle from `take_changed` holds every pixel that has changed since the last call. That it's small is only tested.

**Plans and pace.**
- A plan follows the line that was asked for, and goes to the one that was asked for. A loop stays, and any other plan is used once.
- A plan takes effect halfway through the rest, or at once if it's made later. It then waits out the rest, so the planned line is sung just when the next would have been, in every lap of a loop.
- A jump drops the plan and the wait, and cancelling drops just the plan. A repeat drops the wait, and any plan that isn't a loop.
- A loop stays exactly as it was until it's cancelled, a new plan replaces it, or there's a jump.
- While a line or section loops, the current line is one of its lines, and that line's page is up. In the second half of a rest between two of those lines, it's the next one's page, as it would be with no loop.
- Time counts at the pace, in the song and in a wait. No part of a microsecond is lost, except at a jump or a repeat. At 100, the song keeps exactly to the clock.
- The pace starts at 100, and only `:set_pace` changes it. That cue leaves the position, the pictures, a hold, the plan and the wait as they were.
- At any pace, two frames give the same position, wait, plan and pictures as one that's as long as both.

**Lighting.** Preparing a song gives each pixel that's drawn to a syllable.
- A pixel lights by its own syllable's times, and no other's: not before the start, a column at a time in between, and wholly from the end. That it was given the right syllable, with the right times, is only tested.
- A pixel that nothing draws is clear, and no pixel has more color than its key allows.

**Preparing.** Each of these is proved of one step of `Song(…)`. How the steps join up is only tested.
- Where glyphs overlap, a pixel of ink goes to the syllable with the strongest ink there, and any mark beats any letter. So a mark keeps its ink from a neighbor that it hangs over, unless that neighbor's mark is there too. No pixel goes to two syllables. Telling which ink is a mark's is only tested.
- Packing pixels into runs loses nothing.
- Wrapping keeps each word whole and in order, and no row is too wide. No other breaks give fewer rows, or as few with a narrower widest row. Finding and measuring the words is only tested.
- The parts of a phrase take up just its time, one after another, with no gap or overlap. Which phrases are parted, where, and each part's share of the time are only tested.
- Timings pass just when the song has lines, none of them is empty or takes no time, and no time is negative, goes backward or overlaps. A line that's refused for taking no time is the first such line.
- Sections pass just when the first starts at index 0, and each other at a later line of the song. A section that's refused is the first at fault, and has the fault that it's refused for. The wording of each message is only tested.

src/model.stet says what a page's bytes should be, src/pixels.stet has the claims about each pixel, src/plans.stet says what plans do, and `stet prove --list-claims` lists them all.

## What's checked at run time
The proofs of playing and lighting rest on these, which `Song(…)` checks on every call. It panics if one is false, so a mistake in the layout would show up as a song is prepared, and not during a service.
- Rows are on the screen and don't overlap, and all that a row draws is inside it.
- Parts of a row that were prepared separately never share a column, so no pixel is drawn twice.
- Each syllable's ink is in columns that a screen can have, and the syllables and the page turns are in order.

`font.add`, `Song(…)`, `Player(…)` and `render` aren't proved never to panic. Their indexes and arithmetic are checked as they run.

## What's only tested
A slow renderer works out each pixel by itself, from the caller's bitmaps, and has a layout of its own. The real code is compared with it on generated songs, styles and cues, with glyphs that overlap, blank syllables, odd spaces and long phrases, and in a real font. That's the check of:
- Finding and measuring words, parting phrases, placing marks and rows, choosing which lines share a page, and refusing only a song that doesn't fit.
- Giving each glyph its syllable and that syllable's times, and putting the prepared letters together into rows. So from start to finish, it's only tested that a mark lights with its own syllable.
- The shapes of letters, outlines and shadows, which syllable an outline or a shadow goes with, and the blended colors.

A slow playhead goes one microsecond at a time. The player is compared with it on generated songs, sections and cues.

Other tests check that:
- Sections are checked after the timings and before the text.
- A song lights the same whether or not the font's letters come with their marks.
- The kind of space that was typed never changes the pictures or a refusal, and no character is silently left out.
- `take_changed` returns the smallest rectangle around one move of the highlight.
- A frame takes under a twentieth of the time of a jump to another page, and years of a loop in one step take under three times as long as that jump.
- The benchmark's service gives the pictures that it did before it was tuned.

## Proving a program that imports it
A program that imports the package proves some of its claims again, which takes about half a minute the first time. That this passes is tested with eleven programs, two of which make every call. The scripts test/release_*.sh add the package to a new project with an empty cache, and prove, release and run each one. They fail if any proof takes a long search, since it might run out in another program, and test/short_proofs.sh asks the same of all of the package's claims.

A program that says `must terminate` can make any call. `claim terminates` can be proved too, except of a function that calls `Song(…)`, itself or through another. Preparing uses several cores, and the prover only accepts that claim of parallel work that's also proved never to panic. Write `must terminate` at the top of the main file instead.

A module that says `must not panic` can call `advance`, `cue` and `take_changed`, and read the pictures and anything for the display. It can't call `font.add`, `Song(…)`, `Player(…)` or `render`, which aren't proved never to panic, or `Rect.joined`, which can overflow. The line also covers the modules of yours that it imports, so make those calls elsewhere, such as in `main`, and pass it the player.
