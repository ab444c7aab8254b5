# Reviews

## 2027-01-09, at 9c1b6aa
One small bug, in releasing an importer's program. I found no wrong picture, wrong position, panic or slow call.

### What I tried
- Some 1,900 generated songs, played by an importer and compared byte for byte with a separate model of the rules in NOTES.md, after each of 25 cues or frames. They used real DejaVu faces at 9 to 64 pixels, with italics, squeezed letters, stacked marks, and letters with and without their own marks. The cues mixed holds, jumps, plans, loops and paces. All matched.
- Yoruba, Igbo and Hausa letters in fonts with every glyph added, by eye. Pasted text with invisible characters, line breaks and stray marks.
- 40,000 lines (prepared in 1.3 s), a line of 16,000 syllables, screens from 0 by 0 to 15360 by 8640, an outline of 255, and loops at both ends of time.
- Four tasks cueing one player, and importers with other names and claims of their own, proved and released from an empty cache.

### Bugs
**1. A program that says `must not panic` can't be released if it plays a song.**
- Input: a new project with the package added, whose src/main.stet is README.md's first example, with `import ./live` added and `live.tick(edit player)` in place of `player.advance(20ms)`. This is src/live.stet:

  ```stet
  must not panic

  import church/lyrics { Player }

  pub fn tick(edit player: Player) { player.advance(20ms) }
  ```
- Right answer: it's proved and released, and prints "1s into the song". Rule 12 in NOTES.md says so of any correct program, and this one is correct, since `advance` is proved never to panic.
- What happened: `stet prove` ends in "NOT READY", with `--thorough` too, and `stet release` in "FAILED". They say "`advance` may panic … It reaches an unproved guard at deps/church.lyrics/src/frame.stet:9, and 58 other places that may panic". `cue` and `section()` are refused in the same way.
- Nothing panics when it's run. It's released if it says `claim never panics` or `must only panic explicitly` instead. If rule 12 isn't meant to cover `must not panic`, it should say so.

### For the owner to decide
Each of these does what NOTES.md says, but could hurt in a service. The first three use the demo's font, with "Ope" from 1 to 3 s and "Iyin" from 4 to 6 s as one section, and "Ogo" from 46 to 48 s as the next, after an instrumental break.
1. **A loop sits through the break in every lap.** Loop the first section, and 40 s go by between the end of "Iyin" and the next "Ope". A leader who goes straight back is far ahead, and a jump to catch up drops the loop.
2. **So does a loop of the last line, though no break follows it.** Loop "Ogo", and it also comes round only after 40 s of rest, copied from the break before it.
3. **Late in a rest, a repeat goes to a line that isn't on the screen.** At 45 s, "Ogo" has been up for 19 s, but `line()` and `section()` still give the verse. `:repeat_line` goes back to "Iyin", and planning the section again goes back to "Ope".
4. **A line that's timed as one syllable never wraps.** "Awa yoo maa yin O ni owuro ati ni ale, lati iran de iran" is refused in the default style with "its word is too wide for the screen", though each of its words is short. Lyrics that are timed only by the line would meet this.

The gap for a mark that touches its letter seems harmless. No Yoruba letter touches its mark in any DejaVu face at 24, 32, 48 or 64 pixels, though some do at 16.

## 2027-01-09, at 1654c53
A second review of the same code, so all that's above is still open. One more small bug, also in releasing an importer's program. I found no wrong picture, wrong position, panic or slow call.

### What I tried
- Other kinds of importer, each released and run: a server with 16 callers at once, a web page (in a test tab), and a Python library on 8 threads. Libraries for C, JavaScript and Wasm were released, but not run. The package itself passes `stet release` and `stet publish`.
- `must terminate`, `must be proved` and `must wipe memory`, an importer's own claims about the calls for the display, and `stet prove deps` from an empty cache.
- Some 19,600 generated songs with odd glyphs, stacked marks, see-through colors and shadows of up to 128 pixels. After each of 14 cues or frames, the pictures matched `render`, and a copy kept only from `take_changed` kept up with them. 584 of the songs also gave the same bytes with and without AVX-512, in a development build, in JavaScript and in Wasm.
- One argument at a time, for speed: outlines and shadows up to 128, fonts up to 512 pixels, and any number of lines to a page. Preparing 60 lines took at most 34 ms, and the slowest frame 10 ms.
- Fonts that have only some of a letter's parts, by eye, and cues just after a line that has no rest.
- Not tried: arm64, macOS and Windows, since this toolchain lacks their runtimes.

### Bugs
**1. A program that says `must terminate` can't be released if it prepares a song.**
- Input: a new project with the package added, whose src/main.stet is README.md's first example, with the line `must terminate` at the top.
- Right answer: it's proved and released, and prints "1s into the song". Rule 12 in NOTES.md says so of any correct program, and this one ends, and prints that, when it's made by `stet build`.
- What happened: `stet prove` ends in "NOT READY" and `stet release` in "FAILED", with `--thorough` too. They say "deps/church.lyrics/src/wrap.stet:51:3: error: may-not-terminate: Can't prove that this loop ends. This is in package `church/lyrics`. Its author needs to fix it."
- A claim doesn't work in its place, as it does for `must not panic`. With no `must` line, this function is refused with "it depends on `Patterns.prepare` (workshop.stet:25), which isn't proved to return":

  ```stet
  fn prepare(lines: [lyrics.Line], font: Font) -> Song? {
    claim terminates

    Song(lines, font) catch _ { return none }
  }
  ```
- Nothing hangs when it's run. `claim terminates` is proved of `render`, `Player(…)` and the calls for the display. README.md names the limit on `must not panic`, but not this one. If rule 12 isn't meant to cover it, it should say so.

### For the owner to decide
Each of these does what NOTES.md says, but could hurt in a service. The first three use the demo's font, with "Ope" from 1 to 3 s and "Iyin" from 3 to 5 s as a chorus, and "Ogo" from 5 to 7 s and "Amin" from 7 to 9 s as a verse.
1. **Where lines have no rest between them, a cue that's one frame late takes the wrong passage.** At 5.02 s, `:repeat_line` goes to "Ogo" and not "Iyin", and planning the section again plans the verse and not the chorus. An operator who waits to hear the leader go back is always that late. Timings that give only each line's start have no rests.
2. **Such a page can't be read ahead.** The verse comes up at 5 s exactly, as its first syllable starts.
3. **Repeating a line ends the chorus's loop.** Loop the chorus, and at 2 s cue `:repeat_line`, or plan the line again. The song then runs on into the verse, and 7 s later it's at "Amin". There's no way to repeat a line and keep the loop, but to plan the loop again.
4. **Igbo `ị́` can keep its dot, though the font has `ı`.** Add `i`, `ı`, `ị` and U+0301 from DejaVu Sans Bold at 64 pixels. The song is accepted, and the tone mark is drawn above the dot. It replaces the dot only if U+0323 is added too, which README.md doesn't ask for.
