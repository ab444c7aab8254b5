# Reviews

## 2027-01-09, at 9c1b6aa
One small bug, in releasing an importer's program. I found no wrong picture, wrong position, panic or slow call.

### What I tried
- Some 1,900 generated songs, played by an importer and compared byte for byte with a separate model of the rules in NOTES.md, after each of 25 cues or frames. They used real DejaVu faces at 9 to 64 pixels, with italics, squeezed letters, stacked marks, and letters with and without their own marks. The cues mixed holds, jumps, plans, loops and paces. All matched.
- Yoruba, Igbo and Hausa letters in fonts with every glyph added, by eye. Pasted text with invisible characters, line breaks and stray marks.
- 40,000 lines (prepared in 1.3 s), a line of 16,000 syllables, screens from 0 by 0 to 15360 by 8640, an outline of 255, and loops at both ends of time.
- Four tasks cueing one player, and importers with other names and claims of their own, proved and released from an empty cache.

### Bugs
**1. A program that says `must not panic` can't be released if it plays a song.**
- Input: a new project with the package added, whose src/main.stet is README.md's first example, with `import ./live` added and `live.tick(edit player)` in place of `player.advance(20ms)`. This is src/live.stet:

  ```stet
  must not panic

  import church/lyrics { Player }

  pub fn tick(edit player: Player) { player.advance(20ms) }
  ```
- Right answer: it's proved and released, and prints "1s into the song". Rule 12 in NOTES.md says so of any correct program, and this one is correct, since `advance` is proved never to panic.
- What happened: `stet prove` ends in "NOT READY", with `--thorough` too, and `stet release` in "FAILED". They say "`advance` may panic … It reaches an unproved guard at deps/church.lyrics/src/frame.stet:9, and 58 other places that may panic". `cue` and `section()` are refused in the same way.
- Nothing panics when it's run. It's released if it says `claim never panics` or `must only panic explicitly` instead. If rule 12 isn't meant to cover `must not panic`, it should say so.

### For the owner to decide
Each of these does what NOTES.md says, but could hurt in a service. The first three use the demo's font, with "Ope" from 1 to 3 s and "Iyin" from 4 to 6 s as one section, and "Ogo" from 46 to 48 s as the next, after an instrumental break.
1. **A loop sits through the break in every lap.** Loop the first section, and 40 s go by between the end of "Iyin" and the next "Ope". A leader who goes straight back is far ahead, and a jump to catch up drops the loop.
2. **So does a loop of the last line, though no break follows it.** Loop "Ogo", and it also comes round only after 40 s of rest, copied from the break before it.
3. **Late in a rest, a repeat goes to a line that isn't on the screen.** At 45 s, "Ogo" has been up for 19 s, but `line()` and `section()` still give the verse. `:repeat_line` goes back to "Iyin", and planning the section again goes back to "Ope".
4. **A line that's timed as one syllable never wraps.** "Awa yoo maa yin O ni owuro ati ni ale, lati iran de iran" is refused in the default style with "its word is too wide for the screen", though each of its words is short. Lyrics that are timed only by the line would meet this.

The gap for a mark that touches its letter seems harmless. No Yoruba letter touches its mark in any DejaVu face at 24, 32, 48 or 64 pixels, though some do at 16.
