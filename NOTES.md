# Notes

## Open questions
None.

## Rules that must always hold
1. **Pictures.** After any cue or frame, both pictures are exactly what a fresh rendering of that moment gives.
2. **The key.** The color picture is already multiplied by the key, so no color shows where the key says there's nothing.
3. **Repainting.** While a page stays up, only the pixels that the highlight crosses are repainted. The others that share a vector with them keep their values.
4. **Lighting.** Nothing of a syllable lights before it's sung, and all of it is lit once it has been.
5. **Marks.** A tone mark or an underdot lights with its own syllable, even where it hangs over a neighbor whose glyph comes with its own marks. The exception is a pixel where the neighbor's ink counts as a mark too.
6. **Words.** Lines wrap only between words, and no word or mark is lost or cut off. So a song is refused when it's prepared if a word is still too wide once its phrases are parted. The refusal numbers the syllables as they were given.
7. **Spaces.** Every character that Unicode calls white space, tabs and line breaks included, does just what an ordinary space would in its place, both to the pictures and to whether a song is accepted. A font's glyph for it is never used.
8. **Frames.** How the same time is cut into frames never changes the position, the wait, the plan or the pictures, at any pace. A negative time counts as none, and later frames count in full.
9. **Holds.** While a note is held, time moves nothing, and the song or the wait resumes from where it stopped. Only a resume ends a hold, so an operator can jump, repeat, plan or set the pace, and then wait for the leader.
10. **Jumps.** After a jump to a line, that line is the current one, and its page is up.
11. **Loops.** Only a cancel, a jump or a new plan ends a loop, and a repeat doesn't count as a jump. Until then, the current line is always one of the loop's, and that line's page is up. The exception is the second half of a rest between two of its lines, when the next one's page is up. So no page is ever up that has none of the loop's lines.
12. **Pace.** The pace changes only when the operator sets it. Setting it never moves the position, changes the pictures, or drops a plan or a wait.
13. **Bad cues.** A cue that names a line or section that isn't there, or a pace below 50 or above 200, fails and changes nothing.
14. **Safety.** Once a player has been made, no cue and no elapsed time can make it panic, hang or allocate, and years of looping in one step take about as long as one jump.
15. **Importers.** A correct program that uses any of the package's calls can be proved and released with only what `stet add` gives it, at the ordinary effort, on a machine that has never proved it. Within the limits that README.md gives, that includes a module that says `must not panic`, and a program that says `must terminate`. So:
    - No claim may need a saved proof in proofs/found/, which `stet add` doesn't copy.
    - No `proved require` may call ordinary code, even through a spec function, or an importer's `must not panic` can use none of the claims. Where the code has to make the same test as a spec `x`, it has a twin, `check_x`, that claims to equal it.
    - Each guard that playing reaches has to follow from what its own function requires, since that line has it proved again, whatever the callers claim.

## Other rules
### Pages and rows
- The first page is up from the start, and the last stays up after the end.
- A line is never split across pages. One that's too tall for the screen is refused.
- All of a song's rows are as tall as its highest mark and lowest underdot need. So a line can be refused as too tall because of a mark in another.

### Text
- Spaces between a syllable's letters are drawn. Every space is the font's `space_width` wide, and several between words count as one.
- A blank syllable takes its time and draws nothing. It may have characters of no width, such as U+200B and U+FEFF, and it ends the word if it has a space. A blank line takes one of its page's lines, but no room.
- When a phrase is parted, a letter with its marks counts as one letter, and so does whatever else isn't a space, even a digit or a character of no width. Of n letters, the part that ends with letter k ends k/n of the way through, rounded down to a microsecond. A word that's still too wide is refused at the syllable where it starts.
- A letter that the font can't draw, or a syllable that starts with a mark, is refused. The message gives such a letter's code points, in their composed form, since some can't be seen.

### Glyphs and marks
- Composed and decomposed text look the same.
- A glyph is only used if it has all of a letter's marks, or the first of them in Unicode's order, where the underdot comes first.
- A mark is centered on its letter, and moved up or down only to clear that letter or another mark.
- In a glyph that comes with its marks, blank rows tell them from the letter. If a mark touches its letter, a part that stands clear on the other side, such as the dot of `ị`, still counts as the letter's.
- The marks that are told apart that way are U+0300 to U+030F above, and U+0323 to U+0332 below. A glyph that comes with any other counts wholly as a mark.

### The highlight
- It crosses a syllable's ink, marks included, at a steady pace. A syllable that takes no time lights all at once.
- Where syllables overlap, a pixel lights with a mark that's on it, or else the letter with the most ink there, or else the nearest outline, or else the shadow. A tie goes to the earlier syllable.

### Timings and sections
- Timings are checked first, then sections, and then the text. A refusal names the first line with any fault in its timings, or the first section at fault.
- A song needs a line, and each line needs a syllable. No time can be negative, or go backward.
- A line whose last syllable ends when its first starts takes no time, and is refused even if it's blank or a rest follows it.
- Each section after the first has to start at a later line than the one before. One of those that starts past the last line is refused as `:section_after_last_line`, and any other that's out of place as `:misplaced_section`.
- Sections' names may repeat, and an empty list of sections is the same as none.

### Cues
- A jump may go before the song's start, for a count-in, or past its end.
- A plan for a section follows that section's last line. Both of a plan's lines are fixed when it's made, and cancelling when there's no plan does nothing.
- For a plan, an only line has no rest after it. A rest is cut short where a Duration ends, some 36,000 years into a song.
- A plan that's made at the halfway moment itself is late, and a late plan takes effect even in a hold. Replacing a plan doesn't end a wait.
- During a wait the planned line is the current one, and the pictures are those of its start. So if its first syllable takes no time, that's already lit, as after a jump there.
- The position and the wait only move by whole microseconds. What a pace leaves over of one is carried to the next frame, through any cue but a jump or a repeat.
