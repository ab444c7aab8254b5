# Notes

## Open questions
None.

## Rules that must always hold
1. After any jump, and after any other cue or frame, both pictures are exactly what a fresh rendering of that moment gives.
2. A tone mark or an underdot lights with its own syllable, even where it hangs over a neighbor whose glyph comes with its own marks. The exception is a pixel where the neighbor's ink counts as a mark too.
3. Nothing of a syllable lights before it's sung, and all of it is lit once it has been.
4. Lines wrap only between words, and no word or mark is lost or cut off.
5. The transparency picture matches the color picture: no color shows where the key says there's nothing.
6. While a note is held, time moves nothing, and the song or the wait resumes from where it stopped.
7. While a page stays up, only the pixels that the highlight crosses are repainted. The others that share a vector with them keep their values.
8. Once a player has been made, no cue and no elapsed time can make it panic, hang or allocate, and years of looping in one step take about as long as one jump. A negative time counts as none, and later frames count in full.
9. The color picture is already multiplied by the key, which mixers call a shaped or premultiplied fill.
10. Neither a jump nor a plan ends a hold, so an operator can cue up a line and wait for the leader. A repeat after a held note needs a resume too.
11. A song is refused when it's prepared if a word is still too wide for the screen once its phrases are parted. The refusal numbers the syllables as they were given. A phrase in a word that fits is never parted.
12. A correct program that uses any of the package's calls can be proved and released with only what `stet add` gives it, at the ordinary effort, on a machine that has never proved it.
    - A module that says `must not panic` can play a song, give any cue, take what has changed and read anything for the display. That isn't asked of adding glyphs, preparing a song, making a player or rendering from nothing, or of `Rect.joined`, which can overflow. Those calls go in a module that doesn't have the line, and isn't imported by one that does.
    - A program that says `must terminate` can make any call. But `claim terminates` can't be proved of a function that prepares a song, itself or through another, so write the `must` line in its place.
    - No claim may need a saved proof in proofs/found/, which `stet add` doesn't copy.
    - No `proved require` may call ordinary code, even through a spec function, or an importer's `must not panic` can use none of the claims.
13. Which kind of space was typed never changes the pictures, or whether a song is accepted. Every character that Unicode calls white space, tabs and line breaks included, does just what an ordinary space would in its place, and a font's glyph for it is never used.
14. After a jump to a line, that line is the current one, and its page is up.
15. How the same time is cut into frames never changes the position, the wait, the plan or the pictures, at any pace.
16. While a line or section loops, the current line is always one of its lines, and that line's page is up. The exception is the second half of a rest between two of the section's lines, when the next one's page is up. So no page is ever up that has none of the loop's lines.
17. A cue that names a line or section that isn't there, or a pace below 50 or above 200, fails and changes nothing.
18. Setting the pace never, by itself, moves the position or changes the pictures. Nor does it end a hold, or drop a plan or a wait.
19. The pace changes only when the operator sets it.
20. A repeat never ends a loop, or leaves its lines. Only a cancel, a jump or a new plan ends one.

## Other rules
- A page turns halfway through the rest before its first line. The first page is up from the start, and the last stays up after the end.
- A line is never split across pages. One that's too tall for the screen is refused.
- A line takes as few rows as it can, and they're evened out, so that the widest is as narrow as it can be.
- A space at either end of a syllable ends the word. One between its letters is drawn, and the line only wraps there if the syllable is parted, as README.md says. Every space is the font's `space_width` wide, and several between words count as one.
- When a phrase is parted, whatever isn't a space counts as a letter, even a digit or a character of no width. A word that's still too wide is refused at the syllable where it starts.
- A blank syllable takes its time and draws nothing. It may have characters of no width, such as U+200B and U+FEFF, and it ends the word if it has a space. A blank line takes one of its page's lines, but no room.
- Syllables can't overlap in time. One that takes no time lights all at once.
- A line whose last syllable ends when its first starts takes no time, and the song is refused, even if the line is blank or a rest follows it. Timings are checked before the text, and the refusal names the first line with any fault in them.
- The highlight crosses a syllable's ink, marks included, at a steady pace, a whole column at a time.
- Where syllables overlap, a pixel lights with a mark that's on it, or else the letter with the most ink there, or else the nearest outline, or else the shadow. A tie goes to the earlier syllable.
- In a glyph that comes with its marks, blank rows tell them from the letter. A glyph whose mark touches its letter is accepted, and all of it counts as a mark, but for a part that stands clear on the other side, such as the dot of `ị`.
- The marks that are told apart that way are U+0300 to U+030F above, and U+0323 to U+0332 below. A glyph that comes with any other counts wholly as a mark.
- A glyph is only used if it has all of a letter's marks, or the first of them in Unicode's order, where the underdot comes first. So a font that has `ó` and an underdot, but no separate tone mark, can't draw `ọ́`, and the song is refused.
- A mark is centered on its letter, and moved up or down only to clear that letter or another mark. Composed and decomposed text look the same.
- A letter that the font can't draw, or a syllable that starts with a mark, is refused. The message gives such a letter's code points, in their composed form, since some can't be seen.
- All of a song's rows are as tall as its highest mark and lowest underdot need. So a line can be refused as too tall because of a mark in another.
- A section runs up to the next, and always starts a new page. Names may repeat. A song that's given no sections, or an empty list, has one with an empty name.
- The first section must start at index 0, and each other at a later line of the song, or the song is refused, naming the first section at fault. If that isn't the first section, and it starts past the last line, the refusal says so, and is `:section_after_last_line`. Sections are checked after the timings, and before the text.
- The current section is the one that has the current line.
- A plan follows the current line, or the current section's last line. It goes to that line or section again, once or in a loop, or once to a given section. Both lines are fixed when it's made, and a new plan replaces any old one.
- A plan takes effect halfway through the rest after the line that it follows, at the microsecond when a page would turn there. The position goes to the start of the planned line, and waits for what's left of the rest. A loop stays, and any other plan is used up.
- For a plan, the last line has a rest as long as the one before it, or none if it's the only line. It's cut short where a Duration ends, some 36,000 years into a song.
- A plan that's made at or after that halfway moment takes effect at once, even in a hold, and waits for whatever is left of the rest.
- Time goes to the wait, and then to the song. During a wait the planned line is the current one, and the pictures are those of its start. So if its first syllable takes no time, that's already lit, as after a jump there.
- Neither cancelling nor replacing a plan ends a wait, and cancelling when there's no plan does nothing. Any jump drops both the plan and the wait. A repeat drops the wait, and any plan that isn't a loop.
- A repeat goes back to the start of the last line that has begun, or to the first line if none has.
- A jump may go before the song's start, for a count-in, or past its end.
- The pace is a whole percent, and starts at 100. From the moment of its cue, time counts for that much of itself in syllables, rests and waits alike. The position, the wait and a jump's time are all in the song's own time.
- The position and the wait only move by whole microseconds. What a pace leaves over of one is carried to the next frame, even through a hold, a plan or a new pace. A jump or a repeat drops it.
