# Notes

## Open questions
SPEC.md is a brief. These were decided without the owner.
- **What does the mixer expect?** The color picture is RGB that's already multiplied by the key, which mixers call a shaped or premultiplied fill. A mixer that only takes an unshaped one would show darker edges.
- **Should a jump end a hold?** It doesn't, so that an operator can cue up a line and wait for the leader. A repeat after a held note therefore needs a resume too.
- **What about a word that's wider than the screen?** The song is refused when it's prepared, since lines wrap only between words, and a word that's cut off is worse to find during a service.

## Rules that must always hold
1. After any jump, and after any other cue or frame, both pictures are exactly what a fresh rendering of that moment gives.
2. A tone mark or an underdot lights with its own syllable, even where it hangs over a neighbor.
3. Nothing of a syllable lights before it's sung, and all of it is lit once it has been.
4. Lines wrap only between words, and no word or mark is lost or cut off.
5. The transparency picture matches the color picture: no color shows where the key says there's nothing.
6. While a note is held, nothing moves, and the song resumes from where it stopped.
7. While a page stays up, only the pixels that the highlight crosses are repainted.
