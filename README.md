# lyrics
Sweeps color through outlined song lyrics, syllable by syllable, and makes a color picture and a matching transparency picture for a video mixer.
