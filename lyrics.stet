// Sweeps color through outlined lyrics, syllable by syllable, for a video mixer.

pub module
