test "each song has 40 lines of 6 to 26 syllables, and only its chorus repeats" {
  for lines in songs(20) {
    expect lines.size == 40 and lines.all(line => 6 <= line.size <= 26)
    words = lines.map(line => line.map(syllable => syllable.text).join(""))
    expect Set.of(words).size == 32
    expect words[8..12] == words[22..26] and words[8..12] == words[36..40]
  }
}
