// Each part's text, and when it ends, in microseconds of a phrase that takes 100.
fn parted(text: Str) -> List<(Text, Int)> {
  parts_of(Syllable { text, start: 0s, end: 100us }).map(part => (part.text, part.end.micros()))
}

test parted {
  ""              => [("", 100)]
  "  "            => [("  ", 100)]
  " wa "          => [(" wa ", 100)]
  "a b c"         => [("a ", 33), ("b ", 66), ("c", 100)]
  " ale,\t\no "   => [(" ale,  ", 80), ("o ", 100)]
  "o\u{301} - 12" => [("o\u{301} ", 25), ("- ", 50), ("12", 100)]
}

test "a phrase may take no time, or all that a Duration holds" {
  forever = Duration.from_ms(Int.max_value())
  (end, turn) = each((0s, 0s), (1us, 0s), (forever, forever - forever / 16))
  parts = parts_of(Syllable { text: "{"o".repeat(15)} o", start: 0s, end })
  expect parts.map(part => (part.start, part.end)) == [(0s, turn), (turn, end)]
}
