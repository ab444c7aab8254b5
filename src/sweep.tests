const sweep = Sweep { start: 1s, end: 2s, left: 20, width: 10 }

test "the highlight crosses at a steady pace" {
  times = [0s, 1s, 1099ms, 1100ms, 1500ms, 1999ms, 2s, 9s]
  expect times.map(at => sweep.lit_columns(at)) == [0, 0, 0, 1, 5, 9, 10, 10]
}

test "a syllable that takes no time lights all at once" {
  instant = Sweep { ..sweep, end: 1s }
  expect instant.lit_columns(999ms) == 0 and instant.lit_columns(1s) == 10
}

test "a note can last for thousands of years" {
  long = Sweep { start: 0s, end: 24h * 10_000_000, left: 0, width: 60_000 }
  expect long.lit_columns(24h * 5_000_000) == 30_000
}

test "what's left of the ink lights with its first column" {
  expect [1099ms, 1100ms, 1999ms].map(at => sweep.edge(at)) == [0, 21, 29]
}
