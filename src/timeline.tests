import ./sheet { Syllable }

// Each line is given by its start and its end.
fn rests_of(times: [(Duration, Duration)]) -> List<(Duration, Duration)> {
  lines: List<Line> = times.map(((start, end)) => [Syllable { text: "o", start, end }])
  List.filled_by(lines.size, n => (rest_after(lines, n).halfway, rest_after(lines, n).end))
}

test "a rest runs up to the next line, and the last is as long as the one before it" {
  expect rests_of([(1s, 3s), (3s, 6s), (8s, 9s)]) == [(3s, 3s), (7s, 8s), (10s, 11s)]
}

test "an only line has no rest, however long the song waits for it" {
  expect rests_of([(4s, 6s)]) == [(6s, 6s)]
}

test "an odd microsecond goes to the second half of a rest" {
  expect rests_of([(0us, 1us), (4us, 5us)]) == [(2us, 4us), (6us, 8us)]
}
