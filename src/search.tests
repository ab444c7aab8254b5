test "a guess makes no difference to the answer" (items: List<u8>, limit: u8) {
  sorted = items.sorted()
  for guess in 0..sorted.size + 2 {
    expect place_near(sorted, guess, item => item < limit) == items.count(item => item < limit)
  }
}
