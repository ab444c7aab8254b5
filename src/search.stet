// Finds a place in a sorted list, for a caller that was usually there a frame ago.

// Returns how many items come before the place, as `partition_point` does, but tries `guess` first.
pub inline fn place_near<T>(items: [T], guess: Size, is_before: fn(T) -> Bool) -> Size {
  claim result <= items.size
  claim result == 0 or is_before(items[result - 1])
  claim result == items.size or not is_before(items[result])

  is_right = guess <= items.size
    and (guess == 0 or is_before(items[guess - 1]))
    and (guess == items.size or not is_before(items[guess]))

  if is_right { guess } else { items.partition_point(item => is_before(item)) }
}
