// Plans that are used once, and the wait that keeps the beat.
import lyrics { Cue, Plan }
import ./helpers { place, player_at, praise, screen_of }

test "a line that's planned again comes in on the beat, and the next page never comes up" {
  var player = player_at(5s)
  player.cue(:plan(:line, :again))
  player.advance(1.999999s)
  expect place(player) == (6.999999s, 0s) and player.plan() == Plan { follows: 1, goes_to: 1 }
  expect player.frame == screen_of(praise[..2], 6s)

  player.advance(1us)
  expect place(player) == (4s, 1s) and player.plan() is none
  expect player.frame == screen_of(praise[..2], 4s)

  player.advance(1.5s)
  expect place(player) == (4.5s, 0s)
  player.advance(4s)
  expect place(player) == (8.5s, 0s)
}

test "a late plan takes effect at once, and a hold stops its wait" {
  var player = player_at(7.6s)
  player.cue(:plan(:line, :again))
  expect place(player) == (4s, 400ms) and player.frame == screen_of(praise[..2], 4s)

  player.cue(:hold)
  player.advance(5s)
  expect place(player) == (4s, 400ms)

  player.cue(:resume)
  player.advance(1s)
  expect place(player) == (4.6s, 0s)
}

test "a plan is late from the halfway moment on, even in a hold, which it doesn't end" {
  (position, expected) = each((7s - 1us, (7s - 1us, 0s)), (7s, (4s, 1s)), (20s, (13s, 0s)))
  is_held = each(false, true)
  var player = player_at(position)
  if is_held { player.cue(:hold) }
  player.cue(:plan(:line, :again))
  expect place(player) == expected and player.is_held() == is_held
}

test "a section can be planned again, once" {
  var player = player_at(2s)
  player.cue(:plan(:section, :again))
  expect player.plan() == Plan { follows: 2, goes_to: 0 }
  player.advance(8s)
  expect place(player) == (1s, 0s) and player.plan() is none
  player.advance(9s)
  expect player.section() == 1
}

test "cancelling or replacing a plan keeps the wait, and any jump drops both" {
  var player = player_at(7.6s)
  player.cue(:plan(:line, :again))
  player.cue(:plan(:line, :again))
  player.cue(:plan(:section, :section(1)))
  expect place(player) == (4s, 400ms) and player.plan() == Plan { follows: 2, goes_to: 3 }

  (cue, expected) = each(
    (Cue.cancel_plan, (4s, 400ms)),
    (Cue.jump(4s), (4s, 0s)),
    (Cue.jump_to_line(2), (8s, 0s)),
    (Cue.jump_to_section(0), (1s, 0s)),
    (Cue.repeat_line, (4s, 0s)),
  )

  player.cue(cue)
  expect place(player) == expected and player.plan() is none
}
