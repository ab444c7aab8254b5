#!/bin/sh
# A program with claims of its own, which rest on the package's, can be released.
set -eu
. test/importer/steps.sh
with_readme_song <<'STET' | release_and_run church/lyrics "1s"
  var player = Player(song)
  player.advance(1s)
  give(edit player, :hold)
  linger(edit player)
  Console.print("{player.position()}")
}

fn linger(edit player: Player) {
  require player.is_held()

  claim player.position() == (old player).position()

  player.advance(20ms)
}

// What each cue keeps, as an importer would say it.
fn give(edit player: Player, cue: lyrics.Cue) {
  spec was = old player
  spec jumps = cue is :jump(_) | :jump_to_line(_) | :jump_to_section(_)

  claim player.is_held() == (cue is :hold or (was.is_held() and cue is not :resume))
  claim player.pace() == if succeeds and cue is :set_pace(pace) { pace } else { was.pace() }
  claim if cue is :jump(position) { player.position() == position }
  claim if cue is :repeat_line { player.position() == player.song.line_starts[was.line()] }
  claim if succeeds and jumps { player.plan() is none and player.wait() == 0s }
  claim if cue is :hold | :resume | :cancel_plan | :set_pace(_) {
    player.position() == was.position() and player.wait() == was.wait()
  }

  claim if was.plan()?.loops == true and not jumps and cue is not :cancel_plan | :plan(_, _) {
    player.plan() == was.plan()
  }

  player.cue(cue)
}
STET
