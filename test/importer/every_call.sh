# A program that makes every call, with claims that rest on the package's. Add any new call to it.
. test/importer/steps.sh

expected="500ms, 0s, 2000 wide, fresh true
line 1, syllable 1: its word is too wide for the screen
\"Ol\" isn't one letter or one mark
the song has no line at index 1
the song has no section at index 1
section 0 of 1, 0s to wait, and line 0 follows line 0, looping true
the pace has to be from 50 to 200 percent, not 201
550ms at a pace of 110"

every_call() {
  with_readme_song <<'STET'
  var player = Player(song)
  cues: List<lyrics.Cue> = [:jump(2s), :hold, :jump_to_line(0), :resume, :repeat_line]
  for cue in cues { follow(edit player, cue, 500ms) }

  changed = player.take_changed() else panic("the first change is the whole frame")
  around = changed.joined(lyrics.Rect { x: -80, y: 0, width: 1, height: 1 })
  is_fresh = player.frame == player.song.render(player.position())
  Console.print("{player.position()}, {line_start(player)}, {around.width} wide, fresh {is_fresh}")

  _ = length_of([[Syllable { text: "Oluwa", start: 0s, end: 1s }]], font) catch e {
    Console.print("{e}")
  }

  font.add("Ol", block(30, 36, 36)) catch e { Console.print("{e}") }
  player.cue(:jump_to_line(1)) catch e { Console.print("{e}") }
  player.cue(:plan(:line, :section(1))) catch e { Console.print("{e}") }

  plans: List<lyrics.Cue> = [:jump_to_section(0), :plan(:line, :again), :cancel_plan]
  for cue in plans { follow(edit player, cue, 500ms) }
  follow(edit player, :plan(:section, :over_and_over), 24h)
  plan = player.plan() else panic("a loop stays")
  place = "section {player.section()} of {player.song.sections.size}, {player.wait()} to wait"
  next = "line {plan.goes_to} follows line {plan.follows}"
  Console.print("{place}, and {next}, looping {plan.loops}")

  player.cue(:set_pace(110))
  player.cue(:set_pace(201)) catch lyrics.PaceOutOfRange(e) { Console.print("{e}") }
  follow(edit player, :repeat_line, 500ms)
  Console.print("{player.position()} at a pace of {player.pace()}")
}

// It asks nothing of its arguments, so no cue and no time can make a player panic.
fn follow(edit player: Player, cue: lyrics.Cue, elapsed: Duration) {
  claim never panics
  claim never allocates
  claim terminates
  claim if cue is :hold { player.is_held() and player.position() == (old player).position() }
  claim cue is :set_pace(_) or player.pace() == (old player).pace()

  player.cue(cue) catch _ { return }
  player.advance(elapsed)
}

fn line_start(player: Player) -> Duration {
  claim never panics
  claim result <= player.position() or player.line() == 0

  player.song.line_starts[player.line()]
}

fn length_of(lines: [lyrics.Line], font: Font) -> Duration fails lyrics.BadSong {
  claim if succeeds { lines.last()?.last()?.end == result }

  Song(lines, font, lyrics.Style { width: 200 }).length
}

pub proof fn follows_the_song(player: Player) {
  claim if player.song.render(player.position()) returns fresh { player.frame == fresh }
}
STET
}
