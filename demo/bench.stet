// Times a song of 100 lines at 1920 by 1080, against rendering each frame from nothing.
import lyrics { Player, Song }
import ./sample

const frame_time = 20ms

fn main() {
  font = sample.font()
  lines = sample.timed(sample.verse.repeat(25))

  start = Clock.monotonic()
  var player = Player(Song(lines, font))
  Console.print("preparing {lines.size} lines: {Clock.monotonic() - start}")

  length = player.song.length
  report("playing a frame", length / frame_time, _ => player.advance(frame_time))
  check(player)

  // The stride lands on a different page nearly every time.
  report("jumping to another page", 1000, n => player.cue(:jump(37_130ms * n % length)) catch _ {
    panic("any time will do")
  })

  check(player)

  // The song has one section, so this lands on another page nearly every time too.
  player.cue(:plan(:section, :over_and_over))
  report("looping for ten years", 1000, _ => player.advance(24h * 3653 + 37_130ms))
  check(player)

  var ink = 0
  report("rendering from nothing", 1000, n => {
    ink += player.song.render(37_130ms * n % length).key[950 * 1920 + 960]
  })

  if ink == 0 { panic("the renderings are blank") }
}

fn report(name: Str, count: Int, work: fn(Int)) {
  start = Clock.monotonic()
  for n in 0..count { work(n) }
  micros = F64((Clock.monotonic() - start).micros()) / F64(count)
  Console.print("{name}: {micros.to_fixed(1)} us, as the mean of {count}")
}

fn check(player: Player) {
  if player.frame != player.song.render(player.position()) { panic("the pictures are stale") }
}
