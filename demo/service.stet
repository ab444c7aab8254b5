// Times a long praise service. Twenty songs are prepared and kept ready, and then each is played to
// its end for a leader who holds, repeats and jumps. That's done on two screens, three times over.
//
// It prints a digest of what the players showed, so that two builds can be compared. With the
// argument `check` it runs once, and every 97th frame goes into the digest whole.
import lyrics { Font, Frame, Line, Player, Rect, Song, Style }
import random
import ./sample
import ./songbook

const frames_per_second = 60

const large_style = Style {
  width: 3840,
  height: 2160,
  margin: 160,
  outline: 8,
  shadow_right: 8,
  shadow_down: 10,
}

type Report { is_checking: Bool, frames: Int = 0, digest: u64 = 0 }

fn main() {
  var report = Report { is_checking: Env.args().size > 0 }
  sheets = songbook.songs(20)
  for _ in 0..if report.is_checking { 1 } else { 3 } {
    hold_service(sheets, sample.font(), Style {}, edit report)
    hold_service(sheets, sample.large_font(), large_style, edit report)
  }

  Console.print("{report.frames} frames, with the digest {report.digest}")
}

fn hold_service(sheets: [List<Line>], font: Font, style: Style, edit report: Report) {
  start = Clock.monotonic()
  songs = sheets.map(lines => Song(lines, font, style))
  ready = Clock.monotonic()

  var leader = random.new(7)
  for song in songs { play(song, edit leader, edit report) }
  Log.line(
    "{style.height} rows: prepared in {ready - start}, played in {Clock.monotonic() - ready}"
  )
}

fn play(song: Song, edit leader: random.Rng, edit report: Report) {
  var player = Player(song), frame = 0, next_cue = 10 * frames_per_second
  while player.position() < song.length {
    frame += 1
    if frame == next_cue { next_cue += give_cue(edit player, edit leader) }
    player.advance(time_of(frame) - time_of(frame - 1))
    changed = player.take_changed()
    report.add(player.frame, changed)
  }
}

fn time_of(frame: Int) -> Duration { 1s * frame / frames_per_second }

// Returns how many frames it is until the next cue.
fn give_cue(edit player: Player, edit leader: random.Rng) -> Int {
  if player.is_held() {
    player.cue(:resume)
  } else {
    match leader.below(6) {
      0 | 1 => {
        player.cue(:hold)
        return frames_per_second + leader.below(2 * frames_per_second)
      }
      2 | 3 => player.cue(:repeat_line)
      4 => {
        last_line = player.song.line_starts.size - 1
        player.cue(:jump_to_line((player.line() + leader.below(9) - 3).clamp(0, last_line)))
      }
      else => player.cue(:jump(player.position() + 1ms * (leader.below(50_000) - 20_000)))
    }
  }

  8 * frames_per_second + leader.below(3 * frames_per_second)
}

fn Report.add(edit self, frame: Frame, changed: Rect?) {
  @frames += 1
  if changed is some(area) {
    middle = (area.y + area.height / 2) * Int(frame.width) + area.x
    @mix(u64(area.x + (area.y << 12) + (area.width << 24) + (area.height << 36)))
    @mix(u64(frame.color[3 * middle]) + frame.key[middle])
  }

  if @is_checking and @frames % 97 == 0 {
    for at in 0..frame.color.size by 8 { @mix(frame.color.load_le64(at)) }
    for at in 0..frame.key.size by 8 { @mix(frame.key.load_le64(at)) }
  }
}

fn Report.mix(edit self, value: u64) {
  @digest = (@digest.rotate_left(5) ^ value) *% 0x100_0000_01b3
}
