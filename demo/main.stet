// Plays a song at 50 frames a second, for a leader who lingers on a note, repeats a line, and then
// loops the chorus. At a few moments it saves both pictures in tmp/, with what a mixer would make
// of them.
import io
import lyrics { Cue, Frame, Player, Song }
import ./sample

const frame_time = 20ms

type Action = cue(Cue) | save(Str)

// What the operator does, and when, by the clock on the wall.
const service: [(Duration, Action); 13] = [
  (3060ms, :save("sweeping")),
  (9600ms, :cue(:hold)),
  (12s, :save("held")),
  (12s, :cue(:resume)),
  (13s, :cue(:repeat_line)),
  (13700ms, :save("repeated")),
  (15s, :cue(:jump_to_line(3))),
  (19500ms, :save("jumped")),
  (20s, :cue(:plan(:section, :over_and_over))),
  (26s, :save("waiting")),
  (63s, :save("looping")),
  (63s, :cue(:cancel_plan)),
  (80s, :save("ended")),
]

fn main() {
  io.make_folders("tmp")
  var player = Player(Song(sample.timed(sample.verse), sample.font(), sections: sample.sections))
  var clock = 0s
  for (time, action) in service {
    while clock < time {
      player.advance(frame_time)  // A real program would now send player.frame to the mixer.
      clock += frame_time
    }

    match action {
      :cue(cue) => player.cue(cue)
      :save(name) => {
        save(player.frame, name)
        Console.print("{name}: after {clock}, {display(player)}")
      }
    }
  }
}

fn display(player: Player) -> Text {
  section = player.song.sections[player.section()]
  var text = "the song is at {player.position()}, in line {player.line() + 1} ({section.name})"
  if player.wait() > 0s { text.add(", with {player.wait()} to wait") }
  if player.plan() is some(plan) {
    times = if plan.loops { "every time" } else { "once" }
    text.add(", and line {plan.goes_to + 1} follows line {plan.follows + 1} {times}")
  }

  text
}

fn save(frame: Frame, name: Str) {
  size = "{frame.width} {frame.height} 255\n"
  io.save("tmp/{name}-color.ppm", concat(["P6 {size}", frame.color]))
  io.save("tmp/{name}-key.pgm", concat(["P5 {size}", frame.key]))
  io.save("tmp/{name}-mixed.ppm", concat(["P6 {size}", mixed(frame)]))
}

// Does the mixer's job, with a wash of stage light in place of the camera's picture.
fn mixed(frame: Frame) -> List<u8> {
  var picture = copy frame.color
  for at, key in frame.key {
    across = 255 * (at % frame.width) / frame.width
    for channel, video in [40 + across * 3 / 4, 110 + across / 4, 200 - across / 3] {
      picture[3 * at + channel] += u8(video * (255 - Int(key)) / 255)
    }
  }

  picture
}
