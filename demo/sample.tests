import lyrics { Player, Song }

test "at full size and in a real font, each jump matches a fresh rendering" {
  var player = Player(Song(timed(verse), font()))
  for time in [3060ms, 9600ms, 2s, 20500ms, 15100ms, 1h, 7s] {
    player.cue(:jump(time))
    player.advance(20ms)
    expect player.frame == player.song.render(time + 20ms)
  }
}
