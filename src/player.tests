import random
import unicode
import ../demo/sample
import ./font { Font }
import ./plain_layout { plain_pages }
import ./plain_playhead { PlainPlayhead }
import ./playhead { Passage, Sequel }
import ./samples { Typeface, acute, bare_style, drawn, song_of, tiny_font, tiny_typeface }
import ./scenes { Scene, brisk_scene_from, hurried_scene_from, scene_from, wide_scene_from }
import ./style { Style }

// Some of them name a line or a section that isn't there, or a pace that's out of range.
fn any_cue(scene: Scene, edit rng: random.Rng) -> Cue {
  (passage, section) = (Passage.all[rng.below(2)], rng.below(scene.sections.size + 2) - 1)
  match rng.below(16) {
    0 => :hold
    1 | 2 => :resume
    3 => :jump(1us * (rng.below(scene.length().micros() * 17 / 16 + 16) - 4))
    4 => :jump_to_line(rng.below(scene.lines.size + 2) - 1)
    5 => :jump_to_section(section)
    6 => :repeat_line
    7 => :cancel_plan
    8 | 9 => :plan(passage, :again)
    10 | 11 => :plan(passage, :over_and_over)
    12 | 13 => :plan(passage, :section(section))
    14 => :set_pace(50 + rng.below(151))
    else => :set_pace([49, 50, 100, 200, 201][rng.below(5)])
  }
}

// A cue, or else a video frame of up to three quarters of a second.
type Step = cue(Cue) | advance(Duration)

fn any_steps(scene: Scene, seed: u32) -> List<Step> {
  var rng = random.new(seed)
  List.filled_by(rng.below(64), _ => {
    if rng.below(4) > 0 { return :cue(any_cue(scene, edit rng)) }
    :advance(3ms * rng.below([4, 32, 256][rng.below(3)]))
  })
}

fn Player.take_step(edit self, step: Step) {
  match step {
    // The plain playhead is what checks which cues are refused.
    :cue(cue) => @cue(cue) catch _ {}
    :advance(elapsed) => @advance(elapsed)
  }
}

fn pixel(frame: Frame, at: Int) -> [u8; 4] {
  [frame.color[3 * at], frame.color[3 * at + 1], frame.color[3 * at + 2], frame.key[at]]
}

test "after any cues, both pictures match a fresh rendering" (seed: u32) {
  scene = scene_from(seed)
  var player = Player(scene.song())
  for step in any_steps(scene, seed) {
    player.take_step(step)
    expect player.frame == player.song.render(player.position())
  }

  scene.expect_plain(player.frame, player.position())
}

test "wide letters match the plain renderer after any cues" (seed: u32) {
  set_time_limit(120s)
  scene = wide_scene_from(seed)
  var player = Player(scene.song())
  for step in any_steps(scene, seed) { player.take_step(step) }
  scene.expect_plain(player.frame, player.position())
}

test "a real font matches the plain renderer" {
  set_time_limit(120s)
  lines = song_of(["Ọ|lọ́", "yì|nrí"])
  var typeface = Typeface { space_width: 24 }
  for (letter, glyph) in sample.glyphs() { typeface.add(letter, glyph) }
  style = Style { width: 192, height: 96, margin: 0, lines_per_page: 1 }
  scene = Scene { lines, typeface, style }
  var player = Player(Song(lines, sample.font(), style))
  for at in [1300ms, 3700ms, 4100ms, 400ms] {
    player.cue(:jump(at))
    scene.expect_plain(player.frame, at)
  }
}

test "a song played through matches a fresh rendering in every frame" (seed: u32) {
  var player = Player(scene_from(seed).song())
  while player.position() <= player.song.length {
    player.advance(40ms)
    expect player.frame == player.song.render(player.position())
  }
}

test "the rectangle that's reported holds every change" (seed: u32) {
  scene = scene_from(seed)
  var player = Player(scene.song())
  width = Int(player.frame.width)
  expect player.take_changed() == Rect { x: 0, y: 0, width, height: player.frame.height }

  for batch in any_steps(scene, seed).chunks(2) {
    before = copy player.frame
    for step in batch { player.take_step(step) }
    area = player.take_changed() else Rect { x: 0, y: 0, width: 0, height: 0 }
    for at in 0..before.key.size {
      if pixel(before, at) == pixel(player.frame, at) { continue }
      expect area.x <= at % width < area.x + area.width
        and area.y <= at / width < area.y + area.height
    }
  }
}

test "on one page, the rectangle is the smallest that does" (seed: u32, from: u8, step: i8) {
  scene = if seed % 4 == 0 { wide_scene_from(seed) } else { scene_from(seed) }
  var player = Player(scene.song())
  player.cue(:jump(scene.moment(from)))
  (before, page) = (copy player.frame, player.page)

  _ = player.take_changed()
  player.cue(:jump(player.position() + 5ms * step))
  if player.page != page { return }
  var expected: Rect? = none
  for at in 0..before.key.size {
    if pixel(before, at) == pixel(player.frame, at) { continue }
    include(edit expected, Rect { x: at % before.width, y: at / before.width, width: 1, height: 1 })
  }

  expect player.take_changed() == expected
}

// Covers the frame with a color, which then shows wherever nothing has been painted.
fn spoil(edit frame: Frame) {
  frame.edit_pictures((edit color, edit key) => {
    for at, edit byte in color { byte = spoiled[at % 3] }
    key.fill(spoiled[3])
  })
}

const spoiled: [u8; 4] = [1, 254, 3, 255]

// Painting flips the bits that differ, so in a spoiled frame it flips just those too.
test "on one page, only the pixels that change are painted" (seed: u32, from: u8, step: i8) {
  scene = scene_from(seed)
  var player = Player(scene.song())
  player.cue(:jump(scene.moment(from)))
  (before, page, lit) = (copy player.frame, player.page, player.lit)
  player.cue(:jump(player.position() + 5ms * step))
  if player.page != page { return }

  var frame = copy before
  spoil(edit frame)
  _ = move_highlight(player.song.page(page), lit, player.lit, player.sprites, edit frame)
  after = player.song.render(player.position())
  for at in 0..after.key.size {
    (was, now) = (pixel(before, at), pixel(after, at))
    for k, byte in pixel(frame, at) { expect byte == spoiled[k] ^ was[k] ^ now[k] }
  }
}

test "a leader lingers on a note, and then repeats the line from the next page" {
  var player = Player(Song(song_of(["o|l", "ị́|o"]), tiny_font(), bare_style(10, 8)))
  _ = player.take_changed()
  player.advance(400ms)
  expect player.take_changed() == Rect { x: 2, y: 3, width: 1, height: 3 }

  player.cue(:hold)
  player.advance(10s)
  expect player.take_changed() is none and player.is_held()

  player.cue(:resume)
  player.advance(2500ms)
  expect player.page == 1 and player.line() == 0

  player.cue(:repeat_line)
  expect player.frame == player.song.render(0s)
  expect player.cue(:jump_to_line(2)) fails NoSuchLine { line: 2 }
}

test "a song is refused at its first line that takes no time, or else a jump shows any line" (
  seed: u32,
) {
  scene = hurried_scene_from(seed)
  timeless = scene.lines.find_where(line => line[0].start == line[line.size - 1].end)
  var player = Player(scene.song()) catch problem {
    expect timeless is some(line) and "{problem}".starts_with("line {line + 1} takes no time")
    return
  }

  pages = plain_pages(scene.lines, scene.typeface, scene.style) else panic("the song fits")
  for line in 0..scene.lines.size {
    player.cue(:jump_to_line(line))
    expect player.line() == line
    expect player.page == pages.find_last_where(page => page.first_line <= line)
  }

  expect timeless is none
}

test "a song with more letters than a player keeps unpacked can be played in any order" {
  var typeface = tiny_typeface(), texts = List<Text>()
  for n in 0..26 {
    letter = "{Char(u8('A') + u8(n))}"
    typeface.add(letter, drawn(0, 2, 4, ["#".repeat(1 + n % 5), "+".repeat(1 + n % 5)]))
    texts.push("{letter}|o")
  }

  lines = song_of(texts.map(text => text[..]))
  style = Style { ..bare_style(20, 8), lines_per_page: 1, outline: 1, shadow_right: 1 }
  scene = Scene { lines, typeface, style }
  var player = Player(scene.song())
  expect player.sprites.bytes.size < 26 * 7 * 32
  for n in 0..60 {
    player.cue(:jump(3s * (n * 7 % 26) + 1500ms))
    scene.expect_plain(player.frame, player.position())
  }
}

test "a letter that's hundreds of rows tall lights from top to bottom" {
  var font = tiny_font()
  font.add("l", drawn(0, 600, 2, List.filled_by(600, y => if y < 300 { ".#"[..] } else { "#." })))
  var player = Player(Song(song_of(["l"]), font, bare_style(2, 600)))
  _ = player.take_changed()
  player.advance(500ms)
  expect player.take_changed() == Rect { x: 0, y: 300, width: 1, height: 300 }
  player.advance(500ms)
  expect player.take_changed() == Rect { x: 1, y: 0, width: 1, height: 300 }
  expect player.frame.color[3..6] == [255, 196, 32]
}

test "the widest screen can be filled to its last column" {
  line = "o|".repeat(16_383) + "f"
  var font = tiny_font()
  font.add("f", drawn(0, 1, 3, ["###"]))
  var player = Player(Song(song_of([line]), font, bare_style(65_535, 3)))
  _ = player.take_changed()
  player.advance(24h)
  expect player.take_changed() == Rect { x: 0, y: 0, width: 65_535, height: 3 }
  expect player.frame == player.song.render(24h)
}

test "the thickest outline and the longest shadow aren't cut off" {
  style = Style { ..bare_style(640, 640), outline: 255, shadow_right: -128, shadow_down: 127 }
  key = Player(Song(song_of(["ı"]), tiny_font(), style)).frame.key
  expect key[128] == 0 and key[128 + 255] == 255 and key[256 * 640 + 638] == 255
  expect key[383 * 640] == 140 and key[639 * 640 + 255] == 140
}

test "any song is either refused or plays" (texts: List<Text>, outline: u8, margin: u8, seed: u32) {
  lines = song_of(texts.map(text => text[..]))
  style = Style { width: 60, height: 60, margin: margin % 40, outline: outline % 4 }
  var font = tiny_font()
  for letter in unicode.graphemes(texts.join("")) {
    font.add(letter, drawn(-1, 2, 1, ["#+", ".#"]))
  }

  song = Song(lines, font, style) catch _ { return }
  scene = Scene { lines, typeface: Typeface { space_width: 0 }, style }
  var player = Player(song)
  for step in any_steps(scene, seed) { player.take_step(step) }
  expect player.frame == player.song.render(player.position())
}

test "a jump may go any distance before the song or after it" {
  var player = Player(Song(song_of(["o|l", "ị́|o"]), tiny_font(), bare_style(10, 8)))
  (unsung, sung) = (player.song.render(0s), player.song.render(1h))
  player.cue(:jump(Duration.from_ms(Int.min_value())))
  expect player.frame == unsung and player.line() == 0

  player.cue(:jump(Duration.from_ms(Int.max_value())))
  player.advance(Duration.from_ms(Int.max_value()))
  expect player.frame == sung and player.line() == 1
}

test "after any cues, any time that's negative changes nothing" (seed: u32, elapsed: Duration) {
  scene = scene_from(seed)
  var player = Player(scene.song())
  for step in any_steps(scene, seed) {
    player.take_step(step)
    _ = player.take_changed()
    (playhead, frame) = (player.playhead, copy player.frame)
    player.advance(-elapsed.abs())
    expect player.playhead == playhead and player.frame == frame and player.take_changed() is none
  }
}

test "a song with no ink at all plays, though its rows have no height" {
  var font = Font.new(0)
  font.add("_", drawn(0, 1, 0, ["."]))
  style = Style { ..bare_style(each(0, 4), 0), row_gap: 0 }
  var player = Player(Song(song_of(["_", "_ |_", " ", "_"]), font, style))
  player.advance(1h)
  expect player.frame == player.song.render(0s) and player.line() == 3
}

// One side of the screen is as long as it can be, and everything is spread out along that side.
test "with any measurements at all, a song is either refused or plays" (
  is_tall: Bool,
  offsets: (i16, i16),
  advance: u16,
  gap: u16,
  style: Style,
  seed: u32,
) {
  // Generated offsets are seldom so far apart that the song is refused.
  (letter, mark) = each(offsets, (i16.max_value(), i16.min_value()))
  var font = Font.new(if is_tall { 1 } else { gap })
  if is_tall {
    font.add("o", drawn(0, letter, 2, ["#+", ".#"]))
    font.add(acute, drawn(0, mark, advance, ["+##"]))
  } else {
    font.add("o", drawn(letter, 2, advance / 4, ["#+", ".#"]))
    font.add(acute, drawn(mark, 4, advance, ["+##"]))
  }

  screen = Style {
    ..style,
    width: if is_tall { 24 } else { 65_535 },
    height: if is_tall { 65_535 } else { 24 },
    margin: style.margin % 2,
    row_gap: if is_tall { gap } else { 0 },
    outline: style.outline % 3,
    shadow_right: if is_tall { 1 } else { style.shadow_right },
    shadow_down: if is_tall { style.shadow_down } else { -1 },
  }

  lines = song_of(["o|ó |o o", "ó", "o |o"])
  song = Song(lines, font, screen) catch problem {
    expect problem is :word_too_wide(_) | :line_too_tall(_)
    return
  }

  scene = Scene { lines, typeface: tiny_typeface(), style: screen }
  var player = Player(song)
  for step in any_steps(scene, seed) { player.take_step(step) }
  expect player.frame == player.song.render(player.position())
}

fn expect_alike(player: Player, plain: PlainPlayhead) {
  expect (player.position(), player.wait(), player.plan(), player.is_held())
    == (plain.position, plain.wait, plain.plan, plain.is_held)
  expect (player.line(), player.section(), player.pace())
    == (plain.line(), plain.section(), plain.pace)
}

test "after any cues and frames, a player is where the plain playhead is" (seed: u32, bits: u8) {
  scene = brisk_scene_from(seed).with_sections(bits)
  var player = Player(scene.song())
  var plain = PlainPlayhead { lines: scene.lines, sections: scene.sections }, rng = random.new(seed)
  for _ in 0..100 {
    cue = any_cue(scene, edit rng)
    expect (player.cue(cue) succeeds) == plain.cue(cue)
    expect_alike(player, plain)

    ticks = rng.below([1, 4, 12, 100][rng.below(4)])
    player.advance(1us * ticks)
    for _ in 0..ticks { plain.tick() }
    expect_alike(player, plain)
  }

  scene.expect_plain(player.frame, plain.position)
}

test "how time is cut into frames changes nothing, however long they are" (
  seed: u32,
  bits: u8,
  from: Duration,
  first: Duration,
  second: Duration,
  pace: u8,
) {
  scene = brisk_scene_from(seed).with_sections(bits)
  var whole = Player(scene.song())
  var rng = random.new(seed)
  whole.cue(:jump(from))
  if pace <= 150 { whole.cue(:set_pace(50 + pace)) }
  for _ in 0..3 {
    whole.cue(any_cue(scene, edit rng)) catch _ {}
  }

  var in_two = copy whole
  total = max(first.abs(), second.abs())
  part = min(first.abs(), second.abs())
  whole.advance(total)
  in_two.advance(part)
  in_two.advance(total - part)
  expect in_two.playhead == whole.playhead and in_two.frame == whole.frame
}

test "a loop can be planned at either end of time" {
  forever = Duration.from_ms(Int.max_value())
  var lines = song_of(["o", "l"])
  lines[1][0].end = forever
  var player = Player(Song(lines, tiny_font(), bare_style(10, 8)))
  player.cue(:jump(-forever))
  player.cue(:plan(:line, :over_and_over))
  player.advance(forever)
  expect player.position() == 0s and player.wait() == 0s

  player.cue(:jump(forever))
  player.cue(:plan(:line, :over_and_over))
  player.advance(forever)
  expect player.position() == 4s and player.wait() == 0s
}

test "one step can be more of the song than a Duration holds" {
  forever = Duration.from_ms(Int.max_value())
  var player = Player(Song(song_of(["o", "l"]), tiny_font(), bare_style(10, 8)))
  player.cue(:set_pace(200))
  player.cue(:jump(-forever))
  player.advance(forever - 1s)
  expect player.position() == forever - 2s
  player.advance(forever)
  expect player.position() == forever

  // A lap takes 2 s, and each of these steps is 2^61 microseconds of the song.
  player.cue(:jump(-forever))
  player.cue(:plan(:line, :over_and_over))
  player.advance(forever)
  expect player.position() == 846_976us and player.wait() == 0s
  player.advance(forever)
  expect player.position() == 540_928us and player.wait() == 0s
}
