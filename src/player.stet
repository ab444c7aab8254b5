// Keeps the two pictures in step with the singer, painting as little as it can.
import ./frame { Frame, Rect, holds, include }
import ./pace { PaceOutOfRange }
import ./page { guess_makes_no_difference }
import ./paint { move_highlight, pages_differ_in_their_rows, turn_page }
import ./playhead { Cue, NoSuchLine, NoSuchSection, Plan, Playhead }
import ./song { Song }
import ./sprites { Sprites }
import ./sweep { Highlight }

pub type Player {
  pub readonly song: Song,
  playhead: Playhead,

  // After every call, this is what `song.render(position())` would return.
  pub readonly frame: Frame,
  sprites: Sprites,

  // What the frame shows: which page, and how much of it is lit.
  page: Size,
  lit: Highlight,
  changed: Rect?,
}
  claim @song.allows(@playhead)
  claim @song.is_shown(@frame, @playhead.position)
  claim @song.is_place_at(@page, @lit, @playhead.position)
  claim @song.can_load_any_page(@sprites) and @song.has_loaded(@page, @sprites)
  claim @frame.has(@changed)
  claim every pub method { identical(@song, old @song) }

  // Only a cue changes the pace.
  claim every pub method except [cue] { @pace() == (old self).pace() }

  // A loop only ends when the operator cancels it, plans something else, or jumps.
  claim every pub method except [cue] {
    if (old self).plan() is some(plan) and plan.loops { @plan() == plan }
  }

  // No change goes unreported.
  claim every pub method except [take_changed] {
    @frame.differs_within(old @frame, @changed) and holds(@changed, old @changed)
  }

// Whatever has been done to a player, jumps and all, both pictures match a fresh rendering.
pub proof fn matches_a_fresh_rendering(player: Player) {
  claim if player.song.render(player.position()) returns fresh { player.frame == fresh }
}

// A loop never leaves its lines. The current line's page is up until halfway through the rest after
// it. That moment only comes if the next line is in the loop too, and then it's that line's page.
pub proof fn a_loop_shows_its_own_lines(player: Player) {
  spec line = player.line()

  claim if player.plan() is some(plan) and plan.loops {
    plan.goes_to <= line <= plan.follows
      and if player.position() < player.song.timeline().rests[line].halfway {
        player.song.is_page_of(player.page, line)
      } else {
        line < plan.follows and player.song.is_page_of(player.page, line + 1)
      }
  }
}

// Starts at the beginning of the song, at a pace of 100, and isn't held.
pub fn Player.new(take song: Song) -> Player {
  claim result.position() == 0s and not result.is_held() and identical(result.song, song)
  claim result.plan() is none and result.wait() == 0s
  claim result.pace() == 100 and result.playhead.carried == 0

  var sprites = song.new_sprites()
  frame = song.render_with(0s, edit sprites)
  page = song.page_at(0s)
  lit = song.page(page).highlight(0s)
  changed = Rect { x: 0, y: 0, width: frame.width, height: frame.height }
  Player { song, playhead: Playhead {}, frame, sprites, page, lit, changed }
}

pub fn Player.position(self) -> Duration { @playhead.position }

pub fn Player.is_held(self) -> Bool { @playhead.is_held }

// Returns how much longer the position waits at the start of a planned line.
pub fn Player.wait(self) -> Duration { @playhead.wait }

pub fn Player.plan(self) -> Plan? { @playhead.plan }

// Returns how fast the song goes, in percent of the speed that it was timed at.
pub fn Player.pace(self) -> Int {
  claim 50 <= result <= 200

  @playhead.pace
}

// Returns the line that's being sung, has just been, or is being waited for. It's the one that
// `:repeat_line` repeats.
pub fn Player.line(self) -> Size {
  spec starts = @song.line_starts

  claim never panics
  claim result < starts.size and (result == 0 or starts[result] <= @position())
  claim every later in result + 1..starts.size { @position() < starts[later] }

  @playhead.line(@song.line_starts)
}

// Returns the section that has the current line, as an index into `song.sections`.
pub fn Player.section(self) -> Size {
  spec sections = @song.sections

  claim never panics
  claim result < sections.size and sections[result].first_line <= @line()
  claim every later in result + 1..sections.size { @line() < sections[later].first_line }

  @song.timeline().section_of(@line())
}

// Lets time pass. Call it for each video frame, even during a hold. A negative time, as from a
// clock that has stepped back, counts as none.
pub fn Player.advance(edit self, elapsed: Duration) {
  claim never allocates
  claim never panics
  claim terminates
  claim Player.move_to.calls.size <= 1
  claim never uses Frame.edit_pictures except [Player.move_to]
  claim @is_held() == (old self).is_held()

  // Time counts at the pace, and no part of a microsecond is lost.
  spec counted = if (old self).is_held() or elapsed < 0s { 0 } else { elapsed.micros() }
  spec passed = old @playhead.song_time(elapsed)

  claim 100 * passed + @playhead.carried == counted * @pace() + old @playhead.carried
  claim @playhead.has_moved_on(old @playhead, passed, @song.timeline())

  // At a new player's pace, the song keeps to the clock.
  claim if @pace() == 100 {
    @playhead.has_moved_on(old @playhead, counted, @song.timeline())
  }

  // At no pace does it stall or run away.
  spec from = (old self).position().micros()

  claim if (old self).plan() is none and (old self).wait() == 0s {
    1us * (from + counted / 2) <= @position() <= 1us * (from + 2 * counted)
  }

  // So `frames_add_up` holds of a player, whose pictures follow from its position.
  claim @playhead == old @playhead.advanced(elapsed, @song.timeline())

  // While a note is held, nothing moves, and nor does it unless time has passed.
  claim if @is_held() or elapsed <= 0s { identical(self, old self) }

  // Only a cue or a plan can take the song backward.
  claim if (old self).plan() is none { @position() >= (old self).position() }

  @move_to(@playhead.advanced(elapsed, @song.timeline()))
}

// Takes effect at once, in the pictures too, unless it's a plan for later.
pub fn Player.cue(edit self, cue: Cue) fails NoSuchLine | NoSuchSection | PaceOutOfRange {
  claim never allocates
  claim never panics
  claim terminates
  claim Player.move_to.calls.size <= 1
  claim never uses Frame.edit_pictures except [Player.move_to]

  // cues.stet has a row for each cue, with what it changes and what it keeps.
  claim if succeeds { @playhead.has_obeyed(old @playhead, cue, @song.timeline()) }

  // These two follow from that, but only a short claim takes guards out of an importer's code.
  claim @is_held() == (cue is :hold or ((old self).is_held() and cue is not :resume))
  claim @pace() == if succeeds and cue is :set_pace(pace) { pace } else { (old self).pace() }

  // These cues fail, and then change nothing.
  claim fails == match cue {
    :jump_to_line(line) => not 0 <= line < old @song.line_starts.size
    :jump_to_section(section) | :plan(_, :section(section)) =>
      not 0 <= section < old @song.sections.size
    :set_pace(pace) => not 50 <= pace <= 200
    else => false
  }

  claim if fails { identical(self, old self) }

  // The pictures only change if the position does.
  claim if @position() == (old self).position() {
    identical(self, Player { ..old self, playhead: @playhead })
  }

  // No line can be lost: after a jump to one, it's the current line, and its page is up.
  claim if succeeds and cue is :jump_to_line(line) {
    @line() == line and @song.is_page_of(@page, line)
  }

  claim if succeeds and cue is :jump_to_section(section) {
    @section() == section and @song.is_page_of(@page, @song.sections[section].first_line)
  }

  @move_to(@playhead.cued(cue, @song.timeline()))
}

// Returns a rectangle around all that has changed since the last call, for a caller that only sends
// on the changes. The first call returns the whole frame.
pub fn Player.take_changed(edit self) -> Rect? {
  claim never panics
  claim result == old @changed and identical(self, Player { ..old self, changed: none })

  @changed.take()
}

// Time passing and every kind of jump come through here, so a jump has no painting of its own to
// get wrong.
fn Player.move_to(edit self, playhead: Playhead) {
  proved require @song.allows(playhead)

  spec shown = old @song.page(@page)
  spec next = shown.highlight(playhead.position, near: old @lit)
  spec stays = old @song.page_at(playhead.position, near: @page) == old @page

  claim never panics
  claim @playhead == playhead and identical(@song, old @song)
  claim @frame.differs_within(old @frame, @changed) and holds(@changed, old @changed)

  // If the position stays, so do the pictures.
  claim if playhead.position == old @playhead.position {
    identical(self, Player { ..old self, playhead })
  }

  // While a page stays up, all that's painted is the highlight's way from where it was.
  claim if stays { turn_page never called }
  claim move_highlight.calls.size <= 1
  claim before move_highlight(_, from, to, _, _) {
    if stays { from == old @lit and to == next }
  }

  claim never uses Frame.edit_pictures except [move_highlight, turn_page]

  number = @song.page_at(playhead.position, near: @page)
  page = @song.page(number)
  lit = page.highlight(playhead.position, near: @lit)
  proof guess_makes_no_difference(page, playhead.position, @lit)

  if number != @page {
    was = @song.page(@page)
    @song.load(number, edit @sprites)
    turn_page(was, proof_only(@lit), page, @sprites, edit @frame)
    include_all(edit @changed, was.areas, proof_only(@frame))
    include_all(edit @changed, page.areas, proof_only(@frame))
    proof pages_differ_in_their_rows(@sprites.art, old @frame, was, @lit, @frame, page, @changed)
    @lit = Highlight {}
  }

  if lit != @lit and move_highlight(page, @lit, lit, @sprites, edit @frame) is some(area) {
    include(edit @changed, area)
  }

  @playhead = playhead
  @page = number
  @lit = lit
}

fn include_all(edit bounds: Rect?, areas: [Rect], frame: ProofOnly<Frame>) {
  proved require frame.has(bounds), every area in areas { frame.has(area) }

  claim never panics
  claim frame.has(bounds)
    and holds(bounds, old bounds)
    and every area in areas { holds(bounds, area) }

  for area in areas { include(edit bounds, area) }
}
