// Sweeps color through outlined lyrics, syllable by syllable, for a video mixer.
//
// Put your glyph bitmaps in a Font, and prepare a Song from that, its timed Lines and a Style. A
// Player then follows the clock and the operator's Cues, and keeps a Frame up to date.

pub module

import ./src/color
import ./src/font
import ./src/frame
import ./src/pace
import ./src/player
import ./src/playhead
import ./src/sheet
import ./src/song
import ./src/style

pub type Font = font.Font
pub type Glyph = font.Glyph
pub type BadGlyph = font.BadGlyph

pub type Syllable = sheet.Syllable
pub type Line = sheet.Line
pub type Section = sheet.Section
pub type Place = sheet.Place
pub type BadSong = sheet.BadSong

pub type Style = style.Style
pub type Anchor = style.Anchor
pub type LineCount = style.LineCount
pub type Look = color.Look
pub type Color = color.Color

pub type Song = song.Song
pub type Frame = frame.Frame
pub type Rect = frame.Rect

pub type Player = player.Player
pub type Cue = playhead.Cue
pub type Passage = playhead.Passage
pub type Sequel = playhead.Sequel
pub type Plan = playhead.Plan
pub type NoSuchLine = playhead.NoSuchLine
pub type NoSuchSection = playhead.NoSuchSection
pub type PaceOutOfRange = pace.PaceOutOfRange
