// What each cue sounds like.
import ./rules/bus { Team }
import ./rules/cues { Cue }

pub type Voice = bell | horn

// Pitches are in hertz, and times in seconds. The pitch is multiplied by `bend` over the note.
pub data Note {
  voice: Voice = :bell,
  pitch: F64,
  bend: F64 = 1.0,
  delay: F64 = 0.0,
  length: F64 = 0.14,
}

pub fn notes(cue: Cue) -> List<Note> {
  match cue {
    :counted => [Note { pitch: 440.0 }]
    :set_off => toot(:red, 0.0, 0.2) + toot(:blue, 0.15, 0.2)
    :plunged(team, :back) => [Note { pitch: keynote(team) * 1.5, bend: 0.35 }]
    :plunged(team, :front) => [Note { pitch: keynote(team) * 0.75, bend: 3.0, length: 0.1 }]
    :ducked_late(_) => [Note { pitch: 1900.0, bend: 0.5, delay: 0.15, length: 0.35 }]
    :tipped(team, _) => till(team)
    :boarded(team, fares) => run_of(keynote(team) * 3.0, if fares > 1 { 3 } else { 1 }, 0.05)
    :snagged(_, _) => [Note { voice: :horn, pitch: 130.0, bend: 0.4, length: 0.3 }]
    :squeezed(team) => squeak(team)
    :hooted(team) => toot(team, 0.0, 0.12) + toot(team, 0.17, 0.35)
    :unpicked(_, _) => rip()
    :rethreaded(team) => draw_through(team)
    :arrived(team) => run_of(keynote(team) * 2.0, 3, 0.09)
    :finished => run_of(392.0, 6, 0.13) + toot(:red, 0.85, 0.15) + toot(:blue, 1.05, 0.5)
  }
}

table keynote(team: Team) -> F64 {
  :red  => 261.6
  :blue => 392.0
}

// A bus's horn has two reeds, a third apart.
fn toot(team: Team, delay: F64, length: F64) -> List<Note> {
  [1.0, 1.26].map(ratio => Note { voice: :horn, pitch: keynote(team) * ratio, delay, length })
}

const major_chord = [1.0, 1.25, 1.5, 2.0, 2.5, 3.0]

fn run_of(root: F64, count: Size, gap: F64) -> List<Note> {
  List.filled_by(count, i => Note { pitch: root * major_chord[i], delay: gap * F64(i) })
}

// Thread squeaks up and down again, as it's pulled through a tight place.
fn squeak(team: Team) -> List<Note> {
  [
    Note { pitch: keynote(team) * 2.0, bend: 2.0, length: 0.18 },
    Note { pitch: keynote(team) * 4.0, bend: 0.75, delay: 0.18, length: 0.12 },
  ]
}

// A till rattles open, and its bell rings on.
fn till(team: Team) -> List<Note> {
  bell = [4.0, 6.0].map(ratio => Note { pitch: keynote(team) * ratio, delay: 0.16, length: 0.45 })
  run_of(keynote(team) * 2.0, 4, 0.04) + bell
}

// Stitches pop one after another, each lower than the last.
fn rip() -> List<Note> {
  List.filled_by(16, i => {
    Note {
      voice: :horn,
      pitch: 1300.0 - 72.0 * F64(i),
      bend: 0.3,
      delay: 0.032 * F64(i),
      length: 0.05,
    }
  })
}

// A long thread is drawn up through the needle, and the bus toots to say that it's back.
fn draw_through(team: Team) -> List<Note> {
  [Note { pitch: keynote(team), bend: 4.0, length: 0.25 }] + toot(team, 0.25, 0.15)
}

test "every cue can be heard" (cue: Cue) {
  expect not notes(cue).is_empty()
  expect notes(cue).all(note => note.pitch * note.bend > 40.0 and note.length > 0.0)
}

test "a squeeze or a rethreading sounds like nothing else" (team: Team, other: Cue) {
  for cue in [Cue.squeezed(team), :rethreaded(team)] {
    expect (notes(cue) == notes(other)) == (other == cue)
  }
}

test "a tip sounds like nothing else" (team: Team, fares: Int, other: Cue) {
  is_same_bus = other is :tipped(whose, _) and whose == team
  expect (notes(:tipped(team, fares)) == notes(other)) == is_same_bus
}
