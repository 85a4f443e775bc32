// Plays a World, an Attempt or a Game as a person would, without the page.
import random { Rng }
import shading { Vec2, vec2 }
import ../attempt { Attempt }
import ../deed { Deed }
import ../disk
import ../game { Game }
import ../grip { Hand }
import ../world { World }

pub trait Played {
  hear(edit self, deed: Deed)
  pass(edit self, seconds: F32, pace: F32)
}

pub World is Played {
  fn hear(edit self, deed: Deed) { deed.apply(edit self) }
  fn pass(edit self, seconds: F32, pace: F32) { @advance(seconds, pace) }
}

pub Attempt is Played {
  fn hear(edit self, deed: Deed) { @carry_out(deed) }
  fn pass(edit self, seconds: F32, pace: F32) { @advance(seconds, pace) }
}

pub Game is Played {
  fn hear(edit self, deed: Deed) { @carry_out(deed) }
  fn pass(edit self, seconds: F32, pace: F32) { @advance(seconds, pace) }
}

pub fn hand_on(place: Vec2) -> Hand { Hand { pixel: place * 3, place, pixels_per_cell: 3 } }

pub fn tap<T: Played>(edit played: T, place: Vec2, times: Int = 1) {
  for _ in 0..times {
    played.hear(:press(hand_on(place)))
    played.hear(:release)
  }
}

pub fn drag<T: Played>(edit played: T, from: Vec2, by: Vec2) {
  played.hear(:press(hand_on(from)))
  played.hear(:move(hand_on(from + by)))
  played.hear(:release)
}

// Lets some tenths of a second pass, in a pause unless there's a `pace`.
pub fn wait<T: Played>(edit played: T, tenths: Int, pace: F32 = 0) {
  for _ in 0..tenths { played.pass(0.1, pace) }
}

// Pauses for long enough that a disk which has been let go lands.
pub fn settle<T: Played>(edit played: T) { wait(edit played, 10) }

// Presses Go, and waits for the run's end.
pub fn run_out(edit attempt: Attempt, frame: F32 = 0.25, pace: F32 = 1) {
  attempt.carry_out(:go)
  while attempt.stage() == :running { attempt.advance(frame, pace) }
}

// Something that a person might do on the field, near `middle` so that their disks overlap.
pub fn any_deed(middle: Vec2, edit rng: Rng) -> Deed {
  place = middle + vec2(F32(rng.float()), F32(rng.float())) * 50 - 25
  match rng.below(12) {
    0 | 1 => :press(hand_on(place))
    2 | 3 => :move(hand_on(place))
    4 => :release
    5 => :cancel
    6 | 7 => :flick([1, disk.quarter, -disk.quarter][rng.below(3)], false)
    8 => :undo
    9 => :sprinkle(place)
    10 => :sprinkle_at_pointer
    else => :pose_puzzle
  }
}

pub fn are_alike(one: World, other: World) -> Bool {
  one.colony.ground == other.colony.ground
    and one.colony.ants == other.colony.ants
    and one.colony.bites == other.colony.bites
    and one.colony.turn_arounds == other.colony.turn_arounds
}
