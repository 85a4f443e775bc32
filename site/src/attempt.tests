import random { Rng }
import shading { Vec2, vec2 }
import ./disk { Disk }
import ./field
import ./grip { Hand }

// These are forks in the first colony. The southern one leads to round 1's cake.
const south_fork = vec2(159, 165)
const west_fork = vec2(133, 117)

pub fn hand_on(place: Vec2) -> Hand { Hand { pixel: place * 3, place, pixels_per_cell: 3 } }

pub fn tap(edit attempt: Attempt, place: Vec2, times: Int = 1) {
  for _ in 0..times {
    attempt.carry_out(:press(hand_on(place)))
    attempt.carry_out(:release)
  }
}

// Presses Go, and waits for the run's end.
pub fn run_out(edit attempt: Attempt, frame: F32 = 0.25, pace: F32 = 1) {
  attempt.carry_out(:go)
  while attempt.stage() == :running { attempt.advance(frame, pace) }
}

pub fn are_alike(one: World, other: World) -> Bool {
  one.colony.ground == other.colony.ground
    and one.colony.ants == other.colony.ants
    and one.colony.bites == other.colony.bites
    and one.colony.turn_arounds == other.colony.turn_arounds
}

test "with no twist round 1 is lost, however long it's thought about, and then there's a hint" {
  var attempt = Attempt.new(1)
  attempt.advance(each(F32(0), 60))
  attempt.carry_out(:show_hint)
  expect attempt.hint == :withheld
  run_out(edit attempt)
  expect attempt.stage() == :lost and attempt.bites() == 228 and attempt.hint == :offered
  attempt.carry_out(:show_hint)
  attempt.carry_out(:try_again)
  expect attempt.hint == :shown
}

test "one tap or three on the southern fork win round 1" {
  (taps, bites) = each((1, 20), (3, 28))
  var attempt = Attempt.new(1)
  tap(edit attempt, south_fork, taps)
  run_out(edit attempt)
  expect attempt.bites() == bites
  expect attempt.stage() == :won and attempt.hint == :withheld
}

test "as many bites as the limit is a win, and one more isn't" {
  var attempt = Attempt.new(1)
  run_out(edit attempt)
  attempt.round.limit = 228
  expect attempt.stage() == :won
  attempt.round.limit = 227
  expect attempt.stage() == :lost
}

test "in a run the ants behave as ever for 60 seconds, and then they stop" {
  var attempt = Attempt.new(1), plain = World.new(1)
  attempt.carry_out(:go)
  expect attempt.seconds_left() == 60
  attempt.advance(59.5)
  expect attempt.seconds_left() == 1 and attempt.stage() == :running
  attempt.advance(10)
  plain.advance(60)
  expect attempt.seconds_left() == 0 and attempt.world().colony.ants == plain.colony.ants
  expect attempt.world().colony.ground == plain.colony.ground
}

test "pace, frames, earlier tries and turns that were taken back make no difference to a run" {
  set_time_limit(120s)
  var plain = Attempt.new(1), attempt = Attempt.new(1)
  tap(edit plain, south_fork)
  run_out(edit plain)
  match each(0..4) {
    0 => tap(edit attempt, west_fork, 4)
    1 => tap(edit attempt, south_fork, 4)
    2 => {
      attempt.carry_out(:press(hand_on(west_fork)))
      attempt.carry_out(:move(hand_on(west_fork + vec2(30, 36))))
      expect attempt.world().grip?.notches == 3
      attempt.carry_out(:release)
      attempt.carry_out(:undo)
    }
    else => {
      run_out(edit attempt)
      attempt.carry_out(:try_again)
    }
  }

  tap(edit attempt, south_fork)
  for (frame, pace) in [(F32(0.25), F32(4)), (0.007, 1)] {
    attempt.carry_out(:go)
    attempt.advance(7.03, pace)
    attempt.advance(100, pace: 0)
    run_out(edit attempt, frame, pace)
    expect are_alike(attempt.world(), plain.world())
    attempt.carry_out(:try_again)
  }
}

test "Go lands a disk that's still held, and Try again keeps its twist to turn back" {
  var attempt = Attempt.new(1)
  attempt.carry_out(:press(hand_on(west_fork)))
  attempt.carry_out(:move(hand_on(west_fork + vec2(30, 30))))
  attempt.carry_out(:go)
  at_go = copy attempt.world()
  expect at_go.colony.ground != attempt.start.colony.ground and attempt.take_landed().size == 1
  attempt.advance(each(F32(10), 70))
  expect attempt.world().colony.ground.mistakes != at_go.colony.ground.mistakes
  attempt.carry_out(:try_again)
  expect attempt.stage() == :planning and attempt.twists_left() == 0
  expect are_alike(attempt.world(), at_go)
  attempt.carry_out(:undo)
  for _ in 0..10 { attempt.advance(0.1) }
  expect attempt.twists_left() == 1 and attempt.world().colony.ground == attempt.start.colony.ground
}

test "a run has the ground that was planned, even with a whole turn between two odd ones" {
  var attempt = Attempt.new(1)
  attempt.draft = World.for_round(1, attempt.round.cakes, 2)
  for _ in 0..2 {
    attempt.carry_out(:move(hand_on(west_fork)))
    attempt.carry_out(:flick(1, false))
    tap(edit attempt, south_fork, 4)
  }

  attempt.carry_out(:go)
  expect attempt.draft.twists().map(twist => twist.notches) == [2]
  expect attempt.world().colony.ground == attempt.draft.colony.ground
}

// Something that a person might do on the field, near `middle` so that their disks overlap.
pub fn any_deed(middle: Vec2, edit rng: Rng) -> Deed {
  place = middle + vec2(F32(rng.float()), F32(rng.float())) * 50 - 25
  match rng.below(12) {
    0 | 1 => :press(hand_on(place))
    2 | 3 => :move(hand_on(place))
    4 => :release
    5 => :cancel
    6 | 7 => :flick([1, disk.quarter, -disk.quarter][rng.below(3)], false)
    8 => :undo
    9 => :sprinkle(place)
    10 => :sprinkle_at_pointer
    else => :pose_puzzle
  }
}

test "after any planning a run starts from the ground that was shown, and no deed changes it" {
  set_time_limit(120s)
  seed = each(0..16)
  var attempt = Attempt.new(1 + seed % round.count), rng = random.new(seed)
  middle = attempt.round.hint[0]
  for _ in 0..80 {
    attempt.carry_out(any_deed(middle, edit rng))
    attempt.advance(F32(rng.below(3)) * 0.2)
    expect attempt.twists_left() >= 0
  }

  attempt.carry_out(:go)
  (was, now) = (copy attempt.start.colony.ground, copy attempt.world().colony.ground)
  expect now == attempt.draft.colony.ground and now.crumbs.fallen == was.crumbs.fallen
  for cell in 0..field.cell_count {
    if attempt.round.cakes.any(one => one.holds(cell)) {
      expect now.crumbs.lying[cell] == was.crumbs.lying[cell] and now.scent[cell] == was.scent[cell]
    }
  }

  var untouched = copy attempt
  for _ in 0..40 {
    attempt.carry_out(any_deed(middle, edit rng))
    expect attempt.world().grip is none and attempt.world().target() is none
    attempt.advance(0.1)
    untouched.advance(0.1)
  }

  expect are_alike(attempt.world(), untouched.world())
}

// Turns three disks that are near enough to overlap, one after the other, by taps, drags and keys.
fn plan_straight_through(edit attempt: Attempt, edit rng: Rng) {
  for aside in [vec2(0, 0), vec2(-26, 12), vec2(26, 12)] {
    place = attempt.round.hint[0] + aside
    for _ in 0..1 + rng.below(4) {
      attempt.carry_out(:move(hand_on(place)))
      match rng.below(4) {
        0 => tap(edit attempt, place, 1 + rng.below(4))
        1 => attempt.carry_out(:flick([1, -disk.quarter][rng.below(2)], false))
        2 => drag(edit attempt, place, vec2(F32(rng.float()), F32(rng.float())) * 80 - 40)
        else => {
          attempt.carry_out(:flick(1, false))
          attempt.carry_out(:undo)
        }
      }

      attempt.advance(1)
    }
  }
}

fn drag(edit attempt: Attempt, from: Vec2, by: Vec2) {
  for deed in [Deed.press(hand_on(from)), :move(hand_on(from + by)), :release] {
    attempt.carry_out(deed)
  }
}

// These were recorded while only the last twist's disk could be turned again.
const straight_bites = [
  20, 367, 264, 199, 201, 306, 450, 692, 228, 353, 85, 196, 295, 594, 468, 666,
]

test "a plan that never goes back to an earlier disk gives the bites that it always has" {
  set_time_limit(120s)
  seed = each(0..16)
  var attempt = Attempt.new(1 + seed % round.count), rng = random.new(seed)
  plan_straight_through(edit attempt, edit rng)
  run_out(edit attempt)
  expect attempt.bites() == straight_bites[seed]
}

// ## Going back to an earlier twist

// These are the hinted forks of round 6, and of round 7.
const north = vec2(173, 74)
const south = vec2(221, 168)
const seventh_forks = [vec2(134, 58), vec2(160, 161), vec2(257, 54)]

// Opens a round, and taps each place so many times.
fn tapped(number: Number, taps: [(Vec2, Int)]) -> Attempt {
  var attempt = Attempt.new(number)
  for (place, times) in taps { tap(edit attempt, place, times) }
  attempt
}

// Runs the plan to its end, and then presses Try again.
fn try_out(edit attempt: Attempt) -> (Stage, Int) {
  run_out(edit attempt)
  ending = (attempt.stage(), Int(attempt.bites()))
  attempt.carry_out(:try_again)
  ending
}

fn press_key(edit attempt: Attempt, place: Vec2, notches: Int, times: Int = 1) {
  attempt.carry_out(:move(hand_on(place)))
  for _ in 0..times { attempt.carry_out(:flick(notches, false)) }
}

// The disk that the rim is around, once any lifted one has landed and the pointer is at `place`.
fn rim_at(edit attempt: Attempt, place: Vec2) -> Disk? {
  attempt.draft.land()
  attempt.carry_out(:move(hand_on(place)))
  attempt.world().target()
}

test "with no twists left, two more taps on the first fork turn a loss into a win" {
  var attempt = tapped(6, [(north, 1), (south, 1)])
  expect try_out(edit attempt) == (:lost, 84)
  tap(edit attempt, north, 2)
  expect attempt.twists_left() == 0 and try_out(edit attempt) == (:won, 43)
}

test "Turn back undoes the latest turn, whichever disk that was" {
  var attempt = tapped(6, [(north, 1), (south, 1), (north, 2)])
  for (left, bites) in [(0, 100), (0, 84), (1, 313)] {
    attempt.carry_out(:undo)
    expect attempt.twists_left() == left and try_out(edit attempt).1 == bites
  }
}

test "an earlier twist that comes to a whole turn is had back, and can be spent elsewhere" {
  var attempt = tapped(6, [(north, 1), (south, 1), (north, 3)])
  expect attempt.twists_left() == 1 and try_out(edit attempt).1 == 344
  tap(edit attempt, vec2(292, 118))
  expect attempt.twists_left() == 0 and try_out(edit attempt).1 == 345
  expect rim_at(edit attempt, north) is none
}

test "a key turns an earlier twist by notches" {
  var attempt = tapped(6, [(north, 1), (south, 1)])
  press_key(edit attempt, north, 1, times: 3)
  expect try_out(edit attempt) == (:lost, 71)
}

test "the rim is around an earlier twist's disk, but a new one can't be lifted, nor any in a run" {
  var attempt = tapped(6, [(north, 1), (south, 1)])
  expect rim_at(edit attempt, vec2(180, 74)) == Disk { column: 173, row: 74, radius: 20 }
  expect rim_at(edit attempt, vec2(292, 118)) is none
  tap(edit attempt, vec2(292, 118))
  expect attempt.world().grip is none
  attempt.carry_out(:go)
  tap(edit attempt, north)
  expect attempt.world().grip is none and try_out(edit attempt).1 == 84
}

test "going back spends no twist even while there's one to spend" {
  [first, _, third] = seventh_forks
  var attempt = tapped(7, [(first, 1), (third, 1), (first, 1)])
  expect attempt.twists_left() == 1 and try_out(edit attempt).1 == 265
}

test "each of three twists can be gone back to" {
  [first, second, third] = seventh_forks
  var attempt = tapped(7, [(first, 3), (second, 2), (third, 2)])
  expect try_out(edit attempt) == (:lost, 82)
  tap(edit attempt, second)
  expect try_out(edit attempt) == (:won, 46)
  press_key(edit attempt, first, -disk.quarter, times: 2)
  expect try_out(edit attempt) == (:won, 62)
}
