import random { Rng }
import shading { Vec2, vec2 }
import ./disk { Disk }
import ./field
import ./testing/places { seventh_forks, south_fork, west_fork }
import ./testing/playing { any_deed, are_alike, drag, hand_on, run_out, tap, wait }

test "with no twist round 1 is lost, however long it's thought about, and then there's a hint" {
  var attempt = Attempt.new(1)
  attempt.advance(each(F32(0), 60))
  attempt.carry_out(:show_hint)
  expect attempt.hint_state == :withheld
  run_out(edit attempt)
  expect attempt.stage() == :lost and attempt.bites() == 228 and attempt.hint_state == :offered
  attempt.carry_out(:show_hint)
  attempt.carry_out(:try_again)
  expect attempt.hint_state == :shown
}

test "one tap or three on the southern fork win round 1" {
  (taps, bites) = each((1, 20), (3, 28))
  var attempt = Attempt.new(1)
  tap(edit attempt, south_fork, taps)
  run_out(edit attempt)
  expect attempt.bites() == bites
  expect attempt.stage() == :won and attempt.hint_state == :withheld
}

test "as many bites as the limit is a win, and one more isn't" {
  var attempt = Attempt.new(1)
  run_out(edit attempt)
  attempt.round.limit = 228
  expect attempt.stage() == :won
  attempt.round.limit = 227
  expect attempt.stage() == :lost
}

test "in a run the ants behave as ever for 60 seconds, and then they stop" {
  var attempt = Attempt.new(1), plain = World.new(1)
  attempt.carry_out(:go)
  expect attempt.seconds_left() == 60
  attempt.advance(59.5)
  expect attempt.seconds_left() == 1 and attempt.stage() == :running
  attempt.advance(10)
  plain.advance(60)
  expect attempt.seconds_left() == 0 and attempt.world().colony.ants == plain.colony.ants
  expect attempt.world().colony.ground == plain.colony.ground
}

test "pace, frames, earlier tries and turns that were taken back make no difference to a run" {
  set_time_limit(120s)
  var plain = Attempt.new(1), attempt = Attempt.new(1)
  tap(edit plain, south_fork)
  run_out(edit plain)
  match each(0..4) {
    0 => tap(edit attempt, west_fork, 4)
    1 => tap(edit attempt, south_fork, 4)
    2 => {
      attempt.carry_out(:press(hand_on(west_fork)))
      attempt.carry_out(:move(hand_on(west_fork + vec2(30, 36))))
      expect attempt.world().grip?.notches == 3
      attempt.carry_out(:release)
      attempt.carry_out(:undo)
    }
    else => {
      run_out(edit attempt)
      attempt.carry_out(:try_again)
    }
  }

  tap(edit attempt, south_fork)
  for (frame, pace) in [(F32(0.25), F32(4)), (0.007, 1)] {
    attempt.carry_out(:go)
    attempt.advance(7.03, pace)
    attempt.advance(100, pace: 0)
    run_out(edit attempt, frame, pace)
    expect are_alike(attempt.world(), plain.world())
    attempt.carry_out(:try_again)
  }
}

test "Go lands a disk that's still held, and Try again keeps its twist to turn back" {
  var attempt = Attempt.new(1)
  attempt.carry_out(:press(hand_on(west_fork)))
  attempt.carry_out(:move(hand_on(west_fork + vec2(30, 30))))
  attempt.carry_out(:go)
  at_go = copy attempt.world()
  expect at_go.colony.ground != attempt.start.colony.ground and attempt.take_landed().size == 1
  attempt.advance(each(F32(10), 70))
  expect attempt.world().colony.ground.mistakes != at_go.colony.ground.mistakes
  attempt.carry_out(:try_again)
  expect attempt.stage() == :planning and attempt.twists_left() == 0
  expect are_alike(attempt.world(), at_go)
  attempt.carry_out(:undo)
  wait(edit attempt, 10, pace: 1)
  expect attempt.twists_left() == 1 and attempt.world().colony.ground == attempt.start.colony.ground
}

test "a run has the ground that was planned, even with a whole turn between two odd ones" {
  var attempt = Attempt.new(1)
  attempt.draft = World.for_round(1, attempt.round.cakes, 2)
  for _ in 0..2 {
    attempt.carry_out(:move(hand_on(west_fork)))
    attempt.carry_out(:flick(1, false))
    tap(edit attempt, south_fork, 4)
  }

  attempt.carry_out(:go)
  expect attempt.draft.twists().map(twist => twist.notches) == [2]
  expect attempt.world().colony.ground == attempt.draft.colony.ground
}

test "after any planning a run starts from the ground that was shown, and no deed changes it" {
  set_time_limit(120s)
  seed = each(0..16)
  var attempt = Attempt.new(1 + seed % round.count), rng = random.new(seed)
  middle = attempt.round.winning_forks[0]
  for _ in 0..80 {
    attempt.carry_out(any_deed(middle, edit rng))
    attempt.advance(F32(rng.below(3)) * 0.2)
    expect attempt.twists_left() >= 0
  }

  attempt.carry_out(:go)
  (was, now) = (copy attempt.start.colony.ground, copy attempt.world().colony.ground)
  expect now == attempt.draft.colony.ground and now.crumbs.fallen == was.crumbs.fallen
  for cell in 0..field.cell_count {
    if attempt.round.cakes.any(one => one.holds(cell)) {
      expect now.crumbs.lying[cell] == was.crumbs.lying[cell] and now.scent[cell] == was.scent[cell]
    }
  }

  var untouched = copy attempt
  for _ in 0..40 {
    attempt.carry_out(any_deed(middle, edit rng))
    expect attempt.world().grip is none and attempt.world().target() is none
    attempt.advance(0.1)
    untouched.advance(0.1)
  }

  expect are_alike(attempt.world(), untouched.world())
}

// Turns three disks that are near enough to overlap, one after the other, by taps, drags and keys.
fn plan_straight_through(edit attempt: Attempt, edit rng: Rng) {
  for aside in [vec2(0, 0), vec2(-26, 12), vec2(26, 12)] {
    place = attempt.round.winning_forks[0] + aside
    for _ in 0..1 + rng.below(4) {
      attempt.carry_out(:move(hand_on(place)))
      match rng.below(4) {
        0 => tap(edit attempt, place, 1 + rng.below(4))
        1 => attempt.carry_out(:flick([1, -disk.quarter][rng.below(2)], false))
        2 => drag(edit attempt, place, vec2(F32(rng.float()), F32(rng.float())) * 80 - 40)
        else => {
          attempt.carry_out(:flick(1, false))
          attempt.carry_out(:undo)
        }
      }

      attempt.advance(1)
    }
  }
}

// The bites that were recorded for each seed's plan.
const straight_bites = [
  20, 367, 264, 199, 201, 306, 450, 692, 228, 353, 85, 196, 295, 594, 468, 666,
]

test "a plan that never goes back to an earlier disk gives the bites that it always has" {
  set_time_limit(120s)
  seed = each(0..16)
  var attempt = Attempt.new(1 + seed % round.count), rng = random.new(seed)
  plan_straight_through(edit attempt, edit rng)
  run_out(edit attempt)
  expect attempt.bites() == straight_bites[seed]
}

// ## Going back to an earlier twist

// These are the hinted forks of round 6.
const north = vec2(173, 74)
const south = vec2(221, 168)

// Opens a round, and taps each place so many times.
fn tapped(number: Number, taps: [(Vec2, Int)]) -> Attempt {
  var attempt = Attempt.new(number)
  for (place, times) in taps { tap(edit attempt, place, times) }
  attempt
}

// Runs the plan to its end, and then presses Try again.
fn try_out(edit attempt: Attempt) -> (Stage, Int) {
  run_out(edit attempt)
  ending = (attempt.stage(), Int(attempt.bites()))
  attempt.carry_out(:try_again)
  ending
}

fn press_key(edit attempt: Attempt, place: Vec2, notches: Int, times: Int = 1) {
  attempt.carry_out(:move(hand_on(place)))
  for _ in 0..times { attempt.carry_out(:flick(notches, false)) }
}

// The disk that the rim is around, once any lifted one has landed and the pointer is at `place`.
fn rim_at(edit attempt: Attempt, place: Vec2) -> Disk? {
  attempt.draft.land()
  attempt.carry_out(:move(hand_on(place)))
  attempt.world().target()
}

test "with no twists left, two more taps on the first fork turn a loss into a win" {
  var attempt = tapped(6, [(north, 1), (south, 1)])
  expect try_out(edit attempt) == (:lost, 84)
  tap(edit attempt, north, 2)
  expect attempt.twists_left() == 0 and try_out(edit attempt) == (:won, 43)
}

test "Turn back undoes the latest turn, whichever disk that was" {
  var attempt = tapped(6, [(north, 1), (south, 1), (north, 2)])
  for (left, bites) in [(0, 100), (0, 84), (1, 313)] {
    attempt.carry_out(:undo)
    expect attempt.twists_left() == left and try_out(edit attempt).1 == bites
  }
}

test "an earlier twist that comes to a whole turn is had back, and can be spent elsewhere" {
  var attempt = tapped(6, [(north, 1), (south, 1), (north, 3)])
  expect attempt.twists_left() == 1 and try_out(edit attempt).1 == 344
  tap(edit attempt, vec2(292, 118))
  expect attempt.twists_left() == 0 and try_out(edit attempt).1 == 345
  expect rim_at(edit attempt, north) is none
}

test "a key turns an earlier twist by notches" {
  var attempt = tapped(6, [(north, 1), (south, 1)])
  press_key(edit attempt, north, 1, times: 3)
  expect try_out(edit attempt) == (:lost, 71)
}

test "the rim is around an earlier twist's disk, but a new one can't be lifted, nor any in a run" {
  var attempt = tapped(6, [(north, 1), (south, 1)])
  expect rim_at(edit attempt, vec2(180, 74)) == Disk { column: 173, row: 74, radius: 20 }
  expect rim_at(edit attempt, vec2(292, 118)) is none
  tap(edit attempt, vec2(292, 118))
  expect attempt.world().grip is none
  attempt.carry_out(:go)
  tap(edit attempt, north)
  expect attempt.world().grip is none and try_out(edit attempt).1 == 84
}

test "going back spends no twist even while there's one to spend" {
  [first, _, third] = seventh_forks
  var attempt = tapped(7, [(first, 1), (third, 1), (first, 1)])
  expect attempt.twists_left() == 1 and try_out(edit attempt).1 == 265
}

test "each of three twists can be gone back to" {
  [first, second, third] = seventh_forks
  var attempt = tapped(7, [(first, 3), (second, 2), (third, 2)])
  expect try_out(edit attempt) == (:lost, 82)
  tap(edit attempt, second)
  expect try_out(edit attempt) == (:won, 46)
  press_key(edit attempt, first, -disk.quarter, times: 2)
  expect try_out(edit attempt) == (:won, 62)
}

// Round 8 has room for these three disks, which all overlap.
const huddle = [vec2(169, 168), vec2(143, 180), vec2(155, 152)]

fn huddled(notches: [Int]) -> Attempt {
  var attempt = Attempt.new(8)
  for k, place in huddle { press_key(edit attempt, place, notches[k]) }
  expect attempt.twists_left() == 0
  attempt.draft.land()
  attempt
}

test "going back under later twists gives what that angle would have at first, until it's undone" {
  set_time_limit(120s)
  (k, more) = (each(0..3), each(1, disk.quarter, -disk.quarter))
  var notches = [7, 5, -2], attempt = huddled(notches)
  before = copy attempt.world().colony.ground
  press_key(edit attempt, huddle[k], more)
  attempt.draft.land()
  notches[k] += more
  straight = huddled(notches)
  expect attempt.draft.twists() == straight.draft.twists()
  expect attempt.world().colony.ground == straight.world().colony.ground
  for number, post in attempt.world().signposts.all {
    expect (post.at - straight.world().signposts.all[number].at).length() < 0.01
  }

  attempt.carry_out(:undo)
  attempt.draft.land()
  expect attempt.world().colony.ground == before
}

test "four taps on an earlier twist restore the ground, though it's no twist along the way" {
  set_time_limit(120s)
  var attempt = huddled([each(6, 12, 18, 5), 5, 6])
  before = copy attempt.draft
  tap(edit attempt, huddle[0], 4)
  attempt.draft.land()
  expect attempt.draft.twists() == before.twists()
  expect attempt.world().colony.ground == before.colony.ground
}

test "a drag aims an earlier twist's stem" {
  var attempt = tapped(6, [(north, 1), (south, 1)]), straight = Attempt.new(6)
  drag(edit attempt, north, vec2(30, 12))
  drag(edit straight, north, vec2(30, 12))
  tap(edit straight, south)
  expect attempt.draft.twists() == straight.draft.twists()
  expect attempt.draft.twists()[0].notches % disk.quarter != 0
}

// There's no fork near these, and their middles are 12 cells apart.
const bare_west = Disk { column: 40, row: 200, radius: 20 }
const bare_east = Disk { column: 52, row: 200, radius: 20 }

test "a turn that fits two twists takes the one that was turned most recently" {
  var attempt = tapped(7, [(bare_west.middle(), 1), (bare_east.middle(), 1), (vec2(257, 54), 1)])
  between = vec2(46.5, 200.5)
  expect rim_at(edit attempt, between) == bare_east
  tap(edit attempt, bare_west.middle())
  tap(edit attempt, vec2(257, 54))
  expect rim_at(edit attempt, between) == bare_west
  for _ in 0..2 { attempt.carry_out(:undo) }
  expect rim_at(edit attempt, between) == bare_east
}

test "a disk that has come full circle gives way to a twist's, except at the very same spot" {
  var attempt =
    tapped(7, [(bare_west.middle(), 1), (bare_east.middle(), 3), (vec2(46.5, 200.5), 1)])
  expect attempt.twists_left() == 2
  expect rim_at(edit attempt, vec2(46.5, 203.5)) == bare_east
  expect rim_at(edit attempt, vec2(46.5, 204)) == bare_west
  expect rim_at(edit attempt, vec2(58, 200)) == bare_east
}

test "an earlier twist is taken within ten cells of its middle, or three of its latest turn" {
  // The edge keeps this disk's middle 18 cells from where it's tapped.
  at_edge = Disk { column: 20, row: 200, radius: 20 }
  var attempt = tapped(6, [(vec2(2, 200), 1), (south, 1)])
  for place in [vec2(5, 200), vec2(30.4, 200.5)] { expect rim_at(edit attempt, place) == at_edge }
  for place in [vec2(5.1, 200), vec2(30.6, 200.5)] { expect rim_at(edit attempt, place) is none }
  tap(edit attempt, vec2(5, 200))
  tap(edit attempt, south)
  expect rim_at(edit attempt, vec2(8, 200)) == at_edge
    and rim_at(edit attempt, vec2(1, 200)) is none
}

// A slow model of going back. A twist's angle is the `sum` of its disk's turns, and `spot` and
// `time` are those of its latest turn.
data Modeled { disk: Disk, sum: Int, spot: Vec2, time: Int }

// A turn takes the most recent twist that's within ten cells by its middle, or three by its spot.
fn modeled_pick(twists: [Modeled], place: Vec2) -> Disk? {
  fitting =
    twists.filter(it => (it.disk.middle() - place).length() < 10 or (it.spot - place).length() <= 3)
  fitting.max_by(it => it.time)?.disk
}

test "any play among overlapping disks has the model's twists, and shows the ground of its run" {
  set_time_limit(300s)
  var attempt = Attempt.new(8), rng = random.new(each(0..8))

  // The model's twists after each turn, and where the hand was for it.
  var states: List<(List<Modeled>, Vec2)> = [([], vec2(0, 0))]
  for time in 0..60 {
    (twists, last_spot) = copy states[states.size - 1]
    place = huddle[rng.below(3)] + vec2(F32(rng.float()), F32(rng.float())) * 18 - 9
    shown = rim_at(edit attempt, place)
    if (place - last_spot).length() > 3 {
      if modeled_pick(twists, place) is some(picked) {
        expect shown == picked
      } else if twists.size == 3 {
        expect shown is none
      }
    }

    if rng.chance(0.2) and states.size > 1 {
      attempt.carry_out(:undo)
      _ = states.pop()
    } else if shown is some(turning) {
      notches = [5, 12, 12, -5, 6, -6][rng.below(6)]
      attempt.carry_out(:flick(notches, false))
      sum = twists.filter(it => it.disk == turning).sum(it => it.sum) + notches
      var after = twists.filter(it => it.disk != turning)
      if sum % 24 != 0 {
        after.push(Modeled { disk: turning, sum, spot: place, time })
      }

      states.push((after, place))
    }

    attempt.draft.land()
    (wanted, planned) = (states[states.size - 1].0, attempt.draft.twists())
    expect planned.size == wanted.size <= 3
    expect wanted.all(it => planned.has(Twist { disk: it.disk, notches: it.sum.floor_mod(24) }))
    expect attempt.world().colony.ground == world.with_twists(attempt.start.colony, planned).ground
  }
}
