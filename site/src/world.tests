import math
import ./ground { Ground }
import ./testing/places { south_fork, west_fork }
import ./testing/playing { drag, hand_on, settle, tap, wait }

test "four taps on a paused fork restore its scent exactly, however quick they are" {
  var world = World.new(1)
  before = copy world.colony.ground
  is_patient = each(true, false)
  for taps in 1..=4 {
    tap(edit world, west_fork + vec2(2, 3))
    if is_patient or taps == 4 {
      settle(edit world)
      expect (world.colony.ground.scent == before.scent) == (taps == 4)
    }
  }

  expect world.colony.ground == before
}

test "four quick taps restore the scent while the ants are running, even if the hand wanders" {
  var world = World.new(1)
  before = copy world.colony.ground.scent
  spot = each(west_fork, vec2(160, 119))
  for taps in 0..4 {
    tap(edit world, spot + vec2(F32(taps), -F32(taps)))
    wait(edit world, 2, pace: 1)
  }

  settle(edit world)
  expect world.colony.ground.scent == before
}

test "the scent holds still for as long as a disk is held" {
  var world = World.new(1)
  before = copy world.colony.ground.scent
  world.press(hand_on(west_fork))
  wait(edit world, 30, pace: 1)
  expect world.colony.ground.scent == before
  world.cancel()
  wait(edit world, 10, pace: 1)
  expect world.colony.ground.scent != before
}

test "a drag points the fork's stem at the pointer" {
  var world = World.new(1)
  drag(edit world, west_fork, vec2(0, 40))
  settle(edit world)
  wait(edit world, 30, pace: 1)
  post = world.signposts.nearest(west_fork, 6) else panic("no fork")
  expect post.homeward.y > 0.9
}

test "overlapping twists by odd angles are undone exactly, last first" {
  var world = World.new(1)
  before = copy world.colony.ground
  for k, notches in [5, -9, 12] {
    world.point(west_fork + vec2(F32(k) * 14, 12))
    world.flick(notches)
  }

  for _ in 0..3 { world.undo() }
  settle(edit world)
  expect world.colony.ground == before and not world.can_undo()
}

test "a nest that's on a disk's very rim comes back when the disk is turned back" {
  var world = first_colony(40)
  nest = world.colony.nest
  world.point(vec2(163.5, 92.3))
  world.flick(13)
  settle(edit world)
  expect (world.colony.nest - nest).length() > 70
  world.undo()
  settle(edit world)
  expect (world.colony.nest - nest).length() < 0.01
}

test "ants find a heap that's sprinkled near their roads, and carry from it" {
  var world = World.new(1)
  spot = vec2(215, 178)
  world.sprinkle(spot)
  wait(edit world, 300, pace: 1)
  expect world.colony.ants.any(
    walker => walker.mind.errand == :carrying and (walker.at - spot).length() < 14
  )
}

test "a press that's canceled turns nothing" {
  var world = World.new(1)
  before = copy world.colony.ground
  world.press(hand_on(west_fork))
  world.move(hand_on(west_fork + vec2(0, 40)))
  world.cancel()
  settle(edit world)
  expect world.grip is none and world.colony.ground == before
}

fn scramble_of(world: World) -> List<Twist> { (world.puzzle else panic("no puzzle")).scramble }

test "each puzzle is solved by turning its dials on, last first, while the ants keep walking" {
  var world = World.new(each(1..=2))
  for level in 1..=7 {
    before = copy world.colony.ground.scent
    world.pose_puzzle()
    scramble = scramble_of(world)
    expect scramble.size == min(level, 6) and world.colony.ground.scent != before
    for twist in reverse scramble {
      for _ in 0..4 - twist.notches / disk.quarter {
        world.advance(0.1)
        if world.puzzle is not none { tap(edit world, twist.disk.middle()) }
        settle(edit world)
      }
    }

    expect world.puzzle is none and world.puzzles_solved == level
    expect world.colony.ground.scent == before
  }
}

test "each of six dials holds at least 50 cells of road, in any new colony" {
  set_time_limit(120s)
  var world = World.new(each(1..=20))
  before = copy world.colony.ground.scent
  world.puzzles_solved = 5
  world.pose_puzzle()
  expect scramble_of(world).size == 6
  for twist in scramble_of(world) { expect puzzle.road_on(twist.disk, before) >= 50 }
}

test "a tap that comes as the solving turn is landing leaves the mended roads whole" {
  var world = World.new(1)
  before = copy world.colony.ground.scent
  world.pose_puzzle()
  twist = scramble_of(world)[0]
  for _ in 0..5 - twist.notches / disk.quarter {
    expect world.puzzle is not none
    tap(edit world, twist.disk.middle())
    wait(edit world, 2)
  }

  settle(edit world)
  expect world.puzzles_solved == 1 and torn_cells(world, before) == 0
}

test "giving up puts the roads back, whatever was tried" {
  var world = World.new(1)
  world.puzzles_solved = 3
  before = copy world.colony.ground.scent
  world.pose_puzzle()
  for twist in scramble_of(world) { tap(edit world, twist.disk.middle()) }
  world.undo()
  world.give_up()
  expect world.colony.ground.scent == before and world.puzzles_solved == 3
}

test "in a puzzle only the dials turn, and only by quarters" {
  var world = World.new(1)
  world.pose_puzzle()
  world.press(hand_on(vec2(2, 2)))
  expect world.grip is none
  middle = scramble_of(world)[0].disk.middle()
  world.press(hand_on(middle + vec2(20, 0)))
  world.move(hand_on(middle + vec2(10, 17)))
  expect world.grip?.notches == disk.quarter
}

// The first roads last only until their heaps are gone, so by the end these are the ants' own.
test "after ten minutes and a few twists, the colony thrives on forks that point home" {
  set_time_limit(300s)
  var world = World.new(each(1, 2))
  for minute in 0..10 {
    if minute is 1 | 3 | 5 and world.signposts.all.first() is some(post) {
      tap(edit world, post.at)
      settle(edit world)
    }

    world.advance(60)
  }

  stored = world.colony.ground.crumbs.stored
  world.advance(30)
  expect world.colony.ground.crumbs.stored > stored + 400
  posts = world.signposts.all
  homeward = posts.count(post => post.homeward.dot(world.colony.nest - post.at) > 0)
  expect homeward >= 8 and homeward * 4 >= posts.size * 3
}

// ## Lost crumbs

fn after_a_half_turn() -> World {
  var world = World.new(1)
  world.point(west_fork)
  world.flick(2 * disk.quarter)
  settle(edit world)
  world
}

// The crumbs that a person can find: on the field, in the ants' jaws and in the tally.
fn crumbs_in_sight(world: World) -> Int {
  world.colony.ground.crumbs.lying.sum(count => Int(count))
    + world.colony.ants.count(walker => walker.mind.errand == :carrying)
    + world.colony.ground.crumbs.stored
}

test "for two minutes after a half turn, every crumb is lying, carried or stored at every tick" {
  set_time_limit(120s)
  var world = after_a_half_turn(), given_up = 0
  for _ in 0..120 * ticks_per_second {
    given_up += world.colony.ants.count(
      walker => walker.mind.errand == :carrying and walker.mind.has_given_up() and walker.pause == 0
    )
    world.tick()
    expect crumbs_in_sight(world) == world.colony.ground.crumbs.fallen
  }

  expect given_up >= 10
}

// ## Taps too many

test "four taps on the first puzzle leave its roads whole, and a later one is an ordinary turn" {
  var world = World.new(1)
  before = copy world.colony.ground.scent
  world.pose_puzzle()
  spot = scramble_of(world)[0].disk.middle()
  tenths_apart = each(3, 6)
  for _ in 0..4 {
    tap(edit world, spot)
    wait(edit world, tenths_apart)
  }

  wait(edit world, 30 - tenths_apart)
  expect world.puzzles_solved == 1 and torn_cells(world, before) == 0 and not world.can_undo()
  tap(edit world, spot)
  turning = rim(world) else panic("no rim")
  settle(edit world)
  expect turning.radius == world.radius and world.history.size == 1
  expect torn_cells(world, turning.turned(before, disk.quarter)) == 0
}

// Poses a puzzle of one dial, and taps that until the turn that will solve it is in the air.
fn nearly_solve(edit world: World) -> Vec2 {
  world.pose_puzzle()
  twist = scramble_of(world)[0]
  for _ in 0..4 - twist.notches / disk.quarter { tap(edit world, twist.disk.middle()) }
  twist.disk.middle()
}

// Returns at the frame in which the solving turn lands.
fn solve(edit world: World) -> Vec2 {
  spot = nearly_solve(edit world)
  while world.puzzle is not none { wait(edit world, 1) }
  spot
}

test "however a solving turn lands, nothing turns for two seconds at any pace, and then it does" {
  set_time_limit(120s)
  seed = each(0..18)
  pace = [F32(0), 1, 4][seed % 3]
  var world = World.new(seed), rng = random.new(seed)
  spot = nearly_solve(edit world)
  match seed / 3 {
    0 => while world.puzzle is not none { wait(edit world, 1, pace) }
    1 => tap(edit world, spot)
    2 => world.flick(disk.quarter)
    3 => world.undo()
    4 => world.give_up()
    else => world.sprinkle(spot)
  }

  expect world.puzzles_solved == 1
  _ = world.take_landed()
  for _ in 0..19 {
    wait(edit world, 1, pace)
    for _ in 0..4 {
      fiddle_at_once(edit world, spot, edit rng)
      expect rim(world) is none
    }
  }

  // A drag that begins in the wait turns nothing, even if it outlasts it.
  world.press(hand_on(spot))
  wait(edit world, 2, pace)
  world.move(hand_on(spot + vec2(30, 0)))
  world.release()
  expect world.grip is none and world.take_landed().is_empty() and not world.can_undo()
  tap(edit world, spot)
  expect world.grip?.notches == disk.quarter
}

test "a tap that's ignored isn't one of four quarter turns" {
  var world = World.new(1)
  before = copy world.colony.ground.scent
  spot = solve(edit world)
  tap(edit world, spot + vec2(2, 0))
  wait(edit world, 21)
  for taps in 1..=4 {
    tap(edit world, spot)
    settle(edit world)
    expect (torn_cells(world, before) == 0) == (taps == 4)
  }
}

test "feeding works just after a puzzle is solved" {
  var world = World.new(1)
  spot = solve(edit world)
  fallen = world.colony.ground.crumbs.fallen
  world.sprinkle(spot)
  expect world.colony.ground.crumbs.fallen >= fallen + 350
}

test "a puzzle that's posed as the last is solved, or just after, can be turned at once" {
  var world = World.new(1)
  _ = nearly_solve(edit world)
  if each(true, false) {
    while world.puzzle is not none { wait(edit world, 1) }
    wait(edit world, 5)
  }

  world.pose_puzzle()
  dial = scramble_of(world)[0].disk
  tap(edit world, dial.middle())
  expect world.puzzles_solved == 1 and world.grip?.disk == dial
  expect world.grip?.notches == disk.quarter
}

test "the ground can be turned at once after giving up" {
  var world = World.new(1)
  world.pose_puzzle()
  world.give_up()
  tap(edit world, west_fork)
  expect world.grip?.notches == disk.quarter
}

// ## Turning at one spot

fn first_colony(radius: Radius) -> World {
  var world = World.new(1)
  world.radius = radius
  world
}

fn torn_cells(world: World, before: field.Layer) -> Int {
  List
    .filled_by(before.size, cell => world.colony.ground.scent[cell] != before[cell])
    .count(is_torn => is_torn)
}

// The page draws the lifted disk's rim if there is one, and otherwise the target's.
fn rim(world: World) -> Disk? {
  if world.grip is some(held) { held.disk } else { world.target() }
}

// At each of these the disk's middle is far from the spot, for an edge's sake or a fork's.
test "four taps restore the scent and the crumbs when the disk isn't centered on them" {
  (radius, spot) =
    each((60, vec2(146, 46)), (40, vec2(218, 219)), (20, vec2(56, 143)), (20, vec2(308, 173)))

  var world = first_colony(radius)
  before = copy world.colony.ground
  for _ in 0..4 {
    tap(edit world, spot)
    settle(edit world)
  }

  expect torn_cells(world, before.scent) == 0
  expect world.colony.ground == before
}

test "a key's quarter turn is undone by the other key" {
  var world = first_colony(40)
  before = copy world.colony.ground.scent
  world.point(vec2(218, 219))
  for notches in [disk.quarter, -disk.quarter] {
    world.flick(notches)
    settle(edit world)
  }

  expect torn_cells(world, before) == 0
}

test "the rim stays in one place under a wandering hand" {
  var world = first_colony(60)
  before = copy world.colony.ground.scent
  world.point(vec2(236, 46))
  first = rim(world) else panic("no rim")
  for spot in [vec2(236, 46), vec2(237, 45), vec2(238, 46), vec2(236, 47)] {
    world.point(spot)
    expect rim(world) == first
    tap(edit world, spot)
    expect rim(world) == first
    settle(edit world)
    expect rim(world) == first
  }

  expect torn_cells(world, before) == 0
}

test "four quick taps near an edge restore the scent while the ants are running" {
  var world = first_colony(60)
  before = copy world.colony.ground.scent
  for _ in 0..4 {
    tap(edit world, vec2(146, 46))
    wait(edit world, 2, pace: 1)
  }

  settle(edit world)
  expect torn_cells(world, before) == 0
}

test "a tap somewhere else turns a disk of its own" {
  var world = first_colony(60)
  tap(edit world, vec2(146, 46))
  first = rim(world) else panic("no rim")
  settle(edit world)
  tap(edit world, vec2(250, 170))
  second = rim(world) else panic("no rim")
  expect second != first and (second.middle() - vec2(250, 170)).length() <= 12
}

// A fork draws this spot's disk to the west, and the top edge holds it down.
const off_center = vec2(146, 46)
const off_center_disk = Disk { column: 139, row: 60, radius: 60 }

fn after_a_tap_off_center() -> World {
  var world = first_colony(60)
  tap(edit world, off_center)
  expect rim(world) == off_center_disk
  settle(edit world)
  world
}

test "a spot is the same for three cells around, and a disk is still kept near its middle" {
  var world = after_a_tap_off_center()
  for place in [off_center + vec2(3, 0), off_center - vec2(0, 3), vec2(145, 66)] {
    world.point(place)
    expect world.target() == off_center_disk
  }

  world.point(off_center + vec2(3.1, 0))
  expect world.target() == Disk { column: 149, row: 60, radius: 60 }
}

test "another size picks its disk afresh" {
  var world = after_a_tap_off_center()
  world.radius = 40
  expect world.target() == Disk { column: 146, row: 46, radius: 40 }
}

test "a press that's canceled, or a turn that's turned back, doesn't count as the last turn" {
  var world = after_a_tap_off_center()
  world.press(hand_on(vec2(250, 170)))
  if each(true, false) {
    world.cancel()
  } else {
    world.release()
    world.undo()
  }

  settle(edit world)
  tap(edit world, off_center)
  expect rim(world) == off_center_disk
}

test "a drag keeps to the disk too, by the spot where it began" {
  var world = after_a_tap_off_center()
  world.press(hand_on(off_center + vec2(2, 0)))
  world.move(hand_on(off_center + vec2(40, 30)))
  world.release()
  expect rim(world) == off_center_disk
  tap(edit world, off_center + vec2(4, 0))
  expect rim(world) == off_center_disk and world.history.size == 2
}

test "a puzzle has only its dials, wherever the last turn was" {
  var world = after_a_tap_off_center()
  world.pose_puzzle()
  expect world.target() == world.puzzle?.dial_at(off_center)
}

test "four quarter turns that are made a notch at a time restore the scent too" {
  var world = World.new(1)
  before = copy world.colony.ground.scent
  world.point(west_fork)
  for _ in 0..disk.full_turn {
    world.flick(1)
    settle(edit world)
  }

  expect torn_cells(world, before) == 0
}

// A world with no ants, in which each cell's scent is its number, counting from `first`.
fn numbered_world(first: Cell) -> World {
  var numbered = Ground.new()
  numbered.scent = List.filled_by(field.cell_count, cell => u16.wrap(cell - first))
  World { colony: Colony.new(numbered, field.size / 2, 0, 1), rng: random.new(1) }
}

// Turns the disk at `spot` by a drag of any length, a key or a tap, and returns how far it went.
fn turn_somehow(edit world: World, spot: Vec2, edit rng: Rng) -> Int {
  world.point(spot)
  match rng.below(4) {
    0 => drag(edit world, spot, shading.direction(F32(rng.float()) * math.tau) * 30)
    1 => if rng.chance(0.5) { tap(edit world, spot) } else { world.flick(-disk.quarter) }
    else => world.flick(1)
  }

  (world.grip else panic("no disk is lifted")).notches
}

test "however many turns a disk is given in a row, it's as true as after a single one" {
  set_time_limit(120s)
  radius = each(10, 20, 33, 60)
  turning = Disk { column: 200, row: 120, radius }
  first = field.cell(0, turning.row - radius)
  var world = numbered_world(first), rng = random.new(radius), total = 0
  world.radius = radius
  for _ in 0..30 {
    total += turn_somehow(edit world, turning.middle(), edit rng)
    settle(edit world)
    widest: F32 = if total % disk.quarter == 0 { 0.01 } else { 2.2 }
    for cell in 0..field.cell_count {
      if not turning.holds(cell) { continue }
      source = field.middle(Int(world.colony.ground.scent[cell]) + first)
      expect (turning.carry(source, disk.angle_of(total)) - field.middle(cell)).length() < widest
    }
  }
}

// What a hand does between two turns. The ants only lay scent once the disk has landed.
type Gap = no_time | pause | leave_and_return | let_ants_run

fn pass(edit world: World, gap: Gap) {
  match gap {
    :no_time => {}
    :pause => settle(edit world)
    :leave_and_return => {
      world.point(none)
      settle(edit world)
    }
    :let_ants_run => wait(edit world, 8, pace: 1)
  }
}

// Makes four quarter turns the same way, by taps or keys, each within three cells of the last.
fn expect_full_circle(edit world: World, start: Vec2, edit rng: Rng) {
  before = copy world.colony.ground
  notches = if rng.below(3) == 0 { -disk.quarter } else { disk.quarter }
  var spot = start, has_run = false
  world.point(spot)
  shown = rim(world) else panic("no rim")
  for turns in 1..=4 {
    world.point(spot)
    expect rim(world) == shown
    if notches > 0 and rng.below(2) == 0 { tap(edit world, spot) } else { world.flick(notches) }
    expect world.grip?.disk == shown

    gap = if turns == 4 { Gap.pause } else { Gap.all[rng.below(Gap.all.size)] }
    crumbs = world.colony.ground.crumbs.lying_count()
    pass(edit world, gap)
    if gap == :let_ants_run {
      has_run = true
    } else {
      expect world.colony.ground.crumbs.lying_count() == crumbs
    }

    spot += shading.direction(F32(rng.float()) * math.tau) * (F32(rng.below(4)) * 0.999)
  }

  if not has_run {
    expect torn_cells(world, before.scent) == 0 and world.colony.ground == before
  }
}

// The seed draws the spots too, since generated numbers would crowd into the field's corners.
test "turns at any one spot keep to the disk that's shown, and four come full circle" (seed: u32) {
  set_time_limit(300s)
  var world = World.new(seed), rng = random.new(seed)
  for _ in 0..10 {
    world.radius = 10 + rng.below(51)
    spot = vec2(F32(rng.float()), F32(rng.float())) * (field.size + 20) - 10
    expect_full_circle(edit world, spot, edit rng)
  }
}

// Half way between two dials, the slightest move brings the pointer nearer to the other one.
test "turns at any one spot in a puzzle keep to the dial that's shown" (seed: u32) {
  set_time_limit(300s)
  var world = World.new(seed), rng = random.new(seed)
  world.puzzles_solved = puzzle.most_dials
  world.pose_puzzle()
  dials = scramble_of(world).map(twist => twist.disk)
  for other in dials[1..] {
    spot = dials[0].middle().mix(other.middle(), 0.5)
    if other.holds(field.cell_at(spot)) { expect_full_circle(edit world, spot, edit rng) }
  }
}

// The proof leaves out a play in which the ants get a tick, so this shows that real ones are in it.
test "paused turns and quick ones are among those that are proved to come full circle" {
  var world = World.new(1)
  before = copy world.colony.ground.scent
  (frame_count, pace) = each((10, F32(0)), (2, F32(1)), (2, F32(4)))
  frames = List.filled(frame_count, Frame { seconds: 0.1, pace, pointer: none, hand: none })
  turn = QuarterTurn { gesture: Gesture.all[each(0..3)], hand: hand_on(west_fork), frames }
  for _ in 0..4 { expect play(edit world, turn) }
  settle(edit world)
  expect world.history.size == 4 and world.colony.ground.scent == before
}

// ## Planning a round

const first_cake = Cake { column: 151, row: 202 }

test "while a round is planned, the ants stand still and the scent stays" {
  var world = World.for_round(1, [first_cake], 1)
  before = copy world.colony
  world.advance(60, pace: 4)
  expect world.colony.ants == before.ants and world.colony.ground == before.ground
  expect world.tick_part == 0
}

test "with no twists left a new disk can't be lifted, and a twist can be had back" {
  var world = World.for_round(1, [first_cake], 1)
  tap(edit world, west_fork)
  expect world.twists().size == 1
  tap(edit world, south_fork)
  world.flick(1)
  expect rim(world) is none
  if each(true, false) {
    for _ in 0..3 { tap(edit world, west_fork) }
  } else {
    world.undo()
  }

  expect world.twists().is_empty()
  tap(edit world, south_fork)
  expect world.grip is not none and world.twists().size == 1
}

test "turning back the last of four taps spends the twist again" {
  var world = World.for_round(1, [first_cake], 1)
  for _ in 0..4 { tap(edit world, west_fork) }
  world.undo()
  tap(edit world, south_fork)
  expect rim(world) is none and world.twists().map(twist => twist.notches) == [18]
}

test "a disk that would overlap a ring can't be lifted" {
  var world = World.for_round(1, [Cake { column: 300, row: 40 }, Cake { column: 30, row: 210 }], 3)
  (spot, is_clear) = each((vec2(30, 210), false), (vec2(58, 210), false), (vec2(59, 210), true))
  world.point(spot)
  expect (rim(world) is not none) == is_clear
  if each(true, false) { tap(edit world, spot) } else { world.flick(disk.quarter) }
  expect (world.grip is not none) == is_clear
}

// ## Any play at all

// Does one thing that a person might, somewhere near `middle` so that their disks overlap.
fn fiddle(edit world: World, middle: Vec2, pace: F32, edit rng: Rng) {
  if rng.chance(0.1) {
    wait(edit world, rng.below(8), pace)
  } else {
    fiddle_at_once(edit world, middle, edit rng)
  }
}

// The same, but no time passes.
fn fiddle_at_once(edit world: World, middle: Vec2, edit rng: Rng) {
  place = middle + vec2(F32(rng.float()), F32(rng.float())) * 70 - 35
  match rng.below(9) {
    0 => world.press(hand_on(place))
    1 => world.move(hand_on(place))
    2 => world.release()
    3 => world.cancel()
    4 => tap(edit world, place)
    5 => world.flick([1, disk.quarter, -disk.quarter][rng.below(3)])
    6 => world.undo()
    7 => world.radius = 10 + rng.below(51)
    else => {
      world.press(hand_on(place))
      world.move(hand_on(middle))
    }
  }
}

// Where the nest, each ant and each signpost is.
fn standing_places(world: World) -> List<Vec2> {
  ants = world.colony.ants.map(walker => walker.at)
  ants + world.signposts.all.map(post => post.at) + [world.colony.nest]
}

fn farthest_moved(world: World, before: [Vec2]) -> F32 {
  var farthest: F32 = 0
  for k, place in standing_places(world) { farthest = max(farthest, (place - before[k]).length()) }
  farthest
}

test "turning back brings back all that stood on a disk, even on its rim" {
  set_time_limit(120s)
  seed = each(1..=4)
  var world = World.new(seed), rng = random.new(seed)
  before = standing_places(world)
  for _ in 0..60 {
    world.radius = 10 + rng.below(51)
    on_rim = if rng.chance(0.5) { world.colony.nest } else { before[rng.below(before.size)] }
    world.point(on_rim + shading.direction(F32(rng.float()) * math.tau) * F32(world.radius))
    world.flick(1 + rng.below(disk.full_turn - 1))
    world.undo()
    settle(edit world)
    expect farthest_moved(world, before) < 0.01
  }
}

test "after any play in a pause, turning everything back restores the ground and all on it" {
  set_time_limit(120s)
  seed = each(1..=12)
  var world = World.new(seed), rng = random.new(seed)
  (before, places) = (copy world.colony.ground, standing_places(world))
  for _ in 0..60 { fiddle(edit world, vec2(160, 120), 0, edit rng) }
  world.release()
  settle(edit world)
  expect world.colony.ground != before
  while world.can_undo() { world.undo() }
  settle(edit world)
  expect world.colony.ground == before and farthest_moved(world, places) < 0.01
}

test "in any play of a puzzle only its dials turn, and giving up restores the scent" {
  set_time_limit(120s)
  seed = each(1..=12)
  var world = World.new(seed), rng = random.new(seed)
  before = copy world.colony.ground.scent
  world.puzzles_solved = 2 + seed % 4
  world.pose_puzzle()
  dials = scramble_of(world).map(twist => twist.disk)
  for _ in 0..60 {
    fiddle(edit world, dials[0].middle(), 1, edit rng)
    if world.grip is some(held) { expect dials.has(held.disk) }
  }

  expect world.puzzle is not none and world.colony.ground.scent != before
  world.give_up()
  expect world.colony.ground.scent == before and not world.can_undo()
}
