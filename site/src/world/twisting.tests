import math
import ../ground { Ground }
import ../testing/places { west_fork }
import ../testing/playing { drag, hand_on, settle, tap, wait }

test "four taps on a paused fork restore its scent exactly, however quick they are" {
  var world = World.new(1)
  before = copy world.colony.ground
  is_patient = each(true, false)
  for taps in 1..=4 {
    tap(edit world, west_fork + vec2(2, 3))
    if is_patient or taps == 4 {
      settle(edit world)
      expect (world.colony.ground.scent == before.scent) == (taps == 4)
    }
  }

  expect world.colony.ground == before
}

test "four quick taps restore the scent while the ants are running, even if the hand wanders" {
  var world = World.new(1)
  before = copy world.colony.ground.scent
  spot = each(west_fork, vec2(160, 119))
  for taps in 0..4 {
    tap(edit world, spot + vec2(F32(taps), -F32(taps)))
    wait(edit world, 2, pace: 1)
  }

  settle(edit world)
  expect world.colony.ground.scent == before
}

test "the scent holds still for as long as a disk is held" {
  var world = World.new(1)
  before = copy world.colony.ground.scent
  world.press(hand_on(west_fork))
  wait(edit world, 30, pace: 1)
  expect world.colony.ground.scent == before
  world.cancel()
  wait(edit world, 10, pace: 1)
  expect world.colony.ground.scent != before
}

test "a drag points the fork's stem at the pointer" {
  var world = World.new(1)
  drag(edit world, west_fork, vec2(0, 40))
  settle(edit world)
  wait(edit world, 30, pace: 1)
  post = world.signposts.nearest(west_fork, 6) else panic("no fork")
  expect post.homeward.y > 0.9
}

test "overlapping twists by odd angles are undone exactly, last first" {
  var world = World.new(1)
  before = copy world.colony.ground
  for k, notches in [5, -9, 12] {
    world.point(west_fork + vec2(F32(k) * 14, 12))
    world.flick(notches)
  }

  for _ in 0..3 { world.undo() }
  settle(edit world)
  expect world.colony.ground == before and not world.can_undo()
}

test "a press that's canceled turns nothing" {
  var world = World.new(1)
  before = copy world.colony.ground
  world.press(hand_on(west_fork))
  world.move(hand_on(west_fork + vec2(0, 40)))
  world.cancel()
  settle(edit world)
  expect world.grip is none and world.colony.ground == before
}

// ## Turning back

test "a nest that's on a disk's very rim comes back when the disk is turned back" {
  var world = first_colony(40)
  nest = world.colony.nest
  world.point(vec2(163.5, 92.3))
  world.flick(13)
  settle(edit world)
  expect (world.colony.nest - nest).length() > 70
  world.undo()
  settle(edit world)
  expect (world.colony.nest - nest).length() < 0.01
}

// Where the nest, each ant and each signpost is.
fn standing_places(world: World) -> List<Vec2> {
  ants = world.colony.ants.map(walker => walker.at)
  ants + world.signposts.all.map(post => post.at) + [world.colony.nest]
}

fn farthest_moved(world: World, before: [Vec2]) -> F32 {
  var farthest: F32 = 0
  for k, place in standing_places(world) { farthest = max(farthest, (place - before[k]).length()) }
  farthest
}

test "turning back brings back all that stood on a disk, even on its rim" {
  set_time_limit(120s)
  seed = each(1..=4)
  var world = World.new(seed), rng = random.new(seed)
  before = standing_places(world)
  for _ in 0..60 {
    world.radius = 10 + rng.below(51)
    on_rim = if rng.chance(0.5) { world.colony.nest } else { before[rng.below(before.size)] }
    world.point(on_rim + shading.direction(F32(rng.float()) * math.tau) * F32(world.radius))
    world.flick(1 + rng.below(disk.full_turn - 1))
    world.undo()
    settle(edit world)
    expect farthest_moved(world, before) < 0.01
  }
}

test "after any play in a pause, turning everything back restores the ground and all on it" {
  set_time_limit(120s)
  seed = each(1..=12)
  var world = World.new(seed), rng = random.new(seed)
  (before, places) = (copy world.colony.ground, standing_places(world))
  for _ in 0..60 { fiddle(edit world, vec2(160, 120), 0, edit rng) }
  world.release()
  settle(edit world)
  expect world.colony.ground != before
  while world.can_undo() { world.undo() }
  settle(edit world)
  expect world.colony.ground == before and farthest_moved(world, places) < 0.01
}

// ## Turning at one spot

// At each of these the disk's middle is far from the spot, for an edge's sake or a fork's.
test "four taps restore the scent and the crumbs when the disk isn't centered on them" {
  (radius, spot) =
    each((60, vec2(146, 46)), (40, vec2(218, 219)), (20, vec2(56, 143)), (20, vec2(308, 173)))

  var world = first_colony(radius)
  before = copy world.colony.ground
  for _ in 0..4 {
    tap(edit world, spot)
    settle(edit world)
  }

  expect torn_cells(world, before.scent) == 0
  expect world.colony.ground == before
}

test "a key's quarter turn is undone by the other key" {
  var world = first_colony(40)
  before = copy world.colony.ground.scent
  world.point(vec2(218, 219))
  for notches in [disk.quarter, -disk.quarter] {
    world.flick(notches)
    settle(edit world)
  }

  expect torn_cells(world, before) == 0
}

test "the rim stays in one place under a wandering hand" {
  var world = first_colony(60)
  before = copy world.colony.ground.scent
  world.point(vec2(236, 46))
  first = rim(world) else panic("no rim")
  for spot in [vec2(236, 46), vec2(237, 45), vec2(238, 46), vec2(236, 47)] {
    world.point(spot)
    expect rim(world) == first
    tap(edit world, spot)
    expect rim(world) == first
    settle(edit world)
    expect rim(world) == first
  }

  expect torn_cells(world, before) == 0
}

test "four quick taps near an edge restore the scent while the ants are running" {
  var world = first_colony(60)
  before = copy world.colony.ground.scent
  for _ in 0..4 {
    tap(edit world, vec2(146, 46))
    wait(edit world, 2, pace: 1)
  }

  settle(edit world)
  expect torn_cells(world, before) == 0
}

test "a tap somewhere else turns a disk of its own" {
  var world = first_colony(60)
  tap(edit world, vec2(146, 46))
  first = rim(world) else panic("no rim")
  settle(edit world)
  tap(edit world, vec2(250, 170))
  second = rim(world) else panic("no rim")
  expect second != first and (second.middle() - vec2(250, 170)).length() <= 12
}

// A fork draws this spot's disk to the west, and the top edge holds it down.
const off_center = vec2(146, 46)
const off_center_disk = Disk { column: 139, row: 60, radius: 60 }

fn after_a_tap_off_center() -> World {
  var world = first_colony(60)
  tap(edit world, off_center)
  expect rim(world) == off_center_disk
  settle(edit world)
  world
}

test "a spot is the same for three cells around, and a disk is still kept near its middle" {
  var world = after_a_tap_off_center()
  for place in [off_center + vec2(3, 0), off_center - vec2(0, 3), vec2(145, 66)] {
    world.point(place)
    expect world.target() == off_center_disk
  }

  world.point(off_center + vec2(3.1, 0))
  expect world.target() == Disk { column: 149, row: 60, radius: 60 }
}

test "another size picks its disk afresh" {
  var world = after_a_tap_off_center()
  world.radius = 40
  expect world.target() == Disk { column: 146, row: 46, radius: 40 }
}

test "a press that's canceled, or a turn that's turned back, doesn't count as the last turn" {
  var world = after_a_tap_off_center()
  world.press(hand_on(vec2(250, 170)))
  if each(true, false) {
    world.cancel()
  } else {
    world.release()
    world.undo()
  }

  settle(edit world)
  tap(edit world, off_center)
  expect rim(world) == off_center_disk
}

test "a drag keeps to the disk too, by the spot where it began" {
  var world = after_a_tap_off_center()
  world.press(hand_on(off_center + vec2(2, 0)))
  world.move(hand_on(off_center + vec2(40, 30)))
  world.release()
  expect rim(world) == off_center_disk
  tap(edit world, off_center + vec2(4, 0))
  expect rim(world) == off_center_disk and world.history.size == 2
}

test "a puzzle has only its dials, wherever the last turn was" {
  var world = after_a_tap_off_center()
  world.pose_puzzle()
  expect world.target() == world.puzzle?.dial_at(off_center)
}

test "four quarter turns that are made a notch at a time restore the scent too" {
  var world = World.new(1)
  before = copy world.colony.ground.scent
  world.point(west_fork)
  for _ in 0..disk.full_turn {
    world.flick(1)
    settle(edit world)
  }

  expect torn_cells(world, before) == 0
}

// A world with no ants, in which each cell's scent is its number, counting from `first`.
fn numbered_world(first: Cell) -> World {
  var numbered = Ground.new()
  numbered.scent = List.filled_by(field.cell_count, cell => u16.wrap(cell - first))
  World { colony: Colony.new(numbered, field.size / 2, 0, 1), rng: random.new(1) }
}

// Turns the disk at `spot` by a drag of any length, a key or a tap, and returns how far it went.
fn turn_somehow(edit world: World, spot: Vec2, edit rng: Rng) -> Int {
  world.point(spot)
  match rng.below(4) {
    0 => drag(edit world, spot, shading.direction(F32(rng.float()) * math.tau) * 30)
    1 => if rng.chance(0.5) { tap(edit world, spot) } else { world.flick(-disk.quarter) }
    else => world.flick(1)
  }

  (world.grip else panic("no disk is lifted")).notches
}

test "however many turns a disk is given in a row, it's as true as after a single one" {
  set_time_limit(120s)
  radius = each(10, 20, 33, 60)
  turning = Disk { column: 200, row: 120, radius }
  first = field.cell(0, turning.row - radius)
  var world = numbered_world(first), rng = random.new(radius), total = 0
  world.radius = radius
  for _ in 0..30 {
    total += turn_somehow(edit world, turning.middle(), edit rng)
    settle(edit world)
    widest: F32 = if total % disk.quarter == 0 { 0.01 } else { 2.2 }
    for cell in 0..field.cell_count {
      if not turning.holds(cell) { continue }
      source = field.middle(Int(world.colony.ground.scent[cell]) + first)
      expect (turning.carry(source, disk.angle_of(total)) - field.middle(cell)).length() < widest
    }
  }
}

// What a hand does between two turns. The ants only lay scent once the disk has landed.
type Gap = no_time | pause | leave_and_return | let_ants_run

fn pass(edit world: World, gap: Gap) {
  match gap {
    :no_time => {}
    :pause => settle(edit world)
    :leave_and_return => {
      world.point(none)
      settle(edit world)
    }
    :let_ants_run => wait(edit world, 8, pace: 1)
  }
}

// Makes four quarter turns the same way, by taps or keys, each within three cells of the last.
fn expect_full_circle(edit world: World, start: Vec2, edit rng: Rng) {
  before = copy world.colony.ground
  notches = if rng.below(3) == 0 { -disk.quarter } else { disk.quarter }
  var spot = start, has_run = false
  world.point(spot)
  shown = rim(world) else panic("no rim")
  for turns in 1..=4 {
    world.point(spot)
    expect rim(world) == shown
    if notches > 0 and rng.below(2) == 0 { tap(edit world, spot) } else { world.flick(notches) }
    expect world.grip?.disk == shown

    gap = if turns == 4 { Gap.pause } else { Gap.all[rng.below(Gap.all.size)] }
    crumbs = world.colony.ground.crumbs.lying_count()
    pass(edit world, gap)
    if gap == :let_ants_run {
      has_run = true
    } else {
      expect world.colony.ground.crumbs.lying_count() == crumbs
    }

    spot += shading.direction(F32(rng.float()) * math.tau) * (F32(rng.below(4)) * 0.999)
  }

  if not has_run {
    expect torn_cells(world, before.scent) == 0 and world.colony.ground == before
  }
}

// The seed draws the spots too, since generated numbers would crowd into the field's corners.
test "turns at any one spot keep to the disk that's shown, and four come full circle" (seed: u32) {
  set_time_limit(300s)
  var world = World.new(seed), rng = random.new(seed)
  for _ in 0..10 {
    world.radius = 10 + rng.below(51)
    spot = vec2(F32(rng.float()), F32(rng.float())) * (field.size + 20) - 10
    expect_full_circle(edit world, spot, edit rng)
  }
}

// Half way between two dials, the slightest move brings the pointer nearer to the other one.
test "turns at any one spot in a puzzle keep to the dial that's shown" (seed: u32) {
  set_time_limit(300s)
  var world = World.new(seed), rng = random.new(seed)
  world.puzzles_solved = puzzle.most_dials
  world.pose_puzzle()
  dials = scramble_of(world).map(twist => twist.disk)
  for other in dials[1..] {
    spot = dials[0].middle().mix(other.middle(), 0.5)
    if other.holds(field.cell_at(spot)) { expect_full_circle(edit world, spot, edit rng) }
  }
}

// The proof leaves out a play in which the ants get a tick, so this shows that real ones are in it.
test "paused turns and quick ones are among those that are proved to come full circle" {
  var world = World.new(1)
  before = copy world.colony.ground.scent
  (frame_count, pace) = each((10, F32(0)), (2, F32(1)), (2, F32(4)))
  frames = List.filled(frame_count, Frame { seconds: 0.1, pace, pointer: none, hand: none })
  turn = QuarterTurn { gesture: Gesture.all[each(0..3)], hand: hand_on(west_fork), frames }
  for _ in 0..4 { expect play(edit world, turn) }
  settle(edit world)
  expect world.history.size == 4 and world.colony.ground.scent == before
}
