import ../testing/places { west_fork }
import ../testing/playing { hand_on, settle, tap, wait }

test "each puzzle is solved by turning its dials on, last first, while the ants keep walking" {
  var world = World.new(each(1..=2))
  for level in 1..=7 {
    before = copy world.colony.ground.scent
    world.pose_puzzle()
    scramble = scramble_of(world)
    expect scramble.size == min(level, 6) and world.colony.ground.scent != before
    for twist in reverse scramble {
      for _ in 0..4 - twist.notches / disk.quarter {
        world.advance(0.1)
        if world.puzzle is not none { tap(edit world, twist.disk.middle()) }
        settle(edit world)
      }
    }

    expect world.puzzle is none and world.puzzles_solved == level
    expect world.colony.ground.scent == before
  }
}

test "each of six dials holds at least 50 cells of road, in any new colony" {
  set_time_limit(120s)
  var world = World.new(each(1..=20))
  before = copy world.colony.ground.scent
  world.puzzles_solved = 5
  world.pose_puzzle()
  expect scramble_of(world).size == 6
  for twist in scramble_of(world) { expect puzzle.road_on(twist.disk, before) >= 50 }
}

test "giving up puts the roads back, whatever was tried" {
  var world = World.new(1)
  world.puzzles_solved = 3
  before = copy world.colony.ground.scent
  world.pose_puzzle()
  for twist in scramble_of(world) { tap(edit world, twist.disk.middle()) }
  world.undo()
  world.give_up()
  expect world.colony.ground.scent == before and world.puzzles_solved == 3
}

test "in a puzzle only the dials turn, and only by quarters" {
  var world = World.new(1)
  world.pose_puzzle()
  world.press(hand_on(vec2(2, 2)))
  expect world.grip is none
  middle = scramble_of(world)[0].disk.middle()
  world.press(hand_on(middle + vec2(20, 0)))
  world.move(hand_on(middle + vec2(10, 17)))
  expect world.grip?.notches == disk.quarter
}

test "in any play of a puzzle only its dials turn, and giving up restores the scent" {
  set_time_limit(120s)
  seed = each(1..=12)
  var world = World.new(seed), rng = random.new(seed)
  before = copy world.colony.ground.scent
  world.puzzles_solved = 2 + seed % 4
  world.pose_puzzle()
  dials = scramble_of(world).map(twist => twist.disk)
  for _ in 0..60 {
    fiddle(edit world, dials[0].middle(), 1, edit rng)
    if world.grip is some(held) { expect dials.has(held.disk) }
  }

  expect world.puzzle is not none and world.colony.ground.scent != before
  world.give_up()
  expect world.colony.ground.scent == before and not world.can_undo()
}

// ## Taps too many

test "a tap that comes as the solving turn is landing leaves the mended roads whole" {
  var world = World.new(1)
  before = copy world.colony.ground.scent
  world.pose_puzzle()
  twist = scramble_of(world)[0]
  for _ in 0..5 - twist.notches / disk.quarter {
    expect world.puzzle is not none
    tap(edit world, twist.disk.middle())
    wait(edit world, 2)
  }

  settle(edit world)
  expect world.puzzles_solved == 1 and torn_cells(world, before) == 0
}

test "four taps on the first puzzle leave its roads whole, and a later one is an ordinary turn" {
  var world = World.new(1)
  before = copy world.colony.ground.scent
  world.pose_puzzle()
  spot = scramble_of(world)[0].disk.middle()
  tenths_apart = each(3, 6)
  for _ in 0..4 {
    tap(edit world, spot)
    wait(edit world, tenths_apart)
  }

  wait(edit world, 30 - tenths_apart)
  expect world.puzzles_solved == 1 and torn_cells(world, before) == 0 and not world.can_undo()
  tap(edit world, spot)
  turning = rim(world) else panic("no rim")
  settle(edit world)
  expect turning.radius == world.radius and world.history.size == 1
  expect torn_cells(world, turning.turned(before, disk.quarter)) == 0
}

// Poses a puzzle of one dial, and taps that until the turn that will solve it is in the air.
fn nearly_solve(edit world: World) -> Vec2 {
  world.pose_puzzle()
  twist = scramble_of(world)[0]
  for _ in 0..4 - twist.notches / disk.quarter { tap(edit world, twist.disk.middle()) }
  twist.disk.middle()
}

// Returns at the frame in which the solving turn lands.
fn solve(edit world: World) -> Vec2 {
  spot = nearly_solve(edit world)
  while world.puzzle is not none { wait(edit world, 1) }
  spot
}

test "however a solving turn lands, nothing turns for two seconds at any pace, and then it does" {
  set_time_limit(120s)
  seed = each(0..18)
  pace = [F32(0), 1, 4][seed % 3]
  var world = World.new(seed), rng = random.new(seed)
  spot = nearly_solve(edit world)
  match seed / 3 {
    0 => while world.puzzle is not none { wait(edit world, 1, pace) }
    1 => tap(edit world, spot)
    2 => world.flick(disk.quarter)
    3 => world.undo()
    4 => world.give_up()
    else => world.sprinkle(spot)
  }

  expect world.puzzles_solved == 1
  _ = world.take_landed()
  for _ in 0..19 {
    wait(edit world, 1, pace)
    for _ in 0..4 {
      fiddle_at_once(edit world, spot, edit rng)
      expect rim(world) is none
    }
  }

  // A drag that begins in the wait turns nothing, even if it outlasts it.
  world.press(hand_on(spot))
  wait(edit world, 2, pace)
  world.move(hand_on(spot + vec2(30, 0)))
  world.release()
  expect world.grip is none and world.take_landed().is_empty() and not world.can_undo()
  tap(edit world, spot)
  expect world.grip?.notches == disk.quarter
}

test "a tap that's ignored isn't one of four quarter turns" {
  var world = World.new(1)
  before = copy world.colony.ground.scent
  spot = solve(edit world)
  tap(edit world, spot + vec2(2, 0))
  wait(edit world, 21)
  for taps in 1..=4 {
    tap(edit world, spot)
    settle(edit world)
    expect (torn_cells(world, before) == 0) == (taps == 4)
  }
}

test "feeding works just after a puzzle is solved" {
  var world = World.new(1)
  spot = solve(edit world)
  fallen = world.colony.ground.crumbs.fallen
  world.sprinkle(spot)
  expect world.colony.ground.crumbs.fallen >= fallen + 350
}

test "a puzzle that's posed as the last is solved, or just after, can be turned at once" {
  var world = World.new(1)
  _ = nearly_solve(edit world)
  if each(true, false) {
    while world.puzzle is not none { wait(edit world, 1) }
    wait(edit world, 5)
  }

  world.pose_puzzle()
  dial = scramble_of(world)[0].disk
  tap(edit world, dial.middle())
  expect world.puzzles_solved == 1 and world.grip?.disk == dial
  expect world.grip?.notches == disk.quarter
}

test "the ground can be turned at once after giving up" {
  var world = World.new(1)
  world.pose_puzzle()
  world.give_up()
  tap(edit world, west_fork)
  expect world.grip?.notches == disk.quarter
}
