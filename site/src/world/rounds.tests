import ../testing/places { south_fork, west_fork }
import ../testing/playing { tap }

const first_cake = Cake { column: 151, row: 202 }

test "while a round is planned, the ants stand still and the scent stays" {
  var world = World.for_round(1, [first_cake], 1)
  before = copy world.colony
  world.advance(60, pace: 4)
  expect world.colony.ants == before.ants and world.colony.ground == before.ground
  expect world.tick_part == 0
}

test "with no twists left a new disk can't be lifted, and a twist can be had back" {
  var world = World.for_round(1, [first_cake], 1)
  tap(edit world, west_fork)
  expect world.twists().size == 1
  tap(edit world, south_fork)
  world.flick(1)
  expect rim(world) is none
  if each(true, false) {
    for _ in 0..3 { tap(edit world, west_fork) }
  } else {
    world.undo()
  }

  expect world.twists().is_empty()
  tap(edit world, south_fork)
  expect world.grip is not none and world.twists().size == 1
}

test "turning back the last of four taps spends the twist again" {
  var world = World.for_round(1, [first_cake], 1)
  for _ in 0..4 { tap(edit world, west_fork) }
  world.undo()
  tap(edit world, south_fork)
  expect rim(world) is none and world.twists().map(twist => twist.notches) == [18]
}

test "a disk that would overlap a ring can't be lifted" {
  var world = World.for_round(1, [Cake { column: 300, row: 40 }, Cake { column: 30, row: 210 }], 3)
  (spot, is_clear) = each((vec2(30, 210), false), (vec2(58, 210), false), (vec2(59, 210), true))
  world.point(spot)
  expect (rim(world) is not none) == is_clear
  if each(true, false) { tap(edit world, spot) } else { world.flick(disk.quarter) }
  expect (world.grip is not none) == is_clear
}
