// The first colony has a fork here, whose stem leads east to the nest.
const west_fork = vec2(133, 117)

fn settle(edit world: World) {
  for _ in 0..10 { world.advance(0.1, pace: 0) }
}

fn tap(edit world: World, place: Vec2) {
  world.press(place)
  world.release()
}

test "four taps on a paused fork restore its scent exactly, however quick they are" {
  var world = World.new(1)
  before = copy world.colony.ground
  is_patient = each(true, false)
  for taps in 1..=4 {
    tap(edit world, west_fork + vec2(2, 3))
    if is_patient or taps == 4 {
      settle(edit world)
      expect (world.colony.ground.scent == before.scent) == (taps == 4)
    }
  }

  expect world.colony.ground == before
}

test "the scent holds still for as long as a disk is held" {
  var world = World.new(1)
  before = copy world.colony.ground.scent
  world.press(west_fork)
  for _ in 0..30 { world.advance(0.1) }
  expect world.colony.ground.scent == before
  world.cancel()
  for _ in 0..10 { world.advance(0.1) }
  expect world.colony.ground.scent != before
}

test "a drag points the fork's stem at the pointer" {
  var world = World.new(1)
  world.press(west_fork)
  world.point(west_fork + vec2(0, 40))
  world.release()
  settle(edit world)
  for _ in 0..30 { world.advance(0.1) }
  post = world.signposts.nearest(west_fork, 6) else panic("no fork")
  expect post.homeward.y > 0.9
}

test "overlapping twists by odd angles are undone exactly, last first" {
  var world = World.new(1)
  before = copy world.colony.ground
  for k, notches in [5, -9, 12] {
    world.point(west_fork + vec2(F32(k) * 14, 12))
    world.flick(notches)
  }

  for _ in 0..3 { world.undo() }
  settle(edit world)
  expect world.colony.ground == before and not world.can_undo()
}

test "ants find a heap that's sprinkled near their roads, and carry from it" {
  var world = World.new(1)
  spot = vec2(215, 178)
  world.sprinkle(spot)
  for _ in 0..300 { world.advance(0.1) }
  expect world.colony.ants.any(
    walker => walker.mind.errand == :carrying and (walker.at - spot).length() < 14
  )
}

test "a press that's canceled turns nothing" {
  var world = World.new(1)
  before = copy world.colony.ground
  world.press(west_fork)
  world.point(west_fork + vec2(0, 40))
  world.cancel()
  settle(edit world)
  expect world.grip is none and world.colony.ground == before
}
