import ./testing/places { west_fork }
import ./testing/playing { hand_on, settle, tap, wait }

// ## Helpers that the tests in world/ share

fn first_colony(radius: Radius) -> World {
  var world = World.new(1)
  world.radius = radius
  world
}

fn scramble_of(world: World) -> List<Twist> { (world.puzzle else panic("no puzzle")).scramble }

fn torn_cells(world: World, before: field.Layer) -> Int {
  List
    .filled_by(before.size, cell => world.colony.ground.scent[cell] != before[cell])
    .count(is_torn => is_torn)
}

// The page draws the lifted disk's rim if there is one, and otherwise the target's.
fn rim(world: World) -> Disk? {
  if world.grip is some(held) { held.disk } else { world.target() }
}

// Does one thing that a person might, somewhere near `middle` so that their disks overlap.
fn fiddle(edit world: World, middle: Vec2, pace: F32, edit rng: Rng) {
  if rng.chance(0.1) {
    wait(edit world, rng.below(8), pace)
  } else {
    fiddle_at_once(edit world, middle, edit rng)
  }
}

// The same, but no time passes.
fn fiddle_at_once(edit world: World, middle: Vec2, edit rng: Rng) {
  place = middle + vec2(F32(rng.float()), F32(rng.float())) * 70 - 35
  match rng.below(9) {
    0 => world.press(hand_on(place))
    1 => world.move(hand_on(place))
    2 => world.release()
    3 => world.cancel()
    4 => tap(edit world, place)
    5 => world.flick([1, disk.quarter, -disk.quarter][rng.below(3)])
    6 => world.undo()
    7 => world.radius = 10 + rng.below(51)
    else => {
      world.press(hand_on(place))
      world.move(hand_on(middle))
    }
  }
}

// ## Time and feeding

test "ants find a heap that's sprinkled near their roads, and carry from it" {
  var world = World.new(1)
  spot = vec2(215, 178)
  world.sprinkle(spot)
  wait(edit world, 300, pace: 1)
  expect world.colony.ants.any(
    walker => walker.mind.errand == :carrying and (walker.at - spot).length() < 14
  )
}

// The first roads last only until their heaps are gone, so by the end these are the ants' own.
test "after ten minutes and a few twists, the colony thrives on forks that point home" {
  set_time_limit(300s)
  var world = World.new(each(1, 2))
  for minute in 0..10 {
    if minute is 1 | 3 | 5 and world.signposts.all.first() is some(post) {
      tap(edit world, post.at)
      settle(edit world)
    }

    world.advance(60)
  }

  stored = world.colony.ground.crumbs.stored
  world.advance(30)
  expect world.colony.ground.crumbs.stored > stored + 400
  posts = world.signposts.all
  homeward = posts.count(post => post.homeward.dot(world.colony.nest - post.at) > 0)
  expect homeward >= 8 and homeward * 4 >= posts.size * 3
}

// ## Lost crumbs

fn after_a_half_turn() -> World {
  var world = World.new(1)
  world.point(west_fork)
  world.flick(2 * disk.quarter)
  settle(edit world)
  world
}

// The crumbs that a person can find: on the field, in the ants' jaws and in the tally.
fn crumbs_in_sight(world: World) -> Int {
  world.colony.ground.crumbs.lying.sum(count => Int(count))
    + world.colony.ants.count(walker => walker.mind.errand == :carrying)
    + world.colony.ground.crumbs.stored
}

test "for two minutes after a half turn, every crumb is lying, carried or stored at every tick" {
  set_time_limit(120s)
  var world = after_a_half_turn(), given_up = 0
  for _ in 0..120 * ticks_per_second {
    given_up += world.colony.ants.count(
      walker => walker.mind.errand == :carrying and walker.mind.has_given_up() and walker.pause == 0
    )
    world.tick()
    expect crumbs_in_sight(world) == world.colony.ground.crumbs.fallen
  }

  expect given_up >= 10
}
