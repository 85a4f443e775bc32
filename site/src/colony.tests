import shading { direction, vec2 }

const home = vec2(100.5, 120.5)
const junction = vec2(170.5, 120.5)
const around_junction = Disk { column: 170, row: 120, radius: 18 }

fn lay_road(edit ground: Ground, from: Vec2, heading: F32, length: Int) {
  for step in 0..length {
    scent.dab(edit ground.scent, from + direction(heading) * F32(step), 15)
  }
}

// One road runs east from the nest, and forks to two large heaps.
fn one_fork() -> Ground {
  var ground = Ground.new()
  lay_road(edit ground, home, 0, 70)
  for heading in [F32(-0.52), 0.52] {
    lay_road(edit ground, junction, heading, 60)
    for k in 0..1000 {
      spot = junction + direction(heading) * 62 + vec2(F32(k % 6) - 3, F32(k / 6 % 6) - 3)
      ground.crumbs.drop(field.cell_at(spot))
    }
  }

  ground
}

fn run(edit colony: Colony, seconds: Int) {
  for _ in 0..seconds * ticks_per_second { colony.tick() }
}

// How many crumbs come home in that time, and how many times a fork sends an ant back.
fn watch(edit colony: Colony, seconds: Int) -> (Int, Int) {
  (stored, turn_arounds) = (colony.ground.crumbs.stored, colony.turn_arounds)
  run(edit colony, seconds)
  (colony.ground.crumbs.stored - stored, colony.turn_arounds - turn_arounds)
}

fn busy_colony(seed: Int = 1) -> Colony {
  var colony = Colony.new(one_fork(), home, 80, seed)
  run(edit colony, 25)
  colony
}

test "on a sound road, ants bring crumbs home and none is sent back" {
  var colony = busy_colony()
  (stored, turn_arounds) = watch(edit colony, 20)
  expect stored > 80 and turn_arounds == 0
}

test "a backward fork turns ants around, and few crumbs get home" {
  var colony = busy_colony(each(1..=3))
  colony.turn(around_junction, each(10, 12, 14))
  (stored, turn_arounds) = watch(edit colony, 15)
  expect stored < 35 and turn_arounds > 20
}

test "the ants repair a road that's been cut or turned backward" {
  set_time_limit(180s)
  var repaired = 0
  for trial in 0..12 {
    var colony = busy_colony(trial)
    (usual, _) = watch(edit colony, 10)
    colony.turn(around_junction, 6 + trial % 4 * 2)
    run(edit colony, 90)
    (stored, turn_arounds) = watch(edit colony, 10)
    if stored > usual / 2 and turn_arounds < 5 { repaired += 1 }
  }

  // A repair is found by chance, so now and then one takes longer.
  expect repaired >= 10
}

// If an ant knew anything about home, moving the nest would change where it went.
test "ants walk the same way wherever the nest is, until they step on it" {
  var colony = busy_colony()
  colony.ants.retain(walker => walker.at.x > 150)
  var moved = copy colony
  moved.nest = vec2(300, 30)
  run(edit colony, 1)
  run(edit moved, 1)
  expect colony.ants.size > 20 and colony.ants == moved.ants
}

test "ants on a disk turn with it, and the others stay" {
  var colony = busy_colony()
  before = copy colony.ants
  colony.turn(around_junction, 2 * disk.quarter)
  expect before.count(walker => (walker.at - junction).length() < 17) > 5
  for k, walker in before {
    from_middle = (walker.at - junction).length()
    if from_middle < 17 {
      expect (colony.ants[k].at - (junction * 2 - walker.at)).length() < 0.01
    }

    if from_middle > 20 { expect colony.ants[k] == walker }
  }
}

test "no ant gets on or off a disk while it's lifted" {
  var colony = busy_colony()
  before = colony.ants.map(walker => around_junction.holds(field.cell_at(walker.at)))
  for _ in 0..200 { colony.tick(lifted: around_junction) }
  expect colony.ants.map(walker => around_junction.holds(field.cell_at(walker.at))) == before
}

type Notches = Int where -30 <= it <= 30
type Twists = List<(Disk, Notches)> where it.size <= 4

test "however the ground is twisted, ants stay on it and hold just the carried crumbs" (
  twists: Twists,
) {
  set_time_limit(120s)
  var colony = Colony.new(one_fork(), home, 20, 1)
  for (turning, notches) in twists {
    run(edit colony, 12)
    colony.turn(turning, notches)
    expect colony.ants.all(walker => field.has(walker.at))
  }

  run(edit colony, 10)
  expect colony.ants.count(walker => walker.mind.errand == :carrying)
    == colony.ground.crumbs.carried
}
