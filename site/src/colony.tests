import shading { direction, vec2 }
import ./founding
import ./mind
import ./testing/roads { lay_road }

const home = vec2(100.5, 120.5)
const junction = vec2(170.5, 120.5)
const around_junction = Disk { column: 170, row: 120, radius: 18 }

// One road runs east from the nest, and forks to two large heaps.
fn one_fork() -> Ground {
  var ground = Ground.new()
  lay_road(edit ground.scent, home, 0, 70)
  for heading in [F32(-0.52), 0.52] {
    lay_road(edit ground.scent, junction, heading, 60)
    for k in 0..1000 {
      spot = junction + direction(heading) * 62 + vec2(F32(k % 6) - 3, F32(k / 6 % 6) - 3)
      ground.crumbs.drop(field.cell_at(spot))
    }
  }

  ground
}

fn run(edit colony: Colony, seconds: Int) {
  for _ in 0..seconds * ticks_per_second { colony.tick() }
}

// How many crumbs come home in that time, and how many times a fork sends an ant back.
fn watch(edit colony: Colony, seconds: Int) -> (Int, Int) {
  (stored, turn_arounds) = (colony.ground.crumbs.stored, colony.turn_arounds)
  run(edit colony, seconds)
  (colony.ground.crumbs.stored - stored, colony.turn_arounds - turn_arounds)
}

fn busy_colony(seed: Int = 1) -> Colony {
  var colony = Colony.new(one_fork(), home, 80, seed)
  run(edit colony, 25)
  colony
}

test "on a sound road, ants bring crumbs home and none is sent back" {
  var colony = busy_colony()
  (stored, turn_arounds) = watch(edit colony, 20)
  expect stored > 80 and turn_arounds == 0
}

test "a backward fork turns ants around, and few crumbs get home" {
  var colony = busy_colony(each(1..=3))
  colony.turn(around_junction, each(10, 12, 14))
  (stored, turn_arounds) = watch(edit colony, 15)
  expect stored < 35 and turn_arounds > 20
}

test "the ants repair a road that's been cut or turned backward" {
  set_time_limit(180s)
  var repaired = 0
  for trial in 0..12 {
    var colony = busy_colony(trial)
    (usual, _) = watch(edit colony, 10)
    colony.turn(around_junction, 6 + trial % 4 * 2)
    run(edit colony, 90)
    (stored, turn_arounds) = watch(edit colony, 10)
    if stored > usual / 2 and turn_arounds < 5 { repaired += 1 }
  }

  // A repair is found by chance, so now and then one takes longer.
  expect repaired >= 10
}

test "a stray crumb beside a road is found and carried home" {
  var ground = one_fork()
  stray = field.cell_at(home + vec2(40, each(F32(0), 5)))
  ground.crumbs.drop(stray)
  var colony = Colony.new(ground, home, 1, 1)
  while colony.ground.crumbs.stored == 0 and colony.ticks < 20 * ticks_per_second { colony.tick() }
  expect colony.ground.crumbs.stored == 1 and colony.ground.crumbs.lying[stray] == 0
  expect colony.ground.crumbs.lying_count() == colony.ground.crumbs.fallen - 1
}

// If an ant knew anything about home, moving the nest would change where it went.
test "ants walk the same way wherever the nest is, until they step on it" {
  var colony = busy_colony()
  colony.ants.retain(walker => walker.at.x > 150)
  var moved = copy colony
  moved.nest = vec2(300, 30)
  run(edit colony, 1)
  run(edit moved, 1)
  expect colony.ants.size > 20 and colony.ants == moved.ants
}

test "ants on a disk turn with it, and the others stay" {
  var colony = busy_colony()
  before = copy colony.ants
  colony.turn(around_junction, 2 * disk.quarter)
  expect before.count(walker => (walker.at - junction).length() < 17) > 5
  for k, walker in before {
    from_middle = (walker.at - junction).length()
    if from_middle < 17 {
      expect (colony.ants[k].at - (junction * 2 - walker.at)).length() < 0.01
    }

    if from_middle > 20 { expect colony.ants[k] == walker }
  }
}

test "no ant gets on or off a disk while it's lifted" {
  var colony = busy_colony()
  before = colony.ants.map(walker => around_junction.holds(field.cell_at(walker.at)))
  for _ in 0..200 { colony.tick(lifted: around_junction) }
  expect colony.ants.map(walker => around_junction.holds(field.cell_at(walker.at))) == before
}

type Notches = Int where -30 <= it <= 30
type Twists = List<(Disk, Notches)> where it.size <= 4

test "however the ground is twisted, ants stay on it and hold just the carried crumbs" (
  twists: Twists,
) {
  set_time_limit(120s)
  var colony = Colony.new(one_fork(), home, 20, 1)
  for (turning, notches) in twists {
    run(edit colony, 12)
    colony.turn(turning, notches)
    expect colony.ants.all(walker => field.has(walker.at))
  }

  run(edit colony, 10)
  expect colony.ants.count(walker => walker.mind.errand == :carrying)
    == colony.ground.crumbs.carried
}

// ## No compass, and no map

// A whole colony with a turned disk and a new heap, so that its ants are doing all that ants do.
fn troubled_colony(seed: Int) -> Colony {
  var colony = founding.found_colony(seed)
  colony.turn(Disk { column: 135, row: 118, radius: 25 }, 11)
  colony.sprinkle(vec2(192, 178))
  run(edit colony, 6)
  colony
}

test "in a whole colony, only the ants on the mound are moved by where the nest is" {
  set_time_limit(120s)
  var colony = troubled_colony(each(1..=4))
  for _ in 0..20 {
    run(edit colony, 1)

    // These can neither reach the mound nor give up in ten steps.
    var stayed = copy colony
    stayed.ants.retain(
      walker => (walker.at - colony.nest).length() > 24 and walker.mind.vigor() == 1
    )
    var moved = Colony { ..stayed, nest: vec2(-100, 400) }
    for _ in 0..10 {
      stayed.tick()
      moved.tick()
    }

    expect stayed.ants.size > 200 and stayed.ants == moved.ants and stayed.ground == moved.ground
  }
}

// Turns a scene about the field's middle by some quarters, and then shifts it by whole cells.
data Motion { quarters: Int, shift: Vec2 }

fn Motion.place(self, was: Vec2) -> Vec2 {
  var offset = was - field.size / 2
  for _ in 0..@quarters { offset = vec2(-offset.y, offset.x) }
  field.size / 2 + offset + @shift
}

fn Motion.heading(self, was: F32) -> F32 { was + disk.angle_of(@quarters * disk.quarter) }

// The field isn't square, so a scene is only its middle, which stays on it however it's turned.
fn is_in_scene(place: Vec2) -> Bool { (place - field.size / 2).length() < 105 }

// The scene's ground and nest, with no ants yet. This doesn't rely on how a Disk turns.
fn Motion.stage(self, colony: Colony) -> Colony {
  var ground = Ground.new()
  for cell in 0..field.cell_count {
    if not is_in_scene(field.middle(cell)) { continue }
    to = field.cell_at(@place(field.middle(cell)))
    ground.scent[to] = colony.ground.scent[cell]
    for _ in 0..colony.ground.crumbs.lying[cell] { ground.crumbs.drop(to) }
  }

  Colony.new(ground, @place(colony.nest), 0, 1)
}

fn after_a_tick(stage: Colony, walker: Ant, seed: Int) -> Ant {
  var alone = Colony { ..stage, ants: [walker], rng: random.new(seed) }

  // A loaded ant's crumb has to be in the account.
  if walker.mind.errand == :carrying {
    alone.ground.crumbs.drop(0)
    _ = alone.ground.crumbs.pick_up(0)
  }

  alone.tick()
  alone.ants[0]
}

// Rounding would make two walks drift apart, so the twin starts each step from the ant's own spot.
test "when a whole scene is turned and shifted, each ant's walk is turned and shifted with it" {
  set_time_limit(300s)
  quarters = each(0..4)
  (colony, motion) = (troubled_colony(1 + quarters), Motion { quarters, shift: vec2(-70, 9) })
  (stage, moved) = (Motion { quarters: 0, shift: Vec2.zero() }.stage(colony), motion.stage(colony))
  var steps = 0, moods = Set<mind.Mood>()
  for start in colony.ants {
    if start.is_underground { continue }
    var walker = copy start
    for _ in 0..20 {
      if walker.is_underground or not is_in_scene(walker.at) { break }
      steps += 1
      twin = Ant { ..walker, at: motion.place(walker.at), heading: motion.heading(walker.heading) }
      stepped = after_a_tick(moved, twin, steps)
      walker = after_a_tick(stage, walker, steps)
      moods.add(walker.mood)
      expect (stepped.at - motion.place(walker.at)).length() < 0.002
      expect stepped.mind == walker.mind
    }
  }

  expect steps > 5000 and moods.size == mind.Mood.all.size
}

// ## Bites

// These rings overlap on the southern heap.
const southern_cakes: List<Cake> = [Cake { column: 224, row: 151 }, Cake { column: 221, row: 150 }]

fn southern_crumbs(colony: Colony) -> Int {
  colony.ground.crumbs.lying[field.cell(0, 140)..].sum(count => Int(count))
}

test "each crumb that leaves a cake is one bite, even in two rings, and other heaps don't count" {
  var colony = busy_colony()
  colony.mark_cakes(southern_cakes[..each(1, 2)])
  (in_cake, in_all) = (southern_crumbs(colony), colony.ground.crumbs.lying_count())
  run(edit colony, 10)
  expect colony.bites == in_cake - southern_crumbs(colony)
  expect 0 < colony.bites < in_all - colony.ground.crumbs.lying_count()
}

test "to an ant a cake is an ordinary heap" {
  var plain = busy_colony(), marked = busy_colony()
  marked.mark_cakes(southern_cakes)
  run(edit plain, 10)
  run(edit marked, 10)
  expect marked.ants == plain.ants and marked.ground == plain.ground and plain.bites == 0
}
