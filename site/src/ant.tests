import shading { vec2 }
import ./crumbs
import ./testing/roads { lay_road }

const far_nest = Surroundings { nest: vec2(20, 20), is_scent_set: true }

fn walking(at: Vec2, heading: F32) -> Ant { Ant { at, was_at: at, heading, is_underground: false } }

// An odd angle leaves a road ragged, and most of all near the largest disk's rim.
// One that's laid between two turns is turned back with the disk, and so is moved twice.
test "an ant can follow a road to the rim of the largest disk, however that's been turned" {
  set_time_limit(300s)
  turning = Disk { column: 200, row: 120, radius: 60 }
  heading = F32(each(0..30)) * pi / 60
  from = each(0..disk.quarter)
  for notches in 1..disk.quarter {
    var ground = Ground.new(), rng = random.new(1)
    lay_road(edit ground.scent, turning.middle(), heading, 60)
    var walker = walking(turning.middle(), heading)
    ground.turn(turning, notches, from)
    walker.ride(turning, disk.angle_of(notches))
    road_end = turning.middle() + direction(walker.heading) * 56
    for _ in 0..56 {
      _ = walker.step(edit ground, far_nest, edit rng)
      expect walker.mood == :sure
    }

    expect (walker.at - road_end).length() < 3
  }
}

// An ant that has carried a crumb for so long that it's about to give up.
fn worn_out(at: Vec2, edit ground: Ground, edit rng: Rng) -> Ant {
  var walker = walking(at, 0)
  ground.crumbs.drop(0)
  _ = ground.crumbs.pick_up(0)
  walker.mind.take_crumb()
  while not walker.mind.has_given_up() { _ = walker.mind.think(Senses {}, edit rng) }
  walker
}

fn fill(edit ground: Ground, cell: field.Cell) {
  for _ in 0..crumbs.deepest { ground.crumbs.drop(cell) }
}

test "an ant that gives up leaves its crumb on its cell, or on the nearest one with room" {
  // The cells within `reach` are full. The ant's neighbors don't wrap around the field's edge.
  at = each(vec2(100.5, 100.5), vec2(0.5, 100.5), vec2(383.5, 239.5))
  (reach, distance) = each((F32(-1), F32(0)), (F32(0), F32(1)), (F32(2.9), F32(3)))
  var ground = Ground.new(), rng = random.new(1)
  var walker = worn_out(at, edit ground, edit rng)
  for cell in 0..field.cell_count {
    if (field.middle(cell) - at).length() <= reach { fill(edit ground, cell) }
  }

  _ = walker.step(edit ground, far_nest, edit rng)
  left = ground.crumbs.lying.find(1) else panic("no crumb was left")
  expect (field.middle(left) - at).length() == distance
  expect ground.crumbs.carried == 0 and walker.is_underground
}

test "on a field that's full, an ant that gives up holds its crumb until there's room" {
  var ground = Ground.new(), rng = random.new(1)
  var walker = worn_out(vec2(100.5, 100.5), edit ground, edit rng)
  for cell in 0..field.cell_count { fill(edit ground, cell) }
  _ = walker.step(edit ground, far_nest, edit rng)
  expect walker.mind.errand == :carrying and not walker.is_underground
  expect ground.crumbs.pick_up(7)
  _ = walker.step(edit ground, far_nest, edit rng)
  expect ground.crumbs.lying[7] == crumbs.deepest and walker.is_underground
}

test "an ant lays a road from a crumb at the foot of a heap, but none from a stray one" {
  var ground = Ground.new(), rng = random.new(1), walker = walking(vec2(100.5, 100.5), 0)
  lay_road(edit ground.scent, vec2(60, 100.5), 0, 41)
  before = copy ground.scent
  ground.crumbs.drop(field.cell(100, 100))
  is_by_heap = each(true, false)
  if is_by_heap { fill(edit ground, field.cell(104, 100)) }
  for _ in 0..30 {
    _ = walker.step(edit ground, Surroundings { ..far_nest, is_scent_set: false }, edit rng)
  }

  expect walker.mind.errand == :carrying and walker.at.x < 85
  expect (ground.scent != before) == is_by_heap
}
