// Heaps of crumbs fall from somewhere above, so that the colony always has new roads to build.
import math { tau }
import random { Rng }
import shading { Vec2, direction, vec2 }
import ./crumbs { heap_depth }
import ./field { Layer }
import ./ground { Ground }
import ./scent

// No heap is wider than this.
const heap_width: F32 = 12

// A heap falls whenever there are fewer than this many, either in all or close to the nest. The
// close ones are what a colony starts again from, if all of its roads have been cut.
const heaps_wanted = 22
const close_heaps_wanted = 2
const close: F32 = 85

pub fn drop_heap(edit ground: Ground, middle: Vec2, crumb_count: Int, edit rng: Rng) {
  claim ground.scent == old ground.scent and ground.mistakes == old ground.mistakes

  radius = min(F32(crumb_count).sqrt() / 6.5, heap_width / 2)
  for _ in 0..crumb_count {
    (around, out) = rng.float32_pair()
    spot = middle + direction(around * tau) * (radius * out.pow(0.6))
    ground.crumbs.drop(field.cell_at(spot))
  }
}

pub fn heap_size(edit rng: Rng) -> Int { rng.between(350, 1200) }

// Drops a heap, if one is wanted and a good place turns up.
pub fn top_up(edit ground: Ground, nest: Vec2, edit rng: Rng) {
  heaps = heaps_in(ground.crumbs.lying)
  must_be_close = heaps.count(heap => (heap - nest).length() < close) < close_heaps_wanted
  if heaps.size >= heaps_wanted and not must_be_close { return }

  roads = road_points(ground.scent)
  for _ in 0..60 {
    (across, down) = rng.float32_pair()
    place = vec2(across * F32(field.width), down * F32(field.height))
    if must_be_close and (place - nest).length() > close { continue }
    if is_clear(place, nest, heaps, roads) and can_be_reached(place, nest, roads) {
      drop_heap(edit ground, place, heap_size(edit rng), edit rng)
      return
    }
  }
}

fn is_clear(place: Vec2, nest: Vec2, heaps: [Vec2], roads: [Vec2]) -> Bool {
  field.has(place, margin: 14)
    and (place - nest).length() > 52
    and heaps.all(heap => (heap - place).length() > 22)
    and roads.all(road => (road - place).length() > 22)
}

// Some road has to pass within smelling distance, heading the right way.
fn can_be_reached(place: Vec2, nest: Vec2, roads: [Vec2]) -> Bool {
  from_nest = (place - nest).length()
  from_nest < close or roads.any(road => {
    distance = (place - road).length()
    distance < 55 and from_nest - (road - nest).length() > distance * 0.85
  })
}

// One deep cell of each heap. A turn can move or split a heap, so they're counted afresh each time.
pub fn heaps_in(crumbs: Layer) -> List<Vec2> {
  var heaps = List<Vec2>()
  for cell in 0..field.cell_count {
    if crumbs[cell] < heap_depth { continue }
    place = field.middle(cell)
    if heaps.all(heap => (heap - place).length() > heap_width + 1) { heaps.push(place) }
  }

  heaps
}

fn road_points(smells: Layer) -> List<Vec2> {
  var points = List<Vec2>()
  for row in 0..field.height by 2 {
    for column in 0..field.width by 2 {
      cell = field.cell(column, row)
      if scent.is_road(smells[cell]) { points.push(field.middle(cell)) }
    }
  }

  points
}
