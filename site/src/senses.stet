// What an ant can smell from where it stands. Everything here comes from the scent and the crumbs,
// and is given as an angle from the way that it faces.
import random { Rng }
import shading { Vec2, direction, vec2 }
import ./crumbs { heap_depth }
import ./field { Layer }
import ./fork { Fork, ray_count }
import ./mind { Lure, Mind, Senses, Trail }
import ./scent

// How far each sense reaches, in cells.
const trail_reach: F32 = 4.1
const fork_reach: F32 = 9
const crumb_reach = 7
const lure_reach: F32 = 100

// An ant follows a trail by this many rays on each side of its nose.
const fan = 6

const ray_directions: List<Vec2> = List.filled_by(ray_count, ray => direction(fork.bearing_of(ray)))

// `facing` has a length of 1. The mind is only asked what's worth smelling for.
pub fn sense(
  smells: Layer,
  crumbs: Layer,
  at: Vec2,
  facing: Vec2,
  mind: Mind,
  edit rng: Rng,
) -> Senses {
  is_seeking = not mind.wants_home()
  Senses {
    underfoot: scent.at(smells, at),
    trails: trails_ahead(smells, at, facing),
    fork: if mind.is_reading_forks() { fork_at(smells, at, facing) } else { none },
    crumb: if is_seeking { nearest_crumb(crumbs, at, facing) } else { none },
    lure: if is_seeking { sniff_for_heap(smells, crumbs, at, facing, edit rng) } else { none },
  }
}

fn along(ray: Int, facing: Vec2) -> Vec2 { ray_directions[ray.floor_mod(ray_count)].rotate(facing) }

// Each ridge of scent in front of the ant is a trail, unless the one underfoot drowns it out.
fn trails_ahead(smells: Layer, at: Vec2, facing: Vec2) -> List<Trail> {
  weakest = max(scent.faint, scent.at(smells, at) * 0.07)
  var trails = List<Trail>()
  var left = scent.at(smells, at + along(-fan - 1, facing) * trail_reach)
  var middle = scent.at(smells, at + along(-fan, facing) * trail_reach)
  for ray in -fan..=fan {
    right = scent.at(smells, at + along(ray + 1, facing) * trail_reach)
    if middle > weakest and middle >= left and middle > right {
      // A parabola through the three rays finds the crest between them.
      crest = 0.5 * (left - right) / (left - 2 * middle + right)
      bearing = fork.bearing_of(ray) + fork.bearing_of(1) * crest
      trails.push(Trail { bearing, strength: middle })
    }

    (left, middle) = (middle, right)
  }

  trails
}

// A ray is only as strong as its weakest part, so a road that merely passes nearby doesn't count.
pub fn fork_at(smells: Layer, at: Vec2, facing: Vec2) -> Fork? {
  if scent.at(smells, at) < scent.road { return none }
  var rays = [F32(0); ray_count], strongest: F32 = 0
  for ray in 0..ray_count {
    reach = along(ray, facing) * fork_reach
    far = scent.at(smells, at + reach)
    if far < scent.road { continue }
    nearer = min(scent.at(smells, at + reach * 0.66), scent.at(smells, at + reach * 0.33))
    rays[ray] = min(far, nearer)
    strongest = max(strongest, rays[ray])
  }

  fork.read(rays, max(scent.road, strongest * 0.08))
}

fn nearest_crumb(crumbs: Layer, at: Vec2, facing: Vec2) -> F32? {
  toward = try way_to_pile(crumbs, at, 1)
  facing.cross(toward).atan2(facing.dot(toward))
}

pub fn smells_heap(crumbs: Layer, at: Vec2) -> Bool {
  way_to_pile(crumbs, at, heap_depth) is not none
}

// The way to the nearest cell in reach that has at least `depth` crumbs.
fn way_to_pile(crumbs: Layer, at: Vec2, depth: Int) -> Vec2? {
  here = field.cell_at(at)
  (column, row) = (field.column(here), field.row(here))
  var nearest: Vec2? = none, least = F32(crumb_reach * crumb_reach)
  for y in max(row - crumb_reach, 0)..min(row + crumb_reach + 1, field.height) {
    for x in max(column - crumb_reach, 0)..min(column + crumb_reach + 1, field.width) {
      if crumbs[field.cell(x, y)] < depth { continue }
      offset = vec2(F32(x) + 0.5, F32(y) + 0.5) - at
      if offset.length_squared() < least { (nearest, least) = (offset, offset.length_squared()) }
    }
  }

  nearest
}

// An ant sniffs at one far spot with each step. From a road it only looks 35 to 60 degrees to one
// side, and that's why a new branch leaves at the angle that later ants can read.
fn sniff_for_heap(smells: Layer, crumbs: Layer, at: Vec2, facing: Vec2, edit rng: Rng) -> Lure? {
  (aside, away) = rng.float32_pair()
  narrowest: F32 = if scent.at(smells, at) > scent.road { 0.62 } else { 0 }
  bearing = shading.mix(narrowest, 1.05, aside) * (if rng.chance(0.5) { 1 } else { -1 })
  (toward, distance) = (facing.rotate(direction(bearing)), shading.mix(12, lure_reach, away))
  spot = at + toward * distance
  if not field.has(spot) or crumbs[field.cell_at(spot)] == 0 { return none }
  if is_masked(smells, at, toward, distance) { return none }
  Lure { bearing, distance }
}

// Trail scent drowns a heap's smell, if it's on the way there or around the heap itself.
fn is_masked(smells: Layer, at: Vec2, toward: Vec2, distance: F32) -> Bool {
  masking: F32 = 1
  for step in 6..(distance + 6).to_int_clamped() {
    if scent.at(smells, at + toward * F32(step)) > masking { return true }
  }

  ray_directions.any(
    ray => scent.at(smells, at + toward * distance + ray.rotate(toward) * 9) > masking
  )
}
