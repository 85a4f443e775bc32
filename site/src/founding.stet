// The roads that a colony already has when it's first seen. They're laid by hand, as a tree with a
// heap at each tip. From then on only the ants keep them up, and in time they replace them all.
import math { tau }
import random { Rng }
import shading { Vec2, direction, vec2 }
import ./colony { Colony }
import ./field
import ./ground { Ground }
import ./picnic
import ./scent

const ant_count = 460
const trunk_count = 6
const half_fork: F32 = 0.5

// The end of a road that's still growing, which has been through `forks` forks.
data Shoot { at: Vec2, heading: F32, forks: Int }

// The ants have spread out along the roads by the time that this returns.
pub fn found_colony(seed: Int) -> Colony {
  nest = vec2(F32(field.width / 2) + 0.5, F32(field.height / 2) + 0.5)
  var founded = Colony.new(first_roads(nest, seed), nest, ant_count, seed)
  founded.is_scent_set = true
  for _ in 0..13 * colony.ticks_per_second { founded.tick() }
  founded.is_scent_set = false
  founded
}

// Shoots take turns to grow, so that no trunk takes all of the room.
fn first_roads(nest: Vec2, seed: Int) -> Ground {
  var ground = Ground.new(), rng = random.new(seed), shoots = Deque<Shoot>()
  for trunk in 0..trunk_count {
    heading = (F32(trunk) + F32(rng.float()) * 0.3 - 0.15) * tau / F32(trunk_count)
    shoots.push_back(Shoot { at: nest, heading, forks: 0 })
  }

  while shoots.pop_front() is some(shoot) {
    tip = grow(edit ground, shoot, edit rng)
    sides = [tip.heading - half_fork, tip.heading + half_fork]
    if tip.forks < 3 and sides.all(heading => has_room(ground, tip.at, heading, 24)) {
      for heading in sides { shoots.push_back(start(edit ground, tip, heading)) }
    } else {
      picnic.drop_heap(edit ground, tip.at, picnic.heap_size(edit rng), edit rng)
    }
  }

  ground
}

// A branch's first stretch is laid at once, before another shoot can grow across it.
fn start(edit ground: Ground, tip: Shoot, heading: F32) -> Shoot {
  var shoot = Shoot { at: tip.at, heading, forks: tip.forks + 1 }
  for _ in 0..20 { shoot.advance(edit ground, 0) }
  shoot
}

// Roads that run along the field have more room, so they go farther between forks.
fn grow(edit ground: Ground, from: Shoot, edit rng: Rng) -> Shoot {
  var shoot = copy from
  bend = F32(rng.float() - 0.5) * (if shoot.forks == 0 { 0.008 } else { 0.03 })
  stretch = (shoot.heading.cos().abs() * 14).to_int_clamped()
  for _ in 0..(if shoot.forks == 0 { 38 } else { 4 }) + stretch + rng.below(12) {
    if shoot.forks > 0 and not has_room(ground, shoot.at, shoot.heading, 4) { break }
    shoot.advance(edit ground, bend)
  }

  shoot
}

fn Shoot.advance(edit self, edit ground: Ground, bend: F32) {
  @at += direction(@heading)
  @heading += bend
  scent.dab(edit ground.scent, @at, 26 / F32(1 + @forks))
}

// Whether a wedge of bare ground lies ahead, with some to spare.
fn has_room(ground: Ground, from: Vec2, heading: F32, length: Int) -> Bool {
  for ahead in 8..length + 14 by 2 {
    half_width = min(ahead * 2 / 3, 15)
    for aside in -half_width..=half_width {
      place = from + vec2(F32(ahead), F32(aside)).rotate(direction(heading))
      if not field.has(place, margin: 2) or scent.at(ground.scent, place) > 0 { return false }
    }
  }

  true
}
