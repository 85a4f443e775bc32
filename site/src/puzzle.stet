// A puzzle is a few overlapping dials, each of which has been given some quarter turns in a secret
// order. It's solved when the scent is exactly as it was before.
import math { tau }
import random { Rng }
import shading { Vec2, direction }
import ./disk { Disk }
import ./field { Cell, Layer }
import ./grip { Twist }
import ./scent

pub const most_dials = 6
const dial_radius = 25

// A dial needs this many cells of road, or there'd be nothing to match.
const least_road = 50

// Dials that are this far apart overlap enough to matter, and can still be told apart.
const nearest_apart = 26
const farthest_apart = 40

pub type Puzzle { pub readonly scramble: List<Twist>, pub readonly goal: Layer }
  claim every twist in @scramble { twist.notches % disk.quarter == 0 }

// Where a cell is after some twists by whole quarters.
pub spec fn twisted(cell: Cell, twists: [Twist]) -> Cell {
  last = twists.last() else return cell
  last.disk.quarters_on(twisted(cell, twists[..twists.size - 1]), last.notches)
}

// The dials sit on `forks` where they can, and are fewer than `dial_count` if the roads have no
// room for more. The caller makes the twists in `scramble`, in order.
pub fn Puzzle.new(dial_count: Int, smells: Layer, forks: [Vec2], edit rng: Rng) -> Puzzle {
  claim result.goal == smells

  var dials = choose_dials(dial_count, smells, forks, edit rng)
  rng.shuffle(edit dials)
  var scramble = List<Twist>()
  for dial in dials {
    scramble.push(Twist { disk: dial, notches: (1 + rng.below(3)) * disk.quarter })
  }

  Puzzle { scramble, goal: smells }
}

fn choose_dials(count: Int, smells: Layer, forks: [Vec2], edit rng: Rng) -> List<Disk> {
  on_forks = forks.map(place => Disk.around(place, dial_radius))
  on_roads = dials_on_roads(smells)
  if on_roads.is_empty() {
    return [rng.choice(on_forks) else dial_near_middle(edit rng)]
  }

  // A fork makes the best dial, but where none is in the right place, any road will do.
  favorites = on_forks.filter(dial => on_roads.has(dial))
  var dials = List<Disk>()
  while dials.size < count {
    fork = rng.choice(favorites.filter(dial => fits(dial, dials)))
    dials.push(fork else rng.choice(on_roads.filter(dial => fits(dial, dials))) else break)
  }

  // Those may have begun on a scrap of road, or been wasteful of room. So before a puzzle is left
  // short, dials are packed from all over the roads.
  var starts = copy on_roads
  while dials.size < count and rng.choice(starts) is some(start) {
    starts.retain(other => gap(other, start) > 4)
    packed = pack_around(start, count, on_roads)
    if packed.size > dials.size { dials = packed }
  }

  dials
}

fn dial_near_middle(edit rng: Rng) -> Disk {
  Disk.around(field.size / 2 + direction(F32(rng.float()) * tau) * 32, dial_radius)
}

// Up to `count` of the `choices`, beginning beside `start`. Each goes as far from that as it can,
// so they line the edge of the room that there is, and waste little.
fn pack_around(start: Disk, count: Int, choices: [Disk]) -> List<Disk> {
  var dials = List<Disk>(), open = choices.filter(dial => gap(dial, start) <= farthest_apart)
  while dials.size < count and open.max_by(dial => gap(dial, start)) is some(farthest) {
    dials.push(farthest)
    open = choices.filter(dial => fits(dial, dials))
  }

  dials
}

// Every dial that holds enough road. Each of its rows is counted at once, from running totals.
fn dials_on_roads(smells: Layer) -> List<Disk> {
  var road_before: List<Int> = [0], found = List<Disk>()
  for cell, parts in smells {
    road_before.push(road_before[cell] + (if scent.is_road(parts) { 1 } else { 0 }))
  }

  half_widths = Disk.around(field.size / 2, dial_radius).half_widths()
  for row in dial_radius..field.height - dial_radius {
    for column in dial_radius..field.width - dial_radius {
      var held = 0
      for down, half in half_widths {
        middle = field.cell(column, row - dial_radius + down)
        held += road_before[middle + half + 1] - road_before[middle - half]
      }

      if held >= least_road { found.push(Disk { column, row, radius: dial_radius }) }
    }
  }

  found
}

fn fits(dial: Disk, dials: [Disk]) -> Bool {
  var nearest = Int.max_value()
  for other in dials { nearest = min(nearest, gap(dial, other)) }
  dials.is_empty() or nearest_apart <= nearest <= farthest_apart
}

// How far apart two dials' middles are, in whole cells.
fn gap(one: Disk, other: Disk) -> Int { (one.middle() - other.middle()).length().to_int_clamped() }

pub fn Puzzle.dials(self) -> List<Disk> { @scramble.map(twist => twist.disk) }

pub spec fn Puzzle.has_dial(self, dial: Disk) -> Bool {
  any twist in @scramble { twist.disk == dial }
}

// Where two dials overlap, this is the one whose middle is nearer.
pub fn Puzzle.dial_at(self, place: Vec2) -> Disk? {
  claim if result is some(dial) { @has_dial(dial) }

  under = @dials().filter(dial => dial.holds(field.cell_at(place)))
  under.min_by(dial => (dial.middle() - place).length().ordered_bits())
}

pub fn Puzzle.is_solved(self, smells: Layer) -> Bool { smells == @goal }
