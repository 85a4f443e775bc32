// A puzzle is a few overlapping dials, each of which has been given some quarter turns in a secret
// order. It's solved when the scent is exactly as it was before.
import math { tau }
import random { Rng }
import shading { Vec2, direction }
import ./disk { Disk }
import ./field { Cell, Layer }
import ./grip { Twist }

pub const most_dials = 6
const dial_radius = 25

// Dials that are this far apart overlap enough to matter, and can still be told apart.
const nearest_apart: F32 = 26
const farthest_apart: F32 = 40

pub type Puzzle { pub readonly scramble: List<Twist>, pub readonly goal: Layer }
  claim every twist in @scramble { twist.notches % disk.quarter == 0 }

// Where a cell is after some twists by whole quarters.
pub spec fn twisted(cell: Cell, twists: [Twist]) -> Cell {
  last = twists.last() else return cell
  last.disk.quarters_on(twisted(cell, twists[..twists.size - 1]), last.notches)
}

// The dials sit on `forks` where they can. The caller makes the twists in `scramble`, in order.
pub fn Puzzle.new(dial_count: Int, smells: Layer, forks: [Vec2], edit rng: Rng) -> Puzzle {
  claim result.goal == smells

  var dials = List<Disk>()
  for _ in 0..dial_count { dials.push(next_dial(dials, forks, edit rng)) }
  rng.shuffle(edit dials)
  var scramble = List<Twist>()
  for dial in dials {
    scramble.push(Twist { disk: dial, notches: (1 + rng.below(3)) * disk.quarter })
  }

  Puzzle { scramble, goal: smells }
}

fn next_dial(dials: [Disk], forks: [Vec2], edit rng: Rng) -> Disk {
  on_forks = forks.map(place => Disk.around(place, dial_radius)).filter(dial => fits(dial, dials))
  if rng.choice(on_forks) is some(dial) { return dial }

  // No fork is in the right place, so any ground beside another dial will do.
  loop {
    beside = rng.choice(dials)?.middle() else field.size / 2
    dial = Disk.around(beside + direction(F32(rng.float()) * tau) * 32, dial_radius)
    if fits(dial, dials) { return dial }
  }
}

fn fits(dial: Disk, dials: [Disk]) -> Bool {
  gap = dials.map(other => (other.middle() - dial.middle()).length().to_int_clamped()).min()
  nearest_apart <= F32(gap else return true) <= farthest_apart
}

pub fn Puzzle.dials(self) -> List<Disk> { @scramble.map(twist => twist.disk) }

pub spec fn Puzzle.has_dial(self, dial: Disk) -> Bool {
  any twist in @scramble { twist.disk == dial }
}

// Where two dials overlap, this is the one whose middle is nearer.
pub fn Puzzle.dial_at(self, place: Vec2) -> Disk? {
  claim if result is some(dial) { @has_dial(dial) }

  under = @dials().filter(dial => dial.holds(field.cell_at(place)))
  under.min_by(dial => (dial.middle() - place).length().ordered_bits())
}

pub fn Puzzle.is_solved(self, smells: Layer) -> Bool { smells == @goal }
