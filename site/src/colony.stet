// The ants, their nest and their ground, which move on together one tick at a time.
import random { Rng }
import shading { Vec2 }
import ./ant { Ant, Reading, Surroundings }
import ./cake { Cake }
import ./disk { Disk }
import ./field { Cell }
import ./ground { Ground }
import ./picnic
import ./scent

pub const ticks_per_second = 20

// `readings` are the forks that were read in the last tick. While `is_scent_set`, the scent is
// neither laid nor faded, so only a turn can change it. `bites` counts the crumbs that ants have
// picked up inside the rings of the `cakes`, which only a round's colony has.
pub type Colony {
  pub readonly ground: Ground,
  pub readonly nest: Vec2,
  pub readonly ants: List<Ant>,
  pub readonly readings: List<Reading> = [],
  pub readonly ticks: Int = 0,
  pub readonly turn_arounds: Int = 0,
  pub readonly cakes: List<Cake> = [],
  pub readonly bites: Size = 0,
  pub is_scent_set: Bool = false,
  rng: Rng,
}
  // The ants' jaws hold just the carried crumbs, and none is taken below without being counted.
  claim @ants.sum(walker => walker.load()) == @ground.crumbs.carried
  claim every walker in @ants { not (walker.is_underground and walker.load() > 0) }

// The ants come out over the first twelve seconds.
pub fn Colony.new(take ground: Ground, nest: Vec2, ant_count: Size, seed: Int) -> Colony {
  proved require ground.crumbs.carried == 0

  var rng = random.new(seed)
  ants = List.filled_by(ant_count, _ => Ant.in_nest(nest, rng.below(12 * ticks_per_second)))
  Colony { ground, nest, ants, rng }
}

pub fn Colony.mark_cakes(edit self, cakes: [Cake]) { (@cakes, @bites) = (cakes, 0) }

pub spec fn Colony.loads(self) -> [Int] { @ants.map(walker => walker.load()) }

// Things may have moved, but no crumb or mistake has come or gone, and each ant has the same load.
pub spec fn Colony.keeps_all_of(self, before: Colony) -> Bool {
  @ground.crumbs.totals() == before.ground.crumbs.totals()
    and @loads() == before.loads()
    and @ground.mistake_count() == before.ground.mistake_count()
}

// An ant that stood in a ring with empty jaws now has a crumb in them.
spec fn is_bite(before: Ant, after: Ant, cakes: [Cake]) -> Bool {
  after.load() > before.load() and any one in cakes { one.holds(field.cell_at(before.at)) }
}

// Ants that are on a `lifted` disk cling to it, and those that reach its rim wait there.
pub fn Colony.tick(edit self, lifted: Disk? = none) {
  claim @ground.crumbs.fallen == old @ground.crumbs.fallen
  claim if old @is_scent_set { @ground.scent == old @ground.scent }
  claim @ground.remembers(old @ground)

  // Every bite is counted once, even where two rings overlap, and nothing else is.
  claim @bites
    == old @bites + range_list(0, @ants.size).count(k => is_bite((old @ants)[k], @ants[k], @cakes))

  @ticks += 1
  @readings.clear()
  around = Surroundings { nest: @nest, is_scent_set: @is_scent_set }
  for done, edit walker in @ants {
    // The bites so far are those of the ants that have had their step.
    invariant @bites
      == old @bites + range_list(0, done).count(k => is_bite((old @ants)[k], @ants[k], @cakes))

    if lifted is some(held) and is_held_up(walker, held) {
      walker.was_at = walker.at
      continue
    }

    (stood_on, had_crumb) = (field.cell_at(walker.at), walker.mind.errand == :carrying)
    if walker.step(edit @ground, around, edit @rng) is some(reading) {
      @readings.push(reading)
      if reading.is_turned_back { @turn_arounds += 1 }
    }

    has_picked_up = walker.mind.errand == :carrying and not had_crumb
    if has_picked_up and cake.is_in_a_ring(stood_on, @cakes) { @bites += 1 }
  }

  if @ticks % 4 == 0 and not @is_scent_set { scent.fade(edit @ground.scent) }
}

// Lets a new heap fall, if the colony is short of them.
pub fn Colony.feed(edit self) { picnic.top_up(edit @ground, @nest, edit @rng) }

pub fn Colony.sprinkle(edit self, place: Vec2) {
  picnic.drop_heap(edit @ground, place, picnic.heap_size(edit @rng), edit @rng)
}

// Each ant stops at a distance of its own, so that they gather in a queue and not in a pile.
fn is_held_up(walker: Ant, held: Disk) -> Bool {
  offset = walker.at - held.middle()
  clearance = 2 + shading.fract(walker.heading * 97) * 7
  is_approaching = offset.dot(shading.direction(walker.heading)) < 0
  offset.length() < F32(held.radius) + (if is_approaching { clearance } else { 1.5 })
}

// Turns a disk of ground with all that's on it, even the nest. It's already `from` notches around.
pub fn Colony.turn(edit self, turning: Disk, notches: Int, from: Int = 0) {
  claim @ground.scent == turning.turned_further(old @ground.scent, notches, from)
  claim @keeps_all_of(old self)
  claim is_permutation(@ground.mistakes, old @ground.mistakes)
  claim if notches % disk.quarter == 0 {
    every cell: Cell {
      @ground.scent[turning.quarters_on(cell, notches)] == (old @ground.scent)[cell]
    }
  }

  claim if notches % disk.quarter == 0 {
    every cell: Cell {
      @ground.scent[cell] == (old @ground.scent)[turning.quarters_on(cell, -notches)]
    }
  }

  @ground.turn(turning, notches, from)
  angle = disk.angle_of(notches)
  for edit rider in @ants { rider.ride(turning, angle) }
  if turning.is_under(@nest) { @nest = field.nearest(turning.carry(@nest, angle)) }
}
