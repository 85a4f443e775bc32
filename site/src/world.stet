// The colony as a person meets it. This runs it by the clock and lets them twist its ground, and
// knows nothing of the page or the GPU.
import random { Rng }
import shading { Vec2, vec2 }
import ./cake { Cake }
import ./colony { Colony, ticks_per_second }
import ./disk { Disk, Radius }
import ./field { Cell, Layer }
import ./founding
import ./grip { Grip, Hand, Twist }
import ./plan
import ./puzzle { Puzzle, twisted }
import ./signposts { Signposts }

part world/twisting, world/puzzles, world/rounds
part proofs/lifting, proofs/full_circle, proofs/left_alone

// The person's own world is in free play, and only it has puzzles. While a round is being planned,
// its ants stand still, and it allows so many twists. In its run nothing can be turned, and the
// ants get no tick after the last.
pub type Mode = free_play | planning(twists: Size) | running(last_tick: Int)

spec fn Mode.is_run(self) -> Bool { self is :running(_) }

// `tick_part` is how far the clock has got toward the next tick, from 0 to 1. `revision` changes
// whenever the ground may have. `history` has the twists that can be undone, and `landed` has the
// twists that the picture hasn't yet been told of.
// `mended` has the last solved puzzle's dials, whose `afterglow` falls from 1 to 0. Nothing can be
// turned for `wait` more seconds.
pub type World {
  pub readonly colony: Colony,
  pub readonly signposts: Signposts = Signposts.new(),
  pub readonly grip: Grip? = none,
  pub readonly pointer: Vec2? = none,
  pub readonly tick_part: F32 = 0,
  pub readonly revision: Int = 0,
  pub readonly puzzle: Puzzle? = none,
  pub readonly puzzles_solved: Int = 0,
  pub readonly mended: List<Disk> = [],
  pub readonly afterglow: F32 = 0,
  pub readonly mode: Mode = :free_play,
  pub radius: Radius = 20,
  wait: F32 = 0,
  history: List<Twist> = [],
  is_undoing: Bool = false,
  landed: List<Twist> = [],
  rng: Rng,
}
  // Nothing that a person does makes or loses a crumb or a mistake, apart from feeding and waiting.
  claim every method except [advance, tick, sprinkle] { @colony.keeps_all_of(old @colony) }
  // A puzzle keeps its goal until it ends, and then the scent is exactly that. The ants may walk on
  // once it has ended, so `advance` is left out, but it only ends one by way of `land`.
  claim every method except [advance] {
    if old @puzzle is some(posed) { (@puzzle?.goal else @colony.ground.scent) == posed.goal }
  }
  // In a puzzle only its dials are lifted, even by the deed that ends it.
  claim every method {
    if old @puzzle is not none and @grip is not none { @puzzle is not none }
  }
  claim if @puzzle is some(posed) {
    (if @grip is some(held) { posed.has_dial(held.disk) })
      and every twist in @history { posed.has_dial(twist.disk) }
  }
  // Solving a puzzle starts a wait of two seconds, and nothing else starts one. Only time or a new
  // puzzle ends it. Until then no disk is lifted, and no deed changes the scent.
  claim every method except [give_up] {
    if old @puzzle is not none and @puzzle is none { @wait == 2 }
  }
  claim every method {
    if @wait > 0 { old @wait > 0 or @puzzles_solved > old @puzzles_solved }
  }
  claim every method except [advance, tick, pose_puzzle] {
    if old @wait > 0 {
      @wait == old @wait and @colony.ground.scent == old @colony.ground.scent
    }
  }
  claim if @wait > 0 { @grip is none and @puzzle is none and @history.is_empty() }
  // A puzzle's scent is only its goal, moved by the twists that are on record.
  claim if @puzzle is some(posed) {
    every cell: Cell {
      recorded = twisted(cell, posed.scramble + @history)
      @colony.ground.scent[until_undone(recorded, @grip, @is_undoing)] == posed.goal[cell]
    }
  }
  claim if @puzzle is not none {
    (@grip?.notches else 0) % disk.quarter == 0
      and every twist in @history { twist.notches % disk.quarter == 0 }
  }
  // A disk that's being turned back always lands, so the next twist isn't taken for it.
  claim every twist in @history { twist.notches % disk.full_turn != 0 }
  claim if @is_undoing {
    @grip is some(held) and not held.is_held() and held.notches % disk.full_turn != 0
  }
  // A world keeps its mode. A round has no puzzle, and its ants only get a run's ticks.
  claim every method { @mode == old @mode }
  claim @mode == :free_play or @puzzle is none
  claim every method {
    if @mode is :planning(_) { @colony.ticks == old @colony.ticks }
  }
  claim if @mode is :running(last_tick) { @colony.ticks <= last_tick }
  // In a round, no disk that would overlap a ring is ever lifted.
  claim if @mode != :free_play {
    every one in @colony.cakes {
      (if @grip is some(held) { one.is_clear_of(held.disk) })
        and every twist in @history { one.is_clear_of(twist.disk) }
    }
  }
  // No turn has gone beyond a round's twists, and nor will the disk that's lifted.
  claim if @mode is :planning(allowed) {
    plan.stays_within(@history, allowed)
      and if @grip is some(held) and not @is_undoing {
        plan.has_room_for(held.disk, @history, allowed)
      }
  }
  // In a run nothing can be turned or turned back, so only time or feeding could change the colony.
  claim if @mode.is_run() { @grip is none and @history.is_empty() }
  claim every method except [advance, tick, sprinkle] {
    if @mode.is_run() { identical(@colony, old @colony) }
  }

pub fn World.new(seed: Int) -> World {
  var world = World { colony: founding.found_colony(seed), rng: random.new(seed) }

  // The signposts need a few readings before they stand.
  for _ in 0..2 * ticks_per_second { world.tick() }
  world
}

pub fn World.is_waiting(self) -> Bool { @wait > 0 }

// ## Time

// `pace` is how fast the ants' time runs, where 0 is a pause. A disk still turns during one.
pub fn World.advance(edit self, seconds: F32, pace: F32 = 1) {
  // No scent is laid or lost while a disk stays lifted, or while a puzzle waits for its next turn.
  claim if @grip is not none { @scent() == (old self).scent() }
  claim if old @puzzle is not none and old @grip is none { @scent() == (old self).scent() }

  // A puzzle that's still open has the same goal. If it has ended, that's the scent until a tick.
  claim if @puzzle is some(posed) { (old @puzzle)?.goal == posed.goal }
  claim if old @puzzle is some(posed) and @puzzle is none and @colony.ticks == old @colony.ticks {
    @scent() == posed.goal
  }

  // A disk that lands by itself loses nothing either.
  claim if @colony.ticks == old @colony.ticks { @colony.keeps_all_of(old @colony) }

  // And it lands as it would have at once.
  claim if (old self).is_free() { @is_free() }
  claim if (old self).is_free() and (@grip is not none or @colony.ticks == old @colony.ticks) {
    @will_land_like(old self)
  }

  // Mistakes never get fewer, and stay where they were made unless a disk lands.
  claim @colony.ground.mistake_count() >= (old @colony.ground).mistake_count()
  claim if @grip is not none or old @grip is none { @colony.ground.remembers(old @colony.ground) }

  // A wait goes by the person's time, whatever the pace.
  claim if (old self).is_waiting() { identical(@wait, old @wait - seconds) }

  // However time comes, a run's colony has only lived through some ticks.
  claim @colony.ticks >= old @colony.ticks
  claim if @mode.is_run() {
    lives_to(old @colony, @colony.ticks - old @colony.ticks, @colony)
  }

  if @is_waiting() { @wait -= seconds }
  if edit @grip is some(held) { held.ease(seconds) }
  if @grip?.has_landed() == true { @land() }
  @afterglow = max(@afterglow - seconds * 0.6, 0)

  @tick_part += seconds * pace * F32(ticks_per_second)
  while @tick_part >= 1 and not @is_stopped() {
    // The clock says only how many ticks a run gets, and has no part in what they do.
    invariant if @mode.is_run() {
      lives_to(old @colony, @colony.ticks - old @colony.ticks, @colony)
    }

    spec so_far = @colony
    @tick_part -= 1
    @tick()
    proof if @mode.is_run() {
      lives_on(old @colony, so_far.ticks - old @colony.ticks, so_far, 1, @colony)
    }
  }

  if @is_stopped() { @tick_part = 0 }
}

pub fn World.is_stopped(self) -> Bool {
  match @mode {
    :free_play => false
    :planning(_) => true
    :running(last_tick) => @colony.ticks >= last_tick
  }
}

fn World.tick(edit self) {
  proved require not @is_stopped()
  claim if @mode.is_run() { lives_to(old @colony, 1, @colony) }
  claim if @grip is not none or @puzzle is not none { @scent() == (old self).scent() }
  claim @colony.ground.remembers(old @colony.ground)
  claim @colony.ticks == old @colony.ticks + 1

  // Nothing fades during a twist or a puzzle, so there's time to think, and turns can be exact.
  @colony.is_scent_set = @grip is not none or @puzzle is not none
  @colony.tick(lifted: @grip?.disk)
  @signposts.follow(@colony.readings)
  if @colony.ticks % (2 * ticks_per_second) == 0 and not @colony.is_scent_set { @colony.feed() }
  @revision += 1
}

// ## Feeding

pub fn World.sprinkle(edit self, place: Vec2) {
  // Feeding only adds to the crumbs that are lying.
  spec was = old @colony.ground
  claim @colony.ground.crumbs.fallen >= was.crumbs.fallen
    and @colony.loads() == (old @colony).loads()
  claim @colony.ground.crumbs.stored == was.crumbs.stored
  claim @colony.ground.mistake_count() == was.mistake_count()

  @land()
  if field.has(place, margin: 6) { @colony.sprinkle(place) }
  @revision += 1
}
