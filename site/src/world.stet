// The colony as a person meets it. This runs it by the clock and lets them twist its ground, and
// knows nothing of the page or the GPU.
import random { Rng }
import shading { Vec2, vec2 }
import ./cake { Cake }
import ./colony { Colony, ticks_per_second }
import ./disk { Disk, Radius }
import ./field { Cell, Layer }
import ./founding
import ./grip { Grip, Hand, Twist }
import ./plan
import ./puzzle { Puzzle, twisted }
import ./signposts { Signposts }

part proofs/full_circle
part proofs/left_alone

// A disk centers itself on a fork that's this near to the pointer.
const snap: F32 = 10

// A hand wanders, so a spot that's this near to the one before counts as the same spot.
const wander: F32 = 3

// A hand goes on tapping for a moment after it has solved a puzzle, and mustn't tear the roads.
const wait_seconds: F32 = 2

// What a round allows: this many twists, and no tick after the `last_tick`.
pub data Bounds { twists: Size, last_tick: Int }

// `tick_part` is how far the clock has got toward the next tick, from 0 to 1. `revision` changes
// whenever the ground may have. `history` has the twists that can be undone, and `landed` has the
// twists that the picture hasn't yet been told of.
// `mended` has the last solved puzzle's dials, whose `afterglow` falls from 1 to 0. Nothing can be
// turned for `wait` more seconds. Only a round's world has `bounds`.
pub type World {
  pub readonly colony: Colony,
  pub readonly signposts: Signposts = Signposts.new(),
  pub readonly grip: Grip? = none,
  pub readonly pointer: Vec2? = none,
  pub readonly tick_part: F32 = 0,
  pub readonly revision: Int = 0,
  pub readonly puzzle: Puzzle? = none,
  pub readonly puzzles_solved: Int = 0,
  pub readonly mended: List<Disk> = [],
  pub readonly afterglow: F32 = 0,
  pub readonly bounds: Bounds? = none,
  pub radius: Radius = 20,
  wait: F32 = 0,
  history: List<Twist> = [],
  is_undoing: Bool = false,
  landed: List<Twist> = [],
  rng: Rng,
}
  // Nothing that a person does makes or loses a crumb or a mistake, apart from feeding and waiting.
  claim every method except [advance, tick, sprinkle] { @colony.keeps_all_of(old @colony) }
  // A puzzle keeps its goal until it ends, and then the scent is exactly that. The ants may walk on
  // once it has ended, so `advance` is left out, but it only ends one by way of `land`.
  claim every method except [advance] {
    if old @puzzle is some(posed) { (@puzzle?.goal else @colony.ground.scent) == posed.goal }
  }
  // In a puzzle only its dials are lifted, even by the deed that ends it.
  claim every method {
    if old @puzzle is not none and @grip is not none { @puzzle is not none }
  }
  claim if @puzzle is some(posed) {
    (if @grip is some(held) { posed.has_dial(held.disk) })
      and every twist in @history { posed.has_dial(twist.disk) }
  }
  // Solving a puzzle starts a wait of two seconds, and nothing else starts one. Only time or a new
  // puzzle ends it. Until then no disk is lifted, and no deed changes the scent.
  claim every method except [give_up] {
    if old @puzzle is not none and @puzzle is none { @wait == 2 }
  }
  claim every method {
    if @wait > 0 { old @wait > 0 or @puzzles_solved > old @puzzles_solved }
  }
  claim every method except [advance, tick, pose_puzzle] {
    if old @wait > 0 {
      @wait == old @wait and @colony.ground.scent == old @colony.ground.scent
    }
  }
  claim if @wait > 0 { @grip is none and @puzzle is none and @history.is_empty() }
  // A puzzle's scent is only its goal, moved by the twists that are on record.
  claim if @puzzle is some(posed) {
    every cell: Cell {
      recorded = twisted(cell, posed.scramble + @history)
      @colony.ground.scent[until_undone(recorded, @grip, @is_undoing)] == posed.goal[cell]
    }
  }
  claim if @puzzle is not none {
    (@grip?.notches else 0) % disk.quarter == 0
      and every twist in @history { twist.notches % disk.quarter == 0 }
  }
  // A disk that's being turned back always lands, so the next twist isn't taken for it.
  claim every twist in @history { twist.notches % disk.full_turn != 0 }
  claim if @is_undoing {
    @grip is some(held) and not held.is_held() and held.notches % disk.full_turn != 0
  }
  // A round's bounds stay, and its ants never get a tick beyond the last.
  claim every method { @bounds == old @bounds }
  claim if @bounds is some(bounds) { @puzzle is none and @colony.ticks <= bounds.last_tick }
  // In a round, no disk that would overlap a ring is ever lifted.
  claim if @bounds is not none {
    every one in @colony.cakes {
      (if @grip is some(held) { one.is_clear_of(held.disk) })
        and every twist in @history { one.is_clear_of(twist.disk) }
    }
  }
  // No turn has gone beyond a round's twists, and nor will the disk that's lifted.
  claim if @bounds is some(bounds) {
    plan.stays_within(@history, bounds.twists)
      and if @grip is some(held) and not @is_undoing {
        plan.has_room_for(held.disk, @history, bounds.twists)
      }
  }
  // In a run nothing can be turned or turned back, so only time or feeding could change the colony.
  claim if @bounds?.twists == 0 { @grip is none and @history.is_empty() }
  claim every method except [advance, tick, sprinkle] {
    if @bounds?.twists == 0 { identical(@colony, old @colony) }
  }

// A twist leaves the history when it's undone, but stays in the ground until its disk lands.
spec fn until_undone(cell: Cell, lifted: Grip?, is_undoing: Bool) -> Cell {
  if is_undoing and lifted is some(held) {
    held.disk.quarters_on(cell, -held.notches)
  } else {
    cell
  }
}

pub fn World.new(seed: Int) -> World {
  var world = World { colony: founding.found_colony(seed), rng: random.new(seed) }

  // The signposts need a few readings before they stand.
  for _ in 0..2 * ticks_per_second { world.tick() }
  world
}

spec fn World.scent(self) -> Layer { @colony.ground.scent }

pub fn World.is_waiting(self) -> Bool { @wait > 0 }

// ## Time

// `pace` is how fast the ants' time runs, where 0 is a pause. A disk still turns during one.
pub fn World.advance(edit self, seconds: F32, pace: F32 = 1) {
  // No scent is laid or lost while a disk stays lifted, or while a puzzle waits for its next turn.
  claim if @grip is not none { @scent() == (old self).scent() }
  claim if old @puzzle is not none and old @grip is none { @scent() == (old self).scent() }

  // A puzzle that's still open has the same goal. If it has ended, that's the scent until a tick.
  claim if @puzzle is some(posed) { (old @puzzle)?.goal == posed.goal }
  claim if old @puzzle is some(posed) and @puzzle is none and @colony.ticks == old @colony.ticks {
    @scent() == posed.goal
  }

  // A disk that lands by itself loses nothing either.
  claim if @colony.ticks == old @colony.ticks { @colony.keeps_all_of(old @colony) }

  // And it lands as it would have at once.
  claim if (old self).is_free() { @is_free() }
  claim if (old self).is_free() and (@grip is not none or @colony.ticks == old @colony.ticks) {
    @will_land_like(old self)
  }

  // Mistakes never get fewer, and stay where they were made unless a disk lands.
  claim @colony.ground.mistake_count() >= (old @colony.ground).mistake_count()
  claim if @grip is not none or old @grip is none { @colony.ground.remembers(old @colony.ground) }

  // A wait goes by the person's time, whatever the pace.
  claim if (old self).is_waiting() { identical(@wait, old @wait - seconds) }

  // However time comes, a run's colony has only lived through some ticks.
  claim @colony.ticks >= old @colony.ticks
  claim if @is_run() {
    lives_to(old @colony, @colony.ticks - old @colony.ticks, @colony)
  }

  if @is_waiting() { @wait -= seconds }
  if edit @grip is some(held) { held.ease(seconds) }
  if @grip?.has_landed() == true { @land() }
  @afterglow = max(@afterglow - seconds * 0.6, 0)

  @tick_part += seconds * pace * F32(ticks_per_second)
  while @tick_part >= 1 and not @is_stopped() {
    // The clock says only how many ticks a run gets, and has no part in what they do.
    invariant if @is_run() {
      lives_to(old @colony, @colony.ticks - old @colony.ticks, @colony)
    }

    spec so_far = @colony
    @tick_part -= 1
    @tick()
    proof if @is_run() {
      lives_on(old @colony, so_far.ticks - old @colony.ticks, so_far, 1, @colony)
    }
  }

  if @is_stopped() { @tick_part = 0 }
}

fn World.tick(edit self) {
  proved require not @is_stopped()
  claim if @is_run() { lives_to(old @colony, 1, @colony) }
  claim if @grip is not none or @puzzle is not none { @scent() == (old self).scent() }
  claim @colony.ground.remembers(old @colony.ground)
  claim @colony.ticks == old @colony.ticks + 1

  // Nothing fades during a twist or a puzzle, so there's time to think, and turns can be exact.
  @colony.is_scent_set = @grip is not none or @puzzle is not none
  @colony.tick(lifted: @grip?.disk)
  @signposts.follow(@colony.readings)
  if @colony.ticks % (2 * ticks_per_second) == 0 and not @colony.is_scent_set { @colony.feed() }
  @revision += 1
}

// ## Twisting

// The disk that a press would lift.
pub fn World.target(self) -> Disk? {
  claim if @is_waiting() { result is none }
  claim if @bounds is some(bounds) and result is some(turning) {
    plan.has_room_for(turning, @history, bounds.twists)
  }

  proof plan.last_turn_has_a_place(@history)
  if @is_waiting() { return none }
  place = try @pointer

  // Signposts drift and are carried off by turns, but four turns only come full circle on one disk.
  if @turn_to_follow(place) is some(turn) { return turn.disk }
  if @puzzle is some(posed) { return posed.dial_at(place) }
  fresh = Disk.around(@signposts.nearest(place, snap)?.at else place, @radius)
  if @can_start_twist(fresh) { fresh } else { none }
}

// The turn whose disk a turn at `place` takes again. Outside a round that can only be the last one.
fn World.turn_to_follow(self, place: Vec2) -> Twist? {
  last = try @history.last()

  // The same spot keeps to its disk even if that has come full circle, and so is no twist's.
  if @bounds is not none and not is_same_spot(last, place) {
    if plan.latest_turns(@history).last_where(turn => @keeps_to(turn, place)) is some(turn) {
      return turn
    }
  }

  if @keeps_to(last, place) { last } else { none }
}

// Whether `place` is near enough to a `turn` to take its disk.
fn World.keeps_to(self, turn: Twist, place: Vec2) -> Bool {
  // A puzzle's history has only its dials, whose size isn't the person's to choose.
  if @puzzle is not none { return is_same_spot(turn, place) }
  turn.disk.radius == @radius
    and (is_same_spot(turn, place) or (turn.disk.middle() - place).length() < snap)
}

fn is_same_spot(turn: Twist, place: Vec2) -> Bool {
  turn.spot is some(spot) and (spot - place).length() <= wander
}

// The turns so far, even one that hasn't landed. One that's canceled or turned back doesn't count.
spec fn World.turns_made(self) -> [Twist] {
  if @grip is some(held) and held.twist().notches != 0 and not @is_undoing {
    return @history + [held.twist()]
  }

  @history
}

spec fn World.last_turn(self) -> Twist? { @turns_made().last() }

// The last turn's disk, if `place` is within three cells of that turn, and the size is the same.
spec fn World.disk_kept_at(self, place: Vec2) -> Disk? {
  last = @last_turn() else return none
  spot = last.spot else return none
  is_same_size = @puzzle is not none or last.disk.radius == @radius
  if is_same_size and (spot - place).length() <= 3 { last.disk } else { none }
}

// The target is lifted, and at the same spot that's the same disk. But if the turn before has just
// solved a puzzle, or the wait after one isn't over, then no disk is.
spec fn World.has_lifted_target(self, before: World, place: Vec2) -> Bool {
  has_solved = before.puzzle is not none and @puzzle is none
  if has_solved or before.is_waiting() { return @grip is none }
  @grip?.disk == @target() and if before.disk_kept_at(place) is some(kept) { @grip?.disk == kept }
}

// Any lifted disk is turning by whole quarters.
spec fn World.is_square(self) -> Bool { (@grip?.notches else 0) % disk.quarter == 0 }

// The scent that a cell will have once such a disk has landed.
spec fn World.landed_scent(self, cell: Cell) -> Int {
  twist = @grip?.twist() else return @scent()[cell]
  if twist.notches == 0 { return @scent()[cell] }
  @scent()[quarters_under(cell, twist.disk, -twist.notches, @lying_over(twist.disk, @history))]
}

spec fn World.lying_over(self, turning: Disk, turns: [Twist]) -> [Twist] {
  if @bounds is none { [] } else { plan.lying_over(turning, turns) }
}

// Where a cell goes in a turn by whole quarters that's made under some twists.
spec fn quarters_under(cell: Cell, turning: Disk, notches: Int, over: [Twist]) -> Cell {
  plan.carried(turning.quarters_on(plan.uncarried(cell, over), notches), over)
}

spec fn World.will_land_like(self, before: World) -> Bool {
  identical(@turns_made(), before.turns_made())
    and @bounds == before.bounds
    and @radius == before.radius
    and every cell: Cell { @landed_scent(cell) == before.landed_scent(cell) }
}

// On a fork the lever is its stem, so a drag says where the ants will think that home is.
pub fn World.lever_of(self, held: Disk) -> Vec2 {
  @signposts.nearest(held.middle(), 3)?.homeward else vec2(0, -1)
}

// How many notches this disk has been turned since any other one was. In a round it's the angle of
// the disk's twist, so that the ground is just what a run's will be.
fn World.turned_so_far(self, held: Disk) -> Int {
  latest = if @bounds is none {
    @history.last()
  } else {
    @twists().first_where(it => it.disk == held)
  }

  if latest is some(last) and last.disk == held { last.to() } else { 0 }
}

// A puzzle's dials only take quarter turns.
fn World.stride(self) -> Int {
  if @puzzle is none { 1 } else { disk.quarter }
}

pub fn World.point(edit self, place: Vec2?) { @pointer = place }

// Moves the pointer, and drags any disk that the hand is holding.
pub fn World.move(edit self, hand: Hand) {
  @pointer = hand.place
  stride = @stride()
  if edit @grip is some(held) { held.drag(hand, stride) }
}

pub fn World.press(edit self, hand: Hand) {
  claim @has_lifted_target(old self, hand.place)

  @pointer = hand.place
  @land()
  held = @target() else return

  // A disk that's pressed well away from its middle is taken by that spot.
  offset = hand.place - held.middle()
  lever = if offset.length() > snap { offset.normalize_or_zero() } else { @lever_of(held) }
  @grip = Grip.pressed(held, lever, hand, from: @turned_so_far(held))
}

pub fn World.release(edit self) {
  if edit @grip is some(held) { held.release() }
}

pub fn World.cancel(edit self) {
  if edit @grip is some(held) and held.is_held() { held.cancel() }
}

// Moves the pointer, for someone who's using keys.
pub fn World.nudge(edit self, by: Vec2) { @point(field.nearest((@pointer else @colony.nest) + by)) }

pub fn World.flick(edit self, notches: Int) {
  claim if old @pointer is some(place) and notches % (old self).stride() == 0 {
    @has_lifted_target(old self, place)
  }

  if notches % @stride() != 0 { return }
  @land()
  held = @target() else return
  twist = Twist { disk: held, notches, spot: @pointer, from: @turned_so_far(held) }
  @grip = Grip.flicked(twist, @lever_of(held))
}

pub fn World.can_undo(self) -> Bool { not @history.is_empty() }

// Turns the last disk back. What the ants have done since then stays done.
pub fn World.undo(edit self) {
  @land()
  last = @history.last() else return
  (@grip, @is_undoing) = (Grip.flicked(last.reversed(), @lever_of(last.disk)), true)
  _ = @history.pop()
}

pub fn World.sprinkle(edit self, place: Vec2) {
  // Feeding only adds to the crumbs that are lying.
  spec was = old @colony.ground
  claim @colony.ground.crumbs.fallen >= was.crumbs.fallen
    and @colony.loads() == (old @colony).loads()
  claim @colony.ground.crumbs.stored == was.crumbs.stored
  claim @colony.ground.mistake_count() == was.mistake_count()

  @land()
  if field.has(place, margin: 6) { @colony.sprinkle(place) }
  @revision += 1
}

// Sets the lifted disk down at once, if there is one.
pub fn World.land(edit self) {
  claim @grip is none and identical(@pointer, old @pointer) and @colony.ticks == old @colony.ticks
  claim if old @puzzle is none { @puzzle is none }
  claim if old @puzzle is none and (old self).is_square() { @will_land_like(old self) }

  // A turn that brings a puzzle's scent back ends the puzzle.
  claim if @puzzle is some(posed) and @scent() != (old self).scent() { @scent() != posed.goal }

  twist = (@grip.take() else return).twist()
  if twist.notches == 0 { return }

  // Only a round's twists keep their order. Elsewhere a turn takes the ground as it lies.
  over = if @bounds is none { [] } else { plan.twists_over(twist.disk, @history) }
  proof if @bounds is some(bounds) and not @is_undoing {
    plan.fits_in_its_room(@history, twist, bounds.twists)
  }

  if not replace(edit @is_undoing, false) { @history.push(twist) }

  // The puzzle is set aside until the ground agrees with the history again.
  set_aside = @puzzle.take()
  @turn_under(twist, over)
  @puzzle = set_aside
  proof if old @is_undoing and old @puzzle is not none and old @grip is some(held) {
    disk.quarters_turn_back(held.disk, -held.notches, twist.notches)
  }

  if @puzzle is some(posed) and posed.is_solved(@colony.ground.scent) {
    (@mended, @afterglow) = (posed.dials(), 1)
    (@puzzle, @history, @wait) = (none, [], wait_seconds)
    @puzzles_solved += 1
  }
}

// Makes a twist as if it had come before those that are `over` it.
fn World.turn_under(edit self, twist: Twist, over: [Twist]) {
  proved require @puzzle is none and not @is_waiting() and not @is_run()
  proved require every later in over { 0 < later.notches < disk.full_turn and later.from == 0 }
  spec was = (old self).scent()
  claim if over.is_empty() {
    @scent() == twist.disk.turned_further(was, twist.notches, twist.from)
  }

  claim if twist.notches % disk.quarter == 0 {
    every cell: Cell {
      @scent()[cell] == was[quarters_under(cell, twist.disk, -twist.notches, over)]
    }
  }

  for left, later in reverse over {
    invariant every cell: Cell {
      @scent()[plan.carried(cell, over[..left])] == was[plan.carried(cell, over)]
    }

    invariant if over.is_empty() { @scent() == was }

    @turn(later.reversed())
  }

  @turn(twist)
  spec bared = @scent()
  for done, later in over {
    invariant every cell: Cell { @scent()[cell] == bared[plan.uncarried(cell, over[..done])] }
    invariant if over.is_empty() { @scent() == bared }

    @turn(later)
  }
}

fn World.turn(edit self, twist: Twist) {
  proved require @puzzle is none and not @is_waiting() and not @is_run()

  @colony.turn(twist.disk, twist.notches, twist.from)
  @signposts.turn(twist.disk, disk.angle_of(twist.notches))
  @landed.push(twist)
  @revision += 1
}

pub fn World.take_landed(edit self) -> List<Twist> { replace(edit @landed, []) }

// ## Rounds

// A round's colony, whose ants stand still while it's planned.
pub fn World.for_round(seed: Int, cakes: [Cake], twists: Size) -> World {
  var world = World.new(seed)
  world.colony.mark_cakes(cakes)
  world.bounds = Bounds { twists, last_tick: world.colony.ticks }
  world
}

// A copy of this world with the `twists` made, in which the ants run for some `ticks` and nothing
// can be turned.
pub fn World.set_off(self, twists: [Twist], ticks: Size) -> World {
  var posts = copy @signposts
  for twist in twists { posts.turn(twist.disk, disk.angle_of(twist.notches)) }
  bounds = Bounds { twists: 0, last_tick: @colony.ticks + ticks }
  World { colony: with_twists(@colony, twists), signposts: posts, bounds, rng: @rng }
}

pub fn with_twists(start: Colony, twists: [Twist]) -> Colony {
  claim result.keeps_all_of(start) and result.ticks == start.ticks and result.bites == start.bites

  var turning = copy start
  for twist in twists { turning.turn(twist.disk, twist.notches) }
  turning
}

pub spec fn World.is_run(self) -> Bool { @bounds?.twists == 0 }

pub fn World.is_stopped(self) -> Bool {
  @bounds is some(bounds) and @colony.ticks >= bounds.last_tick
}

// What the turns so far come to. One that has been let go counts, even if it hasn't landed.
pub fn World.twists(self) -> List<Twist> {
  claim if @bounds is some(bounds) { result.size <= bounds.twists }

  if @grip is some(held) and not held.is_held() and not @is_undoing {
    return plan.from_turns(@history + [held.twist()])
  }

  plan.from_turns(@history)
}

fn World.can_start_twist(self, turning: Disk) -> Bool {
  bounds = @bounds else return true
  plan.from_turns(@history).size < bounds.twists
    and @colony.cakes.all(one => one.is_clear_of(turning))
}

// ## Puzzles

// Each puzzle that's been solved adds a dial, if the roads have room for it.
pub fn World.pose_puzzle(edit self) {
  proved require @bounds is none
  claim @puzzle is not none and not @is_waiting()
  claim if old @puzzle is none and old @grip is none { @puzzle?.goal == (old self).scent() }

  // A disk that's lifted lands first, and its turn is part of the goal.
  claim if old @puzzle is none and (old @grip)?.twist() is some(twist) {
    was = (old self).scent()
    turned = twist.disk.turned_further(was, twist.notches, twist.from)
    @puzzle?.goal == if twist.notches == 0 { was } else { turned }
  }

  @give_up()
  @wait = 0
  forks = @signposts.all.filter(post => post.trust > 0.5).map(post => post.at)
  dial_count = min(@puzzles_solved + 1, puzzle.most_dials)
  posed = Puzzle.new(dial_count, @colony.ground.scent, forks, edit @rng)
  for done, twist in posed.scramble {
    // The scent is the goal, moved by the twists so far. Giving up goes back the same way.
    invariant every cell: Cell {
      @scent()[twisted(cell, posed.scramble[..done])] == posed.goal[cell]
    }

    @turn(twist)
  }

  (@puzzle, @history) = (posed, [])
}

// Puts the roads back as they were before the puzzle, if there is one.
pub fn World.give_up(edit self) {
  claim @puzzle is none and @grip is none
  claim if old @puzzle is some(posed) { @scent() == posed.goal }

  @land()
  posed = @puzzle.take() else return
  twists = posed.scramble[..] + replace(edit @history, [])
  for left, twist in reverse twists {
    invariant every cell: Cell { @scent()[twisted(cell, twists[..left])] == posed.goal[cell] }

    @turn(twist.reversed())
    proof disk.quarters_turn_back(twist.disk, twist.notches, -twist.notches)
  }
}
