// An ant's body. It has a place and a heading, which its mind never sees.
import math { pi, tau }
import random { Rng }
import shading { Vec2, direction }
import ./disk { Disk }
import ./field { Layer }
import ./ground { Ground }
import ./mind { Mind, Mood, Move, Senses }
import ./scent
import ./senses

// An ant that steps onto the mound walks down the hole in its middle.
pub const mound_radius: F32 = 13
const hole_radius: F32 = 2

// After a fork has sent it back, an ant is rattled for this many steps.
pub const rattled_steps = 14

// What an ant made of a fork. No ant hears of it, but the colony counts those that are sent back,
// and the signposts that place disks and dials are made from these.
pub data Reading { at: Vec2, homeward: Vec2, is_turned_back: Bool }

// An ant takes a step of one cell at each tick, unless it has a `pause` to sit out. `was_at` and
// `facing` trail behind `at` and `heading`, so that it can be drawn moving smoothly.
pub data Ant {
  at: Vec2,
  heading: F32 = 0,
  mind: Mind = Mind.new(),
  is_underground: Bool = true,
  pause: Int = 0,
  mood: Mood = :sure,
  rattled: Int = 0,
  was_at: Vec2,
  facing: F32 = 0,
}

pub fn Ant.in_nest(nest: Vec2, pause: Int) -> Ant { Ant { at: nest, was_at: nest, pause } }

// How many crumbs are in its jaws.
pub spec fn Ant.load(self) -> Int {
  if @mind.errand == :carrying { 1 } else { 0 }
}

// What an ant needs to know of the colony. While `is_scent_set`, it lays none.
pub data Surroundings { nest: Vec2, is_scent_set: Bool }

pub fn Ant.step(edit self, edit ground: Ground, around: Surroundings, edit rng: Rng) -> Reading? {
  proved require not (@is_underground and @load() > 0)
  proved require @load() <= ground.crumbs.carried
  claim not (@is_underground and @load() > 0)
  claim ground.crumbs.carried - @load() == old ground.crumbs.carried - (old self).load()
  claim ground.crumbs.fallen == old ground.crumbs.fallen
  claim if around.is_scent_set { ground.scent == old ground.scent }
  claim ground.remembers(old ground)

  // It takes a crumb just from the cell that it's standing on, and no cell loses one otherwise.
  claim every cell: field.Cell {
    is_taken = @load() > (old self).load() and cell == field.cell_at(old @at)
    if is_taken {
      ground.crumbs.lying[cell] + 1 == (old ground.crumbs.lying)[cell]
    } else {
      ground.crumbs.lying[cell] >= (old ground.crumbs.lying)[cell]
    }
  }

  // A crumb only leaves the field down the nest's hole.
  spec is_at_hole = (around.nest - old @at).length() < 2
  claim ground.crumbs.stored == old ground.crumbs.stored or is_at_hole

  // Anywhere else an ant keeps hold of its crumb until it gives up, and then leaves it right there.
  spec is_giving_up = old @pause <= 0 and (old @mind).has_given_up()
  claim @load() >= (old self).load() or is_at_hole or is_giving_up
  claim if is_giving_up and (old self).load() > 0 and (old ground.crumbs).has_room() {
    ground.crumbs.has_put_down(old ground.crumbs, field.cell_at(old @at))
  }

  @was_at = @at
  @facing += ((@heading - @facing + pi).floor_mod(tau) - pi) * 0.55
  @rattled = max(@rattled - 1, 0)
  if @pause > 0 {
    @pause -= 1
  } else if @is_underground {
    @set_out(ground.scent, around.nest, edit rng)
  } else if @mind.has_given_up() {
    // If the whole field is full, it holds its crumb until there's room.
    if @mind.errand == :carrying and not ground.crumbs.put_down(field.cell_at(@at)) { return none }
    self = Ant.in_nest(around.nest, 40)
  } else if (@at - around.nest).length() < mound_radius and not @mind.has_just_set_out() {
    @go_in(edit ground, around, edit rng)
  } else if @mind.errand == :seeking and ground.crumbs.pick_up(field.cell_at(@at)) {
    @mind.take_crumb(is_stray: not senses.smells_heap(ground.crumbs.lying, @at))
    (@heading, @pause) = (@heading + pi, 8)
  } else {
    return @travel(edit ground, around, edit rng)
  }

  none
}

// An ant nearly always leaves by one of the roads that reach the mound.
fn Ant.set_out(edit self, smells: Layer, nest: Vec2, edit rng: Rng) {
  ways = 64
  weights = List.filled_by(ways, way => {
    rim = nest + direction(F32(way) * tau / F32(ways)) * (mound_radius + 3)
    F64(scent.at(smells, rim) + 0.01).pow(0.7)
  })

  way = if rng.chance(0.015) { rng.below(ways) } else { rng.weighted(weights) else panic("no way") }
  heading = F32(way) * tau / F32(ways)
  mind = Mind.new(straight_steps: mound_radius.to_int_clamped())
  self = Ant { at: nest, was_at: nest, heading, facing: heading, mind, is_underground: false }
}

fn Ant.go_in(edit self, edit ground: Ground, around: Surroundings, edit rng: Rng) {
  proved require @load() <= ground.crumbs.carried

  to_hole = around.nest - @at
  if to_hole.length() < hole_radius {
    if @mind.errand == :carrying { ground.crumbs.store() }
    self = Ant.in_nest(around.nest, rng.below(40))
    return
  }

  (@heading, @mood) = (to_hole.y.atan2(to_hole.x), :sure)
  @at += direction(@heading)
  if @mind.errand == :carrying and not around.is_scent_set { scent.dab(edit ground.scent, @at, 2) }
}

fn Ant.travel(edit self, edit ground: Ground, around: Surroundings, edit rng: Rng) -> Reading? {
  claim if @mood != :sure { ground.mistakes[field.cell_at(@at)] > 0 }

  // The mind is told just what was smelled here, and the body makes just the move that it chose.
  claim before senses.sense(smells, crumbs, at, facing, _, _) {
    smells == old ground.scent
      and crumbs == old ground.crumbs.lying
      and identical((at, facing), (old @at, direction(old @heading)))
  }

  claim before Mind.think(_, told, _) {
    last senses.sense returned smelled
      and (identical(told, smelled) or identical(told, Senses { ..smelled, lure: none }))
  }

  claim last Mind.think returned move and @has_turned(old self, move.turn)

  ahead = direction(@heading)
  var sensed = senses.sense(ground.scent, ground.crumbs.lying, @at, ahead, @mind, edit rng)

  // An ant that can't lay a thread doesn't go scouting.
  if around.is_scent_set { sensed.lure = none }
  move = @mind.think(sensed, edit rng)
  reading = sensed.fork.map(seen => Reading {
    at: @at,
    homeward: direction(@heading + seen.stem_bearing()),
    is_turned_back: move.mood == :turned_back,
  })

  @walk(move)
  if move.drops > 0 and not around.is_scent_set { scent.dab(edit ground.scent, @at, move.drops) }
  if @mood == :lost or @rattled > 0 { ground.record_mistake(field.cell_at(@at)) }
  reading
}

// It has turned by this much and taken a step, or else turned around at the field's edge.
spec fn Ant.has_turned(self, before: Ant, turn: F32) -> Bool {
  heading = (before.heading + turn).floor_mod(tau)
  next = before.at + direction(heading)
  identical(
    (@at, @heading),
    if field.has(next) { (next, heading) } else { (before.at, heading + pi) },
  )
}

// The edge of the field turns an ant around.
fn Ant.walk(edit self, move: Move) {
  @mood = move.mood
  if move.mood == :turned_back { (@rattled, @pause) = (rattled_steps, 4) }
  @heading = (@heading + move.turn).floor_mod(tau)
  next = @at + direction(@heading)
  if field.has(next) { @at = next } else { @heading += pi }
}

// An ant that's standing on a disk turns with it, and doesn't notice.
pub fn Ant.ride(edit self, turning: Disk, angle: F32) {
  claim identical(@mind, old @mind) and @is_underground == old @is_underground

  if not turning.is_under(@at) { return }
  (@at, @was_at) = (field.nearest(turning.carry(@at, angle)), turning.carry(@was_at, angle))
  (@heading, @facing) = (@heading + angle, @facing + angle)
}

// ## No hidden knowledge of home

// An ant that's out walking, and isn't on this nest's mound.
spec fn Ant.is_away_from(self, nest: Vec2) -> Bool {
  not @is_underground and not @mind.has_given_up() and (@at - nest).length() >= 13
}

// Off the mound, an ant takes the very same step wherever the nest is. Nothing calls this.
pub fn the_nest_makes_no_difference(
  edit walker: Ant,
  edit ground: Ground,
  around: Surroundings,
  elsewhere: Vec2,
  edit rng: Rng,
) -> ProofOnly<Bool> {
  proved require walker.is_away_from(around.nest) and walker.is_away_from(elsewhere)
  proved require walker.load() <= ground.crumbs.carried
  claim result

  var twin = copy walker, twin_ground = copy ground, twin_rng = copy rng
  reading = walker.step(edit ground, around, edit rng)
  moved = Surroundings { ..around, nest: elsewhere }
  twin_reading = twin.step(edit twin_ground, moved, edit twin_rng)
  proof_only(identical((walker, ground, rng, reading), (twin, twin_ground, twin_rng, twin_reading)))
}
