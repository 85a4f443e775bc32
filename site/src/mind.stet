// How an ant decides where to step next. A mind is never told where it is, which way it's facing
// or where the nest is. It gets only Senses, in which each angle is measured from its own nose.
import math { pi }
import random { Rng }
import ./fork { Fork }

// A `bearing` is in radians, clockwise from straight ahead.
pub data Trail { bearing: F32, strength: F32 }
pub data Lure { bearing: F32, distance: F32 }

// `crumb` is the bearing of one that's within a few steps, and `lure` is a far heap that no road
// leads to yet.
pub data Senses {
  underfoot: F32 = 0,
  trails: List<Trail> = [],
  fork: Fork? = none,
  crumb: F32? = none,
  lure: Lure? = none,
}

// An ant that's `returning` found nothing, and is going home with empty jaws.
pub type Errand = seeking | carrying | returning

pub type Mood = sure | lost | turned_back

// What an ant does before its next step: how far it turns, and how much scent it will lay.
pub data Move { turn: F32, drops: F32, mood: Mood }

// These are all counted in steps. An ant's trip begins when it leaves the nest.
const seeking_limit = 400
const laying_limit = 620
const trip_limit = 720
const setting_out = 60
const tending = 90
const hush = 24
const fork_length = 10
const stubborn_spell = 120

// A loaded ant lays a road, and a scout lays only a thread to find its way back by.
const road_drops: F32 = 1.9
const thread_drops: F32 = 0.75

// Fresh ants top up a faint road near the nest, so a cut road's stump lasts until it's mended.
const tending_drops: F32 = 0.12
const well_tended: F32 = 2

pub type Mind {
  pub readonly errand: Errand = :seeking,
  steps: Int = 0,

  // Which side it prefers for now, so that ants share themselves out between branches.
  lean: F32 = 0,

  // Each mistake makes an ant lay less, so a way that works outgrows one that doesn't.
  confidence: F32 = 1,

  // It holds its course for `committed` more steps, whatever trails it crosses.
  committed: Int = 0,

  // It turns around once it has gone `patience` steps without a trail.
  strayed: Int = 0,
  patience: Int = 7,

  // It lays nothing for `hushed` more steps, so that it doesn't draw others down a dead end.
  hushed: Int = 0,

  // It passes over forks for `heedless` more steps.
  heedless: Int = 0,
  times_turned_back: Int = 0,
}

// A mind for a new trip, which begins with a straight walk off the mound.
pub fn Mind.new(straight_steps: Int = 0) -> Mind {
  Mind { committed: straight_steps, heedless: straight_steps * 3 / 2 }
}

pub fn Mind.wants_home(self) -> Bool { @errand != :seeking }

pub fn Mind.has_given_up(self) -> Bool { @steps > trip_limit }

// This falls from 1 to 0 over an ant's last second, as it digs itself in.
pub fn Mind.vigor(self) -> F32 { (F32(trip_limit - @steps) / 20).clamp(0, 1) }

pub fn Mind.has_just_set_out(self) -> Bool { @errand == :seeking and @steps < 30 }

pub fn Mind.is_reading_forks(self) -> Bool { @heedless == 0 }

// An ant lays no road from a stray crumb. That would lead to nothing, and draw ants from a repair.
pub fn Mind.take_crumb(edit self, is_stray: Bool = false) {
  if is_stray { @confidence = 0 }
  (@errand, @committed, @heedless, @times_turned_back) = (:carrying, 0, fork_length, 0)
  (@strayed, @patience) = (0, @usual_patience())
}

pub fn Mind.think(edit self, senses: Senses, edit rng: Rng) -> Move {
  claim (@errand == :carrying) == (old @errand == :carrying)

  // It's only ever sent back by a fork that says that it's going the wrong way.
  claim if result.mood == :turned_back { @is_going_wrong(senses) }

  // Such a fork does send it back, unless it's ignoring forks, has smelled a crumb or is tiring.
  spec is_heeding = old @heedless == 0 and senses.crumb is none
  spec is_tiring = old @errand == :seeking and old @steps >= seeking_limit
  claim if (old self).is_going_wrong(senses) and is_heeding and not is_tiring {
    result.mood == :turned_back
  }

  // And then it does turn: a seeker right around, and any other toward the stem.
  claim if result.mood == :turned_back and senses.fork is some(seen) {
    identical(result.turn, if @errand == :seeking { pi } else { fork.bearing_of(seen.stem) })
  }

  @count_step(edit rng)
  if @errand == :seeking and senses.crumb is some(bearing) {
    return @moving(bearing.clamp(-0.9, 0.9), :sure, thread_drops)
  }

  if senses.fork is some(seen) and @is_reading_forks() and @heed(seen) {
    return @moving(if @wants_home() { seen.stem_bearing() } else { pi }, :turned_back)
  }

  if senses.lure is some(lure) and @errand == :seeking and @committed == 0 and @heedless == 0 {
    @committed = lure.distance.to_int_clamped()
    return @moving(lure.bearing, :sure, thread_drops)
  }

  if @committed > 0 { return @moving(wobble(edit rng, 0.05), :sure, thread_drops) }
  trail = @choose(senses.trails) else return @search(edit rng)
  @follow(trail, senses.underfoot, edit rng)
}

spec fn Mind.is_going_wrong(self, senses: Senses) -> Bool {
  seen = senses.fork else return false
  is_stem_ahead = seen.stem < fork.ray_count / 4 or seen.stem > fork.ray_count * 3 / 4
  is_stem_ahead == (@errand == :seeking)
}

fn Mind.count_step(edit self, edit rng: Rng) {
  @steps += 1
  @committed = max(@committed - 1, 0)
  @heedless = max(@heedless - 1, 0)
  @hushed = max(@hushed - 1, 0)
  if @errand == :seeking and @steps > seeking_limit { @errand = :returning }
  if rng.chance(0.03) {
    share = F32(0.01 + rng.float() * 0.98)
    @lean = (share / (1 - share)).ln()
  }
}

// Returns true if the fork says that the ant is going the wrong way. One that's sent back twice
// stops believing forks for a while, which is how it gets past a backward one.
fn Mind.heed(edit self, seen: Fork) -> Bool {
  claim result == (seen.is_facing_home() != @wants_home())

  @heedless = fork_length
  if seen.is_facing_home() == @wants_home() { return false }
  @confidence *= 0.5
  @times_turned_back += 1
  if @times_turned_back >= 2 { (@times_turned_back, @heedless) = (0, stubborn_spell) }
  true
}

// A seeker will try a weak branch, which keeps many roads open. An ant that only wants to get
// somewhere takes the strong one, which starves loops and short cuts.
fn Mind.choose(self, trails: [Trail]) -> Trail? {
  is_exploring = @errand == :seeking and @heedless <= 2 * fork_length
  var best: Trail? = none, best_appeal = F32.min_value()
  for trail in trails {
    pull = if is_exploring {
      0.39 * trail.strength.ln() + 1.7 * @lean * trail.bearing
    } else {
      trail.strength.ln()
    }

    appeal = pull - 2 * trail.bearing * trail.bearing
    if appeal > best_appeal { (best, best_appeal) = (trail, appeal) }
  }

  best
}

fn Mind.follow(edit self, trail: Trail, underfoot: F32, edit rng: Rng) -> Move {
  @strayed = max(@strayed - 1, 0)
  if @strayed == 0 { @patience = @usual_patience() }
  drops = if @steps < tending and underfoot < well_tended { tending_drops } else { 0 }
  @moving(trail.bearing * 0.46 + wobble(edit rng, 0.025), :sure, drops)
}

fn Mind.usual_patience(self) -> Int {
  if @errand == :carrying { 21 } else { 7 }
}

// Where a trail ends, an ant carries on a little, curls to one side, and then doubles back. Each
// sweep is longer than the last.
fn Mind.search(edit self, edit rng: Rng) -> Move {
  @strayed += 1
  if @strayed > 2 { (@confidence, @hushed) = (@confidence * 0.88, hush) }
  var turn = wobble(edit rng, 0.125)
  if @strayed > 5 { turn += F32(0.05).copysign(@lean) }
  if @strayed > @patience {
    turn += pi
    (@strayed, @patience) = (0, min(@patience * 3 / 2 + 5, trip_limit))
    if @errand == :seeking { @errand = :returning }
  }

  @moving(turn, :lost, if @steps < setting_out { thread_drops } else { 0 })
}

// A tired ant lays less and less, so a mill that goes nowhere fades away.
fn Mind.moving(self, turn: F32, mood: Mood, seeker_drops: F32 = 0) -> Move {
  energy = (2 * (1 - F32(@steps) / F32(laying_limit))).clamp(0, 1)
  drops = match @errand {
    :seeking => seeker_drops
    :carrying => if @hushed > 0 or mood == :lost { 0 } else { road_drops * @confidence }
    :returning => 0
  }

  Move { turn, drops: drops * energy, mood }
}

fn wobble(edit rng: Rng, most: F32) -> F32 { F32(rng.float() * 2 - 1) * most }
