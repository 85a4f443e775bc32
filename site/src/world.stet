// The colony as a person meets it. This runs it by the clock and lets them twist its ground, and
// knows nothing of the page or the GPU.
import shading { Vec2, vec2 }
import ./colony { Colony, ticks_per_second }
import ./disk { Disk, Radius }
import ./field
import ./founding
import ./grip { Grip, Twist }
import ./signposts { Signposts }

// A disk centers itself on a fork that's this near to the pointer.
const snap: F32 = 10

// `tick_part` is how far the clock has got toward the next tick, from 0 to 1. `revision` changes
// whenever the ground may have. `history` has the twists that can be undone, and `landed` has the
// twists that the picture hasn't yet been told of.
pub type World {
  pub readonly colony: Colony,
  pub readonly signposts: Signposts = Signposts.new(),
  pub readonly grip: Grip? = none,
  pub readonly pointer: Vec2? = none,
  pub readonly tick_part: F32 = 0,
  pub readonly revision: Int = 0,
  pub radius: Radius = 20,
  history: List<Twist> = [],
  is_undoing: Bool = false,
  landed: List<Twist> = [],
}

pub fn World.new(seed: Int) -> World {
  var world = World { colony: founding.found_colony(seed) }

  // The signposts need a few readings before they stand.
  for _ in 0..2 * ticks_per_second { world.tick() }
  world
}

// ## Time

// `pace` is how fast the ants' time runs, where 0 is a pause. A disk still turns during one.
pub fn World.advance(edit self, seconds: F32, pace: F32 = 1) {
  if edit @grip is some(held) { held.ease(seconds) }
  if @grip?.has_landed() == true { @land() }

  @tick_part += seconds * pace * F32(ticks_per_second)
  while @tick_part >= 1 {
    @tick_part -= 1
    @tick()
  }
}

fn World.tick(edit self) {
  // Nothing fades while a disk is up, so there's time to think, and four quick taps are exact.
  @colony.is_scent_set = @grip is not none
  @colony.tick(lifted: @grip?.disk)
  @signposts.follow(@colony.readings)
  if @colony.ticks % (2 * ticks_per_second) == 0 and @grip is none { @colony.feed() }
  @revision += 1
}

// ## Twisting

// The disk that a press would lift.
pub fn World.target(self) -> Disk? {
  place = try @pointer
  Disk.around(@signposts.nearest(place, snap)?.at else place, @radius)
}

// On a fork the lever is its stem, so a drag says where the ants will think that home is.
pub fn World.lever_of(self, held: Disk) -> Vec2 {
  @signposts.nearest(held.middle(), 3)?.homeward else vec2(0, -1)
}

pub fn World.point(edit self, place: Vec2?) {
  @pointer = place
  if place is some(to) and edit @grip is some(held) { held.drag(to) }
}

pub fn World.press(edit self, place: Vec2) {
  @land()
  @pointer = place
  @grip = @target().map(held => Grip.pressed(held, @lever_of(held), place))
}

pub fn World.release(edit self) {
  if edit @grip is some(held) { held.release() }
}

pub fn World.cancel(edit self) {
  if edit @grip is some(held) and held.is_held() { held.cancel() }
}

// Moves the pointer, for someone who's using keys.
pub fn World.nudge(edit self, by: Vec2) { @point(field.nearest((@pointer else @colony.nest) + by)) }

pub fn World.flick(edit self, notches: Int) {
  @land()
  @grip = @target().map(held => Grip.flicked(Twist { disk: held, notches }, @lever_of(held)))
}

pub fn World.can_undo(self) -> Bool { not @history.is_empty() }

// Turns the last disk back. What the ants have done since then stays done.
pub fn World.undo(edit self) {
  @land()
  last = @history.pop() else return
  (@grip, @is_undoing) = (Grip.flicked(last.reversed(), @lever_of(last.disk)), true)
}

pub fn World.sprinkle(edit self, place: Vec2) {
  @land()
  if field.has(place, margin: 6) { @colony.sprinkle(place) }
  @revision += 1
}

// Sets the lifted disk down at once, if there is one.
fn World.land(edit self) {
  twist = (@grip.take() else return).twist()
  if twist.notches == 0 { return }
  if not replace(edit @is_undoing, false) { @history.push(twist) }
  @colony.turn(twist.disk, twist.notches)
  @signposts.turn(twist.disk, disk.angle_of(twist.notches))
  @landed.push(twist)
  @revision += 1
}

pub fn World.take_landed(edit self) -> List<Twist> { replace(edit @landed, []) }
