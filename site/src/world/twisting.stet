// Choosing a disk, lifting it, and setting it down.
part of world

// A disk centers itself on a fork that's this near to the pointer.
const snap: F32 = 10

// A hand wanders, so a spot that's this near to the one before counts as the same spot.
const wander: F32 = 3

// ## Choosing a disk

// The disk that a press would lift.
pub fn World.target(self) -> Disk? {
  claim if @is_waiting() or @mode.is_run() { result is none }
  claim if @mode is :planning(allowed) and result is some(turning) {
    plan.has_room_for(turning, @history, allowed)
  }

  proof plan.last_turn_has_a_place(@history)
  if @is_waiting() { return none }
  place = try @pointer
  match @mode {
    :free_play if @puzzle is some(posed) => @target_in_puzzle(place, posed)
    :free_play => @last_disk_near(place) else @new_disk_at(place)
    :planning(allowed) => @target_in_plan(place, allowed)
    :running(_) => none
  }
}

// Signposts drift and are carried off by turns, but four turns only come full circle on one disk.
fn World.last_disk_near(self, place: Vec2) -> Disk? {
  last = try @history.last()
  if @keeps_to(last, place) { last.disk } else { none }
}

fn World.new_disk_at(self, place: Vec2) -> Disk {
  Disk.around(@signposts.nearest(place, snap)?.at else place, @radius)
}

// Whether `place` is near enough to a `turn` to take its disk.
fn World.keeps_to(self, turn: Twist, place: Vec2) -> Bool {
  turn.disk.radius == @radius
    and (is_same_spot(turn, place) or (turn.disk.middle() - place).length() < snap)
}

fn is_same_spot(turn: Twist, place: Vec2) -> Bool {
  turn.spot is some(spot) and (spot - place).length() <= wander
}

// ## Lifting it

// On a fork the lever is its stem, so a drag says where the ants will think that home is.
pub fn World.lever_of(self, held: Disk) -> Vec2 {
  @signposts.nearest(held.middle(), 3)?.homeward else vec2(0, -1)
}

// The notches that this disk's next turn goes on from.
fn World.turned_so_far(self, held: Disk) -> Int {
  match @mode {
    :free_play => @angle_in_a_row(held)
    :planning(_) | :running(_) => @angle_in_plan(held)
  }
}

// How many notches this disk has been turned since any other one was.
fn World.angle_in_a_row(self, held: Disk) -> Int {
  if @history.last() is some(last) and last.disk == held { last.to() } else { 0 }
}

// A puzzle's dials only take quarter turns.
fn World.stride(self) -> Int {
  if @puzzle is none { 1 } else { disk.quarter }
}

pub fn World.point(edit self, place: Vec2?) { @pointer = place }

// Moves the pointer, and drags any disk that the hand is holding.
pub fn World.move(edit self, hand: Hand) {
  @pointer = hand.place
  stride = @stride()
  if edit @grip is some(held) { held.drag(hand, stride) }
}

pub fn World.press(edit self, hand: Hand) {
  claim @has_lifted_target(old self, hand.place)

  @pointer = hand.place
  @land()
  held = @target() else return

  // A disk that's pressed well away from its middle is taken by that spot.
  offset = hand.place - held.middle()
  lever = if offset.length() > snap { offset.normalize_or_zero() } else { @lever_of(held) }
  @grip = Grip.pressed(held, lever, hand, from: @turned_so_far(held))
}

pub fn World.release(edit self) {
  if edit @grip is some(held) { held.release() }
}

pub fn World.cancel(edit self) {
  if edit @grip is some(held) and held.is_held() { held.cancel() }
}

// Moves the pointer, for someone who's using keys.
pub fn World.nudge(edit self, by: Vec2) { @point(field.nearest((@pointer else @colony.nest) + by)) }

pub fn World.flick(edit self, notches: Int) {
  claim if old @pointer is some(place) and notches % (old self).stride() == 0 {
    @has_lifted_target(old self, place)
  }

  if notches % @stride() != 0 { return }
  @land()
  held = @target() else return
  twist = Twist { disk: held, notches, spot: @pointer, from: @turned_so_far(held) }
  @grip = Grip.flicked(twist, @lever_of(held))
}

pub fn World.can_undo(self) -> Bool { not @history.is_empty() }

// Turns the last disk back. What the ants have done since then stays done.
pub fn World.undo(edit self) {
  @land()
  last = @history.last() else return
  (@grip, @is_undoing) = (Grip.flicked(last.reversed(), @lever_of(last.disk)), true)
  _ = @history.pop()
}

// ## Landing

// Sets the lifted disk down at once, if there is one.
pub fn World.land(edit self) {
  claim @grip is none and identical(@pointer, old @pointer) and @colony.ticks == old @colony.ticks
  claim if old @puzzle is none { @puzzle is none }
  claim if old @puzzle is none and (old self).is_square() { @will_land_like(old self) }

  // A turn that brings a puzzle's scent back ends the puzzle.
  claim if @puzzle is some(posed) and @scent() != (old self).scent() { @scent() != posed.goal }

  if @set_down() { @end_puzzle_if_solved() }
}

// Puts the lifted disk's turn on record and into the ground. Returns false if there's none to make.
fn World.set_down(edit self) -> Bool {
  twist = (@grip.take() else return false).twist()
  if twist.notches == 0 { return false }

  proof plan.keeps_its_place(@history, twist)
  proof if @mode is :planning(allowed) and not @is_undoing {
    plan.fits_in_its_room(@history, twist, allowed)
  }

  if not replace(edit @is_undoing, false) { @history.push(twist) }

  // The puzzle is set aside until the ground agrees with the history again.
  set_aside = @puzzle.take()
  match @mode {
    :free_play => @turn(twist)
    :planning(_) | :running(_) => @turn_in_order(twist)
  }

  @puzzle = set_aside
  proof if old @is_undoing and old @puzzle is not none and old @grip is some(held) {
    disk.quarters_turn_back(held.disk, -held.notches, twist.notches)
  }

  true
}

fn World.turn(edit self, twist: Twist) {
  proved require @puzzle is none and not @is_waiting() and not @mode.is_run()

  @colony.turn(twist.disk, twist.notches, twist.from)
  @signposts.turn(twist.disk, disk.angle_of(twist.notches))
  @landed.push(twist)
  @revision += 1
}

pub fn World.take_landed(edit self) -> List<Twist> { replace(edit @landed, []) }
