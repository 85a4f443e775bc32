// Choosing a disk, lifting it, and setting it down.
part of world

// A disk centers itself on a fork that's this near to the pointer.
const snap: F32 = 10

// A hand wanders, so a spot that's this near to the one before counts as the same spot.
const wander: F32 = 3

// The disk that a press would lift.
pub fn World.target(self) -> Disk? {
  claim if @is_waiting() { result is none }
  claim if @bounds is some(bounds) and result is some(turning) {
    plan.has_room_for(turning, @history, bounds.twists)
  }

  proof plan.last_turn_has_a_place(@history)
  if @is_waiting() { return none }
  place = try @pointer

  // Signposts drift and are carried off by turns, but four turns only come full circle on one disk.
  if @turn_to_follow(place) is some(turn) { return turn.disk }
  if @puzzle is some(posed) { return posed.dial_at(place) }
  fresh = Disk.around(@signposts.nearest(place, snap)?.at else place, @radius)
  if @can_start_twist(fresh) { fresh } else { none }
}

// The turn whose disk a turn at `place` takes again. Outside a round that can only be the last one.
fn World.turn_to_follow(self, place: Vec2) -> Twist? {
  last = try @history.last()

  // The same spot keeps to its disk even if that has come full circle, and so is no twist's.
  if @bounds is not none and not is_same_spot(last, place) {
    if plan.latest_turns(@history).last_where(turn => @keeps_to(turn, place)) is some(turn) {
      return turn
    }
  }

  if @keeps_to(last, place) { last } else { none }
}

// Whether `place` is near enough to a `turn` to take its disk.
fn World.keeps_to(self, turn: Twist, place: Vec2) -> Bool {
  // A puzzle's history has only its dials, whose size isn't the person's to choose.
  if @puzzle is not none { return is_same_spot(turn, place) }
  turn.disk.radius == @radius
    and (is_same_spot(turn, place) or (turn.disk.middle() - place).length() < snap)
}

fn is_same_spot(turn: Twist, place: Vec2) -> Bool {
  turn.spot is some(spot) and (spot - place).length() <= wander
}

// On a fork the lever is its stem, so a drag says where the ants will think that home is.
pub fn World.lever_of(self, held: Disk) -> Vec2 {
  @signposts.nearest(held.middle(), 3)?.homeward else vec2(0, -1)
}

// How many notches this disk has been turned since any other one was. In a round it's the angle of
// the disk's twist, so that the ground is just what a run's will be.
fn World.turned_so_far(self, held: Disk) -> Int {
  latest = if @bounds is none {
    @history.last()
  } else {
    @twists().first_where(it => it.disk == held)
  }

  if latest is some(last) and last.disk == held { last.to() } else { 0 }
}

// A puzzle's dials only take quarter turns.
fn World.stride(self) -> Int {
  if @puzzle is none { 1 } else { disk.quarter }
}

pub fn World.point(edit self, place: Vec2?) { @pointer = place }

// Moves the pointer, and drags any disk that the hand is holding.
pub fn World.move(edit self, hand: Hand) {
  @pointer = hand.place
  stride = @stride()
  if edit @grip is some(held) { held.drag(hand, stride) }
}

pub fn World.press(edit self, hand: Hand) {
  claim @has_lifted_target(old self, hand.place)

  @pointer = hand.place
  @land()
  held = @target() else return

  // A disk that's pressed well away from its middle is taken by that spot.
  offset = hand.place - held.middle()
  lever = if offset.length() > snap { offset.normalize_or_zero() } else { @lever_of(held) }
  @grip = Grip.pressed(held, lever, hand, from: @turned_so_far(held))
}

pub fn World.release(edit self) {
  if edit @grip is some(held) { held.release() }
}

pub fn World.cancel(edit self) {
  if edit @grip is some(held) and held.is_held() { held.cancel() }
}

// Moves the pointer, for someone who's using keys.
pub fn World.nudge(edit self, by: Vec2) { @point(field.nearest((@pointer else @colony.nest) + by)) }

pub fn World.flick(edit self, notches: Int) {
  claim if old @pointer is some(place) and notches % (old self).stride() == 0 {
    @has_lifted_target(old self, place)
  }

  if notches % @stride() != 0 { return }
  @land()
  held = @target() else return
  twist = Twist { disk: held, notches, spot: @pointer, from: @turned_so_far(held) }
  @grip = Grip.flicked(twist, @lever_of(held))
}

pub fn World.can_undo(self) -> Bool { not @history.is_empty() }

// Turns the last disk back. What the ants have done since then stays done.
pub fn World.undo(edit self) {
  @land()
  last = @history.last() else return
  (@grip, @is_undoing) = (Grip.flicked(last.reversed(), @lever_of(last.disk)), true)
  _ = @history.pop()
}

// Sets the lifted disk down at once, if there is one.
pub fn World.land(edit self) {
  claim @grip is none and identical(@pointer, old @pointer) and @colony.ticks == old @colony.ticks
  claim if old @puzzle is none { @puzzle is none }
  claim if old @puzzle is none and (old self).is_square() { @will_land_like(old self) }

  // A turn that brings a puzzle's scent back ends the puzzle.
  claim if @puzzle is some(posed) and @scent() != (old self).scent() { @scent() != posed.goal }

  twist = (@grip.take() else return).twist()
  if twist.notches == 0 { return }

  // Only a round's twists keep their order. Elsewhere a turn takes the ground as it lies.
  over = if @bounds is none { [] } else { plan.twists_over(twist.disk, @history) }
  proof if @bounds is some(bounds) and not @is_undoing {
    plan.fits_in_its_room(@history, twist, bounds.twists)
  }

  if not replace(edit @is_undoing, false) { @history.push(twist) }

  // The puzzle is set aside until the ground agrees with the history again.
  set_aside = @puzzle.take()
  @turn_under(twist, over)
  @puzzle = set_aside
  proof if old @is_undoing and old @puzzle is not none and old @grip is some(held) {
    disk.quarters_turn_back(held.disk, -held.notches, twist.notches)
  }

  if @puzzle is some(posed) and posed.is_solved(@colony.ground.scent) {
    (@mended, @afterglow) = (posed.dials(), 1)
    (@puzzle, @history, @wait) = (none, [], wait_seconds)
    @puzzles_solved += 1
  }
}

fn World.turn(edit self, twist: Twist) {
  proved require @puzzle is none and not @is_waiting() and not @is_run()

  @colony.turn(twist.disk, twist.notches, twist.from)
  @signposts.turn(twist.disk, disk.angle_of(twist.notches))
  @landed.push(twist)
  @revision += 1
}

pub fn World.take_landed(edit self) -> List<Twist> { replace(edit @landed, []) }
