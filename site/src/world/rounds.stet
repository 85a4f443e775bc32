// What's special about a round's world, as it's planned and as it runs.
part of world

// A round's colony, whose ants stand still while it's planned.
pub fn World.for_round(seed: Int, cakes: [Cake], twists: Size) -> World {
  var world = World.new(seed)
  world.colony.mark_cakes(cakes)
  world.mode = :planning(twists)
  world
}

// A copy of this world with the `twists` made, in which the ants run for some `ticks` and nothing
// can be turned.
pub fn World.set_off(self, twists: [Twist], ticks: Size) -> World {
  var posts = copy @signposts
  for twist in twists { posts.turn(twist.disk, disk.angle_of(twist.notches)) }
  mode = Mode.running(@colony.ticks + ticks)
  World { colony: with_twists(@colony, twists), signposts: posts, mode, rng: @rng }
}

pub fn with_twists(start: Colony, twists: [Twist]) -> Colony {
  claim result.keeps_all_of(start) and result.ticks == start.ticks and result.bites == start.bites

  var turning = copy start
  for twist in twists { turning.turn(twist.disk, twist.notches) }
  turning
}

// ## Planning

// What the turns so far come to. One that has been let go counts, even if it hasn't landed.
pub fn World.twists(self) -> List<Twist> {
  claim if @mode is :planning(allowed) { result.size <= allowed }
  claim if @mode.is_run() { result.is_empty() }

  if @grip is some(held) and not held.is_held() and not @is_undoing {
    return plan.from_turns(@history + [held.twist()])
  }

  plan.from_turns(@history)
}

// The disk that a press at `place` would lift, in a plan that's `allowed` so many twists.
fn World.target_in_plan(self, place: Vec2, allowed: Size) -> Disk? {
  // The same spot keeps to its disk even if that has come full circle, and so is no twist's.
  if @history.last() is some(last) and not is_same_spot(last, place) {
    if plan.latest_turns(@history).last_where(turn => @keeps_to(turn, place)) is some(turn) {
      return turn.disk
    }
  }

  if @last_disk_near(place) is some(kept) { return kept }
  fresh = @new_disk_at(place)
  has_room = plan.from_turns(@history).size < allowed
  if has_room and @colony.cakes.all(one => one.is_clear_of(fresh)) { fresh } else { none }
}

// All of a disk's turns count, in a row or not, so that the ground is just what a run's will be.
fn World.angle_in_plan(self, held: Disk) -> Int {
  @twists().first_where(twist => twist.disk == held)?.notches else 0
}

// A round's twists keep their order, even when an earlier one is turned again.
fn World.turn_in_order(edit self, twist: Twist) {
  proved require @mode is :planning(_) and not @is_waiting()

  @turn_under(twist, plan.twists_over(twist.disk, @history))
}

// Makes a twist as if it had come before those that are `over` it.
fn World.turn_under(edit self, twist: Twist, over: [Twist]) {
  proved require @puzzle is none and not @is_waiting() and not @mode.is_run()
  proved require every later in over { 0 < later.notches < disk.full_turn and later.from == 0 }
  spec was = (old self).scent()
  claim if over.is_empty() {
    @scent() == twist.disk.turned_further(was, twist.notches, twist.from)
  }

  claim if twist.notches % disk.quarter == 0 {
    every cell: Cell {
      @scent()[cell] == was[quarters_under(cell, twist.disk, -twist.notches, over)]
    }
  }

  for left, later in reverse over {
    invariant every cell: Cell {
      @scent()[plan.carried(cell, over[..left])] == was[plan.carried(cell, over)]
    }

    invariant if over.is_empty() { @scent() == was }

    @turn(later.reversed())
  }

  @turn(twist)
  spec bared = @scent()
  for done, later in over {
    invariant every cell: Cell { @scent()[cell] == bared[plan.uncarried(cell, over[..done])] }
    invariant if over.is_empty() { @scent() == bared }

    @turn(later)
  }
}
