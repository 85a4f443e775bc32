// What's special about a round's world, as it's planned and as it runs.
part of world

// A round's colony, whose ants stand still while it's planned.
pub fn World.for_round(seed: Int, cakes: [Cake], twists: Size) -> World {
  var world = World.new(seed)
  world.colony.mark_cakes(cakes)
  world.bounds = Bounds { twists, last_tick: world.colony.ticks }
  world
}

// A copy of this world with the `twists` made, in which the ants run for some `ticks` and nothing
// can be turned.
pub fn World.set_off(self, twists: [Twist], ticks: Size) -> World {
  var posts = copy @signposts
  for twist in twists { posts.turn(twist.disk, disk.angle_of(twist.notches)) }
  bounds = Bounds { twists: 0, last_tick: @colony.ticks + ticks }
  World { colony: with_twists(@colony, twists), signposts: posts, bounds, rng: @rng }
}

pub fn with_twists(start: Colony, twists: [Twist]) -> Colony {
  claim result.keeps_all_of(start) and result.ticks == start.ticks and result.bites == start.bites

  var turning = copy start
  for twist in twists { turning.turn(twist.disk, twist.notches) }
  turning
}

pub spec fn World.is_run(self) -> Bool { @bounds?.twists == 0 }

pub fn World.is_stopped(self) -> Bool {
  @bounds is some(bounds) and @colony.ticks >= bounds.last_tick
}

// What the turns so far come to. One that has been let go counts, even if it hasn't landed.
pub fn World.twists(self) -> List<Twist> {
  claim if @bounds is some(bounds) { result.size <= bounds.twists }

  if @grip is some(held) and not held.is_held() and not @is_undoing {
    return plan.from_turns(@history + [held.twist()])
  }

  plan.from_turns(@history)
}

fn World.can_start_twist(self, turning: Disk) -> Bool {
  bounds = @bounds else return true
  plan.from_turns(@history).size < bounds.twists
    and @colony.cakes.all(one => one.is_clear_of(turning))
}

// Makes a twist as if it had come before those that are `over` it.
fn World.turn_under(edit self, twist: Twist, over: [Twist]) {
  proved require @puzzle is none and not @is_waiting() and not @is_run()
  proved require every later in over { 0 < later.notches < disk.full_turn and later.from == 0 }
  spec was = (old self).scent()
  claim if over.is_empty() {
    @scent() == twist.disk.turned_further(was, twist.notches, twist.from)
  }

  claim if twist.notches % disk.quarter == 0 {
    every cell: Cell {
      @scent()[cell] == was[quarters_under(cell, twist.disk, -twist.notches, over)]
    }
  }

  for left, later in reverse over {
    invariant every cell: Cell {
      @scent()[plan.carried(cell, over[..left])] == was[plan.carried(cell, over)]
    }

    invariant if over.is_empty() { @scent() == was }

    @turn(later.reversed())
  }

  @turn(twist)
  spec bared = @scent()
  for done, later in over {
    invariant every cell: Cell { @scent()[cell] == bared[plan.uncarried(cell, over[..done])] }
    invariant if over.is_empty() { @scent() == bared }

    @turn(later)
  }
}
