// Posing a puzzle in the person's own world, and ending it.
part of world

// A hand goes on tapping for a moment after it has solved a puzzle, and mustn't tear the roads.
const wait_seconds: F32 = 2

// Each puzzle that's been solved adds a dial, if the roads have room for it.
pub fn World.pose_puzzle(edit self) {
  proved require @mode == :free_play
  claim @puzzle is not none and not @is_waiting()
  claim if old @puzzle is none and old @grip is none { @puzzle?.goal == (old self).scent() }

  // A disk that's lifted lands first, and its turn is part of the goal.
  claim if old @puzzle is none and (old @grip)?.twist() is some(twist) {
    was = (old self).scent()
    turned = twist.disk.turned_further(was, twist.notches, twist.from)
    @puzzle?.goal == if twist.notches == 0 { was } else { turned }
  }

  @give_up()
  @wait = 0
  forks = @signposts.all.filter(post => post.trust > 0.5).map(post => post.at)
  dial_count = min(@puzzles_solved + 1, puzzle.most_dials)
  posed = Puzzle.new(dial_count, @colony.ground.scent, forks, edit @rng)
  for done, twist in posed.scramble {
    // The scent is the goal, moved by the twists so far. Giving up goes back the same way.
    invariant every cell: Cell {
      @scent()[twisted(cell, posed.scramble[..done])] == posed.goal[cell]
    }

    @turn(twist)
  }

  (@puzzle, @history) = (posed, [])
}

// A puzzle's history has only its dials, whose size isn't the person's to choose.
fn World.target_in_puzzle(self, place: Vec2, posed: Puzzle) -> Disk? {
  if @history.last() is some(last) and is_same_spot(last, place) { return last.disk }
  posed.dial_at(place)
}

fn World.end_puzzle_if_solved(edit self) {
  proved require @grip is none

  if @puzzle is some(posed) and posed.is_solved(@colony.ground.scent) {
    (@mended, @afterglow) = (posed.dials(), 1)
    (@puzzle, @history, @wait) = (none, [], wait_seconds)
    @puzzles_solved += 1
  }
}

// Puts the roads back as they were before the puzzle, if there is one.
pub fn World.give_up(edit self) {
  claim @puzzle is none and @grip is none
  claim if old @puzzle is some(posed) { @scent() == posed.goal }

  @land()
  posed = @puzzle.take() else return
  twists = posed.scramble[..] + replace(edit @history, [])
  for left, twist in reverse twists {
    invariant every cell: Cell { @scent()[twisted(cell, twists[..left])] == posed.goal[cell] }

    @turn(twist.reversed())
    proof disk.quarters_turn_back(twist.disk, twist.notches, -twist.notches)
  }
}
