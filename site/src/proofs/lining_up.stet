// What's proved of a plan's twists: that they keep within a limit, and stay in their order. The
// page runs none of this.
part of plan

pub spec fn lasting(line: [Twist]) -> [Twist] { line.filter(twist => twist.notches != 0) }

pub spec fn lined_up(turns: [Twist]) -> [Twist] {
  last = turns.last() else return []
  line_after(lined_up(turns[..turns.size - 1]), last)
}

spec fn line_after(line: [Twist], turn: Twist) -> [Twist] {
  opaque

  at = line.find_where(twist => twist.disk == turn.disk)
    else return lasting(line) + [Twist { disk: turn.disk, notches: turn.notches.floor_mod(24) }]
  changed = Twist { disk: turn.disk, notches: (line[at].notches + turn.notches).floor_mod(24) }
  lasting(line[..at]) + [changed] + lasting(line[at + 1..])
}

pub spec fn has_place(turning: Disk, line: [Twist]) -> Bool {
  any twist in line { twist.disk == turning }
}

spec fn is_well_formed(line: [Twist]) -> Bool {
  (every twist in line {
    0 <= twist.notches < 24 and twist.spot is none and twist.from == 0
  }) and every turning: Disk { places(turning, line) <= 1 }
}

proof fn lines_up_well(turns: [Twist]) {
  claim is_well_formed(lined_up(turns))

  if turns.last() is some(last) {
    lines_up_well(turns[..turns.size - 1])
    stays_well_formed(lined_up(turns[..turns.size - 1]), last)
  }
}

proof fn stays_well_formed(line: [Twist], turn: Twist) {
  require is_well_formed(line)
  claim is_well_formed(line_after(line, turn))

  prove every turning: Disk { places(turning, line_after(line, turn)) <= 1 } by {
    if line.find_where(twist => twist.disk == turn.disk) is some(at) {
      prove places(turning, line)
        == places(turning, line[..at])
          + places(turning, [line[at]])
          + places(turning, line[at + 1..])
      lasting_adds_no_place(turning, line[..at])
      lasting_adds_no_place(turning, line[at + 1..])
    } else {
      prove places(turn.disk, line) == 0
      lasting_adds_no_place(turning, line)
    }
  }
}

proof fn lasting_adds_no_place(turning: Disk, line: [Twist]) {
  claim places(turning, lasting(line)) <= places(turning, line)
}

// ## The angles

proof fn adds_up(turns: [Twist], turning: Disk) {
  claim angle_in(lined_up(turns), turning) == angle_in(turns, turning).floor_mod(24)

  if turns.last() is some(last) {
    earlier = turns[..turns.size - 1]
    adds_up(earlier, turning)
    lines_up_well(earlier)
    adds_a_turn(lined_up(earlier), last, turning)
  }
}

proof fn adds_a_turn(line: [Twist], turn: Twist, turning: Disk) {
  require is_well_formed(line)

  spec was = angle_in(line, turning)
  claim angle_in(line_after(line, turn), turning)
    == if turn.disk == turning { (was + turn.notches).floor_mod(24) } else { was }

  unfold line_after(line, turn)
  if line.find_where(twist => twist.disk == turn.disk) is some(at) {
    (earlier, later) = (line[..at], line[at + 1..])
    prove was
      == angle_in(earlier, turning) + angle_in([line[at]], turning) + angle_in(later, turning)
    prove places(turning, line)
      == places(turning, earlier) + places(turning, [line[at]]) + places(turning, later)
    lasting_keeps_angles(earlier, turning)
    lasting_keeps_angles(later, turning)
  }
}

proof fn lasting_keeps_angles(line: [Twist], turning: Disk) {
  claim angle_in(lasting(line), turning) == angle_in(line, turning)
  claim if places(turning, line) == 0 { angle_in(line, turning) == 0 }
}

// ## The limit

// These turns have never come to more than `limit` twists, so turning back can't either.
pub spec fn stays_within(turns: [Twist], limit: Int) -> Bool {
  lined_up(turns).size <= limit
    and (turns.is_empty() or stays_within(turns[..turns.size - 1], limit))
}

pub spec fn has_room_for(turning: Disk, turns: [Twist], limit: Int) -> Bool {
  has_place(turning, lined_up(turns)) or lasting(lined_up(turns)).size < limit
}

pub proof fn fits_in_its_room(turns: [Twist], turn: Twist, limit: Int) {
  require stays_within(turns, limit) and has_room_for(turn.disk, turns, limit)
  claim stays_within(turns + [turn], limit)
}

pub proof fn last_turn_has_a_place(turns: [Twist]) {
  claim if turns.last() is some(last) { has_place(last.disk, lined_up(turns)) }
}

// ## The order

pub spec fn lying_over(turning: Disk, turns: [Twist]) -> [Twist] {
  opaque

  later = twists_after(turning, lined_up(turns))
  if later.any(twist => twist.disk.overlaps(turning)) { later } else { [] }
}

spec fn twists_after(turning: Disk, line: [Twist]) -> [Twist] {
  at = line.find_where(twist => twist.disk == turning) else return []
  lasting(line[at + 1..])
}

// Turning a disk doesn't change which twists lie over it, even if it comes full circle.
pub proof fn keeps_its_place(turns: [Twist], turn: Twist) {
  claim identical(lying_over(turn.disk, turns + [turn]), lying_over(turn.disk, turns))

  keeps_its_place_in(lined_up(turns), turn)
}

proof fn keeps_its_place_in(line: [Twist], turn: Twist) {
  claim identical(twists_after(turn.disk, line_after(line, turn)), twists_after(turn.disk, line))

  unfold line_after(line, turn)
}

// Where some twists carry a cell to, and where they bring one from.
pub spec fn carried(cell: Cell, twists: [Twist]) -> Cell {
  last = twists.last() else return cell
  last.disk.source(carried(cell, twists[..twists.size - 1]), -last.notches)
}

pub spec fn uncarried(cell: Cell, twists: [Twist]) -> Cell {
  last = twists.last() else return cell
  uncarried(last.disk.source(cell, last.notches), twists[..twists.size - 1])
}

pub proof fn carries_both_ways(twists: [Twist]) {
  claim every cell: Cell { carried(uncarried(cell, twists), twists) == cell }
  claim every cell: Cell { uncarried(carried(cell, twists), twists) == cell }

  if twists.last() is some(last) {
    carries_both_ways(twists[..twists.size - 1])
    disk.turns_back(last.disk, last.notches)
    disk.turns_back(last.disk, -last.notches)
  }
}
