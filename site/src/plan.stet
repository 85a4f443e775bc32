// A round's plan is what its turns come to. The turns of one disk are one twist, by their sum, and
// whole turns are none. A plan keeps only the twists' disks, angles and order.
import ./disk { Disk }
import ./field { Cell }
import ./grip { Twist }

part proofs/lining_up

spec fn places(turning: Disk, line: [Twist]) -> Int { line.count(twist => twist.disk == turning) }

spec fn angle_in(turns: [Twist], turning: Disk) -> Int {
  turns.sum(turn => if turn.disk == turning { turn.notches } else { 0 })
}

pub fn from_turns(turns: [Twist]) -> List<Twist> {
  claim every twist in result {
    0 < twist.notches < disk.full_turn and twist.spot is none and twist.from == 0
  }

  claim every k in 1..result.size { result[k - 1].disk != result[k].disk }
  claim identical(result, lasting(lined_up(turns)))

  // A disk has at most one twist, whose angle is the sum of all its turns.
  claim every turning: Disk { places(turning, result) <= 1 }
  claim every turning: Disk {
    angle_in(result, turning) == angle_in(turns, turning).floor_mod(24)
  } by {
    adds_up(turns, turning)
  }

  proof lines_up_well(turns)
  without_whole_turns(line_up(turns))
}

// The twists in their order. The disk that was turned last keeps its place even if it has come full
// circle, or else four quarter turns would move it behind the others, and not restore the scent.
fn line_up(turns: [Twist]) -> List<Twist> {
  claim identical(result, lined_up(turns))

  var line = List<Twist>()
  for turn in turns { line = with_turn(line, turn) }
  line
}

fn with_turn(line: [Twist], turn: Twist) -> List<Twist> {
  claim identical(result, line_after(line, turn))

  at = line.find_where(twist => twist.disk == turn.disk)
    else return without_whole_turns(line) + [turned(turn.disk, turn.notches)]
  changed = turned(turn.disk, line[at].notches + turn.notches)
  without_whole_turns(line[..at]) + [changed] + without_whole_turns(line[at + 1..])
}

fn turned(turning: Disk, notches: Int) -> Twist {
  Twist { disk: turning, notches: notches.floor_mod(disk.full_turn) }
}

fn without_whole_turns(line: [Twist]) -> List<Twist> { line.filter(twist => twist.notches != 0) }

// The twists that have to be taken off a disk before it's turned again, and then made afresh. Those
// are the ones after its own, unless they're all clear of it.
pub fn twists_over(turning: Disk, turns: [Twist]) -> List<Twist> {
  claim identical(result, lying_over(turning, turns))
  claim every twist in result { 0 < twist.notches < disk.full_turn and twist.from == 0 }

  proof lines_up_well(turns)
  line = line_up(turns)
  at = line.find_where(twist => twist.disk == turning) else return []
  later = without_whole_turns(line[at + 1..])
  if later.any(twist => twist.disk.overlaps(turning)) { later } else { [] }
}

// The latest turn of each twist, with the most recent last.
pub fn latest_turns(turns: [Twist]) -> List<Twist> {
  claim every turn in result { has_place(turn.disk, lined_up(turns)) }
  claim every turn in result {
    any other in turns { other.disk == turn.disk }
  }

  positions =
    from_turns(turns).filter_map(twist => turns.find_last_where(it => it.disk == twist.disk))
  positions.sorted().map(at => turns[at])
}
