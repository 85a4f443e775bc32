// A round's plan is what its turns come to. Turns of one disk in a row are one twist, by their sum,
// and whole turns are none. A plan keeps only the twists' disks, angles and order.
import ./disk
import ./grip { Twist }

pub fn from_turns(turns: [Twist]) -> List<Twist> {
  claim every twist in result {
    0 < twist.notches < disk.full_turn and twist.spot is none and twist.from == 0
  }

  claim every k in 1..result.size { result[k - 1].disk != result[k].disk }

  var twists = List<Twist>()
  for turn in turns {
    var notches = turn.notches
    if twists.last() is some(last) and last.disk == turn.disk {
      notches += last.notches
      _ = twists.pop()
    }

    notches = notches.floor_mod(disk.full_turn)
    if notches != 0 { twists.push(Twist { disk: turn.disk, notches }) }
  }

  twists
}
