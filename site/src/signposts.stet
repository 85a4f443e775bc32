// A signpost stands on each fork that ants have lately read, and points the way that they took for
// home. It's drawn as an arrow, and it also says where a new disk is centered, which way its lever
// points, and where a puzzle's dials go. No ant ever sees one.
import shading { Vec2, direction }
import ./ant { Reading }
import ./disk { Disk }

// Readings that are this close are of the same fork.
const same_fork: F32 = 7

// `trust` rises with each reading and `alarm` with each ant that's sent back. Both fade, and run
// from 0 to 1.
pub data Signpost { at: Vec2, homeward: Vec2, trust: F32 = 0, alarm: F32 = 0 }

pub type Signposts { pub readonly all: List<Signpost> }

pub fn Signposts.new() -> Signposts { Signposts { all: [] } }

// Call this once for each tick.
pub fn Signposts.follow(edit self, readings: [Reading]) {
  for edit post in @all {
    post.trust -= 0.004
    post.alarm *= 0.97
  }

  for reading in readings { @note(reading) }
  @all.retain(post => post.trust > 0)
}

fn Signposts.note(edit self, reading: Reading) {
  // A fork is usually read from a little way down its stem.
  at = reading.at - reading.homeward
  known = @all.find_where(post => (post.at - at).length() < same_fork)
  if known is none { @all.push(Signpost { at, homeward: reading.homeward }) }

  edit post = @all[known else @all.size - 1]
  post.at = post.at.mix(at, 0.06)
  post.homeward = post.homeward.mix(reading.homeward, 0.15).normalize() else reading.homeward
  post.trust = min(post.trust + 0.3, 1)
  if reading.is_turned_back { post.alarm = min(post.alarm + 0.4, 1) }
}

pub fn Signposts.nearest(self, place: Vec2, within: F32) -> Signpost? {
  near = @all.filter(post => (post.at - place).length() < within)
  near.min_by(post => (post.at - place).length().ordered_bits())
}

pub fn Signposts.turn(edit self, turning: Disk, angle: F32) {
  for edit post in @all {
    if not turning.is_under(post.at) { continue }
    post.at = turning.carry(post.at, angle)
    post.homeward = post.homeward.rotate(direction(angle))
  }
}
