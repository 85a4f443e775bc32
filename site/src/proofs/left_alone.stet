// What becomes of a colony that's left to itself. Claims compare a run with this, which knows
// nothing of frames, paces or deeds. The page runs none of it.
part of world

fn ticked(before: Colony) -> Colony {
  var after = copy before
  after.is_scent_set = false
  after.tick()
  if after.ticks % (2 * ticks_per_second) == 0 { after.feed() }
  after
}

// Whether `start` is exactly `end` after this many ticks.
pub spec fn lives_to(start: Colony, ticks: Int, end: Colony) -> Bool {
  if ticks <= 0 { return identical(start, end) }
  if ticked(start) returns next { lives_to(next, ticks - 1, end) }
}

pub proof fn lives_on(start: Colony, first: Int, middle: Colony, more: Int, end: Colony) {
  require first >= 0 and lives_to(start, first, middle)
  require more >= 0 and lives_to(middle, more, end)
  claim lives_to(start, first + more, end)

  if first > 0 and ticked(start) returns next { lives_on(next, first - 1, middle, more, end) }
}
