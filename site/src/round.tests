import random
import ./attempt { Attempt }
import ./picnic
import ./scent
import ./testing/playing { run_out, tap }

test "each cake is a heap of its own, and from round 3 on there are more cakes than twists" {
  number = each(1..=count)
  opened = Attempt.new(number)
  heaps = picnic.heaps_in(opened.world().colony.ground.crumbs.lying).map(field.cell_at)
  cakes = opened.round.cakes
  expect cakes.all(one => heaps.count(heap => one.holds(heap)) == 1)
  expect heaps.count(heap => cake.is_in_a_ring(heap, cakes)) == cakes.size
  expect number < 3 or cakes.size > opened.round.twists
}

test "each round has its own colony, and no fewer cakes or twists than the one before" {
  expect Set.of(all.map(one => one.seed)).size == 8
  for k in 1..count {
    expect all[k].cakes.size >= all[k - 1].cakes.size and all[k].twists >= all[k - 1].twists
  }
}

const idle_bites = [228, 353, 267, 355, 469, 569, 681, 819]

test "doing nothing costs at least twice the limit" {
  set_time_limit(120s)
  number = each(1..=count)
  var idle = Attempt.new(number)
  run_out(edit idle)
  expect idle.stage() == :lost and idle.bites() == idle_bites[number - 1]
  expect idle.bites() >= 2 * idle.round.limit
}

// How many times to tap each of a round's hinted forks.
pub const winning_taps: List<List<Int>> = [
  [1],
  [1],
  [2],
  [2, 2],
  [3, 2],
  [3, 1],
  [3, 3, 2],
  [3, 1, 2],
]

test "the forks that Hint marks show arrows, and some taps on them win, in either order" {
  set_time_limit(120s)
  number = each(1..=count)
  var hinted = Attempt.new(number)
  forks = numbered(number).winning_forks
  is_reversed = each(true, false)
  for step in 0..forks.size {
    k = if is_reversed { forks.size - 1 - step } else { step }
    post = hinted.world().signposts.nearest(forks[k], 1) else panic("no fork")
    expect post.trust > 0.7
    tap(edit hinted, forks[k], winning_taps[number - 1][k])
    expect hinted.twists_left() == hinted.round.twists - step - 1
  }

  run_out(edit hinted)
  expect hinted.stage() == :won
}

test "at most 10 of 50 blind plans win" {
  set_time_limit(1200s)
  number = each(1..=count)
  opened = Attempt.new(number)
  var roads = List<Vec2>(), rng = random.new(number), wins = 0
  for cell, parts in opened.world().colony.ground.scent {
    if scent.is_road(parts) { roads.push(field.middle(cell)) }
  }

  for _ in 0..50 {
    var blind = copy opened
    while blind.twists_left() > 0 { tap(edit blind, roads[rng.below(roads.size)]) }
    blind.carry_out(:go)

    // Bites only add up, so a run that's over the limit needn't be finished.
    while blind.stage() == :running and blind.bites() <= blind.round.limit { blind.advance(1) }
    if blind.stage() == :won { wins += 1 }
  }

  expect wins <= 10
}
