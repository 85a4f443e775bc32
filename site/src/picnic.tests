const home = vec2(192, 120)

test "a heap is counted as one, and has the crumbs that were asked for" {
  var ground = Ground.new(), rng = random.new(1)
  drop_heap(edit ground, vec2(50, 50), 300, edit rng)
  drop_heap(edit ground, vec2(75, 50), 200, edit rng)
  expect heaps_in(ground.crumbs.lying).size == 2 and ground.crumbs.lying_count() == 500
}

test "with no roads at all, heaps fall near the nest but never on it" {
  var ground = Ground.new(), rng = random.new(1)
  for _ in 0..30 { top_up(edit ground, home, edit rng) }
  heaps = heaps_in(ground.crumbs.lying)
  expect heaps.size >= close_heaps_wanted
  expect heaps.all(heap => 45 < (heap - home).length() < 92)
}
