import ./testing/roads { lay_road }

const home = vec2(192, 120)

test "a heap is counted as one, and has the crumbs that were asked for" {
  var ground = Ground.new(), rng = random.new(1)
  drop_heap(edit ground, vec2(50, 50), 300, edit rng)
  drop_heap(edit ground, vec2(75, 50), 200, edit rng)
  expect heaps_in(ground.crumbs.lying).size == 2 and ground.crumbs.lying_count() == 500
}

test "with no roads at all, heaps fall near the nest but never on it" {
  var ground = Ground.new(), rng = random.new(1)
  for _ in 0..30 { top_up(edit ground, home, edit rng) }
  heaps = heaps_in(ground.crumbs.lying)
  expect heaps.size >= close_heaps_wanted
  expect heaps.all(heap => 45 < (heap - home).length() < 92)
}

test "a heap of any size is counted as one, wherever it falls" (seed: u32) {
  var ground = Ground.new(), rng = random.new(seed)
  middle = vec2(F32(rng.float()), F32(rng.float())) * (field.size - 12) + 6
  drop_heap(edit ground, middle, heap_size(edit rng), edit rng)
  expect heaps_in(ground.crumbs.lying).size == 1
}

// Ten heaps, with two near the nest, at the ends of straight roads.
fn ten_heaps(edit rng: Rng) -> Ground {
  var ground = Ground.new()
  for k in 0..10 {
    (heading, length) = (F32(k) * tau / 10, if k < 2 { 70 } else { 95 })
    lay_road(edit ground.scent, home, heading, length)
    drop_heap(edit ground, home + direction(heading) * F32(length), 500, edit rng)
  }

  ground
}

// Far apart they could pass for many heaps, and close together for one.
test "stray crumbs make no difference to when and where new heaps fall" {
  var rng = random.new(1)
  var clean = ten_heaps(edit rng), littered = copy clean
  (across, count, spacing) = each((6, 30, 50), (6, 30, 1), (20, 400, 3), (25, 400, 14))
  for k in 0..count {
    littered.crumbs.drop(field.cell(10 + k % across * spacing, 10 + k / across * spacing))
  }

  var twin_rng = copy rng
  for _ in 0..20 {
    top_up(edit clean, home, edit rng)
    top_up(edit littered, home, edit twin_rng)
  }

  expect heaps_in(littered.crumbs.lying).size == heaps_in(clean.crumbs.lying).size > 14
  expect littered.crumbs.fallen == clean.crumbs.fallen + count
}
