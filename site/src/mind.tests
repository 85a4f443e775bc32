const straight_on = Trail { bearing: 0, strength: 20 }
const branches_ahead = Fork { stem: 16, branches: (29, 3) }
const stem_ahead = Fork { stem: 3, branches: (16, 22) }

fn on_road(seen: Fork? = none) -> Senses { Senses { trails: [straight_on], fork: seen } }

fn walk(edit mind: Mind, steps: Int, edit rng: Rng) {
  for _ in 0..steps { _ = mind.think(on_road(), edit rng) }
}

fn loaded(edit rng: Rng) -> Mind {
  var mind = Mind.new()
  mind.take_crumb()
  walk(edit mind, fork_length, edit rng)
  mind
}

fn mood_at(seen: Fork, mind: Mind) -> Mood {
  var rng = random.new(1), thinking = copy mind
  thinking.think(on_road(seen), edit rng).mood
}

test "an ant turns around just when a fork says that it's going the wrong way" {
  var rng = random.new(1)
  expect mood_at(branches_ahead, Mind.new()) == :sure
  expect mood_at(stem_ahead, Mind.new()) == :turned_back
  expect mood_at(branches_ahead, loaded(edit rng)) == :turned_back
  expect mood_at(stem_ahead, loaded(edit rng)) == :sure
}

test "an ant that's sent back twice lays less, and pushes through the next fork" {
  var rng = random.new(1), mind = loaded(edit rng)
  for _ in 0..2 {
    move = mind.think(on_road(branches_ahead), edit rng)
    expect move.mood == :turned_back and move.turn.is_near(pi, 0.001)
    walk(edit mind, 20, edit rng)
  }

  move = mind.think(on_road(branches_ahead), edit rng)
  expect move.mood == :sure and 0 < move.drops < road_drops / 2
}

test "a seeker whose road ends searches, and then starts for home" {
  var rng = random.new(1), mind = Mind.new()
  for _ in 0..7 { expect mind.think(Senses {}, edit rng).mood == :lost }
  expect mind.errand == :seeking
  expect mind.think(Senses {}, edit rng).turn > 2.5
  expect mind.errand == :returning
}

test "seekers share themselves between two branches, but loaded ants take the stronger" {
  var rng = random.new(1), seekers_on_weak = 0
  ways = Senses {
    trails: [Trail { bearing: -0.5, strength: 40 }, Trail { bearing: 0.5, strength: 10 }],
  }

  for _ in 0..200 {
    var seeker = Mind.new(), carrier = loaded(edit rng)
    walk(edit seeker, 150, edit rng)
    if seeker.think(ways, edit rng).turn > 0 { seekers_on_weak += 1 }
    expect carrier.think(ways, edit rng).turn < 0
  }

  expect 60 < seekers_on_weak < 100
}

test "an ant that has walked for too long lays nothing, and in the end gives up" {
  var rng = random.new(1), mind = loaded(edit rng)
  walk(edit mind, laying_limit, edit rng)
  expect mind.think(on_road(), edit rng).drops == 0 and not mind.has_given_up()
  walk(edit mind, trip_limit - laying_limit, edit rng)
  expect mind.has_given_up()
}
