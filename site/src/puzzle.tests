import shading { vec2 }
import ./scent

pub fn road_on(dial: Disk, smells: Layer) -> Int {
  var count = 0
  for cell, parts in smells {
    if F32(parts) / 256 >= scent.road and dial.holds(cell) { count += 1 }
  }

  count
}

test "each dial overlaps another, with forks in a corner or with none at all" (seed: u8) {
  var rng = random.new(seed)
  forks: List<Vec2> = if seed % 2 == 0 { [] } else { [vec2(3, 3), vec2(30, 8), vec2(60, 30)] }
  dials = Puzzle.new(most_dials, field.empty_layer(), forks, edit rng).dials()
  expect dials.size == most_dials
  for dial in dials {
    expect dials.any(other => other != dial and (other.middle() - dial.middle()).length() < 42)
  }
}
