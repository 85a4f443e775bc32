import shading { vec2 }
import ./scent
import ./testing/roads { lay_road }

pub fn road_on(dial: Disk, smells: Layer) -> Int {
  var count = 0
  for cell, parts in smells {
    if F32(parts) / 256 >= scent.road and dial.holds(cell) { count += 1 }
  }

  count
}

test "each dial overlaps another, with forks in a corner or with none at all" (seed: u8) {
  var rng = random.new(seed)
  forks: List<Vec2> = if seed % 2 == 0 { [] } else { [vec2(3, 3), vec2(30, 8), vec2(60, 30)] }
  all_road = List.filled(field.cell_count, u16(1000))
  dials = Puzzle.new(most_dials, all_road, forks, edit rng).dials()
  expect dials.size == most_dials
  for dial in dials {
    expect dials.any(other => other != dial and (other.middle() - dial.middle()).length() < 42)
  }
}

// Every dial that holds 50 cells of road, found by going around each such cell.
fn good_dials(smells: Layer) -> List<Disk> {
  var held = List.filled(field.cell_count, 0), found = List<Disk>()
  for cell, parts in smells {
    if F32(parts) / 256 < scent.road { continue }
    for row in max(field.row(cell) - 25, 25)..min(field.row(cell) + 26, field.height - 25) {
      for column in max(field.column(cell) - 25, 25)..min(
        field.column(cell) + 26,
        field.width - 25,
      ) {
        dial = Disk { column, row, radius: 25 }
        if not dial.holds(cell) { continue }
        held[field.cell(column, row)] += 1
        if held[field.cell(column, row)] == 50 { found.push(dial) }
      }
    }
  }

  found
}

// Whether a dial overlaps one of the others, and is far enough from them all to be told apart.
fn goes_with(dial: Disk, others: [Disk]) -> Bool {
  gaps = others.map(other => (other.middle() - dial.middle()).length())
  gaps.all(gap => gap >= 26) and gaps.any(gap => gap < 41)
}

test "on any scraps of road, each dial holds enough, and none is left out that would fit" (
  seed: u32,
) {
  set_time_limit(300s)
  var rng = random.new(seed), smells: Layer = field.empty_layer(), forks = List<Vec2>()
  for _ in 0..rng.below(4) {
    (from, heading) =
      (vec2(F32(rng.float()), F32(rng.float())) * field.size, F32(rng.float()) * tau)
    lay_road(edit smells, from, heading, rng.below(45), if rng.chance(0.2) { 0.5 } else { 15 })
    forks.push(from + direction(heading) * F32(rng.below(80)))
  }

  (wanted, good) = (1 + rng.below(most_dials), good_dials(smells))
  dials = Puzzle.new(wanted, smells, forks, edit rng).dials()
  if good.is_empty() {
    expect dials.size == 1
    return
  }

  expect 1 <= dials.size <= wanted and dials.all(dial => road_on(dial, smells) >= 50)
  expect dials.size == 1 or dials.all(dial => goes_with(dial, dials.filter(other => other != dial)))
  expect dials.size == wanted or not good.any(dial => goes_with(dial, dials))
}

test "a fork on a scrap of road doesn't cost a puzzle the dials that there's room for elsewhere" {
  var rng = random.new(each(1..=5)), smells: Layer = field.empty_layer()
  lay_road(edit smells, vec2(30, 40), 0, 20)
  lay_road(edit smells, vec2(200, 150), 0, 90)
  dials = Puzzle.new(most_dials, smells, [vec2(40, 40)], edit rng).dials()
  expect dials.size == most_dials and dials.all(dial => road_on(dial, smells) >= 50)
}

// Only the dial in the field's corner reaches all of these cells.
test "50 cells of road are enough for a dial, and 49 aren't" {
  var rng = random.new(1), smells: Layer = field.empty_layer()
  (road_cells, corner) = (each(49, 50), Disk { column: 25, row: 25, radius: 25 })
  for k in 0..road_cells - 2 { smells[field.cell(20 + k % 8, 20 + k / 8)] = 410 }
  (smells[field.cell(0, 20)], smells[field.cell(20, 0)], smells[field.cell(30, 30)]) =
    (410, 410, 409)
  dials = Puzzle.new(most_dials, smells, [vec2(200, 100)], edit rng).dials()
  expect dials == [if road_cells == 50 { corner } else { Disk.around(vec2(200, 100), 25) }]
}
