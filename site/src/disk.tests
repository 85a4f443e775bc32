import shading { vec2 }

const sample = Disk { column: 100, row: 80, radius: 30 }

// Each cell near the sample disk has a number of its own, so that it can be followed.
fn numbered() -> Layer { List.filled_by(field.cell_count, cell => u16.wrap(cell)) }

test "a quarter turn takes what was to the right of the middle below it" {
  expect sample.turned(numbered(), quarter)[field.cell(97, 100)] == field.cell(120, 83)
}

test "each turn leaves every cell close to where a smooth turn would" {
  notches = each(-7, -3, 1, 2, 3, 4, 5, 10, 12, 18, 23, 31)
  turned = sample.turned(numbered(), notches)
  for cell in 0..field.cell_count {
    if not sample.holds(cell) { continue }
    ideal = sample.carry(field.middle(Int(turned[cell])), angle_of(notches))
    expect (ideal - field.middle(cell)).length() < 2.5
  }
}

test "turning back undoes any turn exactly" {
  notches = each(1, 3, 5, 6, 9, 14)
  turned = sample.turned(numbered(), notches)
  expect turned != numbered()
  expect sample.turned(turned, -notches) == numbered()
}

test "a disk that's asked for beyond a corner stays on the field" {
  expect Disk.around(vec2(-50, 900), 20) == Disk { column: 20, row: 219, radius: 20 }
}

// ## Every size and angle

// The sizes take turns in the field's corners, where a disk touches two edges.
fn in_a_corner(radius: Radius) -> Disk {
  Disk.around(field.size * vec2(F32(radius % 2), F32(radius / 2 % 2)), radius)
}

// The whole field has too many cells for a u16, so they're counted from the disk's top row.
fn first_numbered(turning: Disk) -> Int { field.cell(0, turning.row - turning.radius) }

// How far each of the disk's cells is from where a smooth turn would have left it.
fn misses(turning: Disk, turned: Layer, notches: Int) -> List<F32> {
  var distances = List<F32>()
  for cell in turning.cells_clockwise() {
    source = field.middle(Int(turned[cell]) + first_numbered(turning))
    distances.push((turning.carry(source, angle_of(notches)) - field.middle(cell)).length())
  }

  distances
}

// These are all the twists that a grip can give, and their reverses.
test "at every size and angle, a turn is close to a smooth one, and turning back undoes it" {
  set_time_limit(120s)
  turning = in_a_corner(each(10..=60))
  before: Layer = List.filled_by(field.cell_count, cell => u16.wrap(cell - first_numbered(turning)))
  for notches in -full_turn / 2..=full_turn / 2 {
    turned = turning.turned_further(before, notches, 0)
    distances = misses(turning, turned, notches)
    widest: F32 = if notches % quarter == 0 { 0.001 } else { 2.2 }
    expect distances.all(distance => distance < widest)
    expect distances.sum() / F32(distances.size) < 1
    expect turning.turned_further(turned, -notches, notches) == before
  }
}
