import shading { vec2 }

const sample = Disk { column: 100, row: 80, radius: 30 }

// Each of a disk's cells has a number of its own, so that it can be followed. The whole field has
// too many for a u16, so they're counted from the disk's top row.
fn numbered(turning: Disk) -> Layer {
  List.filled_by(field.cell_count, cell => u16.wrap(cell - first_numbered(turning)))
}

fn first_numbered(turning: Disk) -> Int { field.cell(0, turning.row - turning.radius) }

test "a quarter turn takes what was to the right of the middle below it" {
  before = numbered(sample)
  expect sample.turned(before, quarter)[field.cell(97, 100)] == before[field.cell(120, 83)]
}

test "a disk that's asked for beyond a corner stays on the field" {
  expect Disk.around(vec2(-50, 900), 20) == Disk { column: 20, row: 219, radius: 20 }
}

// ## Every size and angle

// The sizes take turns in the field's corners, where a disk touches two edges.
fn in_a_corner(radius: Radius) -> Disk {
  Disk.around(field.size * vec2(F32(radius % 2), F32(radius / 2 % 2)), radius)
}

// Each of the disk's cells is close to where a smooth turn would have left it.
fn expect_close(turning: Disk, turned: Layer, notches: Int) {
  misses = turning.cells_clockwise().map(cell => {
    source = field.middle(Int(turned[cell]) + first_numbered(turning))
    (turning.carry(source, angle_of(notches)) - field.middle(cell)).length()
  })

  widest: F32 = if notches % quarter == 0 { 0.001 } else { 2.2 }
  expect misses.all(miss => miss < widest)
  expect misses.sum() / F32(misses.size) < 1
}

// These are all the twists that a grip can give, and their reverses.
test "at every size and angle, a turn is close to a smooth one, and turning back undoes it" {
  set_time_limit(120s)
  turning = in_a_corner(each(10..=60))
  before = numbered(turning)
  for notches in -full_turn / 2..=full_turn / 2 {
    turned = turning.turned_further(before, notches, 0)
    expect_close(turning, turned, notches)
    expect turning.turned_further(turned, -notches, notches) == before
  }
}

// `turned_further` makes its odd turns clockwise, so the test above doesn't try these as they are.
test "a plain turn that's counterclockwise, or over half way around, is close and can be undone" {
  notches = each(-7, -3, 14, 18, 23, 31)
  turned = sample.turned(numbered(sample), notches)
  expect_close(sample, turned, notches)
  expect sample.turned(turned, -notches) == numbered(sample)
}
