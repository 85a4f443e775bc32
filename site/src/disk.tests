import shading { vec2 }

const sample = Disk { column: 100, row: 80, radius: 30 }

// Each cell near the sample disk has a number of its own, so that it can be followed.
fn numbered() -> Layer { List.filled_by(field.cell_count, cell => u16.wrap(cell)) }

test "a quarter turn takes what was to the right of the middle below it" {
  expect sample.turned(numbered(), quarter)[field.cell(97, 100)] == field.cell(120, 83)
}

test "each turn leaves every cell close to where a smooth turn would" {
  notches = each(-7, -3, 1, 2, 3, 4, 5, 10, 12, 18, 23, 31)
  turned = sample.turned(numbered(), notches)
  for cell in 0..field.cell_count {
    if not sample.holds(cell) { continue }
    ideal = sample.carry(field.middle(Int(turned[cell])), angle_of(notches))
    expect (ideal - field.middle(cell)).length() < 2.5
  }
}

test "turning back undoes any turn exactly" {
  notches = each(1, 3, 5, 6, 9, 14)
  turned = sample.turned(numbered(), notches)
  expect turned != numbered()
  expect sample.turned(turned, -notches) == numbered()
}

test "a disk that's asked for beyond a corner stays on the field" {
  expect Disk.around(vec2(-50, 900), 20) == Disk { column: 20, row: 219, radius: 20 }
}
