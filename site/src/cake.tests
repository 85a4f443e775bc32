const sponge = Cake { column: 100, row: 100 }

test "a ring holds the cells that are within eight of its middle" {
  expect sponge.holds(field.cell(108, 100)) and sponge.holds(field.cell(95, 94))
  expect not sponge.holds(field.cell(108, 101)) and not sponge.holds(field.cell(94, 94))
}

test "no disk of a round's size that's clear of a ring holds any cell of it" {
  ring = List.filled_by(field.cell_count, cell => cell).filter(cell => sponge.holds(cell))
  for row in 60..=140 {
    for column in 60..=140 {
      turning = Disk { column, row, radius: 20 }
      expect sponge.is_clear_of(turning) == ((turning.middle() - sponge.middle()).length() > 28.5)
      if sponge.is_clear_of(turning) { expect not ring.any(cell => turning.holds(cell)) }
    }
  }
}
