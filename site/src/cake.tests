const sponge = Cake { column: 100, row: 100 }

test "a ring holds the cells that are within eight of its middle" {
  expect sponge.holds(field.cell(108, 100)) and sponge.holds(field.cell(95, 94))
  expect not sponge.holds(field.cell(108, 101)) and not sponge.holds(field.cell(94, 94))
}
