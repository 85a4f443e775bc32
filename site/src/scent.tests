const spot = vec2(50.5, 60.5)

test "a dab is strongest where it's laid, and doesn't reach three cells away" {
  var scent: Layer = field.empty_layer()
  dab(edit scent, spot, 2)
  expect at(scent, spot) == 2
  expect 0 < at(scent, spot + vec2(1, 0)) < 1
  expect at(scent, spot + vec2(0, 3)) == 0
}

test "busy ground soaks up only so much" {
  var scent: Layer = field.empty_layer()
  for _ in 0..1000 { dab(edit scent, spot, 5) }
  expect 129 < at(scent, spot) <= soaked
}

test "a road halves in five and a half seconds, and is gone in a minute" {
  var scent: Layer = field.empty_layer()
  dab(edit scent, spot, 100)
  for _ in 0..27 { fade(edit scent) }
  expect 48 < at(scent, spot) < 52
  for _ in 27..300 { fade(edit scent) }
  expect scent == field.empty_layer()
}

test "a dab in a corner doesn't wrap around to the other side" {
  var scent: Layer = field.empty_layer()
  dab(edit scent, vec2(0.2, 0.2), 5)
  expect scent[0] > 0 and scent[field.width - 1] == 0
}
