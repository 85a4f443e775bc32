test "a new colony has many heaps, and forks that all point home" {
  var founded = found_colony(each(1..=4))
  expect picnic.heaps_in(founded.ground.crumbs.lying).size >= 18
  expect founded.ground.crumbs.carried > 100

  var readings = 0
  for _ in 0..40 {
    founded.tick()
    readings += founded.readings.size
    expect founded.readings.all(read => read.homeward.dot(founded.nest - read.at) > 0)
  }

  expect readings > 200
}
