test "scent, crumbs and mistakes all turn together" {
  var ground = Ground.new()
  (right, below) = (field.cell(110, 100), field.cell(100, 110))
  ground.scent[right] = 500
  ground.crumbs.drop(right)
  ground.record_mistake(right)
  ground.turn(Disk { column: 100, row: 100, radius: 20 }, disk.quarter)
  expect (ground.scent[below], ground.crumbs.lying[below], ground.mistakes[below]) == (500, 1, 1)
  expect (ground.scent[right], ground.crumbs.lying[right], ground.mistakes[right]) == (0, 0, 0)
}

test "a crumb can be picked up once, and is then stored or put down" {
  var ground = Ground.new()
  for _ in 0..2 { ground.crumbs.drop(7) }
  expect ground.crumbs.pick_up(7) and ground.crumbs.pick_up(7) and not ground.crumbs.pick_up(7)
  ground.crumbs.store()
  expect (ground.crumbs.carried, ground.crumbs.stored, ground.crumbs.lying[9]) == (1, 1, 0)
  expect ground.crumbs.put_down(9)
  expect (ground.crumbs.carried, ground.crumbs.stored, ground.crumbs.lying[9]) == (0, 1, 1)
}
