test "a single crumb is drawn on its cell, about as large as one in an ant's jaws" {
  var crumbs = field.empty_layer()
  crumbs[5000] = 1
  [lump] = lumps_in(crumbs) else panic("not one lump")
  expect (lump.at - field.middle(5000)).length() < 1 and lump.radius > 0.45
}
