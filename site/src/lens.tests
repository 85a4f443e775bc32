import shading { vec2 }

const window = vec2(768, 480)

test "zooming in keeps the same place under the pointer" {
  var lens = Lens.new()
  pixel = vec2(200, 100)
  lens.follow(pixel, pixel, 3, window)
  expect (lens.place_under(pixel, window) - vec2(100, 50)).length() < 0.01
  expect lens.camera(window).size == vec2(128, 80)
}

test "the field can't be dragged out of sight, or zoomed out to a dot" {
  var lens = Lens.new()
  lens.follow(vec2(0, 0), vec2(5000, 5000), 2, window)
  expect lens.camera(window).top_left == vec2(0, 0)
  lens.follow(vec2(0, 0), vec2(0, 0), 0.01, window)
  expect lens.camera(window) == Camera2d { top_left: vec2(0, 0), size: field.size }
}
