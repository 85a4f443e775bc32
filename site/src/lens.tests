import random
import shading { vec2 }

const window = vec2(768, 480)

test "zooming in keeps the same place under the pointer" {
  var lens = Lens.new()
  pixel = vec2(200, 100)
  lens.follow(pixel, pixel, 3, window)
  expect (lens.place_under(pixel, window) - vec2(100, 50)).length() < 0.01
  expect lens.camera(window).size == vec2(128, 80)
}

test "the field can't be dragged out of sight, or zoomed out to a dot" {
  var lens = Lens.new()
  lens.follow(vec2(0, 0), vec2(5000, 5000), 2, window)
  expect lens.camera(window).top_left == vec2(0, 0)
  lens.follow(vec2(0, 0), vec2(0, 0), 0.01, window)
  expect lens.camera(window) == Camera2d { top_left: vec2(0, 0), size: field.size }
}

test "any place can be brought into view, in any window and at any zoom" (seed: u32) {
  var rng = random.new(seed), lens = Lens.new()
  size = vec2(F32(rng.float()), F32(rng.float())) * 2000 + 100
  for _ in 0..5 {
    lens.follow(size / 2, size / 2, F32(rng.float()) * 5 + 0.1, size)
    place = vec2(F32(rng.float()), F32(rng.float())) * field.size
    lens.bring_into_view(place, size)
    camera = lens.camera(size)
    share = (place - camera.top_left) / camera.size
    expect 0 <= share.x <= 1 and 0 <= share.y <= 1
  }
}

test "a place that's well in view already moves nothing" {
  var lens = Lens.new()
  lens.follow(window / 2, window / 2, 3, window)
  before = lens.camera(window)
  lens.bring_into_view(field.size / 2 + vec2(30, -20), window)
  expect lens.camera(window) == before
}

test "fitted places are inside the margins with room for the mound, in any window" (seed: u32) {
  var rng = random.new(seed)
  size = vec2(F32(rng.float()), F32(rng.float())) * 2000 + 320
  margins = Margins {
    left: F32(rng.below(200)),
    top: F32(rng.below(200)),
    bottom: F32(rng.below(100)),
  }

  places = List.filled_by(
    1 + rng.below(5),
    _ => vec2(F32(rng.float()), F32(rng.float())) * (field.size - 28) + 14,
  )
  var lens = Lens.fitting(places.map(sight_of_place), [margins, Margins { left: size.x }], size)
  low = lens.place_under(vec2(margins.left, margins.top), size) + 13
  high = lens.place_under(size - vec2(0, margins.bottom), size) - 13
  expect places.all(place => low.x < place.x < high.x and low.y < place.y < high.y)
}

test "zooming in on a fitted view keeps the same place under the pointer" {
  var lens =
    Lens.fitting([sight_of_place(vec2(151, 202))], [Margins { top: 150, bottom: 60 }], window)
  pixel = vec2(200, 300)
  before = lens.place_under(pixel, window)
  lens.follow(pixel, pixel, 3, window)
  expect (lens.place_under(pixel, window) - before).length() < 0.01
}

// Round 1's cake and nest, on a phone whose controls begin this far down.
const sights = [sight_of_place(vec2(151, 202)), sight_of_place(vec2(192, 120))]

fn phone(controls_top: F32) -> Layout {
  Layout {
    window: vec2(568, 320),
    words: [Box { low: vec2(12, 8), high: vec2(284, 180) }],
    controls: Box { low: vec2(4, controls_top), high: vec2(564, 316) },
  }
}

test "a view is only fitted again if something in it is hidden" {
  (low, high) = (phone(262), phone(214))
  var lens = Lens.fitting(sights, low.choices(), low.window)
  opened = lens.camera(low.window)
  lens.keep_clear(sights, high)
  raised = lens.camera(high.window)
  lens.keep_clear(sights, low)
  expect raised != opened and lens.camera(low.window) == raised
}

test "a zoom, a pan or an arrow key that changes nothing hasn't moved the view" {
  over = phone(262)
  var lens = Lens.fitting(sights, over.choices(), over.window)
  lens.bring_into_view(lens.middle + 1, over.window)
  lens.follow(vec2(400, 100), vec2(400, 100), 1, over.window)
  expect not lens.is_moved

  if each(true, false) {
    lens.bring_into_view(vec2(10, 10), over.window)
  } else {
    lens.follow(vec2(400, 100), vec2(401, 100), 1, over.window)
  }

  expect lens.is_moved
}

test "dials anywhere on the field are shown whole and clear, in any window" (seed: u32) {
  var rng = random.new(seed)
  size = vec2(F32(rng.below(1 + rng.below(2000))), F32(rng.below(1 + rng.below(1000)))) + 320
  words = Box { low: vec2(12, 8), high: vec2(292, F32(80 + rng.below(60))) }
  tally = Box { low: vec2(size.x - 200, 14), high: vec2(size.x - 20, 60) }
  controls = Box { low: vec2(4, size.y - F32(50 + rng.below(110))), high: size - 4 }
  dials = List.filled_by(
    1 + rng.below(6),
    _ => Disk.around(vec2(F32(rng.float()), F32(rng.float())) * field.size, 25),
  )

  var lens = Lens.new(middle: dials[0].middle())
  lens.keep_clear(dials.map(sight_of_dial), Layout {
    window: size,
    words: [words, tally],
    controls,
  })

  camera = lens.camera(size)
  for dial in dials {
    for k in 0..24 {
      on_rim = dial.middle() + shading.direction(F32(k) * 0.2618) * 25.5
      pixel = (on_rim - camera.top_left) / camera.size * size
      expect -0.5 < pixel.x < size.x + 0.5 and -0.5 < pixel.y < size.y + 0.5
      expect not [words, tally, controls].any(box => {
        box.low.x < pixel.x < box.high.x and box.low.y < pixel.y < box.high.y
      })
    }
  }
}

test "in another window, a fitted view is the usual one again, or keeps the person's zoom" {
  (over, upright) = (phone(214), vec2(320, 568))
  var lens = Lens.fitting(sights, over.choices(), over.window)
  is_zoomed = each(true, false)
  if is_zoomed { lens.follow(vec2(400, 100), vec2(400, 100), 4, over.window) }
  scale = if is_zoomed { lens.scale_in(over.window) } else { Lens.new().scale_in(upright) }
  lens.resize(upright)
  camera = lens.camera(upright)
  expect lens.scale_in(upright) == scale and camera.top_left.x >= 0
  expect camera.top_left.x + camera.size.x <= field.size.x
}
