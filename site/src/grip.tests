import shading { vec2 }

const sample = Disk { column: 100, row: 100, radius: 20 }

fn pressed() -> Grip { Grip.pressed(sample, vec2(0, -1), sample.middle()) }

test "a tap gives a quarter turn, even from a shaky hand" {
  var grip = pressed()
  grip.drag(sample.middle() + vec2(-2, 1))
  grip.release()
  expect grip.twist().notches == 6
}

test "the lever follows the pointer to the nearest notch" {
  var grip = pressed()
  grip.drag(sample.middle() + vec2(-30, -29))
  grip.release()
  expect grip.twist().notches == -3
}

test "going all the way around turns nothing" {
  var grip = pressed()
  for pull in [vec2(9, 0), vec2(0, 9), vec2(-9, 0), vec2(0, -9)] {
    grip.drag(sample.middle() + pull)
  }

  expect grip.notches == 24 and grip.twist().notches == 0
}

test "a disk lands within a second of being let go, and not before" {
  var grip = pressed()
  for _ in 0..60 { grip.ease(0.016) }
  expect grip.height == 1 and not grip.has_landed()
  grip.release()
  for _ in 0..60 { grip.ease(0.016) }
  expect grip.has_landed()
}
