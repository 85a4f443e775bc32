import shading { vec2 }

const sample = Disk { column: 100, row: 100, radius: 20 }

// A hand that's this many cells from the disk's middle.
fn hand_at(offset: Vec2, pixels_per_cell: F32 = 3) -> Hand {
  Hand { pixel: offset * pixels_per_cell, place: sample.middle() + offset, pixels_per_cell }
}

fn pressed() -> Grip { Grip.pressed(sample, vec2(0, -1), hand_at(Vec2.zero())) }

test "a tap gives a quarter turn, even from a shaky hand" {
  var grip = pressed()
  grip.drag(hand_at(vec2(-2, 1)))
  grip.release()
  expect grip.twist().notches == 6
}

test "the lever follows the pointer to the nearest notch" {
  var grip = pressed()
  grip.drag(hand_at(vec2(-30, -29)))
  grip.release()
  expect grip.twist().notches == -3
}

test "a drag doesn't aim from 12 pixels or less, at any zoom" {
  pixels_per_cell = each(F32(1), 4, 16)
  var grip = pressed()
  for (pixel, notches) in [(vec2(-60, 0), -6), (vec2(12, 0), -6), (vec2(0, -12.5), 0)] {
    grip.drag(hand_at(pixel / pixels_per_cell, pixels_per_cell))
    expect grip.notches == notches
  }
}

test "going all the way around turns nothing" {
  var grip = pressed()
  for pull in [vec2(9, 0), vec2(0, 9), vec2(-9, 0), vec2(0, -9)] { grip.drag(hand_at(pull)) }

  expect grip.notches == 24 and grip.twist().notches == 0
}

test "a disk lands within a second of being let go, and not before" {
  var grip = pressed()
  for _ in 0..60 { grip.ease(0.016) }
  expect grip.height == 1 and not grip.has_landed()
  grip.release()
  for _ in 0..60 { grip.ease(0.016) }
  expect grip.has_landed()
}
