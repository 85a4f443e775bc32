import math { tau }
import random
import shading { Vec2, direction, vec2 }
import test_tabs { BrowserTab, TestColor }
import ./testing/browsing { drag, open_page, press_slowly, press_times }
import ./testing/looking { color_at, grid, look, picture, picture_around }

with test_tabs

fn open_feeding(zooms: Int = 0) -> BrowserTab {
  tab = open_page()
  press_slowly(tab, ["Pause", "Feed"])
  press_times(tab, "i", zooms)
  tab
}

// What's drawn around the cell (370, 84) of the usual view, after one press there.
fn after_slip(pixels: F32, by_finger: Bool = false) -> List<TestColor> {
  tab = open_feeding()
  drag(tab, vec2(370, 84) * 3, [vec2(pixels, 0)], by_finger)
  seen = picture(tab, vec2(358, 84))
  tab.close()
  seen
}

test "with Feed, a tap that slips up to 12 pixels drops the heap that a still one does" {
  set_time_limit(600s)
  (fed, unfed) = (after_slip(0), picture(open_feeding(), vec2(358, 84)))
  expect [fed == unfed, after_slip(13) == unfed] == [false, true]
  slipped = [after_slip(5), after_slip(12), after_slip(12, by_finger: true)]
  expect slipped.map(seen => seen == fed) == [true, true, true]
}

test "with Feed and zoomed in, a slip of 12 pixels leaves the view alone, and a drag of 60 pans it" {
  set_time_limit(600s)
  tab = open_feeding(zooms: 2)
  (far_off, from) = (vec2(300, 360), vec2(900, 300))
  before = picture_around(tab, far_off)
  drag(tab, from, [vec2(12, 0)])
  has_stayed = picture_around(tab, far_off) == before
  drag(tab, from, [vec2(6, 0), vec2(60, 0)])

  // The picture that was here is now 60 pixels to the right, but for rounding.
  moved = picture_around(tab, far_off + vec2(60, 0))
  unlike = List.filled_by(before.size, k => (moved[k].g - before[k].g).abs()).count(gap => gap > 3)
  expect has_stayed and unlike == 0
}

// One tab gets wandering presses, and the other a still tap for each that should count as one. The
// whole field is in view, so a drag has nowhere to pan it.
test "with Feed, any press that stays within 12 pixels is a tap where it began, and no other is" {
  set_time_limit(600s)
  (wandering, still) = (open_feeding(), open_feeding())
  var rng = random.new(1), taps = 0
  spots = List.filled_by(40, k => vec2(F32(90 + k % 10 * 108), F32(210 + k / 10 * 108)))
  for spot in spots {
    offsets = List.filled_by(1 + rng.below(3), _ => {
      (direction(F32(rng.float()) * tau) * F32(6 + rng.below(10))).map(part => part.round())
    })

    drag(wandering, spot, offsets, by_finger: rng.chance(0.5))
    if offsets.all(offset => offset.dot(offset) <= 12 * 12) {
      drag(still, spot, [])
      taps += 1
    }
  }

  expect 10 < taps < 30
  (seen, wanted) = (colors_around(wandering, spots), colors_around(still, spots))
  for k, spot in spots { expect (spot, seen[k]) == (spot, wanted[k]) }
}

fn colors_around(tab: BrowserTab, pixels: [Vec2]) -> List<List<TestColor>> {
  look(tab)
  pixels.map(pixel => grid(pixel, 9, 9).map(point => color_at(tab, point)))
}
