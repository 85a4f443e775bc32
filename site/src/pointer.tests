import math { tau }
import random
import shading { direction }
import test_tabs { BrowserTab, TestColor, css, wait }
import ./field
import ./testing/browsing {
  drag, open_page, pixel_for, point_at, point_at_pixel, press_slowly, press_times, take_back_turn,
  tap,
}
import ./testing/looking {
  color_at, grid, is_mound, is_rim, is_road, is_signpost, look, middle_line, picture,
  picture_around, pose_first_puzzle, shows,
}
import ./testing/places { bare_soil, nest, west_fork }

with test_tabs

// ## Taps with Twist

test "a tap turns a fork by a quarter, and Turn back or three more put it right" {
  set_time_limit(1200s)
  tab = open_page(768, 480, is_paused: true)
  below_fork = west_fork + vec2(0, 15)
  expect tab.is_disabled("Turn back")
  tap(tab, west_fork)
  look(tab, after: 1s)
  expect shows(tab, below_fork, 3, is_road)
  tab.click("Turn back")
  look(tab, after: 1s)
  expect not shows(tab, below_fork, 3, is_road) and tab.is_disabled("Turn back")

  point_at(tab, west_fork)
  for presses in 1..=4 {
    tab.press("e")
    look(tab, after: 1s)
    if presses is 1 | 4 { expect shows(tab, below_fork, 3, is_road) == (presses == 1) }
  }
}

// Where the west trunk's road shows. A signpost and the ants hide some of it.
fn trunk_seen(tab: BrowserTab) -> List<Bool> {
  List.filled_by(6, k => shows(tab, vec2(F32(140 + 5 * k), 119.5), 2, is_road))
}

test "four taps with the largest disk leave its rim where it was, and the west trunk whole" {
  set_time_limit(600s)
  tab = open_page(768, 480, is_paused: true)
  tab.type("Disk size", "60")
  look(tab)
  trunk = trunk_seen(tab)
  expect trunk.count(is_seen => is_seen) >= 4
  (spot, east_rim) = (vec2(146, 46), vec2(200, 60.5))
  point_at(tab, spot)
  look(tab)
  expect shows(tab, east_rim, 1, is_rim)
  for _ in 0..4 {
    tap(tab, spot)
    wait(1s)
  }

  look(tab)
  expect shows(tab, east_rim, 1, is_rim) and not tab.is_disabled("Turn back")

  // The rim crosses the trunk, so the pointer takes it away.
  point_at(tab, bare_soil)
  look(tab)
  expect trunk_seen(tab) == trunk
}

test "taps too many on a puzzle turn nothing, and there's no rim until a tap would turn again" {
  set_time_limit(300s)
  tab = open_page(768, 480, is_paused: true)
  tab.set_frame_rate(10)
  dial = pose_first_puzzle(tab)
  gap = each(300ms, 600ms)
  for _ in 0..4 {
    wait(gap)
    tap(tab, dial)
  }

  point_at(tab, bare_soil)
  look(tab, after: 550ms)
  expect not shows(tab, bare_soil + vec2(20.5, 0), 1, is_rim)
  look(tab, after: 2s)
  expect shows(tab, bare_soil + vec2(20.5, 0), 1, is_rim)
  expect tab.is_visible("1 puzzle solved. Try another, or twist as you like.")
  expect tab.is_disabled("Turn back")
  tap(tab, dial)
  wait(1s)
  expect tab.is_enabled("Turn back")
}

// ## Telling a tap from a drag

// The west fork is read from here, so this is its disk's middle.
const fork_middle = vec2(135.5, 116.5)

// Whether a road leads this way from the pixel `middle`.
fn has_road_toward(tab: BrowserTab, middle: Vec2, toward: Vec2, pixels_per_cell: F32) -> Bool {
  for out in 7..=11 {
    for aside in -3..=3 {
      pixel = middle + vec2(F32(out), F32(aside)).rotate(toward) * pixels_per_cell
      if is_road(color_at(tab, pixel)) { return true }
    }
  }

  false
}

test "at the closest zoom, a drag of 60 pixels aims the fork's stem" {
  set_time_limit(300s)
  tab = open_page(768, 480, is_paused: true)
  press_times(tab, "i", 7)

  // With the Feed tool, a drag pans, and these bring the fork to the window's middle.
  middle = vec2(384, 240)
  tab.click("Feed")
  for _ in 0..5 { drag(tab, middle, [(field.size / 2 - fork_middle) * 4]) }
  tab.click("Twist")
  drag(tab, middle, [vec2(0, -60)])
  look(tab, after: 1s)

  // The arrow's tip is six cells along the stem.
  expect is_signpost(color_at(tab, vec2(384, 124)))
  expect has_road_toward(tab, middle, vec2(0, -1), 20)
}

test "with the whole field on a phone, a finger that slips 8 pixels gives a quarter turn" {
  set_time_limit(300s)
  tab = open_page(390, 800, is_paused: true)
  press_times(tab, "o", 3)
  pixels_per_cell = 390 / field.size.x
  middle = vec2(195, 400) + (fork_middle - field.size / 2) * pixels_per_cell
  drag(tab, middle, [vec2(8, 0)], by_finger: true)
  look(tab, after: 1s)
  expect has_road_toward(tab, middle, vec2(0, 1), pixels_per_cell)
  expect not has_road_toward(tab, middle, vec2(1, 0), pixels_per_cell)
}

// The lever of the nest's disk points up, so a drag that last aimed straight up turns nothing.
test "at any zoom, a press is a tap for 12 pixels, and a drag aims from 12 pixels out" {
  set_time_limit(600s)
  tab = open_page(768, 480, is_paused: true)
  (zooms, nest_pixel) = each((0, vec2(385, 241)), (3, vec2(387, 243)), (7, vec2(394, 250)))
  press_times(tab, "i", zooms)
  cases: List<(List<Vec2>, Bool)> = [
    ([vec2(0, -12)], true),
    ([vec2(0, -13)], false),
    ([vec2(0, -13), vec2(0, 0)], false),
    ([vec2(0, -60), vec2(11, 0)], false),
    ([vec2(0, -60), vec2(13, 0)], true),
  ]

  for (offsets, turns) in cases {
    drag(tab, nest_pixel, offsets)
    expect take_back_turn(tab) == turns
  }
}

test "a still press is a tap, however far a zoom slides the field beneath it" {
  set_time_limit(300s)
  tab = open_page(768, 480, is_paused: true)

  // The keys zoom on the window's middle, so a drag would aim straight up and turn nothing.
  point_at_pixel(tab, vec2(385, 391))
  tab.pointer_down()
  press_times(tab, "i", 3)
  tab.pointer_up()
  expect take_back_turn(tab)
}

// ## Feed

fn open_feeding(zooms: Int = 0) -> BrowserTab {
  tab = open_page()
  press_slowly(tab, ["Pause", "Feed"])
  press_times(tab, "i", zooms)
  tab
}

// What's drawn around the cell (370, 84) of the usual view, after one press there.
fn after_slip(pixels: F32, by_finger: Bool = false) -> List<TestColor> {
  tab = open_feeding()
  drag(tab, vec2(370, 84) * 3, [vec2(pixels, 0)], by_finger)
  seen = picture(tab, vec2(358, 84))
  tab.close()
  seen
}

test "with Feed, a tap that slips up to 12 pixels drops the heap that a still one does" {
  set_time_limit(600s)
  (fed, unfed) = (after_slip(0), picture(open_feeding(), vec2(358, 84)))
  expect [fed == unfed, after_slip(13) == unfed] == [false, true]
  slipped = [after_slip(5), after_slip(12), after_slip(12, by_finger: true)]
  expect slipped.map(seen => seen == fed) == [true, true, true]
}

test "with Feed and zoomed in, a slip of 12 pixels leaves the view alone, and a drag of 60 pans it" {
  set_time_limit(600s)
  tab = open_feeding(zooms: 2)
  (far_off, from) = (vec2(300, 360), vec2(900, 300))
  before = picture_around(tab, far_off)
  drag(tab, from, [vec2(12, 0)])
  has_stayed = picture_around(tab, far_off) == before
  drag(tab, from, [vec2(6, 0), vec2(60, 0)])

  // The picture that was here is now 60 pixels to the right, but for rounding.
  moved = picture_around(tab, far_off + vec2(60, 0))
  unlike = List.filled_by(before.size, k => (moved[k].g - before[k].g).abs()).count(gap => gap > 3)
  expect has_stayed and unlike == 0
}

// One tab gets wandering presses, and the other a still tap for each that should count as one. The
// whole field is in view, so a drag has nowhere to pan it.
test "with Feed, any press that stays within 12 pixels is a tap where it began, and no other is" {
  set_time_limit(600s)
  (wandering, still) = (open_feeding(), open_feeding())
  var rng = random.new(1), taps = 0
  spots = List.filled_by(40, k => vec2(F32(90 + k % 10 * 108), F32(210 + k / 10 * 108)))
  for spot in spots {
    offsets = List.filled_by(1 + rng.below(3), _ => {
      (direction(F32(rng.float()) * tau) * F32(6 + rng.below(10))).map(part => part.round())
    })

    drag(wandering, spot, offsets, by_finger: rng.chance(0.5))
    if offsets.all(offset => offset.dot(offset) <= 12 * 12) {
      drag(still, spot, [])
      taps += 1
    }
  }

  expect 10 < taps < 30
  (seen, wanted) = (colors_around(wandering, spots), colors_around(still, spots))
  for k, spot in spots { expect (spot, seen[k]) == (spot, wanted[k]) }
}

fn colors_around(tab: BrowserTab, pixels: [Vec2]) -> List<List<TestColor>> {
  look(tab)
  pixels.map(pixel => grid(pixel, 9, 9).map(point => color_at(tab, point)))
}

test "with Feed, a tap drops no heap within six cells of the edge" {
  set_time_limit(600s)
  tab = open_feeding()
  cases: List<(F32, Bool)> = [(17, false), (18, true), (1134, false), (1133, true)]
  for (x, drops) in cases {
    pixel = vec2(x, 600)
    before = colors_around(tab, [pixel])
    drag(tab, pixel, [])
    expect (x, colors_around(tab, [pixel]) != before) == (x, drops)
  }
}

// ## A press that's interrupted

test "a second finger puts back the disk that the first was turning" {
  set_time_limit(300s)
  has_second = each(true, false)
  tab = open_page(is_phone: true)
  press_slowly(tab, ["Pause"])
  before = picture(tab, west_fork)
  tab.finger_down(css("canvas"), 399.0, 351.0)
  tab.finger_move(css("canvas"), 399.0, 471.0)
  if has_second {
    tab.finger_down(css("canvas"), 700.0, 300.0, finger: 2)
    tab.finger_up(2)
  }

  tab.finger_up()
  wait(1s)
  is_unchanged = picture(tab, west_fork) == before
  expect is_unchanged == has_second and tab.is_disabled("Turn back") == has_second
}

test "if a key changes the tool during a press, Feed drops no heap and Twist's disk isn't aimed" {
  set_time_limit(600s)
  tab = open_feeding()
  before = picture(tab, bare_soil)
  point_at(tab, bare_soil)
  tab.pointer_down()
  tab.press_in("Twist", "enter")
  tab.pointer_up()
  tab.hover("Twist")
  is_unchanged = picture(tab, bare_soil) == before
  expect is_unchanged and not take_back_turn(tab)

  // A drag straight up from the nest would turn nothing, so this press stays a tap.
  point_at(tab, nest)
  tab.pointer_down()
  tab.press_in("Feed", "enter")
  point_at(tab, nest - vec2(0, 20))
  tab.pointer_up()
  expect take_back_turn(tab)
}

// ## The wheel

test "the wheel zooms in on the nest" {
  set_time_limit(300s)
  tab = open_page(768, 480)
  look(tab)
  expect not shows(tab, nest + vec2(0, 22), 1, is_mound)
  for _ in 0..4 { tab.scroll_by(css("canvas"), 0.0, -200.0) }
  look(tab)
  expect shows(tab, nest + vec2(0, 22), 1, is_mound)
}

test "the rim stays under the mouse when zooming out slides the field beneath it" {
  set_time_limit(300s)
  tab = open_page(768, 480, is_paused: true)
  tab.scroll_by(css("canvas"), 0.0, -400.0)

  // With the Feed tool, a drag pans.
  tab.click("Feed")
  drag(tab, vec2(80, 200), [vec2(600, 0)])
  tab.click("Twist")

  // The nest will come back under this pixel.
  point_at_pixel(tab, pixel_for(tab, nest))
  tab.scroll_by(css("canvas"), 0.0, 2000.0)
  look(tab)
  expect shows(tab, nest + vec2(0, 7), 1, is_mound)
  expect shows(tab, nest + vec2(0, 20.5), 1, is_rim)
}

test "however the field slides under a still mouse, it looks as if the mouse had just come there" {
  set_time_limit(600s)
  tab = open_page(400, 480, is_paused: true)
  tab.scroll_by(css("canvas"), 0.0, -400.0)
  if each(true, false) {
    point_at_pixel(tab, vec2(200, 240))
    tab.resize(600, 480)
  } else {
    // A second finger makes a drag pan.
    for finger in 1..=2 {
      tab.finger_down(css("canvas"), 20.0, 200.0 + F64(finger) * 40, finger)
    }

    tab.finger_up(2)
    tab.finger_move(css("canvas"), 390.0, 240.0)
    tab.finger_up()
    point_at_pixel(tab, vec2(200, 240))
    tab.scroll_by(css("canvas"), 0.0, 2000.0)
  }

  seen = middle_line(tab)
  for pixel in [vec2(210, 240), vec2(200, 240)] { point_at_pixel(tab, pixel) }
  is_unchanged = middle_line(tab) == seen
  expect is_unchanged
}
