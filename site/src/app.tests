import shading { Vec2, vec2 }
import test_tabs { BrowserTab, TestColor, css, open_blank_tab, open_tab, role, wait }
import ./world
import ./field
import ./founding
import ./session { Frames }

with test_tabs

// In a window of this size the field fits exactly, at two pixels to a cell.
const scale = 2.0

// These are places in the first colony.
const nest = vec2(192.5, 120.5)
const west_fork = vec2(133, 117)
const bare_soil = vec2(40, 195)

fn open_field() -> BrowserTab {
  tab = open_blank_tab()
  tab.add_gpu()
  tab.resize(768, 480)
  tab.set_frame_rate(10)
  tab.visit("/")
  wait(200ms)
  tab
}

fn color(tab: BrowserTab, place: Vec2) -> TestColor {
  tab.color_at(css("canvas"), F64(place.x) * scale, F64(place.y) * scale)
}

// Whether any of the pixels in a square around a place has such a color.
fn shows(tab: BrowserTab, around: Vec2, reach: Int, is_wanted: fn(TestColor) -> Bool) -> Bool {
  spacing = 1 + reach / 6
  for y in -reach..=reach by spacing {
    for x in -reach..=reach by spacing {
      if is_wanted(color(tab, around + vec2(F32(x), F32(y)))) { return true }
    }
  }

  false
}

// The west trunk is busy, so any one spot on it may have an ant, a crumb or bare road.
fn shows_on_trunk(tab: BrowserTab, is_wanted: fn(TestColor) -> Bool) -> Bool {
  for x in 140..175 by 3 {
    if shows(tab, vec2(F32(x), 119.5), 1, is_wanted) { return true }
  }

  false
}

fn is_road(seen: TestColor) -> Bool { seen.g > 130 and seen.b > 130 and Int(seen.r) + 30 < seen.g }

fn is_soil(seen: TestColor) -> Bool { 10 < seen.r < 75 and 10 < seen.g < 75 and seen.b < 75 }

fn is_mound(seen: TestColor) -> Bool { seen.r > 110 and seen.r > seen.g > seen.b }

test "the first screen has glowing roads, dark soil and a warm nest" {
  set_time_limit(300s)
  tab = open_field()
  expect shows_on_trunk(tab, is_road)
  expect is_soil(color(tab, bare_soil))
  expect shows(tab, nest + vec2(0, 7), 1, is_mound)
}

fn is_ant(seen: TestColor) -> Bool { seen.r > 120 and seen.g < 120 and seen.b < 80 }

fn is_crumb(seen: TestColor) -> Bool { seen.r > 190 and seen.g > 150 and Int(seen.b) + 30 < seen.g }

test "ants and heaps are drawn where the colony has them" {
  set_time_limit(300s)
  tab = open_field()
  expect shows_on_trunk(tab, is_ant) and shows_on_trunk(tab, is_crumb)
  lying = founding.found_colony(1).ground.crumbs.lying
  deepest = lying.find(lying.max() else 0) else panic("no crumbs")
  expect shows(tab, field.middle(deepest), 1, is_crumb)
  expect not shows(tab, bare_soil, 2, seen => is_ant(seen) or is_crumb(seen))
}

fn point_at(tab: BrowserTab, place: Vec2) {
  tab.point_at(css("canvas"), F64(place.x) * scale, F64(place.y) * scale)
}

fn tap(tab: BrowserTab, place: Vec2) {
  point_at(tab, place)
  tab.pointer_down()
  tab.pointer_up()
}

// Lets time pass without drawing, which is far quicker, and then draws again.
fn skip(tab: BrowserTab, time: Duration) {
  tab.set_gpu_drawing(false)
  wait(time)
  tab.set_gpu_drawing(true)
  wait(200ms)
}

fn is_signpost(seen: TestColor) -> Bool { seen.r > 215 and seen.g > 215 and seen.b > 200 }

fn is_rim(seen: TestColor) -> Bool { seen.r > 100 and seen.r > seen.g > seen.b > 70 }

fn is_alarm(seen: TestColor) -> Bool { seen.r > 200 and seen.g < 170 and seen.b > 110 }

fn is_record(seen: TestColor) -> Bool { Int(seen.g) + 12 < min(seen.r, seen.b) and seen.r < 130 }

test "a signpost stands on a fork's stem, and a rim shows the disk that a press would lift" {
  set_time_limit(300s)
  tab = open_field()
  expect shows(tab, west_fork + vec2(5, 0), 2, is_signpost)
  expect not shows(tab, west_fork - vec2(5, 0), 2, is_signpost)
  expect not shows(tab, bare_soil + vec2(20.5, 0), 1, is_rim)
  point_at(tab, bare_soil)
  wait(200ms)
  expect shows(tab, bare_soil + vec2(20.5, 0), 1, is_rim)
}

test "a held disk is drawn turned, and its road stays there when it's let go" {
  set_time_limit(300s)
  tab = open_field()
  below_fork = west_fork + vec2(0, 15)
  expect not shows(tab, below_fork, 3, is_road)
  point_at(tab, west_fork)
  tab.pointer_down()
  point_at(tab, west_fork + vec2(0, 40))
  skip(tab, 1s)
  expect shows(tab, below_fork, 3, is_road)

  // A branch would be here if the disk were drawn turning the other way.
  expect not shows(tab, west_fork + vec2(-9, 9), 2, is_road)
  tab.pointer_up()
  skip(tab, 1s)
  expect shows(tab, below_fork, 3, is_road)
}

test "a backward fork glows red, and the ants' mistakes stay on the ground around it" {
  set_time_limit(1200s)
  tab = open_field()
  expect not shows(tab, west_fork, 5, is_alarm) and not shows(tab, west_fork, 26, is_record)
  point_at(tab, west_fork)
  tab.pointer_down()
  point_at(tab, west_fork + vec2(-21, 11))
  tab.pointer_up()
  skip(tab, 4s)
  expect shows(tab, west_fork, 5, is_alarm)
  skip(tab, 20s)
  expect shows(tab, west_fork, 26, is_record)
}

fn number(tab: BrowserTab, id: Str) -> Int {
  tab.texts(css("#{id}"))[0].replace(",", "").to_int() else panic("not a number")
}

test "the tally counts crumbs and mistakes, and stands still during a pause" {
  set_time_limit(300s)
  tab = open_field()
  tab.set_gpu_drawing(false)
  tab.click("Pause")
  wait(200ms)
  at_first = number(tab, "stored")
  wait(2s)
  expect number(tab, "stored") == at_first > 0 and number(tab, "sent-back") < 10
  tap(tab, west_fork)
  tap(tab, west_fork)
  tab.click("Fast")
  wait(3s)
  expect number(tab, "stored") > at_first + 200 and number(tab, "sent-back") > 40
}

test "a tap turns a fork by a quarter, and Turn back or three more put it right" {
  set_time_limit(1200s)
  tab = open_field()
  below_fork = west_fork + vec2(0, 15)
  tab.click("Pause")
  expect tab.is_disabled("Turn back")
  tap(tab, west_fork)
  skip(tab, 1s)
  expect shows(tab, below_fork, 3, is_road)
  tab.click("Turn back")
  skip(tab, 1s)
  expect not shows(tab, below_fork, 3, is_road) and tab.is_disabled("Turn back")

  point_at(tab, west_fork)
  for presses in 1..=4 {
    tab.press("e")
    skip(tab, 1s)
    if presses is 1 | 4 { expect shows(tab, below_fork, 3, is_road) == (presses == 1) }
  }
}

// Where the west trunk's road shows. A signpost and the ants hide some of it.
fn trunk_seen(tab: BrowserTab) -> List<Bool> {
  List.filled_by(6, k => shows(tab, vec2(F32(140 + 5 * k), 119.5), 2, is_road))
}

test "four taps with the largest disk leave its rim where it was, and the west trunk whole" {
  set_time_limit(600s)
  tab = open_field()
  tab.click("Pause")
  tab.type("Disk size", "60")
  wait(200ms)
  trunk = trunk_seen(tab)
  expect trunk.count(is_seen => is_seen) >= 4
  (spot, east_rim) = (vec2(146, 46), vec2(200, 60.5))
  point_at(tab, spot)
  wait(200ms)
  expect shows(tab, east_rim, 1, is_rim)
  tab.set_gpu_drawing(false)
  for _ in 0..4 {
    tap(tab, spot)
    wait(1s)
  }

  tab.set_gpu_drawing(true)
  wait(200ms)
  expect shows(tab, east_rim, 1, is_rim) and not tab.is_disabled("Turn back")

  // The rim crosses the trunk, so the pointer takes it away.
  point_at(tab, bare_soil)
  wait(200ms)
  expect trunk_seen(tab) == trunk
}

test "a heap falls where it's asked for, and is still there after the GPU has been lost" {
  set_time_limit(300s)
  tab = open_field()
  tab.click("Feed")
  expect tab.is_visible("Tap to drop a heap of crumbs.")
  tap(tab, bare_soil)
  wait(200ms)
  expect shows(tab, bare_soil, 1, is_crumb)
  tab.lose_gpu(missing_for: 1s)
  skip(tab, 3s)
  expect shows(tab, bare_soil, 1, is_crumb) and shows_on_trunk(tab, is_road)
}

test "a disk that's let go while the GPU is lost doesn't follow the pointer afterward" {
  set_time_limit(300s)
  tab = open_field()
  tab.set_gpu_drawing(false)
  point_at(tab, west_fork)
  tab.pointer_down()
  wait(200ms)
  tab.lose_gpu(missing_for: 1s)
  wait(200ms)
  tab.pointer_up()
  wait(3s)
  point_at(tab, west_fork + vec2(0, 40))
  skip(tab, 1s)
  expect shows_on_trunk(tab, is_road) and not shows(tab, west_fork + vec2(0, 15), 3, is_road)
}

test "whenever in a drag the GPU goes and comes back, no disk is left in the hand" {
  set_time_limit(600s)
  (lost_before, back_after) = each((0, 0), (0, 1), (0, 2), (1, 1), (1, 2), (2, 2))
  tab = open_field()
  tab.set_gpu_drawing(false)
  tab.click("Pause")
  point_at(tab, west_fork)
  for step in 0..3 {
    if step == lost_before {
      tab.lose_gpu(missing_for: 1s)
      wait(200ms)
    }

    match step {
      0 => tab.pointer_down()
      1 => point_at(tab, west_fork + vec2(0, 40))
      else => tab.pointer_up()
    }

    if step == back_after { wait(3s) }
  }

  // An interrupted drag turns nothing. Dropping a heap would land a disk that's still held.
  point_at(tab, west_fork - vec2(0, 40))
  tab.click("Feed")
  tap(tab, bare_soil)
  wait(1s)
  expect tab.is_disabled("Turn back")
}

// The page's clock can't be matched exactly, so the dial is looked for around each fork.
fn find_dial(tab: BrowserTab) -> Vec2 {
  forks = world.World.new(1).signposts.all.map(post => post.at)
  forks.first_where(place => is_ringed(tab, place)) else panic("no dial is drawn")
}

test "a puzzle's dial is drawn, and tapping it until the roads join solves it" {
  set_time_limit(300s)
  tab = open_field()
  tab.click("Pause")
  tab.click("Puzzle")
  wait(200ms)
  expect tab.is_visible("One dial has been turned. Tap it until the roads join up.")

  dial = find_dial(tab)
  tab.set_gpu_drawing(false)
  for _ in 0..3 {
    if tab.is_visible("Give up") { tap(tab, dial) }
    wait(1s)
  }

  expect tab.is_visible("1 puzzle solved. Try another, or twist as you like.")
  tab.click("Puzzle")
  wait(200ms)
  expect tab.is_visible("2 dials have been turned, one after another. Turn them back, last first.")
}

// Pauses, poses the first puzzle, and returns its dial's middle. It leaves the drawing off.
fn pose_first_puzzle(tab: BrowserTab) -> Vec2 {
  tab.click("Pause")
  tab.click("Puzzle")
  wait(200ms)
  dial = find_dial(tab)
  tab.set_gpu_drawing(false)
  dial
}

test "taps too many on a puzzle turn nothing, and there's no rim until a tap would turn again" {
  set_time_limit(300s)
  tab = open_field()
  dial = pose_first_puzzle(tab)
  gap = each(300ms, 600ms)
  for _ in 0..4 {
    wait(gap)
    tap(tab, dial)
  }

  point_at(tab, bare_soil)
  skip(tab, 600ms)
  expect not shows(tab, bare_soil + vec2(20.5, 0), 1, is_rim)
  skip(tab, 2s)
  expect shows(tab, bare_soil + vec2(20.5, 0), 1, is_rim)
  expect tab.is_visible("1 puzzle solved. Try another, or twist as you like.")
  expect tab.is_disabled("Turn back")
  tab.set_gpu_drawing(false)
  tap(tab, dial)
  wait(1s)
  expect tab.is_enabled("Turn back")
}

test "a key that's held through the wait after a puzzle turns nothing until it's pressed again" {
  set_time_limit(300s)
  tab = open_field()
  point_at(tab, pose_first_puzzle(tab))
  tab.key_down("e")
  if each(true, false) {
    // The key's solving press is let go, and another begins in the wait.
    tab.key_up("e")
    tab.press("e")
    wait(1500ms)
    tab.key_down("e")
    wait(1500ms)
  }

  for _ in 0..20 {
    tab.key_repeat("e")
    wait(200ms)
  }

  tab.key_up("e")
  expect tab.is_visible("1 puzzle solved. Try another, or twist as you like.")
  expect tab.is_disabled("Turn back")
  tab.press("e")
  wait(1s)
  expect tab.is_enabled("Turn back")
}

// Where roads show around a place.
fn roads_seen(tab: BrowserTab, middle: Vec2) -> List<Bool> {
  List.filled_by(121, k => is_road(color(tab, middle + vec2(F32(k % 11), F32(k / 11)) * 3 - 15)))
}

test "Give up puts the roads back, and so do the keys that turn the other way and turn back" {
  set_time_limit(600s)
  tab = open_field()
  tab.click("Pause")
  wait(200ms)
  forks =
    world.World.new(1).signposts.all.map(post => post.at).filter(at => field.has(at, margin: 16))
  roads = forks.map(place => roads_seen(tab, place))
  tab.click("Puzzle")
  skip(tab, 1s)
  expect forks.map(place => roads_seen(tab, place)) != roads
  tab.click("Give up")
  wait(200ms)
  expect forks.map(place => roads_seen(tab, place)) == roads

  point_at(tab, west_fork)
  for key in ["e", "q", "w", "z"] { tab.press(key) }
  point_at(tab, vec2(2, 238))
  skip(tab, 1s)
  expect forks.map(place => roads_seen(tab, place)) == roads and not tab.is_disabled("Turn back")
}

fn is_ringed(tab: BrowserTab, middle: Vec2) -> Bool {
  [vec2(24, 0), vec2(-24, 0), vec2(0, 24)].all(side => shows(tab, middle + side, 2, is_rim))
}

test "the wheel zooms in on the nest" {
  set_time_limit(300s)
  tab = open_field()
  expect not shows(tab, nest + vec2(0, 22), 1, is_mound)
  for _ in 0..4 { tab.scroll_by(css("canvas"), 0.0, -200.0) }
  wait(200ms)
  expect shows(tab, nest + vec2(0, 22), 1, is_mound)
}

test "the rim stays under the mouse when zooming out slides the field beneath it" {
  set_time_limit(300s)
  tab = open_field()
  tab.set_gpu_drawing(false)
  tab.click("Pause")
  tab.scroll_by(css("canvas"), 0.0, -400.0)

  // With the Feed tool, a drag pans.
  tab.click("Feed")
  point_at(tab, vec2(40, 100))
  tab.pointer_down()
  point_at(tab, vec2(340, 100))
  tab.pointer_up()
  tab.click("Twist")
  point_at(tab, nest)
  tab.scroll_by(css("canvas"), 0.0, 2000.0)
  skip(tab, 200ms)
  expect shows(tab, nest + vec2(0, 7), 1, is_mound)
  expect shows(tab, nest + vec2(0, 20.5), 1, is_rim)
}

// The pixels in a line across a window that's 400 wide, half way down it.
fn middle_line(tab: BrowserTab) -> List<TestColor> {
  skip(tab, 200ms)
  seen = List.filled_by(200, k => tab.color_at(css("canvas"), F64(k * 2), 240.0))
  tab.set_gpu_drawing(false)
  seen
}

test "however the field slides under a still mouse, it looks as if the mouse had just come there" {
  set_time_limit(600s)
  tab = open_field()
  tab.set_gpu_drawing(false)
  tab.click("Pause")
  tab.resize(400, 480)
  tab.scroll_by(css("canvas"), 0.0, -400.0)
  if each(true, false) {
    tab.point_at(css("canvas"), 200.0, 240.0)
    tab.resize(600, 480)
  } else {
    // A second finger makes a drag pan.
    for finger in 1..=2 {
      tab.finger_down(css("canvas"), 20.0, 200.0 + F64(finger) * 40, finger)
    }

    tab.finger_up(2)
    tab.finger_move(css("canvas"), 390.0, 240.0)
    tab.finger_up()
    tab.point_at(css("canvas"), 200.0, 240.0)
    tab.scroll_by(css("canvas"), 0.0, 2000.0)
  }

  seen = middle_line(tab)
  for x in [210.0, 200.0] { tab.point_at(css("canvas"), x, 240.0) }
  is_unchanged = middle_line(tab) == seen
  expect is_unchanged
}

// How bright the soil is at some spots near a place, which lie in the direction `toward`.
fn grit(tab: BrowserTab, middle: Vec2, toward: Vec2) -> List<Int> {
  List.filled_by(28, k => Int(color(tab, middle + vec2(F32(k) / 2 + 0.25, 0.25).rotate(toward)).r))
}

fn difference(a: [Int], b: [Int]) -> Int { List.filled_by(a.size, k => (a[k] - b[k]).abs()).sum() }

test "the soil turns with its disk, whose size the slider sets" {
  set_time_limit(300s)
  tab = open_field()
  tab.click("Pause")
  tab.type("Disk size", "16")
  middle = vec2(40.5, 195.5)
  (east, south) = (grit(tab, middle, vec2(1, 0)), grit(tab, middle, vec2(0, 1)))
  tap(tab, middle)
  skip(tab, 1s)
  expect shows(tab, middle + vec2(16.5, 0), 1, is_rim)

  // The rim would be mistaken for grit, so the pointer takes it away.
  point_at(tab, nest)
  wait(200ms)
  now_south = grit(tab, middle, vec2(0, 1))
  expect difference(now_south, east) * 2 < difference(now_south, south)
}

test "the help sheet opens and closes, and a new colony starts its tally again" {
  set_time_limit(300s)
  tab = open_field()
  tab.set_gpu_drawing(false)
  tab.click("How it works")
  expect tab.has_text(css("dialog"), "its stem must lead home")
    and tab.is_visible("Turn by one notch")
  tab.click("Close")
  wait(10s)
  before = number(tab, "stored")
  tab.click("New colony")
  tab.click("Start over")
  wait(200ms)
  expect 0 < number(tab, "stored") < before / 2
}

const question = "Start a new colony?"

test "New colony asks first, and Escape keeps the tally and Turn back" {
  set_time_limit(300s)
  tab = open_field()
  skip(tab, 3s)
  tab.click("Pause")
  wait(200ms)
  (roads, stored) = (roads_seen(tab, west_fork), number(tab, "stored"))
  tab.set_gpu_drawing(false)
  tap(tab, west_fork)
  tab.click("New colony")
  tab.press("e")
  tab.press("escape")
  wait(1s)
  expect number(tab, "stored") == stored and not tab.is_visible(question)
  tab.click("Turn back")
  skip(tab, 1s)
  expect roads_seen(tab, west_fork) == roads and tab.is_disabled("Turn back")

  tab.set_gpu_drawing(false)
  tab.click("New colony")
  expect tab.is_visible(question) and tab.is_focused("Cancel")
  expect tab.has_text(css("dialog"), "roads, the record of mistakes and the puzzles solved will go")
  tab.click("Start over")
  wait(200ms)
  expect 0 < number(tab, "stored") < stored
}

// The arrows aim first, since a mouse's aim goes when it leaves the field for the button.
test "while New colony asks, no key acts, and any way of declining keeps an open puzzle" {
  set_time_limit(600s)
  tab = open_field()
  tap(tab, pose_first_puzzle(tab))
  tab.hover("Twist")
  tab.press("left")
  wait(1s)
  (words, picture) = (tab.texts(css("main > header")), middle_line(tab))
  for way in ["escape", "enter", "click"] {
    tab.press_in(role(:button, "New colony"), "enter")
    expect tab.is_visible(question)

    // This takes the focus from Cancel.
    if way == "click" { tab.click(css("dialog h2")) }
    for key in ["z", "e", "q", "w", "f", "i", "p", "left", "up"] { tab.press(key) }
    if way == "click" { tab.click("Cancel") } else { tab.press(way) }
    wait(1s)
    expect tab.texts(css("main > header")) == words and not tab.is_visible(question)
    expect tab.is_visible("Give up") and tab.is_enabled("Turn back")
    is_unchanged = middle_line(tab) == picture
    expect is_unchanged
  }
}

test "in a short window the help sheet opens at its top" {
  set_time_limit(300s)
  tab = open_field()
  tab.set_gpu_drawing(false)
  tab.click("How it works")
  expect 0 < tab.bounding_box(css("h2")).y < 100
}

test "a browser with no GPU is told why there's nothing to see" {
  expect open_tab("/").is_visible("This page needs WebGPU.")
}

// ## Taps and drags

// The west fork is read from here, so this is its disk's middle.
const fork_middle = vec2(135.5, 116.5)

// Whether a road leads this way from the pixel `middle`.
fn has_road_toward(tab: BrowserTab, middle: Vec2, toward: Vec2, pixels_per_cell: F32) -> Bool {
  for out in 7..=11 {
    for aside in -3..=3 {
      pixel = middle + vec2(F32(out), F32(aside)).rotate(toward) * pixels_per_cell
      if is_road(tab.color_at(css("canvas"), F64(pixel.x), F64(pixel.y))) { return true }
    }
  }

  false
}

// Presses a pixel, moves to each of these offsets from it, and lets go.
fn drag(tab: BrowserTab, from: Vec2, offsets: [Vec2]) {
  tab.point_at(css("canvas"), F64(from.x), F64(from.y))
  tab.pointer_down()
  for offset in offsets {
    tab.point_at(css("canvas"), F64(from.x + offset.x), F64(from.y + offset.y))
  }

  tab.pointer_up()
}

test "at the closest zoom, a drag of 60 pixels aims the fork's stem" {
  set_time_limit(300s)
  tab = open_field()
  tab.set_gpu_drawing(false)
  tab.click("Pause")
  press_times(tab, "i", 7)

  // With the Feed tool, a drag pans, and these bring the fork to the window's middle.
  middle = vec2(384, 240)
  tab.click("Feed")
  for _ in 0..5 { drag(tab, middle, [(field.size / 2 - fork_middle) * 4]) }
  tab.click("Twist")
  drag(tab, middle, [vec2(0, -60)])
  skip(tab, 1s)

  // The arrow's tip is six cells along the stem.
  expect is_signpost(tab.color_at(css("canvas"), 384.0, 124.0))
  expect has_road_toward(tab, middle, vec2(0, -1), 20)
}

test "with the whole field on a phone, a finger that slips 8 pixels gives a quarter turn" {
  set_time_limit(300s)
  tab = open_field()
  tab.set_gpu_drawing(false)
  tab.click("Pause")
  tab.resize(390, 800)
  tab.scroll_by(css("canvas"), 0.0, 2000.0)
  pixels_per_cell = 390 / field.size.x
  middle = vec2(195, 400) + (fork_middle - field.size / 2) * pixels_per_cell
  tab.finger_down(css("canvas"), F64(middle.x), F64(middle.y))
  tab.finger_move(css("canvas"), F64(middle.x) + 8, F64(middle.y))
  tab.finger_up()
  skip(tab, 1s)
  expect has_road_toward(tab, middle, vec2(0, 1), pixels_per_cell)
  expect not has_road_toward(tab, middle, vec2(1, 0), pixels_per_cell)
}

// Whether a disk has been turned. If so, this turns it back.
fn take_back_turn(tab: BrowserTab) -> Bool {
  wait(1s)
  if tab.is_disabled("Turn back") { return false }
  tab.press("z")
  wait(1s)
  true
}

// The lever of the nest's disk points up, so a drag that last aimed straight up turns nothing.
test "at any zoom, a press is a tap for 12 pixels, and a drag aims from 12 pixels out" {
  set_time_limit(600s)
  tab = open_field()
  tab.set_gpu_drawing(false)
  tab.click("Pause")
  (zooms, nest_pixel) = each((0, vec2(385, 241)), (3, vec2(387, 243)), (7, vec2(394, 250)))
  press_times(tab, "i", zooms)
  cases: List<(List<Vec2>, Bool)> = [
    ([vec2(0, -12)], true),
    ([vec2(0, -13)], false),
    ([vec2(0, -13), vec2(0, 0)], false),
    ([vec2(0, -60), vec2(11, 0)], false),
    ([vec2(0, -60), vec2(13, 0)], true),
  ]

  for (offsets, turns) in cases {
    drag(tab, nest_pixel, offsets)
    expect take_back_turn(tab) == turns
  }
}

test "a still press is a tap, however far a zoom slides the field beneath it" {
  set_time_limit(300s)
  tab = open_field()
  tab.set_gpu_drawing(false)
  tab.click("Pause")

  // The keys zoom on the window's middle, so a drag would aim straight up and turn nothing.
  tab.point_at(css("canvas"), 385.0, 391.0)
  tab.pointer_down()
  press_times(tab, "i", 3)
  tab.pointer_up()
  expect take_back_turn(tab)
}

// ## Keys alone

fn press_times(tab: BrowserTab, key: Str, times: Int) {
  for _ in 0..times { tab.press(key) }
}

test "the arrow keys move the size slider while it has the focus" {
  set_time_limit(300s)
  tab = open_field()
  tab.set_gpu_drawing(false)
  tab.focus("Disk size")
  for key in ["right", "up", "right", "left", "down", "right"] { tab.press(key) }
  wait(200ms)
  expect tab.value("Disk size") == "22"
}

fn open_narrow_field() -> BrowserTab {
  tab = open_field()
  tab.set_gpu_drawing(false)
  tab.resize(400, 480)
  tab.click("Pause")
  tab
}

// Whether the picture changes when the aim is taken away, as it is when a mouse leaves the field.
// The arrows start from the nest, so left and right keep the aim on the middle line.
fn shows_aim(tab: BrowserTab) -> Bool {
  aimed = middle_line(tab)
  tab.point_at(css("canvas"), 200.0, 240.0)
  tab.hover("Twist")
  middle_line(tab) != aimed
}

test "the view follows a disk that the arrow keys take out of a narrow window" {
  set_time_limit(300s)
  tab = open_narrow_field()
  press_times(tab, "left", 30)
  expect shows_aim(tab)
}

test "in a puzzle the arrow keys show where they are, even off the dials" {
  set_time_limit(300s)
  tab = open_narrow_field()
  tab.click("Puzzle")
  press_times(tab, "left", 1)
  expect shows_aim(tab)
}

test "wherever the arrow keys go, zoomed in or in a puzzle, their aim can be seen" {
  set_time_limit(600s)
  tab = open_narrow_field()
  if each(true, false) { tab.scroll_by(css("canvas"), 0.0, -2000.0) } else { tab.click("Puzzle") }
  for (key, times) in [("right", 3), ("left", 12), ("right", 40)] {
    press_times(tab, key, times)
    expect shows_aim(tab)
  }
}

test "a key drops a heap where the arrows are aiming" {
  set_time_limit(300s)
  tab = open_field()
  tab.set_gpu_drawing(false)
  tab.click("Pause")
  press_times(tab, "down", 8)
  tab.press("f")
  press_times(tab, "up", 8)
  skip(tab, 200ms)
  expect shows(tab, nest + vec2(0, 48), 1, is_crumb)
}

test "keys zoom in on the nest, and out again" {
  set_time_limit(300s)
  tab = open_field()
  tab.set_gpu_drawing(false)
  tab.click("Pause")
  for key in ["i", "o"] {
    press_times(tab, key, 4)
    skip(tab, 200ms)
    expect shows(tab, nest + vec2(0, 22), 1, is_mound) == (key == "i")
  }
}

test "a key that's held down goes on turning while the page keeps up" {
  set_time_limit(300s)
  tab = open_field()
  tab.set_gpu_drawing(false)
  point_at(tab, west_fork)
  tab.key_down("w")
  for _ in 0..2 { tab.key_repeat("w") }
  tab.key_up("w")
  for turns_back in 1..=3 {
    tab.press("z")
    wait(1s)
    expect tab.is_disabled("Turn back") == (turns_back == 3)
  }
}

type FakeFrames { is_stalled: Bool = false }

FakeFrames is Frames {
  fn is_missed(self) -> Bool { @is_stalled }
}

// The first tab shows what one notch looks like.
test "a key that repeats twice before the next frame turns one notch" with Frames = FakeFrames {} {
  set_time_limit(300s)
  var pictures = List<List<Bool>>()
  for repeats in [0, 2] {
    tab = open_field()
    tab.click("Pause")
    point_at(tab, west_fork)
    wait(200ms)
    before = roads_seen(tab, west_fork)
    tab.set_gpu_drawing(false)
    Frames.is_stalled = true
    tab.key_down("w")
    for _ in 0..repeats { tab.key_repeat("w") }
    tab.key_up("w")
    Frames.is_stalled = false
    skip(tab, 1s)
    pictures.push(roads_seen(tab, west_fork))
    tab.set_gpu_drawing(false)
    expect pictures.last() != before and take_back_turn(tab) and not take_back_turn(tab)
    tab.close()
  }

  expect pictures[1] == pictures[0]
}
