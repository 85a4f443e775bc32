import shading { Vec2, vec2 }
import test_tabs { BrowserTab, TestColor, css, open_blank_tab, open_tab, role, wait }
import ./world
import ./field
import ./founding

with test_tabs

// In a window of this size the field fits exactly, at two pixels to a cell.
const scale = 2.0

// These are places in the first colony.
const nest = vec2(192.5, 120.5)
const west_fork = vec2(133, 117)
const bare_soil = vec2(40, 195)

fn open_field() -> BrowserTab {
  tab = open_blank_tab()
  tab.add_gpu()
  tab.resize(768, 480)
  tab.set_frame_rate(10)
  tab.visit("/")
  wait(200ms)
  tab
}

fn color(tab: BrowserTab, place: Vec2) -> TestColor {
  tab.color_at(css("canvas"), F64(place.x) * scale, F64(place.y) * scale)
}

// Whether any of the pixels in a square around a place has such a color.
fn shows(tab: BrowserTab, around: Vec2, reach: Int, is_wanted: fn(TestColor) -> Bool) -> Bool {
  spacing = 1 + reach / 6
  for y in -reach..=reach by spacing {
    for x in -reach..=reach by spacing {
      if is_wanted(color(tab, around + vec2(F32(x), F32(y)))) { return true }
    }
  }

  false
}

// The west trunk is busy, so any one spot on it may have an ant, a crumb or bare road.
fn shows_on_trunk(tab: BrowserTab, is_wanted: fn(TestColor) -> Bool) -> Bool {
  for x in 140..175 by 3 {
    if shows(tab, vec2(F32(x), 119.5), 1, is_wanted) { return true }
  }

  false
}

fn is_road(seen: TestColor) -> Bool { seen.g > 130 and seen.b > 130 and Int(seen.r) + 30 < seen.g }

fn is_soil(seen: TestColor) -> Bool { 10 < seen.r < 75 and 10 < seen.g < 75 and seen.b < 75 }

fn is_mound(seen: TestColor) -> Bool { seen.r > 110 and seen.r > seen.g > seen.b }

test "the first screen has glowing roads, dark soil and a warm nest" {
  set_time_limit(300s)
  tab = open_field()
  expect shows_on_trunk(tab, is_road)
  expect is_soil(color(tab, bare_soil))
  expect shows(tab, nest + vec2(0, 7), 1, is_mound)
}

fn is_ant(seen: TestColor) -> Bool { seen.r > 120 and seen.g < 120 and seen.b < 80 }

fn is_crumb(seen: TestColor) -> Bool { seen.r > 190 and seen.g > 150 and Int(seen.b) + 30 < seen.g }

test "ants and heaps are drawn where the colony has them" {
  set_time_limit(300s)
  tab = open_field()
  expect shows_on_trunk(tab, is_ant) and shows_on_trunk(tab, is_crumb)
  lying = founding.found_colony(1).ground.crumbs.lying
  deepest = lying.find(lying.max() else 0) else panic("no crumbs")
  expect shows(tab, field.middle(deepest), 1, is_crumb)
  expect not shows(tab, bare_soil, 2, seen => is_ant(seen) or is_crumb(seen))
}

fn point_at(tab: BrowserTab, place: Vec2) {
  tab.point_at(css("canvas"), F64(place.x) * scale, F64(place.y) * scale)
}

fn tap(tab: BrowserTab, place: Vec2) {
  point_at(tab, place)
  tab.pointer_down()
  tab.pointer_up()
}

// Lets time pass without drawing, which is far quicker, and then draws again.
fn skip(tab: BrowserTab, time: Duration) {
  tab.set_gpu_drawing(false)
  wait(time)
  tab.set_gpu_drawing(true)
  wait(200ms)
}

fn is_signpost(seen: TestColor) -> Bool { seen.r > 215 and seen.g > 215 and seen.b > 200 }

fn is_rim(seen: TestColor) -> Bool { seen.r > 100 and seen.r > seen.g > seen.b > 70 }

fn is_alarm(seen: TestColor) -> Bool { seen.r > 200 and seen.g < 170 and seen.b > 110 }

fn is_record(seen: TestColor) -> Bool { Int(seen.g) + 12 < min(seen.r, seen.b) and seen.r < 130 }

test "a signpost stands on a fork's stem, and a rim shows the disk that a press would lift" {
  set_time_limit(300s)
  tab = open_field()
  expect shows(tab, west_fork + vec2(5, 0), 2, is_signpost)
  expect not shows(tab, west_fork - vec2(5, 0), 2, is_signpost)
  expect not shows(tab, bare_soil + vec2(20.5, 0), 1, is_rim)
  point_at(tab, bare_soil)
  wait(200ms)
  expect shows(tab, bare_soil + vec2(20.5, 0), 1, is_rim)
}

test "a held disk is drawn turned, and its road stays there when it's let go" {
  set_time_limit(300s)
  tab = open_field()
  below_fork = west_fork + vec2(0, 15)
  expect not shows(tab, below_fork, 3, is_road)
  point_at(tab, west_fork)
  tab.pointer_down()
  point_at(tab, west_fork + vec2(0, 40))
  skip(tab, 1s)
  expect shows(tab, below_fork, 3, is_road)

  // A branch would be here if the disk were drawn turning the other way.
  expect not shows(tab, west_fork + vec2(-9, 9), 2, is_road)
  tab.pointer_up()
  skip(tab, 1s)
  expect shows(tab, below_fork, 3, is_road)
}

test "a backward fork glows red, and the ants' mistakes stay on the ground around it" {
  set_time_limit(1200s)
  tab = open_field()
  expect not shows(tab, west_fork, 5, is_alarm) and not shows(tab, west_fork, 26, is_record)
  point_at(tab, west_fork)
  tab.pointer_down()
  point_at(tab, west_fork + vec2(-21, 11))
  tab.pointer_up()
  skip(tab, 4s)
  expect shows(tab, west_fork, 5, is_alarm)
  skip(tab, 20s)
  expect shows(tab, west_fork, 26, is_record)
}

fn number(tab: BrowserTab, id: Str) -> Int {
  tab.texts(css("#{id}"))[0].replace(",", "").to_int() else panic("not a number")
}

test "the tally counts crumbs and mistakes, and stands still during a pause" {
  set_time_limit(300s)
  tab = open_field()
  tab.set_gpu_drawing(false)
  tab.click("Pause")
  wait(200ms)
  at_first = number(tab, "stored")
  wait(2s)
  expect number(tab, "stored") == at_first > 0 and number(tab, "sent-back") < 10
  tap(tab, west_fork)
  tap(tab, west_fork)
  tab.click("Fast")
  wait(3s)
  expect number(tab, "stored") > at_first + 200 and number(tab, "sent-back") > 40
}

test "a heap falls where it's asked for, and is still there after the GPU has been lost" {
  set_time_limit(300s)
  tab = open_field()
  tab.click("Feed")
  expect tab.is_visible("Tap to drop a heap of crumbs.")
  tap(tab, bare_soil)
  wait(200ms)
  expect shows(tab, bare_soil, 1, is_crumb)
  tab.lose_gpu(missing_for: 1s)
  skip(tab, 3s)
  expect shows(tab, bare_soil, 1, is_crumb) and shows_on_trunk(tab, is_road)
}

test "a disk that's let go while the GPU is lost doesn't follow the pointer afterward" {
  set_time_limit(300s)
  tab = open_field()
  tab.set_gpu_drawing(false)
  point_at(tab, west_fork)
  tab.pointer_down()
  wait(200ms)
  tab.lose_gpu(missing_for: 1s)
  wait(200ms)
  tab.pointer_up()
  wait(3s)
  point_at(tab, west_fork + vec2(0, 40))
  skip(tab, 1s)
  expect shows_on_trunk(tab, is_road) and not shows(tab, west_fork + vec2(0, 15), 3, is_road)
}

test "whenever in a drag the GPU goes and comes back, no disk is left in the hand" {
  set_time_limit(600s)
  (lost_before, back_after) = each((0, 0), (0, 1), (0, 2), (1, 1), (1, 2), (2, 2))
  tab = open_field()
  tab.set_gpu_drawing(false)
  tab.click("Pause")
  point_at(tab, west_fork)
  for step in 0..3 {
    if step == lost_before {
      tab.lose_gpu(missing_for: 1s)
      wait(200ms)
    }

    match step {
      0 => tab.pointer_down()
      1 => point_at(tab, west_fork + vec2(0, 40))
      else => tab.pointer_up()
    }

    if step == back_after { wait(3s) }
  }

  // An interrupted drag turns nothing. Dropping a heap would land a disk that's still held.
  point_at(tab, west_fork - vec2(0, 40))
  tab.click("Feed")
  tap(tab, bare_soil)
  wait(1s)
  expect tab.is_disabled("Turn back")
}

// The page's clock can't be matched exactly, so the dial is looked for around each fork.
fn find_dial(tab: BrowserTab) -> Vec2 {
  forks = world.World.new(1).signposts.all.map(post => post.at)
  forks.first_where(place => is_ringed(tab, place)) else panic("no dial is drawn")
}

test "a puzzle's dial is drawn, and tapping it until the roads join solves it" {
  set_time_limit(300s)
  tab = open_field()
  tab.click("Pause")
  tab.click("Puzzle")
  wait(200ms)
  expect tab.is_visible("One dial has been turned. Tap it until the roads join up.")

  dial = find_dial(tab)
  tab.set_gpu_drawing(false)
  for _ in 0..3 {
    if tab.is_visible("Give up") { tap(tab, dial) }
    wait(1s)
  }

  expect tab.is_visible("1 puzzle solved. Try another, or twist as you like.")
  tab.click("Puzzle")
  wait(200ms)
  expect tab.is_visible("2 dials have been turned, one after another. Turn them back, last first.")
}

// Pauses, poses the first puzzle, and returns its dial's middle. It leaves the drawing off.
fn pose_first_puzzle(tab: BrowserTab) -> Vec2 {
  tab.click("Pause")
  tab.click("Puzzle")
  wait(200ms)
  dial = find_dial(tab)
  tab.set_gpu_drawing(false)
  dial
}

// Where roads show around a place.
fn roads_seen(tab: BrowserTab, middle: Vec2) -> List<Bool> {
  List.filled_by(121, k => is_road(color(tab, middle + vec2(F32(k % 11), F32(k / 11)) * 3 - 15)))
}

test "Give up puts the roads back, and so do the keys that turn the other way and turn back" {
  set_time_limit(600s)
  tab = open_field()
  tab.click("Pause")
  wait(200ms)
  forks =
    world.World.new(1).signposts.all.map(post => post.at).filter(at => field.has(at, margin: 16))
  roads = forks.map(place => roads_seen(tab, place))
  tab.click("Puzzle")
  skip(tab, 1s)
  expect forks.map(place => roads_seen(tab, place)) != roads
  tab.click("Give up")
  wait(200ms)
  expect forks.map(place => roads_seen(tab, place)) == roads

  point_at(tab, west_fork)
  for key in ["e", "q", "w", "z"] { tab.press(key) }
  point_at(tab, vec2(2, 238))
  skip(tab, 1s)
  expect forks.map(place => roads_seen(tab, place)) == roads and not tab.is_disabled("Turn back")
}

fn is_ringed(tab: BrowserTab, middle: Vec2) -> Bool {
  [vec2(24, 0), vec2(-24, 0), vec2(0, 24)].all(side => shows(tab, middle + side, 2, is_rim))
}

// The pixels in a line across a window that's 400 wide, half way down it.
fn middle_line(tab: BrowserTab) -> List<TestColor> {
  skip(tab, 200ms)
  seen = List.filled_by(200, k => tab.color_at(css("canvas"), F64(k * 2), 240.0))
  tab.set_gpu_drawing(false)
  seen
}

// How bright the soil is at some spots near a place, which lie in the direction `toward`.
fn grit(tab: BrowserTab, middle: Vec2, toward: Vec2) -> List<Int> {
  List.filled_by(28, k => Int(color(tab, middle + vec2(F32(k) / 2 + 0.25, 0.25).rotate(toward)).r))
}

fn difference(a: [Int], b: [Int]) -> Int { List.filled_by(a.size, k => (a[k] - b[k]).abs()).sum() }

test "the soil turns with its disk, whose size the slider sets" {
  set_time_limit(300s)
  tab = open_field()
  tab.click("Pause")
  tab.type("Disk size", "16")
  middle = vec2(40.5, 195.5)
  (east, south) = (grit(tab, middle, vec2(1, 0)), grit(tab, middle, vec2(0, 1)))
  tap(tab, middle)
  skip(tab, 1s)
  expect shows(tab, middle + vec2(16.5, 0), 1, is_rim)

  // The rim would be mistaken for grit, so the pointer takes it away.
  point_at(tab, nest)
  wait(200ms)
  now_south = grit(tab, middle, vec2(0, 1))
  expect difference(now_south, east) * 2 < difference(now_south, south)
}

test "the help sheet opens and closes, and a new colony starts its tally again" {
  set_time_limit(300s)
  tab = open_field()
  tab.set_gpu_drawing(false)
  tab.click("How it works")
  expect tab.has_text(css("dialog"), "its stem must lead home")
    and tab.is_visible("Turn by one notch")
  tab.click("Close")
  wait(10s)
  before = number(tab, "stored")
  tab.click("New colony")
  tab.click("Start over")
  wait(200ms)
  expect 0 < number(tab, "stored") < before / 2
}

const question = "Start a new colony?"

test "New colony asks first, and Escape keeps the tally and Turn back" {
  set_time_limit(300s)
  tab = open_field()
  skip(tab, 3s)
  tab.click("Pause")
  wait(200ms)
  (roads, stored) = (roads_seen(tab, west_fork), number(tab, "stored"))
  tab.set_gpu_drawing(false)
  tap(tab, west_fork)
  tab.click("New colony")
  tab.press("e")
  tab.press("escape")
  wait(1s)
  expect number(tab, "stored") == stored and not tab.is_visible(question)
  tab.click("Turn back")
  skip(tab, 1s)
  expect roads_seen(tab, west_fork) == roads and tab.is_disabled("Turn back")

  tab.set_gpu_drawing(false)
  tab.click("New colony")
  expect tab.is_visible(question) and tab.is_focused("Cancel")
  expect tab.has_text(css("dialog"), "roads, the record of mistakes and the puzzles solved will go")
  tab.click("Start over")
  wait(200ms)
  expect 0 < number(tab, "stored") < stored
}

// The arrows aim first, since a mouse's aim goes when it leaves the field for the button.
test "while New colony asks, no key acts, and any way of declining keeps an open puzzle" {
  set_time_limit(600s)
  tab = open_field()
  tap(tab, pose_first_puzzle(tab))
  tab.hover("Twist")
  tab.press("left")
  wait(1s)
  (words, picture) = (tab.texts(css("main > header")), middle_line(tab))
  for way in ["escape", "enter", "click"] {
    tab.press_in(role(:button, "New colony"), "enter")
    expect tab.is_visible(question)

    // This takes the focus from Cancel.
    if way == "click" { tab.click(css("dialog h2")) }
    for key in ["z", "e", "q", "w", "f", "i", "p", "left", "up"] { tab.press(key) }
    if way == "click" { tab.click("Cancel") } else { tab.press(way) }
    wait(1s)
    expect tab.texts(css("main > header")) == words and not tab.is_visible(question)
    expect tab.is_visible("Give up") and tab.is_enabled("Turn back")
    is_unchanged = middle_line(tab) == picture
    expect is_unchanged
  }
}

test "in a short window the help sheet opens at its top" {
  set_time_limit(300s)
  tab = open_field()
  tab.set_gpu_drawing(false)
  tab.click("How it works")
  expect 0 < tab.bounding_box(css("h2")).y < 100
}

test "a browser with no GPU is told why there's nothing to see" {
  expect open_tab("/").is_visible("This page needs WebGPU.")
}
