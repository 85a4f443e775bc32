// Opens the page, and uses it as a person would. A place is in the field's cells, and a pixel is in
// the window's.
import shading { Camera2d, Vec2, vec2 }
import test_tabs { BrowserTab, css, open_blank_tab, role, wait }
import ../field
import ../layout { Box }
import ../world { World }

// The page gets four frames a second, and isn't drawn until `looking.look`, since drawing is slow.
// Many tests ask for 768 by 480, which has the usual window's shape and draws twice as fast. If it
// `is_paused`, the ants have had no tick, so its colony is just `World.new(1)`.
pub fn open_page(
  width: Int = 1152,
  height: Int = 720,
  is_phone: Bool = false,
  is_paused: Bool = false,
) -> BrowserTab {
  tab = open_blank_tab()
  tab.add_gpu()
  if is_phone { tab.add_touch_screen() }
  tab.resize(width, height)
  tab.set_frame_rate(4)
  tab.visit("/")
  if is_paused { tab.press("p") }
  tab.set_gpu_drawing(false)
  wait(1s)
  tab
}

// ## Words, buttons and keys

pub fn figure(tab: BrowserTab, id: Str) -> Int {
  tab.texts(css("#{id}"))[0].replace(",", "").to_int() else panic("not a number")
}

pub fn is_chosen(tab: BrowserTab, label: Str) -> Bool {
  tab.attribute(role(:button, label), "aria-pressed") == "true"
}

pub fn box_of(tab: BrowserTab, selector: Str) -> Box {
  box = tab.bounding_box(css(selector))
  low = vec2(F32(box.x), F32(box.y))
  Box { low, high: low + vec2(F32(box.width), F32(box.height)) }
}

// Presses buttons a second apart, so that no two make a double click.
pub fn press_slowly(tab: BrowserTab, labels: [Str]) {
  for label in labels {
    tab.click(label)
    wait(1s)
  }
}

pub fn press_times(tab: BrowserTab, key: Str, times: Int) {
  for _ in 0..times { tab.press(key) }
}

// ## The field

// This is the view in a window of the field's own shape, such as the usual one, until it's zoomed.
// For any other view, pass its `camera`.
pub const whole_field = Camera2d { top_left: vec2(0, 0), size: field.size }

pub fn pixels_for(tab: BrowserTab, places: [Vec2], camera: Camera2d = whole_field) -> List<Vec2> {
  scale = box_of(tab, "canvas").high.x / camera.size.x
  places.map(place => (place - camera.top_left) * scale)
}

pub fn pixel_for(tab: BrowserTab, place: Vec2, camera: Camera2d = whole_field) -> Vec2 {
  pixels_for(tab, [place], camera)[0]
}

pub fn point_at_pixel(tab: BrowserTab, pixel: Vec2) {
  tab.point_at(css("canvas"), F64(pixel.x), F64(pixel.y))
}

pub fn point_at(tab: BrowserTab, place: Vec2, camera: Camera2d = whole_field) {
  point_at_pixel(tab, pixel_for(tab, place, camera))
}

// Presses a pixel, moves to each of these offsets from it, and lets go.
pub fn drag(tab: BrowserTab, pixel: Vec2, offsets: [Vec2], by_finger: Bool = false) {
  path = offsets.map(offset => pixel + offset)
  if by_finger {
    tab.finger_down(css("canvas"), F64(pixel.x), F64(pixel.y))
    for next in path { tab.finger_move(css("canvas"), F64(next.x), F64(next.y)) }
    tab.finger_up()
  } else {
    point_at_pixel(tab, pixel)
    tab.pointer_down()
    for next in path { point_at_pixel(tab, next) }
    tab.pointer_up()
  }
}

pub fn tap(
  tab: BrowserTab,
  place: Vec2,
  times: Int = 1,
  camera: Camera2d = whole_field,
  by_finger: Bool = false,
) {
  pixel = pixel_for(tab, place, camera)
  for _ in 0..times { drag(tab, pixel, [], by_finger) }
}

// Whether a disk has been turned. If so, this turns it back.
pub fn take_back_turn(tab: BrowserTab) -> Bool {
  wait(1s)
  if tab.is_disabled("Turn back") { return false }
  tab.press("z")
  wait(1s)
  true
}

// Taps the first puzzle's dial once, and returns its place. It's on one of the forks, and a tap
// anywhere else turns nothing.
pub fn tap_the_dial(tab: BrowserTab) -> Vec2 {
  for post in World.new(1).signposts.all {
    tap(tab, post.at)
    wait(1s)
    if tab.is_enabled("Turn back") { return post.at }
  }

  panic("no fork has the dial")
}

// ## Rounds

pub fn open_round(tab: BrowserTab, number: Int) {
  tab.click("Guard the cake")
  tab.click("Round {number}")
  wait(500ms)
}

// Waits for a run to end, and returns its bites and the crumbs home.
pub fn finish(tab: BrowserTab) -> (Int, Int) {
  wait(1s)
  for _ in 0..60 {
    if figure(tab, "seconds-left") > 0 { wait(1s) }
  }

  expect figure(tab, "seconds-left") == 0
  (figure(tab, "bites"), figure(tab, "stored"))
}

pub fn run_fast(tab: BrowserTab) -> (Int, Int) {
  tab.click("Fast")
  tab.click("Go")
  finish(tab)
}

// What the list says of each round.
pub fn listed(tab: BrowserTab) -> List<Text> {
  tab.click("Guard the cake")
  results = tab.texts(css(".rounds span"))
  tab.click("Close")
  results
}

pub const none_won: List<Text> = List.filled(8, "Not won yet")
