import shading { Camera2d, Vec2, direction, vec2 }
import test_tabs { BrowserTab, TestColor, css, open_blank_tab, wait }
import ./field
import ./layout { Box, Layout }
import ./lens { Lens }
import ./world { World }

with test_tabs

// These are places in the first colony, which is round 1's too.
const nest = vec2(192.5, 120.5)
pub const south_fork = vec2(159, 165)
pub const west_fork = vec2(133, 117)

// In the usual window the field fits exactly, at three pixels to a cell. Drawing is slow, so it's
// off until `look`.
pub fn open_page(width: Int = 1152, height: Int = 720, is_phone: Bool = false) -> BrowserTab {
  tab = open_blank_tab()
  tab.add_gpu()
  if is_phone { tab.add_touch_screen() }
  tab.resize(width, height)
  tab.set_frame_rate(4)
  tab.visit("/")
  tab.set_gpu_drawing(false)
  wait(1s)
  tab
}

pub fn open_round(tab: BrowserTab, number: Int) {
  tab.click("Guard the cake")
  tab.click("Round {number}")
  wait(500ms)
}

// What the list says of each round.
fn listed(tab: BrowserTab) -> List<Text> {
  tab.click("Guard the cake")
  results = tab.texts(css(".rounds span"))
  tab.click("Close")
  results
}

const none_won: List<Text> = List.filled(8, "Not won yet")

fn point_at(tab: BrowserTab, place: Vec2) {
  tab.point_at(css("canvas"), F64(place.x) * 3, F64(place.y) * 3)
}

pub fn tap(tab: BrowserTab, place: Vec2, times: Int = 1) {
  point_at(tab, place)
  for _ in 0..times {
    tab.pointer_down()
    tab.pointer_up()
  }
}

pub fn figure(tab: BrowserTab, id: Str) -> Int {
  tab.texts(css("#{id}"))[0].replace(",", "").to_int() else panic("not a number")
}

// Waits for a run to end, and returns its bites and the crumbs home.
pub fn finish(tab: BrowserTab) -> (Int, Int) {
  wait(1s)
  for _ in 0..60 {
    if figure(tab, "seconds-left") > 0 { wait(1s) }
  }

  expect figure(tab, "seconds-left") == 0
  (figure(tab, "bites"), figure(tab, "stored"))
}

pub fn run_fast(tab: BrowserTab) -> (Int, Int) {
  tab.click("Fast")
  tab.click("Go")
  finish(tab)
}

test "with no twist, round 1 is lost after a minute's thought, and then Hint is offered" {
  set_time_limit(600s)
  tab = open_page()
  open_round(tab, 1)
  stored = figure(tab, "stored")
  wait(60s)
  expect figure(tab, "limit") == 60 and figure(tab, "twists-left") == 1
  expect figure(tab, "stored") == stored and tab.is_disabled("Try again")

  // Go ends the pause.
  tab.click("Pause")
  tab.click("Go")
  wait(20s)
  expect figure(tab, "seconds-left") == 40 and not tab.is_visible("Hint")
  tab.click("Fast")
  ending = finish(tab)
  expect tab.is_visible("Round 1 is lost, with 228 bites.") and not tab.is_visible("Next round")
  expect finish(tab) == ending
  tab.click("Hint")
  expect tab.has_text(css("main > header"), "marked in green") and listed(tab) == none_won
}

test "one tap wins round 1 with the same result, whatever the pace, the frames or the turns before" {
  set_time_limit(900s)
  tab = open_page()
  open_round(tab, 1)
  tap(tab, west_fork)
  expect figure(tab, "twists-left") == 0
  tap(tab, south_fork)
  tap(tab, west_fork, 3)
  expect figure(tab, "twists-left") == 1
  tap(tab, south_fork)
  tab.click("Fast")
  tab.click("Go")
  wait(5s)
  tab.press("p")
  seconds_left = figure(tab, "seconds-left")
  wait(3s)
  expect figure(tab, "seconds-left") == seconds_left > 0
  tab.click("Fast")
  first = finish(tab)
  expect tab.is_visible("Round 1 is won, with 20 bites.")

  // Nothing can be turned or turned back in this run.
  tab.click("Try again")
  tab.set_frame_rate(13)
  tab.click("Go")
  for fork in [south_fork, west_fork] { tap(tab, fork) }
  for key in ["z", "e", "f"] { tab.press(key) }
  expect tab.is_disabled("Turn back") and finish(tab) == first

  tab.set_frame_rate(4)
  tab.click("Try again")
  tab.click("Turn back")
  point_at(tab, west_fork)
  tab.pointer_down()
  point_at(tab, west_fork + vec2(30, 36))
  tab.pointer_up()
  expect figure(tab, "twists-left") == 0
  tab.press("z")
  tap(tab, south_fork)
  expect run_fast(tab) == first

  tab.click("Next round")
  expect tab.has_text(css("main > header"), "Round 2:") and figure(tab, "limit") == 50
}

test "the fewest bites in a win are kept over a reload, a worse win and New colony" {
  set_time_limit(900s)
  tab = open_page()
  for (taps, bites, best) in [(3, 28, 28), (1, 20, 20), (3, 28, 20)] {
    open_round(tab, 1)
    tap(tab, south_fork, taps)
    expect run_fast(tab).0 == bites
    tab.reload()
    tab.set_gpu_drawing(false)
    wait(1s)
    expect listed(tab)[0] == "Won, with {best} bites"
  }

  tab.click("New colony")
  tab.click("Start over")
  expect listed(tab)[0] == "Won, with 20 bites" and listed(tab)[1..] == none_won[1..]
}

test "a winning run that's cut short counts for nothing" {
  set_time_limit(600s)
  tab = open_page()
  tab.click("Fast")
  for way in ["Try again", "Leave", "Round 2"] {
    open_round(tab, 1)
    tap(tab, south_fork)
    tab.click("Go")
    wait(2s)
    if way == "Round 2" { open_round(tab, 2) } else { tab.click(way) }
    expect listed(tab) == none_won
  }
}

test "the last round can be won on the page, and no next one is offered" {
  set_time_limit(600s)
  tab = open_page()
  open_round(tab, 8)
  camera = framed(tab, 8)
  for k, fork in round.numbered(8).hint {
    tap(tab, seen_by(camera, fork), round.winning_taps[7][k])
  }

  _ = run_fast(tab)
  expect tab.is_visible("Round 8 is won, with 59 bites.") and not tab.is_visible("Next round")
  expect listed(tab)[7] == "Won, with 59 bites" and listed(tab)[..7] == none_won[..7]
}

test "if what's saved can't be read, no round is won yet" {
  set_time_limit(300s)
  tab = open_page()
  for text in ["", "cake", "[20]", `{"fewest_bites":[[2,-5]]}`, `{"fewest_bites":[[2,5],[9,5]]}`] {
    tab.store(:local, "wins", `{"fewest_bites":[[2,1]]}`)
    expect listed(tab)[1] == "Won, with 1 bite"
    tab.store(:local, "wins", text)
    expect listed(tab) == none_won
  }
}

pub fn look(tab: BrowserTab) {
  tab.set_gpu_drawing(true)
  wait(500ms)
}

// The pixels in a grid over the square that reaches 24 cells from a place.
pub fn picture(tab: BrowserTab, middle: Vec2) -> List<TestColor> {
  look(tab)
  seen = List.filled_by(17 * 17, k => {
    pixel = (middle + vec2(F32(k % 17), F32(k / 17)) * 3 - 24) * 3
    tab.color_at(css("canvas"), F64(pixel.x), F64(pixel.y))
  })

  tab.set_gpu_drawing(false)
  seen
}

test "beside a ring there's no rim and nothing turns, and a round has no feeding or puzzles" {
  set_time_limit(600s)
  tab = open_page()
  labels = ["Feed", "Disk size", "Puzzle", "New colony"]
  tab.click("Feed")
  open_round(tab, 1)
  expect labels.all(label => not tab.is_visible(label))
  beside_ring = vec2(151, 185)
  before = picture(tab, beside_ring)
  tap(tab, beside_ring)
  for key in ["e", "f"] { tab.press(key) }
  wait(1s)
  is_unchanged = picture(tab, beside_ring) == before
  expect is_unchanged and figure(tab, "twists-left") == 1 and tab.is_disabled("Turn back")

  point_at(tab, south_fork)
  has_rim = picture(tab, beside_ring) != before
  expect has_rim
  tab.click("Leave")
  expect labels.all(label => tab.is_visible(label))
  expect tab.is_visible("Tap to drop a heap of crumbs.")
}

// Taps the first puzzle's dial once, and returns its place. It's on one of the forks, and a tap
// anywhere else turns nothing.
pub fn tap_the_dial(tab: BrowserTab) -> Vec2 {
  for post in World.new(1).signposts.all {
    tap(tab, post.at)
    wait(1s)
    if tab.is_enabled("Turn back") { return post.at }
  }

  panic("no fork has the dial")
}

test "Leave brings back a paused colony with its size, its puzzle and Turn back" {
  set_time_limit(600s)
  tab = open_page()
  tab.click("Pause")
  tab.type("Disk size", "35")
  tab.click("Puzzle")
  dial = tap_the_dial(tab)
  tab.hover("Twist")
  expect tab.is_visible("Give up") and tab.is_enabled("Turn back")
  (words, before) = (tab.texts(css("main > header")), picture(tab, dial))
  open_round(tab, 3)
  for key in ["left", "e", "i"] { tab.press(key) }
  expect figure(tab, "twists-left") == 0
  tab.click("Go")
  wait(20s)
  tab.click("Leave")
  tab.hover("Twist")
  wait(2s)
  is_unchanged = picture(tab, dial) == before
  expect is_unchanged and tab.texts(css("main > header")) == words
  expect tab.value("Disk size") == "35" and tab.is_visible("Give up")
  tab.click("Turn back")
  wait(1s)
  has_turned = picture(tab, dial) != before
  expect has_turned and tab.is_disabled("Turn back") and listed(tab) == none_won
}

test "Try again shows the ground and the ants as they were at Go" {
  set_time_limit(600s)
  tab = open_page()
  open_round(tab, 1)
  tap(tab, south_fork, 2)
  tab.hover("Go")
  wait(1s)
  at_go = picture(tab, south_fork)
  tab.click("Go")
  wait(10s)
  has_changed = picture(tab, south_fork) != at_go
  tab.click("Try again")
  is_back = picture(tab, south_fork) == at_go
  expect has_changed and is_back and tab.is_enabled("Turn back")
}

fn is_pink(seen: TestColor) -> Bool { seen.r > 230 and 100 < seen.g < 150 and seen.b > 180 }

fn is_green(seen: TestColor) -> Bool { seen.r < 190 and seen.g > 230 and seen.b < 90 }

// Whether such a color is this many cells to the left and to the right of a cell's middle.
fn is_ringed(tab: BrowserTab, cell: Vec2, radius: F32, is_wanted: fn(TestColor) -> Bool) -> Bool {
  [-radius, radius].all(aside => {
    pixel = (cell + vec2(aside, 0) + 0.5) * 3
    is_wanted(tab.color_at(css("canvas"), F64(pixel.x), F64(pixel.y)))
  })
}

test "a cake has a ring, and Hint marks a fork until the round is left" {
  set_time_limit(600s)
  tab = open_page()
  open_round(tab, 1)
  _ = run_fast(tab)
  for button in ["Pause", "Hint", "Try again", "Leave"] {
    tab.click(button)
    look(tab)
    expect is_ringed(tab, vec2(151, 202), 8, is_pink) == (button != "Leave")
    expect is_ringed(tab, south_fork, 10, is_green) == (button is "Hint" | "Try again")
    tab.set_gpu_drawing(false)
  }
}

fn box_of(tab: BrowserTab, selector: Str) -> Box {
  box = tab.bounding_box(css(selector))
  low = vec2(F32(box.x), F32(box.y))
  Box { low, high: low + vec2(F32(box.width), F32(box.height)) }
}

pub fn layout_of(tab: BrowserTab) -> Layout {
  Layout {
    window: box_of(tab, "canvas").high,
    words: [box_of(tab, "main > header"), box_of(tab, "#tally")],
    controls: box_of(tab, ".controls"),
  }
}

pub fn sights_of(number: Int) -> List<Box> {
  chosen = round.numbered(number)
  (chosen.cakes.map(one => one.middle()) + chosen.hint + [nest]).map(lens.sight_of_place)
}

// The view that a round should open with.
pub fn lens_for(seen: Layout, number: Int) -> Lens {
  Lens.framing(sights_of(number), seen.choices(), seen.window)
}

fn framed(tab: BrowserTab, number: Int) -> Camera2d {
  seen = layout_of(tab)
  lens_for(seen, number).camera(seen.window)
}

// Where to point for a place, in a view that isn't of the whole field.
fn seen_by(camera: Camera2d, place: Vec2) -> Vec2 {
  (place - camera.top_left) / camera.size * field.size
}

fn is_mound(seen: TestColor) -> Bool { seen.r > 110 and seen.r > seen.g > seen.b }

fn are_apart(one: Box, other: Box) -> Bool {
  gaps = (other.low - one.high).max(one.low - other.high)
  gaps.x >= 0 or gaps.y >= 0
}

// Each of the `sights` is a place, and how many cells it reaches from there.
pub fn expect_clear(seen: Layout, camera: Camera2d, sights: [(Vec2, F32)]) {
  expect seen.words.all(words => are_apart(words, seen.controls))
  scale = seen.window.x / camera.size.x
  for (place, reach) in sights {
    middle = (place - camera.top_left) * scale
    box = Box { low: middle - reach * scale, high: middle + reach * scale }
    expect min(box.low.x, box.low.y) >= 0
    expect box.high.x <= seen.window.x and box.high.y <= seen.window.y
    expect are_apart(box, seen.controls) and seen.words.all(words => are_apart(box, words))
  }
}

// A round's rings, its nest and Hint's marks are clear, and a ring is at least 12 pixels across.
pub fn expect_round_clear(seen: Layout, camera: Camera2d, number: Int) {
  chosen = round.numbered(number)
  rings = chosen.cakes.map(one => (one.middle(), F32(9)))
  expect_clear(seen, camera, rings + chosen.hint.map(fork => (fork, F32(11))) + [(nest, F32(13))])
  expect 16 * seen.window.x / camera.size.x >= 12
}

// A lens only says where to look, and the pixels say that each thing is really there.
pub fn expect_round_drawn(tab: BrowserTab, camera: Camera2d, number: Int) {
  look(tab)
  scale = box_of(tab, "canvas").high.x / camera.size.x
  for place in round.numbered(number).cakes.map(one => one.middle()) + [nest] {
    seen = [vec2(8, 0), vec2(-8, 0), vec2(0, 8), vec2(0, -8)].map(side => {
      pixel = (place + side - camera.top_left) * scale
      tab.color_at(css("canvas"), F64(pixel.x), F64(pixel.y))
    })

    expect if place == nest { seen.any(is_mound) } else { seen.all(is_pink) }
  }

  tab.set_gpu_drawing(false)
}

test "each round opens with its rings and its nest in view, clear of the words and the controls" {
  set_time_limit(1200s)
  (width, height, is_phone) = each(
    (568, 320, true),
    (320, 568, true),
    (568, 320, false),
    (1152, 720, false),
    (390, 760, false),
    (760, 390, false),
  )

  tab = open_page(width, height, is_phone)
  for number in 1..=round.count {
    for _ in 0..3 { tab.press("i") }
    open_round(tab, number)
    camera = framed(tab, number)
    expect_round_clear(layout_of(tab), camera, number)
    expect_round_drawn(tab, camera, number)
  }
}

pub fn touch(tab: BrowserTab, camera: Camera2d, place: Vec2, times: Int = 1) {
  pixel = (place - camera.top_left) / camera.size * box_of(tab, "canvas").high
  for _ in 0..times {
    tab.finger_down(css("canvas"), F64(pixel.x), F64(pixel.y))
    tab.finger_up()
  }
}

test "round 7 can be won on the smallest phone, on its side, without zooming" {
  set_time_limit(600s)
  tab = open_page(568, 320, is_phone: true)
  open_round(tab, 7)
  camera = framed(tab, 7)
  for (fork, times) in [(vec2(134, 58), 3), (vec2(160, 161), 3), (vec2(257, 54), 2)] {
    touch(tab, camera, fork, times)
  }

  _ = run_fast(tab)
  expect tab.is_visible("Round 7 is won, with 46 bites.")
}

test "How it works explains the rounds" {
  set_time_limit(300s)
  tab = open_page()
  tab.click("How it works")
  expect tab.has_text(css("dialog"), "You win if they take no more bites than the limit.")
  expect tab.has_text(css("dialog"), "earlier twist’s disk again, even with no twists left.")
}

test "on a phone the controls take two rows, in a round or out of one" {
  set_time_limit(300s)
  tab = open_page(390, 760)
  expect tab.bounding_box(css(".controls")).height < 100
  open_round(tab, 1)
  expect tab.bounding_box(css(".controls")).height < 100
}

test "an earlier twist is turned again by tap and by key, and the list keeps the best win" {
  set_time_limit(900s)
  tab = open_page()
  open_round(tab, 7)
  camera = framed(tab, 7)
  forks = [vec2(134, 58), vec2(160, 161), vec2(257, 54)].map(fork => seen_by(camera, fork))
  for k, times in [3, 2, 2] { tap(tab, forks[k], times) }
  _ = run_fast(tab)
  expect tab.is_visible("Round 7 is lost, with 82 bites.")
  tab.click("Try again")
  tap(tab, forks[1])
  expect figure(tab, "twists-left") == 0
  _ = run_fast(tab)
  expect tab.is_visible("Round 7 is won, with 46 bites.")
  tab.click("Try again")
  point_at(tab, forks[0])
  for _ in 0..2 { tab.press("q") }
  _ = run_fast(tab)
  expect tab.is_visible("Round 7 is won, with 62 bites.")
  expect listed(tab)[6] == "Won, with 46 bites"
}

// How bright the picture is at eight places on the rim of a disk with this `middle`.
fn rim_light(tab: BrowserTab, camera: Camera2d, middle: Vec2) -> List<Int> {
  look(tab)
  light = List.filled_by(8, k => {
    pixel = seen_by(camera, middle + 0.5 + direction(F32(k) * 0.8) * 20.5) * 3
    Int(tab.color_at(css("canvas"), F64(pixel.x), F64(pixel.y)).r)
  })

  tab.set_gpu_drawing(false)
  light
}

test "with no twists left, a rim is drawn around an earlier twist's disk and not around a new one" {
  set_time_limit(600s)
  tab = open_page()
  open_round(tab, 6)
  (camera, north, elsewhere) = (framed(tab, 6), vec2(173, 74), vec2(292, 118))
  for fork in [north, vec2(221, 168)] { tap(tab, seen_by(camera, fork)) }
  wait(1s)
  (north_unlit, elsewhere_unlit) =
    (rim_light(tab, camera, north), rim_light(tab, camera, elsewhere))

  point_at(tab, seen_by(camera, vec2(180, 74)))
  for k, light in rim_light(tab, camera, north) { expect light > north_unlit[k] + 20 }

  tap(tab, seen_by(camera, elsewhere))
  expect rim_light(tab, camera, elsewhere) == elsewhere_unlit
  expect rim_light(tab, camera, north) == north_unlit
}
