import random { Rng }
import shading { Camera2d, direction }
import test_tabs { BrowserTab, css, wait }
import ./disk { Disk }
import ./lens { Lens, sight_of_dial }
import ./round
import ./testing/browsing { finish, open_page, open_round, pixels_for, press_times, run_fast, tap }
import ./testing/looking { color_at, colors_on, is_mound, is_pink, look }
import ./testing/places { nest, seventh_forks, south_fork }
import ./testing/views { camera_for, layout_of, lens_for, sights_of }
import ./world { World }

with test_tabs

fn are_apart(one: Box, other: Box) -> Bool {
  gaps = (other.low - one.high).max(one.low - other.high)
  gaps.x >= 0 or gaps.y >= 0
}

// Each of the `sights` is a place, and how many cells it reaches from there.
fn expect_clear(seen: Layout, camera: Camera2d, sights: [(Vec2, F32)]) {
  expect seen.words.all(words => are_apart(words, seen.controls))
  scale = seen.window.x / camera.size.x
  for (place, reach) in sights {
    middle = (place - camera.top_left) * scale
    box = Box { low: middle - reach * scale, high: middle + reach * scale }
    expect min(box.low.x, box.low.y) >= 0
    expect box.high.x <= seen.window.x and box.high.y <= seen.window.y
    expect are_apart(box, seen.controls) and seen.words.all(words => are_apart(box, words))
  }
}

// A round's rings, its nest and Hint's marks are clear, and a ring is at least 12 pixels across.
fn expect_round_clear(seen: Layout, camera: Camera2d, number: Int) {
  chosen = round.numbered(number)
  rings = chosen.cakes.map(one => (one.middle(), F32(9)))
  expect_clear(
    seen,
    camera,
    rings + chosen.winning_forks.map(fork => (fork, F32(11))) + [(nest, F32(13))],
  )
  expect 16 * seen.window.x / camera.size.x >= 12
}

// A lens only says where to look, and the pixels say that each thing is really there.
fn expect_round_drawn(tab: BrowserTab, camera: Camera2d, number: Int) {
  look(tab)
  for place in round.numbered(number).cakes.map(one => one.middle()) + [nest] {
    sides = [vec2(8, 0), vec2(-8, 0), vec2(0, 8), vec2(0, -8)].map(side => place + side)
    seen = colors_on(tab, sides, camera)
    expect if place == nest { seen.any(is_mound) } else { seen.all(is_pink) }
  }
}

// ## A round as it opens

test "each round opens with its rings and its nest in view, clear of the words and the controls" {
  set_time_limit(1200s)
  (width, height, is_phone) = each(
    (568, 320, true),
    (320, 568, true),
    (568, 320, false),
    (1152, 720, false),
    (390, 760, false),
    (760, 390, false),
  )

  tab = open_page(width, height, is_phone)
  for number in 1..=round.count {
    press_times(tab, "i", 3)
    open_round(tab, number)
    camera = camera_for(tab, number)
    expect_round_clear(layout_of(tab), camera, number)
    expect_round_drawn(tab, camera, number)
  }
}

test "round 7 can be won on the smallest phone, on its side, without zooming" {
  set_time_limit(600s)
  tab = open_page(568, 320, is_phone: true)
  open_round(tab, 7)
  camera = camera_for(tab, 7)
  for k, times in [3, 3, 2] { tap(tab, seventh_forks[k], times, camera, by_finger: true) }
  _ = run_fast(tab)
  expect tab.is_visible("Round 7 is won, with 46 bites.")
}

test "on a phone the controls take two rows, in a round or out of one" {
  set_time_limit(300s)
  tab = open_page(390, 760)
  expect tab.bounding_box(css(".controls")).height < 100
  open_round(tab, 1)
  expect tab.bounding_box(css(".controls")).height < 100
}

// ## Any window

// A window of at least 568 by 320, or 320 by 568. Most are nearly as small as that.
fn draw_window(edit rng: Rng) -> (Int, Int) {
  (long, short) = (568 + rng.below(1 + rng.below(700)), 320 + rng.below(1 + rng.below(400)))
  if rng.chance(0.6) { (long, short) } else { (short, long) }
}

// The smallest windows, those on each side of a change of style, and some others.
fn windows(edit rng: Rng) -> List<(Int, Int)> {
  edges: List<(Int, Int)> = [(568, 320), (320, 568), (600, 320), (601, 320), (601, 440), (601, 441)]
  edges + List.filled_by(12, _ => draw_window(edit rng))
}

fn expect_room_for_every_round(tab: BrowserTab, edit rng: Rng) {
  // Nothing moves from under a pointer that's in the corner.
  tab.point_at(css("canvas"), 1.0, 1.0)
  for (width, height) in windows(edit rng) {
    tab.resize(width, height)
    seen = layout_of(tab)
    for number in 1..=round.count {
      expect_round_clear(seen, lens_for(seen, number).camera(seen.window), number)
    }
  }

  tab.resize(1152, 720)
  wait(1s)
}

test "in any window, the words and the controls of every stage leave room for every round" {
  set_time_limit(900s)
  is_phone = each(true, false)
  tab = open_page(is_phone: is_phone)
  var rng = random.new(if is_phone { 1 } else { 2 })
  open_round(tab, 1)
  expect_room_for_every_round(tab, edit rng)
  for label in ["Go", "Pause"] { tab.click(label) }
  expect_room_for_every_round(tab, edit rng)
  tab.click("Fast")
  _ = finish(tab)
  expect_room_for_every_round(tab, edit rng)
  for label in ["Hint", "Try again"] {
    tab.click(label)
    expect_room_for_every_round(tab, edit rng)
  }

  tap(tab, south_fork)
  _ = run_fast(tab)
  expect tab.is_visible("Next round")
  expect_room_for_every_round(tab, edit rng)
}

// ## A round's stages

// The `lens` has followed the page since the round was opened.
fn expect_still_clear(tab: BrowserTab, edit lens: Lens, number: Int) -> ignorable Camera2d {
  seen = layout_of(tab)
  lens.keep_clear(sights_of(number), seen)
  camera = lens.camera(seen.window)
  expect_round_clear(seen, camera, number)
  expect_round_drawn(tab, camera, number)
  camera
}

// Opens a round and loses it, and then presses Try again.
fn lose(tab: BrowserTab, number: Int) -> Lens {
  open_round(tab, number)
  var lens = lens_for(layout_of(tab), number)
  (bites, _) = run_fast(tab)
  expect tab.is_visible("Round {number} is lost, with {bites} bites.")
  expect number != 1 or bites == 228
  expect_still_clear(tab, edit lens, number)
  tab.click("Try again")
  expect_still_clear(tab, edit lens, number)
  lens
}

test "on a phone on its side, the cakes stay clear after a loss, Try again and a win" {
  set_time_limit(900s)
  tab = open_page(667, 375, is_phone: true)
  var lens = lose(tab, 1)
  tap(tab, south_fork, camera: lens.camera(layout_of(tab).window), by_finger: true)
  _ = run_fast(tab)
  expect tab.is_visible("Round 1 is won, with 20 bites.")
  expect_still_clear(tab, edit lens, 1)
  _ = lose(tab, 2)
}

// In each of these windows, Hint or Next round takes the controls onto another row.
test "whatever a round comes to, it stays clear in a view that hasn't been moved" {
  set_time_limit(900s)
  (width, height, is_phone, number) =
    each((568, 320, true, 6), (630, 330, true, 7), (510, 568, false, 8))
  tab = open_page(width, height, is_phone)
  var lens = lose(tab, number)
  camera = expect_still_clear(tab, edit lens, number)
  for k, fork in round.numbered(number).winning_forks {
    tap(tab, fork, round.winning_taps[number - 1][k], camera, by_finger: true)
  }

  tab.click("Go")
  wait(1s)
  expect_still_clear(tab, edit lens, number)
  _ = finish(tab)
  expect tab.has_text(css("main > header"), "is won")
  expect_still_clear(tab, edit lens, number)
  tab.click("Try again")
  expect_still_clear(tab, edit lens, number)
}

test "a view that's been zoomed is left alone by a loss, until Hint or a resize" {
  set_time_limit(600s)
  tab = open_page(568, 320, is_phone: true)
  open_round(tab, 1)
  opened = layout_of(tab)
  var lens = lens_for(opened, 1)
  tab.press("o")
  lens.follow(opened.window / 2, opened.window / 2, 1 / 1.4, opened.window)
  _ = run_fast(tab)
  tab.click("Try again")
  expect layout_of(tab).controls.low.y < opened.controls.low.y
  expect_round_drawn(tab, lens.camera(opened.window), 1)

  tab.click("Hint")
  lens = lens_for(layout_of(tab), 1)
  expect_still_clear(tab, edit lens, 1)

  tab.press("i")
  tab.resize(320, 568)
  lens = lens_for(layout_of(tab), 1)
  expect_still_clear(tab, edit lens, 1)
}

// ## Puzzles

// Poses a puzzle on the page and in the `twin` of its world, and returns the view it should have.
fn pose(tab: BrowserTab, edit twin: World) -> Lens {
  wait(500ms)
  tab.click("Puzzle")
  wait(500ms)
  twin.pose_puzzle()
  Lens.new(middle: dials_of(twin)[0].middle())
}

fn dials_of(twin: World) -> List<Disk> { twin.puzzle?.dials() else panic("no puzzle") }

// The `lens` has followed the page since the puzzle was posed. A rim is brighter than the ground
// just inside it, except where a road, an ant or another rim is there.
fn expect_dials_clear(tab: BrowserTab, edit lens: Lens, twin: World) -> ignorable Camera2d {
  seen = layout_of(tab)
  lens.resize(seen.window)
  lens.keep_clear(dials_of(twin).map(sight_of_dial), seen)
  (camera, middles) = (lens.camera(seen.window), dials_of(twin).map(dial => dial.middle()))
  expect_clear(seen, camera, middles.map(middle => (middle, F32(25.5))))
  look(tab)
  ways = List.filled_by(12, k => direction(F32(k) * 0.52 + 0.1))
  for middle in middles {
    var lit = 0
    for k, pixel in pixels_for(tab, ways.map(way => middle + way * 25.4), camera) {
      if color_at(tab, pixel).r > color_at(tab, pixel - ways[k] * 4).r + 30 { lit += 1 }
    }

    expect lit >= 8
  }

  camera
}

test "on a phone on its side, each of 30 puzzles opens with its dial whole and clear" {
  set_time_limit(900s)
  (width, height) = each((667, 375), (568, 320))
  tab = open_page(width, height, is_phone: true, is_paused: true)
  var twin = World.new(1)
  for _ in 0..30 {
    var lens = pose(tab, edit twin)
    expect_dials_clear(tab, edit lens, twin)
    tab.click("Give up")
    twin.give_up()
  }
}

// Taps each dial's middle until it's back, last first.
fn solve(tab: BrowserTab, camera: Camera2d, edit twin: World) {
  posed = copy twin.puzzle else panic("no puzzle")
  for twist in reverse posed.scramble {
    taps = 4 - twist.notches / disk.quarter
    tap(tab, twist.disk.middle(), taps, camera, by_finger: true)
    twin.point(twist.disk.middle())
    for _ in 0..taps { twin.flick(disk.quarter) }
  }

  twin.land()
  wait(1s)
  expect twin.puzzle is none and tab.is_visible("Puzzle")
}

test "puzzles of one to six dials open with them all clear, and can be solved without zooming" {
  set_time_limit(900s)
  (width, height) = each((667, 375), (568, 320), (390, 760), (320, 568))
  tab = open_page(width, height, is_phone: true, is_paused: true)
  var twin = World.new(1)
  for count in 1..=6 {
    var lens = pose(tab, edit twin)
    expect dials_of(twin).size == count
    solve(tab, expect_dials_clear(tab, edit lens, twin), edit twin)
  }
}

test "a puzzle's dial stays clear when the phone is turned, even while a round is open" {
  set_time_limit(600s)
  tab = open_page(568, 320, is_phone: true, is_paused: true)
  var twin = World.new(1), rng = random.new(4)
  for k in 0..6 {
    var lens = pose(tab, edit twin)
    expect_dials_clear(tab, edit lens, twin)
    if k % 2 == 0 { open_round(tab, 1) }
    (width, height) = draw_window(edit rng)
    tab.resize(width, height)
    if k % 2 == 0 { tab.click("Leave") }
    expect_dials_clear(tab, edit lens, twin)
    tab.click("Give up")
    twin.give_up()
  }
}
