import random { Rng }
import shading { Camera2d }
import test_tabs { BrowserTab, css, wait }
import ./guard {
  expect_round_clear, expect_round_drawn, lens_for, layout_of, open_page, open_round, run_fast,
}
import ./lens { Lens }
import ./round

with test_tabs

// A window of at least 568 by 320, or 320 by 568. Most are nearly as small as that.
fn draw_window(edit rng: Rng) -> (Int, Int) {
  (long, short) = (568 + rng.below(1 + rng.below(700)), 320 + rng.below(1 + rng.below(400)))
  if rng.chance(0.6) { (long, short) } else { (short, long) }
}

// The smallest windows, those on each side of a change of style, and some others.
fn windows(edit rng: Rng) -> List<(Int, Int)> {
  edges: List<(Int, Int)> = [(568, 320), (320, 568), (600, 320), (601, 320), (601, 440), (601, 441)]
  edges + List.filled_by(12, _ => draw_window(edit rng))
}

fn expect_room_for_every_round(tab: BrowserTab, edit rng: Rng) {
  // Nothing moves from under a pointer that's in the corner.
  tab.point_at(css("canvas"), 1.0, 1.0)
  for (width, height) in windows(edit rng) {
    tab.resize(width, height)
    seen = layout_of(tab)
    for number in 1..=round.count {
      expect_round_clear(seen, lens_for(seen, number).camera(seen.window), number)
    }
  }

  tab.resize(1152, 720)
  wait(1s)
}

test "in any window, the words and the controls of every stage leave room for every round" {
  set_time_limit(900s)
  is_phone = each(true, false)
  tab = open_page(is_phone: is_phone)
  var rng = random.new(if is_phone { 1 } else { 2 })
  open_round(tab, 1)
  expect_room_for_every_round(tab, edit rng)
  for label in ["Go", "Pause"] { tab.click(label) }
  expect_room_for_every_round(tab, edit rng)
  tab.click("Fast")
  _ = guard.finish(tab)
  expect_room_for_every_round(tab, edit rng)
  for label in ["Hint", "Try again"] {
    tab.click(label)
    expect_room_for_every_round(tab, edit rng)
  }

  guard.tap(tab, guard.south_fork)
  _ = run_fast(tab)
  expect tab.is_visible("Next round")
  expect_room_for_every_round(tab, edit rng)
}

// ## A round's stages

// The `lens` has followed the page since the round was opened.
fn expect_still_clear(tab: BrowserTab, edit lens: Lens, number: Int) -> ignorable Camera2d {
  seen = layout_of(tab)
  lens.keep_clear(guard.sights_of(number), seen)
  camera = lens.camera(seen.window)
  expect_round_clear(seen, camera, number)
  expect_round_drawn(tab, camera, number)
  camera
}

// Opens a round and loses it, and then presses Try again.
fn lose(tab: BrowserTab, number: Int) -> Lens {
  open_round(tab, number)
  var lens = lens_for(layout_of(tab), number)
  (bites, _) = run_fast(tab)
  expect tab.is_visible("Round {number} is lost, with {bites} bites.")
  expect number != 1 or bites == 228
  expect_still_clear(tab, edit lens, number)
  tab.click("Try again")
  expect_still_clear(tab, edit lens, number)
  lens
}

test "on a phone on its side, the cakes stay clear after a loss, Try again and a win" {
  set_time_limit(900s)
  tab = open_page(667, 375, is_phone: true)
  var lens = lose(tab, 1)
  guard.touch(tab, lens.camera(layout_of(tab).window), guard.south_fork)
  _ = run_fast(tab)
  expect tab.is_visible("Round 1 is won, with 20 bites.")
  expect_still_clear(tab, edit lens, 1)
  _ = lose(tab, 2)
}

// In each of these windows, Hint or Next round takes the controls onto another row.
test "whatever a round comes to, it stays clear in a view that hasn't been moved" {
  set_time_limit(900s)
  (width, height, is_phone, number) =
    each((568, 320, true, 6), (630, 330, true, 7), (510, 568, false, 8))
  tab = open_page(width, height, is_phone)
  var lens = lose(tab, number)
  camera = expect_still_clear(tab, edit lens, number)
  for k, fork in round.numbered(number).hint {
    guard.touch(tab, camera, fork, round.winning_taps[number - 1][k])
  }

  tab.click("Go")
  wait(1s)
  expect_still_clear(tab, edit lens, number)
  _ = guard.finish(tab)
  expect tab.has_text(css("main > header"), "is won")
  expect_still_clear(tab, edit lens, number)
  tab.click("Try again")
  expect_still_clear(tab, edit lens, number)
}

test "a view that's been zoomed is left alone by a loss, until Hint or a resize" {
  set_time_limit(600s)
  tab = open_page(568, 320, is_phone: true)
  open_round(tab, 1)
  opened = layout_of(tab)
  var lens = lens_for(opened, 1)
  tab.press("o")
  lens.follow(opened.window / 2, opened.window / 2, 1 / 1.4, opened.window)
  _ = run_fast(tab)
  tab.click("Try again")
  expect layout_of(tab).controls.low.y < opened.controls.low.y
  expect_round_drawn(tab, lens.camera(opened.window), 1)

  tab.click("Hint")
  lens = lens_for(layout_of(tab), 1)
  expect_still_clear(tab, edit lens, 1)

  tab.press("i")
  tab.resize(320, 568)
  lens = lens_for(layout_of(tab), 1)
  expect_still_clear(tab, edit lens, 1)
}
