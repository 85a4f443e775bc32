import math { tau }
import random { Rng }
import shading { Vec2, direction, vec2 }
import test_tabs { BrowserTab, css, role, wait }
import ./testing/browsing {
  figure, finish, is_chosen, open_page, pixel_for, press_slowly, press_times, tap, tap_the_dial,
}
import ./testing/places { south_fork, west_fork }

with test_tabs

// Clicks or taps whatever is at a pixel. An open dialog's backdrop is part of that dialog.
fn click_at(tab: BrowserTab, pixel: Vec2, by_finger: Bool = false) {
  top = css(if tab.is_visible(css("dialog")) { "dialog" } else { "html" })
  box = tab.bounding_box(top)
  (x, y) = (F64(pixel.x) - box.x, F64(pixel.y) - box.y)
  if by_finger {
    tab.finger_down(top, x, y)
    tab.finger_up()
  } else {
    tab.point_at(top, x, y)
    tab.pointer_down()
    tab.pointer_up()
  }
}

fn double_click_at(tab: BrowserTab, pixel: Vec2) {
  click_at(tab, pixel)
  wait(150ms)
  click_at(tab, pixel)
  wait(1s)
}

// The pixel that's half way down a button, and this share of the way `across` it.
fn pixel_on(tab: BrowserTab, label: Str, across: F64 = 0.5) -> Vec2 {
  box = tab.bounding_box(role(:button, label))
  vec2(F32(box.x + box.width * across).round(), F32(box.y + box.height / 2).round())
}

fn double_click(tab: BrowserTab, label: Str, across: F64 = 0.5) {
  double_click_at(tab, pixel_on(tab, label, across))
}

test "a double click on Leave keeps an open puzzle and Turn back" {
  set_time_limit(300s)
  (width, height) = each((1152, 720), (390, 760))
  tab = open_page()
  press_slowly(tab, ["Pause", "Puzzle"])
  _ = tap_the_dial(tab)
  tab.resize(width, height)
  press_slowly(tab, ["Guard the cake", "Round 1"])
  double_click(tab, "Leave")
  expect tab.is_visible("Give up") and tab.is_enabled("Turn back")
}

test "a double click on Leave poses no puzzle, so a tap can still be turned back" {
  set_time_limit(300s)
  tab = open_page()
  press_slowly(tab, ["Pause"])
  tap(tab, west_fork)
  press_slowly(tab, ["Guard the cake", "Round 1"])
  double_click(tab, "Leave")
  expect tab.is_visible("Puzzle") and tab.is_enabled("Turn back")
  press_slowly(tab, ["Turn back"])
  expect tab.is_disabled("Turn back")
}

test "a round is opened, twisted, tried again and followed by the next, all by double clicks" {
  set_time_limit(600s)
  tab = open_page()
  press_slowly(tab, ["Fast", "Guard the cake"])
  double_click(tab, "Round 1")
  expect figure(tab, "twists-left") == 1
  double_click_at(tab, pixel_for(tab, south_fork))
  press_slowly(tab, ["Go"])
  _ = finish(tab)
  expect tab.is_visible("Round 1 is won, with 23 bites.")
  double_click(tab, "Try again", across: 0.25)
  expect tab.has_text(role(:status), "Round 1: twist") and tab.is_enabled("Go")
  press_slowly(tab, ["Go"])
  _ = finish(tab)
  double_click(tab, "Next round", across: 0.6)
  expect tab.has_text(role(:status), "Round 2: twist") and figure(tab, "twists-left") == 1
}

test "a double click on Puzzle or Close counts once, and one on Turn back counts twice" {
  set_time_limit(300s)
  tab = open_page()
  press_slowly(tab, ["Pause"])
  pixel = pixel_on(tab, "Puzzle")
  double_click_at(tab, pixel)
  expect tab.is_visible("Give up")
  click_at(tab, pixel)
  wait(1s)
  expect tab.is_visible("Puzzle")

  press_slowly(tab, ["Guard the cake"])
  double_click(tab, "Close")
  expect tab.is_disabled("Turn back") and not tab.is_visible(role(:dialog))

  tap(tab, west_fork, 2)
  wait(1s)
  expect tab.is_enabled("Turn back")
  double_click(tab, "Turn back")
  expect tab.is_disabled("Turn back")
}

// ## Every button

// The page's controls and words, without a tooltip or the figures that running ants change.
fn state(tab: BrowserTab) -> Text {
  offered = tab.screen().lines().filter(line => line.contains("[")).join(" | ")
  "{offered} | {tab.texts(css("[role=status], #twists-left")).join(" | ")}"
}

// Presses a button somewhere, and soon presses again nearby. None of the buttons that this is used
// on does any more for being pressed twice.
fn expect_to_count_once(tab: BrowserTab, label: Str, by_finger: Bool, edit rng: Rng) {
  // This scrolls a long dialog to the button.
  tab.hover(role(:button, label))
  pixel = pixel_on(tab, label, across: 0.1 + rng.float() * 0.8)
  before = state(tab)
  click_at(tab, pixel, by_finger)
  wait(Duration.from_ms(50 + rng.below(350)))
  after_one = state(tab)
  click_at(tab, pixel + direction(F32(rng.float()) * tau) * F32(rng.below(12)), by_finger)
  wait(1s)
  expect (label, state(tab)) == (label, after_one) and after_one != before
}

test "a double click or tap on any button, in any window, does just what one click does" {
  set_time_limit(900s)
  (width, height, is_phone) = each((1152, 720, false), (390, 760, true), (667, 375, true))
  tab = open_page(width, height, is_phone)
  var rng = random.new(width)
  for label in [
    "Pause",
    "Feed",
    "Twist",
    "Puzzle",
    "Give up",
    "New colony",
    "Cancel",
    "How it works",
    "Close",
    "Guard the cake",
    "Close",
    "Play",
    "New colony",
    "Start over",
    "Fast",
    "Guard the cake",
    "Round 1",
    "Go",
    "Hint",
    "Try again",
    "Go",
    "Next round",
    "Leave",
  ] {
    expect_to_count_once(tab, label, is_phone, edit rng)
    if label == "Go" { _ = finish(tab) }
    if label == "Try again" { twist_by_keys(tab) }
  }
}

// Makes the twist that wins round 1. The arrows start from the nest, if the mouse is on a button.
fn twist_by_keys(tab: BrowserTab) {
  tab.hover("Go")
  for (key, times) in [("left", 5), ("down", 7), ("e", 1)] { press_times(tab, key, times) }
  wait(1s)
}

test "only a press within 12 pixels and half a second is dropped, and never a key" {
  set_time_limit(600s)
  by_finger = each(false, true)
  tab = open_page(is_phone: by_finger)
  press_slowly(tab, ["Pause"])
  cases: List<(Vec2, Duration, Bool)> = [
    (vec2(0, 0), 0ms, false),
    (vec2(12, 0), 450ms, false),
    (vec2(-8, -8), 150ms, false),
    (vec2(13, 0), 150ms, true),
    (vec2(-9, -9), 150ms, true),
    (vec2(0, 0), 500ms, true),
  ]

  for (offset, gap, turns) in cases {
    press_slowly(tab, ["Guard the cake"])
    tab.hover("Close")
    pixel = pixel_on(tab, "Close")
    click_at(tab, pixel, by_finger)
    wait(gap)
    click_at(tab, pixel + offset, by_finger)
    wait(1s)
    expect (offset, gap, tab.is_enabled("Turn back")) == (offset, gap, turns)
    tab.press("z")
  }

  // Enter presses the button that has the focus, straight after a dropped press.
  pixel = pixel_on(tab, "Puzzle")
  for _ in 0..2 { click_at(tab, pixel, by_finger) }
  tab.press_in("Give up", "enter")
  expect tab.is_visible("Puzzle")
}

test "the second half of a double click doesn't press the next button, or move the slider" {
  set_time_limit(300s)
  by_finger = each(false, true)
  tab = open_page(is_phone: by_finger)
  click_at(tab, pixel_on(tab, "Pause", across: 0.95), by_finger)
  click_at(tab, pixel_on(tab, "Play", across: 0.1), by_finger)
  wait(1s)
  expect is_chosen(tab, "Pause")

  pixel = pixel_on(tab, "Feed", across: 0.98)
  for aside in [vec2(0, 0), vec2(12, 0)] { click_at(tab, pixel + aside, by_finger) }
  wait(1s)
  expect tab.value("Disk size") == "20"
  click_at(tab, pixel + vec2(12, 0), by_finger)
  expect tab.value("Disk size") != "20"
}

test "a second press that ends on another button doesn't let a third one press it" {
  set_time_limit(300s)
  tab = open_page()
  on_play = pixel_on(tab, "Play", across: 0.1)
  click_at(tab, pixel_on(tab, "Pause", across: 0.95))
  tab.pointer_down()
  tab.point_at(css("html"), F64(on_play.x), F64(on_play.y))
  tab.pointer_up()
  click_at(tab, on_play)
  expect is_chosen(tab, "Pause")
}
