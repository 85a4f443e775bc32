import shading { Vec2, vec2 }
import test_tabs { BrowserTab, css, role, wait }
import ./guard { figure, finish, open_page, south_fork, tap, west_fork }

with test_tabs

// Clicks or taps whatever is at a pixel. An open dialog's backdrop is part of that dialog.
fn click_at(tab: BrowserTab, pixel: Vec2, by_finger: Bool = false) {
  top = css(if tab.is_visible(css("dialog")) { "dialog" } else { "html" })
  box = tab.bounding_box(top)
  (x, y) = (F64(pixel.x) - box.x, F64(pixel.y) - box.y)
  if by_finger {
    tab.finger_down(top, x, y)
    tab.finger_up()
  } else {
    tab.point_at(top, x, y)
    tab.pointer_down()
    tab.pointer_up()
  }
}

fn double_click_at(tab: BrowserTab, pixel: Vec2) {
  click_at(tab, pixel)
  wait(150ms)
  click_at(tab, pixel)
  wait(1s)
}

// The pixel that's half way down a button, and this share of the way `across` it.
fn pixel_on(tab: BrowserTab, label: Str, across: F64 = 0.5) -> Vec2 {
  box = tab.bounding_box(role(:button, label))
  vec2(F32(box.x + box.width * across).round(), F32(box.y + box.height / 2).round())
}

fn double_click(tab: BrowserTab, label: Str, across: F64 = 0.5) {
  double_click_at(tab, pixel_on(tab, label, across))
}

// Presses buttons a second apart.
fn press_slowly(tab: BrowserTab, labels: [Str]) {
  for label in labels {
    tab.click(label)
    wait(1s)
  }
}

test "a double click on Leave keeps an open puzzle and Turn back" {
  set_time_limit(300s)
  (width, height) = each((1152, 720), (390, 760))
  tab = open_page()
  press_slowly(tab, ["Pause", "Puzzle"])
  _ = guard.tap_the_dial(tab)
  tab.resize(width, height)
  press_slowly(tab, ["Guard the cake", "Round 1"])
  double_click(tab, "Leave")
  expect tab.is_visible("Give up") and tab.is_enabled("Turn back")
}

test "a double click on Leave poses no puzzle, so a tap can still be turned back" {
  set_time_limit(300s)
  tab = open_page()
  press_slowly(tab, ["Pause"])
  tap(tab, west_fork)
  press_slowly(tab, ["Guard the cake", "Round 1"])
  double_click(tab, "Leave")
  expect tab.is_visible("Puzzle") and tab.is_enabled("Turn back")
  press_slowly(tab, ["Turn back"])
  expect tab.is_disabled("Turn back")
}

test "a round is opened, twisted, tried again and followed by the next, all by double clicks" {
  set_time_limit(600s)
  tab = open_page()
  press_slowly(tab, ["Fast", "Guard the cake"])
  double_click(tab, "Round 1")
  expect figure(tab, "twists-left") == 1
  double_click_at(tab, south_fork * 3)
  press_slowly(tab, ["Go"])
  _ = finish(tab)
  expect tab.is_visible("Round 1 is won, with 23 bites.")
  double_click(tab, "Try again", across: 0.25)
  expect tab.has_text(role(:status), "Round 1: twist") and tab.is_enabled("Go")
  press_slowly(tab, ["Go"])
  _ = finish(tab)
  double_click(tab, "Next round", across: 0.6)
  expect tab.has_text(role(:status), "Round 2: twist") and figure(tab, "twists-left") == 1
}

test "a double click on Puzzle or Close counts once, and one on Turn back counts twice" {
  set_time_limit(300s)
  tab = open_page()
  press_slowly(tab, ["Pause"])
  pixel = pixel_on(tab, "Puzzle")
  double_click_at(tab, pixel)
  expect tab.is_visible("Give up")
  click_at(tab, pixel)
  wait(1s)
  expect tab.is_visible("Puzzle")

  press_slowly(tab, ["Guard the cake"])
  double_click(tab, "Close")
  expect tab.is_disabled("Turn back") and not tab.is_visible(role(:dialog))

  tap(tab, west_fork, 2)
  wait(1s)
  expect tab.is_enabled("Turn back")
  double_click(tab, "Turn back")
  expect tab.is_disabled("Turn back")
}
