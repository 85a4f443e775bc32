import shading { vec2 }
import test_tabs { css, role, wait }
import ./field
import ./testing/browsing { figure, is_chosen, open_page, point_at, press_slowly, tap }
import ./testing/looking { look, middle_line, pose_first_puzzle, roads_seen }
import ./testing/places { west_fork }
import ./world { World }

with test_tabs

test "the tally counts crumbs and mistakes, and stands still during a pause" {
  set_time_limit(300s)
  tab = open_page(768, 480)
  tab.click("Pause")
  wait(200ms)
  at_first = figure(tab, "stored")
  wait(2s)
  expect figure(tab, "stored") == at_first > 0 and figure(tab, "sent-back") < 10
  tap(tab, west_fork, 2)
  tab.click("Fast")
  wait(3s)
  expect figure(tab, "stored") > at_first + 200 and figure(tab, "sent-back") > 40
}

// ## Puzzle and Give up

test "a puzzle's dial is drawn, and tapping it until the roads join solves it" {
  set_time_limit(300s)
  tab = open_page(768, 480, is_paused: true)
  dial = pose_first_puzzle(tab)
  expect tab.is_visible("One dial has been turned. Tap it until the roads join up.")
  for _ in 0..3 {
    if tab.is_visible("Give up") { tap(tab, dial) }
    wait(1s)
  }

  expect tab.is_visible("1 puzzle solved. Try another, or twist as you like.")
  tab.click("Puzzle")
  wait(200ms)
  expect tab.is_visible("2 dials have been turned, one after another. Turn them back, last first.")
}

test "Puzzle chooses Twist, which stays chosen after Give up" {
  set_time_limit(300s)
  tab = open_page()
  press_slowly(tab, ["Pause", "Feed", "Puzzle"])
  expect tab.is_visible("One dial has been turned. Tap it until the roads join up.")
  press_slowly(tab, ["Give up"])
  expect is_chosen(tab, "Twist") and not is_chosen(tab, "Feed")
}

test "Give up puts the roads back, and so do the keys that turn the other way and turn back" {
  set_time_limit(600s)
  tab = open_page(768, 480, is_paused: true)
  look(tab)
  forks = World.new(1).signposts.all.map(post => post.at).filter(at => field.has(at, margin: 16))
  roads = forks.map(place => roads_seen(tab, place))
  tab.click("Puzzle")
  look(tab, after: 1s)
  expect forks.map(place => roads_seen(tab, place)) != roads
  tab.click("Give up")
  look(tab)
  expect forks.map(place => roads_seen(tab, place)) == roads

  point_at(tab, west_fork)
  for key in ["e", "q", "w", "z"] { tab.press(key) }
  point_at(tab, vec2(2, 238))
  look(tab, after: 1s)
  expect forks.map(place => roads_seen(tab, place)) == roads and not tab.is_disabled("Turn back")
}

// ## New colony

test "the help sheet opens and closes, and a new colony starts its tally again" {
  set_time_limit(300s)
  tab = open_page(768, 480)
  tab.click("How it works")
  expect tab.has_text(css("dialog"), "its stem must lead home")
    and tab.is_visible("Turn by one notch")
  tab.click("Close")
  wait(10s)
  before = figure(tab, "stored")
  tab.click("New colony")
  tab.click("Start over")
  wait(200ms)
  expect 0 < figure(tab, "stored") < before / 2
}

const question = "Start a new colony?"

test "New colony asks first, and Escape keeps the tally and Turn back" {
  set_time_limit(300s)
  tab = open_page(768, 480)
  wait(3s)
  tab.click("Pause")
  look(tab)
  (roads, stored) = (roads_seen(tab, west_fork), figure(tab, "stored"))
  tap(tab, west_fork)
  tab.click("New colony")
  tab.press("e")
  tab.press("escape")
  wait(1s)
  expect figure(tab, "stored") == stored and not tab.is_visible(question)
  tab.click("Turn back")
  look(tab, after: 1s)
  expect roads_seen(tab, west_fork) == roads and tab.is_disabled("Turn back")

  tab.click("New colony")
  expect tab.is_visible(question) and tab.is_focused("Cancel")
  expect tab.has_text(css("dialog"), "roads, the record of mistakes and the puzzles solved will go")
  tab.click("Start over")
  wait(200ms)
  expect 0 < figure(tab, "stored") < stored
}

// The arrows aim first, since a mouse's aim goes when it leaves the field for the button.
test "while New colony asks, no key acts, and any way of declining keeps an open puzzle" {
  set_time_limit(600s)
  tab = open_page(768, 480, is_paused: true)
  tap(tab, pose_first_puzzle(tab))
  tab.hover("Twist")
  tab.press("left")
  wait(1s)
  (words, picture) = (tab.texts(css("main > header")), middle_line(tab))
  for way in ["escape", "enter", "click"] {
    tab.press_in(role(:button, "New colony"), "enter")
    expect tab.is_visible(question)

    // This takes the focus from Cancel.
    if way == "click" { tab.click(css("dialog h2")) }
    for key in ["z", "e", "q", "w", "f", "i", "p", "left", "up"] { tab.press(key) }
    if way == "click" { tab.click("Cancel") } else { tab.press(way) }
    wait(1s)
    expect tab.texts(css("main > header")) == words and not tab.is_visible(question)
    expect tab.is_visible("Give up") and tab.is_enabled("Turn back")
    is_unchanged = middle_line(tab) == picture
    expect is_unchanged
  }
}
