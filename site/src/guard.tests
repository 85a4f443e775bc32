import shading { Camera2d, Vec2, direction, vec2 }
import test_tabs { BrowserTab, TestColor, css, wait }
import ./testing/browsing {
  drag, figure, finish, is_chosen, listed, none_won, open_page, open_round, pixel_for, point_at,
  press_slowly, press_times, run_fast, tap, tap_the_dial,
}
import ./testing/looking {
  color_at, colors_on, grid, is_green, is_pink, is_signpost, look, picture, shows,
}
import ./testing/places { seventh_forks, south_fork, west_fork }
import ./testing/views { camera_for }

with test_tabs

test "README.md's example wins round 1" {
  set_time_limit(300s)
  tab = open_page()
  press_slowly(tab, ["Guard the cake", "Round 1"])
  arrow = south_fork + vec2(3, -4)
  look(tab)
  expect shows(tab, arrow, 2, is_signpost)
  tap(tab, arrow)
  expect figure(tab, "twists-left") == 0
  press_slowly(tab, ["Go", "Fast"])
  _ = finish(tab)
  expect tab.is_visible("Round 1 is won, with 20 bites.")
}

test "with no twist, round 1 is lost after a minute's thought, and then Hint is offered" {
  set_time_limit(600s)
  tab = open_page()
  open_round(tab, 1)
  stored = figure(tab, "stored")
  wait(60s)
  expect figure(tab, "limit") == 60 and figure(tab, "twists-left") == 1
  expect figure(tab, "stored") == stored and tab.is_disabled("Try again")

  // Go ends the pause.
  tab.click("Pause")
  tab.click("Go")
  wait(20s)
  expect figure(tab, "seconds-left") == 40 and not tab.is_visible("Hint")
  tab.click("Fast")
  ending = finish(tab)
  expect tab.is_visible("Round 1 is lost, with 228 bites.") and not tab.is_visible("Next round")
  expect finish(tab) == ending
  tab.click("Hint")
  expect tab.has_text(css("main > header"), "marked in green") and listed(tab) == none_won
}

test "one tap wins round 1 with the same result, whatever the pace, the frames or the turns before" {
  set_time_limit(900s)
  tab = open_page()
  open_round(tab, 1)
  tap(tab, west_fork)
  expect figure(tab, "twists-left") == 0
  tap(tab, south_fork)
  tap(tab, west_fork, 3)
  expect figure(tab, "twists-left") == 1
  tap(tab, south_fork)
  tab.click("Fast")
  tab.click("Go")
  wait(5s)
  tab.press("p")
  seconds_left = figure(tab, "seconds-left")
  wait(3s)
  expect figure(tab, "seconds-left") == seconds_left > 0
  tab.click("Fast")
  first = finish(tab)
  expect tab.is_visible("Round 1 is won, with 20 bites.")

  // Nothing can be turned or turned back in this run.
  tab.click("Try again")
  tab.set_frame_rate(13)
  tab.click("Go")
  for fork in [south_fork, west_fork] { tap(tab, fork) }
  for key in ["z", "e", "f"] { tab.press(key) }
  expect tab.is_disabled("Turn back") and finish(tab) == first

  tab.set_frame_rate(4)
  tab.click("Try again")
  tab.click("Turn back")
  drag(tab, pixel_for(tab, west_fork), [vec2(90, 108)])
  expect figure(tab, "twists-left") == 0
  tab.press("z")
  tap(tab, south_fork)
  expect run_fast(tab) == first

  tab.click("Next round")
  expect tab.has_text(css("main > header"), "Round 2:") and figure(tab, "limit") == 50
}

test "of one, two and three taps on round 3's fork, only two win" {
  set_time_limit(600s)
  tab = open_page()
  open_round(tab, 3)
  for ending in ["lost, with 84", "won, with 12", "lost, with 58"] {
    tap(tab, vec2(225, 76), camera: camera_for(tab, 3))
    _ = run_fast(tab)
    expect tab.is_visible("Round 3 is {ending} bites.")
    tab.click("Try again")
  }
}

test "a twist beside the nest is allowed, and wins round 7 with two twists unspent" {
  set_time_limit(600s)
  tab = open_page()
  open_round(tab, 7)
  tap(tab, vec2(207, 125), 2, camera_for(tab, 7))
  expect figure(tab, "twists-left") == 2
  _ = run_fast(tab)
  expect tab.is_visible("Round 7 is won, with 66 bites.")
}

test "the last round can be won on the page, and no next one is offered" {
  set_time_limit(600s)
  tab = open_page()
  open_round(tab, 8)
  camera = camera_for(tab, 8)
  for k, fork in round.numbered(8).winning_forks {
    tap(tab, fork, round.winning_taps[7][k], camera)
  }

  _ = run_fast(tab)
  expect tab.is_visible("Round 8 is won, with 59 bites.") and not tab.is_visible("Next round")
  expect listed(tab)[7] == "Won, with 59 bites" and listed(tab)[..7] == none_won[..7]
}

test "beside a ring there's no rim and nothing turns, and a round has no feeding or puzzles" {
  set_time_limit(600s)
  tab = open_page()
  labels = ["Feed", "Disk size", "Puzzle", "New colony"]
  tab.click("Feed")
  open_round(tab, 1)
  expect labels.all(label => not tab.is_visible(label))
  beside_ring = vec2(151, 185)
  before = picture(tab, beside_ring)
  tap(tab, beside_ring)
  for key in ["e", "f"] { tab.press(key) }
  wait(1s)
  is_unchanged = picture(tab, beside_ring) == before
  expect is_unchanged and figure(tab, "twists-left") == 1 and tab.is_disabled("Turn back")

  point_at(tab, south_fork)
  has_rim = picture(tab, beside_ring) != before
  expect has_rim
  tab.click("Leave")
  expect labels.all(label => tab.is_visible(label))
  expect tab.is_visible("Tap to drop a heap of crumbs.")
}

test "Leave brings back a paused colony with its size, its puzzle and Turn back" {
  set_time_limit(600s)
  tab = open_page()
  tab.click("Pause")
  tab.type("Disk size", "35")
  tab.click("Puzzle")
  dial = tap_the_dial(tab)
  tab.hover("Twist")
  expect tab.is_visible("Give up") and tab.is_enabled("Turn back")
  (words, before) = (tab.texts(css("main > header")), picture(tab, dial))
  open_round(tab, 3)
  for key in ["left", "e", "i"] { tab.press(key) }
  expect figure(tab, "twists-left") == 0
  tab.click("Go")
  wait(20s)
  tab.click("Leave")
  tab.hover("Twist")
  wait(2s)
  is_unchanged = picture(tab, dial) == before
  expect is_unchanged and tab.texts(css("main > header")) == words
  expect tab.value("Disk size") == "35" and tab.is_visible("Give up")
  tab.click("Turn back")
  wait(1s)
  has_turned = picture(tab, dial) != before
  expect has_turned and tab.is_disabled("Turn back") and listed(tab) == none_won
}

test "Leave brings back the pace and the zoom from before the first of two rounds" {
  set_time_limit(600s)
  tab = open_page()
  press_slowly(tab, ["Pause"])
  press_times(tab, "i", 2)
  before = whole_picture(tab)
  press_slowly(tab, ["Guard the cake", "Round 1", "Fast", "Guard the cake", "Round 2"])
  tab.press("i")
  press_slowly(tab, ["Leave"])
  tab.hover("Twist")
  is_unchanged = whole_picture(tab) == before
  expect is_unchanged and is_chosen(tab, "Pause")
}

fn whole_picture(tab: BrowserTab) -> List<TestColor> {
  look(tab)
  grid(vec2(576, 360), 340, 34).map(pixel => color_at(tab, pixel))
}

test "Try again shows the ground and the ants as they were at Go" {
  set_time_limit(600s)
  tab = open_page()
  open_round(tab, 1)
  tap(tab, south_fork, 2)
  tab.hover("Go")
  wait(1s)
  at_go = picture(tab, south_fork)
  tab.click("Go")
  wait(10s)
  has_changed = picture(tab, south_fork) != at_go
  tab.click("Try again")
  is_back = picture(tab, south_fork) == at_go
  expect has_changed and is_back and tab.is_enabled("Turn back")
}

// Whether such a color is this many cells to the left and to the right of a cell's middle.
fn has_ring(tab: BrowserTab, cell: Vec2, radius: F32, is_wanted: fn(TestColor) -> Bool) -> Bool {
  colors_on(tab, [-radius, radius].map(aside => cell + vec2(aside, 0) + 0.5)).all(is_wanted)
}

test "a cake has a ring, and Hint marks a fork until the round is left" {
  set_time_limit(600s)
  tab = open_page()
  open_round(tab, 1)
  _ = run_fast(tab)
  for button in ["Pause", "Hint", "Try again", "Leave"] {
    tab.click(button)
    look(tab)
    expect has_ring(tab, vec2(151, 202), 8, is_pink) == (button != "Leave")
    expect has_ring(tab, south_fork, 10, is_green) == (button is "Hint" | "Try again")
  }
}

test "an earlier twist is turned again by tap and by key, and the list keeps the best win" {
  set_time_limit(900s)
  tab = open_page()
  open_round(tab, 7)
  camera = camera_for(tab, 7)
  for k, times in [3, 2, 2] { tap(tab, seventh_forks[k], times, camera) }
  _ = run_fast(tab)
  expect tab.is_visible("Round 7 is lost, with 82 bites.")
  tab.click("Try again")
  tap(tab, seventh_forks[1], camera: camera)
  expect figure(tab, "twists-left") == 0
  _ = run_fast(tab)
  expect tab.is_visible("Round 7 is won, with 46 bites.")
  tab.click("Try again")
  point_at(tab, seventh_forks[0], camera)
  for _ in 0..2 { tab.press("q") }
  _ = run_fast(tab)
  expect tab.is_visible("Round 7 is won, with 62 bites.")
  expect listed(tab)[6] == "Won, with 46 bites"
}

// How bright the picture is at eight places on the rim of a disk with this `middle`.
fn rim_light(tab: BrowserTab, camera: Camera2d, middle: Vec2) -> List<Int> {
  look(tab)
  on_rim = List.filled_by(8, k => middle + 0.5 + direction(F32(k) * 0.8) * 20.5)
  colors_on(tab, on_rim, camera).map(seen => seen.r)
}

test "with no twists left, a rim is drawn around an earlier twist's disk and not around a new one" {
  set_time_limit(600s)
  tab = open_page()
  open_round(tab, 6)
  (camera, north, elsewhere) = (camera_for(tab, 6), vec2(173, 74), vec2(292, 118))
  for fork in [north, vec2(221, 168)] { tap(tab, fork, camera: camera) }
  wait(1s)
  (north_unlit, elsewhere_unlit) =
    (rim_light(tab, camera, north), rim_light(tab, camera, elsewhere))

  point_at(tab, vec2(180, 74), camera)
  for k, light in rim_light(tab, camera, north) { expect light > north_unlit[k] + 20 }

  tap(tab, elsewhere, camera: camera)
  expect rim_light(tab, camera, elsewhere) == elsewhere_unlit
  expect rim_light(tab, camera, north) == north_unlit
}
