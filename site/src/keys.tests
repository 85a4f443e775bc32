import test_tabs { BrowserTab, css, wait }
import ./session { Frames }
import ./testing/browsing {
  is_chosen, open_page, point_at, point_at_pixel, press_times, take_back_turn,
}
import ./testing/looking {
  is_crumb, is_mound, look, middle_line, pose_first_puzzle, roads_seen, shows,
}
import ./testing/places { nest, west_fork }

with test_tabs

test "the arrow keys move the size slider while it has the focus" {
  set_time_limit(300s)
  tab = open_page(768, 480)
  tab.focus("Disk size")
  for key in ["right", "up", "right", "left", "down", "right"] { tab.press(key) }
  wait(200ms)
  expect tab.value("Disk size") == "22"
}

// Whether the picture changes when the aim is taken away, as it is when a mouse leaves the field.
// The arrows start from the nest, so left and right keep the aim on the middle line.
fn shows_aim(tab: BrowserTab) -> Bool {
  aimed = middle_line(tab)
  point_at_pixel(tab, vec2(200, 240))
  tab.hover("Twist")
  middle_line(tab) != aimed
}

test "the view follows a disk that the arrow keys take out of a narrow window" {
  set_time_limit(300s)
  tab = open_page(400, 480, is_paused: true)
  press_times(tab, "left", 30)
  expect shows_aim(tab)
}

test "in a puzzle the arrow keys show where they are, even off the dials" {
  set_time_limit(300s)
  tab = open_page(400, 480, is_paused: true)
  tab.click("Puzzle")
  press_times(tab, "left", 1)
  expect shows_aim(tab)
}

test "wherever the arrow keys go, zoomed in or in a puzzle, their aim can be seen" {
  set_time_limit(600s)
  tab = open_page(400, 480, is_paused: true)
  if each(true, false) { tab.scroll_by(css("canvas"), 0.0, -2000.0) } else { tab.click("Puzzle") }
  for (key, times) in [("right", 3), ("left", 12), ("right", 40)] {
    press_times(tab, key, times)
    expect shows_aim(tab)
  }
}

test "a key drops a heap where the arrows are aiming" {
  set_time_limit(300s)
  tab = open_page(768, 480, is_paused: true)
  press_times(tab, "down", 8)
  tab.press("f")
  press_times(tab, "up", 8)
  look(tab)
  expect shows(tab, nest + vec2(0, 48), 1, is_crumb)
}

test "keys zoom in on the nest, and out again" {
  set_time_limit(300s)
  tab = open_page(768, 480, is_paused: true)
  for key in ["i", "o"] {
    press_times(tab, key, 4)
    look(tab)
    expect shows(tab, nest + vec2(0, 22), 1, is_mound) == (key == "i")
  }
}

test "P pauses from Fast, and then plays at the usual pace" {
  set_time_limit(300s)
  tab = open_page()
  tab.click("Fast")
  for chosen in ["Pause", "Play"] {
    tab.press("p")
    expect ["Pause", "Play", "Fast"].filter(label => is_chosen(tab, label)) == [chosen]
  }
}

// ## Held keys

test "a key that's held down goes on turning while the page keeps up" {
  set_time_limit(300s)
  tab = open_page(768, 480)
  point_at(tab, west_fork)
  tab.key_down("w")
  for _ in 0..2 { tab.key_repeat("w") }
  tab.key_up("w")
  for turns_back in 1..=3 {
    tab.press("z")
    wait(1s)
    expect tab.is_disabled("Turn back") == (turns_back == 3)
  }
}

test "a key that's held through the wait after a puzzle turns nothing until it's pressed again" {
  set_time_limit(300s)
  tab = open_page(768, 480, is_paused: true)
  tab.set_frame_rate(10)
  point_at(tab, pose_first_puzzle(tab))
  tab.key_down("e")
  if each(true, false) {
    // The key's solving press is let go, and another begins in the wait.
    tab.key_up("e")
    tab.press("e")
    wait(1500ms)
    tab.key_down("e")
    wait(1500ms)
  }

  for _ in 0..20 {
    tab.key_repeat("e")
    wait(200ms)
  }

  tab.key_up("e")
  expect tab.is_visible("1 puzzle solved. Try another, or twist as you like.")
  expect tab.is_disabled("Turn back")
  tab.press("e")
  wait(1s)
  expect tab.is_enabled("Turn back")
}

type FakeFrames { is_stalled: Bool = false }

FakeFrames is Frames {
  fn is_missed(self) -> Bool { @is_stalled }
}

// The first tab shows what one notch looks like.
test "a key that repeats twice before the next frame turns one notch" with Frames = FakeFrames {} {
  set_time_limit(300s)
  var pictures = List<List<Bool>>()
  for repeats in [0, 2] {
    tab = open_page(768, 480, is_paused: true)
    point_at(tab, west_fork)
    look(tab)
    before = roads_seen(tab, west_fork)
    Frames.is_stalled = true
    tab.key_down("w")
    for _ in 0..repeats { tab.key_repeat("w") }
    tab.key_up("w")
    Frames.is_stalled = false
    look(tab, after: 1s)
    pictures.push(roads_seen(tab, west_fork))
    expect pictures.last() != before and take_back_turn(tab) and not take_back_turn(tab)
    tab.close()
  }

  expect pictures[1] == pictures[0]
}
