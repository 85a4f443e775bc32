import shading { vec2 }
import test_tabs { BrowserTab }
import ../founding
import ../testing/browsing { drag, open_page, pixel_for, point_at, tap }
import ../testing/looking {
  colors_on, is_alarm, is_ant, is_crumb, is_mound, is_record, is_rim, is_road, is_signpost, is_soil,
  look, shows, shows_on_trunk,
}
import ../testing/places { bare_soil, nest, west_fork }

with test_tabs

test "the first screen has glowing roads, dark soil and a warm nest" {
  set_time_limit(300s)
  tab = open_page(768, 480)
  look(tab)
  expect shows_on_trunk(tab, is_road)
  expect shows(tab, bare_soil, 0, is_soil)
  expect shows(tab, nest + vec2(0, 7), 1, is_mound)
}

test "ants and heaps are drawn where the colony has them" {
  set_time_limit(300s)
  tab = open_page(768, 480)
  look(tab)
  expect shows_on_trunk(tab, is_ant) and shows_on_trunk(tab, is_crumb)
  lying = founding.found_colony(1).ground.crumbs.lying
  deepest = lying.find(lying.max() else 0) else panic("no crumbs")
  expect shows(tab, field.middle(deepest), 1, is_crumb)
  expect not shows(tab, bare_soil, 2, seen => is_ant(seen) or is_crumb(seen))
}

test "a signpost stands on a fork's stem, and a rim shows the disk that a press would lift" {
  set_time_limit(300s)
  tab = open_page(768, 480)
  look(tab)
  expect shows(tab, west_fork + vec2(5, 0), 2, is_signpost)
  expect not shows(tab, west_fork - vec2(5, 0), 2, is_signpost)
  expect not shows(tab, bare_soil + vec2(20.5, 0), 1, is_rim)
  point_at(tab, bare_soil)
  look(tab)
  expect shows(tab, bare_soil + vec2(20.5, 0), 1, is_rim)
}

test "a held disk is drawn turned, and its road stays there when it's let go" {
  set_time_limit(300s)
  tab = open_page(768, 480)
  below_fork = west_fork + vec2(0, 15)
  look(tab)
  expect not shows(tab, below_fork, 3, is_road)
  point_at(tab, west_fork)
  tab.pointer_down()
  point_at(tab, west_fork + vec2(0, 40))
  look(tab, after: 1s)
  expect shows(tab, below_fork, 3, is_road)

  // A branch would be here if the disk were drawn turning the other way.
  expect not shows(tab, west_fork + vec2(-9, 9), 2, is_road)
  tab.pointer_up()
  look(tab, after: 1s)
  expect shows(tab, below_fork, 3, is_road)
}

test "a backward fork glows red, and the ants' mistakes stay on the ground around it" {
  set_time_limit(1200s)
  tab = open_page(768, 480)
  look(tab)
  expect not shows(tab, west_fork, 5, is_alarm) and not shows(tab, west_fork, 26, is_record)
  drag(tab, pixel_for(tab, west_fork), [vec2(-42, 22)])
  look(tab, after: 4s)
  expect shows(tab, west_fork, 5, is_alarm)
  look(tab, after: 20s)
  expect shows(tab, west_fork, 26, is_record)
}

// How bright the soil is at some spots near a place, which lie in the direction `toward`.
fn grit(tab: BrowserTab, middle: Vec2, toward: Vec2) -> List<Int> {
  spots = List.filled_by(28, k => middle + vec2(F32(k) / 2 + 0.25, 0.25).rotate(toward))
  colors_on(tab, spots).map(seen => seen.r)
}

fn difference(a: [Int], b: [Int]) -> Int { List.filled_by(a.size, k => (a[k] - b[k]).abs()).sum() }

test "the soil turns with its disk, whose size the slider sets" {
  set_time_limit(300s)
  tab = open_page(768, 480, is_paused: true)
  tab.type("Disk size", "16")
  middle = vec2(40.5, 195.5)
  look(tab)
  (east, south) = (grit(tab, middle, vec2(1, 0)), grit(tab, middle, vec2(0, 1)))
  tap(tab, middle)
  look(tab, after: 1s)
  expect shows(tab, middle + vec2(16.5, 0), 1, is_rim)

  // The rim would be mistaken for grit, so the pointer takes it away.
  point_at(tab, nest)
  look(tab)
  now_south = grit(tab, middle, vec2(0, 1))
  expect difference(now_south, east) * 2 < difference(now_south, south)
}
