import shading { vec2 }
import test_tabs { open_tab, wait }
import ./testing/browsing { open_page, point_at, tap }
import ./testing/looking { is_crumb, is_road, look, shows, shows_on_trunk }
import ./testing/places { bare_soil, west_fork }

with test_tabs

test "a browser with no GPU is told why there's nothing to see" {
  expect open_tab("/").is_visible("This page needs WebGPU.")
}

test "a heap falls where it's asked for, and is still there after the GPU has been lost" {
  set_time_limit(300s)
  tab = open_page(768, 480)
  tab.click("Feed")
  expect tab.is_visible("Tap to drop a heap of crumbs.")
  tap(tab, bare_soil)
  look(tab)
  expect shows(tab, bare_soil, 1, is_crumb)
  tab.lose_gpu(missing_for: 1s)
  look(tab, after: 3s)
  expect shows(tab, bare_soil, 1, is_crumb) and shows_on_trunk(tab, is_road)
}

test "a disk that's let go while the GPU is lost doesn't follow the pointer afterward" {
  set_time_limit(300s)
  tab = open_page(768, 480)
  point_at(tab, west_fork)
  tab.pointer_down()
  wait(200ms)
  tab.lose_gpu(missing_for: 1s)
  wait(200ms)
  tab.pointer_up()
  wait(3s)
  point_at(tab, west_fork + vec2(0, 40))
  look(tab, after: 1s)
  expect shows_on_trunk(tab, is_road) and not shows(tab, west_fork + vec2(0, 15), 3, is_road)
}

test "whenever in a drag the GPU goes and comes back, no disk is left in the hand" {
  set_time_limit(600s)
  (lost_before, back_after) = each((0, 0), (0, 1), (0, 2), (1, 1), (1, 2), (2, 2))
  tab = open_page(768, 480, is_paused: true)
  point_at(tab, west_fork)
  for step in 0..3 {
    if step == lost_before {
      tab.lose_gpu(missing_for: 1s)
      wait(200ms)
    }

    match step {
      0 => tab.pointer_down()
      1 => point_at(tab, west_fork + vec2(0, 40))
      else => tab.pointer_up()
    }

    if step == back_after { wait(3s) }
  }

  // An interrupted drag turns nothing. Dropping a heap would land a disk that's still held.
  point_at(tab, west_fork - vec2(0, 40))
  tab.click("Feed")
  tap(tab, bare_soil)
  wait(1s)
  expect tab.is_disabled("Turn back")
}
