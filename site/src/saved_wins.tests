import test_tabs { wait }
import ./testing/browsing { listed, none_won, open_page, open_round, run_fast, tap }
import ./testing/places { south_fork }

with test_tabs

test "the fewest bites in a win are kept over a reload, a worse win and New colony" {
  set_time_limit(900s)
  tab = open_page()
  for (taps, bites, best) in [(3, 28, 28), (1, 20, 20), (3, 28, 20)] {
    open_round(tab, 1)
    tap(tab, south_fork, taps)
    expect run_fast(tab).0 == bites
    tab.reload()
    tab.set_gpu_drawing(false)
    wait(1s)
    expect listed(tab)[0] == "Won, with {best} bites"
  }

  tab.click("New colony")
  tab.click("Start over")
  expect listed(tab)[0] == "Won, with 20 bites" and listed(tab)[1..] == none_won[1..]
}

test "a winning run that's cut short counts for nothing" {
  set_time_limit(600s)
  tab = open_page()
  tab.click("Fast")
  for way in ["Try again", "Leave", "Round 2"] {
    open_round(tab, 1)
    tap(tab, south_fork)
    tab.click("Go")
    wait(2s)
    if way == "Round 2" { open_round(tab, 2) } else { tab.click(way) }
    expect listed(tab) == none_won
  }
}

test "if what's saved can't be read, no round is won yet" {
  set_time_limit(300s)
  tab = open_page()
  for text in ["", "cake", "[20]", `{"fewest_bites":[[2,-5]]}`, `{"fewest_bites":[[2,5],[9,5]]}`] {
    tab.store(:local, "wins", `{"fewest_bites":[[2,1]]}`)
    expect listed(tab)[1] == "Won, with 1 bite"
    tab.store(:local, "wins", text)
    expect listed(tab) == none_won
  }
}
