import test_tabs { css }
import ./testing/browsing { open_page }

with test_tabs

test "in a short window the help sheet opens at its top" {
  set_time_limit(300s)
  tab = open_page(768, 480)
  tab.click("How it works")
  expect 0 < tab.bounding_box(css("h2")).y < 100
}

test "How it works explains the rounds" {
  set_time_limit(300s)
  tab = open_page()
  tab.click("How it works")
  expect tab.has_text(css("dialog"), "You win if they take no more bites than the limit.")
  expect tab.has_text(css("dialog"), "earlier twist’s disk again, even with no twists left.")
}
