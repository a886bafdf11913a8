// The game's clock, its address and its fresh starts, on the page.
import test_tabs { css, wait }

import ./testing/tabs { figure, open_window }

with test_tabs

test "an address loses its leading zeros, and a hidden tab stops the clock" {
  set_time_limit(8m)
  tab = open_window(300, 200, address: "/?ice=007")
  expect tab.address() == "/?ice=7"
  wait(2500ms)
  tab.hide()
  wait(1m)
  expect figure(tab, "Time") == "0:02 of 10:00"
  tab.show()
  wait(1s)
  expect figure(tab, "Time") == "0:03 of 10:00"
}

test "N in the help of a paused game closes the help, and plays the next ice" {
  set_time_limit(8m)
  tab = open_window(300, 200, address: "/?ice=7")
  wait(1s)
  tab.press("p")
  tab.press("?")
  expect tab.count(css("dialog")) == 1
  tab.press("n")
  wait(1s)
  expect figure(tab, "Ice") == "8" and figure(tab, "Time") == "0:01 of 10:00"
  expect tab.count(css("dialog")) == 0 and tab.is_visible("Pause")
}

test "an arrow key that's pressed and let go in a pause isn't taking the wind" {
  set_time_limit(8m)
  tab = open_window(300, 200, address: "/?ice=7")
  wait(1s)
  tab.press("p")
  tab.press("left")
  wait(1s)
  expect tab.count(css(".marker")) == 1
  tab.press("escape")
  tab.press("p")
  wait(16s)
  expect figure(tab, "Time") == "0:17 of 10:00" and tab.is_visible("Helped by the squall")
}
