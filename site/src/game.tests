// The game's clock, its address and its fresh starts, on the page.
import test_tabs { BrowserTab, css, open_tab, wait }

import ./sim/world { World }
import ./testing/tabs { figure, figures, open_window }
import ./testing/twins { expect_wind_at, wait_with }

with test_tabs

test "a pause or a lost GPU keeps the world, and new ice replaces it" {
  set_time_limit(8m)
  tab = open_window(900, 600)
  wait(300ms)
  at_first = figures(tab)
  tab.click("Pause")
  wait(5s)
  expect figures(tab) == at_first
  tab.click("Play")
  wait(7s)
  expect figure(tab, "Current") == "Tide coming"
  tab.lose_gpu(missing_for: 1s)
  wait(6s)
  expect figure(tab, "Current") == "Running south"
  tab.click("New ice")
  wait(300ms)
  expect figure(tab, "Current") == "Slack water" and figures(tab) != at_first
}

test "the address names the ice, and anything but an ice's number opens the first" {
  for (address, kept) in [("/?ice=7", 7), ("/?ice=999999", 999_999), ("/", 3), ("/?ice=", 3)] {
    expect open_tab(address).address() == "/?ice={kept}"
  }

  for wrong in ["0", "1000000", "2.5", "bear"] {
    expect open_tab("/?ice={wrong}").address() == "/?ice=3"
  }

  tab = open_tab("/?ice=999999")
  tab.press("n")
  expect tab.address() == "/?ice=1"
}

// Plays a new game for a little, and checks that it's this ice from its very start.
fn expect_fresh_ice(tab: BrowserTab, seed: Int) {
  var twin = World(seed)
  wait_with(edit twin, 200ms)
  expect figures(tab)[..4] == ["{seed}", "0 of 4", "0:00 of 10:00", "30 cm"]
  expect tab.address() == "/?ice={seed}" and tab.count(css(".marker, dialog")) == 0
  expect_wind_at(tab, edit twin, none)
}

test "N goes to the next ice, and a reload, R or the button starts that one afresh" {
  set_time_limit(8m)
  tab = open_window(900, 600, address: "/?ice=7")
  expect_fresh_ice(tab, 7)
  tab.press("n")
  expect_fresh_ice(tab, 8)
  tab.reload()
  tab.set_gpu_drawing(false)
  expect_fresh_ice(tab, 8)
  tab.press("left")
  tab.click("Pause")
  tab.click("Same ice")
  expect_fresh_ice(tab, 8)
  tab.press("?")
  tab.press("r")
  expect_fresh_ice(tab, 8)
}

test "an address loses its leading zeros, and a hidden tab stops the clock" {
  set_time_limit(8m)
  tab = open_window(300, 200, address: "/?ice=007")
  expect tab.address() == "/?ice=7"
  wait(2500ms)
  tab.hide()
  wait(1m)
  expect figure(tab, "Time") == "0:02 of 10:00"
  tab.show()
  wait(1s)
  expect figure(tab, "Time") == "0:03 of 10:00"
}

test "N in the help of a paused game closes the help, and plays the next ice" {
  set_time_limit(8m)
  tab = open_window(300, 200, address: "/?ice=7")
  wait(1s)
  tab.press("p")
  tab.press("?")
  expect tab.count(css("dialog")) == 1
  tab.press("n")
  wait(1s)
  expect figure(tab, "Ice") == "8" and figure(tab, "Time") == "0:01 of 10:00"
  expect tab.count(css("dialog")) == 0 and tab.is_visible("Pause")
}
