// The page's words and figures. Its other subjects have files of their own, beside this one.
import test_tabs { open_tab, wait }

import ./testing/tabs { figure, figures, news, open_window, stars_in, store_best }

with test_tabs

test "a browser with no GPU is told so" {
  expect open_tab("/").is_visible("This page needs a browser that has WebGPU.")
}

test "the page gives a hint, the figures, and then the gap and who has the wind" {
  set_time_limit(8m)
  tab = open_window(900, 600)
  tab.press("p")
  wait(300ms)
  expect news(tab).starts_with("Drag to blow the ice.")
  expect figures(tab)
    == ["3", "0 of 4", "0:00 of 10:00", "30 cm", "Slack water", "Ready", "64 m³", "146 m³", "50 m³"]
  tab.press("p")
  wait(13s)
  expect figure(tab, "Time") == "0:13 of 10:00"
  expect news(tab) == "20 m to go. Link white floes from shore to shore."
  expect not tab.is_visible("A squall has the wind. Drag to take it back.")
  expect not tab.is_visible("Helped by the squall")
  wait(3s)
  expect tab.is_visible("A squall has the wind. Drag to take it back.")
  tab.press("left")
  wait(200ms)
  expect not tab.is_visible("A squall has the wind. Drag to take it back.")
  expect tab.is_visible("Helped by the squall")
}

test "after a reload, the panel shows this ice's bests and no other's, or none if they're unreadable" {
  set_time_limit(8m)
  tab = open_window(300, 200, address: "/?ice=7")
  store_best(tab, 7, 19_800, 3)
  tab.reload()
  wait(200ms)
  expect figure(tab, "Best") == "5:30" and stars_in(tab, ".panel") == 3
  tab.press("n")
  wait(200ms)
  expect figure(tab, "Ice") == "8" and figure(tab, "Best") is none

  store_best(tab, 8, -1, 9)
  tab.reload()
  wait(1200ms)
  expect figure(tab, "Time") == "0:01 of 10:00" and figure(tab, "Best") is none
}
