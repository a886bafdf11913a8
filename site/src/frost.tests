// Calling a frost on the page.
import test_tabs { BrowserTab, becomes_true, css, wait }

import ./sim/den
import ./sim/world { World }
import ./testing/pixels { box_around }
import ./testing/sights { den_windows }
import ./testing/tabs { figure, figures, open_window }
import ./testing/twins { expect_wind_at, wait_with }

with test_tabs

// Opens ice 7, and runs it and a twin to 0:01.
fn open_at_one_second() -> (BrowserTab, World) {
  tab = open_window(900, 600, address: "/?ice=7")
  var twin = World(7)
  wait_with(edit twin, 1s)
  expect figure(tab, "Time") == "0:01 of 10:00"
  (tab, twin)
}

fn expect_frost(tab: BrowserTab, state: Str, is_dimmed: Bool) {
  expect figure(tab, "Frost") == state
  expect (tab.attribute(css("[aria-label=Frost]"), "aria-disabled") == "true") == is_dimmed
}

test "F calls one frost, which doesn't take the wind, and R brings back the ice and the frost" {
  set_time_limit(8m)
  (tab, start) = open_at_one_second()
  var twin = start
  at_first = figures(tab)
  expect_frost(tab, "Ready", false)
  tab.press("f")
  twin.call_frost()
  expect_wind_at(tab, edit twin, none)
  expect_frost(tab, "Used", true)

  tab.key_down("f")
  tab.key_repeat("f")
  expect_wind_at(tab, edit twin, none)
  tab.key_up("f")
  wait(3s)
  expect tab.is_visible("Helped by the squall")

  // An F that the old ice hasn't yet heard isn't passed on to the new.
  tab.press("f")
  tab.press("r")
  wait(1s)
  expect figures(tab) == at_first
  expect_frost(tab, "Ready", false)
}

test "the ice that a frost makes thick is still thick three seconds later" {
  set_time_limit(8m)
  (tab, _) = open_at_one_second()
  tab.press("f")
  wait(3s)
  volumes = tab.texts(css(".volumes dd")).filter_map(text => text.strip_suffix(" m³")?.to_int())
  expect figure(tab, "Time") == "0:04 of 10:00" and volumes[0] >= 53 and volumes.sum() == 260
}

type Stop = pause | help | lost_gpu

test "a frost that's asked for while play is stopped never comes, and isn't spent" {
  set_time_limit(8m)
  stop = each(Stop.pause, Stop.help, Stop.lost_gpu)
  (tab, _) = open_at_one_second()
  match stop {
    :pause => tab.press("p")
    :help => tab.press("?")
    :lost_gpu => tab.lose_gpu(missing_for: 1s)
  }

  wait(200ms)
  expect tab.count(css(".buttons [aria-disabled=true]")) == 1
  tab.press("f")
  wait(200ms)
  match stop {
    :pause => tab.press("p")
    :help => tab.press("escape")
    :lost_gpu => wait(1s)
  }

  expect becomes_true(5s, () => figure(tab, "Time") == "0:02 of 10:00")
  expect figure(tab, "Slush") == "72 m³"
  expect_frost(tab, "Ready", false)
}

test "a frost that's called just before a pause comes at once, and not when play goes on" {
  set_time_limit(8m)
  (tab, _) = open_at_one_second()
  tab.press("f")
  tab.press("p")
  wait(200ms)
  expect figure(tab, "Frost") == "Used" and figure(tab, "Slush") == "24 m³"
}

test "a held Enter on the button doesn't spend the next frost" {
  set_time_limit(8m)
  (tab, _) = open_at_one_second()
  tab.focus(css("[aria-label=Frost]"))
  tab.key_down("enter")
  wait(200ms)
  expect_frost(tab, "Used", true)
  tab.press("r")
  wait(200ms)
  tab.key_repeat("enter")
  wait(200ms)
  expect_frost(tab, "Ready", false)
}

test "in each window, the button works by touch and by keyboard, and all five are in the clear" {
  set_time_limit(8m)
  tab = open_window(1200, 800, is_touch_screen: true)
  button = css("[aria-label=Frost]")
  for (width, height) in den_windows {
    tab.resize(width, height)
    for key in [none, some("enter"), some("space")] {
      tab.press("r")
      wait(300ms)
      expect_frost(tab, "Ready", false)
      if key is some(name) { tab.press_in(button, name) } else { tab.tap(button) }
      wait(200ms)
      expect_frost(tab, "Used", true)
    }

    boxes = tab.bounding_boxes(css(".buttons button"))
    expect boxes.size == 5
    for box in boxes {
      expect box.x > 0 and box.x + box.width < F64(width)
      expect not box.overlaps(tab.bounding_box(css(".panel")))
      expect not box.overlaps(box_around(den.middle, den.radius, (width, height)))
    }
  }
}
