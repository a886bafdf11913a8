// Pressing the page's buttons, with any finger.
import shading { Vec2, vec2 }
import test_tabs { BrowserTab, css, open_blank_tab, wait }

import ./app { figure }
import ./draw/viewport { Viewport }
import ./report { Report }
import ./sim/world { World }

with test_tabs

const width = 390
const height = 844

// Opens ice 7 on a phone, and runs it to 0:01.
fn open_phone() -> BrowserTab {
  tab = open_blank_tab()
  tab.add_gpu()
  tab.add_touch_screen()
  tab.resize(width, height)
  tab.set_frame_rate(10)
  tab.visit("/?ice=7")
  tab.set_gpu_drawing(false)
  wait(1s)
  tab
}

// The button has to be in the window, since nothing scrolls while a finger holds the wind.
fn touch(tab: BrowserTab, button: Str, finger: Int) {
  box = tab.bounding_box(button)
  expect 0 < box.y < F64(height) - box.height
  tab.finger_down(button, box.width / 2, box.height / 2, finger: finger)
}

fn tap_with(tab: BrowserTab, button: Str, finger: Int) {
  touch(tab, button, finger)
  tab.finger_up(finger: finger)
}

// Runs the page for 6 seconds, and a twin whose wind is held at this part of the window. A phone
// leaves out the figures for the ice, so this compares the bar.
fn expect_wind_at(tab: BrowserTab, edit twin: World, at: Vec2?) {
  wait(6s)
  for _ in 0..360 {
    twin.step(at.map(uv => Viewport(F32(width) / F32(height)).place(uv)))
  }

  ice = Report(twin).ice
  for (kind, volume) in [("thick", ice.thick), ("thin", ice.thin), ("slush", ice.slush)] {
    expect tab.attribute(css(".shares .{kind}"), "style") == "flex-grow: {volume};"
  }
}

test "a second finger calls a frost, pauses and reads the help, while the first keeps the wind" {
  set_time_limit(8m)
  tab = open_phone()
  var twin = World(7)
  for _ in 0..60 { twin.step(none) }
  tab.finger_down(css("canvas"), 195.0, 422.0)
  tap_with(tab, "Frost", 2)
  twin.call_frost()
  expect_wind_at(tab, edit twin, vec2(0.5, 0.5))
  expect figure(tab, "Frost") == "Used"
  tab.finger_move(css("canvas"), 97.5, 422.0)
  expect_wind_at(tab, edit twin, vec2(0.25, 0.5))

  tap_with(tab, "Pause", 2)
  wait(2s)
  expect figure(tab, "Time") == "0:13 of 10:00"
  tap_with(tab, "Play", 2)
  expect_wind_at(tab, edit twin, vec2(0.25, 0.5))
  expect figure(tab, "Time") == "0:19 of 10:00"

  tap_with(tab, "How to play", 2)
  wait(2s)
  expect tab.is_visible("Build her a bridge")
  tap_with(tab, "Back to the ice", 2)
  expect not tab.is_visible("Build her a bridge")
  tab.finger_move(css("canvas"), 292.5, 422.0)
  expect_wind_at(tab, edit twin, vec2(0.75, 0.5))
}

test "New ice moves on by just one, however it's pressed, and by none if the finger slides off" {
  set_time_limit(8m)
  tab = open_phone()
  tab.finger_down(css("canvas"), 195.0, 422.0)
  touch(tab, "New ice", 2)
  tab.finger_move(css("canvas"), 250.0, 500.0, finger: 2)
  tab.finger_up(finger: 2)
  expect_ice(tab, 7)
  tap_with(tab, "New ice", 2)
  expect_ice(tab, 8)
  tab.finger_up()
  tab.tap("New ice")
  expect_ice(tab, 9)
  tab.click("New ice")
  expect_ice(tab, 10)
  tab.press_in("New ice", "enter")
  expect_ice(tab, 11)
}

fn expect_ice(tab: BrowserTab, seed: Int) {
  wait(500ms)
  expect figure(tab, "Ice") == "{seed}"
}
