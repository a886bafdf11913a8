// Pressing the page's buttons, with any finger.
import shading { Vec2, vec2 }
import test_tabs { BrowserTab, css, wait }

import ./draw/viewport { Viewport }
import ./sim/world { World }
import ./testing/tabs { figure, open_window }
import ./testing/twins { expect_wind_at, keep_up }

with test_tabs

const width = 390
const height = 844

// Opens ice 7 on a phone, and runs it to 0:01.
fn open_phone() -> BrowserTab {
  tab = open_window(width, height, address: "/?ice=7", is_touch_screen: true)
  wait(1s)
  tab
}

// The button has to be in the window, since nothing scrolls while a finger holds the wind.
fn touch(tab: BrowserTab, button: Str, finger: Int) {
  box = tab.bounding_box(button)
  expect 0 < box.y < F64(height) - box.height
  tab.finger_down(button, box.width / 2, box.height / 2, finger: finger)
}

fn tap_with(tab: BrowserTab, button: Str, finger: Int) {
  touch(tab, button, finger)
  tab.finger_up(finger: finger)
}

// The place on the map that's halfway down the phone, and this share of the way across it.
fn across(share: F32) -> Vec2 { Viewport(F32(width) / F32(height)).place(vec2(share, 0.5)) }

test "a second finger calls a frost, pauses and reads the help, while the first keeps the wind" {
  set_time_limit(8m)
  tab = open_phone()
  var twin = World(7)
  keep_up(edit twin, 1s)
  tab.finger_down(css("canvas"), 195.0, 422.0)
  tap_with(tab, "Frost", 2)
  twin.call_frost()
  expect_wind_at(tab, edit twin, across(0.5))
  expect figure(tab, "Frost") == "Used"
  tab.finger_move(css("canvas"), 97.5, 422.0)
  expect_wind_at(tab, edit twin, across(0.25))

  tap_with(tab, "Pause", 2)
  wait(2s)
  expect figure(tab, "Time") == "0:13 of 10:00"
  tap_with(tab, "Play", 2)
  expect_wind_at(tab, edit twin, across(0.25))
  expect figure(tab, "Time") == "0:19 of 10:00"

  tap_with(tab, "How to play", 2)
  wait(2s)
  expect tab.is_visible("Build her a bridge")
  tap_with(tab, "Back to the ice", 2)
  expect not tab.is_visible("Build her a bridge")
  tab.finger_move(css("canvas"), 292.5, 422.0)
  expect_wind_at(tab, edit twin, across(0.75))

  // The first finger lets go of the wind even if it lifts while the help is open.
  tap_with(tab, "How to play", 2)
  tab.finger_up()
  tap_with(tab, "Back to the ice", 2)
  expect_wind_at(tab, edit twin, none)
}

test "New ice moves on by just one, however it's pressed, and by none if the finger slides off" {
  set_time_limit(8m)
  tab = open_phone()
  tab.finger_down(css("canvas"), 195.0, 422.0)
  touch(tab, "New ice", 2)
  tab.finger_move(css("canvas"), 250.0, 500.0, finger: 2)
  tab.finger_up(finger: 2)
  expect_ice(tab, 7)
  tap_with(tab, "New ice", 2)
  expect_ice(tab, 8)
  tab.finger_up()
  tab.tap("New ice")
  expect_ice(tab, 9)
  tab.click("New ice")
  expect_ice(tab, 10)
  tab.press_in("New ice", "enter")
  expect_ice(tab, 11)
  tab.press("space")  // The button still has the focus.
  expect_ice(tab, 12)
}

fn expect_ice(tab: BrowserTab, seed: Int) {
  wait(500ms)
  expect figure(tab, "Ice") == "{seed}"
}

// What the finger on the button does, and what any others are doing on the ice.
type Stroke = tap | long_press | slide_off | slide_off_and_back | interrupted
type Company = alone | one_before | two_before | one_after | one_that_leaves

fn make_stroke(tab: BrowserTab, button: Str, stroke: Stroke, company: Company) {
  if company is :one_before | :two_before | :one_that_leaves { touch_ice(tab, 1) }
  if company == :two_before { touch_ice(tab, 2) }
  touch(tab, button, 3)
  if company == :one_after { touch_ice(tab, 1) }
  if company == :one_that_leaves { tab.finger_up() }
  match stroke {
    :tap => {}
    :long_press => wait(700ms)
    :slide_off | :slide_off_and_back => tab.finger_move(button, -40.0, 10.0, finger: 3)
    :interrupted => return tab.cancel_touch()
  }

  if stroke == :slide_off_and_back { tab.finger_move(button, 10.0, 10.0, finger: 3) }
  tab.finger_up(finger: 3)
  if company is :one_before | :two_before | :one_after { tab.finger_up() }
  if company == :two_before { tab.finger_up(finger: 2) }
}

fn drag_mouse_off(tab: BrowserTab, button: Str) {
  tab.hover(button)
  tab.pointer_down()
  tab.point_at(button, -10.0, 10.0)
  tab.pointer_up()
}

// While the help is open, the finger lands on that instead.
fn touch_ice(tab: BrowserTab, finger: Int) {
  surface = if tab.count(css("dialog")) == 0 { css("canvas") } else { css("dialog") }
  tab.finger_down(surface, F64(finger) * 80, 400.0, finger: finger)
}

// What the page shows after something is done on a fresh ice, once these keys have been pressed.
fn outcome_of(tab: BrowserTab, keys: [Text], act: fn()) -> (Int, Text?, List<Text>) {
  tab.press("r")
  wait(100ms)
  for key in keys { tab.press(key) }
  before = ice_shown(tab)
  act()
  wait(100ms)
  labels = tab.screen().lines().filter(line => line.starts_with("[")).map(line => Text(line))
  (ice_shown(tab) - before, figure(tab, "Frost"), labels)
}

fn ice_shown(tab: BrowserTab) -> Int { figure(tab, "Ice")?.to_int() else panic("no ice is shown") }

// Each button, and the keys after which it has something to do. The card's are in ending.tests.
const buttons: List<(Text, List<Text>)> = [
  ("Frost", []),
  ("Pause", []),
  ("Same ice", ["p"]),
  ("New ice", []),
  ("How to play", []),
  ("Back to the ice", ["?"]),
]

test "each button does for any finger just what it does for a click, unless the finger leaves it" {
  set_time_limit(20m)
  tab = open_phone()
  tab.press("?")
  expect tab.count(css("button")) == buttons.size
  for (button, keys) in buttons {
    clicked = outcome_of(tab, keys, () => tab.click(button))
    untouched = outcome_of(tab, keys, () => {})
    expect clicked != untouched
    expect outcome_of(tab, keys, () => drag_mouse_off(tab, button)) == untouched
    for company in Company.all {
      for stroke in Stroke.all {
        outcome = outcome_of(tab, keys, () => make_stroke(tab, button, stroke, company))
        right = if stroke is :tap | :long_press { clicked } else { untouched }
        expect (button, company, stroke, outcome) == (button, company, stroke, right)
      }
    }
  }
}
