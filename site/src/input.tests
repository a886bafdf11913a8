// Holding the wind and pressing keys, on the page.
import shading { vec2 }
import test_tabs { BrowserTab, css, wait }

import ./keys { commands }
import ./rules/seeds { first_seed }
import ./sim/dice { Dice }
import ./sim/world { World }
import ./testing/tabs { figure, figures, open_window }
import ./testing/twins { expect_wind_at, wait_with }

with test_tabs

test "each arrow key moves the wind its own way for as long as it's held, and Escape lets go" {
  set_time_limit(8m)
  tab = open_window(900, 600)
  var twin = World(first_seed)
  wait_with(edit twin, 200ms)
  for (key, repeats) in [("left", 8), ("up", 1), ("right", 2), ("down", 9)] {
    tab.key_down(key)
    for _ in 0..repeats { tab.key_repeat(key) }
    tab.key_up(key)
  }

  // Each press is a fortieth of the window.
  expect_wind_at(tab, edit twin, vec2(-6 * 54, 8 * 36) / 40)
  tab.press("escape")
  expect_wind_at(tab, edit twin, none)

  // The keys took the wind first, so the journey is the player's own.
  wait(10s)
  expect not tab.is_visible("A squall has the wind. Drag to take it back.")
}

// The middle of the keys' marker, to the nearest pixel.
fn marker_in(tab: BrowserTab) -> (Int, Int)? {
  if tab.count(css(".marker")) == 0 { return none }
  box = tab.bounding_box(css(".marker"))
  expect 10 < box.width < 40 and 10 < box.height < 40
  (
    (box.x + box.width / 2).round().to_int_clamped(),
    (box.y + box.height / 2).round().to_int_clamped(),
  )
}

test "a marker shows where the keys have put the wind, paused or not, until Escape" {
  set_time_limit(8m)
  tab = open_window(900, 600)
  wait(300ms)
  tab.press("p")
  expect marker_in(tab) is none
  for _ in 0..4 { tab.press("right") }
  expect marker_in(tab) == (540, 300)
  tab.press("p")
  wait(1s)
  expect marker_in(tab) == (540, 300)
  tab.press("escape")
  expect marker_in(tab) is none
}

const arrows: [(Str, Int, Int); 4] = [
  ("left", -1, 0), ("right", 1, 0), ("up", 0, -1), ("down", 0, 1),
]

test "whatever the keys and a finger do, the marker is on the wind just when the keys moved it last" {
  set_time_limit(8m)
  (width, height) = each((800, 400), (400, 800))
  tab = open_window(width, height)
  wait(300ms)
  tab.press("p")

  // The wind's place is in fortieths of the window.
  var dice = Dice(width), wind: (Int, Int)? = none, is_keyed = false, is_touched = false
  for _ in 0..40 {
    match dice.roll(0, 5) {
      0 => {
        if is_touched { tab.finger_up() }
        tab.press("escape")
        (wind, is_keyed, is_touched) = (none, false, false)
      }
      1 if is_touched => {
        tab.finger_up()
        (wind, is_keyed, is_touched) = (none, false, false)
      }
      1 => {
        tab.finger_down(css("canvas"), F64(width * 39 / 40), F64(height / 2))
        (wind, is_keyed, is_touched) = ((39, 20), false, true)
      }
      else => {
        ((key, right, down), (x, y)) = (arrows[dice.roll(0, 3)], wind else (20, 20))
        tab.press(key)
        (wind, is_keyed) = (((x + right).clamp(0, 40), (y + down).clamp(0, 40)), true)
      }
    }

    place = wind.map(((x, y)) => (x * width / 40, y * height / 40))
    expect marker_in(tab) == if is_keyed { place } else { none }
  }
}

test "a finger keeps the wind when another one brushes the screen" {
  set_time_limit(8m)
  tab = open_window(600, 400)

  // In a helped journey, the squall's return shows when the wind was let go.
  wait(16s)
  tab.finger_down(css("canvas"), 300.0, 200.0)
  tab.finger_down(css("canvas"), 550.0, 200.0, finger: 2)
  tab.finger_up(finger: 2)
  wait(16s)
  expect not tab.is_visible("A squall has the wind. Drag to take it back.")
  tab.finger_up()
  wait(16s)
  expect tab.is_visible("A squall has the wind. Drag to take it back.")
}

test "a long press on P pauses once" {
  set_time_limit(8m)
  tab = open_window(600, 400)
  wait(300ms)
  tab.key_down("p")
  tab.key_repeat("p")
  tab.key_up("p")
  expect tab.is_visible("Play")
}

test "a key that repeats leaves a paused game as it is" {
  set_time_limit(8m)
  tab = open_window(900, 600)
  for command in commands {
    tab.key_down(command.keys)
    if tab.is_visible("Back to the ice") { tab.click("Back to the ice") }
    wait(300ms)
    if tab.is_visible("Pause") { tab.click("Pause") }
    wait(200ms)
    before = figures(tab)
    tab.key_repeat(command.keys)
    tab.key_up(command.keys)
    wait(300ms)
    expect figures(tab) == before
    expect tab.is_visible("Play") and not tab.is_visible("Back to the ice")
  }
}

test "a moment's hold at 5 s makes the journey mine, but after R, one at 16 s is too late" {
  set_time_limit(12m)
  tab = open_window(300, 200)
  for (idle, rest, time, is_helped) in [(5s, 60s, "1:05", false), (16s, 1s, "0:17", true)] {
    tab.press("r")
    wait(idle)
    tab.press("left")
    wait(300ms)
    tab.press("escape")
    wait(rest)
    expect figure(tab, "Time") == "{time} of 10:00"
    expect tab.is_visible("Helped by the squall") == is_helped
    expect not tab.is_visible("A squall has the wind. Drag to take it back.")
  }
}

test "an arrow key that's pressed and let go in a pause isn't taking the wind" {
  set_time_limit(8m)
  tab = open_window(300, 200, address: "/?ice=7")
  wait(1s)
  tab.press("p")
  tab.press("left")
  wait(1s)
  expect tab.count(css(".marker")) == 1
  tab.press("escape")
  tab.press("p")
  wait(16s)
  expect figure(tab, "Time") == "0:17 of 10:00" and tab.is_visible("Helped by the squall")
}
