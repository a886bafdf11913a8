import shading { vec2 }
import test_tabs { BrowserTab, css, open_tab, wait }

import ./rules/seeds { first_seed }
import ./sim/den
import ./sim/dice { Dice }
import ./sim/family { Family }
import ./sim/world { World }
import ./testing/pixels { box_around, color_at, pixels_per_meter }
import ./testing/sights { is_fur }
import ./testing/tabs { figure, figures, news, open_window, play_for, stars_in, store_best }
import ./testing/twins { expect_wind_at, wait_with }

with test_tabs

test "a browser with no GPU is told so" {
  expect open_tab("/").is_visible("This page needs a browser that has WebGPU.")
}

test "the page gives a hint, the figures, and then the gap and who has the wind" {
  set_time_limit(8m)
  tab = open_window(900, 600)
  tab.press("p")
  wait(300ms)
  expect news(tab).starts_with("Drag to blow the ice.")
  expect figures(tab)
    == ["3", "0 of 4", "0:00 of 10:00", "30 cm", "Slack water", "Ready", "64 m³", "146 m³", "50 m³"]
  tab.press("p")
  wait(13s)
  expect figure(tab, "Time") == "0:13 of 10:00"
  expect news(tab) == "20 m to go. Link white floes from shore to shore."
  expect not tab.is_visible("A squall has the wind. Drag to take it back.")
  expect not tab.is_visible("Helped by the squall")
  wait(3s)
  expect tab.is_visible("A squall has the wind. Drag to take it back.")
  tab.press("left")
  wait(200ms)
  expect not tab.is_visible("A squall has the wind. Drag to take it back.")
  expect tab.is_visible("Helped by the squall")
}

test "the news turns sheer while there's a gap in the far south" {
  set_time_limit(8m)
  tab = open_window(900, 600)
  wait(200ms)
  expect tab.count(css(".news.sheer")) == 0
  var seed = first_seed
  while not World(seed).bridge.shortfall.marked.gaps
      .any(gap => min(gap.west.y, gap.east.y) > 10.5) {
    tab.press("n")
    seed += 1
    expect seed < 100
  }

  wait(200ms)
  expect tab.count(css(".news.sheer")) == 1
}

test "the panel turns sheer just in a window where it lies over a gap" {
  set_time_limit(8m)
  tab = open_window(600, 400, address: "/?ice=28")
  wait(200ms)
  tab.press("p")
  gap = World(28).bridge.shortfall.marked.gaps[0]
  for (width, height, covers) in [
    (1920, 800, false), (800, 600, true), (390, 844, false), (320, 480, true),
  ] {
    tab.resize(width, height)
    wait(200ms)
    ring = box_around(gap.west, 0.9, (width, height))
    expect tab.bounding_box(css(".panel")).overlaps(ring) == covers
    expect tab.count(css(".panel.sheer")) == (if covers { 1 } else { 0 })
  }
}

test "each arrow key moves the wind its own way for as long as it's held, and Escape lets go" {
  set_time_limit(8m)
  tab = open_window(900, 600)
  var twin = World(first_seed)
  wait_with(edit twin, 200ms)
  for (key, repeats) in [("left", 8), ("up", 1), ("right", 2), ("down", 9)] {
    tab.key_down(key)
    for _ in 0..repeats { tab.key_repeat(key) }
    tab.key_up(key)
  }

  // Each press is a fortieth of the window.
  expect_wind_at(tab, edit twin, vec2(-6 * 54, 8 * 36) / 40)
  tab.press("escape")
  expect_wind_at(tab, edit twin, none)

  // The keys took the wind first, so the journey is the player's own.
  wait(10s)
  expect not tab.is_visible("A squall has the wind. Drag to take it back.")
}

// The middle of the keys' marker, to the nearest pixel.
fn marker_in(tab: BrowserTab) -> (Int, Int)? {
  if tab.count(css(".marker")) == 0 { return none }
  box = tab.bounding_box(css(".marker"))
  expect 10 < box.width < 40 and 10 < box.height < 40
  (
    (box.x + box.width / 2).round().to_int_clamped(),
    (box.y + box.height / 2).round().to_int_clamped(),
  )
}

test "a marker shows where the keys have put the wind, paused or not, until Escape" {
  set_time_limit(8m)
  tab = open_window(900, 600)
  wait(300ms)
  tab.press("p")
  expect marker_in(tab) is none
  for _ in 0..4 { tab.press("right") }
  expect marker_in(tab) == (540, 300)
  tab.press("p")
  wait(1s)
  expect marker_in(tab) == (540, 300)
  tab.press("escape")
  expect marker_in(tab) is none
}

const arrows: [(Str, Int, Int); 4] = [
  ("left", -1, 0), ("right", 1, 0), ("up", 0, -1), ("down", 0, 1),
]

test "whatever the keys and a finger do, the marker is on the wind just when the keys moved it last" {
  set_time_limit(8m)
  (width, height) = each((800, 400), (400, 800))
  tab = open_window(width, height)
  wait(300ms)
  tab.press("p")

  // The wind's place is in fortieths of the window.
  var dice = Dice(width), wind: (Int, Int)? = none, is_keyed = false, is_touched = false
  for _ in 0..40 {
    match dice.roll(0, 5) {
      0 => {
        if is_touched { tab.finger_up() }
        tab.press("escape")
        (wind, is_keyed, is_touched) = (none, false, false)
      }
      1 if is_touched => {
        tab.finger_up()
        (wind, is_keyed, is_touched) = (none, false, false)
      }
      1 => {
        tab.finger_down(css("canvas"), F64(width * 39 / 40), F64(height / 2))
        (wind, is_keyed, is_touched) = ((39, 20), false, true)
      }
      else => {
        ((key, right, down), (x, y)) = (arrows[dice.roll(0, 3)], wind else (20, 20))
        tab.press(key)
        (wind, is_keyed) = (((x + right).clamp(0, 40), (y + down).clamp(0, 40)), true)
      }
    }

    place = wind.map(((x, y)) => (x * width / 40, y * height / 40))
    expect marker_in(tab) == if is_keyed { place } else { none }
  }
}

test "a finger keeps the wind when another one brushes the screen" {
  set_time_limit(8m)
  tab = open_window(600, 400)

  // In a helped journey, the squall's return shows when the wind was let go.
  wait(16s)
  tab.finger_down(css("canvas"), 300.0, 200.0)
  tab.finger_down(css("canvas"), 550.0, 200.0, finger: 2)
  tab.finger_up(finger: 2)
  wait(16s)
  expect not tab.is_visible("A squall has the wind. Drag to take it back.")
  tab.finger_up()
  wait(16s)
  expect tab.is_visible("A squall has the wind. Drag to take it back.")
}

test "a long press on P pauses once" {
  set_time_limit(8m)
  tab = open_window(600, 400)
  wait(300ms)
  tab.key_down("p")
  tab.key_repeat("p")
  tab.key_up("p")
  expect tab.is_visible("Play")
}

test "a key that repeats leaves a paused game as it is" {
  set_time_limit(8m)
  tab = open_window(900, 600)
  for command in commands {
    tab.key_down(command.keys)
    if tab.is_visible("Back to the ice") { tab.click("Back to the ice") }
    wait(300ms)
    if tab.is_visible("Pause") { tab.click("Pause") }
    wait(200ms)
    before = figures(tab)
    tab.key_repeat(command.keys)
    tab.key_up(command.keys)
    wait(300ms)
    expect figures(tab) == before
    expect tab.is_visible("Play") and not tab.is_visible("Back to the ice")
  }
}

test "a pause or a lost GPU keeps the world, and new ice replaces it" {
  set_time_limit(8m)
  tab = open_window(900, 600)
  wait(300ms)
  at_first = figures(tab)
  tab.click("Pause")
  wait(5s)
  expect figures(tab) == at_first
  tab.click("Play")
  wait(7s)
  expect figure(tab, "Current") == "Tide coming"
  tab.lose_gpu(missing_for: 1s)
  wait(6s)
  expect figure(tab, "Current") == "Running south"
  tab.click("New ice")
  wait(300ms)
  expect figure(tab, "Current") == "Slack water" and figures(tab) != at_first
}

test "the address names the ice, and anything but an ice's number opens the first" {
  for (address, kept) in [("/?ice=7", 7), ("/?ice=999999", 999_999), ("/", 3), ("/?ice=", 3)] {
    expect open_tab(address).address() == "/?ice={kept}"
  }

  for wrong in ["0", "1000000", "2.5", "bear"] {
    expect open_tab("/?ice={wrong}").address() == "/?ice=3"
  }

  tab = open_tab("/?ice=999999")
  tab.press("n")
  expect tab.address() == "/?ice=1"
}

// Plays a new game for a little, and checks that it's this ice from its very start.
fn expect_fresh_ice(tab: BrowserTab, seed: Int) {
  var twin = World(seed)
  wait_with(edit twin, 200ms)
  expect figures(tab)[..4] == ["{seed}", "0 of 4", "0:00 of 10:00", "30 cm"]
  expect tab.address() == "/?ice={seed}" and tab.count(css(".marker, dialog")) == 0
  expect_wind_at(tab, edit twin, none)
}

test "N goes to the next ice, and a reload, R or the button starts that one afresh" {
  set_time_limit(8m)
  tab = open_window(900, 600, address: "/?ice=7")
  expect_fresh_ice(tab, 7)
  tab.press("n")
  expect_fresh_ice(tab, 8)
  tab.reload()
  tab.set_gpu_drawing(false)
  expect_fresh_ice(tab, 8)
  tab.press("left")
  tab.click("Pause")
  tab.click("Same ice")
  expect_fresh_ice(tab, 8)
  tab.press("?")
  tab.press("r")
  expect_fresh_ice(tab, 8)
}

test "a moment's hold at 5 s makes the journey mine, but after R, one at 16 s is too late" {
  set_time_limit(12m)
  tab = open_window(300, 200)
  for (idle, rest, time, is_helped) in [(5s, 60s, "1:05", false), (16s, 1s, "0:17", true)] {
    tab.press("r")
    wait(idle)
    tab.press("left")
    wait(300ms)
    tab.press("escape")
    wait(rest)
    expect figure(tab, "Time") == "{time} of 10:00"
    expect tab.is_visible("Helped by the squall") == is_helped
    expect not tab.is_visible("A squall has the wind. Drag to take it back.")
  }
}

test "after a reload, the panel shows this ice's bests and no other's, or none if they're unreadable" {
  set_time_limit(8m)
  tab = open_window(300, 200, address: "/?ice=7")
  store_best(tab, 7, 19_800, 3)
  tab.reload()
  wait(200ms)
  expect figure(tab, "Best") == "5:30" and stars_in(tab, ".panel") == 3
  tab.press("n")
  wait(200ms)
  expect figure(tab, "Ice") == "8" and figure(tab, "Best") is none

  store_best(tab, 8, -1, 9)
  tab.reload()
  wait(1200ms)
  expect figure(tab, "Time") == "0:01 of 10:00" and figure(tab, "Best") is none
}

test "a tall window has the bear at the top, and nothing runs off its side" {
  set_time_limit(8m)
  tab = open_window(432, 648)
  play_for(tab, 200ms)
  expect is_fur(color_at(tab, vec2(-18.5, 1.5), window: (432, 648)))
  expect not tab.overflows_horizontally(css(".news"))
}

test "on a small phone, the figures don't hide the bear" {
  set_time_limit(8m)
  tab = open_window(324, 486)
  wait(300ms)
  bear = box_around(vec2(-18.5, 1.5), 0.12, (324, 486))
  expect not tab.bounding_box(css(".panel")).overlaps(bear)
}

test "no panel lies over the den or a bear's place on either shore, from a phone to a desktop" {
  set_time_limit(8m)
  tab = open_window(600, 400)
  store_best(tab, first_seed, 36_000, 1)
  wait(16s)  // The panel and the news are tallest with a best, once the squall has the wind.
  tab.press("p")
  for (short, long) in [(320, 480), (360, 560), (375, 553), (412, 780), (600, 900), (768, 1024)] {
    for (width, height) in [(short, long), (long, short)] {
      tab.resize(width, height)
      six_pixels = 6 / pixels_per_meter(window: (width, height))
      for bear in Family().bears {
        back = box_around(bear.at, six_pixels, (width, height))
        for part in [".panel", ".news", ".buttons"] {
          expect not tab.bounding_box(css(part)).overlaps(back)
          expect not tab.overflows_horizontally(css(part))
        }
      }

      hollow = box_around(den.middle, den.radius, (width, height))
      expect not tab.bounding_boxes(css(".glass")).any(part => part.overlaps(hollow))
    }
  }
}

test "on a phone, buttons that are wide enough for a finger keep clear of the panel and the den" {
  set_time_limit(8m)
  tab = open_window(320, 480, is_touch_screen: true)
  wait(200ms)
  for (width, height) in [(320, 480), (320, 600), (360, 740), (375, 667), (390, 844)] {
    tab.resize(width, height)
    buttons = tab.bounding_box(css(".buttons"))
    expect not buttons.overlaps(tab.bounding_box(css(".panel")))
    expect not buttons.overlaps(box_around(den.middle, den.radius, (width, height)))
  }
}

test "the help opens and closes" {
  tab = open_tab("/")
  tab.press("?")
  expect tab.is_visible("Build her a bridge")
  expect tab.has_text(css("dialog"), "Build between the two pale lines on the water.")
  expect tab.has_text(css("dialog"), "A crossing counts only when every bear has landed.")
  expect tab.has_text(css("dialog"), "once for each crossing, and every floe gets 5 cm thicker")
  expect tab.has_text(css("dialog"), "For 30 seconds after a frost, or until that crossing counts")
  tab.click("Back to the ice")
  expect not tab.is_visible("Build her a bridge")
}

test "the help stops the clock, and leaves the game playing or paused as it was" {
  set_time_limit(8m)
  tab = open_window(300, 200)
  wait(2500ms)
  tab.press("?")
  wait(5s)
  tab.click("Back to the ice")
  expect figure(tab, "Time") == "0:02 of 10:00"
  wait(1s)
  tab.press("p")
  tab.press("?")
  tab.press("escape")
  wait(2s)
  expect figure(tab, "Time") == "0:03 of 10:00" and tab.is_visible("Play")
}

test "help that's too long for the window opens at its start" {
  tab = open_tab("/")
  tab.resize(667, 320)
  tab.press("?")
  expect tab.bounding_box(css("dialog h2")).y > tab.bounding_box(css("dialog")).y
}
