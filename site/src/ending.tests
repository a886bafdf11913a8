// Whole journeys, played on the page to their cards.
import shading { Vec2, direction, floor, vec2 }
import test_tabs { BrowserTab, css, wait }

import ./draw/trail
import ./draw/viewport { Viewport }
import ./rules/chart { Side }
import ./sim/den
import ./sim/shortfall { Shortfall }
import ./sim/squall { Squall }
import ./sim/world { World }
import ./testing/pixels { box_around, color_at, pixel_of, usual_window }
import ./testing/sights { den_windows, expect_den_in_view, is_in_view, is_pink }
import ./testing/tabs { figure, figures, open_window, play_for, stars_in, store_best }
import ./testing/twins { wait_with, watch_until }

with test_tabs

const window_size = vec2(F32(usual_window.0), F32(usual_window.1))

// A player who does as the squall would, but from the start, and moves twice a second. This returns
// the pixel where they hold the pointer, which keeps below the buttons.
fn next_move(twin: World, edit player: Squall) -> Vec2? {
  at = try player.step(twin.pack, twin.bridge.survey, twin.need(), 0.5)
  pixel_of(at).map(floor).min(window_size - 1).max(vec2(0, 60))
}

// Plays the page and its twin alike, until the twin's journey has ended.
fn play_to_end(tab: BrowserTab, edit twin: World) {
  var player = Squall(), is_held = false
  wait_with(edit twin, 200ms)
  while twin.journey.ending is none {
    pixel = next_move(twin, edit player)
    if pixel is some(at) { tab.point_at(css("canvas"), F64(at.x), F64(at.y)) }
    if is_held != (pixel is not none) {
      if is_held { tab.pointer_up() } else { tab.pointer_down() }
      is_held = not is_held
    }

    wait_with(edit twin, 500ms, wind: pixel.map(at => Viewport(1.5).place(at / window_size)))
  }

  if is_held { tab.pointer_up() }
}

// Looks where the marks and the dots would be, if a bridge were still needed.
fn expect_no_bridge_asked_for(tab: BrowserTab, twin: World) {
  gaps = Shortfall(twin.pack, twin.bridge.survey, twin.need()).marked.gaps
  dots = Side.all.flat_map(side => trail.dots(twin.bridge.survey.ways_to(side), twin.pack.floes))
  expect not gaps.is_empty() and dots.size > 10
  for brink in gaps.flat_map(gap => [gap.west, gap.east]) {
    for k in 0..6 {
      expect not is_pink(color_at(tab, brink + direction(F32(k)) * 0.6))
    }
  }

  expect dots.filter(is_in_view).all(dot => color_at(tab, dot).b > 110)
}

fn card(tab: BrowserTab) -> List<Text> { tab.texts(css(".ending h2, .ending p, .ending li")) }

test "a win of my own gets its card, is saved, and leaves the whole family in sight in the den" {
  set_time_limit(60m)
  tab = open_window(usual_window.0, usual_window.1, address: "/?ice=20")
  var twin = World(20)

  // Another tab has saved a slower win with more stars, and this one hasn't heard.
  store_best(tab, 20, 23_400, 3, is_heard: false)
  play_to_end(tab, edit twin)
  expect twin.journey.has_had_swim and twin.journey.steps / 60 == 359
  words = card(tab)
  expect words == [
    "They're home!",
    "It took 5:59.",
    "",
    "A star needs a win of your own with no swim.",
    "New best! 5:59",
  ]
  expect stars_in(tab, ".earned") == 2
    and stars_in(tab, ".best") == 3
    and tab.count(css(".news")) == 0

  in_bed = twin.time() + 14.95
  watch_until(tab, edit twin, now => now.time() > in_bed and now.bridge.survey.route is none)
  expect_no_bridge_asked_for(tab, twin)
  for window in den_windows {
    expect_den_in_view(tab, window)
    expect color_at(tab, den.middle + vec2(0.3, 0), window: window).r < 130
    for rank in 0..4 { expect color_at(tab, den.bed(rank), window: window).r > 160 }
  }

  tab.set_gpu_drawing(false)
  expect card(tab) == words and figures(tab)[..4] == ["20", "4 of 4", "5:59 of 10:00", "36 cm"]
  tab.focus(css(".ending"))
  tab.press("tab")
  tab.press("enter")
  wait(300ms)
  expect card(tab) == [] and figures(tab)[..4] == ["20", "0 of 4", "0:00 of 10:00", "30 cm"]
  tab.reload()
  wait(200ms)
  expect figure(tab, "Best") == "5:59" and stars_in(tab, ".panel") == 3
}

test "a watcher's journey is helped, earns and saves nothing, and is followed by the next ice" {
  set_time_limit(60m)
  tab = open_window(300, 200)
  wait(95s)
  expect figures(tab)[..2] == ["3", "0 of 4"]
  wait(1s)
  expect figure(tab, "Crossings") == "1 of 4" and tab.is_visible("She's across!")

  // A frost that's asked for in a rest never comes, so the journey takes as long as ever.
  expect figure(tab, "Frost") == "–" and tab.is_disabled("Frost")
  tab.press("f")
  wait(438s)
  expect card(tab)
    == ["They're home!", "It took 8:53.", "Helped by the squall", "Stars need a win of your own."]
  expect tab.count(css(".stars")) == 0 and tab.stored_keys(:local) == []
  tab.press("f")
  wait(9s)
  expect figure(tab, "Ice") == "3" and figure(tab, "Frost") == "–" and tab.is_disabled("Frost")
  wait(1200ms)
  expect card(tab) == [] and figures(tab)[..3] == ["4", "0 of 4", "0:00 of 10:00"]
  expect tab.address() == "/?ice=4" and figure(tab, "Frost") == "Ready"
}

test "when spring comes first, the world stands still behind the card" {
  set_time_limit(60m)
  tab = open_window(390, 844)
  tab.press("left")
  wait(300ms)
  tab.press("escape")
  wait(599600ms)
  expect card(tab) == [] and figure(tab, "Time") == "9:59 of 10:00"
  play_for(tab, 300ms)
  words = card(tab)
  expect words
    == ["Spring came first.", "They made 0 of 4 crossings.", "Stars need a win of your own."]

  expect tab.count(css(".stars, .news")) == 0 and figure(tab, "Time") == "10:00 of 10:00"
  picture = List.filled_by(60, k => tab.color_at(css("canvas"), F64(k * 6), 400.0))
  play_for(tab, 1m)
  expect List.filled_by(60, k => tab.color_at(css("canvas"), F64(k * 6), 400.0)) == picture
  expect card(tab) == words and tab.stored_keys(:local) == []

  tab.set_gpu_drawing(false)
  for (width, height) in den_windows[..] + [(320, 480), (480, 320), (667, 375)] {
    tab.resize(width, height)
    box = tab.bounding_box(css(".ending"))
    expect not box.overlaps(box_around(den.middle, den.radius, (width, height)))
    expect not tab.bounding_boxes(css(".panel, .buttons")).any(part => part.overlaps(box))
  }

  // The card's buttons work with a second finger too, unless it slides off.
  tab.finger_down(css("canvas"), 250.0, 100.0)
  for label in ["Same ice", "New ice"] {
    tab.finger_down(css(".ending button", text: label), 20.0, 20.0, finger: 2)
    tab.finger_move(css("canvas"), 250.0, 200.0, finger: 2)
    tab.finger_up(finger: 2)
    wait(300ms)
    expect card(tab) == words
  }

  tab.finger_down(css(".ending button", text: "New ice"), 20.0, 20.0, finger: 2)
  tab.finger_up(finger: 2)
  wait(300ms)
  expect card(tab) == [] and figures(tab)[..3] == ["4", "0 of 4", "0:00 of 10:00"]
}
