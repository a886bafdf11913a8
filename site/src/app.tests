import shading { Vec2, vec2 }
import test_tabs { BrowserTab, TestColor, css, open_tab, wait }

import ./draw/marks { is_marked }
import ./draw/narwhals
import ./draw/rime
import ./draw/terns
import ./draw/trail
import ./rules/chart { Side }
import ./rules/seeds { first_seed }
import ./sim/bear { Bear }
import ./sim/den
import ./sim/dice { Dice }
import ./sim/family { Family }
import ./sim/sea
import ./sim/swell
import ./sim/world { World }
import ./testing/pixels { box_around, color_at, pixel_of, pixels_per_meter, usual_window }
import ./testing/sights {
  clear_water, expect_empty_den_shown, expect_gaps_marked, floes_of, is_clear, is_fur, is_in_view,
  open_strait,
}
import ./testing/tabs { figure, figures, news, open_window, play_for, stars_in, store_best }
import ./testing/twins { expect_wind_at, play_with, wait_with, watch_until }

with test_tabs

fn colors_near(tab: BrowserTab, at: Vec2) -> List<TestColor> {
  [vec2(0.4, 0), vec2(-0.2, 0.35), vec2(-0.2, -0.35)].map(step => color_at(tab, at + step))
}

// The middling color near a place, so that a white speck doesn't count.
fn color_around(tab: BrowserTab, at: Vec2) -> TestColor {
  colors_near(tab, at).sorted_by(color => color.r)[1]
}

// The sea shows between crumbs of slush.
fn shows_water(tab: BrowserTab, at: Vec2) -> Bool { colors_near(tab, at).any(is_water) }

fn is_snow(color: TestColor) -> Bool { min(color.r, color.g) > 195 and color.b >= color.r - 6 }

fn is_water(color: TestColor) -> Bool { color.r < 60 and color.b > color.r + 25 }

fn is_thin_ice(color: TestColor) -> Bool { 60 <= color.r < 150 and color.b > color.r + 30 }

fn is_deserted(at: Vec2, time: F32) -> Bool {
  narwhals.pod(time).all(whale => (whale.at - at).length() > 3.5)
    and terns.flock(time).all(tern => (tern.at - at).length() > 1)
}

test "the shores and thick floes are white, thin floes are blue, and the sea is dark" {
  set_time_limit(8m)
  var world = World(first_seed)
  tab = open_strait(edit world)
  expect is_snow(color_at(tab, vec2(-19, 3))) and is_snow(color_at(tab, vec2(19, -5)))
  for floe in floes_of(world, 30, 99)[..3] { expect is_snow(color_around(tab, floe.at)) }
  for floe in floes_of(world, 20, 29)[..3] { expect is_thin_ice(color_around(tab, floe.at)) }

  for at in clear_water(world)[..3] { expect shows_water(tab, at) }

  // The snow covers a thick floe out to its edges, and no farther.
  for floe in floes_of(world, 30, 99)[..3] {
    for k, corner in floe.outline.corners {
      (middle, outward) =
        (corner.mix(floe.outline.corner_after(k), 0.5), floe.outline.edge(k).normal)
      if not is_in_view(middle) or not is_deserted(middle, world.time()) { continue }
      if is_marked(world, middle - outward * 0.35) or is_marked(world, middle + outward * 0.25) {
        continue
      }

      expect color_at(tab, middle - outward * 0.35).r > 170
      expect color_at(tab, middle + outward * 0.25).r < 170
    }
  }
}

test "the gaps of the best chain are marked from the start" {
  set_time_limit(8m)
  var world = World(first_seed)
  tab = open_strait(edit world)
  expect_gaps_marked(tab, world)
}

fn is_glint(color: TestColor) -> Bool { min(color.r, color.g) > 245 }

test "rime sparkles after a frost, under the gaps' marks, and is gone in two seconds" {
  set_time_limit(8m)
  var twin = World(first_seed)
  tab = open_strait(edit twin)
  tab.press("f")
  twin.call_frost()
  watch_until(tab, edit twin, now => now.time() > 1.15)
  glints = rime.glints(twin).filter(glint => glint.radius > 0.5 and is_in_view(glint.at))
  expect glints.count(glint => is_glint(color_at(tab, glint.at))) > glints.size * 2 / 3
  expect_gaps_marked(tab, twin)

  watch_until(tab, edit twin, now => now.time() > 2.25)
  expect not glints.any(glint => is_glint(color_at(tab, glint.at)))
}

test "a line on the water shows each limit, and a thick floe beyond it is gray" {
  set_time_limit(8m)
  window = each(usual_window, (576, 648))
  tab = open_window(window.0, window.1)
  var world = World(first_seed)
  play_with(tab, edit world, 200ms)
  for limit in [F32(-17), F32(17)] {
    bare = List
      .filled_by(80, k => vec2(F32(k) / 2 - 20, limit))
      .filter(at => world.pack.floes.all((_, floe) => floe.outline.distance_to(at) > 0.5))
    lined = bare.count(at => {
      color_at(tab, at, window: window).r > color_at(tab, at + vec2(0, 0.3), window: window).r + 40
    })

    expect lined > bare.size * 2 / 3
  }

  // Only the taller window shows enough beyond the limits to be sure of a thick floe.
  if window == usual_window { return }
  floe = world.pack.floes.values()
      .first_where(each => each.thickness >= 30 and 17 < each.at.y.abs() < 23)
    else panic("no thick floe is beyond the limit")
  color = color_at(tab, floe.at, window: window)
  expect 120 < color.r < 180 and (color.b - color.r).abs() < 10
}

test "a browser with no GPU is told so" {
  expect open_tab("/").is_visible("This page needs a browser that has WebGPU.")
}

test "snow and ice rush in to where the pointer is held" {
  set_time_limit(8m)
  var twin = World(first_seed)
  tab = open_strait(edit twin)
  pool = clear_water(twin).last() else panic("there's no open water")
  expect shows_water(tab, pool)
  tab.point_at(css("canvas"), F64(pixel_of(pool).x), F64(pixel_of(pool).y))
  tab.pointer_down()
  play_with(tab, edit twin, 1s, wind: pool)

  // Blown snow streaks the water, where slush alone would give only a speck or two.
  around = List.filled_by(900, k => pool + vec2(F32(k % 30), F32(k / 30)) * 0.3 - 4.5)
  bare = around.filter(
    at => is_clear(twin, at, 0.3) and sea.inland(at) < -1 and is_deserted(at, twin.time())
  )
  expect bare.count(at => color_at(tab, at).r > 140) > 5

  play_for(tab, 2s)
  expect not shows_water(tab, pool)
}

test "the bear faces her cub across the strait" {
  set_time_limit(8m)
  var world = World(first_seed)
  tab = open_strait(edit world)
  expect is_fur(color_at(tab, vec2(-18.5, 1.5))) and is_fur(color_at(tab, vec2(18.4, -1.5)))
  across_nose =
    List.filled_by(6, k => color_at(tab, vec2(-15.97, 1.45 + F32(k) / pixels_per_meter())))
  expect across_nose.any(color => color.r < 110)
}

test "terns fly over the water, narwhals swim under it, and slush floats on it" {
  set_time_limit(8m)
  var world = World(first_seed)
  tab = open_strait(edit world)
  tern = terns.flock(world.time()).first_where(each => is_clear(world, each.at, 0.2))
    else panic("none is over water")
  expect color_at(tab, tern.at).r > 170

  backs = narwhals.pod(world.time()).flat_map(whale => [whale.at, whale.at + whale.facing * 0.7])
  back = backs.first_where(at => is_clear(world, at, 0.2)) else panic("all are under the ice")
  skin = color_at(tab, back)
  expect skin.g > 115 and skin.r < skin.g - 30

  specks =
    clear_water(world).count(at => is_deserted(at, world.time()) and color_at(tab, at).r > 80)
  expect 1 < specks < clear_water(world).size / 3
}

test "the page gives a hint, the figures, and then the gap and who has the wind" {
  set_time_limit(8m)
  tab = open_window(900, 600)
  tab.press("p")
  wait(300ms)
  expect news(tab).starts_with("Drag to blow the ice.")
  expect figures(tab)
    == ["3", "0 of 4", "0:00 of 10:00", "30 cm", "Slack water", "Ready", "64 m³", "146 m³", "50 m³"]
  tab.press("p")
  wait(13s)
  expect figure(tab, "Time") == "0:13 of 10:00"
  expect news(tab) == "20 m to go. Link white floes from shore to shore."
  expect not tab.is_visible("A squall has the wind. Drag to take it back.")
  expect not tab.is_visible("Helped by the squall")
  wait(3s)
  expect tab.is_visible("A squall has the wind. Drag to take it back.")
  tab.press("left")
  wait(200ms)
  expect not tab.is_visible("A squall has the wind. Drag to take it back.")
  expect tab.is_visible("Helped by the squall")
}

test "the news turns sheer while there's a gap in the far south" {
  set_time_limit(8m)
  tab = open_window(900, 600)
  wait(200ms)
  expect tab.count(css(".news.sheer")) == 0
  var seed = first_seed
  while not World(seed).bridge.shortfall.marked.gaps
      .any(gap => min(gap.west.y, gap.east.y) > 10.5) {
    tab.press("n")
    seed += 1
    expect seed < 100
  }

  wait(200ms)
  expect tab.count(css(".news.sheer")) == 1
}

test "the panel turns sheer just in a window where it lies over a gap" {
  set_time_limit(8m)
  tab = open_window(600, 400, address: "/?ice=28")
  wait(200ms)
  tab.press("p")
  gap = World(28).bridge.shortfall.marked.gaps[0]
  for (width, height, covers) in [
    (1920, 800, false), (800, 600, true), (390, 844, false), (320, 480, true),
  ] {
    tab.resize(width, height)
    wait(200ms)
    ring = box_around(gap.west, 0.9, (width, height))
    expect tab.bounding_box(css(".panel")).overlaps(ring) == covers
    expect tab.count(css(".panel.sheer")) == (if covers { 1 } else { 0 })
  }
}

test "each arrow key moves the wind its own way for as long as it's held, and Escape lets go" {
  set_time_limit(8m)
  tab = open_window(900, 600)
  var twin = World(first_seed)
  wait_with(edit twin, 200ms)
  for (key, repeats) in [("left", 8), ("up", 1), ("right", 2), ("down", 9)] {
    tab.key_down(key)
    for _ in 0..repeats { tab.key_repeat(key) }
    tab.key_up(key)
  }

  // Each press is a fortieth of the window.
  expect_wind_at(tab, edit twin, vec2(-6 * 54, 8 * 36) / 40)
  tab.press("escape")
  expect_wind_at(tab, edit twin, none)

  // The keys took the wind first, so the journey is the player's own.
  wait(10s)
  expect not tab.is_visible("A squall has the wind. Drag to take it back.")
}

// The middle of the keys' marker, to the nearest pixel.
fn marker_in(tab: BrowserTab) -> (Int, Int)? {
  if tab.count(css(".marker")) == 0 { return none }
  box = tab.bounding_box(css(".marker"))
  expect 10 < box.width < 40 and 10 < box.height < 40
  (
    (box.x + box.width / 2).round().to_int_clamped(),
    (box.y + box.height / 2).round().to_int_clamped(),
  )
}

test "a marker shows where the keys have put the wind, paused or not, until Escape" {
  set_time_limit(8m)
  tab = open_window(900, 600)
  wait(300ms)
  tab.press("p")
  expect marker_in(tab) is none
  for _ in 0..4 { tab.press("right") }
  expect marker_in(tab) == (540, 300)
  tab.press("p")
  wait(1s)
  expect marker_in(tab) == (540, 300)
  tab.press("escape")
  expect marker_in(tab) is none
}

const arrows: [(Str, Int, Int); 4] = [
  ("left", -1, 0), ("right", 1, 0), ("up", 0, -1), ("down", 0, 1),
]

test "whatever the keys and a finger do, the marker is on the wind just when the keys moved it last" {
  set_time_limit(8m)
  (width, height) = each((800, 400), (400, 800))
  tab = open_window(width, height)
  wait(300ms)
  tab.press("p")

  // The wind's place is in fortieths of the window.
  var dice = Dice(width), wind: (Int, Int)? = none, is_keyed = false, is_touched = false
  for _ in 0..40 {
    match dice.roll(0, 5) {
      0 => {
        if is_touched { tab.finger_up() }
        tab.press("escape")
        (wind, is_keyed, is_touched) = (none, false, false)
      }
      1 if is_touched => {
        tab.finger_up()
        (wind, is_keyed, is_touched) = (none, false, false)
      }
      1 => {
        tab.finger_down(css("canvas"), F64(width * 39 / 40), F64(height / 2))
        (wind, is_keyed, is_touched) = ((39, 20), false, true)
      }
      else => {
        ((key, right, down), (x, y)) = (arrows[dice.roll(0, 3)], wind else (20, 20))
        tab.press(key)
        (wind, is_keyed) = (((x + right).clamp(0, 40), (y + down).clamp(0, 40)), true)
      }
    }

    place = wind.map(((x, y)) => (x * width / 40, y * height / 40))
    expect marker_in(tab) == if is_keyed { place } else { none }
  }
}

test "a finger keeps the wind when another one brushes the screen" {
  set_time_limit(8m)
  tab = open_window(600, 400)

  // In a helped journey, the squall's return shows when the wind was let go.
  wait(16s)
  tab.finger_down(css("canvas"), 300.0, 200.0)
  tab.finger_down(css("canvas"), 550.0, 200.0, finger: 2)
  tab.finger_up(finger: 2)
  wait(16s)
  expect not tab.is_visible("A squall has the wind. Drag to take it back.")
  tab.finger_up()
  wait(16s)
  expect tab.is_visible("A squall has the wind. Drag to take it back.")
}

test "a long press on P pauses once" {
  set_time_limit(8m)
  tab = open_window(600, 400)
  wait(300ms)
  tab.key_down("p")
  tab.key_repeat("p")
  tab.key_up("p")
  expect tab.is_visible("Play")
}

test "a key that repeats leaves a paused game as it is" {
  set_time_limit(8m)
  tab = open_window(900, 600)
  for command in commands {
    tab.key_down(command.keys)
    if tab.is_visible("Back to the ice") { tab.click("Back to the ice") }
    wait(300ms)
    if tab.is_visible("Pause") { tab.click("Pause") }
    wait(200ms)
    before = figures(tab)
    tab.key_repeat(command.keys)
    tab.key_up(command.keys)
    wait(300ms)
    expect figures(tab) == before
    expect tab.is_visible("Play") and not tab.is_visible("Back to the ice")
  }
}

test "a pause or a lost GPU keeps the world, and new ice replaces it" {
  set_time_limit(8m)
  tab = open_window(900, 600)
  wait(300ms)
  at_first = figures(tab)
  tab.click("Pause")
  wait(5s)
  expect figures(tab) == at_first
  tab.click("Play")
  wait(7s)
  expect figure(tab, "Current") == "Tide coming"
  tab.lose_gpu(missing_for: 1s)
  wait(6s)
  expect figure(tab, "Current") == "Running south"
  tab.click("New ice")
  wait(300ms)
  expect figure(tab, "Current") == "Slack water" and figures(tab) != at_first
}

test "the address names the ice, and anything but an ice's number opens the first" {
  for (address, kept) in [("/?ice=7", 7), ("/?ice=999999", 999_999), ("/", 3), ("/?ice=", 3)] {
    expect open_tab(address).address() == "/?ice={kept}"
  }

  for wrong in ["0", "1000000", "2.5", "bear"] {
    expect open_tab("/?ice={wrong}").address() == "/?ice=3"
  }

  tab = open_tab("/?ice=999999")
  tab.press("n")
  expect tab.address() == "/?ice=1"
}

// Plays a new game for a little, and checks that it's this ice from its very start.
fn expect_fresh_ice(tab: BrowserTab, seed: Int) {
  var twin = World(seed)
  wait_with(edit twin, 200ms)
  expect figures(tab)[..4] == ["{seed}", "0 of 4", "0:00 of 10:00", "30 cm"]
  expect tab.address() == "/?ice={seed}" and tab.count(css(".marker, dialog")) == 0
  expect_wind_at(tab, edit twin, none)
}

test "N goes to the next ice, and a reload, R or the button starts that one afresh" {
  set_time_limit(8m)
  tab = open_window(900, 600, address: "/?ice=7")
  expect_fresh_ice(tab, 7)
  tab.press("n")
  expect_fresh_ice(tab, 8)
  tab.reload()
  tab.set_gpu_drawing(false)
  expect_fresh_ice(tab, 8)
  tab.press("left")
  tab.click("Pause")
  tab.click("Same ice")
  expect_fresh_ice(tab, 8)
  tab.press("?")
  tab.press("r")
  expect_fresh_ice(tab, 8)
}

test "a moment's hold at 5 s makes the journey mine, but after R, one at 16 s is too late" {
  set_time_limit(12m)
  tab = open_window(300, 200)
  for (idle, rest, time, is_helped) in [(5s, 60s, "1:05", false), (16s, 1s, "0:17", true)] {
    tab.press("r")
    wait(idle)
    tab.press("left")
    wait(300ms)
    tab.press("escape")
    wait(rest)
    expect figure(tab, "Time") == "{time} of 10:00"
    expect tab.is_visible("Helped by the squall") == is_helped
    expect not tab.is_visible("A squall has the wind. Drag to take it back.")
  }
}

test "after a reload, the panel shows this ice's bests and no other's, or none if they're unreadable" {
  set_time_limit(8m)
  tab = open_window(300, 200, address: "/?ice=7")
  store_best(tab, 7, 19_800, 3)
  tab.reload()
  wait(200ms)
  expect figure(tab, "Best") == "5:30" and stars_in(tab, ".panel") == 3
  tab.press("n")
  wait(200ms)
  expect figure(tab, "Ice") == "8" and figure(tab, "Best") is none

  store_best(tab, 8, -1, 9)
  tab.reload()
  wait(1200ms)
  expect figure(tab, "Time") == "0:01 of 10:00" and figure(tab, "Best") is none
}

fn is_gold(color: TestColor) -> Bool { color.r > 240 and color.r - color.b > 25 }

fn expect_crossing_shown(tab: BrowserTab, twin: World, line: [Vec2]) {
  bear = twin.family.mother().at
  expect news(tab) == "The bridge is whole. Keep it together!"
  expect tab.count(css(".news.bridged")) == 1
  expect is_fur(color_at(tab, bear))
  for at in line.filter(at => (at - bear).length() > 3) { expect is_gold(color_at(tab, at)) }

  prints = twin.family.prints.filter(print => print.on == :shore(:west) and print.depth > 0.6)
  pads = prints.map(print => print.at - print.facing * 0.07)
  for at in pads.filter(at => (at - line[0]).length() > 1)[..2] { expect color_at(tab, at).r < 200 }
}

fn expect_ridges_and_seams_shown(tab: BrowserTab, twin: World, line: [Vec2]) {
  blocks =
    floes_of(twin, 31, 99).flat_map(floe => floe.ridge.map(block => floe.place_of(block.spot)))
  unlit = blocks.filter(block => line.all(at => (at - block).length() > 1))
  expect unlit[..40].count(at => color_at(tab, at).r < 200) >= 8

  seams =
    twin.pack.seams.filter((pair, seam) => seam.age > 1 and pair.thickness(twin.pack.floes) < 20)
  middles = seams
    .map((pair, seam) => seam.ends(pair, twin.pack.floes))
    .map(((from, to)) => from.mix(to, 0.5))

  // Some of a seam's needles are in shade, so this goes by the mean.
  expect middles.filter(is_in_view)[..6].sum(at => color_at(tab, at).r) / 6 > 195
}

// After dark, a dot's rim is brighter than any snow, and its center is darker.
fn expect_dots_lit(tab: BrowserTab, twin: World) {
  dots = Side.all.flat_map(side => trail.dots(twin.bridge.survey.ways_to(side), twin.pack.floes))
  lit = dots.count(dot => {
    reds = List.filled_by(7, k => color_at(tab, dot + vec2(F32(k - 3) / pixels_per_meter(), 0)).r)
    reds.any(red => red > 200) and reds[2..5].any(red => red < 70)
  })

  expect lit > dots.size * 2 / 3
}

test "a watcher sees a route glow, the bear cross, a swell break it up, and the northern lights" {
  set_time_limit(40m)
  var twin = World(first_seed)
  tab = open_strait(edit twin)

  watch_until(tab, edit twin, now => now.time() > 45)
  dots = trail.dots(twin.bridge.survey.ways_to(:west), twin.pack.floes).map(at => color_at(tab, at))
  expect dots.count(color => color.r < 180) > dots.size / 2 and not dots.any(is_gold)

  watch_until(tab, edit twin, now => now.bridged_seconds > 0.7)
  expect news(tab) == "The bridge is touch and go. Press it together!"
  expect tab.count(css(".news.bridged")) == 0
  first_line = trail.line(twin.bridge.survey.route else panic("no route"), twin.pack.floes)
  expect is_gold(color_at(tab, first_line[first_line.size / 2]))

  watch_until(tab, edit twin, now => now.family.mother().at.x > -4 and now.bridged_seconds > 1.1)
  line = trail.line(twin.bridge.survey.route else panic("no route"), twin.pack.floes)
  expect_crossing_shown(tab, twin, line)
  expect_ridges_and_seams_shown(tab, twin, line)

  watch_until(tab, edit twin, now => swell.crest(now.family.rested else 0) > 12)
  expect figure(tab, "Crossings") == "1 of 4"
    and news(tab).starts_with("A swell is breaking the bridge.")
  expect not line.filter(at => at.x < 10).any(at => is_gold(color_at(tab, at)))
  crest = swell.crest(twin.family.rested else 0)
  along_crest = List
    .filled_by(60, k => vec2(F32(k) / 3 - 10, crest - 0.9))
    .filter(at => is_clear(twin, at, 0.3))
  expect along_crest.count(at => color_at(tab, at).r > 100) > along_crest.size / 2

  watch_until(tab, edit twin, now => now.time() > 125)
  expect figure(tab, "She needs") == "32 cm" and color_at(tab, vec2(-23, -10)).r < 130
  expect clear_water(twin).map(at => color_at(tab, at)).any(color => color.g > color.b + 15)
  expect_gaps_marked(tab, twin)
  expect_dots_lit(tab, twin)
  expect_empty_den_shown(tab)
}

fn head_of(bear: Bear) -> Vec2 { bear.at + bear.facing * 1.45 }

// Opens the page on ice where she has to swim on the first night, and runs it for a minute.
fn open_before_swim() -> (BrowserTab, World) {
  tab = open_window(usual_window.0, usual_window.1, address: "/?ice=5")
  var twin = World(5)
  watch_until(tab, edit twin, now => now.time() > 60)
  (tab, twin)
}

// Under ice she's a deep teal, which is like neither snow, nor thin ice, nor her fur.
fn is_submerged(color: TestColor) -> Bool {
  color.r < 90 and color.g > color.r + 25 and color.b < color.g + 35
}

test "all along a swim, she shows through any ice that's over her, and as herself where there's none" {
  set_time_limit(40m)
  (tab, start) = open_before_swim()
  var twin = start, under_snow = 0, in_the_open = 0
  watch_until(tab, edit twin, now => now.family.mother().footing is none)
  while twin.family.mother().footing is none {
    bear = twin.family.mother()
    for at in [bear.at - bear.facing * 0.7, bear.at, head_of(bear)].filter(
      at => not is_marked(twin, at)
    ) {
      if floes_of(twin, 0, 99).any(floe => floe.outline.distance_to(at) < -0.1) {
        expect is_submerged(color_at(tab, at))
      } else if is_clear(twin, at, 0.6) {
        expect color_at(tab, at).r > 130
        in_the_open += 1
      }
    }

    if floes_of(twin, 31, 99).any(floe => floe.outline.distance_to(bear.at) < -0.8) {
      under_snow += 1
    }

    later = twin.time() + 0.25
    watch_until(tab, edit twin, now => now.time() > later)
  }

  expect under_snow > 0 and in_the_open > 0
}

test "a swimming bear's head shows above the water" {
  set_time_limit(40m)
  (tab, start) = open_before_swim()
  var twin = start
  watch_until(tab, edit twin, now => {
    now.family.mother().footing is none and is_clear(now, head_of(now.family.mother()), 0.5)
  })

  expect news(tab) == "She's in the water, and swimming back."

  // At night her fur is brighter than any snow.
  expect color_at(tab, head_of(twin.family.mother())).r > 160
}

test "the den is in view from the start" {
  set_time_limit(20m)
  var world = World(first_seed)
  expect_empty_den_shown(open_strait(edit world))
}

test "a tall window has the bear at the top, and nothing runs off its side" {
  set_time_limit(8m)
  tab = open_window(432, 648)
  play_for(tab, 200ms)
  expect is_fur(color_at(tab, vec2(-18.5, 1.5), window: (432, 648)))
  expect not tab.overflows_horizontally(css(".news"))
}

test "on a small phone, the figures don't hide the bear" {
  set_time_limit(8m)
  tab = open_window(324, 486)
  wait(300ms)
  bear = box_around(vec2(-18.5, 1.5), 0.12, (324, 486))
  expect not tab.bounding_box(css(".panel")).overlaps(bear)
}

test "no panel lies over the den or a bear's place on either shore, from a phone to a desktop" {
  set_time_limit(8m)
  tab = open_window(600, 400)
  store_best(tab, first_seed, 36_000, 1)
  wait(16s)  // The panel and the news are tallest with a best, once the squall has the wind.
  tab.press("p")
  for (short, long) in [(320, 480), (360, 560), (375, 553), (412, 780), (600, 900), (768, 1024)] {
    for (width, height) in [(short, long), (long, short)] {
      tab.resize(width, height)
      six_pixels = 6 / pixels_per_meter(window: (width, height))
      for bear in Family().bears {
        back = box_around(bear.at, six_pixels, (width, height))
        for part in [".panel", ".news", ".buttons"] {
          expect not tab.bounding_box(css(part)).overlaps(back)
          expect not tab.overflows_horizontally(css(part))
        }
      }

      hollow = box_around(den.middle, den.radius, (width, height))
      expect not tab.bounding_boxes(css(".glass")).any(part => part.overlaps(hollow))
    }
  }
}

test "on a phone, buttons that are wide enough for a finger keep clear of the panel and the den" {
  set_time_limit(8m)
  tab = open_window(320, 480, is_touch_screen: true)
  wait(200ms)
  for (width, height) in [(320, 480), (320, 600), (360, 740), (375, 667), (390, 844)] {
    tab.resize(width, height)
    buttons = tab.bounding_box(css(".buttons"))
    expect not buttons.overlaps(tab.bounding_box(css(".panel")))
    expect not buttons.overlaps(box_around(den.middle, den.radius, (width, height)))
  }
}

test "the help opens and closes" {
  tab = open_tab("/")
  tab.press("?")
  expect tab.is_visible("Build her a bridge")
  expect tab.has_text(css("dialog"), "Build between the two pale lines on the water.")
  expect tab.has_text(css("dialog"), "A crossing counts only when every bear has landed.")
  expect tab.has_text(css("dialog"), "once for each crossing, and every floe gets 5 cm thicker")
  expect tab.has_text(css("dialog"), "For 30 seconds after a frost, or until that crossing counts")
  tab.click("Back to the ice")
  expect not tab.is_visible("Build her a bridge")
}

test "the help stops the clock, and leaves the game playing or paused as it was" {
  set_time_limit(8m)
  tab = open_window(300, 200)
  wait(2500ms)
  tab.press("?")
  wait(5s)
  tab.click("Back to the ice")
  expect figure(tab, "Time") == "0:02 of 10:00"
  wait(1s)
  tab.press("p")
  tab.press("?")
  tab.press("escape")
  wait(2s)
  expect figure(tab, "Time") == "0:03 of 10:00" and tab.is_visible("Play")
}

test "help that's too long for the window opens at its start" {
  tab = open_tab("/")
  tab.resize(667, 320)
  tab.press("?")
  expect tab.bounding_box(css("dialog h2")).y > tab.bounding_box(css("dialog")).y
}
