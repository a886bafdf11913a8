// What the picture shows later on, to someone who watches a crossing or a swim.
import shading { Vec2, vec2 }
import test_tabs { BrowserTab, TestColor, css }

import ./draw/marks { is_marked }
import ./draw/trail
import ./rules/chart { Side }
import ./rules/seeds { first_seed }
import ./sim/bear { Bear }
import ./sim/swell
import ./sim/world { World }
import ./testing/pixels { color_at, pixels_per_meter, usual_window }
import ./testing/sights {
  clear_water, expect_empty_den_shown, expect_gaps_marked, floes_of, is_clear, is_fur, is_in_view,
  open_strait,
}
import ./testing/tabs { figure, news, open_window }
import ./testing/twins { watch_until }

with test_tabs

fn is_gold(color: TestColor) -> Bool { color.r > 240 and color.r - color.b > 25 }

fn expect_crossing_shown(tab: BrowserTab, twin: World, line: [Vec2]) {
  bear = twin.family.mother().at
  expect news(tab) == "The bridge is whole. Keep it together!"
  expect tab.count(css(".news.bridged")) == 1
  expect is_fur(color_at(tab, bear))
  for at in line.filter(at => (at - bear).length() > 3) { expect is_gold(color_at(tab, at)) }

  prints = twin.family.prints.filter(print => print.on == :shore(:west) and print.depth > 0.6)
  pads = prints.map(print => print.at - print.facing * 0.07)
  for at in pads.filter(at => (at - line[0]).length() > 1)[..2] { expect color_at(tab, at).r < 200 }
}

fn expect_ridges_and_seams_shown(tab: BrowserTab, twin: World, line: [Vec2]) {
  blocks =
    floes_of(twin, 31, 99).flat_map(floe => floe.ridge.map(block => floe.place_of(block.spot)))
  unlit = blocks.filter(block => line.all(at => (at - block).length() > 1))
  expect unlit[..40].count(at => color_at(tab, at).r < 200) >= 8

  seams =
    twin.pack.seams.filter((pair, seam) => seam.age > 1 and pair.thickness(twin.pack.floes) < 20)
  middles = seams
    .map((pair, seam) => seam.ends(pair, twin.pack.floes))
    .map(((from, to)) => from.mix(to, 0.5))

  // Some of a seam's needles are in shade, so this goes by the mean.
  expect middles.filter(is_in_view)[..6].sum(at => color_at(tab, at).r) / 6 > 195
}

// After dark, a dot's rim is brighter than any snow, and its center is darker.
fn expect_dots_lit(tab: BrowserTab, twin: World) {
  dots = Side.all.flat_map(side => trail.dots(twin.bridge.survey.ways_to(side), twin.pack.floes))
  lit = dots.count(dot => {
    reds = List.filled_by(7, k => color_at(tab, dot + vec2(F32(k - 3) / pixels_per_meter(), 0)).r)
    reds.any(red => red > 200) and reds[2..5].any(red => red < 70)
  })

  expect lit > dots.size * 2 / 3
}

test "a watcher sees a route glow, the bear cross, a swell break it up, and the northern lights" {
  set_time_limit(40m)
  var twin = World(first_seed)
  tab = open_strait(edit twin)

  watch_until(tab, edit twin, now => now.time() > 45)
  dots = trail.dots(twin.bridge.survey.ways_to(:west), twin.pack.floes).map(at => color_at(tab, at))
  expect dots.count(color => color.r < 180) > dots.size / 2 and not dots.any(is_gold)

  watch_until(tab, edit twin, now => now.bridged_seconds > 0.7)
  expect news(tab) == "The bridge is touch and go. Press it together!"
  expect tab.count(css(".news.bridged")) == 0
  first_line = trail.line(twin.bridge.survey.route else panic("no route"), twin.pack.floes)
  expect is_gold(color_at(tab, first_line[first_line.size / 2]))

  watch_until(tab, edit twin, now => now.family.mother().at.x > -4 and now.bridged_seconds > 1.1)
  line = trail.line(twin.bridge.survey.route else panic("no route"), twin.pack.floes)
  expect_crossing_shown(tab, twin, line)
  expect_ridges_and_seams_shown(tab, twin, line)

  watch_until(tab, edit twin, now => swell.crest(now.family.rested else 0) > 12)
  expect figure(tab, "Crossings") == "1 of 4"
    and news(tab).starts_with("A swell is breaking the bridge.")
  expect not line.filter(at => at.x < 10).any(at => is_gold(color_at(tab, at)))
  crest = swell.crest(twin.family.rested else 0)
  along_crest = List
    .filled_by(60, k => vec2(F32(k) / 3 - 10, crest - 0.9))
    .filter(at => is_clear(twin, at, 0.3))
  expect along_crest.count(at => color_at(tab, at).r > 100) > along_crest.size / 2

  watch_until(tab, edit twin, now => now.time() > 125)
  expect figure(tab, "She needs") == "32 cm" and color_at(tab, vec2(-23, -10)).r < 130
  expect clear_water(twin).map(at => color_at(tab, at)).any(color => color.g > color.b + 15)
  expect_gaps_marked(tab, twin)
  expect_dots_lit(tab, twin)
  expect_empty_den_shown(tab)
}

fn head_of(bear: Bear) -> Vec2 { bear.at + bear.facing * 1.45 }

// Opens the page on ice where she has to swim on the first night, and runs it for a minute.
fn open_before_swim() -> (BrowserTab, World) {
  tab = open_window(usual_window.0, usual_window.1, address: "/?ice=5")
  var twin = World(5)
  watch_until(tab, edit twin, now => now.time() > 60)
  (tab, twin)
}

// Under ice she's a deep teal, which is like neither snow, nor thin ice, nor her fur.
fn is_submerged(color: TestColor) -> Bool {
  color.r < 90 and color.g > color.r + 25 and color.b < color.g + 35
}

test "all along a swim, she shows through any ice that's over her, and as herself where there's none" {
  set_time_limit(40m)
  (tab, start) = open_before_swim()
  var twin = start, under_snow = 0, in_the_open = 0
  watch_until(tab, edit twin, now => now.family.mother().footing is none)
  while twin.family.mother().footing is none {
    bear = twin.family.mother()
    for at in [bear.at - bear.facing * 0.7, bear.at, head_of(bear)].filter(
      at => not is_marked(twin, at)
    ) {
      if floes_of(twin, 0, 99).any(floe => floe.outline.distance_to(at) < -0.1) {
        expect is_submerged(color_at(tab, at))
      } else if is_clear(twin, at, 0.6) {
        expect color_at(tab, at).r > 130
        in_the_open += 1
      }
    }

    if floes_of(twin, 31, 99).any(floe => floe.outline.distance_to(bear.at) < -0.8) {
      under_snow += 1
    }

    later = twin.time() + 0.25
    watch_until(tab, edit twin, now => now.time() > later)
  }

  expect under_snow > 0 and in_the_open > 0
}

test "a swimming bear's head shows above the water" {
  set_time_limit(40m)
  (tab, start) = open_before_swim()
  var twin = start
  watch_until(tab, edit twin, now => {
    now.family.mother().footing is none and is_clear(now, head_of(now.family.mother()), 0.5)
  })

  expect news(tab) == "She's in the water, and swimming back."

  // At night her fur is brighter than any snow.
  expect color_at(tab, head_of(twin.family.mother())).r > 160
}
