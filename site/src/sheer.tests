// The news and the panel turn sheer on the page, so that they don't hide a gap or a bear.
import shading { vec2 }
import test_tabs { BrowserTab, css, wait }

import ./cover { Cover, Look, news_berth, panel_berth }
import ./draw/bears { places_on }
import ./draw/viewport { Viewport }
import ./rules/seeds { first_seed }
import ./sim/staged { add_square, bridge, loose_span, with_bear, world_with }
import ./sim/world { World }
import ./testing/pixels { box_around }
import ./testing/tabs { figure, open_window, store_best }
import ./testing/twins { wait_with }

with test_tabs

// Over a bear, the words have to fade as well as the background.
fn is_sheer(tab: BrowserTab, part: Str) -> Bool { tab.count(css("{part}.sheer.faint")) == 1 }

test "the news is solid on the first ice, and turns sheer on one that has a gap near it" {
  set_time_limit(8m)
  tab = open_window(900, 600)
  wait(200ms)
  expect tab.count(css(".news.sheer")) == 0

  // In this window, a gap that's this far south is within about 4 m of the news.
  var seed = first_seed
  while not World(seed).bridge.shortfall.marked.gaps
      .any(gap => min(gap.west.y, gap.east.y) > 10.5) {
    tab.press("n")
    seed += 1
    expect seed < 100
  }

  wait(200ms)
  expect tab.count(css(".news.sheer")) == 1
}

test "the panel turns sheer just in a window where it lies over a gap" {
  set_time_limit(8m)
  tab = open_window(600, 400, address: "/?ice=28")
  wait(200ms)
  tab.press("p")
  gap = World(28).bridge.shortfall.marked.gaps[0]
  for (width, height, covers) in [
    (1920, 800, false), (800, 600, true), (390, 844, false), (320, 480, true),
  ] {
    tab.resize(width, height)
    wait(200ms)
    ring = box_around(gap.west, 0.9, (width, height))
    expect tab.bounding_box(css(".panel")).overlaps(ring) == covers
    expect tab.count(css(".panel.sheer")) == (if covers { 1 } else { 0 })
  }
}

test "the news is sheer over a family that's stranded behind it" {
  set_time_limit(60m)
  tab = open_window(844, 390, address: "/?ice=8")
  wait(563200ms)
  expect figure(tab, "Time") == "9:23 of 10:00"
  expect tab.has_text(css(".news"), "The bridge has parted ahead of her. Mend it!")
  expect is_sheer(tab, ".news")
  tab.resize(1200, 800)
  wait(100ms)
  expect is_sheer(tab, ".news")
}

test "the news is sheer over bears who walk a glowing route behind it" {
  set_time_limit(60m)
  tab = open_window(844, 390, address: "/?ice=4")
  wait(452200ms)
  expect figure(tab, "Time") == "7:32 of 10:00" and tab.count(css(".news.bridged")) == 1
  expect is_sheer(tab, ".news")
}

// The smaller a window is, the more of the strait they cover.
const windows = [
  (1200, 800), (844, 390), (600, 400), (480, 320), (300, 200), (900, 160), (400, 400), (390, 844),
  (320, 480), (240, 260), (150, 160),
]

// Tries a paused game in each window. For each part that had to be sheer or had to be solid, this
// returns its name, whether the window was tall, and whether it was sheer.
fn expect_no_bear_hidden(tab: BrowserTab, twin: World) -> List<(Text, Bool, Bool)> {
  at_sea = twin.family.bears.filter(bear => bear.footing is not :shore(_))
  places = at_sea.flat_map(places_on)
  var judged = List<(Text, Bool, Bool)>()
  for (width, height) in windows {
    tab.resize(width, height)
    wait(100ms)
    for part in [".news", ".panel"] {
      box = tab.bounding_box(css(part))
      is_over = places.any(at => box.overlaps(box_around(at, 0.01, (width, height))))
      is_near = at_sea.any(bear => box.overlaps(box_around(bear.at, 3, (width, height))))
      if is_over or (not is_near and twin.bridge.shortfall.marked.gaps.is_empty()) {
        expect (part, width, height, is_sheer(tab, part)) == (part, width, height, is_over)
        expect tab.count(css("{part}.sheer")) == tab.count(css("{part}.faint"))
        judged.push((part, width < height, is_over))
      }
    }
  }

  judged
}

test "all through a swim and a crossing, in any window, whatever lies over a bear is sheer" {
  set_time_limit(40m)
  var judged = List<(Text, Bool, Bool)>()

  // On the first ice she sets out at 1:05. On the second she swims back at 1:55, and tries again.
  for (seed, waits) in [(24, [67, 2, 2, 2, 2]), (5, [115, 2, 18, 4, 4])] {
    tab = open_window(300, 200, address: "/?ice={seed}")
    var twin = World(seed)
    for seconds in waits {
      wait_with(edit twin, 1s * seconds)
      tab.press("p")
      judged.append(expect_no_bear_hidden(tab, twin))
      tab.press("p")
    }

    tab.close()
  }

  // Each part has been both sheer and solid, in both wide windows and tall ones.
  expect Set.of(judged).size == 8
}

// How the news and the panel would look over a staged world, where they lie in this window.
fn looks_over(tab: BrowserTab, world: World) -> List<Look> {
  canvas = tab.bounding_box(css("canvas"))
  window = vec2(F32(canvas.width), F32(canvas.height))
  viewport = Viewport(window.x / window.y)
  [(".news", news_berth), (".panel", panel_berth)].map(((part, berth)) => {
    box = tab.bounding_box(css(part))
    northwest = viewport.place(vec2(F32(box.x), F32(box.y)) / window)
    southeast = viewport.place(vec2(F32(box.x + box.width), F32(box.y + box.height)) / window)
    Cover { northwest, southeast }.look(world, berth)
  })
}

test "the panel is sheer over a bear on a floe, and neither is for bears and gaps near the middle" {
  set_time_limit(8m)
  tab = open_window(600, 400)
  wait(200ms)
  var pack = bridge()
  floe = add_square(edit pack, vec2(-12, -10), 4, 40)
  standing = world_with(pack, family: with_bear(0, vec2(-12, -10), :floe(floe)))
  expect looks_over(tab, standing) == [:solid, :faint]

  // They're at their tallest with a best, once the squall has the wind.
  store_best(tab, 3, 36_000, 1)
  tab.resize(1200, 800)
  wait(16s)
  for x in -17..=17 by 2 {
    for y in [-2, 2] {
      world = world_with(loose_span(), family: with_bear(0, vec2(F32(x), F32(y)), none))
      expect looks_over(tab, world) == [:solid, :solid]
    }
  }
}
