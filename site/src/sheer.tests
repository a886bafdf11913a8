// The news and the panel turn sheer on the page, so that they don't hide a bear.
import test_tabs { BrowserTab, css, wait }

import ./app { box_around, figure, open_window }
import ./draw/bears { places_on }
import ./sim/world { World }

with test_tabs

fn is_sheer(tab: BrowserTab, part: Str) -> Bool { tab.count(css("{part}.sheer")) == 1 }

test "the news is sheer over a family that's stranded behind it" {
  set_time_limit(60m)
  tab = open_window(844, 390, address: "/?ice=8")
  wait(563200ms)
  expect figure(tab, "Time") == "9:23 of 10:00"
  expect tab.has_text(css(".news"), "The bridge has parted ahead of her. Mend it!")
  expect is_sheer(tab, ".news")
  tab.resize(1200, 800)
  wait(100ms)
  expect is_sheer(tab, ".news")
}

test "the news is sheer over bears who walk a glowing route behind it" {
  set_time_limit(60m)
  tab = open_window(844, 390, address: "/?ice=4")
  wait(452200ms)
  expect figure(tab, "Time") == "7:32 of 10:00" and tab.count(css(".news.bridged")) == 1
  expect is_sheer(tab, ".news")
}

// The smaller a window is, the more of the strait they cover.
const windows = [
  (1200, 800), (844, 390), (600, 400), (480, 320), (300, 200), (900, 160), (400, 400), (390, 844),
  (320, 480), (240, 260), (150, 160),
]

// Tries a paused game in each window. For each part that had to be sheer or had to be solid, this
// returns its name, whether the window was tall, and whether it was sheer.
fn expect_no_bear_hidden(tab: BrowserTab, twin: World) -> List<(Text, Bool, Bool)> {
  at_sea = twin.family.bears.filter(bear => bear.footing is not :shore(_))
  places = at_sea.flat_map(places_on)
  var judged = List<(Text, Bool, Bool)>()
  for (width, height) in windows {
    tab.resize(width, height)
    wait(100ms)
    for part in [".news", ".ledger"] {
      box = tab.bounding_box(css(part))
      is_over = places.any(at => box.overlaps(box_around(at, 0.01, width, height)))
      is_near = at_sea.any(bear => box.overlaps(box_around(bear.at, 3, width, height)))
      if is_over or (not is_near and twin.shortfall.marked.gaps.is_empty()) {
        expect (part, width, height, is_sheer(tab, part)) == (part, width, height, is_over)
        judged.push((part, width < height, is_over))
      }
    }
  }

  judged
}

test "all through a swim and a crossing, in any window, whatever lies over a bear is sheer" {
  set_time_limit(40m)
  var judged = List<(Text, Bool, Bool)>()

  // On the first ice she sets out at 1:05. On the second she swims back at 1:55, and tries again.
  for (seed, waits) in [(24, [67, 2, 2, 2, 2]), (5, [115, 2, 18, 4, 4])] {
    tab = open_window(300, 200, address: "/?ice={seed}")
    var twin = World(seed)
    for seconds in waits {
      wait(1s * seconds)
      for _ in 0..seconds * 60 { twin.step(none) }
      tab.press("p")
      judged.append(expect_no_bear_hidden(tab, twin))
      tab.press("p")
    }

    tab.close()
  }

  // Each part has been both sheer and solid, in both wide windows and tall ones.
  expect Set.of(judged).size == 8
}
