// Where the parts of the page lie, in windows of many shapes.
import shading { vec2 }
import test_tabs { css, wait }

import ./rules/seeds { first_seed }
import ./sim/den
import ./sim/family { Family }
import ./testing/pixels { box_around, color_at, pixels_per_meter }
import ./testing/sights { is_fur }
import ./testing/tabs { open_window, play_for, store_best }

with test_tabs

test "a tall window has the bear at the top, and nothing runs off its side" {
  set_time_limit(8m)
  tab = open_window(432, 648)
  play_for(tab, 200ms)
  expect is_fur(color_at(tab, vec2(-18.5, 1.5), window: (432, 648)))
  expect not tab.overflows_horizontally(css(".news"))
}

test "on a small phone, the figures don't hide the bear" {
  set_time_limit(8m)
  tab = open_window(324, 486)
  wait(300ms)
  bear = box_around(vec2(-18.5, 1.5), 0.12, (324, 486))
  expect not tab.bounding_box(css(".panel")).overlaps(bear)
}

test "nothing lies over the den or a bear's place on either shore, from a phone to a desktop" {
  set_time_limit(8m)
  tab = open_window(600, 400)
  store_best(tab, first_seed, 36_000, 1)
  wait(16s)  // The panel and the news are tallest with a best, once the squall has the wind.
  tab.press("p")
  for (short, long) in [(320, 480), (360, 560), (375, 553), (412, 780), (600, 900), (768, 1024)] {
    for (width, height) in [(short, long), (long, short)] {
      tab.resize(width, height)
      six_pixels = 6 / pixels_per_meter(window: (width, height))
      for bear in Family().bears {
        back = box_around(bear.at, six_pixels, (width, height))
        for part in [".panel", ".news", ".buttons"] {
          expect not tab.bounding_box(css(part)).overlaps(back)
          expect not tab.overflows_horizontally(css(part))
        }
      }

      hollow = box_around(den.middle, den.radius, (width, height))
      expect not tab.bounding_boxes(css(".glass")).any(part => part.overlaps(hollow))
    }
  }
}

test "on a phone, buttons that are wide enough for a finger keep clear of the panel and the den" {
  set_time_limit(8m)
  tab = open_window(320, 480, is_touch_screen: true)
  wait(200ms)
  for (width, height) in [(320, 480), (320, 600), (360, 740), (375, 667), (390, 844)] {
    tab.resize(width, height)
    buttons = tab.bounding_box(css(".buttons"))
    expect not buttons.overlaps(tab.bounding_box(css(".panel")))
    expect not buttons.overlaps(box_around(den.middle, den.radius, (width, height)))
  }
}
