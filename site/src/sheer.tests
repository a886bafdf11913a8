// The news and the panel turn sheer on the page, so that they don't hide a bear.
import test_tabs { BrowserTab, css, wait }

import ./app { figure, open_window }

with test_tabs

fn is_sheer(tab: BrowserTab, part: Str) -> Bool { tab.count(css("{part}.sheer")) == 1 }

test "the news is sheer over a family that's stranded behind it" {
  set_time_limit(60m)
  tab = open_window(844, 390, address: "/?ice=8")
  wait(563200ms)
  expect figure(tab, "Time") == "9:23 of 10:00"
  expect tab.has_text(css(".news"), "The bridge has parted ahead of her. Mend it!")
  expect is_sheer(tab, ".news")
  tab.resize(1200, 800)
  wait(100ms)
  expect is_sheer(tab, ".news")
}

test "the news is sheer over bears who walk a glowing route behind it" {
  set_time_limit(60m)
  tab = open_window(844, 390, address: "/?ice=4")
  wait(452200ms)
  expect figure(tab, "Time") == "7:32 of 10:00" and tab.count(css(".news.bridged")) == 1
  expect is_sheer(tab, ".news")
}
