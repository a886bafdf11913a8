// Opening the page in a test, and reading what it says.
import test_tabs { BrowserTab, css, open_blank_tab, wait }

// A test's tab has few frames, so that a long game is quick.
pub const frame = 100ms

// Nothing is drawn in this tab until a test asks.
pub fn open_window(
  width: Int,
  height: Int,
  address: Str = "/",
  is_touch_screen: Bool = false,
) -> BrowserTab {
  tab = open_blank_tab()
  tab.add_gpu()
  if is_touch_screen { tab.add_touch_screen() }
  tab.resize(width, height)
  tab.set_frame_rate(1000 / frame.ms())
  tab.visit(address)
  tab.set_gpu_drawing(false)
  tab
}

// Drawing is slow in a test, so only the last frame is drawn.
pub fn play_for(tab: BrowserTab, time: Duration) {
  tab.set_gpu_drawing(false)
  wait(time - frame)
  tab.set_gpu_drawing(true)
  wait(frame)
}

pub fn figures(tab: BrowserTab) -> List<Text> { tab.texts(css(".panel dd")) }

// The panel's figure that has this label, if it shows one.
pub fn figure(tab: BrowserTab, label: Str) -> Text? {
  figures(tab)[try tab.texts(css(".panel dt")).find(label)]
}

pub fn news(tab: BrowserTab) -> Text { tab.texts(css(".news span")).join("") }

// Stores what a player would have, whose only best is on this ice.
pub fn store_best(tab: BrowserTab, seed: Int, steps: Int, stars: Int, is_heard: Bool = true) {
  best = "\{\"steps\":{steps},\"stars\":{stars}\}"
  tab.store(:local, "bests", "\{\"by_seed\":[[{seed},{best}]]\}", is_heard: is_heard)
}

pub fn stars_in(tab: BrowserTab, part: Str) -> Int { tab.count(css("{part} .stars .lit")) }
