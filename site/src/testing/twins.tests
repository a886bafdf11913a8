// The world repeats exactly from its seed. So a test can keep a twin of the page's world, which
// says what the page should show, and where. These let time pass for both alike.
import shading { Vec2 }
import test_tabs { BrowserTab, css, wait }

import ../report { Report }
import ../rules/journey { steps_per_second }
import ../sim/world { World }
import ./tabs { frame, play_for }

// The page takes a step for each sixtieth of a second of play, from the moment that it opens.
pub fn keep_up(edit twin: World, time: Duration, wind: Vec2? = none) {
  for _ in 0..time.ms() * steps_per_second / 1000 { twin.step(wind) }
}

pub fn wait_with(edit twin: World, time: Duration, wind: Vec2? = none) {
  wait(time)
  keep_up(edit twin, time, wind: wind)
}

// The same, but the last frame is drawn.
pub fn play_with(tab: BrowserTab, edit twin: World, time: Duration, wind: Vec2? = none) {
  play_for(tab, time)
  keep_up(edit twin, time, wind: wind)
}

// Runs both until something is true of the twin, and draws that frame.
pub fn watch_until(tab: BrowserTab, edit twin: World, is_time: fn(World) -> Bool) {
  var frames = 0
  while not is_time(twin) {
    keep_up(edit twin, frame)
    frames += 1
    expect frames < 1000
  }

  play_for(tab, frame * frames)
}

// Runs both for 6 seconds, with the twin's wind held here. Their ice has to end up alike.
pub fn expect_wind_at(tab: BrowserTab, edit twin: World, at: Vec2?) {
  wait_with(edit twin, 6s, wind: at)
  ice = Report(twin).ice
  for (kind, volume) in [("thick", ice.thick), ("thin", ice.thin), ("slush", ice.slush)] {
    expect tab.attribute(css(".shares .{kind}"), "style") == "flex-grow: {volume};"
  }

  // A phone has only that bar, and leaves out the figures.
  if tab.bounding_box(css("canvas")).width <= 700 { return }
  expect tab.texts(css(".volumes dd")) == ["{ice.thick} m³", "{ice.thin} m³", "{ice.slush} m³"]
}
