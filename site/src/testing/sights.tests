// What several tests look for in the picture.
import shading { Vec2, vec2 }
import test_tabs { BrowserTab, TestColor, css }

import ../draw/marks { is_marked }
import ../sim/den
import ../sim/floe { Floe }
import ../sim/sea
import ../sim/world { World }
import ./pixels { WindowSize, box_around, color_at, usual_window }
import ./tabs { open_window, play_for }
import ./twins { play_with }

// Opens the twin's ice, and draws its second frame.
pub fn open_strait(edit twin: World) -> BrowserTab {
  tab = open_window(usual_window.0, usual_window.1, address: "/?ice={twin.journey.seed}")
  play_with(tab, edit twin, 200ms)
  tab
}

pub fn is_in_view(at: Vec2) -> Bool { at.x.abs() < 26 and at.y.abs() < 17 }

// The floes in view whose thickness is in this range.
pub fn floes_of(world: World, thinnest: F32, thickest: F32) -> List<Floe> {
  world.pack.floes.values()
    .filter(floe => is_in_view(floe.at) and thinnest <= floe.thickness <= thickest)
}

// Places in view that are well clear of the shores and of every floe.
pub fn clear_water(world: World) -> List<Vec2> {
  grid = List.filled_by(30 * 30, k => vec2(F32(k % 30), F32(k / 30)) - 15)
  grid.filter(at => sea.inland(at) < -3 and is_clear(world, at, 0.9))
}

pub fn is_clear(world: World, at: Vec2, room: F32) -> Bool {
  is_in_view(at)
    and not is_marked(world, at)
    and world.pack.floes.all((_, floe) => floe.outline.distance_to(at) > room)
}

pub fn is_pink(color: TestColor) -> Bool { color.r > 200 and color.g < 130 }

// Each gap has a ring on either brink. Where two rings cross, a border may hide a little of one.
pub fn expect_gaps_marked(tab: BrowserTab, world: World) {
  expect not world.bridge.shortfall.marked.gaps.is_empty()
  for gap in world.bridge.shortfall.marked.gaps {
    across = (gap.east - gap.west).normalize() else vec2(1, 0)
    for (brink, outward) in [(gap.west, across * -0.6), (gap.east, across * 0.6)] {
      ring = [outward, outward.perpendicular(), outward.perpendicular() * -1]
      expect ring.count(step => is_pink(color_at(tab, brink + step))) >= 2
    }
  }
}

pub fn is_fur(color: TestColor) -> Bool {
  color.r > 200 and color.g > 185 and 15 < color.r - color.b < 70
}

pub const den_windows = [(1200, 800), (800, 800), (390, 844)]

// Resizes the window and draws a frame, and checks that all of the den is in it and uncovered.
pub fn expect_den_in_view(tab: BrowserTab, window: WindowSize) {
  (width, height) = window
  tab.resize(width, height)
  play_for(tab, 200ms)
  box = box_around(den.middle, den.radius, window)
  expect 0 < box.x < F64(width) - box.width and 0 < box.y < F64(height) - box.height
  expect not tab.bounding_boxes(css(".glass")).any(part => part.overlaps(box))
}

// The den's floor is brown, where the snow beside it is white or blue.
pub fn expect_empty_den_shown(tab: BrowserTab) {
  for window in den_windows {
    expect_den_in_view(tab, window)
    floor = color_at(tab, den.middle, window: window)
    snow = color_at(tab, den.middle + vec2(0, 6), window: window)
    expect floor.r > floor.b + 15 and snow.b > floor.b + 60
  }
}
