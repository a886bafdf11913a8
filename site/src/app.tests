import shading { Vec2, vec2 }
import test_tabs { BrowserTab, TestColor, css, open_blank_tab, open_tab, wait }

with test_tabs

// The window shows 54 m by 36 m, at this many pixels to the meter.
const scale = 12

fn open_strait() -> BrowserTab {
  tab = open_blank_tab()
  tab.add_gpu()
  tab.resize(54 * scale, 36 * scale)
  tab.visit("/")
  wait(50ms)
  tab
}

// The color of a place on the map.
fn color_at(tab: BrowserTab, at: Vec2) -> TestColor {
  tab.color_at(css("canvas"), F64((at.x + 27) * scale), F64((at.y + 18) * scale))
}

fn is_snow(color: TestColor) -> Bool { min(color.r, color.g) > 195 and color.b >= color.r - 6 }

fn is_water(color: TestColor) -> Bool { color.r < 60 and color.b > color.r + 25 }

test "there's dark water between two snowy shores" {
  tab = open_strait()
  expect is_snow(color_at(tab, vec2(-19, 3))) and is_snow(color_at(tab, vec2(19, -5)))
  expect is_water(color_at(tab, vec2(0, 0)))
}

test "a browser with no GPU is told so" {
  expect open_tab("/").is_visible("This page needs a browser that has WebGPU.")
}
