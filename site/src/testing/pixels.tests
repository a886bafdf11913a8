// Where a place on the map is in the window, and what color it's drawn.
import shading { Vec2, vec2 }
import test_tabs { BoundingBox, BrowserTab, TestColor, css }

// A width and a height, in pixels.
pub type WindowSize = (Int, Int)

// Most tests of the picture use this. It shows 54 m by 36 m, at 12 pixels to the meter.
pub const usual_window: WindowSize = (648, 432)

// Any window shows at least 54 m across the strait, and 36 m along it.
pub fn pixels_per_meter(window: WindowSize = usual_window) -> F32 {
  (width, height) = window
  min(F32(max(width, height)) / 54, F32(min(width, height)) / 36)
}

// West is on the left of a wide window, and at the top of a tall one. This leaves Viewport alone,
// so that the tests don't share its mistakes.
pub fn pixel_of(at: Vec2, window: WindowSize = usual_window) -> Vec2 {
  (width, height) = window
  turned = if width < height { vec2(at.y, at.x) } else { at }
  vec2(F32(width), F32(height)) / 2 + turned * pixels_per_meter(window: window)
}

pub fn color_at(tab: BrowserTab, at: Vec2, window: WindowSize = usual_window) -> TestColor {
  pixel = pixel_of(at, window: window)
  tab.color_at(css("canvas"), F64(pixel.x), F64(pixel.y))
}

// The part of the window that's within some meters of a place.
pub fn box_around(at: Vec2, meters: F32, window: WindowSize) -> BoundingBox {
  corner = pixel_of(at - meters, window: window)
  side = F64(meters * 2 * pixels_per_meter(window: window))
  BoundingBox { x: F64(corner.x), y: F64(corner.y), width: side, height: side }
}
