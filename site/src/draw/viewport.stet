// The part of the strait that the window shows.
import shading { Camera2d, Vec2, vec2 }

const least_size = vec2(54, 36)

// A window that's taller than it's wide is turned, so that the shores are at its top and bottom.
pub data Viewport { camera: Camera2d, is_turned: Bool }

// `aspect` is the window's width over its height.
pub fn Viewport.new(aspect: F32) -> Viewport {
  stretch = max(aspect, 1 / aspect)
  size = vec2(stretch, 1) * max(least_size.y, least_size.x / stretch)
  Viewport { camera: Camera2d { top_left: size / -2, size }, is_turned: aspect < 1 }
}

// Converts between the window's axes and the map's, in either direction.
pub fn Viewport.turn(self, at: Vec2) -> Vec2 {
  if @is_turned { vec2(at.y, at.x) } else { at }
}

// The place on the map for a point in the window, which runs from (0, 0) to (1, 1).
pub fn Viewport.place(self, uv: Vec2) -> Vec2 { @camera.top_left + @turn(uv) * @camera.size }
