// Draws the world, from the sea upward.
import browser
import graphics { Frame, RenderPass }
import shading { Rgb, Vec2, black, exp, transparent }
import ../sim/world { World }
import ./floes
import ./land
import ./sky { Sky }
import ./viewport { Viewport }
import ./water

pub fn draw(world: World, viewport: Viewport, canvas: HTMLCanvasElement) {
  var frame = Frame.new(canvas)
  (width, height) = if viewport.is_turned {
    (frame.height, frame.width)
  } else {
    (frame.width, frame.height)
  }

  sky = Sky(world.time(), viewport.camera.size.y / F32(height))
  picture = frame.render_to_texture(width, height, transparent, (edit pass) => {
    pass.camera = viewport.camera
    draw_map(edit pass, world, sky)
  })

  frame.render_to_screen(black, (edit pass) => pass.fill(pixel => {
    develop(pixel.sample(picture, viewport.turn(pixel.uv)).rgb(), pixel.uv)
  }))
}

fn draw_map(edit pass: RenderPass, world: World, sky: Sky) {
  pass.fill(pixel => {
    at = pixel.position_2d()
    land.color_at(at, water.color_at(at, sky), sky)
  })

  floes.draw(edit pass, world.pack, world.need(), sky)
}

// Darkens the corners, and lets bright colors fade gently to white.
fn develop(light: Rgb, uv: Vec2) -> Rgb {
  exposure = 1.25 - (uv - 0.5).length_squared() * 0.55
  (light * exposure).map(amount => shading.tanh(min(amount, 8)))
}
