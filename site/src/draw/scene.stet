// Draws the world, from the sea upward.
import browser
import graphics { Frame, RenderPass }
import shading { Rgb, Vec2, black, tanh, transparent }
import ../sim/swell
import ../sim/world { World }
import ./air { Air }
import ./bears
import ./den
import ./floes
import ./seams
import ./land
import ./limits
import ./marks
import ./narwhals
import ./prints
import ./ridges
import ./rime
import ./roller
import ./sky { Sky }
import ./slush { Slush }
import ./terns
import ./trail
import ./viewport { Viewport }
import ./water

// The things that are only for show, and that live on the GPU.
pub type Scene { air: Air, slush: Slush }

pub fn Scene.new() -> Scene { Scene { air: Air(), slush: Slush() } }

pub fn Scene.step(edit self, world: World, seconds: F32) {
  @air.step(world.wind, seconds)
  @slush.step(@air, world.time(), seconds)
}

pub fn Scene.draw(self, world: World, viewport: Viewport, canvas: HTMLCanvasElement) {
  var frame = Frame.new(canvas)
  (width, height) = if viewport.is_turned {
    (frame.height, frame.width)
  } else {
    (frame.width, frame.height)
  }

  sky = Sky(world.time(), viewport.camera.size.y / F32(height))
  picture = frame.render_to_texture(width, height, transparent, (edit pass) => {
    pass.camera = viewport.camera
    @draw_map(edit pass, world, sky)
  })

  crest = swell.crest(world.family.rested else 0)
  frame.render_to_screen(black, (edit pass) => pass.fill(pixel => {
    light = roller.color_at(
      viewport.place(pixel.uv),
      crest,
      sky,
      at => picture.sample(at / viewport.camera.size + 0.5).rgb(),
    )
    develop(light, pixel.uv)
  }))
}

fn Scene.draw_map(self, edit pass: RenderPass, world: World, sky: Sky) {
  // The snow goes by what the bear needs now, and the glow by the world that's drawn.
  claim before floes.draw(pack: drawn, need: needed) {
    identical(drawn, world.pack) and needed == world.family.need
  }

  claim before trail.draw(world: drawn) { identical(drawn, world) }

  claim marks.draw.calls.size == 1
  claim before marks.draw(gaps: marked) {
    identical(marked, world.bridge.shortfall.marked.gaps[..])
  }

  pass.fill(pixel => water.color_at(pixel.position_2d(), @air.wind_at(pixel.position_2d()), sky))
  narwhals.draw(edit pass, sky)
  @slush.draw(edit pass, world.pack.ice, sky)
  pass.fill_with_alpha(:premultiplied, pixel => land.color_at(pixel.position_2d(), sky))
  den.draw(edit pass, sky)

  // A swimmer dives under any ice that's in her way, and then shows through it.
  swimmers = world.family.bears.filter(bear => bear.footing is none)
  bears.draw(edit pass, swimmers, sky)
  floes.draw(edit pass, world.pack, world.need(), sky)
  seams.draw(edit pass, world.pack, sky)
  prints.draw(edit pass, world.family.prints, sky)
  ridges.draw(edit pass, world.pack, world.need(), sky)
  rime.draw(edit pass, world, sky)
  limits.draw(edit pass, sky)
  trail.draw(edit pass, world, sky)
  @air.draw(edit pass, sky)

  // Blown snow is thick enough to hide things, so what the player has to find lies over it.
  bears.draw_through_ice(edit pass, swimmers, world.pack.floes, sky)
  bears.draw(edit pass, world.family.bears.filter(bear => bear.footing is not none), sky)
  terns.draw(edit pass, sky)
  marks.draw(edit pass, world.bridge.shortfall.marked.gaps, sky)
}

// Darkens the corners, and lets bright colors fade gently to white.
fn develop(light: Rgb, uv: Vec2) -> Rgb {
  exposure = 1.25 - (uv - 0.5).length_squared() * 0.55
  (light * exposure).map(amount => tanh(min(amount, 8)))
}
