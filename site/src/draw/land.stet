// The two shores: a shelf of ice at the water's edge, and snowy hills with rocks behind it.
import shading { Rgb, Rgba, Vec2, noise, rgb, sign, sin, smoothstep, transparent, vec2 }
import ../sim/sea
import ./sky { Sky }
import ./snow
import ./water

const cliff_height: F32 = 0.5
const rock = rgb(0.085, 0.075, 0.08)
const lichen = rgb(0.42, 0.17, 0.05)
const blue_ice = rgb(0.42, 0.76, 0.9)

// The drawn coast is chipped, but stays within a paw of the one that the rules go by.
fn inland(at: Vec2) -> F32 { sea.inland(at) + snow.lumps(at * 0.9) * 0.36 - 0.08 }

fn hills(at: Vec2) -> F32 { snow.lumps(at * 0.2) * smoothstep(1, 9, sea.inland(at)) }

// The color is premultiplied, to lay over the sea.
pub fn color_at(at: Vec2, sky: Sky) -> Rgba {
  if sea.inland(at) < -3 { return transparent }
  depth = inland(at)
  if depth > sky.pixel { return ground_at(at, sky).opaque() }
  shallows = shallows_at(at, sky)
  if depth < -sky.pixel { return shallows }
  shallows.mix(ground_at(at, sky).opaque(), sky.cover(-depth))
}

// The shelf's foot shows through the water, which laps at it.
fn shallows_at(at: Vec2, sky: Sky) -> Rgba {
  offshore = -inland(at)
  foot = smoothstep(0.5 + noise(at * 0.5) * 1.6, 0, offshore)
  foam = smoothstep(0.14 + sin(sky.time * 1.3 + at.y * 1.1) * 0.07, 0, offshore)
  shadow = smoothstep(-0.15, 0.15, inland(at - sky.shadow(cliff_height)))
  sunken = (water.turquoise * sky.level_light()).opaque() * (foot * 0.6)
  sunken.mix(sky.level_light().opaque(), foam * 0.4).mix(sky.shadow_color().opaque(), shadow * 0.45)
}

fn ground_at(at: Vec2, sky: Sky) -> Rgb {
  (depth, height) = (inland(at), hills(at))
  rise = (vec2(hills(at + vec2(0.2, 0)), hills(at + vec2(0, 0.2))) - height) * 9
  cliff = smoothstep(0.3, 0.12, depth)
  slope = rise + snow.slope(at) + vec2(sign(at.x) * cliff * 0.6, 0)
  bare = max(cliff, smoothstep(0.35, 0.1, snow.lumps(at * vec2(0.9, 0.4)) * depth * 0.5) * 0.45)
  snowy = snow.color.mix(blue_ice, bare) * (sky.light(slope) + sky.aurora(at) * 0.15)

  outcrop = outcrop_at(at)
  shadow = smoothstep(-0.01, 0.02, outcrop_at(at - sky.shadow(0.22)))
  crag = sky.sun * ((outcrop_at(at + sky.sun * 0.08) - outcrop) * 22)
  stone = rock.mix(lichen, smoothstep(0.6, 0.8, snow.lumps(at * 2.5))) * sky.light(crag)
  snowy.mix(sky.shadow_color(), shadow * 0.45).mix(stone, smoothstep(0, 0.012, outcrop))
}

// Rock breaks through the snow where this is above 0, which is only well back from the water.
fn outcrop_at(at: Vec2) -> F32 {
  snow.lumps(at * 0.45 + 31) * 0.85
    + snow.lumps(at * 2) * 0.15
    - 1
    + smoothstep(21.5, 28, at.x.abs()) * 0.37
}
