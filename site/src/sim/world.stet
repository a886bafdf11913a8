// Everything that happens in the strait. None of it needs a GPU.
import shading { Vec2 }
import ./pack { Pack }
import ./weathering
import ./wind { Wind }

pub const step_seconds: F32 = 1.0 / 60.0

pub type World { pub readonly pack: Pack, pub readonly wind: Wind = Wind(), steps: Int = 0 }

pub fn World.new(seed: Int) -> World { World { pack: Pack.scattered(seed) } }

pub fn World.time(self) -> F32 { F32(@steps) * step_seconds }

// How thick a floe has to be to carry the bear, in centimeters.
pub fn World.need(self) -> Size { 30 }

// `pointer` is where the player is holding the wind, if they are.
pub fn World.step(edit self, pointer: Vec2?) {
  @steps += 1
  @wind.step(pointer, step_seconds)
  weathering.step(edit @pack, @time(), step_seconds)
  @pack.step(@wind, @need(), @time(), step_seconds)
}
