// Everything that happens in the strait. None of it needs a GPU.
import ./pack { Pack }

pub const step_seconds: F32 = 1.0 / 60.0

pub type World { pub readonly pack: Pack, steps: Int = 0 }

pub fn World.new(seed: Int) -> World { World { pack: Pack.scattered(seed) } }

pub fn World.time(self) -> F32 { F32(@steps) * step_seconds }

// How thick a floe has to be to carry the bear, in centimeters.
pub fn World.need(self) -> Size { 30 }

pub fn World.step(edit self) {
  @steps += 1
  @pack.step(@time(), step_seconds)
}
