// Everything that happens in the strait. None of it needs a GPU.

pub const step_seconds: F32 = 1.0 / 60.0

pub type World { steps: Int = 0 }

pub fn World.new() -> World { World {} }

pub fn World.time(self) -> F32 { F32(@steps) * step_seconds }

pub fn World.step(edit self) { @steps += 1 }
