// Random numbers that a seed repeats.
import math { tau }
import random { Rng }
import shading { Vec2, direction, mix, sqrt }

pub type Dice { rng: Rng }

pub fn Dice.new(seed: Int) -> Dice { Dice { rng: random.new(seed) } }

pub fn Dice.between(edit self, low: F32, high: F32) -> F32 { mix(low, high, F32(@rng.float())) }

// A whole number from `low` to `high`, including both.
pub fn Dice.roll(edit self, low: Int, high: Int) -> Int { low + @rng.below(high - low + 1) }

pub fn Dice.chance(edit self, probability: F32) -> Bool { @between(0, 1) < probability }

pub fn Dice.angle(edit self) -> F32 { @between(0, tau) }

// A point anywhere in a disk around the origin.
pub fn Dice.within(edit self, radius: F32) -> Vec2 {
  heading = direction(@angle())
  heading * (sqrt(@between(0, 1)) * radius)
}
