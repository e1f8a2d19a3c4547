// Random numbers that a seed repeats, so that a storm can be tested.
import random

pub type Dice { rng: random.Rng }

pub fn Dice.new(seed: Int) -> Dice { Dice { rng: random.new(seed) } }

pub fn Dice.between(edit self, low: F32, high: F32) -> F32 {
  low + (high - low) * F32(@rng.float())
}

pub fn Dice.chance(edit self, probability: F32) -> Bool { @between(0, 1) < probability }

pub fn Dice.below(edit self, count: Int) -> Int { @rng.below(count) }
