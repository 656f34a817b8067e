// A claim that takes two calls of `grow`. Nothing imports this.

import random { Rng }
import ../crosswise { Limits, Pin, PinError }

// From the same random numbers, no budget gives a lower score than a budget of 0.
pub fn regrowth_never_hurts(
  words: [List<Text>],
  limits: Limits,
  rng: Rng,
  pins: [Pin],
  budget: Size,
) -> Bool fails PinError {
  claim if succeeds { result }

  var one = rng, other = rng
  first = crosswise.grow(words, limits, edit one, pins, 0)
  crosswise.grow(words, limits, edit other, pins, budget).score >= first.score
}
