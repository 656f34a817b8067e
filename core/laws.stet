// Claims that take two calls of `grow`. Nothing imports this.

import random { Rng }
import ../crosswise { Limits, Pin, PinError }

// From the same random numbers, no budget gives a lower score than a budget of 0.
pub fn regrowth_never_hurts(
  words: [List<Text>],
  limits: Limits,
  rng: Rng,
  pins: [Pin],
  budget: Size,
  spares: [List<Text>],
) -> Bool fails PinError {
  claim if succeeds { result }

  var one = rng, other = rng
  first = crosswise.grow(words, limits, edit one, pins, 0, spares)
  crosswise.grow(words, limits, edit other, pins, budget, spares).score >= first.score
}

// From the same random numbers and budget, offering spares never gives a lower score than none.
pub fn spares_never_hurt(
  words: [List<Text>],
  limits: Limits,
  rng: Rng,
  pins: [Pin],
  budget: Size,
  spares: [List<Text>],
) -> Bool fails PinError {
  claim if succeeds { result }

  var one = rng, other = rng
  plain = crosswise.grow(words, limits, edit one, pins, budget)
  crosswise.grow(words, limits, edit other, pins, budget, spares).score >= plain.score
}
