// Claims that take two calls of `grow`. Nothing imports this.

import random { Rng }
import ../crosswise { Limits, Pin, PinError, Shape }

// From the same random numbers, no budget gives a lower score than a budget of 0.
pub fn regrowth_never_hurts(
  words: [List<Text>],
  limits: Limits,
  rng: Rng,
  pins: [Pin],
  budget: Size,
  spares: [List<Text>],
  shape: Shape?,
) -> Bool fails PinError {
  claim if succeeds { result }

  var one = rng, other = rng
  first = crosswise.grow(words, limits, edit one, pins, 0, spares, shape)
  crosswise.grow(words, limits, edit other, pins, budget, spares, shape).score >= first.score
}

// From the same random numbers and budget, offering spares never gives a lower score than none.
pub fn spares_never_hurt(
  words: [List<Text>],
  limits: Limits,
  rng: Rng,
  pins: [Pin],
  budget: Size,
  spares: [List<Text>],
  shape: Shape?,
) -> Bool fails PinError {
  claim if succeeds { result }

  var one = rng, other = rng
  plain = crosswise.grow(words, limits, edit one, pins, budget, [], shape)
  crosswise.grow(words, limits, edit other, pins, budget, spares, shape).score >= plain.score
}

// From the same random numbers and budget, a shape changes neither the score, nor which words and
// spares are placed.
pub fn shape_keeps_the_words(
  words: [List<Text>],
  limits: Limits,
  rng: Rng,
  pins: [Pin],
  budget: Size,
  spares: [List<Text>],
  shape: Shape,
) -> ProofOnly<Bool> fails PinError {
  claim if succeeds { result }

  var one = rng, other = rng
  plain = crosswise.grow(words, limits, edit one, pins, budget, spares)
  shaped = crosswise.grow(words, limits, edit other, pins, budget, spares, shape)
  proof_only(shaped.score == plain.score and shaped.places_the_same(plain, words.size, spares.size))
}
