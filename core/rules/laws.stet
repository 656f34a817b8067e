// Claims that take two calls of `grow`. Nothing imports this.

import random { Rng }
import ../../crosswise { Crossword, Entry, LeftOut, Limits, Pin, PinError, Shape }

// From the same random numbers, no budget gives a lower score than a budget of 0.
pub fn regrowth_never_hurts(
  words: [List<Text>],
  limits: Limits,
  rng: Rng,
  pins: [Pin],
  budget: Size,
  spares: [List<Text>],
  shape: Shape?,
) -> Bool fails PinError {
  claim if succeeds { result }

  var one = rng, other = rng
  first = crosswise.grow(words, limits, edit one, pins, 0, spares, shape)
  crosswise.grow(words, limits, edit other, pins, budget, spares, shape).score >= first.score
}

// From the same random numbers and budget, offering spares never gives a lower score than none.
pub fn spares_never_hurt(
  words: [List<Text>],
  limits: Limits,
  rng: Rng,
  pins: [Pin],
  budget: Size,
  spares: [List<Text>],
  shape: Shape?,
) -> Bool fails PinError {
  claim if succeeds { result }

  (plain, offered) = without_and_with_spares(words, limits, rng, pins, budget, spares, shape)
  offered.score >= plain.score
}

// If the same call with no spares places every word, the one with spares does too, and uses none.
pub fn no_spare_if_none_is_needed(
  words: [List<Text>],
  limits: Limits,
  rng: Rng,
  pins: [Pin],
  budget: Size,
  spares: [List<Text>],
  shape: Shape?,
) -> Bool fails PinError {
  claim if succeeds { result }

  (plain, offered) = without_and_with_spares(words, limits, rng, pins, budget, spares, shape)
  proof full_score_has_no_spare(plain, offered, words.size)
  not plain.left_out.is_empty()
    or (offered.left_out.is_empty() and offered.entries.all(entry => not entry.is_spare))
}

// From the same random numbers and budget, a shape changes neither the score, nor which words and
// spares are placed.
pub fn shape_keeps_the_words(
  words: [List<Text>],
  limits: Limits,
  rng: Rng,
  pins: [Pin],
  budget: Size,
  spares: [List<Text>],
  shape: Shape,
) -> ProofOnly<Bool> fails PinError {
  claim if succeeds { result }

  var one = rng, other = rng
  plain = crosswise.grow(words, limits, edit one, pins, budget, spares)
  shaped = crosswise.grow(words, limits, edit other, pins, budget, spares, shape)
  proof_only(shaped.score == plain.score and shaped.places_the_same(plain, words.size, spares.size))
}

// This only passes on what the laws need, since all of `grow`'s claims would swamp their proofs.
fn without_and_with_spares(
  words: [List<Text>],
  limits: Limits,
  rng: Rng,
  pins: [Pin],
  budget: Size,
  spares: [List<Text>],
  shape: Shape?,
) -> (Crossword<Text>, Crossword<Text>) fails PinError {
  claim if succeeds { result.1.score >= result.0.score }
  claim if succeeds {
    is_tallied(result.0, words.size) and is_tallied(result.1, words.size)
  }

  claim if succeeds {
    every entry in result.0.entries { not entry.is_spare }
  }

  proof crosswise.spares_lower_no_replay(words, limits, rng, pins, budget, spares)
  var one = rng, other = rng
  plain = crosswise.grow(words, limits, edit one, pins, budget, [], shape)
  (plain, crosswise.grow(words, limits, edit other, pins, budget, spares, shape))
}

// No crossword can have more words than one that leaves none out, so it can only score as well by
// having no more spares.
proof fn full_score_has_no_spare(plain: Crossword<Text>, offered: Crossword<Text>, count: Size) {
  require is_tallied(plain, count), is_tallied(offered, count), offered.score >= plain.score
  require every entry in plain.entries { not entry.is_spare }
  claim if plain.left_out.is_empty() {
    offered.left_out.is_empty() and offered.entries.all(entry => not entry.is_spare)
  }

  words_add_up(plain, count)
  words_add_up(offered, count)
  prove plain.score.words + plain.left_out.size == count
}

// Whether the crossword lists each of this many words once, and no other, and scores its entries.
spec fn is_tallied(puzzle: Crossword<Text>, count: Size) -> Bool {
  (every word in 0..count { puzzle.times_listed(word) == 1 })
    and (every entry in puzzle.entries { entry.is_spare or entry.word < count })
    and (every left in puzzle.left_out { left.word < count })
    and puzzle.score.words == puzzle.entries.count(entry => not entry.is_spare)
    and puzzle.score.spares() == puzzle.entries.count(entry => entry.is_spare)
}

// If each of this many words is listed once, the placed and the left-out ones add up to them all.
proof fn words_add_up(puzzle: Crossword<Text>, count: Int) {
  require count >= 0, every word in 0..count { puzzle.times_listed(word) == 1 }
  claim placed_below(puzzle.entries, count) + left_out_below(puzzle.left_out, count) == count

  if count > 0 {
    last = count - 1
    words_add_up(puzzle, last)
    prove placed_below(puzzle.entries, count)
      == placed_below(puzzle.entries, last)
        + puzzle.entries.count(entry => not entry.is_spare and entry.word == last)
  }
}

spec fn placed_below(entries: [Entry], count: Int) -> Int {
  entries.count(entry => not entry.is_spare and entry.word < count)
}

spec fn left_out_below(left_out: [LeftOut], count: Int) -> Int {
  left_out.count(left => left.word < count)
}
