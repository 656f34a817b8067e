// A list of up to 100 words keeps its crossword from one version of the package to the next, so a
// caller can keep just the seed. Don't change these numbers to suit a new search.

import crosswise { Limits, Pin }
import random
import /test/support/made_up
import ./helpers { across }
import ./model { spelled }

// Sums up the crosswords of five such lists, and the state that each leaves `rng` in.
fn digest(
  word_count: Size,
  side: Size,
  spare_count: Size = 0,
  last_words: [Str] = [],
  pins: [Pin] = [],
) -> u32 {
  var sum: u32 = 0
  for seed in 0..5 {
    var rng = random.new(seed)
    words = made_up.words(word_count - last_words.size, edit rng) + spelled(last_words)
    spares = made_up.words(spare_count, edit rng)
    puzzle = crosswise.grow(words, Limits { rows: side, columns: side }, edit rng, pins, 30, spares)
    for byte in "{puzzle.entries} {rng.next()}".bytes { sum = sum *% 31 +% u32(byte) }
  }

  sum
}

const pin = across(0, 3, 0)

expect digest(8, 1000) == 1707832760
expect digest(30, 15) == 63344582
expect digest(100, 1000) == 2156312356
expect digest(100, 12) == 2335090007
expect digest(100, 25) == 3453677263
expect digest(100, 25, pins: [pin]) == 2566972362
expect digest(8, 10, 4) == 1051079548
expect digest(30, 15, 300) == 2136248566
expect digest(100, 25, 60) == 3125979151
expect digest(100, 25, 60, pins: [pin]) == 933167090
expect digest(8, 1000, 4, ["1066"]) == 3864684528
expect digest(100, 1000, 4, ["1066"]) == 4109057301
