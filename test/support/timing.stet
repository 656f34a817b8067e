// Times one call of `grow`, for the scripts and the benchmark.

import crosswise { Crossword, Limits, Pin }
import random
import ./made_up

// A call with this many made-up words and spares. `last_words` and `last_spares` come after those.
pub data Call {
  words: Size,
  last_words: List<Text> = [],
  spares: Size = 0,
  last_spares: List<Text> = [],
  limits: Limits = Limits {},
  pins: List<Pin> = [],
  budget: Size = crosswise.default_budget,
  seed: Int = 0,
}

// Returns the crossword, and how long it took to grow.
pub fn Call.timed(self) -> (Crossword<u8>, Duration) {
  var rng = random.new(@seed)
  words = made_up.words(@words, edit rng) + @last_words.map(word => copy word.bytes)
  spares = made_up.words(@spares, edit rng) + @last_spares.map(spare => copy spare.bytes)
  start = Clock.monotonic()
  puzzle = crosswise.grow(words, @limits, edit rng, @pins, @budget, spares)
  (puzzle, Clock.monotonic() - start)
}

pub fn square(side: Size) -> Limits { Limits { rows: side, columns: side } }
