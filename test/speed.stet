// Thirty ordinary words with 300 spares take under five seconds, at the default budget.

import crosswise { Limits }
import random
import ./made_up

fn main() -> u8 {
  for limits in [Limits { rows: 15, columns: 15 }, Limits {}] {
    var rng = random.new(1)

    // Nothing can cross the last word, so the search for a link is never over.
    words = made_up.words(29, edit rng) + [copy "1066".bytes]
    spares = made_up.words(300, edit rng)
    start = Clock.monotonic()
    puzzle = crosswise.grow(words, limits, edit rng, spares: spares)
    taken = Clock.monotonic() - start
    Console.print("{puzzle.score.words} words in {puzzle.rows} by {puzzle.columns}: {taken}")
    if taken >= 5s { return 1 }
  }

  0
}
