// Thirty ordinary words with 300 spares take under five seconds, at the default budget.

import crosswise { Limits }
import ./support/timing { Call, square }

fn main() -> u8 {
  for limits in [square(15), Limits {}] {
    // Nothing can cross the last word, so the search for a link is never over.
    (puzzle, taken) = Call { words: 29, last_words: ["1066"], spares: 300, limits, seed: 1 }.timed()
    Console.print("{puzzle.score.words} words in {puzzle.rows} by {puzzle.columns}: {taken}")
    if taken >= 5s { return 1 }
  }

  0
}
