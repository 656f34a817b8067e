// Thirty ordinary words with 300 spares take under five seconds, at the default budget.

import crosswise { Limits }
import random { Rng }

const letter_bag = "EEEEEEEEEEEEAAAAAAAAAIIIIIIIIIOOOOOOOONNNNNNRRRRRRTTTTTTLLLLSSSSUUUUDDDDGGGBBCCMMPPFFHHVVWWYYKJXQZ"

fn made_up_words(count: Size, edit rng: Rng) -> List<List<u8>> {
  List.filled_by(
    count,
    _ => List.filled_by(rng.between(3, 10), _ => letter_bag[rng.below(letter_bag.size)]),
  )
}

fn main() -> u8 {
  for limits in [Limits { rows: 15, columns: 15 }, Limits {}] {
    var rng = random.new(1)

    // Nothing can cross the last word, so the search for a link is never over.
    words = made_up_words(29, edit rng) + [copy "1066".bytes]
    spares = made_up_words(300, edit rng)
    start = Clock.monotonic()
    puzzle = crosswise.grow(words, limits, edit rng, spares: spares)
    taken = Clock.monotonic() - start
    Console.print("{puzzle.score.words} words in {puzzle.rows} by {puzzle.columns}: {taken}")
    if taken >= 5s { return 1 }
  }

  0
}
