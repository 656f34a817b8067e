// Spare words, which are only there to link the caller's own words in.

import crosswise { Crossword, Entry, LeftOut, Limits, Pin, PinError }
import random
import ./model { check_rules, spelled }

type Budget = Int where 0 <= it <= 20

const cat = Pin { word: 0, row: 0, column: 0, direction: :across }

fn grown(
  texts: [Str],
  spare_texts: [Str],
  seed: Int,
  budget: Size = crosswise.default_budget,
  pins: [Pin] = [],
  limits: Limits = Limits {},
) -> Crossword<u8> {
  (words, spares) = (spelled(texts), spelled(spare_texts))
  var rng = random.new(seed)
  puzzle = crosswise.grow(words, limits, edit rng, pins, budget, spares)
  check_rules(puzzle, words, limits, pins, spares)
  puzzle
}

fn score_of(puzzle: Crossword<u8>) -> (Int, Int, Int) {
  (puzzle.score.words, puzzle.score.spares(), puzzle.score.points)
}

test "TOAD links DOG to CAT" (seed: Int, budget: Budget) {
  puzzle = grown(["CAT", "DOG"], ["TOAD"], seed, budget, [cat])
  expect puzzle.rows == 4
    and puzzle.columns == 5
    and puzzle.entries == [
      Entry { number: 1, word: 0, row: 0, column: 0, direction: :across },
      Entry { number: 2, word: 0, row: 0, column: 2, direction: :down, is_spare: true },
      Entry { number: 3, word: 1, row: 3, column: 2, direction: :across },
    ]
  expect puzzle.left_out.is_empty() and puzzle.unused_spares.is_empty()
  expect puzzle.crossings == 2 and score_of(puzzle) == (2, 1, -5)

  among_others = grown(["CAT", "DOG"], ["X", "TOAD", "TOAD"], seed, budget, [cat])
  expect among_others.grid() == puzzle.grid() and among_others.unused_spares == [0, 2]
  expect among_others.entries[1] == Entry { ..puzzle.entries[1], word: 1 }
}

test "a spare that has a place is unused if it lets no word in" (seed: Int, budget: Budget) {
  puzzle = grown(["CAT", "DOG"], ["TOAD"], seed, budget, [cat], Limits { rows: 4, columns: 4 })
  expect puzzle.rows == 1 and puzzle.columns == 3 and puzzle.unused_spares == [0]
  expect puzzle.left_out == [LeftOut { word: 1, reason: :no_crossing }]
}

test "a spare doesn't join two pins, and can't be pinned" (seed: Int, budget: Budget) {
  dog = Pin { word: 1, row: 3, column: 2, direction: :across }
  puzzle = grown(["CAT", "DOG"], ["TOAD"], seed, budget, [cat, dog])
  expect puzzle.unused_spares == [0] and score_of(puzzle) == (2, 0, -9)
  expect grown(["CAT", "DOG"], ["TOAD"], seed, budget, [Pin { ..cat, word: 2 }]) fails PinError {
    word: 2,
    problem: :no_such_word,
  }
}

test "words that cross each other need no spares" (seed: Int, budget: Budget) {
  puzzle = grown(["CAT", "TAP"], ["ACT", "PACT"], seed, budget)
  expect puzzle.rows == 3 and puzzle.columns == 3 and puzzle.crossings == 1
  expect puzzle.unused_spares == [0, 1]
}

test "spares make no crossword by themselves" (seed: Int, budget: Budget) {
  puzzle = grown(["A"], ["CAT", "TAP"], seed, budget)
  expect puzzle.left_out == [LeftOut { word: 0, reason: :too_short }]
  expect puzzle.rows == 0 and puzzle.columns == 0 and puzzle.unused_spares == [0, 1]
}
