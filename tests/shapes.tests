// Asking for a wide or a tall crossword.

import crosswise { Direction, LeftOut, Limits, Pin, PinError, Score, Shape }
import random
import ./helpers { Budget, any_words, down, grown, listed, size_of }
import ./model { Outcome, check_rules, check_shaped, outcome_for }

test "CAT and TIGER come out wide or tall" (seed: Int, budget: Budget) {
  texts: List<Str> = ["CAT", "TIGER"]
  wide = grown(texts, seed, budget: budget, shape: :wide)
  tall = grown(texts, seed, budget: budget, shape: :tall)
  expect size_of(wide) == (3, 5) and size_of(tall) == (5, 3)
  expect listed(wide, texts) == ["1 down CAT at 0,0", "2 across TIGER at 2,0"]
  expect listed(tall, texts) == ["1 across CAT at 0,0", "2 down TIGER at 0,2"]
  for puzzle in [wide, tall] {
    expect puzzle.crossings == 1 and puzzle.score == Score { words: 2, minus_spares: 0, points: -6 }
  }
}

test "a turned crossword is numbered afresh" (seed: Int, budget: Budget) {
  texts: List<Str> = ["HORSE", "CAR"]
  wide = grown(texts, seed, budget: budget, shape: :wide)
  tall = grown(texts, seed, budget: budget, shape: :tall)
  expect listed(wide, texts) == ["1 down CAR at 0,2", "2 across HORSE at 2,0"]
  expect listed(tall, texts) == ["1 down HORSE at 0,2", "2 across CAR at 2,0"]
  for puzzle in [wide, tall] {
    expect puzzle.square(0, 2)?.number == 1 and puzzle.square(2, 0)?.number == 2
  }
}

test "across is still listed before down" (seed: Int, budget: Budget) {
  texts: List<Str> = ["CAT", "CROW"]
  wide = grown(texts, seed, budget: budget, shape: :wide)
  tall = grown(texts, seed, budget: budget, shape: :tall)
  expect size_of(wide) == (3, 4) and size_of(tall) == (4, 3)
  expect listed(wide, texts) == ["1 across CROW at 0,0", "1 down CAT at 0,0"]
  expect listed(tall, texts) == ["1 across CAT at 0,0", "1 down CROW at 0,0"]
}

test "one word lies flat or stands up, and no words make no grid" (seed: Int, budget: Budget) {
  expect size_of(grown(["HORSE"], seed, budget: budget, shape: :wide)) == (1, 5)
  expect size_of(grown(["HORSE"], seed, budget: budget, shape: :tall)) == (5, 1)
  for shape in Shape.all {
    expect size_of(grown([], seed, budget: budget, shape: shape)) == (0, 0)
  }
}

test "a square crossword stays as it is" (seed: Int, budget: Budget) {
  plain = grown(["CAT", "TAP"], seed, budget: budget)
  expect size_of(plain) == (3, 3)
  for shape in Shape.all {
    shaped = grown(["CAT", "TAP"], seed, budget: budget, shape: shape)
    expect shaped.entries == plain.entries and shaped.grid() == plain.grid()
  }
}

test "words that are left out stay out, for the same reasons" {
  (seed, shape) = (each(1..=20), each(Shape.all))
  puzzle = grown(["CAT", "TIGER", "BUS", "A"], seed, shape: shape)
  expect puzzle.grid() == grown(["CAT", "TIGER"], seed, shape: shape).grid()
  expect puzzle.left_out
    == [LeftOut { word: 2, reason: :no_crossing }, LeftOut { word: 3, reason: :too_short }]
}

test "a family turns with its spares" {
  seed = each(1..=20)
  names: List<Str> = ["MUM", "DAD", "EMMA", "JACK", "LILY"]
  spares: List<Str> = ["LOVE", "FAMILY", "HOME", "TOGETHER"]
  wide = grown(names, seed, spares: spares, shape: :wide)
  tall = grown(names, seed, spares: spares, shape: :tall)
  expect size_of(wide) == (4, 10) and size_of(tall) == (10, 4)
  expect tall.grid() == List.filled_by(10, column => wide.grid().map(row => row[column]))
  expect [wide.grid(), tall.grid()].has(grown(names, seed, spares: spares).grid())
  for puzzle in [wide, tall] {
    placed = puzzle.entries.filter(entry => entry.is_spare).map(entry => entry.word)
    expect placed.sorted() == [0, 1] and puzzle.unused_spares == [2, 3]
  }
}

test "a crossword is turned right up to the limits, but not past them" {
  seed = each(1..=20)
  texts: List<Str> = ["CAT", "TIGER"]
  expect size_of(grown(texts, seed, Limits { columns: 5 }, shape: :wide)) == (3, 5)
  expect size_of(grown(texts, seed, Limits { columns: 4 }, shape: :wide)) == (5, 3)
  expect size_of(grown(texts, seed, Limits { rows: 5 }, shape: :tall)) == (5, 3)
  expect size_of(grown(texts, seed, Limits { rows: 4 }, shape: :tall)) == (3, 5)
}

test "a pin keeps a crossword from turning, and a bad one is still refused" (seed: Int) {
  pin = down(0, 0, 0)
  expect size_of(grown(["HORSE"], seed, pins: [pin], shape: :wide)) == (5, 1)
  expect grown(["HORSE"], seed, pins: [Pin { ..pin, word: 1 }], shape: :wide) fails PinError {
    word: 1,
    problem: :no_such_word,
  }
}

test "a crossword isn't turned if that would make a place for a word" {
  // Only if CAT reads down is there room for TIGER, or for TOAD and then RED.
  (texts, spares) = each((["CAT", "TIGER"], ["GUM"]), (["CAT", "RED"], ["TOAD"]))
  limits = Limits { rows: 3, columns: 5 }
  seeds = List.filled_by(20, seed => seed).filter(seed => {
    listed(grown(texts, seed, limits, budget: 0, spares: spares), texts) == ["1 across CAT at 0,0"]
  })

  expect not seeds.is_empty()
  for seed in seeds {
    expect size_of(grown(texts, seed, limits, budget: 0, spares: spares, shape: :tall)) == (1, 3)
  }
}

test "a word with no place either way doesn't keep a crossword from turning" (seed: Int) {
  limits = Limits { rows: 3, columns: 5 }
  expect size_of(grown(["CAT", "DOG"], seed, limits, budget: 0, spares: ["TREES"], shape: :tall))
    == (3, 1)
}

// Turning mostly makes a place when words are left out, so these have many spares and little
// budget.
test "any crossword is turned just when it can be, and nothing else changes" {
  set_time_limit(120s)
  var rng = random.new(each(0..4)), seen = Set<Outcome>()
  for seed in 0..1000 {
    letters = rng.between(3, 16)
    words = any_words(rng.between(1, 10), letters, edit rng)
    spares = any_words(rng.below(24), letters, edit rng)
    limits = Limits { rows: rng.between(2, 8), columns: rng.between(2, 8) }
    pin = Pin { word: 0, row: rng.below(2), column: 0, direction: Direction.all[rng.below(2)] }
    pins = [pin].first_items(Int(rng.chance(0.15)))
    (budget, shape) = (5 * Int(rng.chance(0.2)), Shape.all[rng.below(2)])

    var one = random.new(seed), other = random.new(seed)
    plain = crosswise.grow(words, limits, edit one, pins, budget, spares) catch refusal {
      expect crosswise.grow(words, limits, edit other, pins, budget, spares, shape) fails PinError {
        word: 0,
        problem: refusal.problem,
      }

      continue
    }

    shaped = crosswise.grow(words, limits, edit other, pins, budget, spares, shape)
    outcome = outcome_for(shape, plain, words, limits, pins, spares)
    check_shaped(shaped, plain, outcome)
    check_rules(shaped, words, limits, pins, spares)
    expect one.below(1 << 60) == other.below(1 << 60)
    seen.add(outcome)
  }

  expect seen.size == Outcome.all.size
}
