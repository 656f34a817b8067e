import crosswise { LeftOut, Limits }
import random
import crosswise/lettering
import ./helpers { Budget, across, grown, score_of, unchecked }
import ./model { check_rules }

// A few symbols and a small grid make for many crossings and near misses.
type Letter = u8 where 'A' <= it <= 'D'
type Short = List<Letter> where it.size <= 6
type Few = List<Short> where it.size <= 12
type Side = Int where 0 <= it <= 9

const planets: [Str] = [
  "MERCURY", "VENUS", "EARTH", "MARS", "JUPITER", "SATURN", "URANUS", "NEPTUNE",
]

test "any words keep the rules" (few: Few, rows: Side, columns: Side, seed: Int, budget: Budget) {
  words = few.map(word => word.map(letter => u8(letter)))
  limits = Limits { rows, columns }
  check_rules(unchecked(words, seed, limits, budget: budget), words, limits)
}

test "a crowded grid keeps the rules" {
  seed = each(0..20)
  var rng = random.new(seed)
  words = List.filled_by(30, _ => List.filled_by(rng.between(2, 5), _ => u8(rng.below(3))))
  limits = Limits { rows: 7, columns: 8 }
  check_rules(unchecked(words, seed, limits, budget: each(0, 20)), words, limits)
}

test "a hundred words make a compact grid that keeps the rules" {
  var rng = random.new(1)
  words = List.filled_by(100, _ => List.filled_by(rng.between(3, 10), _ => u8(rng.below(16))))
  puzzle = unchecked(words, 1, budget: 20)
  check_rules(puzzle, words, Limits {})

  // It takes only 99 crossings to join them, and they have about 650 symbols.
  expect puzzle.crossings > 105 and puzzle.rows * puzzle.columns < 3 * 650
}

test "each word that's left out says why" (seed: Int) {
  words = ["", "CAT", "A", "CATERPILLAR", "TAP", "DOG"]
  expect grown(words, seed, Limits { rows: 3, columns: 3 }, budget: 0).left_out == [
    LeftOut { word: 0, reason: :too_short },
    LeftOut { word: 2, reason: :too_short },
    LeftOut { word: 3, reason: :too_long },
    LeftOut { word: 5, reason: :no_crossing },
  ]
}

test "a word is only too long if it fits neither across nor down" {
  limits = each(Limits { rows: 3, columns: 10 }, Limits { rows: 10, columns: 3 })
  words = ["CAT", "TAP", "MOOSE", "WILDERNESS", "WONDERFULLY"]
  pin = across(0, 0, 0)
  expect grown(words, 1, limits, [pin], budget: 0).left_out == [
    LeftOut { word: 2, reason: :no_crossing },
    LeftOut { word: 3, reason: :no_crossing },
    LeftOut { word: 4, reason: :too_long },
  ]
}

test "any word is too long for a grid with no squares" {
  puzzle = grown(["CAT"], 1, each(Limits { rows: 0 }, Limits { columns: 0 }), budget: 0)
  expect puzzle.left_out == [LeftOut { word: 0, reason: :too_long }]
}

test "a word that can't fit doesn't make a dead end look like a good start" (seed: Int) {
  words = ["CAT", "TAP", "BUZZ", "BUZZWORDS"]
  expect grown(words, seed, Limits { rows: 5, columns: 5 }, budget: 0).left_out
    == [LeftOut { word: 2, reason: :no_crossing }, LeftOut { word: 3, reason: :too_long }]
}

test "words that can't fit change nothing for the others" (
  few: Few,
  rows: Side,
  columns: Side,
  seed: Int,
  budget: Budget,
) {
  words = few.map(word => word.map(letter => u8(letter)))
  limits = Limits { rows, columns }
  all = unchecked(words, seed, limits, budget: budget)
  hopeless =
    all.left_out.filter(left => left.reason is not :no_crossing).map(left => words[left.word])
  others = unchecked(words.filter(word => not hopeless.has(word)), seed, limits, budget: budget)
  expect all.grid() == others.grid()
}

test "no words make an empty grid" {
  puzzle = grown([], 1, budget: 0)
  expect puzzle.rows == 0 and puzzle.columns == 0 and puzzle.grid().is_empty()
  expect puzzle.square(each(Int.min_value(), 0, Int.max_value()), 0) is none
}

test "two Annas are both placed" {
  expect grown(["ANNA", "ANNA"], 1, budget: 0).entries.size == 2
}

test "CAT isn't hidden inside CATS" {
  puzzle = unchecked(["CAT", "CATS"].map(lettering.letters), each(1..=20), Limits { rows: 1 })
  expect lettering.draw(puzzle) == "C A T" and score_of(puzzle) == (1, 0, -4)
  expect puzzle.left_out == [LeftOut { word: 1, reason: :no_crossing }]
}

test "a seed repeats its crossword, and other seeds give others" {
  first = grown(planets, 1, budget: 0).entries
  expect grown(planets, 1, budget: 0).entries == first
  expect [2, 3, 4].any(seed => grown(planets, seed, budget: 0).entries != first)
}

test "a larger budget never gives a lower score" {
  (seed, side) = (each(0..4), each(7, 20))
  limits = Limits { rows: side, columns: side }
  expect List
    .filled_by(15, budget => grown(planets, seed, limits, budget: budget).score)
    .is_sorted()
}

test "regrowth finds room for words that were left out" {
  limits = Limits { rows: 10, columns: 10 }
  seeds = [1, 2, 3, 4, 5]
  expect seeds.any(seed => not grown(planets, seed, limits, budget: 0).left_out.is_empty())
  expect seeds.all(seed => grown(planets, seed, limits).left_out.is_empty())
}

test "regrowth tightens a grid that already has every word, with a pin or without" {
  pins = [across(3, 20, 20)].first_items(each(0, 1))
  words = ["EASTERN", "SENATOR", "TREASON", "ORANGES", "RESTORE", "ANOTHER", "STATION"]
  seed = each(0..3)
  first = grown(words, seed, pins: pins, budget: 0)
  regrown = grown(words, seed, pins: pins)
  expect first.left_out.is_empty() and regrown.score.points > first.score.points
}

test "regrowth finds room around a pin" {
  (words, limits) = (planets, Limits { rows: 12, columns: 12 })
  pins = [across(0, 4, 2)]
  seeds = [1, 2, 3, 4, 5]
  expect seeds.any(seed => not grown(words, seed, limits, pins, budget: 0).left_out.is_empty())
  expect seeds.all(seed => grown(words, seed, limits, pins).left_out.is_empty())
}

test "regrowth gives up a group of words for a larger one that can't cross it" {
  words = List.filled(7, "ABABABA") + List.filled(12, "XYXYX")
  expect grown(words, 1, budget: 0).entries.size == 7
  expect grown(words, 1, budget: 100).entries.size == 12
}

data Note { name: Text, octave: Int }

test "a symbol can be a record" {
  (low, high) = (Note { name: "C", octave: 3 }, Note { name: "C", octave: 4 })
  fifth = Note { name: "G", octave: 3 }
  tunes: List<List<Note>> = [[low, low, fifth], [fifth, high]]
  var rng = random.new(1)
  puzzle = crosswise.grow(tunes, Limits { rows: 2 }, edit rng)
  expect puzzle.grid() == [[low, low, fifth], [none, none, high]]
}
