import crosswise { Crossword, LeftOut, Limits, Pin }
import random
import ./model { check_rules, spelled }

// A few symbols and a small grid make for many crossings and near misses.
type Letter = u8 where 'A' <= it <= 'D'
type Short = List<Letter> where it.size <= 6
type Few = List<Short> where it.size <= 12
type Side = Int where 0 <= it <= 9
type Budget = Int where 0 <= it <= 10

const planets: [Str] = [
  "MERCURY", "VENUS", "EARTH", "MARS", "JUPITER", "SATURN", "URANUS", "NEPTUNE",
]

fn grown(
  words: [List<u8>],
  limits: Limits,
  seed: Int,
  budget: Size = 0,
  pins: [Pin] = [],
) -> Crossword<u8> {
  var rng = random.new(seed)
  crosswise.grow(words, limits, edit rng, pins, budget)
}

test "any words keep the rules" (few: Few, rows: Side, columns: Side, seed: Int, budget: Budget) {
  words = few.map(word => word.map(letter => u8(letter)))
  limits = Limits { rows, columns }
  check_rules(grown(words, limits, seed, budget), words, limits)
}

test "a crowded grid keeps the rules" {
  seed = each(0..20)
  var rng = random.new(seed)
  words = List.filled_by(30, _ => List.filled_by(rng.between(2, 5), _ => u8(rng.below(3))))
  limits = Limits { rows: 7, columns: 8 }
  check_rules(grown(words, limits, seed, budget: each(0, 20)), words, limits)
}

test "a hundred words make a compact grid that keeps the rules" {
  var rng = random.new(1)
  words = List.filled_by(100, _ => List.filled_by(rng.between(3, 10), _ => u8(rng.below(16))))
  puzzle = grown(words, Limits {}, 1, budget: 20)
  check_rules(puzzle, words, Limits {})

  // It takes only 99 crossings to join them, and they have about 650 symbols.
  expect puzzle.crossings > 105 and puzzle.rows * puzzle.columns < 3 * 650
}

test "each word that's left out says why" (seed: Int) {
  words = spelled(["", "CAT", "A", "CATERPILLAR", "TAP", "DOG"])
  expect grown(words, Limits { rows: 3, columns: 3 }, seed).left_out == [
    LeftOut { word: 0, reason: :too_short },
    LeftOut { word: 2, reason: :too_short },
    LeftOut { word: 3, reason: :too_long },
    LeftOut { word: 5, reason: :no_crossing },
  ]
}

test "a word is only too long if it fits neither across nor down" {
  limits = each(Limits { rows: 3, columns: 10 }, Limits { rows: 10, columns: 3 })
  words = spelled(["CAT", "TAP", "MOOSE", "WILDERNESS", "WONDERFULLY"])
  pin = Pin { word: 0, row: 0, column: 0, direction: :across }
  expect grown(words, limits, 1, pins: [pin]).left_out == [
    LeftOut { word: 2, reason: :no_crossing },
    LeftOut { word: 3, reason: :no_crossing },
    LeftOut { word: 4, reason: :too_long },
  ]
}

test "any word is too long for a grid with no squares" {
  puzzle = grown(spelled(["CAT"]), each(Limits { rows: 0 }, Limits { columns: 0 }), 1)
  expect puzzle.left_out == [LeftOut { word: 0, reason: :too_long }]
}

test "a word that can't fit doesn't make a dead end look like a good start" (seed: Int) {
  words = spelled(["CAT", "TAP", "BUZZ", "BUZZWORDS"])
  expect grown(words, Limits { rows: 5, columns: 5 }, seed).left_out
    == [LeftOut { word: 2, reason: :no_crossing }, LeftOut { word: 3, reason: :too_long }]
}

test "words that can't fit change nothing for the others" (
  few: Few,
  rows: Side,
  columns: Side,
  seed: Int,
  budget: Budget,
) {
  words = few.map(word => word.map(letter => u8(letter)))
  limits = Limits { rows, columns }
  all = grown(words, limits, seed, budget)
  hopeless =
    all.left_out.filter(left => left.reason is not :no_crossing).map(left => words[left.word])
  others = grown(words.filter(word => not hopeless.has(word)), limits, seed, budget)
  expect all.grid() == others.grid()
}

test "no words make an empty grid" {
  puzzle = grown([], Limits {}, 1)
  expect puzzle.rows == 0 and puzzle.columns == 0 and puzzle.grid().is_empty()
  expect puzzle.square(each(Int.min_value(), 0, Int.max_value()), 0) is none
}

test "two Annas are both placed" {
  expect grown(spelled(["ANNA", "ANNA"]), Limits {}, 1).entries.size == 2
}

test "a seed repeats its crossword, and other seeds give others" {
  words = spelled(planets)
  first = grown(words, Limits {}, 1).entries
  expect grown(words, Limits {}, 1).entries == first
  expect [2, 3, 4].any(seed => grown(words, Limits {}, seed).entries != first)
}

test "a larger budget never gives a lower score" {
  (seed, side) = (each(0..4), each(7, 20))
  limits = Limits { rows: side, columns: side }
  expect List
    .filled_by(15, budget => grown(spelled(planets), limits, seed, budget).score)
    .is_sorted()
}

test "regrowth finds room for words that were left out" {
  limits = Limits { rows: 10, columns: 10 }
  seeds = [1, 2, 3, 4, 5]
  expect seeds.any(seed => not grown(spelled(planets), limits, seed).left_out.is_empty())
  expect seeds.all(seed => grown(spelled(planets), limits, seed, budget: 500).left_out.is_empty())
}

test "regrowth tightens a grid that already has every word, with a pin or without" {
  pins = [Pin { word: 3, row: 20, column: 20, direction: :across }].first_items(each(0, 1))
  words = spelled(["EASTERN", "SENATOR", "TREASON", "ORANGES", "RESTORE", "ANOTHER", "STATION"])
  seed = each(0..3)
  first = grown(words, Limits {}, seed, 0, pins)
  regrown = grown(words, Limits {}, seed, 500, pins)
  check_rules(regrown, words, Limits {}, pins)
  expect first.left_out.is_empty() and regrown.score.points > first.score.points
}

test "regrowth finds room around a pin" {
  (words, limits) = (spelled(planets), Limits { rows: 12, columns: 12 })
  pins = [Pin { word: 0, row: 4, column: 2, direction: :across }]
  seeds = [1, 2, 3, 4, 5]
  expect seeds.any(seed => not grown(words, limits, seed, 0, pins).left_out.is_empty())
  expect seeds.all(seed => grown(words, limits, seed, 500, pins).left_out.is_empty())
}

test "regrowth gives up a group of words for a larger one that can't cross it" {
  words = spelled(List.filled(7, "ABABABA") + List.filled(12, "XYXYX"))
  expect grown(words, Limits {}, 1).entries.size == 7
  expect grown(words, Limits {}, 1, budget: 100).entries.size == 12
}

data Note { name: Text, octave: Int }

test "a symbol can be a record" {
  (low, high) = (Note { name: "C", octave: 3 }, Note { name: "C", octave: 4 })
  fifth = Note { name: "G", octave: 3 }
  tunes: List<List<Note>> = [[low, low, fifth], [fifth, high]]
  var rng = random.new(1)
  puzzle = crosswise.grow(tunes, Limits { rows: 2 }, edit rng)
  expect puzzle.grid() == [[low, low, fifth], [none, none, high]]
}
