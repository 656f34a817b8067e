// Spare words, which are only there to link the caller's own words in.

import crosswise { Crossword, Direction, Entry, LeftOut, Limits, Pin, PinError }
import random { Rng }
import /test/support/made_up
import ./helpers { Budget, across, any_words, down, grown, score_of, unchecked }
import ./model { check_rules, is_usable, spelled }

const cat = across(0, 0, 0)
const four_spares: [Str] = ["LOVE", "FAMILY", "HOME", "TOGETHER"]

test "TOAD links DOG to CAT" (seed: Int, budget: Budget) {
  puzzle = grown(["CAT", "DOG"], seed, pins: [cat], budget: budget, spares: ["TOAD"])
  expect puzzle.rows == 4
    and puzzle.columns == 5
    and puzzle.entries == [
      Entry { number: 1, word: 0, row: 0, column: 0, direction: :across },
      Entry { number: 2, word: 0, row: 0, column: 2, direction: :down, is_spare: true },
      Entry { number: 3, word: 1, row: 3, column: 2, direction: :across },
    ]
  expect puzzle.left_out.is_empty() and puzzle.unused_spares.is_empty()
  expect puzzle.crossings == 2 and score_of(puzzle) == (2, 1, -5)

  among_others =
    grown(["CAT", "DOG"], seed, pins: [cat], budget: budget, spares: ["X", "TOAD", "TOAD"])
  expect among_others.grid() == puzzle.grid() and among_others.unused_spares == [0, 2]
  expect among_others.entries[1] == Entry { ..puzzle.entries[1], word: 1 }
}

test "a spare that has a place is unused if it lets no word in" (seed: Int, budget: Budget) {
  puzzle = grown(
    ["CAT", "DOG"],
    seed,
    Limits { rows: 4, columns: 4 },
    pins: [cat],
    budget: budget,
    spares: ["TOAD"],
  )
  expect puzzle.rows == 1 and puzzle.columns == 3 and puzzle.unused_spares == [0]
  expect puzzle.left_out == [LeftOut { word: 1, reason: :no_crossing }]
}

test "a spare doesn't join two pins, and can't be pinned" (seed: Int, budget: Budget) {
  dog = across(1, 3, 2)
  puzzle = grown(["CAT", "DOG"], seed, pins: [cat, dog], budget: budget, spares: ["TOAD"])
  expect puzzle.unused_spares == [0] and score_of(puzzle) == (2, 0, -9)

  pins = [across(2, 0, 0)]
  expect grown(["CAT", "DOG"], seed, pins: pins, budget: budget, spares: ["TOAD"]) fails PinError {
    word: 2,
    problem: :no_such_word,
  }
}

test "words that cross each other need no spares" (seed: Int, budget: Budget) {
  puzzle = grown(["CAT", "TAP"], seed, budget: budget, spares: ["ACT", "PACT"])
  expect puzzle.rows == 3 and puzzle.columns == 3 and puzzle.crossings == 1
  expect puzzle.unused_spares == [0, 1]
}

test "spares make no crossword by themselves" (seed: Int, budget: Budget) {
  puzzle = grown(["A"], seed, budget: budget, spares: ["CAT", "TAP"])
  expect puzzle.left_out == [LeftOut { word: 0, reason: :too_short }]
  expect puzzle.rows == 0 and puzzle.columns == 0 and puzzle.unused_spares == [0, 1]
}

test "a spare that repeats a word is never used" {
  seed = each(1..=20)
  repeated = grown(["CAT", "HAT", "BAT"], seed, spares: ["CAT"])
  expect repeated.score.words == 2 and repeated.unused_spares == [0]
  expect repeated.left_out.map(left => left.reason) == [:no_crossing]

  linked = grown(["CAT", "HAT", "BAT"], seed, spares: ["COT"])
  expect linked.score.words == 3 and linked.unused_spares.is_empty()
}

test "one spare that links every word beats two" {
  puzzle = grown(["SUN", "CAT", "DOG"], each(1..=20), spares: ["SAD", "STAND"])
  expect puzzle.score.words == 3 and puzzle.unused_spares == [0]
}

test "two spares get a whole family in" {
  names = ["MUM", "DAD", "EMMA", "JACK", "LILY"]
  puzzle = grown(names, each(1..=20), spares: four_spares)
  expect puzzle.score.words == 5 and puzzle.score.spares() == 2
}

const eight_names: [Str] = ["ZOE", "KATE", "MOLLY", "BEN", "JAMES", "CHLOE", "JOHN", "LILY"]

test "a family gets no spare if the same call places it all without any" {
  seeds =
    List.filled_by(100, at => at + 1).filter(seed => grown(eight_names, seed).left_out.is_empty())
  expect seeds.size == 77
  for seed in seeds {
    puzzle = grown(eight_names, seed, spares: four_spares)
    expect puzzle.left_out.is_empty() and puzzle.unused_spares == [0, 1, 2, 3]
  }
}

test "another seed or a larger budget may do with fewer spares" {
  puzzles = [(1, 500), (2, 500), (1, 2000)].map(
    ((seed, budget)) => grown(eight_names, seed, budget: Size(budget), spares: four_spares)
  )
  expect puzzles.map(puzzle => (puzzle.score.words, puzzle.score.spares()))
    == [(8, 1), (8, 0), (8, 0)]
}

test "offering more spares can place fewer words than offering some" {
  limits = Limits { rows: 8, columns: 8 }
  expect grown(eight_names, 4, limits, spares: four_spares[..2]).score.words == 7
  expect grown(eight_names, 4, limits, spares: four_spares).score.words == 6
}

test "a year that no name can cross is only linked in by a spare that has one of its digits" {
  (texts, seed) = (["CAT", "TIGER", "1066"], each(1..=5))
  unhelped = grown(texts, seed, spares: four_spares)
  expect unhelped.left_out == [LeftOut { word: 2, reason: :no_crossing }]
  expect score_of(unhelped) == (2, 0, -6)
  expect score_of(grown(texts, seed, spares: ["ROUTE66"])) == (3, 1, -6)
}

test "a spare lets in a word that could only cross the others by touching one" (seed: Int) {
  // OWL can end on the L of LOG, but then its O lies under the T of CAT.
  (pins, limits) = ([cat, down(1, 1, 4)], Limits { columns: 5 })
  expect grown(["CAT", "LOG", "OWL"], seed, limits, pins, budget: 0).score.words == 2
  expect grown(["CAT", "LOG", "OWL"], seed, limits, pins, budget: 0, spares: ["TO"]).score.words
    == 3
}

test "spares form a chain where no one of them is enough" {
  (seed, pins) = (each(1..=5), [cat].first_items(each(0, 1)))
  two = grown(["CAT", "FUN"], seed, pins: pins, spares: ["BIRD", "TOE", "ELF"])
  expect two.score.words == 2 and two.unused_spares == [0]

  three = grown(["CAT", "FUN"], seed, pins: pins, spares: ["MILD", "DOWN", "THEM"])
  expect three.score.words == 2 and three.unused_spares.is_empty()
}

test "a long list still gets a stray in, by one spare or by a chain of them" {
  (seed, pins) = (each(1..=3), [Pin { ..cat, row: 50, column: 50 }].first_items(each(0, 1)))
  links = spelled([["ROUTE66"], ["7x6", "ROUTE77"]][each(0, 1)])
  var rng = random.new(seed)
  words = made_up.words(110, edit rng) + spelled(["1066"])
  puzzle = crosswise.grow(words, Limits {}, edit rng, pins, spares: links + spelled(["LOVE"]))
  expect puzzle.left_out.is_empty() and puzzle.unused_spares == [links.size]
}

test "a spare that isn't placed can still change the crossword, of a short list or a long one" {
  var rng = random.new(1)
  words = made_up.words(each(50, 150), edit rng)
  plain = unchecked(words, 1, budget: 100)
  offered = unchecked(words, 1, budget: 100, spares: spelled(["1066"]))
  expect offered.unused_spares == [0] and offered.score >= plain.score
  expect offered.entries != plain.entries
}

test "a long list still gives up its first group of words for a larger one that a spare joins" {
  texts = List.filled(40, "ABABABABA") + List.filled(35, "MNMNMNM") + List.filled(35, "XYXYXYX")
  var rng = random.new(1)
  puzzle =
    crosswise.grow(spelled(texts), Limits {}, edit rng, budget: 100, spares: spelled(["MOOOX"]))
  expect puzzle.score.words == 70 and puzzle.score.spares() == 1
}

// A small call in which words often have nothing to cross, and some words and spares are hopeless.
data Call { words: List<List<u8>>, spares: List<List<u8>>, limits: Limits, pins: List<Pin> }

fn any_call(edit rng: Rng) -> Call {
  letters = rng.between(3, 14)
  words = any_words(rng.between(2, 7), letters, edit rng)
  spares = any_words(rng.between(1, 16), letters, edit rng)
  limits = Limits { rows: rng.between(2, 10), columns: rng.between(2, 10) }
  pins = List.filled_by(rng.below(3), word => {
    Pin { word, row: rng.below(4), column: rng.below(4), direction: Direction.all[rng.below(2)] }
  })

  var call = Call { words, spares, limits, pins }
  _ = call.run(0, 0) catch _ {
    call.pins = []
    return call
  }

  call
}

fn Call.run(self, seed: Int, budget: Size) -> Crossword<u8> {
  unchecked(@words, seed, @limits, @pins, budget, @spares)
}

test "any words, spares and pins keep the rules" {
  var rng = random.new(each(0..8)), with_spares = 0
  for seed in 0..250 {
    call = any_call(edit rng)
    puzzle = call.run(seed, budget: 5 * rng.below(3))
    check_rules(puzzle, call.words, call.limits, call.pins, call.spares)
    if puzzle.score.spares() > 0 { with_spares += 1 }
  }

  expect with_spares >= 25
}

test "neither spares nor a larger budget ever give a lower score" {
  var rng = random.new(each(0..4))
  for seed in 0..50 {
    call = any_call(edit rng)
    scores = List.filled_by(12, budget => call.run(seed, budget).score)
    expect scores.is_sorted()
    for budget, score in scores {
      expect score >= Call { ..call, spares: [] }.run(seed, budget).score
    }
  }
}

test "spares that can't be used change nothing for the others" {
  var rng = random.new(1)
  for seed in 0..300 {
    call = any_call(edit rng)
    var usable = List<List<u8>>()
    for at, spare in call.spares {
      if is_usable(at, call.words, call.spares, call.limits) { usable.push(spare) }
    }

    padded = Call { ..call, spares: call.words + call.spares + call.spares }
    expect padded.run(seed, 5).grid() == Call { ..call, spares: usable }.run(seed, 5).grid()
  }
}
