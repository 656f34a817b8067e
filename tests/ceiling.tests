// No grid has more than 1,000 rows or 1,000 columns, whatever its limits.

import crosswise { Direction, Entry, LeftOut, Limits, Pin, PinError }
import random { Rng }
import crosswise/lettering { letters }
import ./helpers { across, down, score_of, size_of, unchecked }
import ./model { check_rules, counted, is_to_blame }

const cat = [letters("cat")]
const outside = PinError { word: 0, problem: :outside_limits }

test "a far pin is refused, with no limits or with huge ones" (seed: Int) {
  huge = Limits { rows: 2_000_000_000_000, columns: 2_000_000_000_000 }
  expect unchecked(cat, seed, pins: [across(0, 0, 1_000_000_000_000)]) fails outside
  expect unchecked(cat, seed, huge, [across(0, 0, 1_000_000_000_000)]) fails outside
}

test "the largest grid can be drawn" {
  puzzle = unchecked(cat, 1, pins: [across(0, 999, 997)])
  expect puzzle.rows == 1000 and puzzle.columns == 1000
  drawing = lettering.draw(puzzle)
  expect drawing.lines().size == 1000 and drawing.ends_with("C A T")
}

test "a pin may reach the last row and column, but no further" (seed: Int) {
  corner = unchecked(cat, seed, pins: [across(0, 999, 997)])
  expect corner.rows == 1000 and corner.columns == 1000
  expect unchecked(cat, seed, pins: [across(0, 999, 998)]) fails outside
  expect unchecked(cat, seed, pins: [across(0, 1000, 0)]) fails outside

  tall = unchecked(cat, seed, pins: [down(0, 997, 0)])
  expect tall.rows == 1000 and tall.columns == 1
  expect unchecked(cat, seed, pins: [down(0, 998, 0)]) fails outside
}

test "nothing grows past the last row" {
  seed = each(0..5)
  expect unchecked(["cat", "toe"].map(letters), seed, pins: [across(0, 999, 997)]).left_out
    == [LeftOut { word: 1, reason: :no_crossing }]
  expect unchecked(["cat", "hot"].map(letters), seed, pins: [across(0, 999, 997)]).entries[0]
    == Entry { number: 1, word: 1, row: 997, column: 999, direction: :down }
}

test "a word may have 1,000 symbols, but no more" {
  (seed, limits) = (each(0..3), Limits { rows: 5000, columns: 3 })
  puzzle = unchecked(["Z".repeat(1000)].map(letters), seed, limits)
  expect puzzle.entries == [Entry { number: 1, word: 0, row: 0, column: 0, direction: :down }]
  expect puzzle.rows == 1000 and puzzle.columns == 1
  expect unchecked(["Z".repeat(1001)].map(letters), seed, limits).left_out
    == [LeftOut { word: 0, reason: :too_long }]
}

test "a spare may have 1,000 symbols, but no more" {
  (words, pins, seed) = (["CAT", "DOG"].map(letters), [across(0, 0, 0)], each(1..=3))
  (longest, too_long) = (letters("T{"Z".repeat(998)}D"), letters("T{"Z".repeat(999)}D"))
  linked = unchecked(words, seed, pins: pins, budget: 0, spares: [longest])
  expect size_of(linked) == (1000, 5) and score_of(linked) == (2, 1, -1001)

  alone = unchecked(words, seed, pins: pins, budget: 0, spares: [too_long])
  expect size_of(alone) == (1, 3) and alone.unused_spares == [0]
  expect alone.left_out == [LeftOut { word: 1, reason: :no_crossing }]
}

test "a word of 1,000 symbols can be turned" {
  (seed, words) = (each(0..4), [List.filled(1000, 7)])
  wide = unchecked(words, seed, budget: 0, shape: :wide)
  tall = unchecked(words, seed, budget: 0, shape: :tall)
  expect (wide.rows, wide.columns, tall.rows, tall.columns) == (1, 1000, 1000, 1)
}

test "the others cross without a word of 1,001 symbols" {
  puzzle = unchecked(["Z".repeat(1001), "cat", "tap"].map(letters), each(0..5))
  expect puzzle.left_out == [LeftOut { word: 0, reason: :too_long }]
  expect puzzle.crossings == 1 and puzzle.rows == 3 and puzzle.columns == 3
}

test "two huge words that could cross are both left out" {
  puzzle = unchecked(
    ["A".repeat(99_999) + "Z", "Z" + "B".repeat(99_999)].map(letters),
    each(0..2),
    budget: 0,
  )
  expect puzzle.left_out
    == [LeftOut { word: 0, reason: :too_long }, LeftOut { word: 1, reason: :too_long }]
  expect puzzle.rows == 0 and puzzle.columns == 0 and lettering.draw(puzzle) == ""
}

test "a limit may be the largest Int" {
  most = "{Int.max_value()}".to_int() else panic("that's a number")
  limits = Limits { rows: most, columns: most }
  expect unchecked(cat, 1, limits, [across(0, 999, 997)]).rows == 1000
  expect unchecked(cat, 1, limits, [across(0, 999, 998)]) fails outside
}

fn limits_around_the_ceiling(edit rng: Rng) -> Limits {
  sides: List<Size> = [999, 1000, 1001, 1 << 40, Limits {}.rows]
  Limits { rows: sides[rng.below(sides.size)], columns: sides[rng.below(sides.size)] }
}

test "words around a pin near the last row or column keep the rules" {
  var rng = random.new(each(0..4)), accepted = 0
  for _ in 0..50 {
    words = List.filled_by(6, _ => List.filled_by(rng.between(2, 5), _ => u8(rng.below(3))))
    limits = limits_around_the_ceiling(edit rng)
    (near, far) = (rng.below(4), rng.between(993, 1001))
    (row, column) = if rng.chance(0.5) { (near, far) } else { (far, near) }
    pins = [Pin { word: 0, row, column, direction: Direction.all[rng.below(2)] }]
    puzzle = crosswise.grow(words, limits, edit rng, pins, budget: 3) catch error {
      expect is_to_blame(error, pins, words, limits)
      continue
    }

    check_rules(puzzle, words, limits, pins)
    accepted += 1
  }

  expect 10 < accepted < 50
}

test "a chain of words that each fit stops at the ceiling" {
  var rng = random.new(each(0..10))
  limits = limits_around_the_ceiling(edit rng)

  // Each word only shares its ends with its neighbors, so the chain is as long as they are.
  words = List.filled_by(12, link => {
    [2 * link] + List.filled(rng.between(300, 900), 2 * link + 1) + [2 * link + 2]
  })

  var same_rng = copy rng
  puzzle = crosswise.grow(words, limits, edit rng, budget: 3)
  expect puzzle.rows <= 1000 and puzzle.columns <= 1000 and puzzle.entries.size >= 2
  expect puzzle.entries == crosswise.grow(words, counted(limits), edit same_rng, budget: 3).entries
}
