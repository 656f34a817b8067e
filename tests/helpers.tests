// What the tests in this folder share.

import crosswise { Crossword, Limits, Pin, Shape }
import random { Rng }
import unicode
import ./model { check_rules, spelled }

// A small budget, for a test to generate.
pub type Budget = Int where 0 <= it <= 20

// Grows a crossword from written words, and checks that it keeps every rule. The defaults are
// `grow`'s own.
pub fn grown(
  texts: [Str],
  seed: Int,
  limits: Limits = Limits {},
  pins: [Pin] = [],
  budget: Size = crosswise.default_budget,
  spares: [Str] = [],
  shape: Shape? = none,
) -> Crossword<u8> {
  puzzle = unchecked(spelled(texts), seed, limits, pins, budget, spelled(spares), shape)
  check_rules(puzzle, spelled(texts), limits, pins, spelled(spares))
  puzzle
}

// Just grows it, from words of any symbols. The model only reads bytes, and is too slow for a huge
// grid or a huge word.
pub fn unchecked<S: Key + Owned + Copy>(
  words: [List<S>],
  seed: Int,
  limits: Limits = Limits {},
  pins: [Pin] = [],
  budget: Size = crosswise.default_budget,
  spares: [List<S>] = [],
  shape: Shape? = none,
) -> Crossword<S> {
  var rng = random.new(seed)
  crosswise.grow(words, limits, edit rng, pins, budget, spares, shape)
}

pub fn across(word: Int, row: Int, column: Int) -> Pin {
  Pin { word, row, column, direction: :across }
}

pub fn down(word: Int, row: Int, column: Int) -> Pin { Pin { word, row, column, direction: :down } }

// Returns words of one to five symbols, from an alphabet of this many letters.
pub fn any_words(count: Size, letters: Int, edit rng: Rng) -> List<List<u8>> {
  List.filled_by(count, _ => List.filled_by(rng.between(1, 5), _ => u8(rng.below(letters))))
}

pub fn size_of<S: Owned + Copy>(puzzle: Crossword<S>) -> (Int, Int) {
  (puzzle.rows, puzzle.columns)
}

// Returns the words, the spares and the points.
pub fn score_of<S: Owned + Copy>(puzzle: Crossword<S>) -> (Int, Int, Int) {
  (puzzle.score.words, puzzle.score.spares(), puzzle.score.points)
}

pub fn listed(puzzle: Crossword<u8>, texts: [Str]) -> List<Text> {
  puzzle.entries.map(entry => {
    "{entry.number} {entry.direction.name} {texts[entry.word]} at {entry.row},{entry.column}"
  })
}

// Returns both ends of each range of characters that have a Unicode property.
pub fn samples_of(property: Str) -> List<Char> {
  ends = unicode.property_ranges(property) else panic("Unicode has no such property")
  ends.filter_map(code => Char.of(u32(code)))
}
