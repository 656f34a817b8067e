import random
import ./helpers { across, down, layout_of, placed_in, spare, spares, word, words }
import ./layout { Limits }

fn attached(start: Layout, list: [Word], seed: Int) -> Layout {
  var layout = start, rng = random.new(seed)
  attach_all(edit layout, list, edit rng)
  layout
}

test "a word with nothing to cross is held back until there is something" (seed: Int) {
  layout = attached(layout_of([]), words(["ABC", "GHI", "EFG", "XYZ", "CDE"]), seed)
  expect placed_in(layout) == [0, 4, 2, 1]
}

test "a word goes where it crosses the most" (seed: Int) {
  start = layout_of([across("CAT", 0, 0), down("COD", 0, 0), across("DOT", 2, 0)])
  expect attached(start, [word("TIT", 3)], seed).board.entries[3] == down("TIT", 0, 2, position: 3)
}

test "with equal crossings, a word goes where the grid stays smallest" (seed: Int) {
  start = layout_of([across("ABC", 0, 0), down("ADE", 0, 0)])
  expect attached(start, [word("CXC", 2)], seed).board.entries[2] == down("CXC", 0, 2, position: 2)
}

test "the first word is turned to fit the limits" (seed: Int) {
  layout = attached(layout_of([], Limits { columns: 1 }), words(["ABC"]), seed)
  expect layout.board.entries == [down("ABC", 0, 0)]
}

test "a long word that shares nothing goes last" (seed: Int) {
  var list = words(["ZZZZZZZZ", "AX", "ABC", "BCY"]), rng = random.new(seed)
  sort_most_crossable_first(edit list, edit rng)
  expect list.map(sorted => sorted.id.position) == [2, 3, 1, 0]
}

fn linked(start: List<Placed>, texts: [Str], spare_texts: [Str], seed: Int) -> List<Int> {
  var layout = layout_of(start), rng = random.new(seed)
  link_all(edit layout, words(texts), spares(spare_texts), edit rng)
  placed_in(layout)
}

test "a spare is only added to let a word in" (seed: Int) {
  expect linked([], ["CAT", "DOG"], ["ACT", "TOAD", "GUM"], seed) == [0, 101, 1]
  expect linked([], ["CAT", "TAP"], ["ACT", "TOAD"], seed) == [0, 1]
  expect linked([], ["CAT", "FUN"], ["ACT", "TOAD"], seed) == [0]
  expect linked([], [], ["ACT", "TOAD"], seed) == []
}

test "a word may cross a spare right beside the entry that holds it" (seed: Int) {
  expect linked([], ["CAT", "OWL"], ["TO"], seed) == [0, 100, 1]
}

test "one spare links several words, and a linked word can hold the next spare" (seed: Int) {
  expect linked([], ["AB", "CD", "EF"], ["AXCXE"], seed) == [0, 100, 1, 2]
  expect linked([], ["AB", "CXD", "EF"], ["DYE", "BYC"], seed) == [0, 101, 1, 100, 2]
}

test "taking out a spare makes room for a word" (seed: Int) {
  start = [across("CAT", 0, 0), spare(down("ASK", 0, 1))]
  expect linked(start, ["CAT", "XYZ", "TOP"], [], seed) == [0, 2]
}

test "a layout could gain a word that has a place, by itself or after one spare" {
  cat = layout_of([across("CAT", 0, 0)])
  expect could_gain_a_word(cat, words(["CAT", "DOG", "TAP"]), [])
  expect could_gain_a_word(cat, words(["CAT", "DOG"]), spares(["GUM", "TOAD"]))
  expect not could_gain_a_word(cat, words(["CAT"]), spares(["TOAD"]))
  expect not could_gain_a_word(cat, words(["CAT", "DOG"]), spares(["GUM", "ACT"]))
  expect not could_gain_a_word(cat, words(["CAT", "FUN"]), spares(["TOE", "ELF"]))
}

test "a layout can't gain a word whose places are all past the limits" {
  cat = layout_of([across("CAT", 0, 0)], Limits { rows: 4, columns: 3 })
  expect not could_gain_a_word(cat, words(["CAT", "TIGER", "DOVE"]), spares(["TOAD"]))
}
