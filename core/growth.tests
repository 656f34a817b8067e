import random
import ./helpers { across, down, layout_of, word, words }
import ./layout { Limits }

fn attached(start: Layout, list: [Word], seed: Int) -> Layout {
  var layout = start, rng = random.new(seed)
  attach_all(edit layout, list, edit rng)
  layout
}

test "a word with nothing to cross is held back until there is something" (seed: Int) {
  layout = attached(layout_of([]), words(["ABC", "GHI", "EFG", "XYZ", "CDE"]), seed)
  expect layout.board.entries.map(entry => entry.word.index) == [0, 4, 2, 1]
}

test "a word goes where it crosses the most" (seed: Int) {
  start = layout_of([across("CAT", 0, 0), down("COD", 0, 0), across("DOT", 2, 0)])
  expect attached(start, [word("TIT", 3)], seed).board.entries[3] == down("TIT", 0, 2, index: 3)
}

test "with equal crossings, a word goes where the grid stays smallest" (seed: Int) {
  start = layout_of([across("ABC", 0, 0), down("ADE", 0, 0)])
  expect attached(start, [word("CXC", 2)], seed).board.entries[2] == down("CXC", 0, 2, index: 2)
}

test "the first word is turned to fit the limits" (seed: Int) {
  layout = attached(layout_of([], Limits { columns: 1 }), words(["ABC"]), seed)
  expect layout.board.entries == [down("ABC", 0, 0)]
}

test "a long word that shares nothing goes last" (seed: Int) {
  var list = words(["ZZZZZZZZ", "AX", "ABC", "BCY"]), rng = random.new(seed)
  sort_most_crossable_first(edit list, edit rng)
  expect list.map(sorted => sorted.index) == [2, 3, 1, 0]
}
