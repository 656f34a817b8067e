// The finished crossword, as the caller sees it.

part proofs/crossword_matches_layout, proofs/crossword_needs_spares, proofs/finished_crossword
part rules/valid_crossword

import ./board { Placed, WordId, fits, is_run, own_id, run_starts_an_entry, spare_id, symbol_fits }
import ./encoding { WordLists, as_given, encodes }
import ./geometry { Bounds, Cell, Direction, Place }
import ./layout { Layout, Limits, Score, fits_alone }
import ./pin { Pin }
import ./proofs/pin_resolution { are_resolved }

// A placed word. `word` is its position among the spares if `is_spare`, and otherwise among the
// caller's own words. `row` and `column` are where it starts, counted from 0. An across and a down
// entry that start together share a number.
pub data Entry {
  number: Size,
  word: Size,
  row: Size,
  column: Size,
  direction: Direction,
  is_spare: Bool = false,
}

// One of the caller's own words that found no place. `word` is its position in their list.
pub data LeftOut { word: Size, reason: Reason }

pub table Reason | explanation: Str {
  too_short      | "it has fewer than two symbols"
  too_long       | "it's longer than the limits allow"
  no_crossing    | "there's nowhere for it to cross the others"
}

// A filled square of the grid. It has a number if an entry starts there.
pub data Square<S: Owned> { symbol: S, number: Size? }

// `entries` is in order of number, with across before down. `left_out` and `unused_spares`, which
// holds positions among the spares, are in the supplied order.
pub type Crossword<S: Owned + Copy> {
  pub readonly rows: Size,
  pub readonly columns: Size,
  pub readonly entries: List<Entry>,
  pub readonly left_out: List<LeftOut>,
  pub readonly unused_spares: List<Size>,
  pub readonly crossings: Size,
  pub readonly score: Score,
  squares: Map<Cell, Square<S>>,
}
  // No crossword is too large to draw.
  claim @rows <= 1000 and @columns <= 1000

// Returns none if the square is blank, or outside the grid.
pub fn Crossword.square(self, row: Int, column: Int) -> read Square<S>? {
  claim never panics

  @squares.get(Cell { row, column })
}

// Returns the grid row by row, with none for each blank square.
pub fn Crossword.grid(self) -> List<List<S?>> {
  claim never panics
  claim result.size == @rows
  claim every row, line in result {
    line.size == @columns
      and every column, symbol in line { identical(symbol, @square(row, column)?.symbol) }
  }

  List.filled_by(@rows, row => List.filled_by(@columns, column => @square(row, column)?.symbol))
}

fn Entry.place(self) -> Place { Place { row: @row, column: @column, direction: @direction } }

// Turns a finished layout back into the caller's symbols. `coded` is how the layout knows them.
pub fn finish<S: Key + Owned + Copy>(
  layout: Layout,
  words: [List<S>],
  spares: [List<S>],
  coded: ProofOnly<WordLists>,
) -> Crossword<S> {
  require every entry in layout.board.entries {
    entry.word.id.position < if entry.word.id.is_spare { spares.size } else { words.size }
  }

  spec lists = Lists { words, spares }
  claim never panics
  claim has_the_words_of(result, layout) and sums_up(result, layout, lists)

  // This isn't a `proved require`, which each importer would have to prove for its own symbols.
  claim if is_grown(layout, coded, lists) { keeps_the_rules(result, layout, lists) }

  frame = layout.frame()
  entries = numbered_entries(layout.board.entries, frame)
  puzzle = Crossword {
    rows: frame.rows(),
    columns: frame.columns(),
    entries,
    left_out: left_out_words(layout, words),
    unused_spares: unused_spares(layout, spares.size),
    crossings: layout.crossings,
    score: layout.score(),
    squares: squares_of(entries, words, spares, layout.board.cells.size),
  }

  proof each_word_is_listed_once(puzzle, layout, words.size, spares.size)
  proof if is_grown(layout, coded, lists) {
    rules_carry_over(View { puzzle, layout, lists, coded })
  }

  puzzle
}

fn numbered_entries(placed: [Placed], frame: Bounds) -> List<Entry> {
  proved require frame.has_sizes_for_sides()
  proved require every entry in placed { frame.contains(entry.place.cell(0)) }
  claim result.size == placed.size
  claim if placed.all_distinct(entry => entry.place) { result.all_distinct(entry => entry.place()) }
  claim every entry in result {
    any original in placed { entry.shows(original, frame.top, frame.left) }
  }

  claim every id: WordId {
    result.count(entry => entry.id() == id) == placed.count(entry => entry.word.id == id)
  }

  claim result.count(entry => entry.is_spare) == placed.count(entry => entry.word.id.is_spare)

  claim every original in placed {
    any entry in result { entry.shows(original, frame.top, frame.left) }
  }

  in_reading_order =
    placed.sorted_by(entry => (entry.place.row, entry.place.column, entry.place.direction is :down))
  var entries = List<Entry>(), number: Size = 0
  entries.reserve(placed.size)
  for at, entry in in_reading_order {
    invariant every id: WordId {
      entries.count(done => done.id() == id)
        == in_reading_order[..at].count(done => done.word.id == id)
    }

    invariant entries.size == at
    invariant every i in 0..at { entries[i].shows(in_reading_order[i], frame.top, frame.left) }

    place = entry.place
    if at == 0 or in_reading_order[at - 1].place.cell(0) != place.cell(0) { number += 1 }
    entries.push(Entry {
      number,
      word: entry.word.id.position,
      row: place.row - frame.top,
      column: place.column - frame.left,
      direction: place.direction,
      is_spare: entry.word.id.is_spare,
    })
  }

  entries
}

fn left_out_words<S: Owned>(layout: Layout, words: [List<S>]) -> List<LeftOut> {
  claim every word in 0..words.size {
    result.count(left => left.word == word) == if layout.has(own_id(word)) { 0 } else { 1 }
  }

  claim every left in result { not layout.has(own_id(left.word)) }
  claim every left in result {
    left.word < words.size and left.reason.is_right_for(words[left.word].size, layout.limits)
  }

  var left_out = List<LeftOut>()
  for word, symbols in words {
    invariant every other: Size {
      left_out.count(left => left.word == other)
        == if other >= word or layout.has(own_id(other)) { 0 } else { 1 }
    }

    if not layout.has(own_id(word)) {
      left_out.push(LeftOut { word, reason: reason_for(symbols.size, layout.limits) })
    }
  }

  left_out
}

fn unused_spares(layout: Layout, spare_count: Size) -> List<Size> {
  claim every spare in 0..spare_count {
    result.count(unused => unused == spare) == if layout.has(spare_id(spare)) { 0 } else { 1 }
  }

  claim every spare in result { spare < spare_count }

  var unused = List<Size>()
  for spare in 0..spare_count {
    invariant every other in 0..spare_count {
      unused.count(done => done == other)
        == if other >= spare or layout.has(spare_id(other)) { 0 } else { 1 }
    }

    if not layout.has(spare_id(spare)) { unused.push(spare) }
  }

  unused
}

fn reason_for(size: Size, limits: Limits) -> Reason {
  if size < 2 { return :too_short }
  if fits_alone(size, limits) { :no_crossing } else { :too_long }
}

fn squares_of<S: Key + Owned + Copy>(
  entries: [Entry],
  words: [List<S>],
  spares: [List<S>],
  filled: Size,
) -> Map<Cell, Square<S>> {
  require every entry in entries {
    entry.word < if entry.is_spare { spares.size } else { words.size }
  }

  spec lists = Lists { words, spares }
  claim every cell: Cell {
    is_taken_from(result.get(cell)?.symbol, cell, entries, lists)
  }

  var squares = Map<Cell, Square<S>>()
  squares.reserve(filled)
  for at, entry in entries {
    invariant every cell: Cell {
      is_taken_from(squares.get(cell)?.symbol, cell, entries[..at], lists)
    }

    place = entry.place()
    symbols = if entry.is_spare { spares[entry.word] } else { words[entry.word] }
    spec before = squares
    for offset, symbol in symbols {
      invariant every cell: Cell {
        squares.get(cell)?.symbol
          == if not before.has(cell)
              and entry.covers(cell, lists)
              and place.offset_of(cell) < offset {
                some(symbols[place.offset_of(cell)])
              } else {
                before.get(cell)?.symbol
              }
      }

      edit square = squares.get_or_insert(place.cell(offset), Square { symbol, number: none })
      if offset == 0 { square.number = entry.number }
    }
  }

  squares
}
