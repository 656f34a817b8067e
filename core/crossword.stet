// The finished crossword, as the caller sees it.

part proofs/crossword_matches_layout, proofs/crossword_needs_spares, rules/valid_crossword

import ./board { Placed, Word, fits, symbol_fits, run_starts_an_entry, is_run }
import ./encoding { encodes }
import ./geometry { Bounds, Cell, Direction, Place }
import ./layout { Layout, Limits, Score, fits_alone }
import ./pin { Pin }
import ./proofs/pin_resolution { are_resolved }

// A placed word. `word` is its position among the spares if `is_spare`, and otherwise among the
// caller's own words. `row` and `column` are where it starts, counted from 0. An across and a down
// entry that start together share a number.
pub data Entry {
  number: Size,
  word: Size,
  row: Size,
  column: Size,
  direction: Direction,
  is_spare: Bool = false,
}

// One of the caller's own words that found no place. `word` is its position in their list.
pub data LeftOut { word: Size, reason: Reason }

pub table Reason | explanation: Str {
  too_short      | "it has fewer than two symbols"
  too_long       | "it's longer than the limits allow"
  no_crossing    | "there's nowhere for it to cross the others"
}

// A filled square of the grid. It has a number if an entry starts there.
pub data Square<S: Owned> { symbol: S, number: Size? }

// `entries` is in order of number, with across before down. `left_out` and `unused_spares`, which
// holds positions among the spares, are in the supplied order.
pub type Crossword<S: Owned + Copy> {
  pub readonly rows: Size,
  pub readonly columns: Size,
  pub readonly entries: List<Entry>,
  pub readonly left_out: List<LeftOut>,
  pub readonly unused_spares: List<Size>,
  pub readonly crossings: Size,
  pub readonly score: Score,
  squares: Map<Cell, Square<S>>,
}
  // No crossword is too large to draw.
  claim @rows <= 1000 and @columns <= 1000

// Returns none if the square is blank, or outside the grid.
pub fn Crossword.square(self, row: Int, column: Int) -> read Square<S>? {
  claim never panics

  @squares.get(Cell { row, column })
}

// Returns the grid row by row, with none for each blank square.
pub fn Crossword.grid(self) -> List<List<S?>> {
  claim never panics
  claim result.size == @rows
  claim every row, line in result {
    line.size == @columns
      and every column, symbol in line { identical(symbol, @square(row, column)?.symbol) }
  }

  List.filled_by(@rows, row => List.filled_by(@columns, column => @square(row, column)?.symbol))
}

fn Entry.place(self) -> Place { Place { row: @row, column: @column, direction: @direction } }

// The layout's index for this entry, if the caller has this many words of their own.
spec fn Entry.index(self, word_count: Int) -> Int {
  if @is_spare { word_count + @word } else { @word }
}

// Whether this is the placed word, in a grid whose first row and column are `top` and `left`.
spec fn Entry.shows(self, placed: Placed, word_count: Int, top: Int, left: Int) -> Bool {
  @index(word_count) == placed.word.index
    and @is_spare == (placed.word.index >= word_count)
    and @direction == placed.place.direction
    and @row == placed.place.row - top
    and @column == placed.place.column - left
}

// Whether the crossword has entries for just the words and spares that the layout has.
pub spec fn has_the_words_of<S: Owned + Copy>(
  puzzle: Crossword<S>,
  layout: Layout,
  lists: Lists<S>,
) -> Bool {
  (every word in 0..lists.words.size {
    puzzle.times_placed(word, false) == layout.times_placed(word)
  })
    and every spare in 0..lists.spares.size {
      puzzle.times_placed(spare, true) == layout.times_placed(lists.words.size + spare)
    }
}

// The layout's indexes refer to `words` and then `spares`, and `coded` is how it knows them all.
pub fn finish<S: Key + Owned + Copy>(
  layout: Layout,
  words: [List<S>],
  spares: [List<S>],
  coded: ProofOnly<List<Word>>,
) -> Crossword<S> {
  require every entry in layout.board.entries { entry.word.index < words.size + spares.size }

  // This isn't a `proved require`, which each importer would have to prove for its own symbols.
  spec is_grown = encodes(coded, words + spares)
    and (every word in coded { word.is_spare == (word.index >= words.size) })
    and (every pin in layout.pins { not pin.word.is_spare })
    and layout.is_made_of(coded, [])
    and layout.is_full(coded[..words.size])
    and layout.needs_its_spares()
  spec lists = Lists { words, spares }
  spec is_pinned = not layout.pins.is_empty()

  claim never panics
  claim result.score == layout.score() and has_the_words_of(result, layout, lists)
  claim result.rows == layout.frame().rows() and result.columns == layout.frame().columns()
  claim every word in 0..words.size {
    layout.has(word) or any left in result.left_out { left.word == word }
  }

  claim if is_grown {
    result.spells_its_entries(lists) and result.has_one_entry_per_run()
  }

  claim if is_grown {
    result.is_inside_its_grid(lists) and result.is_trimmed(is_pinned)
  }

  claim if is_grown {
    result.earns_its_score() and result.counts_its_crossings(lists)
  }

  claim if is_grown {
    every left in result.left_out {
      not result.has_place_for(left.word, lists, layout.limits, is_pinned)
    }
  }

  claim every pins: List<Pin> {
    if is_grown and are_resolved(pins, layout.pins) {
      result.grows_from(pins, lists) and result.needs_its_spares(pins, lists)
    }
  }

  claim every word in 0..words.size { result.times_listed(word) == 1 }
  claim result.lists_each_spare_once(spares.size)
  claim every left in result.left_out {
    left.word < words.size and left.reason.is_right_for(words[left.word].size, layout.limits)
  }

  claim result.rows <= layout.limits.rows and result.columns <= layout.limits.columns
  claim every pin in layout.pins {
    any entry in result.entries { entry.shows(pin, words.size, 0, 0) }
  }

  frame = layout.frame()
  entries = numbered_entries(layout.board.entries, words.size, frame)
  puzzle = Crossword {
    rows: frame.rows(),
    columns: frame.columns(),
    entries,
    left_out: left_out_words(layout, words),
    unused_spares: unused_spares(layout, words.size, spares.size),
    crossings: layout.crossings,
    score: layout.score(),
    squares: squares_of(entries, words, spares, layout.board.cells.size),
  }

  prove every word in 0..words.size { puzzle.times_listed(word) == 1 } by {
    prove puzzle.entries.count(entry => not entry.is_spare and entry.word == word)
      == puzzle.entries.count(entry => entry.index(words.size) == word)
    prove puzzle.entries.count(entry => entry.index(words.size) == word)
      == layout.times_placed(word)
  }

  prove every spare in 0..spares.size { puzzle.times_spare_listed(spare) == 1 } by {
    index = words.size + spare
    prove puzzle.entries.count(entry => entry.is_spare and entry.word == spare)
      == puzzle.entries.count(entry => entry.index(words.size) == index)
    prove puzzle.entries.count(entry => entry.index(words.size) == index)
      == layout.times_placed(index)
  }

  spec view = View { puzzle, layout, lists, words: words + spares, coded }
  prove if is_grown {
    puzzle.entries.count(entry => entry.is_spare) == layout.spare_count
  } by {
    prove every entry in layout.board.entries {
      entry.word.is_spare == (entry.word.index >= words.size)
    }
  }

  prove if is_grown { view.is_faithful() }
  proof if is_grown {
    entries_are_runs(view)
    runs_are_entries(view)
    entries_are_inside(view)
    same_crossings(view)
    same_span(view)
  }

  prove every pins: List<Pin> {
    if is_grown and are_resolved(pins, layout.pins) {
      puzzle.grows_from(pins, lists) and puzzle.needs_its_spares(pins, lists)
    }
  } by {
    entries_cross(view, pins)
    spares_are_needed(view, pins)
  }

  prove every left in puzzle.left_out {
    if is_grown {
      not puzzle.has_place_for(left.word, lists, layout.limits, is_pinned)
    }
  } by {
    no_place_is_gained(view, left.word)
  }

  puzzle
}

fn numbered_entries(placed: [Placed], word_count: Size, frame: Bounds) -> List<Entry> {
  proved require frame.is_measurable()
  proved require every entry in placed { frame.contains(entry.place.cell(0)) }
  claim result.size == placed.size
  claim if placed.all_distinct(entry => entry.place) { result.all_distinct(entry => entry.place()) }
  claim every entry in result {
    any original in placed { entry.shows(original, word_count, frame.top, frame.left) }
  }

  claim every index: Size {
    result.count(entry => entry.index(word_count) == index)
      == placed.count(entry => entry.word.index == index)
  }

  claim result.count(entry => entry.is_spare)
    == placed.count(entry => entry.word.index >= word_count)
  claim every entry in result { entry.is_spare or entry.word < word_count }

  claim every original in placed {
    any entry in result { entry.shows(original, word_count, frame.top, frame.left) }
  }

  in_reading_order =
    placed.sorted_by(entry => (entry.place.row, entry.place.column, entry.place.direction is :down))
  var entries = List<Entry>(), number: Size = 0
  entries.reserve(placed.size)
  for at, entry in in_reading_order {
    invariant every index: Size {
      entries.count(done => done.index(word_count) == index)
        == in_reading_order[..at].count(done => done.word.index == index)
    }

    invariant entries.size == at
    invariant every i in 0..at {
      entries[i].shows(in_reading_order[i], word_count, frame.top, frame.left)
    }

    place = entry.place
    if at == 0 or in_reading_order[at - 1].place.cell(0) != place.cell(0) { number += 1 }
    is_spare = entry.word.index >= word_count
    entries.push(Entry {
      number,
      word: if is_spare { entry.word.index - word_count } else { entry.word.index },
      row: place.row - frame.top,
      column: place.column - frame.left,
      direction: place.direction,
      is_spare,
    })
  }

  entries
}

fn left_out_words<S: Owned>(layout: Layout, words: [List<S>]) -> List<LeftOut> {
  claim every word in 0..words.size {
    result.count(left => left.word == word) == if layout.has(word) { 0 } else { 1 }
  }

  claim every left in result { not layout.has(left.word) }
  claim every left in result {
    left.word < words.size and left.reason.is_right_for(words[left.word].size, layout.limits)
  }

  var left_out = List<LeftOut>()
  for word, symbols in words {
    invariant every other: Size {
      left_out.count(left => left.word == other)
        == if other >= word or layout.has(other) { 0 } else { 1 }
    }

    if not layout.has(word) {
      left_out.push(LeftOut { word, reason: reason_for(symbols.size, layout.limits) })
    }
  }

  left_out
}

fn unused_spares(layout: Layout, word_count: Size, spare_count: Size) -> List<Size> {
  proved require word_count + spare_count <= Size.largest()
  claim every spare in 0..spare_count {
    result.count(unused => unused == spare) == if layout.has(word_count + spare) { 0 } else { 1 }
  }

  claim every spare in result { spare < spare_count }

  var unused = List<Size>()
  for spare in 0..spare_count {
    invariant every other in 0..spare_count {
      unused.count(done => done == other)
        == if other >= spare or layout.has(word_count + other) { 0 } else { 1 }
    }

    if not layout.has(word_count + spare) { unused.push(spare) }
  }

  unused
}

fn reason_for(size: Size, limits: Limits) -> Reason {
  if size < 2 { return :too_short }
  if fits_alone(size, limits) { :no_crossing } else { :too_long }
}

fn squares_of<S: Key + Owned + Copy>(
  entries: [Entry],
  words: [List<S>],
  spares: [List<S>],
  filled: Size,
) -> Map<Cell, Square<S>> {
  require every entry in entries {
    entry.word < if entry.is_spare { spares.size } else { words.size }
  }

  spec lists = Lists { words, spares }
  claim every cell: Cell {
    is_taken_from(result.get(cell)?.symbol, cell, entries, lists)
  }

  var squares = Map<Cell, Square<S>>()
  squares.reserve(filled)
  for at, entry in entries {
    invariant every cell: Cell {
      is_taken_from(squares.get(cell)?.symbol, cell, entries[..at], lists)
    }

    place = entry.place()
    symbols = if entry.is_spare { spares[entry.word] } else { words[entry.word] }
    spec before = squares
    for offset, symbol in symbols {
      invariant every cell: Cell {
        squares.get(cell)?.symbol
          == if not before.has(cell)
              and entry.covers(cell, lists)
              and place.offset_of(cell) < offset {
                some(symbols[place.offset_of(cell)])
              } else {
                before.get(cell)?.symbol
              }
      }

      edit square = squares.get_or_insert(place.cell(offset), Square { symbol, number: none })
      if offset == 0 { square.number = entry.number }
    }
  }

  squares
}
