// The finished crossword, as the caller sees it.

part rules, showing

import ./board { Placed, Word, fits, symbol_fits, run_starts_an_entry, is_run }
import ./encoding { encodes }
import ./geometry { Bounds, Cell, Direction, Place }
import ./layout { Layout, Limits, Score, fits_alone }
import ./pin { Pin }
import ./pin_rules { are_resolved }

// A placed word. `word` is its position in the list that was supplied, and `row` and `column` are
// where it starts, counted from 0. An across and a down entry that start together share a number.
pub data Entry { number: Size, word: Size, row: Size, column: Size, direction: Direction }

// A word that found no place. `word` is its position in the list that was supplied.
pub data LeftOut { word: Size, reason: Reason }

pub table Reason | explanation: Str {
  too_short      | "it has fewer than two symbols"
  too_long       | "it's longer than the limits allow"
  no_crossing    | "there's nowhere for it to cross the others"
}

// A filled square of the grid. It has a number if an entry starts there.
pub data Square<S: Owned> { symbol: S, number: Size? }

// `entries` is in order of number, with across before down. `left_out` is in the supplied order.
pub type Crossword<S: Owned + Copy> {
  pub readonly rows: Size,
  pub readonly columns: Size,
  pub readonly entries: List<Entry>,
  pub readonly left_out: List<LeftOut>,
  pub readonly crossings: Size,
  pub readonly score: Score,
  squares: Map<Cell, Square<S>>,
}
  // No crossword is too large to draw.
  claim @rows <= 1000 and @columns <= 1000

// Returns none if the square is blank, or outside the grid.
pub fn Crossword.square(self, row: Int, column: Int) -> read Square<S>? {
  claim never panics

  @squares.get(Cell { row, column })
}

// Returns the grid row by row, with none for each blank square.
pub fn Crossword.grid(self) -> List<List<S?>> {
  claim never panics
  claim result.size == @rows
  claim every row, line in result {
    line.size == @columns
      and every column, symbol in line { identical(symbol, @square(row, column)?.symbol) }
  }

  List.filled_by(@rows, row => List.filled_by(@columns, column => @square(row, column)?.symbol))
}

fn Entry.place(self) -> Place { Place { row: @row, column: @column, direction: @direction } }

// Whether this is the placed word, in a grid whose first row and column are `top` and `left`.
spec fn Entry.shows(self, placed: Placed, top: Int, left: Int) -> Bool {
  @word == placed.word.index
    and @direction == placed.place.direction
    and @row == placed.place.row - top
    and @column == placed.place.column - left
}

// `words` is the list that the layout's indexes refer to, and `coded` is how it knows them.
pub fn finish<S: Key + Owned + Copy>(
  layout: Layout,
  words: [List<S>],
  coded: ProofOnly<List<Word>>,
) -> Crossword<S> {
  require every entry in layout.board.entries { entry.word.index < words.size }

  // This isn't a `proved require`, which each importer would have to prove for its own symbols.
  spec is_grown = encodes(coded, words) and layout.is_made_of(coded) and layout.is_full(coded)
  spec is_pinned = not layout.pins.is_empty()

  claim never panics
  claim result.score == layout.score()
  claim if is_grown {
    result.spells_its_entries(words) and result.has_one_entry_per_run()
  }

  claim if is_grown {
    result.is_inside_its_grid(words) and result.is_trimmed(is_pinned)
  }

  claim if is_grown {
    result.earns_its_score() and result.counts_its_crossings(words)
  }

  claim if is_grown {
    every left in result.left_out {
      not result.has_place_for(left.word, words, layout.limits, is_pinned)
    }
  }

  claim every pins: List<Pin> {
    if is_grown and are_resolved(pins, layout.pins) { result.grows_from(pins, words) }
  }

  claim every word in 0..words.size { result.times_listed(word) == 1 }
  claim every left in result.left_out {
    left.word < words.size and left.reason.is_right_for(words[left.word].size, layout.limits)
  }

  claim result.rows <= layout.limits.rows and result.columns <= layout.limits.columns
  claim every pin in layout.pins {
    any entry in result.entries { entry.shows(pin, 0, 0) }
  }

  frame = layout.frame()
  entries = numbered_entries(layout.board.entries, frame)
  puzzle = Crossword {
    rows: frame.rows(),
    columns: frame.columns(),
    entries,
    left_out: left_out_words(layout, words),
    crossings: layout.crossings,
    score: layout.score(),
    squares: squares_of(entries, words),
  }

  spec view = View { puzzle, layout, words, coded }
  prove if is_grown { view.is_faithful() }
  proof if is_grown {
    entries_are_runs(view)
    runs_are_entries(view)
    entries_are_inside(view)
    same_crossings(view)
    same_span(view)
  }

  prove every pins: List<Pin> {
    if is_grown and are_resolved(pins, layout.pins) { puzzle.grows_from(pins, words) }
  } by {
    entries_cross(view, pins)
  }

  prove every left in puzzle.left_out {
    if is_grown {
      not puzzle.has_place_for(left.word, words, layout.limits, is_pinned)
    }
  } by {
    no_place_is_gained(view, left.word)
  }

  puzzle
}

fn numbered_entries(placed: [Placed], frame: Bounds) -> List<Entry> {
  proved require frame.rows() <= 1 << 56 and frame.columns() <= 1 << 56
  proved require every entry in placed { frame.contains(entry.place.cell(0)) }
  claim result.size == placed.size
  claim if placed.all_distinct(entry => entry.place) { result.all_distinct(entry => entry.place()) }
  claim every entry in result {
    any original in placed { entry.shows(original, frame.top, frame.left) }
  }

  claim every word: Size {
    result.count(entry => entry.word == word) == placed.count(entry => entry.word.index == word)
  }

  claim every original in placed {
    any entry in result { entry.shows(original, frame.top, frame.left) }
  }

  in_reading_order =
    placed.sorted_by(entry => (entry.place.row, entry.place.column, entry.place.direction is :down))
  var entries = List<Entry>(), number: Size = 0
  for at, entry in in_reading_order {
    invariant every word: Size {
      entries.count(done => done.word == word)
        == in_reading_order[..at].count(done => done.word.index == word)
    }

    invariant entries.size == at
    invariant every i in 0..at { entries[i].shows(in_reading_order[i], frame.top, frame.left) }

    place = entry.place
    if at == 0 or in_reading_order[at - 1].place.cell(0) != place.cell(0) { number += 1 }
    entries.push(Entry {
      number,
      word: entry.word.index,
      row: place.row - frame.top,
      column: place.column - frame.left,
      direction: place.direction,
    })
  }

  entries
}

fn left_out_words<S: Owned>(layout: Layout, words: [List<S>]) -> List<LeftOut> {
  claim every word in 0..words.size {
    result.count(left => left.word == word) == if layout.has(word) { 0 } else { 1 }
  }

  claim every left in result { not layout.has(left.word) }
  claim every left in result {
    left.word < words.size and left.reason.is_right_for(words[left.word].size, layout.limits)
  }

  var left_out = List<LeftOut>()
  for word, symbols in words {
    invariant every other: Size {
      left_out.count(left => left.word == other)
        == if other >= word or layout.has(other) { 0 } else { 1 }
    }

    if not layout.has(word) {
      left_out.push(LeftOut { word, reason: reason_for(symbols.size, layout.limits) })
    }
  }

  left_out
}

fn reason_for(size: Size, limits: Limits) -> Reason {
  if size < 2 { return :too_short }
  if fits_alone(size, limits) { :no_crossing } else { :too_long }
}

fn squares_of<S: Key + Owned + Copy>(entries: [Entry], words: [List<S>]) -> Map<Cell, Square<S>> {
  require every entry in entries { entry.word < words.size }
  claim every cell: Cell {
    is_taken_from(result.get(cell)?.symbol, cell, entries, words)
  }

  var squares = Map<Cell, Square<S>>()
  for at, entry in entries {
    invariant every cell: Cell {
      is_taken_from(squares.get(cell)?.symbol, cell, entries[..at], words)
    }

    place = entry.place()
    spec before = squares
    for offset, symbol in words[entry.word] {
      invariant every cell: Cell {
        squares.get(cell)?.symbol
          == if not before.has(cell)
              and entry.covers(cell, words)
              and place.offset_of(cell) < offset {
                some(words[entry.word][place.offset_of(cell)])
              } else {
                before.get(cell)?.symbol
              }
      }

      edit square = squares.get_or_insert(place.cell(offset), Square { symbol, number: none })
      if offset == 0 { square.number = entry.number }
    }
  }

  squares
}
