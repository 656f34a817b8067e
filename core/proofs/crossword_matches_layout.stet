// Carries the layout's rules over to the finished crossword, which has the caller's symbols and
// counts its rows and columns from the layout's frame.

part of crossword

// A crossword, and all that it was made from.
spec data View<S: Key + Owned + Copy> {
  puzzle: Crossword<S>,
  layout: Layout,
  lists: Lists<S>,
  coded: WordLists,
}

// This is what `finish` does, and each lemma below starts from it.
spec fn View.is_faithful(self) -> Bool {
  frame = @layout.frame()
  (entries, placed) = (@puzzle.entries, @layout.board.entries)
  encodes(@coded, @lists.words, @lists.spares)
    and (every entry in entries {
      @lists.has(entry) and @lists.symbols_of(entry).size == @coded.word(entry.id()).symbols.size
    })
    and entries.count(entry => entry.is_spare) == @layout.spare_count
    and (every original in placed {
      @coded.has(original.word.id) and @coded.word(original.word.id) == original.word
    })
    and @puzzle.rows == frame.rows()
    and @puzzle.columns == frame.columns()
    and @puzzle.crossings == @layout.crossings
    and @puzzle.score == @layout.score()
    and entries.size == placed.size
    and entries.all_distinct(entry => entry.place())
    and (every entry in entries {
      any original in placed { @shows(entry, original) }
    })
    and (every original in placed {
      any entry in entries { @shows(entry, original) }
    })
    and every cell: Cell {
      is_taken_from(@puzzle.symbol_at(cell), cell, entries, @lists)
    }
}

// Whether the symbol is what some entry has in that cell, or is none and no entry covers it.
spec fn is_taken_from<S: Key + Owned + Copy>(
  symbol: S?,
  cell: Cell,
  entries: [Entry],
  lists: Lists<S>,
) -> Bool {
  if symbol is some(found) {
    any entry in entries {
      entry.covers(cell, lists) and lists.symbols_of(entry)[entry.place().offset_of(cell)] == found
    }
  } else {
    every entry in entries { not entry.covers(cell, lists) }
  }
}

spec fn Entry.id(self) -> WordId { WordId { position: @word, is_spare: @is_spare } }

// Whether this is the placed word, in a grid whose first row and column are `top` and `left`.
spec fn Entry.shows(self, placed: Placed, top: Int, left: Int) -> Bool {
  @id() == placed.word.id
    and @direction == placed.place.direction
    and @row == placed.place.row - top
    and @column == placed.place.column - left
}

// Returns the word in the caller's own symbols.
spec fn View.given(self, id: WordId) -> List<S> {
  require @knows(id)

  as_given(id, @lists.words, @lists.spares)
}

spec fn View.knows(self, id: WordId) -> Bool {
  id.position < if id.is_spare { @lists.spares.size } else { @lists.words.size }
}

spec fn View.shows(self, entry: Entry, original: Placed) -> Bool {
  entry.shows(original, @layout.frame().top, @layout.frame().left)
}

// Whether the crossword's cell is the layout's `original`.
spec fn View.lines_up(self, cell: Cell, original: Cell) -> Bool {
  original.row == cell.row + @layout.frame().top
    and original.column == cell.column + @layout.frame().left
}

// A square is filled just if the layout's cell is.
proof fn same_square<S: Key + Owned + Copy>(view: View<S>, cell: Cell, original: Cell) {
  require view.is_faithful(), view.lines_up(cell, original)
  claim view.puzzle.is_filled(cell) == view.layout.board.cells.has(original)

  if view.layout.board.entries.first_where(placed => placed.covers(original)) is some(placed) {
    prove any entry in view.puzzle.entries { entry.covers(cell, view.lists) }
  }

  prove every entry in view.puzzle.entries {
    if entry.covers(cell, view.lists) { view.layout.board.cells.has(original) }
  } by {
    if view.layout.board.entries.first_where(laid => view.shows(entry, laid)) is some(laid) {
      prove laid.covers(original)
    }
  }
}

// A square has a word's symbol just if the layout's cell has that symbol's number.
proof fn same_symbol<S: Key + Owned + Copy>(
  view: View<S>,
  cell: Cell,
  original: Cell,
  word: WordId,
  offset: Size,
) {
  require view.is_faithful(), view.lines_up(cell, original)
  require view.knows(word), offset < view.given(word).size
  claim (view.puzzle.symbol_at(cell) == view.given(word)[offset])
    == (view.layout.board.cells.get(original) == view.coded.word(word).symbols[offset])

  same_square(view, cell, original)
  source = view.puzzle.entries.first_where(
    entry => entry.covers(cell, view.lists)
      and view.puzzle.symbol_at(cell) == view.lists.symbols_of(entry)[entry.place().offset_of(cell)]
  )
  if source is some(entry)
      and view.layout.board.entries.first_where(placed => view.shows(entry, placed))
        is some(placed) {
    along = entry.place().offset_of(cell)
    prove placed.covers(original) and placed.place.offset_of(original) == along
    prove view.layout.board.cells.get(original) == view.coded.word(placed.word.id).symbols[along]
    prove (view.coded.word(placed.word.id).symbols[along] == view.coded.word(word).symbols[offset])
      == (view.given(placed.word.id)[along] == view.given(word)[offset])
  }
}

proof fn entries_are_runs<S: Key + Owned + Copy>(view: View<S>) {
  require view.is_faithful()
  claim view.puzzle.spells_its_entries(view.lists)

  prove every entry in view.puzzle.entries {
    view.lists.has(entry) and view.puzzle.spells(entry.place(), view.lists.symbols_of(entry))
  } by {
    if view.layout.board.entries.first_where(placed => view.shows(entry, placed)) is some(placed) {
      entry_is_run(view, entry, placed)
    }
  }
}

proof fn entry_is_run<S: Key + Owned + Copy>(view: View<S>, entry: Entry, placed: Placed) {
  require view.is_faithful(), view.layout.board.entries.has(placed), view.shows(entry, placed)
  claim view.lists.has(entry) and view.puzzle.spells(entry.place(), view.lists.symbols_of(entry))

  word = view.given(placed.word.id)
  prove is_run(view.layout.board.cells, placed)
  same_square(view, entry.place().cell(-1), placed.place.cell(-1))
  same_square(view, entry.place().cell(word.size), placed.place.cell(word.size))
  prove every cell: Cell {
    if entry.covers(cell, view.lists) {
      view.puzzle.symbol_at(cell) == word[entry.place().offset_of(cell)]
    }
  } by {
    offset = entry.place().offset_of(cell)
    same_symbol(view, cell, placed.place.cell(offset), placed.word.id, offset)
  }
}

proof fn entries_are_inside<S: Key + Owned + Copy>(view: View<S>) {
  require view.is_faithful()
  claim view.puzzle.is_inside_its_grid(view.lists)

  prove every entry in view.puzzle.entries {
    every cell: Cell {
      if entry.covers(cell, view.lists) {
        0 <= cell.row < view.puzzle.rows and 0 <= cell.column < view.puzzle.columns
      }
    }
  }
}

// Returns the layout's place for one of the crossword's.
spec fn View.original(self, place: Place) -> Place {
  require place.is_far_from_edge()

  Place {
    ..place,
    row: place.row + @layout.frame().top,
    column: place.column + @layout.frame().left,
  }
}

proof fn runs_are_entries<S: Key + Owned + Copy>(view: View<S>) {
  require view.is_faithful()
  claim view.puzzle.has_one_entry_per_run()

  prove every place: Place, size: Size {
    if view.puzzle.is_run(place, size) {
      view.puzzle.entries.count(entry => entry.place() == place) == 1
    }
  } by {
    run_is_entry(view, place)
  }
}

proof fn run_is_entry<S: Key + Owned + Copy>(view: View<S>, place: Place) {
  require view.is_faithful(), not view.puzzle.is_filled(place.cell(-1))
  require view.puzzle.is_filled(place.cell(0)), view.puzzle.is_filled(place.cell(1))
  claim view.puzzle.entries.count(entry => entry.place() == place) == 1

  original = view.original(place)
  same_square(view, place.cell(-1), original.cell(-1))
  same_square(view, place.cell(0), original.cell(0))
  same_square(view, place.cell(1), original.cell(1))
  run_starts_an_entry(view.layout.board, original)
  prove any entry in view.puzzle.entries { entry.place() == place }
}

spec fn View.entry_for(self, original: Placed) -> Entry {
  claim if (any entry in @puzzle.entries { @shows(entry, original) }) {
    @puzzle.entries.has(result) and @shows(result, original)
  }

  @puzzle.entries.first_where(entry => @shows(entry, original))
    else Entry { number: 0, word: 0, row: 0, column: 0, direction: :across }
}

// The order is the one in which the layout was laid.
proof fn entries_cross<S: Key + Owned + Copy>(view: View<S>, pins: [Pin]) {
  require view.is_faithful(), are_resolved(pins, view.layout.pins)
  claim view.puzzle.grows_from(pins, view.lists)

  (entries, placed) = (view.puzzle.entries, view.layout.board.entries)
  order = placed.map(original => view.entry_for(original))
  prove every i in 0..placed.size { entries.has(order[i]) and view.shows(order[i], placed[i]) }
  prove every entry in entries { order.has(entry) } by {
    if placed.find_where(original => view.shows(entry, original)) is some(i) {
      prove order[i].place() == entry.place()
      prove order[i] == entry
    }
  }

  prove every j in 0..placed.size {
    every i in 0..j {
      if placed[j].crosses(placed[i]) { order[j].crosses(order[i], view.lists) }
    }
  } by {
    (across, down) = if order[j].direction is :across {
      (order[j], order[i])
    } else {
      (order[i], order[j])
    }

    meeting = Cell { row: across.row, column: down.column }
    prove order[j].covers(meeting, view.lists) and order[i].covers(meeting, view.lists)
  }

  prove every i, pin in pins { order[i].is_at(pin) }
  prove view.puzzle.grows_in(order, pins, view.lists)
}

// A word that has no place in the layout has none in the crossword.
proof fn no_place_is_gained<S: Key + Owned + Copy>(view: View<S>, position: Size) {
  require view.is_faithful(),
    position < view.lists.words.size,
    not view.layout.has_place_for(view.coded.words[position])
  claim not view.puzzle.has_place_for(
    position,
    view.lists,
    view.layout.limits,
    not view.layout.pins.is_empty(),
  )

  word = own_id(position)
  prove every place: Place { not view.could_add(word, place) } by {
    if view.could_add(word, place) {
      if view.puzzle.entries.is_empty() {
        // A first word that fits anywhere fits at the origin.
        prove view.layout.accepts(view.coded.word(word), Place { ..place, row: 0, column: 0 })
      } else {
        same_place(view, word, place, view.original(place))
      }
    }
  }
}

spec fn View.could_add(self, word: WordId, place: Place) -> Bool {
  @knows(word)
    and @puzzle.could_add(@given(word), place, @lists, @layout.limits, not @layout.pins.is_empty())
}

// `grow` only needs one direction of this. The other shows that `could_add` isn't too strict, which
// would make it easy to say that a word has no place.
proof fn same_place<S: Key + Owned + Copy>(
  view: View<S>,
  word: WordId,
  place: Place,
  original: Place,
) {
  require view.is_faithful(), view.knows(word), not view.puzzle.entries.is_empty()
  require view.lines_up(place.cell(0), original.cell(0)), place.direction == original.direction
  claim view.could_add(word, place) == view.layout.accepts(view.coded.word(word), original)

  (cells, size) = (view.layout.board.cells, view.given(word).size)
  same_square(view, place.cell(-1), original.cell(-1))
  same_square(view, place.cell(size), original.cell(size))
  prove every offset in 0..size {
    view.puzzle.is_filled(place.cell(offset)) == cells.has(original.cell(offset))
  } by {
    same_square(view, place.cell(offset), original.cell(offset))
  }

  prove every offset in 0..size {
    if view.could_add(word, place) { symbol_fits(cells, view.coded.word(word), original, offset) }
  } by {
    same_fit(view, word, place, original, offset)
  }

  prove every offset in 0..size {
    if view.layout.accepts(view.coded.word(word), original) {
      view.puzzle.could_write(
        view.given(word)[offset],
        place.cell(offset),
        place.direction,
        view.lists,
      )
    }
  } by {
    fit_can_be_written(view, word, place, original, offset)
  }
}

proof fn fit_can_be_written<S: Key + Owned + Copy>(
  view: View<S>,
  word: WordId,
  place: Place,
  original: Place,
  offset: Size,
) {
  require view.is_faithful(), view.knows(word), offset < view.given(word).size
  require view.lines_up(place.cell(0), original.cell(0)), place.direction == original.direction
  require fits(view.layout.board.cells, view.coded.word(word), original)
  claim view.puzzle.could_write(
    view.given(word)[offset],
    place.cell(offset),
    place.direction,
    view.lists,
  )

  cells = view.layout.board.cells
  prove symbol_fits(cells, view.coded.word(word), original, offset)
  same_square(view, place.cell(offset), original.cell(offset))
  if view.puzzle.is_filled(place.cell(offset)) {
    same_symbol(view, place.cell(offset), original.cell(offset), word, offset)
    prove if offset > 0 {
      symbol_fits(cells, view.coded.word(word), original, offset - 1)
    }

    prove not cells.has(original.cell(offset - 1)) and not cells.has(original.cell(offset + 1))
    prove every placed in view.layout.board.entries {
      if placed.covers(original.cell(offset)) { placed.place.direction != original.direction }
    }
  } else {
    same_square(view, place.flanks(offset).0, original.flanks(offset).0)
    same_square(view, place.flanks(offset).1, original.flanks(offset).1)
  }
}

proof fn same_fit<S: Key + Owned + Copy>(
  view: View<S>,
  word: WordId,
  place: Place,
  original: Place,
  offset: Size,
) {
  require view.is_faithful(), view.knows(word), offset < view.given(word).size
  require view.lines_up(place.cell(0), original.cell(0)), place.direction == original.direction
  require view.puzzle.could_write(
    view.given(word)[offset],
    place.cell(offset),
    place.direction,
    view.lists,
  )
  claim symbol_fits(view.layout.board.cells, view.coded.word(word), original, offset)

  same_square(view, place.cell(offset), original.cell(offset))
  if view.puzzle.is_filled(place.cell(offset)) {
    same_symbol(view, place.cell(offset), original.cell(offset), word, offset)
    prove every placed in view.layout.board.entries {
      if placed.covers(original.cell(offset)) { placed.place.direction != original.direction }
    } by {
      prove view.entry_for(placed).covers(place.cell(offset), view.lists)
    }

    prove original.cell(offset).is_just_before(original.cell(offset + 1), original.direction)
  } else {
    same_square(view, place.flanks(offset).0, original.flanks(offset).0)
    same_square(view, place.flanks(offset).1, original.flanks(offset).1)
  }
}

// Every filled cell has its counterpart, in both directions.
proof fn same_squares<S: Key + Owned + Copy>(view: View<S>) {
  require view.is_faithful()
  claim every cell: Cell {
    if view.puzzle.is_filled(cell) {
      view.layout.board.cells.has(view.on_sheet(cell)) and view.lines_up(cell, view.on_sheet(cell))
    }
  }

  claim every original: Cell {
    if view.layout.board.cells.has(original) {
      view.puzzle.is_filled(view.in_grid(original))
        and view.lines_up(view.in_grid(original), original)
    }
  }

  entries_are_inside(view)
  prove every cell: Cell {
    if view.puzzle.is_filled(cell) {
      view.layout.board.cells.has(view.on_sheet(cell)) and view.lines_up(cell, view.on_sheet(cell))
    }
  } by {
    same_square(view, cell, view.on_sheet(cell))
  }
}

// These two never wrap for a filled cell.
spec fn View.on_sheet(self, cell: Cell) -> Cell {
  Cell {
    row: cell.row +% Int(@layout.frame().top),
    column: cell.column +% Int(@layout.frame().left),
  }
}

spec fn View.in_grid(self, original: Cell) -> Cell {
  Cell {
    row: original.row -% Int(@layout.frame().top),
    column: original.column -% Int(@layout.frame().left),
  }
}

proof fn same_span<S: Key + Owned + Copy>(view: View<S>) {
  require view.is_faithful()
  claim view.puzzle.earns_its_score() and view.puzzle.is_trimmed(not view.layout.pins.is_empty())

  if view.layout.bounds is some(bounds) {
    frame = view.layout.frame()
    span = Bounds {
      top: bounds.top - frame.top,
      left: bounds.left - frame.left,
      bottom: frame.rows(),
      right: frame.columns(),
    }

    same_squares(view)
    prove every placed in view.layout.board.entries {
      view.puzzle.is_filled(view.in_grid(placed.place.cell(0)))
        and view.puzzle.is_filled(view.in_grid(placed.last_cell()))
    } by {
      prove placed.covers(placed.place.cell(0)) and placed.covers(placed.last_cell())
    }

    prove view.puzzle.spans(span)
  } else {
    prove view.puzzle.spans(Bounds { top: 0, left: 0, bottom: 0, right: 0 })
  }
}

proof fn same_crossings<S: Key + Owned + Copy>(view: View<S>) {
  require view.is_faithful()
  claim view.puzzle.counts_its_crossings(view.lists)

  (puzzle, board) = (view.puzzle, view.layout.board)
  same_squares(view)
  (shown, laid) = (puzzle.squares.keys(), board.cells.keys())
  prove every cell: Cell { shown.has(cell) == puzzle.is_filled(cell) }
  prove every cell: Cell { laid.has(cell) == board.cells.has(cell) }
  prove every cell in shown {
    laid.has(view.on_sheet(cell)) and view.in_grid(view.on_sheet(cell)) == cell
  } by {
    prove puzzle.is_filled(cell)
  }

  prove every original in laid {
    shown.has(view.in_grid(original)) and view.on_sheet(view.in_grid(original)) == original
  } by {
    prove board.cells.has(original)
  }

  prove every cell in shown {
    puzzle.is_crossing(cell, view.lists) == board.is_crossing(view.on_sheet(cell))
  } by {
    prove puzzle.is_filled(cell)
    same_crossing(view, cell, view.on_sheet(cell))
  }

  counts_match(
    shown,
    laid,
    cell => view.on_sheet(cell),
    original => view.in_grid(original),
    cell => puzzle.is_crossing(cell, view.lists),
    original => board.is_crossing(original),
  )
}

// Two lists that pair off have the same count, by tests that agree on each pair.
proof fn counts_match(
  xs: [Cell],
  ys: [Cell],
  there: fn(Cell) -> Cell,
  back: fn(Cell) -> Cell,
  f: fn(Cell) -> Bool,
  g: fn(Cell) -> Bool,
) {
  require xs.all_distinct(x => x), ys.all_distinct(y => y)
  require every x in xs {
    ys.has(there(x)) and back(there(x)) == x and f(x) == g(there(x))
  }

  require every y in ys { xs.has(back(y)) and there(back(y)) == y }
  claim xs.count(f) == ys.count(g)

  filter_is(xs, f)
  filter_is(ys, g)
  filter_stays_distinct(xs, f)
  filter_stays_distinct(ys, g)
  pigeonhole(xs.filter(f), there, ys.filter(g))
  pigeonhole(ys.filter(g), back, xs.filter(f))
}

proof fn filter_stays_distinct(xs: [Cell], f: fn(Cell) -> Bool) {
  require xs.all_distinct(x => x)
  claim xs.filter(f).all_distinct(x => x)
}

proof fn same_crossing<S: Key + Owned + Copy>(view: View<S>, cell: Cell, original: Cell) {
  require view.is_faithful(), view.lines_up(cell, original)
  claim view.puzzle.is_crossing(cell, view.lists) == view.layout.board.is_crossing(original)
}
