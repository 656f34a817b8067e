// The terms that `grow`'s claims use. They read a finished crossword as its caller can, and know
// nothing of the layout that it came from.

part of crossword

// The caller's own words, and the spares.
pub spec data Lists<S: Owned> { words: List<List<S>>, spares: List<List<S>> }

spec fn Lists.has(self, entry: Entry) -> Bool {
  entry.word < if entry.is_spare { @spares.size } else { @words.size }
}

spec fn Lists.symbols_of(self, entry: Entry) -> List<S> {
  require @has(entry)

  if entry.is_spare { @spares[entry.word] } else { @words[entry.word] }
}

// A limit above 1,000 counts as 1,000.
pub spec fn as_counted(limits: Limits) -> Limits {
  Limits { rows: min(limits.rows, 1000), columns: min(limits.columns, 1000) }
}

// How often a word appears among the entries and the words that were left out.
pub spec fn Crossword.times_listed(self, word: Int) -> Int {
  @entries.count(entry => not entry.is_spare and entry.word == word)
    + @left_out.count(left => left.word == word)
}

// Whether each of this many spares appears once among the entries and the unused spares, and no
// other is listed as unused.
pub spec fn Crossword.lists_each_spare_once(self, spare_count: Int) -> Bool {
  (every spare in @unused_spares { spare < spare_count })
    and every spare in 0..spare_count { @times_spare_listed(spare) == 1 }
}

spec fn Crossword.times_spare_listed(self, spare: Int) -> Int {
  @entries.count(entry => entry.is_spare and entry.word == spare)
    + @unused_spares.count(unused => unused == spare)
}

// Whether both have entries for the same words, and for the same spares.
pub spec fn Crossword.places_the_same(
  self,
  other: Crossword<S>,
  word_count: Int,
  spare_count: Int,
) -> Bool {
  (every word in 0..word_count {
    @times_placed(word, false) == other.times_placed(word, false)
  })
    and every spare in 0..spare_count {
      @times_placed(spare, true) == other.times_placed(spare, true)
    }
}

spec fn Crossword.times_placed(self, word: Int, is_spare: Bool) -> Int {
  @entries.count(entry => entry.is_spare == is_spare and entry.word == word)
}

// Whether each pin has an entry just where it was put.
pub spec fn Crossword.keeps(self, pins: [Pin]) -> Bool {
  every pin in pins {
    any entry in @entries { entry.is_at(pin) }
  }
}

// Whether this is the reason to give for leaving out a word of this size.
pub spec fn Reason.is_right_for(self, size: Int, limits: Limits) -> Bool {
  fits_across = size <= limits.columns and limits.rows >= 1
  fits_down = size <= limits.rows and limits.columns >= 1
  match self {
    :too_short => size < 2
    :too_long => size >= 2 and not fits_across and not fits_down
    :no_crossing => size >= 2 and (fits_across or fits_down)
  }
}

// Whether each entry is a whole run that spells its word, and there are no other symbols.
pub spec fn Crossword.spells_its_entries<S: Key + Owned + Copy>(self, lists: Lists<S>) -> Bool {
  (every entry in @entries {
    lists.has(entry) and @spells(entry.place(), lists.symbols_of(entry))
  })
    and every cell: Cell {
      if @is_filled(cell) {
        any entry in @entries { entry.covers(cell, lists) }
      }
    }
}

// Whether just one entry starts wherever a run does, and in the same direction.
pub spec fn Crossword.has_one_entry_per_run(self) -> Bool {
  every place: Place, size: Size {
    if @is_run(place, size) { @entries.count(entry => entry.place() == place) == 1 }
  }
}

// Whether every entry, and every filled square, is within the rows and columns.
pub spec fn Crossword.is_inside_its_grid(self, lists: Lists<S>) -> Bool {
  every cell: Cell {
    if @is_filled(cell) or (any entry in @entries { entry.covers(cell, lists) }) {
      0 <= cell.row < @rows and 0 <= cell.column < @columns
    }
  }
}

// Whether the entries can be put in an order that starts with the pins, and in which each one after
// those, or after the first, crosses an earlier one.
pub spec fn Crossword.grows_from(self, pins: [Pin], lists: Lists<S>) -> Bool {
  any order: List<Entry> { @grows_in(order, pins, lists) }
}

spec fn Crossword.grows_in(self, order: [Entry], pins: [Pin], lists: Lists<S>) -> Bool {
  order.size == @entries.size
    and (every entry in @entries { order.has(entry) })
    and (every entry in order { @entries.has(entry) })
    and pins.size <= order.size
    and (every i, pin in pins { order[i].is_at(pin) })
    and every j in max(pins.size, 1)..order.size {
      any i in 0..j { order[j].crosses(order[i], lists) }
    }
}

spec fn Entry.is_at(self, pin: Pin) -> Bool {
  not @is_spare
    and @word == pin.word
    and @row == pin.row
    and @column == pin.column
    and @direction == pin.direction
}

spec fn Entry.crosses<S: Owned>(self, other: Entry, lists: Lists<S>) -> Bool {
  @direction != other.direction
    and any cell: Cell { @covers(cell, lists) and other.covers(cell, lists) }
}

// Whether taking out any one spare, with the squares that only it fills, would break a rule.
pub spec fn Crossword.needs_its_spares(self, pins: [Pin], lists: Lists<S>) -> Bool {
  every spare in @entries {
    if spare.is_spare { @needs(spare, pins, lists) }
  }
}

spec fn Crossword.needs(self, spare: Entry, pins: [Pin], lists: Lists<S>) -> Bool {
  @leaves_a_run(spare, lists) or any held: List<Entry> { @is_cut_by(spare, held, pins, lists) }
}

// Whether two of the spare's squares in a row would stay filled, as a run that's no entry.
spec fn Crossword.leaves_a_run(self, spare: Entry, lists: Lists<S>) -> Bool {
  any cell: Cell, next: Cell {
    cell.is_just_before(next, spare.direction)
      and @is_shared(cell, spare, lists)
      and @is_shared(next, spare, lists)
  }
}

spec fn Crossword.is_shared(self, cell: Cell, spare: Entry, lists: Lists<S>) -> Bool {
  spare.covers(cell, lists)
    and any other in @entries { other != spare and other.covers(cell, lists) }
}

// Whether `held` is some of the other entries, but not all, that has every pin, and that nothing
// but the spare crosses from outside.
spec fn Crossword.is_cut_by(
  self,
  spare: Entry,
  held: [Entry],
  pins: [Pin],
  lists: Lists<S>,
) -> Bool {
  held.size > 0
    and (every entry in held { entry != spare and @entries.has(entry) })
    and (any entry in @entries { entry != spare and not held.has(entry) })
    and (every pin in pins {
      any entry in held { entry.is_at(pin) }
    })
    and every entry in held {
      every other in @entries {
        if other != spare and entry.crosses(other, lists) { held.has(other) }
      }
    }
}

// Whether the word could be added to the crossword as it stands.
pub spec fn Crossword.has_place_for<S: Key + Owned + Copy>(
  self,
  word: Int,
  lists: Lists<S>,
  limits: Limits,
  is_pinned: Bool,
) -> Bool {
  0 <= word < lists.words.size and any place: Place {
    @could_add(lists.words[word], place, lists, limits, is_pinned)
  }
}

spec fn Crossword.could_add<S: Key + Owned + Copy>(
  self,
  word: List<S>,
  place: Place,
  lists: Lists<S>,
  limits: Limits,
  is_pinned: Bool,
) -> Bool {
  word.size >= 2
    and @has_room_for(place, word.size, limits, is_pinned)
    and not @is_filled(place.cell(-1))
    and not @is_filled(place.cell(word.size))
    and (every offset in 0..word.size {
      @could_write(word[offset], place.cell(offset), place.direction, lists)
    })
    and (@entries.is_empty() or any offset in 0..word.size { @is_filled(place.cell(offset)) })
}

// Without pins, the grid can also gain rows above and columns to the left.
spec fn Crossword.has_room_for(
  self,
  place: Place,
  size: Size,
  limits: Limits,
  is_pinned: Bool,
) -> Bool {
  last = place.cell(size - 1)
  max(@rows, last.row + 1) - min(0, place.row) <= limits.rows
    and max(@columns, last.column + 1) - min(0, place.column) <= limits.columns
    and (not is_pinned or (place.row >= 0 and place.column >= 0))
}

// A word may cross an entry at the same symbol, or fill a square that has blanks on both sides.
spec fn Crossword.could_write<S: Key + Owned + Copy>(
  self,
  symbol: S,
  cell: Cell,
  direction: Direction,
  lists: Lists<S>,
) -> Bool {
  if @symbol_at(cell) is some(found) {
    found == symbol and every entry in @entries {
      if entry.covers(cell, lists) { entry.direction != direction }
    }
  } else {
    every side: Cell {
      if side.is_just_before(cell, direction.turned())
          or cell.is_just_before(side, direction.turned()) {
        not @is_filled(side)
      }
    }
  }
}

// Whether `crossings` is the number of squares that an across and a down entry share.
pub spec fn Crossword.counts_its_crossings(self, lists: Lists<S>) -> Bool {
  @crossings == @squares.keys().count(cell => @is_crossing(cell, lists))
}

spec fn Crossword.is_crossing(self, cell: Cell, lists: Lists<S>) -> Bool {
  (any entry in @entries { entry.direction is :across and entry.covers(cell, lists) })
    and any entry in @entries { entry.direction is :down and entry.covers(cell, lists) }
}

// Whether the score counts the caller's own entries and the spares, with two points for each
// crossing, less one for each row and column that the symbols span.
pub spec fn Crossword.earns_its_score(self) -> Bool {
  @score.words == @entries.count(entry => not entry.is_spare)
    and @score.spares() == @entries.count(entry => entry.is_spare)
    and any span: Bounds {
      @spans(span)
        and @score.points == 2 * @crossings - (span.bottom - span.top) - (span.right - span.left)
    }
}

// Whether the grid has no blank margin, except above and to the left if there are pins.
pub spec fn Crossword.is_trimmed(self, is_pinned: Bool) -> Bool {
  any span: Bounds {
    @spans(span)
      and span.bottom == @rows
      and span.right == @columns
      and (is_pinned or (span.top == 0 and span.left == 0))
  }
}

// Whether this is the smallest rectangle that has all the symbols.
spec fn Crossword.spans(self, span: Bounds) -> Bool {
  if @entries.is_empty() {
    return span == Bounds { top: 0, left: 0, bottom: 0, right: 0 }
  }

  (every cell: Cell {
    if @is_filled(cell) { span.contains(cell) }
  })
    and (any cell: Cell { @is_filled(cell) and cell.row == span.top })
    and (any cell: Cell { @is_filled(cell) and cell.column == span.left })
    and (any cell: Cell { @is_filled(cell) and cell.row == span.bottom - 1 })
    and any cell: Cell { @is_filled(cell) and cell.column == span.right - 1 }
}

spec fn Crossword.symbol_at(self, cell: Cell) -> S? { @square(cell.row, cell.column)?.symbol }

spec fn Crossword.is_filled(self, cell: Cell) -> Bool { @symbol_at(cell) is not none }

// Whether this many squares, two or more, are filled, with a blank at each end.
spec fn Crossword.is_run(self, place: Place, size: Size) -> Bool {
  size >= 2
    and not @is_filled(place.cell(-1))
    and not @is_filled(place.cell(size))
    and every cell: Cell {
      if place.is_in_line_with(cell) and 0 <= place.offset_of(cell) < size { @is_filled(cell) }
    }
}

spec fn Crossword.spells<S: Key + Owned + Copy>(self, place: Place, word: List<S>) -> Bool {
  @is_run(place, word.size) and every cell: Cell {
    if place.is_in_line_with(cell) and 0 <= place.offset_of(cell) < word.size {
      @symbol_at(cell) == word[place.offset_of(cell)]
    }
  }
}

spec fn Entry.covers<S: Owned>(self, cell: Cell, lists: Lists<S>) -> Bool {
  lists.has(self)
    and @place().is_in_line_with(cell)
    and 0 <= @place().offset_of(cell) < lists.symbols_of(self).size
}
