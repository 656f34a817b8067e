// Shows that the openings rule out none of a word's places.

part of growth

spec fn has_opening(openings: Openings, symbol: Symbol, opening: Opening) -> Bool {
  openings.get(symbol) is some(matching) and matching.has(opening)
}

spec fn keeps_openings(before: Openings, after: Openings) -> Bool {
  every symbol: Symbol, opening: Opening {
    if has_opening(before, symbol, opening) { has_opening(after, symbol, opening) }
  }
}

// Whether every opening is at one of the layout's symbols.
spec fn lie_on(openings: Openings, layout: Layout) -> Bool {
  every symbol: Symbol, opening: Opening {
    if has_opening(openings, symbol, opening) { layout.board.cells.has(opening.anchor.cell(0)) }
  }
}

spec fn is_blocked(cells: Cells, place: Place, offset: Coordinate) -> Bool {
  not cells.has(place.cell(offset))
    and (cells.has(place.flanks(offset).0) or cells.has(place.flanks(offset).1))
}

// Whether this one of the entry's symbols is at a crossing, or has an opening with all its room.
spec fn is_measured(openings: Openings, entry: Placed, along: Size, cells: Cells) -> Bool {
  along < entry.word.symbols.size
    and (cells.has(entry.place.flanks(along).0)
      or cells.has(entry.place.flanks(along).1)
      or any opening: Opening {
        has_opening(openings, entry.word.symbols[along], opening)
          and opening.anchor.cell(0) == entry.place.cell(along)
          and opening.anchor.direction != entry.place.direction
          and (opening.before == endless_room
            or is_blocked(cells, opening.anchor, -opening.before - 1))
          and (opening.after == endless_room
            or is_blocked(cells, opening.anchor, opening.after + 1))
      })
}

// Whether this place puts the word's symbol at `offset` on the opening, which has room for it.
spec fn Opening.admits(self, word: Word, place: Place, offset: Size) -> Bool {
  @anchor.cell(0) == place.cell(offset)
    and @anchor.direction == place.direction
    and @has_room_for(word.symbols.size, offset)
}

spec fn admit(openings: Openings, word: Word, place: Place) -> Bool {
  any offset in 0..word.symbols.size {
    any opening: Opening {
      has_opening(openings, word.symbols[offset], opening) and opening.admits(word, place, offset)
    }
  }
}

spec fn refuses(layout: Layout, opening: Opening, word: Word, offset: Size) -> Bool {
  every place: Place {
    if opening.admits(word, place, offset) { not layout.accepts(word, place) }
  }
}

spec fn admit_crossers(openings: Openings, entry: Placed, layout: Layout) -> Bool {
  every word: Word, place: Place {
    if fits(layout.board.cells, word, place) and Placed { word, place }.crosses(entry) {
      admit(openings, word, place)
    }
  }
}

spec fn admit_every_place(openings: Openings, layout: Layout) -> Bool {
  every word: Word, place: Place {
    if layout.accepts(word, place) { admit(openings, word, place) }
  }
}

// A first word crosses nothing, so no openings are up to date for an empty layout.
spec fn are_up_to_date(openings: Openings, layout: Layout) -> Bool {
  not layout.board.entries.is_empty()
    and lie_on(openings, layout)
    and admit_every_place(openings, layout)
}

proof fn admitted_places_stay(before: Openings, after: Openings) {
  require keeps_openings(before, after)
  claim every word: Word, place: Place {
    if admit(before, word, place) { admit(after, word, place) }
  }
}

// A word that fits covers no blocked square, so it has room at the opening where it crosses.
proof fn crosser_is_admitted(
  openings: Openings,
  entry: Placed,
  cells: Cells,
  word: Word,
  place: Place,
) {
  require is_run(cells, entry), fits(cells, word, place), Placed { word, place }.crosses(entry)
  require every along in 0..entry.word.symbols.size { is_measured(openings, entry, along, cells) }
  claim admit(openings, word, place)

  offset = place.offset_of(entry.place.cell(0))
  prove every step in -offset..word.symbols.size - offset {
    every anchor: Place {
      if anchor.cell(0) == place.cell(offset) and anchor.direction == place.direction {
        not is_blocked(cells, anchor, step)
      }
    }
  } by {
    prove symbol_fits(cells, word, place, offset + step)
  }
}

proof fn every_place_crosses(openings: Openings, layout: Layout) {
  require not layout.board.entries.is_empty()
  require every entry in layout.board.entries { admit_crossers(openings, entry, layout) }
  claim admit_every_place(openings, layout)

  prove every word: Word, place: Place {
    if layout.accepts(word, place) { admit(openings, word, place) }
  } by {
    meeting_is_crossing(layout.board, Placed { word, place })
  }
}

// Whether the layout is the earlier one, with the entry added.
spec fn adds(earlier: Layout, entry: Placed, layout: Layout) -> Bool {
  not earlier.board.entries.is_empty()
    and layout.board.entries == earlier.board.entries + [entry]
    and layout.limits == earlier.limits
    and layout.pins == earlier.pins
    and every cell: Cell {
      layout.board.cells.has(cell) == (earlier.board.cells.has(cell) or entry.covers(cell))
    }
}

// Measuring just the new entry keeps the openings up to date.
proof fn openings_keep_up(
  before: Openings,
  openings: Openings,
  earlier: Layout,
  entry: Placed,
  layout: Layout,
) {
  require adds(earlier, entry, layout), admit_every_place(before, earlier)
  require keeps_openings(before, openings), admit_crossers(openings, entry, layout)
  claim admit_every_place(openings, layout)

  prove every word: Word, place: Place {
    if layout.accepts(word, place) { admit(openings, word, place) }
  } by {
    if not Placed { word, place }.crosses(entry) {
      place_is_old(earlier, entry, layout, word, place)
    }
  }
}

// A place that doesn't cross the new entry was there before it.
proof fn place_is_old(earlier: Layout, entry: Placed, layout: Layout, word: Word, place: Place) {
  require adds(earlier, entry, layout), layout.accepts(word, place)
  require not Placed { word, place }.crosses(entry)
  claim earlier.accepts(word, place)

  cells = layout.board.cells
  prove is_run(cells, entry)
  prove every offset in 0..word.symbols.size { not entry.covers(place.cell(offset)) } by {
    prove symbol_fits(cells, word, place, offset)
    prove offset == 0 or symbol_fits(cells, word, place, offset - 1)
    prove if cells.has(place.cell(offset)) {
      not cells.has(place.cell(offset - 1)) and not cells.has(place.cell(offset + 1))
    }
  }

  prove every offset in 0..word.symbols.size {
    symbol_fits(earlier.board.cells, word, place, offset)
  } by {
    cell = place.cell(offset)
    prove symbol_fits(cells, word, place, offset)
    if earlier.board.entries.first_where(other => other.covers(cell)) is some(other) {
      prove is_run(cells, other) and is_run(earlier.board.cells, other)
    }

    prove earlier.board.cells.get(cell) == cells.get(cell)
  }

  prove meets(earlier.board.cells, word, place)
  bounds_only_grow(earlier, layout)
}

proof fn bounds_only_grow(earlier: Layout, layout: Layout) {
  require every cell: Cell {
    if earlier.board.cells.has(cell) { layout.board.cells.has(cell) }
  }

  claim if earlier.bounds is some(inner) {
    layout.bounds is some(outer)
      and outer.top <= inner.top
      and outer.left <= inner.left
      and inner.bottom <= outer.bottom
      and inner.right <= outer.right
  }

  prove every entry in earlier.board.entries {
    layout.bounds is some(outer)
      and outer.contains(entry.place.cell(0))
      and outer.contains(entry.last_cell())
  } by {
    prove is_run(earlier.board.cells, entry)
    prove earlier.board.cells.has(entry.place.cell(0))
      and earlier.board.cells.has(entry.last_cell())
  }
}
