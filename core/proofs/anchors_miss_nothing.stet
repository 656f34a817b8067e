// Shows that the anchors, measured or not, lead to every place that a word has.

part of growth

spec fn Anchors.has(self, symbol: Symbol, anchor: Anchor) -> Bool {
  @by_symbol.get(symbol) is some(matching) and matching.has(anchor)
}

spec fn Anchors.include(self, others: Anchors) -> Bool {
  every symbol: Symbol, anchor: Anchor {
    if others.has(symbol, anchor) { @has(symbol, anchor) }
  }
}

// Whether every anchor is at one of the layout's symbols.
spec fn Anchors.lie_on(self, layout: Layout) -> Bool {
  every symbol: Symbol, anchor: Anchor {
    if @has(symbol, anchor) { layout.board.cells.has(anchor.place.cell(0)) }
  }
}

spec fn is_blocked(cells: Cells, place: Place, offset: Coordinate) -> Bool {
  not cells.has(place.cell(offset))
    and (cells.has(place.flanks(offset).0) or cells.has(place.flanks(offset).1))
}

// Whether this one of the entry's symbols is at a crossing, or has an anchor with all its room.
spec fn Anchors.account_for(self, entry: Placed, along: Size, cells: Cells) -> Bool {
  along < entry.word.symbols.size
    and (cells.has(entry.place.flanks(along).0)
      or cells.has(entry.place.flanks(along).1)
      or any anchor: Anchor {
        @has(entry.word.symbols[along], anchor)
          and anchor.place.cell(0) == entry.place.cell(along)
          and anchor.place.direction != entry.place.direction
          and (anchor.before == sight or is_blocked(cells, anchor.place, -Int(anchor.before) - 1))
          and (anchor.after == sight or is_blocked(cells, anchor.place, Int(anchor.after) + 1))
      })
}

// Whether this place puts the word's symbol at `offset` on the anchor, which has room for it.
spec fn Anchor.admits(self, word: Word, place: Place, offset: Size) -> Bool {
  @place.cell(0) == place.cell(offset)
    and @place.direction == place.direction
    and @has_room_for(word.symbols.size, offset)
}

spec fn Anchors.admit(self, word: Word, place: Place) -> Bool {
  any offset in 0..word.symbols.size {
    any anchor: Anchor {
      @has(word.symbols[offset], anchor) and anchor.admits(word, place, offset)
    }
  }
}

spec fn Anchor.refuses(self, word: Word, offset: Size, layout: Layout) -> Bool {
  every place: Place {
    if @admits(word, place, offset) { not layout.accepts(word, place) }
  }
}

// Whether the word can't go anywhere that puts this one of its symbols on an anchor with room.
spec fn Anchors.all_refuse(self, word: Word, offset: Size, layout: Layout) -> Bool {
  every anchor: Anchor {
    if word.symbols.get(offset) is some(symbol) and @has(symbol, anchor) {
      anchor.refuses(word, offset, layout)
    }
  }
}

spec fn Anchors.admit_crossers(self, entry: Placed, layout: Layout) -> Bool {
  every word: Word, place: Place {
    if fits(layout.board.cells, word, place) and Placed { word, place }.crosses(entry) {
      @admit(word, place)
    }
  }
}

spec fn Anchors.admit_every_place(self, layout: Layout) -> Bool {
  every word: Word, place: Place {
    if layout.accepts(word, place) { @admit(word, place) }
  }
}

// A first word crosses nothing, so its places need no anchors.
spec fn Anchors.are_up_to_date(self, layout: Layout) -> Bool {
  @lie_on(layout) and (layout.board.entries.is_empty() or @admit_every_place(layout))
}

// Whether any place that the anchors miss crosses an entry that they don't have yet.
spec fn Anchors.trail(self, layout: Layout) -> Bool {
  entries = layout.board.entries
  @entry_count <= entries.size
    and @lie_on(layout)
    and (@entry_count == 0 or every word: Word, place: Place {
      if layout.accepts(word, place) {
        @admit(word, place)
          or any at in @entry_count..entries.size { Placed { word, place }.crosses(entries[at]) }
      }
    })
}

proof fn admitted_places_stay(before: Anchors, after: Anchors) {
  require after.include(before)
  claim every word: Word, place: Place {
    if before.admit(word, place) { after.admit(word, place) }
  }
}

// A word that fits covers no blocked square, so it has room at the anchor where it crosses.
proof fn crosser_is_admitted(
  anchors: Anchors,
  entry: Placed,
  cells: Cells,
  word: Word,
  place: Place,
) {
  require is_run(cells, entry), fits(cells, word, place), Placed { word, place }.crosses(entry)
  require every along in 0..entry.word.symbols.size { anchors.account_for(entry, along, cells) }
  claim anchors.admit(word, place)

  offset = place.offset_of(entry.place.cell(0))
  prove every step in -offset..word.symbols.size - offset {
    every start: Place {
      if start.cell(0) == place.cell(offset) and start.direction == place.direction {
        not is_blocked(cells, start, step)
      }
    }
  } by {
    prove symbol_fits(cells, word, place, offset + step)
  }
}

proof fn anchors_catch_up(before: Anchors, anchors: Anchors, layout: Layout) {
  require before.trail(layout), anchors.include(before)
  require every at in before.entry_count..layout.board.entries.size {
    anchors.admit_crossers(layout.board.entries[at], layout)
  }

  claim layout.board.entries.is_empty() or anchors.admit_every_place(layout)

  admitted_places_stay(before, anchors)
  prove every word: Word, place: Place {
    if not layout.board.entries.is_empty() and layout.accepts(word, place) {
      anchors.admit(word, place)
    }
  } by {
    meeting_is_crossing(layout.board, Placed { word, place })
  }
}

// Whether the layout is the earlier one, with the entry added.
spec fn adds(earlier: Layout, entry: Placed, layout: Layout) -> Bool {
  layout.board.entries == earlier.board.entries + [entry]
    and layout.limits == earlier.limits
    and layout.pins == earlier.pins
    and every cell: Cell {
      layout.board.cells.has(cell) == (earlier.board.cells.has(cell) or entry.covers(cell))
    }
}

proof fn anchors_still_trail(anchors: Anchors, earlier: Layout, entry: Placed, layout: Layout) {
  require adds(earlier, entry, layout), anchors.trail(earlier)
  claim anchors.trail(layout)

  entries = layout.board.entries
  prove every word: Word, place: Place {
    if anchors.entry_count > 0 and layout.accepts(word, place) {
      anchors.admit(word, place) or any at in anchors.entry_count..entries.size {
        Placed { word, place }.crosses(entries[at])
      }
    }
  } by {
    if not Placed { word, place }.crosses(entry) {
      place_is_old(earlier, entry, layout, word, place)
    }
  }
}

// A place that doesn't cross the new entry was there before it.
proof fn place_is_old(earlier: Layout, entry: Placed, layout: Layout, word: Word, place: Place) {
  require adds(earlier, entry, layout), layout.accepts(word, place)
  require not earlier.board.entries.is_empty(), not Placed { word, place }.crosses(entry)
  claim earlier.accepts(word, place)

  cells = layout.board.cells
  prove is_run(cells, entry)
  prove every offset in 0..word.symbols.size { not entry.covers(place.cell(offset)) } by {
    prove symbol_fits(cells, word, place, offset)
    prove offset == 0 or symbol_fits(cells, word, place, offset - 1)
    prove if cells.has(place.cell(offset)) {
      not cells.has(place.cell(offset - 1)) and not cells.has(place.cell(offset + 1))
    }
  }

  prove every offset in 0..word.symbols.size {
    symbol_fits(earlier.board.cells, word, place, offset)
  } by {
    cell = place.cell(offset)
    prove symbol_fits(cells, word, place, offset)
    if earlier.board.entries.first_where(other => other.covers(cell)) is some(other) {
      prove is_run(cells, other) and is_run(earlier.board.cells, other)
    }

    prove earlier.board.cells.get(cell) == cells.get(cell)
  }

  prove meets(earlier.board.cells, word, place)
  bounds_only_grow(earlier, layout)
}

proof fn bounds_only_grow(earlier: Layout, layout: Layout) {
  require every cell: Cell {
    if earlier.board.cells.has(cell) { layout.board.cells.has(cell) }
  }

  claim if earlier.bounds is some(inner) {
    layout.bounds is some(outer)
      and outer.top <= inner.top
      and outer.left <= inner.left
      and inner.bottom <= outer.bottom
      and inner.right <= outer.right
  }

  prove every entry in earlier.board.entries {
    layout.bounds is some(outer)
      and outer.contains(entry.place.cell(0))
      and outer.contains(entry.last_cell())
  } by {
    prove is_run(earlier.board.cells, entry)
    prove earlier.board.cells.has(entry.place.cell(0))
      and earlier.board.cells.has(entry.last_cell())
  }
}
