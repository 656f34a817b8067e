// Shows that trying a word at every anchor misses none of its places.

part of growth

spec fn has_anchor(anchors: Anchors, symbol: Symbol, cell: Cell, direction: Direction) -> Bool {
  anchors.get(symbol) is some(places)
    and any place in places { place.cell(0) == cell and place.direction == direction }
}

spec fn keeps_anchors(before: Anchors, after: Anchors) -> Bool {
  every symbol: Symbol, cell: Cell, direction: Direction {
    if has_anchor(before, symbol, cell, direction) { has_anchor(after, symbol, cell, direction) }
  }
}

spec fn adds_only(before: Anchors, after: Anchors, entry: Placed) -> Bool {
  every symbol: Symbol, cell: Cell, direction: Direction {
    if has_anchor(after, symbol, cell, direction) {
      has_anchor(before, symbol, cell, direction) or entry.covers(cell)
    }
  }
}

// Whether every anchor is at one of the layout's symbols.
spec fn are_on(anchors: Anchors, layout: Layout) -> Bool {
  every symbol: Symbol, cell: Cell, direction: Direction {
    if has_anchor(anchors, symbol, cell, direction) { layout.board.cells.has(cell) }
  }
}

// Whether there's an anchor at each of the entry's symbols.
spec fn is_anchored(anchors: Anchors, entry: Placed) -> Bool {
  every offset in 0..entry.word.symbols.size {
    has_anchor(
      anchors,
      entry.word.symbols[offset],
      entry.place.cell(offset),
      entry.place.direction.turned(),
    )
  }
}

// Whether the word can't go anywhere that puts this one of its symbols on an anchor.
spec fn refuses_anchors(layout: Layout, anchors: Anchors, word: Word, offset: Size) -> Bool {
  every place: Place {
    if word.symbols.get(offset) is some(symbol)
        and has_anchor(anchors, symbol, place.cell(offset), place.direction) {
      not layout.accepts(word, place)
    }
  }
}

// A place that the layout accepts crosses an entry, and so puts a symbol on one of its anchors.
proof fn places_are_anchored(layout: Layout, anchors: Anchors, word: Word, place: Place) {
  require every entry in layout.board.entries { is_anchored(anchors, entry) }
  require layout.accepts(word, place), not layout.board.entries.is_empty()
  claim any offset in 0..word.symbols.size { not refuses_anchors(layout, anchors, word, offset) }

  added = Placed { word, place }
  meeting_is_crossing(layout.board, added)
  if layout.board.entries.first_where(entry => added.crosses(entry)) is some(crossed) {
    offset = place.offset_of(crossed.place.cell(0))
    along = crossed.place.offset_of(place.cell(0))
    prove place.cell(offset) == crossed.place.cell(along)
    prove layout.board.cells.get(place.cell(offset)) == crossed.word.symbols[along]
    prove word.symbols[offset] == crossed.word.symbols[along]
    prove has_anchor(anchors, word.symbols[offset], place.cell(offset), place.direction)
  }
}
