// Shows that a board's crossings can be counted without reading it, as the symbols that its
// entries have, less the cells that they fill.

part of board

// The number of cells that are read both across and down.
pub spec fn Board.crossings(self) -> Int { @cells.keys().count(cell => @is_crossing(cell)) }

pub spec fn Board.is_crossing(self, cell: Cell) -> Bool {
  is_read(@entries, cell, :across) and is_read(@entries, cell, :down)
}

spec fn symbols_in(entries: [Placed]) -> Int { entries.sum(entry => entry.word.symbols.size) }

pub proof fn each_crossing_saves_a_cell(board: Board) {
  claim board.crossings() == symbols_in(board.entries) - board.cells.size
  claim 0 <= board.crossings() <= board.cells.size

  // Count the symbols cell by cell: there's one in each, and a second at a crossing.
  filled = board.cells.keys()
  symbols_by_cell(board.entries, filled)
  prove every cell in filled {
    board.entries.count(entry => entry.covers(cell)) == 1 + Int(board.is_crossing(cell))
  } by {
    entries_through(board, cell)
  }
}

proof fn symbols_by_cell(entries: [Placed], cells: [Cell]) {
  require cells.all_distinct(cell => cell)
  require every entry in entries {
    every cell: Cell {
      if entry.covers(cell) { cells.has(cell) }
    }
  }

  claim symbols_in(entries) == cells.sum(cell => entries.count(entry => entry.covers(cell)))

  if entries.last() is some(last) {
    rest = entries[..entries.size - 1]
    symbols_by_cell(rest, cells)
    covered_cells(last, cells, last.word.symbols.size)
    prove every cell in cells {
      entries.count(entry => entry.covers(cell))
        == rest.count(entry => entry.covers(cell)) + Int(last.covers(cell))
    }
  }
}

proof fn covered_cells(entry: Placed, cells: [Cell], size: Int) {
  require cells.all_distinct(cell => cell), 0 <= size <= entry.word.symbols.size
  require every cell: Cell {
    if entry.covers(cell) { cells.has(cell) }
  }

  claim cells.count(cell => entry.covers(cell) and entry.place.offset_of(cell) < size) == size

  if size > 0 {
    covered_cells(entry, cells, size - 1)
    last = entry.place.cell(size - 1)
    prove cells.has(last)
    if cells.find(last) is some(at) {
      count_differs_at(
        cells,
        at,
        cell => entry.covers(cell) and entry.place.offset_of(cell) < size,
        cell => entry.covers(cell) and entry.place.offset_of(cell) < size - 1,
      )
    }
  }
}

// At most one entry passes through a cell in each direction.
proof fn entries_through(board: Board, cell: Cell) {
  claim board.entries.count(entry => entry.covers(cell))
    == Int(is_read(board.entries, cell, :across)) + Int(is_read(board.entries, cell, :down))

  one_entry_through(board, cell, :across)
  one_entry_through(board, cell, :down)
}

proof fn one_entry_through(board: Board, cell: Cell, direction: Direction) {
  claim board.entries.count(entry => entry.place.direction == direction and entry.covers(cell))
    == Int(is_read(board.entries, cell, direction))

  // Two such entries would be the same run, and no two entries have the same place.
  prove every a in board.entries {
    every b in board.entries {
      if a.place.direction == b.place.direction and a.covers(cell) and b.covers(cell) {
        a.place == b.place
      }
    }
  }
}
