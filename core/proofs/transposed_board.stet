// Shows that a board keeps its rules and its crossings when its rows and columns are swapped.

part of board

proof fn transposed_is_sound(board: Board, entries: [Placed], cells: Cells) {
  require entries == board.entries.map(entry => entry.transposed())
  require every cell: Cell {
    cells.get(cell)
      == if is_covered(entries, cell) { board.cells.get(cell.transposed()) } else { none }
  }

  claim every cell: Cell { cells.get(cell) == board.cells.get(cell.transposed()) }
  claim every entry in entries { is_run(cells, entry) }
  claim every cell: Cell, next: Cell, direction: Direction {
    if cells.has(cell) and cells.has(next) and cell.is_just_before(next, direction) {
      is_read(entries, cell, direction)
    }
  } by {
    prove cell.transposed().is_just_before(next.transposed(), direction.turned())
    prove is_read(board.entries, cell.transposed(), direction.turned())
  }
}

proof fn transposed_has_same_crossings(board: Board, transposed: Board) {
  require transposed.entries == board.entries.map(entry => entry.transposed())
  require every cell: Cell {
    transposed.cells.get(cell) == board.cells.get(cell.transposed())
  }

  claim transposed.crossings() == board.crossings()

  each_crossing_saves_a_cell(board)
  each_crossing_saves_a_cell(transposed)
  pigeonhole(board.cells.keys(), cell => cell.transposed(), transposed.cells.keys())
  pigeonhole(transposed.cells.keys(), cell => cell.transposed(), board.cells.keys())
}
