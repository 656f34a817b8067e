// Words on a sheet of squares, laid so that nothing else can be read there.

part starting_board, proofs/crossing_count, proofs/transposed_board

import ./geometry { Cell, Coordinate, Direction, Place }
import ./pin { PinError }

// A number that stands for one of the caller's symbols.
pub type Symbol = Size

// A word's position among the caller's spares if `is_spare`, and otherwise among their own words.
pub data WordId { position: Size, is_spare: Bool }

pub fn own_id(position: Size) -> WordId { WordId { position, is_spare: false } }

pub fn spare_id(position: Size) -> WordId { WordId { position, is_spare: true } }

// Copies share their symbols, since any number of pins may name one long word.
pub data Word { id: WordId, symbols: Frozen<List<Symbol>> }

pub data Placed { word: Word, place: Place }

pub type Cells = Map<Cell, Symbol>

pub type Board { pub readonly entries: List<Placed>, pub readonly cells: Cells }
  // Every entry can be read on the board, and no two have the same place.
  claim every entry in @entries { is_run(@cells, entry) }
  claim every j in 0..@entries.size {
    every i in 0..j { @entries[i].place != @entries[j].place }
  }
  // Every symbol is part of an entry, and so is every pair of neighbors.
  claim every cell: Cell {
    if @cells.has(cell) {
      any entry in @entries { entry.covers(cell) }
    }
  }
  claim every cell: Cell, next: Cell, direction: Direction {
    if @cells.has(cell) and @cells.has(next) and cell.is_just_before(next, direction) {
      is_read(@entries, cell, direction)
    }
  }

// Returns how many entries the word would cross there, or none if it would spoil the board.
pub fn Board.crossings_at(self, word: Word, place: Place) -> Size? {
  claim (result is not none) == fits(@cells, word, place)
  claim if result is some(count) { (count > 0) == meets(@cells, word, place) }
  claim if result is some(count) { count <= word.symbols.size }

  if word.symbols.size < 2 or not has_gaps_at_ends(@cells, word, place) { return none }
  @crossings_between(0, word.symbols.size, word, place)
}

// Whether nothing is in the word's way, except perhaps at its symbol at `offset`. If something is,
// laying another word through that symbol won't make it fit.
pub inline fn Board.is_clear_apart_from(self, offset: Size, word: Word, place: Place) -> Bool {
  require offset < word.symbols.size

  has_gaps_at_ends(@cells, word, place)
    and @crossings_between(0, offset, word, place) is not none
    and @crossings_between(offset + 1, word.symbols.size, word, place) is not none
}

// This is `crossings_at`, for just the word's symbols from `start` up to `end`. The search spends
// most of its time here, and is about 4% slower unless this and its neighbors are inline.
inline fn Board.crossings_between(self, start: Size, end: Size, word: Word, place: Place) -> Size? {
  proved require start <= end <= word.symbols.size
  claim (result is not none) == every at in start..end { symbol_fits(@cells, word, place, at) }
  claim if result is some(count) {
    count <= end - start and (count > 0) == any at in start..end { @cells.has(place.cell(at)) }
  }

  var crossings: Size = 0
  for offset in start..end {
    invariant every earlier in start..offset { symbol_fits(@cells, word, place, earlier) }

    if @cells.get(place.cell(offset)) is some(found) {
      // Two filled cells in a row belong to an entry that this word would swallow.
      if found != word.symbols[offset] or @cells.has(place.cell(offset + 1)) { return none }
      crossings += 1
    } else if is_flanked(@cells, place, offset) {
      return none
    }
  }

  crossings
}

// Whether there's a symbol on either side of the square that's `offset` steps along the place.
pub inline fn is_flanked(cells: Cells, place: Place, offset: Coordinate) -> Bool {
  (one, other) = place.flanks(offset)
  cells.has(one) or cells.has(other)
}

inline fn has_gaps_at_ends(cells: Cells, word: Word, place: Place) -> Bool {
  not cells.has(place.cell(-1)) and not cells.has(place.cell(word.symbols.size))
}

pub fn Board.add(edit self, take entry: Placed) {
  proved require fits(@cells, entry.word, entry.place)
  claim @entries == old @entries + [old entry]
  claim every cell: Cell {
    @cells.has(cell) == ((old @cells).has(cell) or (old entry).covers(cell))
  }

  prove every other in @entries { leaves_gaps(entry, other) } by { gaps_stay(@cells, entry, other) }
  write(edit @cells, entry)
  @entries.push(entry)
}

pub fn Board.transposed(self) -> Board {
  claim result.entries == @entries.map(entry => entry.transposed())
  claim every cell: Cell { result.cells.get(cell) == @cells.get(cell.transposed()) }
  claim result.crossings() == @crossings()

  entries = @entries.map(entry => entry.transposed())
  var cells = Cells()
  for at, entry in entries {
    invariant every cell: Cell {
      cells.get(cell)
        == if is_covered(entries[..at], cell) { @cells.get(cell.transposed()) } else { none }
    }

    write(edit cells, entry)
  }

  proof transposed_is_sound(self, entries, cells)
  transposed = Board { entries, cells }
  proof transposed_has_same_crossings(self, transposed)
  transposed
}

pub fn Placed.transposed(self) -> Placed { Placed { ..self, place: @place.transposed() } }

fn write(edit cells: Cells, entry: Placed) {
  claim every cell: Cell {
    if entry.covers(cell) {
      cells.get(cell) == entry.word.symbols[entry.place.offset_of(cell)]
    } else {
      cells.get(cell) == (old cells).get(cell)
    }
  }

  for offset, symbol in entry.word.symbols {
    invariant every cell: Cell {
      if entry.covers(cell) and entry.place.offset_of(cell) < offset {
        cells.get(cell) == entry.word.symbols[entry.place.offset_of(cell)]
      } else {
        cells.get(cell) == (old cells).get(cell)
      }
    }

    cells[entry.place.cell(offset)] = symbol
  }
}

pub spec fn Placed.covers(self, cell: Cell) -> Bool {
  @place.is_in_line_with(cell) and 0 <= @place.offset_of(cell) < @word.symbols.size
}

pub spec fn Placed.last_cell(self) -> Cell { @place.cell(@word.symbols.size - 1) }

// Whether one reads across and the other down, through a cell that they share.
pub spec fn Placed.crosses(self, other: Placed) -> Bool {
  (across, down) = if @place.direction is :across { (self, other) } else { (other, self) }
  meeting = Cell { row: across.place.row, column: down.place.column }
  @place.direction != other.place.direction and @covers(meeting) and other.covers(meeting)
}

// Whether the cells spell this word, of two or more symbols, with a gap at each end.
pub spec fn is_run(cells: Cells, run: Placed) -> Bool {
  run.word.symbols.size >= 2
    and not cells.has(run.place.cell(-1))
    and not cells.has(run.place.cell(run.word.symbols.size))
    and every cell: Cell {
      if run.covers(cell) {
        cells.get(cell) == run.word.symbols[run.place.offset_of(cell)]
      }
    }
}

// Whether some entry passes through the cell in this direction.
spec fn is_read(entries: [Placed], cell: Cell, direction: Direction) -> Bool {
  any entry in entries { entry.place.direction == direction and entry.covers(cell) }
}

pub spec fn fits(cells: Cells, word: Word, place: Place) -> Bool {
  word.symbols.size >= 2
    and not cells.has(place.cell(-1))
    and not cells.has(place.cell(word.symbols.size))
    and every offset in 0..word.symbols.size { symbol_fits(cells, word, place, offset) }
}

pub spec fn symbol_fits(cells: Cells, word: Word, place: Place, offset: Size) -> Bool {
  if cells.get(place.cell(offset)) is some(found) {
    word.symbols.get(offset) == found and not cells.has(place.cell(offset + 1))
  } else {
    not cells.has(place.flanks(offset).0) and not cells.has(place.flanks(offset).1)
  }
}

pub spec fn meets(cells: Cells, word: Word, place: Place) -> Bool {
  any offset in 0..word.symbols.size { cells.has(place.cell(offset)) }
}

// A word that fits, and shares a cell with the board, crosses one of its entries.
pub proof fn meeting_is_crossing(board: Board, added: Placed) {
  require fits(board.cells, added.word, added.place), meets(board.cells, added.word, added.place)
  claim any entry in board.entries { added.crosses(entry) }

  prove every offset in 0..added.word.symbols.size {
    every entry in board.entries {
      if entry.covers(added.place.cell(offset)) { added.crosses(entry) }
    }
  } by {
    prove symbol_fits(board.cells, added.word, added.place, offset)

    prove if board.cells.has(added.place.cell(offset)) {
      not board.cells.has(added.place.cell(offset - 1))
        and not board.cells.has(added.place.cell(offset + 1))
    }
  }
}

pub spec fn leaves_gaps(added: Placed, run: Placed) -> Bool {
  not added.covers(run.place.cell(-1)) and not added.covers(run.place.cell(run.word.symbols.size))
}

// A word that fits never fills the gap at either end of a run.
proof fn gaps_stay(cells: Cells, added: Placed, run: Placed) {
  require fits(cells, added.word, added.place), is_run(cells, run)
  claim leaves_gaps(added, run)

  fits_at(cells, added, run.place.cell(0))
}

proof fn fits_at(cells: Cells, added: Placed, cell: Cell) {
  require fits(cells, added.word, added.place)
  claim if added.covers(cell) {
    symbol_fits(cells, added.word, added.place, added.place.offset_of(cell))
  }
}

pub proof fn run_starts_an_entry(board: Board, place: Place) {
  require not board.cells.has(place.cell(-1))
  require board.cells.has(place.cell(0)), board.cells.has(place.cell(1))
  claim any entry in board.entries { entry.place == place }

  prove is_read(board.entries, place.cell(0), place.direction)
}
