// Starts a board from the caller's pins, if they make a sound one.

part of board

// Each cell that an entry passes through, with that entry's direction.
type Passes = Set<(Cell, Direction)>

// The pins are judged together, since a block such as a word square is only sound once it's whole.
pub fn Board.new(pins: [Placed]) -> Board fails PinError {
  claim if pins.is_empty() { succeeds }
  claim if succeeds { result.entries == pins }

  var cells = Cells()
  for at, pin in pins {
    invariant every cell: Cell {
      if cells.has(cell) {
        any done in pins[..at] { done.covers(cell) }
      }
    }

    if pin.word.symbols.size < 2 { fail PinError { word: pin.word.index, problem: :too_short } }
    write(edit cells, pin)
  }

  passes = passes_of(pins)
  for at, pin in pins {
    invariant every done in pins[..at] {
      is_run(cells, done) and flanks_are_read(cells, passes, done)
    }

    if not spells(cells, pin) { fail PinError { word: pin.word.index, problem: :mismatch } }
    if makes_stray_run(cells, passes, pin) {
      fail PinError { word: pin.word.index, problem: :stray_run }
    }
  }

  Board { entries: pins, cells }
}

fn passes_of(pins: [Placed]) -> Passes fails PinError {
  proved require every pin in pins { pin.word.symbols.size >= 2 }
  claim if pins.is_empty() { succeeds }
  claim if succeeds {
    every cell: Cell, direction: Direction {
      if result.has((cell, direction)) { is_read(pins, cell, direction) }
    }
  }

  claim if succeeds {
    every j in 0..pins.size {
      every i in 0..j { pins[i].place != pins[j].place }
    }
  }

  var passes = Passes()
  for at, pin in pins {
    invariant every i in 0..at { passes.has((pins[i].place.cell(0), pins[i].place.direction)) }

    add_passes(edit passes, pin)
  }

  passes
}

fn add_passes(edit passes: Passes, pin: Placed) fails PinError {
  claim if succeeds and pin.word.symbols.size > 0 {
    not (old passes).has((pin.place.cell(0), pin.place.direction))
  }

  claim if succeeds {
    every cell: Cell, direction: Direction {
      passes.has((cell, direction))
        == ((old passes).has((cell, direction))
          or (direction == pin.place.direction and pin.covers(cell)))
    }
  }

  for offset in 0..pin.word.symbols.size {
    invariant every cell: Cell, direction: Direction {
      passes.has((cell, direction))
        == ((old passes).has((cell, direction))
          or (direction == pin.place.direction
            and pin.covers(cell)
            and pin.place.offset_of(cell) < offset))
    }

    pass = (pin.place.cell(offset), pin.place.direction)
    if passes.has(pass) { fail PinError { word: pin.word.index, problem: :overlap } }
    passes.add(pass)
  }
}

fn spells(cells: Cells, entry: Placed) -> Bool {
  claim if result {
    every cell: Cell {
      if entry.covers(cell) {
        cells.get(cell) == entry.word.symbols[entry.place.offset_of(cell)]
      }
    }
  }

  for offset, symbol in entry.word.symbols {
    invariant every cell: Cell {
      if entry.covers(cell) and entry.place.offset_of(cell) < offset {
        cells.get(cell) == entry.word.symbols[entry.place.offset_of(cell)]
      }
    }

    if cells.get(entry.place.cell(offset)) != symbol { return false }
  }

  true
}

fn makes_stray_run(cells: Cells, passes: Passes, entry: Placed) -> Bool {
  claim if not result { flanks_are_read(cells, passes, entry) }

  (place, size) = (entry.place, entry.word.symbols.size)
  for offset in 0..size {
    invariant every cell: Cell, next: Cell {
      if entry.covers(cell)
          and place.offset_of(cell) < offset
          and cells.has(next)
          and cell.is_just_before(next, place.direction.turned()) {
        passes.has((cell, place.direction.turned()))
      }
    }

    (one, other) = place.flanks(offset)
    is_crossed = passes.has((place.cell(offset), place.direction.turned()))
    if not is_crossed and (cells.has(one) or cells.has(other)) { return true }
  }

  cells.has(place.cell(-1)) or cells.has(place.cell(size))
}

// Whether the entry is crossed wherever a symbol lies just below it, or just to its right.
spec fn flanks_are_read(cells: Cells, passes: Passes, entry: Placed) -> Bool {
  sideways = entry.place.direction.turned()
  every cell: Cell, next: Cell {
    if entry.covers(cell) and cells.has(next) and cell.is_just_before(next, sideways) {
      passes.has((cell, sideways))
    }
  }
}
