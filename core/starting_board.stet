// Starts a board from the caller's pins, if they make a sound one.

part of board

// Each cell that an entry passes through, with that entry's direction.
type Passes = Set<(Cell, Direction)>

// The pins are judged together, since a block such as a word square is only sound once it's whole.
pub fn Board.new(pins: [Placed]) -> Board fails PinError {
  claim succeeds == make_a_board(pins)
  claim if succeeds { result.entries == pins }

  var cells = Cells()
  for at, pin in pins {
    invariant every cell: Cell {
      if cells.get(cell) is some(symbol) {
        any done in pins[..at] {
          done.covers(cell) and done.word.symbols[done.place.offset_of(cell)] == symbol
        }
      } else {
        every done in pins[..at] { not done.covers(cell) }
      }
    }

    if pin.word.symbols.size < 2 {
      fail PinError { word: pin.word.id.position, problem: :too_short }
    }

    write(edit cells, pin)
  }

  passes = passes_of(pins)
  for at, pin in pins {
    invariant every done in pins[..at] {
      is_run(cells, done) and flanks_are_read(cells, passes, done)
    }

    proof if make_a_board(pins) { sound_pin_is_clear(pins, cells, passes, pin) }
    if not spells(cells, pin) {
      fail PinError { word: pin.word.id.position, problem: :mismatch }
    }

    if makes_stray_run(cells, passes, pin) {
      fail PinError { word: pin.word.id.position, problem: :stray_run }
    }
  }

  Board { entries: pins, cells }
}

fn passes_of(pins: [Placed]) -> Passes fails PinError {
  proved require every pin in pins { pin.word.symbols.size >= 2 }
  claim succeeds == lie_apart(pins)
  claim if succeeds {
    every cell: Cell, direction: Direction {
      result.has((cell, direction)) == is_read(pins, cell, direction)
    }
  }

  claim if succeeds {
    every j in 0..pins.size {
      every i in 0..j { pins[i].place != pins[j].place }
    }
  }

  var passes = Passes()
  for at, pin in pins {
    invariant every cell: Cell, direction: Direction {
      passes.has((cell, direction)) == is_read(pins[..at], cell, direction)
    }

    add_passes(edit passes, pin)
  }

  prove every pin in pins { pin.covers(pin.place.cell(0)) }
  passes
}

fn add_passes(edit passes: Passes, pin: Placed) fails PinError {
  claim fails == any cell: Cell {
    pin.covers(cell) and (old passes).has((cell, pin.place.direction))
  }

  claim if succeeds {
    every cell: Cell, direction: Direction {
      passes.has((cell, direction))
        == ((old passes).has((cell, direction))
          or (direction == pin.place.direction and pin.covers(cell)))
    }
  }

  for offset in 0..pin.word.symbols.size {
    invariant every cell: Cell, direction: Direction {
      passes.has((cell, direction))
        == ((old passes).has((cell, direction))
          or (direction == pin.place.direction
            and pin.covers(cell)
            and pin.place.offset_of(cell) < offset))
    }

    pass = (pin.place.cell(offset), pin.place.direction)
    if passes.has(pass) {
      fail PinError { word: pin.word.id.position, problem: :overlap }
    }

    passes.add(pass)
  }
}

fn spells(cells: Cells, entry: Placed) -> Bool {
  claim result == is_written(cells, entry)

  for offset, symbol in entry.word.symbols {
    if cells.get(entry.place.cell(offset)) != symbol { return false }
  }

  true
}

fn makes_stray_run(cells: Cells, passes: Passes, entry: Placed) -> Bool {
  claim result == not is_clear(cells, passes, entry)
  claim if not result { flanks_are_read(cells, passes, entry) }

  place = entry.place
  for offset in 0..entry.word.symbols.size {
    is_crossed = passes.has((place.cell(offset), place.direction.turned()))
    if not is_crossed and is_flanked(cells, place, offset) { return true }
  }

  not has_gaps_at_ends(cells, entry.word, place)
}

// Whether the entry is crossed wherever a symbol lies just below it, or just to its right.
spec fn flanks_are_read(cells: Cells, passes: Passes, entry: Placed) -> Bool {
  sideways = entry.place.direction.turned()
  every cell: Cell, next: Cell {
    if entry.covers(cell) and cells.has(next) and cell.is_just_before(next, sideways) {
      passes.has((cell, sideways))
    }
  }
}

// Whether the pins keep the board's rules by themselves.
pub spec fn make_a_board(pins: [Placed]) -> Bool {
  (every pin in pins { pin.word.symbols.size >= 2 })
    and lie_apart(pins)
    and (every a in pins {
      every b in pins { agree(a, b) and leaves_gaps(a, b) }
    })
    and every cell: Cell, next: Cell, direction: Direction {
      if is_covered(pins, cell)
          and is_covered(pins, next)
          and cell.is_just_before(next, direction) {
        is_read(pins, cell, direction)
      }
    }
}

// Whether no pin runs along another.
pub spec fn lie_apart(pins: [Placed]) -> Bool {
  every j in 0..pins.size {
    every i in 0..j {
      every cell: Cell {
        if pins[i].covers(cell) and pins[j].covers(cell) {
          pins[i].place.direction != pins[j].place.direction
        }
      }
    }
  }
}

pub spec fn agree(a: Placed, b: Placed) -> Bool {
  every cell: Cell {
    if a.covers(cell) and b.covers(cell) {
      a.word.symbols[a.place.offset_of(cell)] == b.word.symbols[b.place.offset_of(cell)]
    }
  }
}

pub spec fn is_covered(entries: [Placed], cell: Cell) -> Bool {
  any entry in entries { entry.covers(cell) }
}

spec fn is_written(cells: Cells, entry: Placed) -> Bool {
  every cell: Cell {
    if entry.covers(cell) {
      cells.get(cell) == entry.word.symbols[entry.place.offset_of(cell)]
    }
  }
}

// Whether the entry has a gap at each end, and is crossed wherever a symbol flanks it.
spec fn is_clear(cells: Cells, passes: Passes, entry: Placed) -> Bool {
  place = entry.place
  not cells.has(place.cell(-1))
    and not cells.has(place.cell(entry.word.symbols.size))
    and every offset in 0..entry.word.symbols.size {
      if cells.has(place.flanks(offset).0) or cells.has(place.flanks(offset).1) {
        passes.has((place.cell(offset), place.direction.turned()))
      }
    }
}

proof fn sound_pin_is_clear(pins: [Placed], cells: Cells, passes: Passes, pin: Placed) {
  require make_a_board(pins), pins.has(pin)
  require every cell: Cell { cells.has(cell) == is_covered(pins, cell) }
  require every cell: Cell, direction: Direction {
    passes.has((cell, direction)) == is_read(pins, cell, direction)
  }

  claim is_clear(cells, passes, pin)

  sideways = pin.place.direction.turned()
  prove every offset in 0..pin.word.symbols.size {
    if cells.has(pin.place.flanks(offset).0) or cells.has(pin.place.flanks(offset).1) {
      passes.has((pin.place.cell(offset), sideways))
    }
  } by {
    cell = pin.place.cell(offset)
    (one, other) = pin.place.flanks(offset)
    prove is_covered(pins, cell)
    prove if cells.has(other) { is_read(pins, cell, sideways) }
  }
}
