// Says which pins `grow` has to accept, in the caller's own symbols, and shows that a layout starts
// from just those.

import ./board { Placed, Word, agree, is_covered, leaves_gaps, lie_apart, make_a_board }
import ./encoding { encodes }
import ./geometry { Cell, Direction }
import ./layout { Limits, can_start }
import ./pin { Pin }

// Whether the pins are different words, inside the limits, that make a crossword by themselves.
pub spec fn are_sound<S: Key + Owned>(pins: [Pin], words: [List<S>], limits: Limits) -> Bool {
  (every pin in pins { is_within(pin, words, limits) })
    and pins.all_distinct(pin => pin.word)
    and (every j in 0..pins.size {
      every i in 0..j { only_cross(pins[i], pins[j], words) }
    })
    and every cell: Cell, next: Cell, direction: Direction {
      if cell.is_just_before(next, direction)
          and is_pinned(cell, pins, words)
          and is_pinned(next, pins, words) {
        any pin in pins { pins_down(pin, cell, words) and pins_down(pin, next, words) }
      }
    }
}

spec fn is_within<S: Owned>(pin: Pin, words: [List<S>], limits: Limits) -> Bool {
  size = size_of(pin, words)
  (rows, columns) = if pin.direction is :across { (1, size) } else { (size, 1) }
  size >= 2 and 0 <= pin.row <= limits.rows - rows and 0 <= pin.column <= limits.columns - columns
}

// Whether any square that they share is a crossing, at the same symbol.
spec fn only_cross<S: Key + Owned>(a: Pin, b: Pin, words: [List<S>]) -> Bool {
  every cell: Cell {
    if pins_down(a, cell, words) and pins_down(b, cell, words) {
      a.direction != b.direction
        and words[a.word][steps_to(a, cell)] == words[b.word][steps_to(b, cell)]
    }
  }
}

spec fn is_pinned<S: Owned>(cell: Cell, pins: [Pin], words: [List<S>]) -> Bool {
  any pin in pins { pins_down(pin, cell, words) }
}

spec fn pins_down<S: Owned>(pin: Pin, cell: Cell, words: [List<S>]) -> Bool {
  is_in_line = if pin.direction is :across {
    cell.row == pin.row
  } else {
    cell.column == pin.column
  }

  is_in_line and 0 <= steps_to(pin, cell) < size_of(pin, words)
}

spec fn steps_to(pin: Pin, cell: Cell) -> Int {
  if pin.direction is :across { cell.column - pin.column } else { cell.row - pin.row }
}

spec fn size_of<S: Owned>(pin: Pin, words: [List<S>]) -> Int {
  if 0 <= pin.word < words.size { words[pin.word].size } else { 0 }
}

// Whether these are the caller's pins, as the layout keeps them.
pub spec fn are_resolved(pins: [Pin], resolved: [Placed]) -> Bool {
  pins.size == resolved.size and every i, pin in pins {
    (word, place) = (resolved[i].word, resolved[i].place)
    pin.word == word.index
      and pin.row == place.row
      and pin.column == place.column
      and pin.direction == place.direction
  }
}

pub proof fn sound_pins_start_a_layout<S: Key + Owned>(
  pins: [Pin],
  resolved: [Placed],
  words: [List<S>],
  coded: [Word],
  limits: Limits,
) {
  require encodes(coded, words), are_resolved(pins, resolved)
  require every pin in resolved { coded.get(pin.word.index) == pin.word }
  claim are_sound(pins, words, limits) == can_start(limits, resolved)

  prove every i in 0..pins.size { size_of(pins[i], words) == resolved[i].word.symbols.size }
  prove every i in 0..pins.size {
    every cell: Cell { pins_down(pins[i], cell, words) == resolved[i].covers(cell) }
  }

  prove every cell: Cell { is_pinned(cell, pins, words) == is_covered(resolved, cell) }
  prove every j in 0..pins.size {
    every i in 0..pins.size {
      only_cross(pins[i], pins[j], words)
        == (agree(resolved[i], resolved[j]) and every cell: Cell {
          if resolved[i].covers(cell) and resolved[j].covers(cell) {
            resolved[i].place.direction != resolved[j].place.direction
          }
        })
    }
  }

  if are_sound(pins, words, limits) {
    prove lie_apart(resolved)

    prove every cell: Cell, next: Cell, direction: Direction {
      if cell.is_just_before(next, direction)
          and is_covered(resolved, cell)
          and is_covered(resolved, next) {
        any pin in resolved {
          pin.place.direction == direction and pin.covers(cell) and pin.covers(next)
        }
      }
    }

    prove every j in 0..pins.size {
      every i in 0..pins.size { leaves_gaps(resolved[i], resolved[j]) }
    } by {
      (run, size) = (resolved[j].place, resolved[j].word.symbols.size)
      prove run.cell(-1).is_just_before(run.cell(0), run.direction)
        and resolved[j].covers(run.cell(0))
      prove run.cell(size - 1).is_just_before(run.cell(size), run.direction)
        and resolved[j].covers(run.cell(size - 1))
    }

    prove make_a_board(resolved)
  }

  if can_start(limits, resolved) {
    prove every cell: Cell, next: Cell, direction: Direction {
      if cell.is_just_before(next, direction)
          and is_covered(resolved, cell)
          and is_covered(resolved, next) {
        any i in 0..pins.size { resolved[i].covers(cell) and resolved[i].covers(next) }
      }
    } by {
      if resolved.find_where(pin => pin.place.direction == direction and pin.covers(cell))
          is some(i) {
        prove every other in resolved { leaves_gaps(other, resolved[i]) }
        prove resolved[i].covers(next)
      }
    }
  }
}
