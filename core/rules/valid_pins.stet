// Says which pins `grow` has to accept, in the caller's own symbols.

import ../geometry { Cell, Direction }
import ../layout { Limits }
import ../pin { Pin }

// Whether the pins are different words, inside the limits, that make a crossword by themselves.
pub spec fn are_sound<S: Key + Owned>(pins: [Pin], words: [List<S>], limits: Limits) -> Bool {
  (every pin in pins { is_within(pin, words, limits) })
    and pins.all_distinct(pin => pin.word)
    and (every j in 0..pins.size {
      every i in 0..j { only_cross(pins[i], pins[j], words) }
    })
    and every cell: Cell, next: Cell, direction: Direction {
      if cell.is_just_before(next, direction)
          and is_pinned(cell, pins, words)
          and is_pinned(next, pins, words) {
        any pin in pins { pins_down(pin, cell, words) and pins_down(pin, next, words) }
      }
    }
}

spec fn is_within<S: Owned>(pin: Pin, words: [List<S>], limits: Limits) -> Bool {
  size = size_of(pin, words)
  (rows, columns) = if pin.direction is :across { (1, size) } else { (size, 1) }
  size >= 2 and 0 <= pin.row <= limits.rows - rows and 0 <= pin.column <= limits.columns - columns
}

// Whether any square that they share is a crossing, at the same symbol.
pub spec fn only_cross<S: Key + Owned>(a: Pin, b: Pin, words: [List<S>]) -> Bool {
  every cell: Cell {
    if pins_down(a, cell, words) and pins_down(b, cell, words) {
      a.direction != b.direction
        and words[a.word][steps_to(a, cell)] == words[b.word][steps_to(b, cell)]
    }
  }
}

spec fn is_pinned<S: Owned>(cell: Cell, pins: [Pin], words: [List<S>]) -> Bool {
  any pin in pins { pins_down(pin, cell, words) }
}

pub spec fn pins_down<S: Owned>(pin: Pin, cell: Cell, words: [List<S>]) -> Bool {
  is_in_line = if pin.direction is :across {
    cell.row == pin.row
  } else {
    cell.column == pin.column
  }

  is_in_line and 0 <= steps_to(pin, cell) < size_of(pin, words)
}

spec fn steps_to(pin: Pin, cell: Cell) -> Int {
  if pin.direction is :across { cell.column - pin.column } else { cell.row - pin.row }
}

pub spec fn size_of<S: Owned>(pin: Pin, words: [List<S>]) -> Int {
  if 0 <= pin.word < words.size { words[pin.word].size } else { 0 }
}
