// Shows that a layout starts from just the pins that `grow` has to accept.

import ../board { Placed, agree, is_covered, leaves_gaps, lie_apart, make_a_board }
import ../encoding { WordLists, encodes }
import ../geometry { Cell, Direction }
import ../layout { Limits, can_start }
import ../pin { Pin }
import ../rules/valid_pins { are_sound, only_cross, pins_down, size_of }

// Whether these are the caller's pins, as the layout keeps them.
pub spec fn are_resolved(pins: [Pin], resolved: [Placed]) -> Bool {
  pins.size == resolved.size and every i, pin in pins {
    (word, place) = (resolved[i].word, resolved[i].place)
    pin.word == word.id.position
      and not word.id.is_spare
      and pin.row == place.row
      and pin.column == place.column
      and pin.direction == place.direction
  }
}

pub proof fn sound_pins_start_a_layout<S: Key + Owned>(
  pins: [Pin],
  resolved: [Placed],
  words: [List<S>],
  spares: [List<S>],
  coded: WordLists,
  limits: Limits,
) {
  require encodes(coded, words, spares), are_resolved(pins, resolved)
  require every pin in resolved { coded.words.get(pin.word.id.position) == pin.word }
  claim are_sound(pins, words, limits) == can_start(limits, resolved)

  prove every i in 0..pins.size { size_of(pins[i], words) == resolved[i].word.symbols.size }
  prove every i in 0..pins.size {
    every cell: Cell { pins_down(pins[i], cell, words) == resolved[i].covers(cell) }
  }

  prove every j in 0..pins.size {
    every i in 0..pins.size {
      only_cross(pins[i], pins[j], words)
        == (agree(resolved[i], resolved[j]) and every cell: Cell {
          if resolved[i].covers(cell) and resolved[j].covers(cell) {
            resolved[i].place.direction != resolved[j].place.direction
          }
        })
    }
  }

  if are_sound(pins, words, limits) {
    prove lie_apart(resolved)

    prove every cell: Cell, next: Cell, direction: Direction {
      if cell.is_just_before(next, direction)
          and is_covered(resolved, cell)
          and is_covered(resolved, next) {
        any pin in resolved {
          pin.place.direction == direction and pin.covers(cell) and pin.covers(next)
        }
      }
    }

    prove every j in 0..pins.size {
      every i in 0..pins.size { leaves_gaps(resolved[i], resolved[j]) }
    } by {
      (run, size) = (resolved[j].place, resolved[j].word.symbols.size)
      prove run.cell(-1).is_just_before(run.cell(0), run.direction)
        and resolved[j].covers(run.cell(0))
      prove run.cell(size - 1).is_just_before(run.cell(size), run.direction)
        and resolved[j].covers(run.cell(size - 1))
    }

    prove make_a_board(resolved)
  }

  if can_start(limits, resolved) {
    prove every cell: Cell, next: Cell, direction: Direction {
      if cell.is_just_before(next, direction)
          and is_covered(resolved, cell)
          and is_covered(resolved, next) {
        any i in 0..pins.size { resolved[i].covers(cell) and resolved[i].covers(next) }
      }
    } by {
      if resolved.find_where(pin => pin.place.direction == direction and pin.covers(cell))
          is some(i) {
        prove every other in resolved { leaves_gaps(other, resolved[i]) }
        prove resolved[i].covers(next)
      }
    }
  }
}
