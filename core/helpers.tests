import ./board { Placed, Word }
import ./geometry { Coordinate, Place }

pub fn word(text: Str, index: Size = 0) -> Word {
  Word { index, symbols: text.bytes.map(byte => Size(byte)) }
}

pub fn across(text: Str, row: Coordinate, column: Coordinate) -> Placed {
  Placed { word: word(text), place: Place { row, column, direction: :across } }
}

pub fn down(text: Str, row: Coordinate, column: Coordinate) -> Placed {
  Placed { word: word(text), place: Place { row, column, direction: :down } }
}
