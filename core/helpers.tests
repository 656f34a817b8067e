import ./board { Placed, Word, WordId, own_id, spare_id }
import ./geometry { Coordinate, Place }
import ./layout { Layout, Limits }

pub fn word(text: Str, position: Size = 0) -> Word {
  Word { id: own_id(position), symbols: Frozen.of(text.bytes.map(byte => Size(byte))) }
}

pub fn words(texts: [Str]) -> List<Word> {
  List.filled_by(texts.size, position => word(texts[position], position))
}

pub fn spares(texts: [Str]) -> List<Word> {
  words(texts).map(plain => Word { ..plain, id: spare_id(plain.id.position) })
}

pub fn across(text: Str, row: Coordinate, column: Coordinate, position: Size = 0) -> Placed {
  Placed { word: word(text, position), place: Place { row, column, direction: :across } }
}

pub fn down(text: Str, row: Coordinate, column: Coordinate, position: Size = 0) -> Placed {
  Placed { word: word(text, position), place: Place { row, column, direction: :down } }
}

pub fn spare(entry: Placed) -> Placed {
  Placed { ..entry, word: Word { ..entry.word, id: spare_id(entry.word.id.position) } }
}

// Adds the entries in order, and gives each word its position among them.
pub fn layout_of(entries: [Placed], limits: Limits = Limits {}) -> Layout {
  var built = Layout.new(limits)
  for position, entry in entries {
    id = WordId { ..entry.word.id, position: position }
    numbered = Placed { ..entry, word: Word { ..entry.word, id } }
    if not built.try_add(numbered) { panic("the test's own words don't fit") }
  }

  built
}

// Returns the position of each entry's word, with 100 added for a spare.
pub fn placed_in(layout: Layout) -> List<Int> {
  layout.board.entries.map(entry => entry.word.id.position + 100 * Int(entry.word.id.is_spare))
}
