import ./board { Placed, Word }
import ./geometry { Coordinate, Place }
import ./layout { Layout, Limits }

pub fn word(text: Str, index: Size = 0) -> Word {
  Word { index, symbols: Frozen.of(text.bytes.map(byte => Size(byte))) }
}

pub fn words(texts: [Str]) -> List<Word> {
  List.filled_by(texts.size, index => word(texts[index], index))
}

// These are counted from 100, to keep them apart from the words.
pub fn spares(texts: [Str]) -> List<Word> {
  words(texts).map(plain => Word { ..plain, index: 100 + plain.index, is_spare: true })
}

pub fn across(text: Str, row: Coordinate, column: Coordinate, index: Size = 0) -> Placed {
  Placed { word: word(text, index), place: Place { row, column, direction: :across } }
}

pub fn down(text: Str, row: Coordinate, column: Coordinate, index: Size = 0) -> Placed {
  Placed { word: word(text, index), place: Place { row, column, direction: :down } }
}

pub fn spare(entry: Placed) -> Placed {
  Placed { ..entry, word: Word { ..entry.word, is_spare: true } }
}

// Adds the entries in order, and gives each word its position as its index.
pub fn layout_of(entries: [Placed], limits: Limits = Limits {}) -> Layout {
  var built = Layout.new(limits)
  for index, entry in entries {
    numbered = Placed { ..entry, word: Word { ..entry.word, index } }
    if not built.try_add(numbered) { panic("the test's own words don't fit") }
  }

  built
}
