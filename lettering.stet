// Helpers for crosswords of written words.

pub module

import error
import unicode
import ./crosswise { Crossword }

const pictographs = ranges_of("Extended_Pictographic")
const keycap = '\u{20e3}'

// Splits a word or a name into capitals, one for each square. An accent stays with its letter.
// Spaces, punctuation and invisible characters get no square, so "Mary-Jo" fills six.
pub fn letters(word: Str) -> List<Text> {
  claim never panics

  // NFD puts the marks in order first, since one of them, the Greek iota, has a capital of its own.
  capitals = unicode.nfc(unicode.upper(unicode.nfd(without_invisibles(word))))
  var squares = List<Text>()
  for letter in unicode.graphemes(capitals) {
    if letter.chars.any(needs_square) { squares.push(letter) }
  }

  squares
}

// An emoji keeps its joiners and selectors, since they choose its picture.
fn without_invisibles(word: Str) -> Text {
  var visible = ""
  for letter in unicode.graphemes(word) {
    is_emoji = letter.chars.any(makes_emoji)
    for character in letter.chars {
      if is_emoji or not unicode.is_default_ignorable(character) { visible.push_char(character) }
    }
  }

  visible
}

fn makes_emoji(character: Char) -> Bool {
  character == keycap or pictographs.any(((first, last)) => first <= Int(character) <= last)
}

// Returns the first and last code point of each range of characters that have the property.
fn ranges_of(property: Str) -> List<(Int, Int)> {
  ends = unicode.property_ranges(property) else panic("Unicode has no such property")
  List.filled_by(ends.size / 2, range => (ends[2 * range], ends[2 * range + 1]))
}

fn needs_square(character: Char) -> Bool {
  category = unicode.category(character)
  is_space_or_punctuation = category.label[0] is 'Z' | 'P'
  not is_space_or_punctuation and category is not :control | :format
}

// Draws the grid for a terminal, with a line for each row and `blank` in each empty square.
// A control character in a symbol is shown as an escape, such as \u{1b}.
pub fn draw<S: Owned + Copy + Shown>(puzzle: Crossword<S>, blank: Str = ".") -> Text {
  claim never panics

  labels = puzzle.grid().map(row => row.map(square => if square is some(symbol) {
    label_of(symbol)
  } else {
    "{blank}"
  }))

  var width = 0
  for row in labels {
    for label in row { width = max(width, unicode.display_width(label)) }
  }

  labels.map(row => row.map(label => unicode.pad_start(label, width)).join(" ")).join("\n")
}

fn label_of<S: Shown>(symbol: S) -> Text { error.printable("{symbol}", Int.max_value()) }
