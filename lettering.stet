// Helpers for crosswords of written words.

pub module

import unicode
import ./crosswise { Crossword }

// Splits a word or a name into capitals, one for each square. An accent stays with its letter.
// Spaces, punctuation and invisible characters get no square, so "Mary-Jo" fills six.
pub fn letters(word: Str) -> List<Text> {
  claim never panics

  capitals = unicode.nfc(unicode.upper(word))
  var squares = List<Text>()
  for letter in unicode.graphemes(capitals) {
    if letter.chars.any(needs_square) { squares.push(letter) }
  }

  squares
}

fn needs_square(character: Char) -> Bool {
  // These are the categories of letters, marks, numbers and symbols.
  unicode.category(character).label[0] is 'L' | 'M' | 'N' | 'S'
}

// Draws the grid for a terminal, with a line for each row and `blank` in each empty square.
pub fn draw<S: Owned + Copy + Shown>(puzzle: Crossword<S>, blank: Str = ".") -> Text {
  claim never panics

  labels = puzzle.grid()
    .map(row => row.map(square => if square is some(symbol) { "{symbol}" } else { "{blank}" }))
  var width = 0
  for row in labels {
    for label in row { width = max(width, unicode.display_width(label)) }
  }

  labels.map(row => row.map(label => unicode.pad_start(label, width)).join(" ")).join("\n")
}
