// Helpers for crosswords of written words.

pub module

import error
import unicode
import ./crosswise { Crossword }

const pictographs = ranges_of("Extended_Pictographic")
const keycap = '\u{20e3}'

// Unicode counts these as symbols or letters, and not as punctuation.
const typed_for_apostrophe: [Str] = ["\u{b4}", "`", "\u{2bc}"]
const stretching_stroke = "\u{640}"

// Invisible characters that tell a display which way text runs.
const left_to_right_isolate = '\u{2066}'
const right_to_left_isolate = '\u{2067}'
const end_of_isolate = '\u{2069}'
const right_to_left_mark = '\u{200f}'

// Splits a word or a name into capitals, one for each square. An accent stays with its letter.
// Spaces, punctuation and invisible characters get no square, so "Mary-Jo" fills six. Nor does an
// Arabic stretching stroke, or a ´, ` or ʼ, which is taken for an apostrophe.
pub fn letters(word: Str) -> List<Text> {
  claim never panics

  // A stroke goes first, so that a vowel mark on it joins the letter before.
  written = without_invisibles(word.replace(stretching_stroke, ""))

  // NFD puts the marks in order first, since one of them, the Greek iota, has a capital of its own.
  var capitals = unicode.nfc(unicode.upper(unicode.nfd(written)))
  for look_alike in typed_for_apostrophe { capitals = capitals.replace(look_alike, "'") }

  var squares = List<Text>()
  for letter in unicode.graphemes(capitals) {
    if letter.chars.any(needs_square) { squares.push(letter) }
  }

  squares
}

// An emoji keeps its joiners and selectors, since they choose its picture.
fn without_invisibles(word: Str) -> Text {
  var visible = ""
  for letter in unicode.graphemes(word) {
    is_emoji = letter.chars.any(makes_emoji)
    for character in letter.chars {
      if is_emoji or not unicode.is_default_ignorable(character) { visible.push_char(character) }
    }
  }

  visible
}

fn makes_emoji(character: Char) -> Bool {
  character == keycap or pictographs.any(((first, last)) => first <= Int(character) <= last)
}

// Returns the first and last code point of each range of characters that have the property.
fn ranges_of(property: Str) -> List<(Int, Int)> {
  ends = unicode.property_ranges(property) else panic("Unicode has no such property")
  List.filled_by(ends.size / 2, range => (ends[2 * range], ends[2 * range + 1]))
}

fn needs_square(character: Char) -> Bool {
  category = unicode.category(character)
  is_space_or_punctuation = category.label[0] is 'Z' | 'P'
  not is_space_or_punctuation and category is not :control | :format
}

// Draws the grid for a terminal, with a line for each row and `blank` in each empty square.
// A control character in a symbol is shown as an escape, such as \u{1b}.
//
// If the grid has a right-to-left letter, as in Hebrew or Arabic, invisible characters are added to
// put column 0 at the right, on a display that follows Unicode's rules for direction.
pub fn draw<S: Owned + Copy + Shown>(puzzle: Crossword<S>, blank: Str = ".") -> Text {
  claim never panics

  grid = puzzle.grid()
  labels = grid.map(row => row.map(square => if square is some(symbol) {
    label_of(symbol)
  } else {
    "{blank}"
  }))

  var width = 0
  for row in labels {
    for label in row { width = max(width, unicode.display_width(label)) }
  }

  is_from_right =
    grid.any(row => row.any(square => square is some(symbol) and reads_from_right("{symbol}")))
  lines =
    labels.map(row => if is_from_right { line_from_right(row, width) } else { line(row, width) })
  lines.join("\n")
}

fn line(labels: [Text], width: Int) -> Text {
  labels.map(label => unicode.pad_start(label, width)).join(" ")
}

// Each label is isolated, or Latin letters and digits in a row would swap squares. The mark is for
// a line that ends in spaces, which would otherwise be moved to the document's own end of it.
fn line_from_right(labels: [Text], width: Int) -> Text {
  "{right_to_left_isolate}{line(labels.map(isolated), width)}{right_to_left_mark}{end_of_isolate}"
}

// U+2068 would leave the choice to the display, but FriBidi then goes by a later square's letter.
fn isolated(label: Str) -> Text {
  start = if reads_from_right(label) { right_to_left_isolate } else { left_to_right_isolate }

  "{start}{label}{end_of_isolate}"
}

fn reads_from_right(text: Str) -> Bool {
  text.chars.any(character => is_in_right_to_left_block(character) and unicode.is_letter(character))
}

// Unicode keeps these ranges for the scripts that are written from right to left.
table is_in_right_to_left_block(character: Char) -> Bool {
  '\u{590}'..='\u{8ff}' => true
  '\u{fb1d}'..='\u{fdff}' or '\u{fe70}'..='\u{feff}' => true
  '\u{10800}'..='\u{10fff}' or '\u{1e800}'..='\u{1efff}' => true
  else                  => false
}

fn label_of<S: Shown>(symbol: S) -> Text { error.printable("{symbol}", Int.max_value()) }
