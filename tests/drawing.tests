// How `lettering.draw` shows a grid.

import crosswise { Limits }
import random
import unicode
import crosswise/lettering { draw, letters }
import ./display { Document, shown, visible }
import ./helpers { across, samples_of, size_of, unchecked }

test "symbols of different widths line up" {
  var rng = random.new(1)
  numbers: List<List<Int>> = [[2, 4, 16], [16, 25]]
  expect draw(crosswise.grow(numbers, Limits { rows: 2 }, edit rng)) == " 2  4 16\n .  . 25"

  puzzle = crosswise.grow(["日本語", "本屋"].map(letters), Limits { rows: 2 }, edit rng)
  expect draw(puzzle, "#") == "日 本 語\n # 屋  #"
}

test "a control character is drawn as an escape, so it can't break a row or act on the terminal" {
  var rng = random.new(1)
  puzzle = crosswise.grow(["A\n\u{1b}".char_list()], Limits { rows: 1 }, edit rng)
  expect draw(puzzle) == `     A  \u{a} \u{1b}`
}

// Returns each line's squares, from the right of the display.
fn squares_from_right(drawing: Str, document: Document) -> List<List<Text>> {
  drawing.lines().map(line => shown(line, document).words().map(square => "{square}").reversed())
}

test "Hebrew words that cross are shown from the right, in a document of either direction" {
  var rng = random.new(1)
  pin = across(0, 1, 0)
  drawing = draw(crosswise.grow(["שלום", "משה"].map(letters), Limits {}, edit rng, [pin]))
  expect visible(drawing) == "מ . . .\nש ל ו ם\nה . . ."
  expect squares_from_right(drawing, each(Document.all))
    == [["מ", ".", ".", "."], ["ש", "ל", "ו", "ם"], ["ה", ".", ".", "."]]
}

test "a tall crossword of Hebrew words reads from the right and from the top" {
  puzzle = unchecked(["שלום", "משה"].map(letters), each(1..=20), shape: :tall)
  expect size_of(puzzle) == (4, 3)
  rows = squares_from_right(draw(puzzle), each(Document.all))
  expect rows[0] == ["מ", "ש", "ה"]
  expect rows.map(row => row[1]) == ["ש", "ל", "ו", "ם"]
}

test "Latin letters and digits keep their columns beside a Hebrew letter" {
  var rng = random.new(1)
  pin = across(0, 0, 0)
  drawing = draw(crosswise.grow([letters("A1אB")], Limits {}, edit rng, [pin]))
  expect squares_from_right(drawing, each(Document.all)) == [["A", "1", "א", "B"]]
}

test "a drawing of English words has no invisible character" {
  var rng = random.new(1)
  drawing = draw(crosswise.grow(["CAT", "TIGER"].map(letters), Limits { rows: 3 }, edit rng))
  expect drawing == "C . . . .\nA . . . .\nT I G E R"
}

const right_to_left_symbols: [Str] = [
  "א",
  "ש",
  "\u{fb2a}",
  "م",
  "پ",
  "\u{fefb}",
  "לא",
  "ܐ",
  "ހ",
  "ߊ",
  "𞤀",
]

const other_symbols: [Str] = ["A", "B", "1", "16", "-5", "٣", "?", " ", "日", "AB-"]

// Grows a crossword from six words, each of two to five of these symbols. Returns its grid, with
// `blank` in each empty square, and its drawing.
fn any_drawing(symbols: [Str], blank: Str, seed: Int) -> (List<List<Text>>, Text) {
  var rng = random.new(seed)
  words = List.filled_by(
    6,
    _ => List.filled_by(rng.between(2, 5), _ => "{symbols[rng.below(symbols.size)]}"),
  )
  puzzle = crosswise.grow(words, Limits {}, edit rng, budget: 0)
  (puzzle.grid().map(row => row.map(square => square else "{blank}")), draw(puzzle, blank))
}

fn widest(rows: [List<Text>]) -> Int {
  rows.flat_map(row => row.map(label => unicode.display_width(label))).max() else 0
}

fn as_typed(rows: [List<Text>]) -> Text {
  rows.map(row => row.map(label => unicode.pad_start(label, widest(rows))).join(" ")).join("\n")
}

test "with any right-to-left letter, every column is lined up from the right" (seed: Int) {
  var rng = random.new(seed)
  symbols =
    rng.sample(right_to_left_symbols, rng.between(1, 3)) + rng.sample(other_symbols, rng.below(4))
  (rows, drawing) = any_drawing(symbols, each(".", " ", "", "0", "X"), seed)
  expect visible(drawing) == as_typed(rows)
  if not rows.any(row => row.any(label => right_to_left_symbols.has(label))) { return }

  // Each symbol reads as it would by itself.
  expected = rows.map(row => {
    row.reversed()
      .map(label => unicode.pad_end(shown(label, :left_to_right), widest(rows)))
      .join(" ")
  })

  for document in Document.all {
    expect drawing.lines().map(line => shown(line, document)) == expected
  }
}

test "with no right-to-left letter in the grid, a drawing is just its squares" (seed: Int) {
  (rows, drawing) = any_drawing(other_symbols, each(".", " ", "א"), seed)
  expect drawing == as_typed(rows)
}

test "any letter of a right-to-left script turns a drawing round, and nothing else does" {
  script = unicode.Script.all[each(0..unicode.Script.all.size)]
  is_from_right = right_to_left_scripts.words().has(script.label)

  // The Arabic stretching stroke is a letter that several scripts share.
  for character in samples_of(script.label).filter(character => unicode.is_printable(character)) {
    var rng = random.new(1)
    drawing = draw(crosswise.grow([['A', character]], Limits { rows: 1 }, edit rng))
    expect (drawing[0] != 'A' and drawing[0] != ' ')
      == ((is_from_right and unicode.is_letter(character)) or character == '\u{640}')
  }
}

const right_to_left_scripts = "Adlm Arab Armi Avst Chrs Cprt Elym Gara Hatr Hebr Hung Khar Lydi Mand Mani Mend Merc Mero Narb Nbat Nkoo Orkh Ougr Palm Phli Phlp Phnx Prti Rohg Samr Sarb Sidt Sogd Sogo Syrc Thaa Yezi"
