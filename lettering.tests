import random
import unicode
import ./crosswise { Limits, Pin }
import ./tests/display { Document, shown, visible }

expect letters("Mary-Jo O’Neil\r\n").join("") == "MARYJOONEIL"
expect letters("Zoë") == ["Z", "O", "Ë"]
expect letters("Zoe\u{308}") == letters("ZOË")
expect letters("\u{feff}r2 d2") == ["R", "2", "D", "2"]
expect letters("Fuß") == ["F", "U", "S", "S"]
expect letters("花👍🏽") == ["花", "👍🏽"]
expect letters(" - ").is_empty()

test "an invisible character neither takes a square nor keeps two words from crossing" {
  expect letters("\u{fe0f}Al \u{fe0f}Jo\u{3164}") == ["A", "L", "J", "O"]

  // Persian spelling puts a non-joiner after the one letter that these words share.
  var rng = random.new(1)
  expect crosswise.grow(["می\u{200c}رود", "سیب"].map(letters), Limits {}, edit rng).crossings == 1
}

// Returns both ends of each range of characters that have a Unicode property.
fn samples_of(property: Str) -> List<Char> {
  ends = unicode.property_ranges(property) else panic("Unicode has no such property")
  ends.filter_map(code => Char.of(u32(code)))
}

test "no invisible character changes a word's squares, wherever it's put" {
  word = each("Mary-Jo O’Neil", "Zoe\u{308}", "r2 d2", "سیب", "葛城", "क्षमा", "한글", "")
  characters = word.char_list().map(character => "{character}")
  for invisible in samples_of("Default_Ignorable_Code_Point") {
    for at in 0..=characters.size {
      typed = "{characters[..at].join("")}{invisible}{characters[at..].join("")}"
      expect letters(typed) == letters(word)
    }
  }
}

test "an emoji keeps the invisible characters that make its picture" {
  emoji = each(
    "👩\u{200d}🚀",
    "❤\u{fe0f}",
    "‼\u{fe0f}",
    "1\u{fe0f}\u{20e3}",
    "🏴\u{e0067}\u{e0062}\u{e0077}\u{e006c}\u{e0073}\u{e007f}",
  )
  expect letters("a{emoji}{emoji}") == ["A", emoji, emoji]
}

test "a name keeps a private-use character, or one that's newer than Stet's tables" {
  rare = each("\u{e000}", "\u{3d000}")
  expect letters("山{rare}子") == ["山", rare, "子"]
}

test "only spaces, punctuation, apostrophes, strokes, controls and invisible characters get no square" {
  category = each(unicode.Category.all)
  for character in samples_of(category.label) {
    is_dropped = character.is_space()
      or category.name.ends_with("punctuation")
      or category is :control | :format
      or unicode.is_default_ignorable(character)
      or character is '\u{b4}' | '\u{60}' | '\u{2bc}' | '\u{1ffd}' | '\u{1fef}' | '\u{640}'
    expect letters("{character}").is_empty() == is_dropped
  }
}

const apostrophes: [Str] = ["'", "\u{2019}", "\u{b4}", "\u{60}", "\u{2bc}"]
const stroke = "\u{640}"

test "an apostrophe gets no square, however it's typed" {
  apostrophe = apostrophes[each(0..apostrophes.size)]
  names = ["O{apostrophe}Neil", "D{apostrophe}Arcy"].map(name => letters(name))
  expect names[0] == ["O", "N", "E", "I", "L"]

  var rng = random.new(1)
  expect crosswise.grow(names[..1], Limits { rows: 5, columns: 5 }, edit rng).left_out.is_empty()
  expect crosswise.grow(names, Limits {}, edit rng).left_out.map(left => left.reason)
    == [:no_crossing]
}

expect letters("Hawai\u{2bb}i") == ["H", "A", "W", "A", "I", "\u{2bb}", "I"]
expect letters("C++") == ["C", "+", "+"]
expect letters("ケーキ") == ["ケ", "ー", "キ"]

test "an Arabic stretching stroke gets no square, and a vowel mark on it stays with the letter" {
  expect letters("مح{stroke.repeat(3)}مد") == ["م", "ح", "م", "د"]
  expect letters("\u{628}{stroke}\u{64e}\u{627}\u{628}") == ["\u{628}\u{64e}", "\u{627}", "\u{628}"]
}

// Characters that combine with their neighbors, or that change when they're made capitals.
const pieces: [Str] = [
  "o",
  "N",
  " ",
  "ß",
  "ŉ",
  "\u{301}",
  "\u{345}",
  "ب",
  "ا",
  "\u{64e}",
  "\u{653}",
  "\u{600}",
  "\u{200d}",
  "\u{fe0f}",
  "\u{20e3}",
  "❤",
  "🇬",
  "\u{1100}",
  "\u{1161}",
  "क्",
  "ष",
]

fn any_pieces(seed: Int) -> List<Text> {
  var rng = random.new(seed)
  List.filled_by(
    rng.between(2, 6),
    _ => List.filled_by(rng.below(3), _ => pieces[rng.below(pieces.size)]).join(""),
  )
}

test "an accent or U+02BC that's typed for an apostrophe is just like one, wherever it is" (
  seed: Int,
) {
  // The last two are Greek accents, which Unicode counts as the same characters as ´ and `.
  typed = each("\u{b4}", "\u{60}", "\u{2bc}", "\u{1ffd}", "\u{1fef}")
  expect letters(any_pieces(seed).join(typed)) == letters(any_pieces(seed).join("'"))
}

test "no stretching stroke changes a word's squares, wherever it's put" (seed: Int) {
  expect letters(any_pieces(seed).join(stroke.repeat(each(1, 3))))
    == letters(any_pieces(seed).join(""))
}

// Afrikaans has one character for 'n, and its capital starts with U+02BC.
expect letters("ŉ") == ["N"]

test "an accent stays with its letter when the capital is two letters" {
  // These are three ways to type ᾴ, whose small iota becomes a letter of its own.
  expect letters(each("\u{1fb4}", "\u{1fb3}\u{301}", "α\u{345}\u{301}")) == ["Ά", "Ι"]
}

test "symbols of different widths line up" {
  var rng = random.new(1)
  numbers: List<List<Int>> = [[2, 4, 16], [16, 25]]
  expect draw(crosswise.grow(numbers, Limits { rows: 2 }, edit rng)) == " 2  4 16\n .  . 25"

  puzzle = crosswise.grow(["日本語", "本屋"].map(letters), Limits { rows: 2 }, edit rng)
  expect draw(puzzle, "#") == "日 本 語\n # 屋  #"
}

test "a control character is drawn as an escape, so it can't break a row or act on the terminal" {
  var rng = random.new(1)
  puzzle = crosswise.grow(["A\n\u{1b}".char_list()], Limits { rows: 1 }, edit rng)
  expect draw(puzzle) == `     A  \u{a} \u{1b}`
}

// Returns each line's squares, from the right of the display.
fn squares_from_right(drawing: Str, document: Document) -> List<List<Text>> {
  drawing.lines().map(line => shown(line, document).words().map(square => "{square}").reversed())
}

test "Hebrew words that cross are shown from the right, in a document of either direction" {
  var rng = random.new(1)
  pin = Pin { word: 0, row: 1, column: 0, direction: :across }
  drawing = draw(crosswise.grow(["שלום", "משה"].map(letters), Limits {}, edit rng, [pin]))
  expect visible(drawing) == "מ . . .\nש ל ו ם\nה . . ."
  expect squares_from_right(drawing, each(Document.all))
    == [["מ", ".", ".", "."], ["ש", "ל", "ו", "ם"], ["ה", ".", ".", "."]]
}

test "Latin letters and digits keep their columns beside a Hebrew letter" {
  var rng = random.new(1)
  pin = Pin { word: 0, row: 0, column: 0, direction: :across }
  drawing = draw(crosswise.grow([letters("A1אB")], Limits {}, edit rng, [pin]))
  expect squares_from_right(drawing, each(Document.all)) == [["A", "1", "א", "B"]]
}

test "a drawing of English words has no invisible character" {
  var rng = random.new(1)
  drawing = draw(crosswise.grow(["CAT", "TIGER"].map(letters), Limits { rows: 3 }, edit rng))
  expect drawing == "C . . . .\nA . . . .\nT I G E R"
}

const right_to_left_symbols: [Str] = [
  "א",
  "ש",
  "\u{fb2a}",
  "م",
  "پ",
  "\u{fefb}",
  "לא",
  "ܐ",
  "ހ",
  "ߊ",
  "𞤀",
]

const other_symbols: [Str] = ["A", "B", "1", "16", "-5", "٣", "?", " ", "日", "AB-"]

// Draws words of two to five of these symbols, and shows each row's symbols beside its line.
fn any_drawing(symbols: [Str], blank: Str, seed: Int) -> (List<List<Text>>, Text) {
  var rng = random.new(seed)
  words = List.filled_by(
    6,
    _ => List.filled_by(rng.between(2, 5), _ => "{symbols[rng.below(symbols.size)]}"),
  )
  puzzle = crosswise.grow(words, Limits {}, edit rng, budget: 0)
  (puzzle.grid().map(row => row.map(square => square else "{blank}")), draw(puzzle, blank))
}

fn widest(rows: [List<Text>]) -> Int {
  rows.flat_map(row => row.map(label => unicode.display_width(label))).max() else 0
}

fn as_typed(rows: [List<Text>]) -> Text {
  rows.map(row => row.map(label => unicode.pad_start(label, widest(rows))).join(" ")).join("\n")
}

test "with any right-to-left letter, every column is lined up from the right" (seed: Int) {
  var rng = random.new(seed)
  symbols =
    rng.sample(right_to_left_symbols, rng.between(1, 3)) + rng.sample(other_symbols, rng.below(4))
  (rows, drawing) = any_drawing(symbols, each(".", " ", "", "0", "X"), seed)
  expect visible(drawing) == as_typed(rows)
  if not rows.any(row => row.any(label => right_to_left_symbols.has(label))) { return }

  // Each symbol reads as it would by itself.
  expected = rows.map(row => {
    row.reversed()
      .map(label => unicode.pad_end(shown(label, :left_to_right), widest(rows)))
      .join(" ")
  })

  for document in Document.all {
    expect drawing.lines().map(line => shown(line, document)) == expected
  }
}

test "with no right-to-left letter in the grid, a drawing is just its squares" (seed: Int) {
  (rows, drawing) = any_drawing(other_symbols, each(".", " ", "א"), seed)
  expect drawing == as_typed(rows)
}

test "any letter of a right-to-left script turns a drawing round, and nothing else does" {
  script = unicode.Script.all[each(0..unicode.Script.all.size)]
  is_from_right = right_to_left_scripts.words().has(script.label)

  // The Arabic stretching stroke is a letter that several scripts share.
  for character in samples_of(script.label).filter(character => unicode.is_printable(character)) {
    var rng = random.new(1)
    drawing = draw(crosswise.grow([['A', character]], Limits { rows: 1 }, edit rng))
    expect (drawing[0] != 'A' and drawing[0] != ' ')
      == ((is_from_right and unicode.is_letter(character)) or character == '\u{640}')
  }
}

const right_to_left_scripts = "Adlm Arab Armi Avst Chrs Cprt Elym Gara Hatr Hebr Hung Khar Lydi Mand Mani Mend Merc Mero Narb Nbat Nkoo Orkh Ougr Palm Phli Phlp Phnx Prti Rohg Samr Sarb Sidt Sogd Sogo Syrc Thaa Yezi"
