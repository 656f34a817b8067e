// How `lettering.letters` splits a written word into squares.

import crosswise { Limits }
import random
import unicode
import crosswise/lettering { letters }
import ./helpers { samples_of, unchecked }

expect letters("Mary-Jo O’Neil\r\n").join("") == "MARYJOONEIL"
expect letters("Zoë") == ["Z", "O", "Ë"]
expect letters("Zoe\u{308}") == letters("ZOË")
expect letters("\u{feff}r2 d2") == ["R", "2", "D", "2"]
expect letters("Fuß") == ["F", "U", "S", "S"]
expect letters("花👍🏽") == ["花", "👍🏽"]
expect letters("ılık") == ["I", "L", "I", "K"]
expect letters("#1") == ["1"]
expect letters(" - ").is_empty()

test "a Greek stress mark or a Hebrew final form keeps a letter from crossing its plain form" {
  expect letters("Άρης") == ["Ά", "Ρ", "Η", "Σ"] and letters("Λία") == ["Λ", "Ί", "Α"]
  names = each(["Άρης", "Λία"], ["אדם", "משה"])
  puzzle = unchecked(names.map(letters), each(1..=20))
  expect puzzle.left_out.map(left => left.reason) == [:no_crossing]
}

test "an invisible character neither takes a square nor keeps two words from crossing" {
  expect letters("\u{fe0f}Al \u{fe0f}Jo\u{3164}") == ["A", "L", "J", "O"]

  // Persian spelling puts a non-joiner after the one letter that these words share.
  var rng = random.new(1)
  expect crosswise.grow(["می\u{200c}رود", "سیب"].map(letters), Limits {}, edit rng).crossings == 1
}

test "no invisible character changes a word's squares, wherever it's put" {
  word = each("Mary-Jo O’Neil", "Zoe\u{308}", "r2 d2", "سیب", "葛城", "क्षमा", "한글", "")
  characters = word.char_list().map(character => "{character}")
  for invisible in samples_of("Default_Ignorable_Code_Point") {
    for at in 0..=characters.size {
      typed = "{characters[..at].join("")}{invisible}{characters[at..].join("")}"
      expect letters(typed) == letters(word)
    }
  }
}

test "an emoji keeps the invisible characters that make its picture" {
  emoji = each(
    "👩\u{200d}🚀",
    "❤\u{fe0f}",
    "‼\u{fe0f}",
    "1\u{fe0f}\u{20e3}",
    "🏴\u{e0067}\u{e0062}\u{e0077}\u{e006c}\u{e0073}\u{e007f}",
  )
  expect letters("a{emoji}{emoji}") == ["A", emoji, emoji]
}

test "a name keeps a private-use character, or one that's newer than Stet's tables" {
  rare = each("\u{e000}", "\u{3d000}")
  expect letters("山{rare}子") == ["山", rare, "子"]
}

test "only spaces, punctuation, apostrophes, strokes, controls and invisible characters get no square" {
  category = each(unicode.Category.all)
  for character in samples_of(category.label) {
    is_dropped = character.is_space()
      or category.name.ends_with("punctuation")
      or category is :control | :format
      or unicode.is_default_ignorable(character)
      or character is '\u{b4}' | '\u{60}' | '\u{2bc}' | '\u{1ffd}' | '\u{1fef}' | '\u{640}'
    expect letters("{character}").is_empty() == is_dropped
  }
}

const apostrophes: [Str] = ["'", "\u{2019}", "\u{b4}", "\u{60}", "\u{2bc}"]
const stroke = "\u{640}"

test "an apostrophe gets no square, however it's typed" {
  apostrophe = apostrophes[each(0..apostrophes.size)]
  names = ["O{apostrophe}Neil", "D{apostrophe}Arcy"].map(name => letters(name))
  expect names[0] == ["O", "N", "E", "I", "L"]

  var rng = random.new(1)
  expect crosswise.grow(names[..1], Limits { rows: 5, columns: 5 }, edit rng).left_out.is_empty()
  expect crosswise.grow(names, Limits {}, edit rng).left_out.map(left => left.reason)
    == [:no_crossing]
}

expect letters("Hawai\u{2bb}i") == ["H", "A", "W", "A", "I", "\u{2bb}", "I"]
expect letters("C++") == ["C", "+", "+"]
expect letters("ケーキ") == ["ケ", "ー", "キ"]

test "an Arabic stretching stroke gets no square, and a vowel mark on it stays with the letter" {
  expect letters("مح{stroke.repeat(3)}مد") == ["م", "ح", "م", "د"]
  expect letters("\u{628}{stroke}\u{64e}\u{627}\u{628}") == ["\u{628}\u{64e}", "\u{627}", "\u{628}"]
}

// Characters that combine with their neighbors, or that change when they're made capitals.
const pieces: [Str] = [
  "o",
  "N",
  " ",
  "ß",
  "ŉ",
  "\u{301}",
  "\u{345}",
  "ب",
  "ا",
  "\u{64e}",
  "\u{653}",
  "\u{600}",
  "\u{200d}",
  "\u{fe0f}",
  "\u{20e3}",
  "❤",
  "🇬",
  "\u{1100}",
  "\u{1161}",
  "क्",
  "ष",
]

fn any_pieces(seed: Int) -> List<Text> {
  var rng = random.new(seed)
  List.filled_by(
    rng.between(2, 6),
    _ => List.filled_by(rng.below(3), _ => pieces[rng.below(pieces.size)]).join(""),
  )
}

test "an accent or U+02BC that's typed for an apostrophe is just like one, wherever it is" (
  seed: Int,
) {
  // The last two are Greek accents, which Unicode counts as the same characters as ´ and `.
  typed = each("\u{b4}", "\u{60}", "\u{2bc}", "\u{1ffd}", "\u{1fef}")
  expect letters(any_pieces(seed).join(typed)) == letters(any_pieces(seed).join("'"))
}

test "no stretching stroke changes a word's squares, wherever it's put" (seed: Int) {
  expect letters(any_pieces(seed).join(stroke.repeat(each(1, 3))))
    == letters(any_pieces(seed).join(""))
}

// Afrikaans has one character for 'n, and its capital starts with U+02BC.
expect letters("ŉ") == ["N"]

test "an accent stays with its letter when the capital is two letters" {
  // These are three ways to type ᾴ, whose small iota becomes a letter of its own.
  expect letters(each("\u{1fb4}", "\u{1fb3}\u{301}", "α\u{345}\u{301}")) == ["Ά", "Ι"]
}
