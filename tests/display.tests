// Orders a line as a display does that follows Unicode's rules for direction (UAX 9), whose numbers
// are in the comments. It leaves out embeddings, brackets, accents and separators inside a number.

import unicode

pub type Document = left_to_right | right_to_left

type Class = left | right | arabic | number | arabic_number | neutral | space | opening | closing

table class_of(character: Char) -> Class {
  'A'..='Z' or '\u{4e00}'..='\u{9fff}' or '\u{200e}' => :left
  '\u{5d0}'..='\u{5ea}' or '\u{7ca}'..='\u{7ea}' or '\u{200f}' => :right
  '\u{fb2a}'..='\u{fb36}' or '\u{1e900}'..='\u{1e943}' => :right
  '\u{621}'..='\u{64a}' or '\u{671}'..='\u{6d3}' or '\u{710}' => :arabic
  '\u{780}'..='\u{7a5}' or '\u{fe80}'..='\u{fefc}' => :arabic
  '0'..='9'               => :number
  '\u{660}'..='\u{669}'   => :arabic_number
  '.' or '-' or '?'       => :neutral
  ' '                     => :space
  '\u{2066}'..='\u{2068}' => :opening
  '\u{2069}'              => :closing
  else                    => panic("the model doesn't know this character")
}

// Returns the line's visible characters, from the left of the display to the right.
pub fn shown(line: Str, document: Document) -> Text {
  var characters = line.char_list()
  base = Int(document is :right_to_left)
  var levels = levels_of(characters, base)

  // L1: the blanks that end a line take the document's direction.
  for at, character in reverse characters {
    if class_of(character) is not :space | :opening | :closing { break }
    levels[at] = base
  }

  // L2: from the highest level down, reverse each stretch that's at least that high.
  for level in reverse 1..=(levels.max() else 0) {
    var start = 0
    for end in 0..=levels.size {
      if end < levels.size and levels[end] >= level { continue }
      characters[start..end].reverse()
      start = end + 1
    }
  }

  visible(characters.map(character => "{character}").join(""))
}

pub fn visible(text: Str) -> Text {
  text.char_list()
    .filter(character => not unicode.is_default_ignorable(character))
    .map(character => "{character}")
    .join("")
}

// X5 and X6: what's inside an isolate is ordered by itself, at a higher level.
fn levels_of(characters: [Char], level: Int) -> List<Int> {
  outer = outside_isolates(characters)
  directions =
    resolved(outer.map(at => class_of(characters[at])), if level % 2 == 0 { :left } else { :right })
  var levels = List<Int>()
  for i, at in outer {
    levels.push(level + rise(level % 2 == 1, directions[i]))
    inner = characters[at + 1..(outer.get(i + 1) else characters.size)]
    if inner.is_empty() { continue }
    is_from_right =
      characters[at] == '\u{2067}' or (characters[at] == '\u{2068}' and starts_from_right(inner))
    levels.append(
      levels_of(inner, if is_from_right == (level % 2 == 0) { level + 1 } else { level + 2 })
    )
  }

  levels
}

fn outside_isolates(characters: [Char]) -> List<Int> {
  var positions = List<Int>(), depth = 0
  for at, character in characters {
    if class_of(character) is :closing and depth > 0 { depth -= 1 }
    if depth == 0 { positions.push(at) }
    if class_of(character) is :opening { depth += 1 }
  }

  positions
}

// P2 and P3.
fn starts_from_right(characters: [Char]) -> Bool {
  classes = outside_isolates(characters).map(at => class_of(characters[at]))
  classes.first_where(class => class is :left | :right | :arabic) is some(:right | :arabic)
}

fn resolved(given: [Class], edge: Class) -> List<Class> {
  // W2, W3 and W7: a number goes by the letter before it.
  var classes = copy given, letter = edge
  for edit class in classes {
    if class is :left | :right | :arabic { letter = class }
    if class is :arabic { class = :right }
    if class is :number and letter is :arabic { class = :arabic_number }
    if class is :number and letter is :left { class = :left }
  }

  // N1 and N2: anything else goes by what's on both sides of it, if they agree.
  List.filled_by(classes.size, at => {
    if side_of(classes[at]) is not none { return classes[at] }
    before = classes[..at].filter_map(side_of).last() else edge
    after = classes[at..].filter_map(side_of).first() else edge
    if before == after { before } else { edge }
  })
}

table side_of(class: Class) -> Class? {
  :left                               => Class.left
  :right or :number or :arabic_number => Class.right
  else                                => none
}

// I1 and I2.
table rise(is_odd: Bool, class: Class) -> Int {
  false | :left  => 0
  false | :right => 1
  false | _      => 2
  true  | :right => 0
  true  | _      => 1
}

// FriBidi gives the same answers.
test "the model reverses a run of Hebrew, and leaves what's around it to the document" {
  expect shown("א ב . .", :left_to_right) == "ב א . ."
  expect shown("א ב . .", :right_to_left) == ". . ב א"
  expect shown("A 1 א B", :right_to_left) == "B א A 1"
  expect shown("\u{2067}א ב  \u{2069}", :left_to_right) == "ב א  "
}
