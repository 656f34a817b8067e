import random
import ./crosswise { Limits }

expect letters("Mary-Jo O’Neil\r\n").join("") == "MARYJOONEIL"
expect letters("Zoë") == ["Z", "O", "Ë"]
expect letters("Zoe\u{308}") == letters("ZOË")
expect letters("\u{feff}r2 d2") == ["R", "2", "D", "2"]
expect letters("Fuß") == ["F", "U", "S", "S"]
expect letters("花👍🏽") == ["花", "👍🏽"]
expect letters(" - ").is_empty()

test "an invisible character neither takes a square nor keeps two words from crossing" {
  expect letters("\u{fe0f}Al \u{fe0f}Jo\u{3164}") == ["A", "L", "J", "O"]

  // Persian spelling puts a non-joiner after the one letter that these words share.
  var rng = random.new(1)
  expect crosswise.grow(["می\u{200c}رود", "سیب"].map(letters), Limits {}, edit rng).crossings == 1
}

test "symbols of different widths line up" {
  var rng = random.new(1)
  numbers: List<List<Int>> = [[2, 4, 16], [16, 25]]
  expect draw(crosswise.grow(numbers, Limits { rows: 2 }, edit rng)) == " 2  4 16\n .  . 25"

  puzzle = crosswise.grow(["日本語", "本屋"].map(letters), Limits { rows: 2 }, edit rng)
  expect draw(puzzle, "#") == "日 本 語\n # 屋  #"
}
