// Prints a worksheet from a spelling list, a family's names around a pinned surname, and a lattice
// of number sequences.

import crosswise { Crossword, Direction, Limits, Pin }
import random { Rng }
import crosswise/lettering

const spelling_list: [Str] = [
  "because", "friend", "island", "neighbor", "February", "library", "separate", "calendar",
  "surprise", "weather", "through", "answer", "rhythm", "I", "misunderstanding",
]

const family: [Str] = [
  "O'Sullivan", "Zoë", "Liam", "Mary-Jo", "Oliver", "Anna", "Samuel", "Noël", "Isla",
]

fn print_worksheet(edit rng: Rng) {
  puzzle =
    crosswise.grow(spelling_list.map(lettering.letters), Limits { rows: 15, columns: 15 }, edit rng)
  print_empty_squares(puzzle)
  for direction in Direction.all {
    entries = puzzle.entries.filter(entry => entry.direction == direction)
    answers = entries.map(entry => "{entry.number} {spelling_list[entry.word]}")
    Console.print("{direction.name}: {answers.join(", ")}")
  }

  for left in puzzle.left_out {
    Console.print("Left out \"{spelling_list[left.word]}\": {left.reason.explanation}.")
  }

  Console.print("\n{lettering.draw(puzzle)}")
}

fn print_empty_squares(puzzle: Crossword<Text>) {
  for row in 0..puzzle.rows {
    boxes = List.filled_by(puzzle.columns, column => {
      square = puzzle.square(row, column) else return "    "
      if square.number is some(number) { "[{"{number}".pad_end(2)}]" } else { "[  ]" }
    })

    Console.print(boxes.join("").trim_end())
  }
}

fn print_family(edit rng: Rng) {
  surname = Pin { word: 0, row: 4, column: 1, direction: :across }
  limits = Limits { rows: 9, columns: 11 }
  puzzle = crosswise.grow(family.map(lettering.letters), limits, edit rng, pins: [surname])
  Console.print("\n{lettering.draw(puzzle)}")
  for left in puzzle.left_out { Console.print("No place for {family[left.word]}.") }
}

fn print_sequences(edit rng: Rng) {
  sequences: List<List<Int>> = [
    [1, 4, 9, 16, 25],
    [2, 3, 5, 7, 11, 13],
    [1, 2, 4, 8, 16],
    [1, 1, 2, 3, 5, 8, 13],
    [1, 3, 6, 10, 15],
  ]
  puzzle = crosswise.grow(sequences, Limits {}, edit rng)
  Console.print("\n{lettering.draw(puzzle)}")
  for left in puzzle.left_out { Console.print("No place for {sequences[left.word]}.") }
}

fn main() {
  var rng = random.new(1)
  print_worksheet(edit rng)
  print_family(edit rng)
  print_sequences(edit rng)
}
