# crosswise
A Stet package that grows a loose crossword from a spelling list, a family's names or any other sequences of symbols. It attaches words one at a time where symbols match, holds awkward ones back for later, and regrows weak branches in search of a compact layout with many crossings.

Add it to your program with `stet add PATH/TO/THIS/FOLDER words/crosswise`.

```stet
import random
import words/crosswise { Limits, Pin }
import words/crosswise/lettering

fn main() {
  names = ["Oliver", "Zoë", "Liam", "Mary-Jo", "Noël", "Gus"]
  var rng = random.new(1)
  puzzle = crosswise.grow(
    names.map(lettering.letters),
    Limits { rows: 10, columns: 10 },
    edit rng,
    pins: [Pin { word: 0, row: 1, column: 1, direction: :across }],
  )

  Console.print(lettering.draw(puzzle))
  for entry in puzzle.entries {
    Console.print("{entry.number} {entry.direction.name}: {names[entry.word]}")
  }

  for left in puzzle.left_out {
    Console.print("No {names[left.word]}: {left.reason.explanation}")
  }
}
```
```text
. N . L . . . . .
. O L I V E R . .
. Ë . A . . . . Z
. L . M A R Y J O
. . . . . . . . Ë
1 down: Noël
2 down: Liam
3 across: Oliver
4 down: Zoë
5 across: Mary-Jo
No Gus: there's nowhere for it to cross the others
```
demo/main.stet also prints an empty, numbered worksheet, and a crossword of numbers.

## Calling it
`crosswise.grow(words, limits, edit rng, pins: [], budget: 500)`

| Argument | What it is |
|-|-|
| `words` | Lists of symbols, of any type that can be a Map's key. Pins and results name a word by its position in this list. |
| `limits` | The most `rows` and `columns`. Leave either out for no limit. |
| `rng` | The random numbers. The same seed and arguments give the same crossword. |
| `pins` | Words that have to start at a given `row` and `column`, counted from 0. They may stand apart. |
| `budget` | How many times to cut off some words and grow them again. With 0, the first layout stands. |

It fails, with a `PinError`, only if a pin can't stay where it was put. Otherwise it returns a `Crossword`:

| Member | What it is |
|-|-|
| `rows`, `columns` | The grid's size. It's trimmed to the words, except that with pins it keeps any blank rows above and columns to the left, so that they stay put. |
| `grid()` | The symbols row by row, with none for a blank. |
| `square(row, column)` | One square's `symbol` and `number`, or none for a blank. |
| `entries` | Each placed word's `number`, `word`, `row`, `column` and `direction`, numbered as in a newspaper. |
| `left_out` | Each other `word`, and its `reason`: `too_short` (under two symbols), `too_long` or `no_crossing`. |
| `crossings` | How many squares two words share. |
| `score` | Compare two with `<`. More `words` wins, and `points` break a tie: two for each crossing, less one for each row and column that the words span. |

For written words, `lettering.letters` makes capitals, keeps accents and drops spaces and punctuation. `lettering.draw` shows a grid as text.

The search isn't exhaustive. If a word is left out, another seed, a larger budget or wider limits may place it.

## Speed
These times are from bench/main.stet, for words of 3 to 10 letters.

| Words | Budget 0 | Budget 500 |
|-|-:|-:|
| 30 | 0.1 ms | 20 ms |
| 100 | 1 ms | 60 ms |
| 1,000 | 60 ms | 0.5 s |
| 1,000 that compete for a 15 by 15 grid | 3 ms | 2 s |
| 10,000 | 7 s | 13 s |

Time can grow with the cube of a word's length, so lower the budget for long sequences. Twenty of 100 symbols each, from an alphabet of four, take 0.3 s with a budget of 0 and 20 s with 500.

## What's proved
Of the crossword that `grow` returns (checked with Int as the symbol type):
- Every supplied word is either placed once or listed once as left out.
- Its rows and columns are within the limits.
- Each pin has an entry just where it was put. With no pins, `grow` returns no error.

Of the layout inside the package, at every step, where numbers stand for the symbols:
- Every run of two or more adjacent symbols is exactly one entry, every entry is such a run, and there are no other symbols.
- Every word crosses an earlier one, apart from the pins, or the first word if there are none.
- Regrowth never lowers the score, or the number of words placed.

The proofs cover calls that return, and don't rule out a panic.

## What's only tested
A separate model reads the returned grid, and checks the rules on it for generated words and pins. That covers turning the symbols into numbers and the layout into a grid, the entries' numbers, the score's arithmetic, that sound pins are never refused, and that a word is left out only if the finished layout has no place for it. Examples test the choice of good places, the reasons and errors, and `lettering`.
