# crosswise
A Stet package that grows a loose crossword from a spelling list, a family's names or any other sequences of symbols. It attaches words one at a time where symbols match, holds awkward ones back for later, and regrows weak branches in search of a compact layout with many crossings.

Add it to your program with `stet add PATH/TO/THIS/FOLDER words/crosswise`.

```stet
import random
import words/crosswise { Limits, Pin }
import words/crosswise/lettering

fn main() {
  names = ["Oliver", "Zoë", "Liam", "Mary-Jo", "Noël", "Gus"]
  var rng = random.new(1)
  puzzle = crosswise.grow(
    names.map(lettering.letters),
    Limits { rows: 10, columns: 10 },
    edit rng,
    pins: [Pin { word: 0, row: 1, column: 1, direction: :across }],
  )

  Console.print(lettering.draw(puzzle))
  for entry in puzzle.entries {
    Console.print("{entry.number} {entry.direction.name}: {names[entry.word]}")
  }

  for left in puzzle.left_out {
    Console.print("No {names[left.word]}: {left.reason.explanation}")
  }
}
```
```text
. N . L . . . . .
. O L I V E R . .
. Ë . A . . . . Z
. L . M A R Y J O
. . . . . . . . Ë
1 down: Noël
2 down: Liam
3 across: Oliver
4 down: Zoë
5 across: Mary-Jo
No Gus: there's nowhere for it to cross the others
```
demo/main.stet also prints an empty, numbered worksheet, and a crossword of numbers.

## Spare words
A short list often loses words, since they share too few symbols. Only three of these five names can cross each other. Offer some `spares`, and they're placed just where they link your own words in.

```stet
import random
import words/crosswise { Limits }
import words/crosswise/lettering

fn main() {
  names = ["Mum", "Dad", "Emma", "Jack", "Lily"]
  spares = ["love", "family", "home", "together"]
  var rng = random.new(1)
  puzzle = crosswise.grow(
    names.map(lettering.letters),
    Limits {},
    edit rng,
    spares: spares.map(lettering.letters),
  )

  Console.print(lettering.draw(puzzle))
  for entry in puzzle.entries {
    word = if entry.is_spare { "{spares[entry.word]} (spare)" } else { "{names[entry.word]}" }
    Console.print("{entry.number} {entry.direction.name}: {word}")
  }

  Console.print("Unused: {puzzle.unused_spares.map(spare => spares[spare]).join(", ")}")
}
```
```text
. . F .
. D A D
. . M .
. . I .
L I L Y
O . Y .
V . . J
E M M A
. U . C
. M . K
1 down: family (spare)
2 across: Dad
3 across: Lily
3 down: love (spare)
4 down: Jack
5 across: Emma
6 down: Mum
Unused: home, together
```
Every placed spare is needed: without it, an entry would be cut off from every pin, or from the others if there are no pins, or a run would be no entry. Offering spares never lowers the score, so if the same call with no spares places all your words, you get no spare. The search isn't exhaustive, so another seed or a larger budget may do with fewer spares. A spare is never used if it's too short, too long, or has the same symbols as one of your words or an earlier spare.

## Wide or tall
To suit a frame, ask for a `shape`, which is `:wide` or `:tall`. Here is the family from above, for a landscape frame.

```stet
puzzle = crosswise.grow(
  names.map(lettering.letters),
  Limits {},
  edit rng,
  spares: spares.map(lettering.letters),
  shape: :wide,
)
```
```text
. . . . L O V E . .
. D . . I . . M U M
F A M I L Y . M . .
. D . . Y . J A C K
```
You get the crossword that the same call gives with no shape. If that has the opposite shape, it's turned: rows become columns, across entries become down entries and the other way round, and it's numbered afresh. The score, the crossings, the words left out and the unused spares stay the same. A square or empty grid stays as it is.

A shape is only a wish, and never makes a call fail. A crossword isn't turned if:
- it has pins, which would move.
- it would pass your limits, which don't turn with it.
- a word that's left out would then have a place, by itself or after adding one unused spare. That can only happen if your limits for rows and columns differ.

Compare `rows` with `columns` to see what you got.

## Calling it
`crosswise.grow(words, limits, edit rng, pins: [], budget: 500, spares: [], shape: none)`

| Argument | What it is |
|-|-|
| `words` | Lists of symbols, of any type that can be a Map's key. Pins and results name a word by its position in this list. |
| `limits` | The most `rows` and `columns`. Each counts as 1,000 if it's left out or above 1,000, so no grid is larger than 1,000 by 1,000. A `Limit` is any Int from 0 up, so check a typed number with `Limit.of`. |
| `rng` | The random numbers. The same seed and arguments give the same crossword. |
| `pins` | Words of your own that have to start at a given `row` and `column`, counted from 0. They may stand apart. |
| `budget` | How many times to cut off some words and grow them again. With 0, the first layout stands, with any words that spares can link to it. |
| `spares` | Other lists of the same symbols, which are only placed to get `words` in. |
| `shape` | `:wide` or `:tall`, to have a crossword of the opposite `Shape` turned if it can be. |

It fails, with a `PinError`, only if a pin can't stay where it was put. Otherwise it returns a `Crossword`:

| Member | What it is |
|-|-|
| `rows`, `columns` | The grid's size. It's trimmed to the words, except that with pins it keeps any blank rows above and columns to the left, so that they stay put. |
| `grid()` | The symbols row by row, with none for a blank. |
| `square(row, column)` | One square's `symbol` and `number`, or none for a blank. |
| `entries` | Each placed word's `number`, `word`, `row`, `column` and `direction`, numbered as in a newspaper. If it `is_spare`, `word` is a position in `spares`. |
| `left_out` | Each other `word` of your own, and its `reason`: `too_short` (under two symbols), `too_long` or `no_crossing`. |
| `unused_spares` | The position of each other spare, in order. |
| `crossings` | How many squares two entries share. |
| `score` | Compare two with `<`. More `words` of your own wins, then fewer `spares()`, and then more `points`: two for each crossing, less one for each row and column that the entries span. The field `minus_spares` is `-spares()`, so that `<` works. |

For written words, `lettering.letters` makes capitals, keeps accents and drops spaces, punctuation and invisible characters. It treats ´ (U+00B4), the backtick and ʼ (U+02BC) just as it does an apostrophe, and drops Arabic stretching strokes (U+0640). `lettering.draw` shows a grid as text, with an escape for any control character.

If the grid holds a letter of Hebrew, Arabic or another right-to-left script, the drawing shows column 0 at the right, with every column lined up, in a document of either direction. That holds even if other squares have Latin letters or digits. It's done by adding invisible characters, so it needs a display that follows Unicode's rules for direction (UAX 9, with isolates), and many terminals don't. Any other drawing has none added.

The search isn't exhaustive. If a word is left out, another seed, a larger budget, wider limits or more spares may place it. A chain of spares, with none of your words between them, is only found by chance during regrowth.

## Speed
These times are from bench/main.stet and slow/, for words of 3 to 10 letters.

| Words | Budget 0 | Budget 500 |
|-|-:|-:|
| 30 | 0.1 ms | 12 ms |
| 30, with 300 spares | 0.2 ms | 13 ms |
| 30 that compete for a 15 by 15 grid, with 300 spares | 0.5 ms | 0.2 s |
| 100 | 0.6 ms | 45 ms |
| 1,000 | 50 ms | 0.4 s |
| 1,000 that compete for a 15 by 15 grid | 1 ms | 0.3 s |
| 1,000 in 70 by 70, where about 600 fit | 20 ms | 2 s |
| 1,000 in 70 by 70, with 300 spares | 30 ms | 5 s |
| 2,000 in 100 by 100, where about 1,200 fit | 90 ms | 4 s |
| 10,000 | 6 s | 10 s |
| 10,000 and one that nothing can cross, with four spares | 6 s | 10 s |
| 10,000 in 200 by 200, where about 5,400 fit | 2 s | 60 s |

A long list is slowest when its limits leave about half of it out, since regrowth keeps looking for those words' places. A lower budget saves time in proportion, and places fewer words. Spares make a long list two or three times slower while there's a left-out word that they might link in. They cost next to nothing if all that's left out is a few words that no chain of shared symbols joins to the rest.

Time can grow with the cube of a word's length, so lower the budget for long sequences. Twenty of 100 symbols each, from an alphabet of four, take 0.3 s with a budget of 0 and 20 s with 500.

## What's proved
These hold for any words, spares, limits, pins, budget, shape and random numbers, with a limit above 1,000 counted as 1,000. A placed spare is an entry like any other.

In every crossword that `grow` returns:
- Every run of two or more adjacent symbols, across or down, is exactly one entry. Every entry is such a run and spells its word, and there are no other symbols. `grid()` and `square` show the same symbols.
- Every entry is joined by crossings to a pin, or to all the other entries if there are no pins.
- Each of your words is either placed once or listed once as left out, and each spare is either placed once or listed once as unused.
- Every placed spare is needed in this layout, as described above. Another layout might do without it.
- A word is left out only if this layout has no place for it, and its reason is the right one. Another layout might have room. That no unused spare would give it a place is only tested.
- Every entry lies inside `rows` and `columns`, which are within your limits. The grid has no blank margin, except above and to the left if there are pins.
- Each pinned word is just where you put it.
- `crossings`, and the `score`'s words, spares and points, are what you'd count on the grid.
- You never get the opposite of the shape that you asked for, unless there are pins, turning would pass the limits, or a word is left out with `no_crossing`. Whether it's turned in that last case is only tested.

If you change one argument, and keep the others and the seed:
- No budget scores lower than a budget of 0, so regrowth never lowers the score.
- Offering spares never scores lower than offering none.
- If offering no spares places all your words, offering some places them all too, and no spare.
- Asking for a shape changes neither the score, nor which words and spares are placed. That it's the same crossword, as it is or turned, is only tested.

On every call:
- `grow` fails just if the pins aren't valid by themselves, so never if there are none. Each has to name a different word of yours, of two or more symbols, and lie inside the limits. Pins may only overlap by crossing at the same symbol, and every run that they make has to be a pinned word.
- `grow` always ends. It never panics, and nor do `grid`, `square`, `lettering.letters` and `lettering.draw`.

The claims are on `grow` and in core/rules/laws.stet, and the other files in core/rules define their terms.

Where the proofs stop:
- They're checked with Text and Int as the symbol type, and the four rules about changing one argument just with Text. The search is the same code for every type, and only sees numbers.
- They take the claims of Stet's own libraries as given.
- They set no limit on time or memory, and running out of memory isn't counted as a panic. Memory grows with the size of the input, and a drawing with its widest symbol, since every square is padded to that width.
- They don't say that a layout is good. A search that never improved its first layout, or never used a spare, would meet them all.

## What's only tested
- The entries' numbers and their order, and the order of `left_out` and `unused_spares`.
- That a word is left out only if it has no place even after adding any one usable, unused spare, anywhere that the spare can go.
- That a spare which is too short, too long or a repeat is never used, and changes nothing for the others.
- That the grid is empty if none of your words is placed.
- That regrowth swaps spares for fewer and finds chains of them, and that 30 words with 300 spares take under five seconds.
- That a long list isn't made many times slower by its limits or its spares, and that spares which can't reach a left-out word at most double its time.
- That a list of up to 100 words keeps its crossword from one version of the package to the next.
- That a shape gives just the crossword that no shape gives, as it is or turned, that it's only turned if it has the opposite shape, and that `rng` is left in the same state.
- That a crossword with words left out is turned unless one of them would then have a place.
- Which word and problem a `PinError` names.
- That growth chooses good places, and that regrowth cuts the weaker words and makes a grid fuller, smaller and better crossed. Examples with a pin check that it places more words and gains points there too.
- That each larger budget scores no lower than a smaller one, and that other seeds give other crosswords.
- That a word which is too short or too long changes nothing for the others.
- That a limit which is left out is 1,000, and that the largest grid can be drawn.
- That `grow`'s memory grows in step with the number of symbols and pins.
- What `lettering` returns. A model of Unicode's rules for direction checks how a drawing is shown.

A separate model also reads the returned grid, and checks the rules on it for generated words, spares and pins. It looks for a left-out word's place by trying every position near the entries, and again after adding each unused spare in each of its places. It searches the turned grid in the same way, to say whether a crossword should have been turned. It's too slow for long lists, so another test tries every position for those, at 120 words.
