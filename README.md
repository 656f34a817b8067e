# crosswise
This Stet package grows a loose crossword from a spelling list, a family's names or any other sequences of symbols. You give it the words, and it returns the grid, the numbered entries and any words that found no place. It searches for a compact layout with many crossings.

## Make a crossword
Start a program, and add this package to it.

```sh
stet new puzzle tool empty
cd puzzle
stet add PATH/TO/THIS/FOLDER words/crosswise
```

Put this in src/main.stet, and run it with `stet run`. It grows a crossword of at most 10 rows and 10 columns, with Oliver pinned in place.

```stet
import random
import words/crosswise { Limits, Pin }
import words/crosswise/lettering

fn main() {
  names = ["Oliver", "Zoë", "Liam", "Mary-Jo", "Noël", "Gus"]
  var rng = random.new(1)
  puzzle = crosswise.grow(
    names.map(lettering.letters),
    Limits { rows: 10, columns: 10 },
    edit rng,
    pins: [Pin { word: 0, row: 1, column: 1, direction: :across }],
  )

  Console.print(lettering.draw(puzzle))
  for entry in puzzle.entries {
    Console.print("{entry.number} {entry.direction.name}: {names[entry.word]}")
  }

  for left in puzzle.left_out {
    Console.print("No {names[left.word]}: {left.reason.explanation}")
  }
}
```
```text
. N . L . . . . .
. O L I V E R . .
. Ë . A . . . . Z
. L . M A R Y J O
. . . . . . . . Ë
1 down: Noël
2 down: Liam
3 across: Oliver
4 down: Zoë
5 across: Mary-Jo
No Gus: there's nowhere for it to cross the others
```
The program in demo/main.stet also prints an empty, numbered worksheet, and a crossword of numbers.

## Calling `grow`
`crosswise.grow(words, limits, edit rng, pins: [], budget: 500, spares: [], shape: none)`

Rows, columns and positions in a list all count from 0.

- `words` holds your own words. Each is a list of symbols, of any type that can be a Map's key, so not a float or a Set. Pins and results name a word by its position in this list.
- `limits` gives the most `rows` and `columns`. A limit that's left out or above 1,000 counts as 1,000 in every rule. A `Limit` is any Int from 0 up, so check a typed number with `Limit.of`.
- `rng` supplies the random numbers. The same seed and arguments give the same crossword.
- `pins` fixes some of your own words at a `row` and a `column`, reading `:across` or `:down`. Pins may stand apart from each other.
- `budget` is how many times to cut off some words and grow them again, which is called regrowth. With 0, the first layout stands, with any words that spares can link to it.
- `spares` and `shape` each have a section below.

It fails with a `PinError`, which names a word and its problem, if the pins aren't valid. Each pin has to name a different word, of two or more symbols, and lie inside the limits. Pins may only overlap by crossing at the same symbol, and every run of symbols that they make has to be a pinned word.

Otherwise it returns a `Crossword`.

- `rows` and `columns` give the grid's size.
- `grid()` returns the symbols row by row, with none for a blank.
- `square(row, column)` returns one square's `symbol` and `number`, or none for a blank.
- `entries` lists each placed word's `number`, `word`, `row`, `column` and `direction`, numbered as in a newspaper. If an entry `is_spare`, its `word` is a position in `spares`.
- `left_out` lists each other `word` of your own. Its `reason` is `too_short` (under two symbols), `too_long` or `no_crossing`.
- `unused_spares` lists the position of each other spare.
- `crossings` is the number of squares that two entries share.
- `score` says how good the crossword is, and you can compare two with `<`. More `words` of your own wins, then fewer `spares()`, and then more `points`. There are two points for each crossing, less one for each row and column that the entries span. The field `minus_spares` holds `-spares()`, so that `<` works.

The search isn't exhaustive. Another seed, a larger budget or wider limits may place a word that's left out, or do with fewer spares.

## Spare words
A short list often loses words, since they share too few symbols. Only three of these five names can cross each other. If you offer some `spares`, they're placed just where they link your own words in.

```stet
import random
import words/crosswise { Limits }
import words/crosswise/lettering

fn main() {
  names = ["Mum", "Dad", "Emma", "Jack", "Lily"]
  spares = ["love", "family", "home", "together"]
  var rng = random.new(1)
  puzzle = crosswise.grow(
    names.map(lettering.letters),
    Limits {},
    edit rng,
    spares: spares.map(lettering.letters),
  )

  Console.print(lettering.draw(puzzle))
  for entry in puzzle.entries {
    word = if entry.is_spare { "{spares[entry.word]} (spare)" } else { "{names[entry.word]}" }
    Console.print("{entry.number} {entry.direction.name}: {word}")
  }

  Console.print("Unused: {puzzle.unused_spares.map(spare => spares[spare]).join(", ")}")
}
```
```text
. . F .
. D A D
. . M .
. . I .
L I L Y
O . Y .
V . . J
E M M A
. U . C
. M . K
1 down: family (spare)
2 across: Dad
3 across: Lily
3 down: love (spare)
4 down: Jack
5 across: Emma
6 down: Mum
Unused: home, together
```
A spare isn't usable if it's too short, too long, or has the same symbols as an earlier spare or as one of your words, placed or not. A chain of spares, with none of your words between them, is only found by chance during regrowth.

## Wide or tall
To suit a frame, ask for a `shape`, which is `:wide` or `:tall`. Adding `shape: :wide` to the call above gives this grid.

```text
. . . . L O V E . .
. D . . I . . M U M
F A M I L Y . M . .
. D . . Y . J A C K
```
You get the crossword that the same call gives with no shape. If that has the opposite shape, it's turned: rows become columns, across and down change places, and it's numbered afresh. A square or empty grid stays as it is.

A shape is only a wish, so compare `rows` with `columns` to see what you got. A crossword isn't turned in these cases:
- It has pins, which would move.
- It would pass your limits, which don't turn with it.
- A word that's left out would then have a place, by itself or after adding one unused spare. That can only happen if your limits for rows and columns differ.

## Written words
`lettering.letters` splits a word into capitals, one for each square. It keeps accents, and drops spaces, punctuation, invisible characters and Arabic stretching strokes (U+0640). It treats ´ (U+00B4), the backtick and ʼ (U+02BC) just as it does an apostrophe.

`lettering.draw` shows a grid as text, with an escape for any control character. If the grid holds a letter of Hebrew, Arabic or another right-to-left script, column 0 is at the right, and every column lines up in a document of either direction, even beside Latin letters or digits. Such a drawing has invisible characters added, so it needs a display that follows Unicode's rules for direction (UAX 9, with isolates), which many terminals don't. Any other drawing has none added.

## What may surprise you
- Pins that touch are refused, even if an unpinned word could cover the run that they make. Pin that word too, and they're accepted.
- A pin at the edge, or with nothing to cross, can leave every other word out. Nothing grows above row 0 or to the left of column 0, and every word has to be joined to a pin. So a pinned 2027 stands alone, though CAT and TIGER could cross each other.
- Offering more spares can place fewer words than offering some, since other spares send the search another way.
- `lettering.letters` keeps Greek stress marks and Hebrew final forms, so such letters don't cross their plain forms. Άρης doesn't cross Λία, and אדם doesn't cross משה.

## Speed
These times are from bench/main.stet and slow/, for words of 3 to 10 letters.

| Words | Budget 0 | Budget 500 |
|-|-:|-:|
| 30 | 0.1 ms | 11 ms |
| 30, with 300 spares | 0.1 ms | 11 ms |
| 30 that compete for a 15 by 15 grid, with 300 spares | 0.4 ms | 0.13 s |
| 100 | 0.5 ms | 35 ms |
| 1,000 | 40 ms | 0.3 s |
| 1,000 that compete for a 15 by 15 grid | 1 ms | 0.2 s |
| 1,000 in 70 by 70, where about 600 fit | 20 ms | 1.2 s |
| 1,000 in 70 by 70, with 300 spares | 25 ms | 4 s |
| 2,000 in 100 by 100, where about 1,200 fit | 70 ms | 3 s |
| 10,000 | 5 s | 10 s |
| 10,000 and one that nothing can cross, with four spares | 5 s | 10 s |
| 10,000 in 200 by 200, where about 5,400 fit | 2 s | 50 s |

A long list is slowest when its limits leave about half of it out, since regrowth keeps looking for those words' places. A lower budget saves time in proportion, and places fewer words. Spares make a long list two or three times slower while there's a left-out word that they might link in. They cost next to nothing if all that's left out is a few words that no chain of shared symbols joins to the rest.

Time can grow with the cube of a word's length, so lower the budget for long sequences. Twenty of 100 symbols each, from an alphabet of four, take 0.3 s with a budget of 0 and 20 s with 500.

## What's proved
Stet's prover checks these rules for any words, spares, limits, pins, budget, shape and random numbers. A placed spare is an entry like any other.

These hold in every crossword that `grow` returns:
- Every run of two or more adjacent symbols, across or down, is exactly one entry. Every entry is such a run and spells its word, and there are no other symbols. `grid()` and `square` show the same symbols.
- Every entry is joined by crossings to a pin, or to all the other entries if there are no pins.
- Each of your words is either placed once or listed once as left out, and each spare is either placed once or listed once as unused.
- Every placed spare is needed in this layout. Without it, an entry would be cut off from every pin, or from the others if there are no pins, or a run would be no entry.
- A word is left out only if this layout has no place for it, and its reason is the right one.
- Every entry lies inside `rows` and `columns`, which are within your limits. The grid has no blank margin, except above and to the left if there are pins.
- Each pinned word is just where you put it.
- `crossings`, and the `score`'s words, spares and points, are what you'd count on the grid.
- You never get the opposite of the shape that you asked for, unless there are pins, turning would pass the limits, or a word is left out with `no_crossing`.

These hold if you change one argument, and keep the others and the seed:
- No budget scores lower than a budget of 0, so regrowth never lowers the score.
- Offering spares never scores lower than offering none. So if all your words are placed with none, they're all placed with some, and you get no spare.
- Asking for a shape changes neither the score, nor which words and spares are placed.

These hold on every call:
- `grow` fails just if the pins aren't valid, so it never fails if there are none.
- `grow` always ends. It never panics, and nor do `grid`, `square`, `lettering.letters` and `lettering.draw`.

The claims are on `grow` and in core/rules/laws.stet, and the other files in core/rules define their terms. The proofs have these limits:
- They're checked with Text, Int and bytes as the symbols, and the rules about changing one argument just with Text. The search is the same code for every type, and only sees numbers.
- They take the claims of Stet's own libraries as given.
- They set no limit on time or memory, and running out of memory isn't counted as a panic. A drawing's size grows with its widest symbol, since every square is padded to that width.
- They don't say that a layout is good. A search that never improved its first layout, or never used a spare, would meet them all.

## What's only tested
- The entries have the right numbers and order, and `left_out` and `unused_spares` are in the order that you gave.
- A `PinError` names a word that really has its problem.
- A word is left out only if it has no place even after adding any one usable, unused spare, anywhere that the spare can go.
- A spare that isn't usable, or a word that's too short or too long, changes nothing for the others, and such a spare is never placed.
- The grid is empty if none of your words is placed.
- A shape turns the crossword just when "Wide or tall" says, changes nothing else, and leaves `rng` in the same state.
- Growth chooses good places. Regrowth cuts the weaker words, makes a grid fuller, smaller and better crossed, with a pin or without, swaps spares for fewer and finds chains of them.
- Each larger budget scores no lower than a smaller one, and other seeds give other crosswords.
- A list of up to 100 words keeps its crossword from one version of the package to the next.
- A limit that's left out is 1,000, and the largest grid can be drawn.
- Thirty words with 300 spares take under five seconds. A long list isn't made many times slower by its limits or its spares, and spares that can't reach a left-out word at most double its time.
- `grow`'s memory grows in step with the number of symbols and pins.
- `lettering` returns what "Written words" says. A model of Unicode's rules for direction checks how a drawing is shown.

A separate model also reads the returned grid, and checks the rules on it for generated words, spares, pins and shapes. It looks for a left-out word's place by trying every position near the entries. It's too slow for long lists, so another test tries every position for those, at 120 words.
