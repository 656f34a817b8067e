# Reviews

## 2027-01-08, at 783a5bf
One bug, of speed. No wrong crossword, lost word or panic was found.

### Bug: a long list takes minutes if the limits leave about half of it out
**Input.** Add these trials to bench/main.stet, and build it with `stet build`. They're ordinary words of 3 to 10 letters, with no pins or spares, at the default budget. The first could be a poster of a school's names.
```stet
Trial { words: 2000, side: 100, runs: 1 },
Trial { words: 3000, side: 130, runs: 1 },
Trial { words: 10_000, side: 200, runs: 1 },
```

**The right answer** is a crossword in seconds. README.md's table gives 2 s for 1,000 words that compete for a grid, and 13 s for 10,000 words, and warns only about long sequences. Here only the limits differ from calls that take seconds.

**What it did.**

| Words | Limits | Placed | Budget 500 | The same words with no limits |
|-|-|-:|-:|-:|
| 1,000 | 70 by 70 | 594 | 19 s | 0.3 s |
| 2,000 | 100 by 100 | 1,204 | 76 s | 0.9 s |
| 3,000 | 130 by 130 | 1,977 | 169 s | not timed |
| 10,000 | 200 by 200 | | stopped after 9 minutes | 10 s |

The last took 7 s with a budget of 0 and 92 s with 20, which suggests about 35 minutes for 500. With 300 spares, the first takes 45 s. Real English words are slow too: 1,000 in 80 by 80 took about 30 s. Lists of a class's or a family's size aren't affected.

### For the owner to decide
README.md or NOTES.md allows each of these, but a user could be surprised.
- **One pin means that a shape is never granted.** SMITH pinned down at row 0, column 0, with TOM and `:wide`, gives 5 rows and 3 columns. Only `rows` and `columns` show that the wish wasn't met.
- **A crossword that would fit turned can keep the wrong shape** (the open question in NOTES.md). GEORGE, FINN, DAD, NICK, TOM, GUS, JO and PETER, with the spares LOVE, FAMILY, HOME and TOGETHER, limits of 8 rows and 12 columns, seed 910 and `:wide`, give 8 rows and 5 columns, with three names left out. It isn't turned because another name could then get in, so the user gets neither the shape nor that name. This happened to 3 of 6,000 families with unequal limits.
- **`lettering.letters` treats look-alikes differently.** O'Neil fills five squares, but it fills six if the apostrophe is typed as ʼ, ´ or a backtick. Each Arabic stretching stroke (U+0640) gets a square too.

### What was tried
- 79,600 random calls through an importing program, judged by a new brute-force checker. They had alphabets of 1 to 20 symbols, limits from 0 up, pins, spares and budgets up to 200. Each was repeated wide, tall, with a larger budget, without spares, and with unusable words and spares added. Every rule held, including the numbering, rule 7 with a spare, just when a crossword turns, and the state of `rng`.
- 1,200 families of four to six names, against an exhaustive search. All but one placed as many names as can be placed, and ten other seeds each did so for that one.
- Input from a known answer and with many ties: a chain of 900 words, one of 300 words and 299 spares, and 1,000 copies of ANNA. All were placed in full, though the Annas took 24 s.
- Pins at the edge of the grid and at the ends of Int, a word of 1,000 symbols in both shapes, and up to 50,000 spares, which took 26 s with 30 words in 15 by 15.
- `lettering.letters` on 144,762 characters, composed and decomposed, and on names in a dozen scripts and emoji.
- `stet release` of two importers, one from README.md's example and one whose symbols are optionals, variants, Bools, tuples, records, lists and bytes. Both passed.

## 2027-01-08, a second review, at bbd4c1a
Two small bugs, both with spares. No unsound grid, lost word or panic was found. The code hasn't changed since the review above, so its bug is still open.

### Bug 1: a family can get a spare although all its names fit without one
**Input.** README.md's example of spare words, with the names Zoe, Kate, Molly, Ben, James, Chloe, John and Lily. That's seed 1, no limits, the default budget, and the spares love, family, home and together.

**The right answer** has no spare, since README.md says "if all your words fit without them, you get none". These do fit, as seed 2 shows on the right.

**What it did** is on the left, with TOGETHER.
```text
K A T E . . . . B .      . . . . . . . . . Z
. . O . . . . . E .      . . . . . . . J . O
. . G . . J O H N .      . . . . . . K A T E
Z O E . . A . . . .      . . . . . . . M . .
. . T . . M O L L Y      . . . C H L O E . .
. C H L O E . . I .      . . . . . I . S . .
. . E . . S . . L .      . . J . . L . . . .
. . R . . . . . Y .      . M O L L Y . . . .
                         . . H . . . . . . .
                         B E N . . . . . . .
```
Of the seeds 1 to 100, 16 give this family a spare, and 53 give one to Kim, Luke, Oliver, Fred, Tom, John, Jack, Alfie and Peter. None does with a budget of 20,000. Seed 1 gave a spare to 37 of 1,705 families of 5 to 12 names that were seen to fit without one.

Rules 10 and 11 still hold, since seed 1 places only six of these names with no spares. Only that sentence of README.md rules the answer out, and its part on proofs does allow that another layout might do without a spare.

### Bug 2: four spares and one word that can't cross make a long list ten times slower
**Input.** The 10,000 words that bench/main.stet makes from seed 0, then the word 1066, with the spares LOVE, FAMILY, HOME and TOGETHER, at the default budget. Unlike in the first review's bug, there are no limits, and only one word is left out.

**The right answer** is a crossword in about the 13 s that README.md gives for 10,000 words. No spare shares a symbol with 1066, so they can't help.

**What it did.** It took 96 s, against 9 s without the spares and 9 s without 1066. It placed no spare, and scored just what it does with none. Another list took 106 s against 12 s, and 3,000 words took 8 s against 1 s. Lists of a class's or a family's size aren't affected.

### For the owner to decide
- **`lettering.draw` is scrambled for Hebrew and Arabic in a left-to-right document.** שלום and משה, with seed 1, cross at ש. The text is in the right order, but a display that follows Unicode's rules for direction reverses the letters of each row and leaves the outer dots where they are. The down word then reads מםה. This was seen with Pango and FriBidi, and not in a terminal. A display that takes its direction from the text shows it properly. README.md gives no warning.
- **Part of a crossword can't always be pinned again.** Someone who keeps a crossword by pinning all but one of its entries was refused with `stray_run` in 89 of 3,000 tries. For a small case, TOM down at row 0, column 2 and ANN down at row 2, column 3 are refused, though the unpinned EMMA would run through both. NOTES.md allows this.
- **One pin can leave every other word out.** SMITH across at row 0, column 0, with OLIVER, LIAM, EMMA and JAMES and no limits, gives SMITH alone, since nothing may grow above row 0. At row 5, column 5, all five get in. A pinned year such as 2027 also stands alone, although the names could cross each other.
- **Offering more spares can place fewer words,** since rule 11 only compares with offering none. Adding 20 to the four above cost 3 of 1,000 families a name in 10 by 10, and gained one or two for 98.
- **`lettering.letters` keeps Greek stress marks and Hebrew final forms,** which crosswords in those languages usually drop. So Άρης doesn't cross Λία, and אדם doesn't cross משה.

### What was tried
- Groups of spares, since the claim only speaks of one at a time. In 29,822 random crosswords, of which 10,138 had two spares or more, no group could be taken out, and no spare was there only to cover a run.
- 3,000 crosswords pinned back in full, with the pins shuffled. Each came back with the same entries, numbers and score.
- 1,021 crosswords' words grown again in exactly their own rows and columns. Two thirds were placed in full, and the rest left out one word or two, as README.md allows.
- 1,000 lists in two scripts, where the smaller group has the longer words. Each placed as many words as the larger group does alone.
- Speed with digits, two and four symbols, grids of 2 to 5 rows, 500 pins, and short names from 3,000 Chinese characters with up to 30,000 spares. The slowest was 19 s, for 1,000 such names that took 592 spares. 100 words in 25 by 25 took 4 s with 2,000 spares, and 76 s with 50,000.
- An importer built as JavaScript, which gave the same crosswords and drawings as the native one in 300 calls with pins, spares and shapes. `stet prove deps` passes in it. Sixteen calls from tasks matched the same calls made in turn.
