# Reviews

## 2027-01-08, at 783a5bf
One bug, of speed. No wrong crossword, lost word or panic was found.

### Bug: a long list takes minutes if the limits leave about half of it out
**Input.** Add these trials to bench/main.stet, and build it with `stet build`. They're ordinary words of 3 to 10 letters, with no pins or spares, at the default budget. The first could be a poster of a school's names.
```stet
Trial { words: 2000, side: 100, runs: 1 },
Trial { words: 3000, side: 130, runs: 1 },
Trial { words: 10_000, side: 200, runs: 1 },
```

**The right answer** is a crossword in seconds. README.md's table gives 2 s for 1,000 words that compete for a grid, and 13 s for 10,000 words, and warns only about long sequences. Here only the limits differ from calls that take seconds.

**What it did.**

| Words | Limits | Placed | Budget 500 | The same words with no limits |
|-|-|-:|-:|-:|
| 1,000 | 70 by 70 | 594 | 19 s | 0.3 s |
| 2,000 | 100 by 100 | 1,204 | 76 s | 0.9 s |
| 3,000 | 130 by 130 | 1,977 | 169 s | not timed |
| 10,000 | 200 by 200 | | stopped after 9 minutes | 10 s |

The last took 7 s with a budget of 0 and 92 s with 20, which suggests about 35 minutes for 500. With 300 spares, the first takes 45 s. Real English words are slow too: 1,000 in 80 by 80 took about 30 s. Lists of a class's or a family's size aren't affected.

### For the owner to decide
README.md or NOTES.md allows each of these, but a user could be surprised.
- **One pin means that a shape is never granted.** SMITH pinned down at row 0, column 0, with TOM and `:wide`, gives 5 rows and 3 columns. Only `rows` and `columns` show that the wish wasn't met.
- **A crossword that would fit turned can keep the wrong shape** (the open question in NOTES.md). GEORGE, FINN, DAD, NICK, TOM, GUS, JO and PETER, with the spares LOVE, FAMILY, HOME and TOGETHER, limits of 8 rows and 12 columns, seed 910 and `:wide`, give 8 rows and 5 columns, with three names left out. It isn't turned because another name could then get in, so the user gets neither the shape nor that name. This happened to 3 of 6,000 families with unequal limits.
- **`lettering.letters` treats look-alikes differently.** O'Neil fills five squares, but it fills six if the apostrophe is typed as ʼ, ´ or a backtick. Each Arabic stretching stroke (U+0640) gets a square too.

### What was tried
- 79,600 random calls through an importing program, judged by a new brute-force checker. They had alphabets of 1 to 20 symbols, limits from 0 up, pins, spares and budgets up to 200. Each was repeated wide, tall, with a larger budget, without spares, and with unusable words and spares added. Every rule held, including the numbering, rule 7 with a spare, just when a crossword turns, and the state of `rng`.
- 1,200 families of four to six names, against an exhaustive search. All but one placed as many names as can be placed, and ten other seeds each did so for that one.
- Input from a known answer and with many ties: a chain of 900 words, one of 300 words and 299 spares, and 1,000 copies of ANNA. All were placed in full, though the Annas took 24 s.
- Pins at the edge of the grid and at the ends of Int, a word of 1,000 symbols in both shapes, and up to 50,000 spares, which took 26 s with 30 words in 15 by 15.
- `lettering.letters` on 144,762 characters, composed and decomposed, and on names in a dozen scripts and emoji.
- `stet release` of two importers, one from README.md's example and one whose symbols are optionals, variants, Bools, tuples, records, lists and bytes. Both passed.
