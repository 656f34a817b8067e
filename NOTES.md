# Notes

## Rules that must always hold
1. Whatever I can read in the grid, two symbols or more, across or down, is exactly one entry, and every entry can be read there.
2. Every word, mine or a spare, crosses one that was there before it, apart from my pins, or the first word if I pinned none.
3. None of my words is lost or used twice: each is placed once or listed as left out.
4. Regrowth never lowers the score.
5. The grid is never larger than my limits, and never larger than 1,000 by 1,000.
6. A pinned word stays just where I put it. If it can't, I'm told why, and get no crossword.
7. However long my list, one of my words is only left out if the finished layout has no place for it, even after adding any one usable, unused spare in any place that the spare has.
8. The score and the crossings that I'm told are those of the grid that I get.
9. No words, limits or pins make the package stop my program. I can always get and draw the grid of a crossword that I was given.
10. Every spare in my crossword is needed. Without it, an entry would be cut off from every pin, or from the other entries if there are no pins, or a run would be no entry.
11. With the same seed and budget, offering spares never lowers my score.
12. Each spare is either placed once or listed as unused.
13. With the same seed and budget, asking for a shape never changes my score, or which words and spares are placed.
14. With up to 100 words, the same symbols, arguments and seed give the same crossword from one version of the package to the next, no slower.
15. If the same call with no spares places all my words, I get no spare.

## Other rules
- Every rule that speaks of limits means them as they're counted, so 1,000 at most. A pin that reaches past them is outside the limits, a word of more than 1,000 symbols is too long, and a place that reaches past them is no place.
- Pins may stand apart, so a crossword may have several islands.
- Pins are judged by themselves. Two that touch are refused even if an unpinned word could have covered the run that they make.
- Of several bad pins, one is reported. When two pins clash, the error names only one of them.
- A word that's supplied twice among my own is two words, since a family can have two Annas. Each copy is placed once or left out.
- A word never lies along another: CAT isn't hidden inside CATS.
- The score puts the number of my own placed words first, then fewer spares, and then points. So a tight grid may leave out one long word to fit two short ones. Pin a word that has to be in.
- A word that's too short or too long changes nothing for the others.
- A spare isn't usable if it's too short, too long, or has the same symbols as one of my words, placed or not, or as an earlier spare. It's listed as unused, and changes nothing for the others.
- Pins name only my own words, and a spare isn't placed just to join two pins.
- If none of my words is placed, no spare is either.
- A word that takes a chain of two or more spares may be left out, since only regrowth looks for chains.
- With more than 100 words, spares aren't tried in regrowth once the only words left out are ones that no chain of shared symbols, through my words or the spares, joins to the rest, unless they outnumber the rest and there are no pins. With 100 or fewer they still are, so spares that can't be placed may still give another crossword.
- If I ask for wide or tall, I get the crossword that no shape gives. It's turned, and numbered afresh, just if it has the opposite shape and can be turned. A shape never makes a call fail.
- A crossword with pins is never turned, since each pin would change its direction.
- The limits don't turn with the crossword. It isn't turned if it would pass them, or if they'd then leave a place for a left-out word, by itself or after adding one usable, unused spare.
- Asking for a shape draws no random numbers of mine, so it doesn't change a later call.
- Very long sequences needn't be fast.
- A symbol has to be a Map's key, so it can't be a float or a Set.
- `lettering.letters` makes Unicode's default capitals, so ß becomes SS, and Turkish i and ı both become I. A caller can pass capitals of their own.
- `lettering.letters` drops invisible characters, even a selector that picks a variant of a kanji. An emoji stays as it was typed, so one with a selector doesn't cross one without.
- `lettering.letters` goes by Unicode's categories, so # is punctuation and gets no square, while + and the ʻ of Hawaiʻi each get one. The exceptions are the Arabic stretching stroke and the three apostrophes in README.md, whether they're typed or come from another character, as ʼ does from the capital of ŉ.
- `lettering.draw` is only turned round by a right-to-left letter among the grid's symbols. Arabic digits, vowel marks or punctuation alone don't do it, and nor does the `blank`.
