# Notes

## Rules that must always hold
1. Whatever I can read in the grid, two symbols or more, across or down, is exactly one entry, and every entry can be read there.
2. Every word, mine or a spare, crosses one that was there before it, apart from my pins, or the first word if I pinned none.
3. Nothing is lost or used twice. Each of my words is placed once or listed as left out, and each spare is placed once or listed as unused.
4. Regrowth never lowers the score.
5. The grid is never larger than my limits, and never larger than 1,000 by 1,000.
6. A pinned word stays just where I put it. If it can't, I'm told why, and get no crossword.
7. However long my list, one of my words is only left out if the finished layout has no place for it, even after adding any one usable, unused spare in any place that the spare has.
8. The score and the crossings that I'm told are those of the grid that I get.
9. No words, limits or pins make the package stop my program. I can always get and draw the grid of a crossword that I was given.
10. Every spare in my crossword is needed. Without it, an entry would be cut off from every pin, or from the other entries if there are no pins, or a run would be no entry.
11. With the same seed and budget, offering spares never lowers my score, so I get no spare if the same call with none places all my words.
12. With the same seed and budget, asking for a shape never changes my score, or which words and spares are placed.
13. With up to 100 words, the same symbols, arguments and seed give the same crossword from one version of the package to the next.

## Other rules
- Of several bad pins, one is reported. When two pins clash, the error names only one of them.
- A word that's supplied twice among my own is two words, since a family can have two Annas.
- A word never lies along another: CAT isn't hidden inside CATS.
- The score counts my words whatever their length, so a tight grid may leave out one long word to fit two short ones. Pin a word that has to be in.
- A spare isn't placed just to join two pins.
- Usable spares may give me another crossword even if none of them is placed, however long or short my list is.
- With up to 100 words, regrowth tries spares for as long as the search without them leaves out a word that would fit by itself. With more, it stops once the only such words are ones that no chain of shared symbols, through my words or the spares, joins to the rest, unless they outnumber the rest and there are no pins.
- `lettering.letters` makes Unicode's default capitals, so ß becomes SS, and Turkish i and ı both become I. A caller can pass capitals of their own.
- `lettering.letters` counts a selector that picks a variant of a kanji as invisible, and drops it. An emoji stays as it was typed, so one with a selector doesn't cross one without.
- `lettering.letters` goes by Unicode's categories, so # is punctuation and gets no square, while + and the ʻ of Hawaiʻi each get one. The exceptions are the Arabic stretching stroke and the three apostrophes in README.md, whether they're typed or come from another character, as ʼ does from the capital of ŉ.
- `lettering.draw` is only turned round by a right-to-left letter among the grid's symbols. Arabic digits, vowel marks or punctuation alone don't do it, and nor does the `blank`.
