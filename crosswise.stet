// Grows a loose crossword from any sequences of symbols, favoring a compact layout with many
// crossings.

pub module

import random { Rng }
import ./core/board { Symbol, Word }
import ./core/crossword
import ./core/geometry
import ./core/growth
import ./core/layout { Layout }

pub type Crossword<S: Owned + Copy> = crossword.Crossword<S>
pub type Direction = geometry.Direction
pub type Entry = crossword.Entry
pub type LeftOut = crossword.LeftOut
pub type Limits = layout.Limits
pub type Reason = crossword.Reason
pub type Score = layout.Score
pub type Square<S: Owned> = crossword.Square<S>

// Grows a crossword from the words. A symbol can be of any type that a Map takes as its key. The
// same arguments, with `rng` in the same state, give the same crossword.
pub fn grow<S: Key + Owned + Copy>(
  words: [List<S>],
  limits: Limits,
  edit rng: Rng,
) -> Crossword<S> {
  // Every word is either placed once or listed once as left out.
  claim every word in 0..words.size { result.times_listed(word) == 1 }

  // The grid is never larger than the limits.
  claim result.rows <= limits.rows and result.columns <= limits.columns

  var grown = Layout.new(limits), queue = encode(words)
  growth.sort_most_crossable_first(edit queue, edit rng)
  growth.attach_all(edit grown, queue, edit rng)
  crossword.finish(grown, words)
}

// Numbers the symbols, so that the search costs the same whatever their type.
fn encode<S: Key + Owned + Copy>(words: [List<S>]) -> List<Word> {
  var codes = Map<S, Symbol>()
  List.filled_by(words.size, index => {
    Word { index, symbols: words[index].map(symbol => codes.get_or_insert(symbol, codes.size)) }
  })
}
