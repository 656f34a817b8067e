// Turns a finished layout, for a caller who'd like it wide or tall.

import ./board { Word }
import ./growth { are_own }
import ./layout { Layout }

// A wide grid has more columns than rows, and a tall one has more rows than columns.
pub type Shape = wide | tall

// Returns the layout turned to the shape, or none if it's to stay as it is.
pub fn turned_to(shape: Shape, layout: Layout, words: [Word], spares: [Word]) -> Layout? {
  proved require are_own(words)

  frame = layout.frame()
  is_opposite = match shape {
    :wide => frame.rows() > frame.columns()
    :tall => frame.columns() > frame.rows()
  }

  if not is_opposite { return none }
  turned = try layout.transposed()

  // The limits don't turn with the layout, so they may now have room for a word that was left out.
  // It can't stay out if it has a place, and placing it would change the score.
  if growth.could_gain_a_word(turned, words, spares) { return none }
  turned
}
