// Transposes a finished layout, for a caller who'd like it wide or tall.

import ./board { Word, WordId }
import ./growth { are_own }
import ./layout { Layout, spares_stay_needed }

// A wide grid has more columns than rows, and a tall one has more rows than columns.
pub type Shape = wide | tall

// Returns the layout transposed to the shape, or none if it's to stay as it is.
pub fn transposed_to(shape: Shape, layout: Layout, words: [Word], spares: [Word]) -> Layout? {
  proved require are_own(words)
  claim never panics
  claim if result is some(transposed) {
    transposed.is_transpose_of(layout)
      and transposed.score() == layout.score()
      and shape.fits(transposed.frame().rows(), transposed.frame().columns())
  }

  claim if result is some(transposed) {
    every id: WordId { transposed.times_placed(id) == layout.times_placed(id) }
  }

  claim if result is some(transposed) {
    transposed.is_full(words)
      and (not layout.is_made_of(words, spares) or transposed.is_made_of(words, spares))
      and (not layout.needs_its_spares() or transposed.needs_its_spares())
  }

  claim if result is none and layout.has_all(words) and layout.can_be_transposed() {
    not shape.fits(layout.frame().columns(), layout.frame().rows())
  }

  frame = layout.frame()
  is_opposite = match shape {
    :wide => frame.rows() > frame.columns()
    :tall => frame.columns() > frame.rows()
  }

  if not is_opposite { return none }
  transposed = try layout.transposed()

  // The limits stay as they are, so they may now have room for a word that was left out.
  // It can't stay out if it has a place, and placing it would change the score.
  if growth.could_gain_a_word(transposed, words, spares) { return none }
  proof if layout.needs_its_spares() { spares_stay_needed(layout, transposed) }
  transposed
}

// Whether a grid of this size has the shape.
pub spec fn Shape.fits(self, rows: Int, columns: Int) -> Bool {
  if self is :wide { columns > rows } else { rows > columns }
}
