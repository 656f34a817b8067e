// The terms that `grow`'s claims use. They read a finished crossword as its caller can, and know
// nothing of the layout that it came from.

part of crossword

// How often a word appears among the entries and the words that were left out.
pub spec fn Crossword.times_listed(self, word: Int) -> Int {
  @entries.count(entry => entry.word == word) + @left_out.count(left => left.word == word)
}

// Whether this is the reason to give for leaving out a word of this size.
pub spec fn Reason.is_right_for(self, size: Int, limits: Limits) -> Bool {
  fits_across = size <= limits.columns and limits.rows >= 1
  fits_down = size <= limits.rows and limits.columns >= 1
  match self {
    :too_short => size < 2
    :too_long => size >= 2 and not fits_across and not fits_down
    :no_crossing => size >= 2 and (fits_across or fits_down)
  }
}
