// A word that the caller puts in place, and the reasons why it may be refused.

import ./geometry { Direction }

// `word` is a position in the list of words. `row` and `column` are where it starts, counted
// from 0.
pub data Pin { word: Int, row: Int, column: Int, direction: Direction }

pub data PinError { word: Int, problem: PinProblem }

pub table PinProblem | explanation: Str {
  no_such_word       | "the list has no such word"
  pinned_twice       | "it's already pinned"
  too_short          | "it has fewer than two symbols"
  outside_limits     | "it doesn't lie inside the limits"
  overlap            | "it runs along another pinned word"
  mismatch           | "it crosses another pinned word at a different symbol"
  stray_run          | "it touches another pinned word, and makes a run that isn't pinned"
}

pub PinError is Shown {
  fn text(self) -> Text { "word {@word} can't be pinned: {@problem.explanation}" }
}
