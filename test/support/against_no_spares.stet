// Times a long list with spares against the same list with none, which suits any machine.

import crosswise { Crossword }
import ./timing { Call }

// Returns a call with four spares, and a last word that nothing can cross.
pub fn with_a_stray(words: Size) -> Call {
  Call { words, last_words: ["1066"], last_spares: ["LOVE", "FAMILY", "HOME", "TOGETHER"] }
}

// Whether the spares take at most twice as long, none is placed, and just the last words are left
// out.
pub fn is_quick_and_unhelped(call: Call) -> Bool {
  (puzzle, times_slower) = compared(call)
  times_slower <= 2.0
    and puzzle.left_out.size == call.last_words.size
    and puzzle.left_out.all(left => left.word >= call.words and left.reason is :no_crossing)
    and puzzle.unused_spares.size == call.spares + call.last_spares.size
}

// Returns the crossword with the spares, and how many times longer it took than with none.
pub fn compared(call: Call) -> (Crossword<u8>, F64) {
  (_, plain) = Call { ..call, spares: 0, last_spares: [] }.timed()
  (puzzle, taken) = call.timed()
  Console.print("{call} took {taken}, against {plain} with no spares")
  (puzzle, taken.float_seconds() / plain.float_seconds())
}
