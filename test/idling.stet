// Times a long list with spares against the same list with none. It has no limits, and ends in
// words that none of the others can cross.

import crosswise { Crossword, Limits, Pin }
import random
import ./made_up

pub data Trial {
  words: Size,
  strays: List<Text> = ["1066"],
  spares: List<Text> = ["LOVE", "FAMILY", "HOME", "TOGETHER"],
  pins: List<Pin> = [],
}

// Whether the spares take at most twice as long, and only the strays are left out, with no spare.
pub fn Trial.is_quick_and_unhelped(self) -> Bool {
  (puzzle, times_slower) = @compared()
  times_slower <= 2.0
    and puzzle.left_out.size == @strays.size
    and puzzle.left_out.all(left => left.word >= @words and left.reason is :no_crossing)
    and puzzle.unused_spares.size == @spares.size
}

// Returns the crossword with the spares, and how many times longer it took than with none.
pub fn Trial.compared(self) -> (Crossword<u8>, F64) {
  (_, plain) = Trial { ..self, spares: [] }.run()
  (puzzle, taken) = @run()
  Console.print("{self} took {taken}, against {plain} with no spares")
  (puzzle, taken.float_seconds() / plain.float_seconds())
}

fn Trial.run(self) -> (Crossword<u8>, Duration) {
  var rng = random.new(0)
  words = made_up.words(@words, edit rng) + @strays.map(stray => copy stray.bytes)
  spares = @spares.map(spare => copy spare.bytes)
  start = Clock.monotonic()
  puzzle = crosswise.grow(words, Limits {}, edit rng, @pins, spares: spares)
  (puzzle, Clock.monotonic() - start)
}
