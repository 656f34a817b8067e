// Times a list that its limits crowd against as many words with no limits, which suits any machine.

import crosswise { Limits, Pin }
import random
import ./made_up

pub data Trial {
  words: Size,
  limits: Limits,
  spares: Size = 0,
  pins: List<Pin> = [],
  most_times_slower: Int,
  least_placed: Size = 0,
}

pub fn square(side: Size) -> Limits { Limits { rows: side, columns: side } }

// Runs every trial, and returns a script's exit code.
pub fn judge(trials: [Trial]) -> u8 { u8(trials.count(trial => not trial.passes()) > 0) }

fn Trial.passes(self) -> Bool {
  (_, unlimited) = Trial { ..self, limits: Limits {}, spares: 0, pins: [] }.run()
  (placed, taken) = @run()
  Console.print("{self} placed {placed} in {taken}, against {unlimited} with no limits")
  taken <= unlimited * @most_times_slower and placed >= @least_placed
}

// Returns how many words were placed, and how long that took.
fn Trial.run(self) -> (Size, Duration) {
  var rng = random.new(0)
  words = made_up.words(@words, edit rng)
  spares = made_up.words(@spares, edit rng)
  start = Clock.monotonic()
  puzzle = crosswise.grow(words, @limits, edit rng, @pins, spares: spares)
  (puzzle.score.words, Clock.monotonic() - start)
}
