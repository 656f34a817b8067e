// Times a list that its limits crowd against as many words with no limits, which suits any machine.

import ./timing { Call }

pub data Trial { call: Call, most_times_slower: Int, least_placed: Size = 0 }

// Runs every trial, and returns a script's exit code.
pub fn judge(trials: [Trial]) -> u8 { u8(trials.count(trial => not trial.passes()) > 0) }

fn Trial.passes(self) -> Bool {
  (_, unlimited) = Call { words: @call.words }.timed()
  (puzzle, taken) = @call.timed()
  placed = puzzle.score.words
  Console.print("{self} placed {placed} in {taken}, against {unlimited} with no limits")
  taken <= unlimited * @most_times_slower and placed >= @least_placed
}
