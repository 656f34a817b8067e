// A long list doesn't take many times longer because its limits leave some of it out. Each time is
// compared with that of as many words with no limits, so that it suits any machine.

import crosswise { Limits, Pin }
import random
import ./made_up

data Trial {
  words: Size,
  limits: Limits,
  spares: Size = 0,
  pins: List<Pin> = [],
  most_times_slower: Int,
  least_placed: Size = 0,
}

// These are a quarter of the time, and 99% of the words, that trying every anchor in turn gives.
const posters = [
  Trial { words: 1000, limits: square(70), most_times_slower: 11, least_placed: 589 },
  Trial { words: 1000, limits: square(70), spares: 300, most_times_slower: 28, least_placed: 578 },
  Trial { words: 2000, limits: square(100), most_times_slower: 20, least_placed: 1192 },
]

// Limits that leave out anything from a few words to nearly all, in any shape.
fn other_trials() -> List<Trial> {
  half_out = Trial { words: 500, limits: square(45), most_times_slower: 14 }
  middle = Pin { word: 0, row: 20, column: 15, direction: :across }
  [20, 35, 45, 55, 62].map(side => Trial { ..half_out, limits: square(side) }) + [
    Trial { ..half_out, limits: Limits { rows: 10, columns: 200 } },
    Trial { ..half_out, pins: [middle] },
    Trial { ..half_out, spares: 4, most_times_slower: 28 },
    Trial { ..half_out, spares: 500, most_times_slower: 40 },
  ]
}

fn square(side: Size) -> Limits { Limits { rows: side, columns: side } }

// Returns how many words were placed, and how long that took.
fn Trial.run(self) -> (Size, Duration) {
  var rng = random.new(0)
  words = made_up.words(@words, edit rng)
  spares = made_up.words(@spares, edit rng)
  start = Clock.monotonic()
  puzzle = crosswise.grow(words, @limits, edit rng, @pins, spares: spares)
  (puzzle.score.words, Clock.monotonic() - start)
}

fn Trial.passes(self) -> Bool {
  (_, unlimited) = Trial { ..self, limits: Limits {}, spares: 0, pins: [] }.run()
  (placed, taken) = @run()
  Console.print("{self} placed {placed} in {taken}, against {unlimited} with no limits")
  taken <= unlimited * @most_times_slower and placed >= @least_placed
}

fn main() -> u8 {
  if (posters + other_trials()).count(trial => not trial.passes()) == 0 { 0 } else { 1 }
}
