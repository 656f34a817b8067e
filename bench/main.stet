// Measures the time and the quality of layouts, on made-up words with English letter frequencies.

import crosswise { Limits }
import random { Rng }
import unicode

const letter_bag = "EEEEEEEEEEEEAAAAAAAAAIIIIIIIIIOOOOOOOONNNNNNRRRRRRTTTTTTLLLLSSSSUUUUDDDDGGGBBCCMMPPFFHHVVWWYYKJXQZ"

data Trial { words: Size, side: Size, runs: Size, spares: Size = 0 }

const trials = [
  Trial { words: 10, side: 15, runs: 40 },
  Trial { words: 20, side: 15, runs: 40 },
  Trial { words: 30, side: 30, runs: 40 },
  Trial { words: 30, side: 15, runs: 10, spares: 300 },
  Trial { words: 30, side: 1000, runs: 10, spares: 300 },
  Trial { words: 100, side: 100, runs: 10 },
  Trial { words: 1000, side: 1000, runs: 1 },
  Trial { words: 1000, side: 15, runs: 1 },
  Trial { words: 1000, side: 70, runs: 1 },
  Trial { words: 1000, side: 70, runs: 1, spares: 300 },
  Trial { words: 2000, side: 100, runs: 1 },
  Trial { words: 10_000, side: 200, runs: 1 },
  Trial { words: 10_000, side: 1000, runs: 1 },
]

fn made_up_word(edit rng: Rng) -> List<u8> {
  List.filled_by(rng.between(3, 10), _ => letter_bag[rng.below(letter_bag.size)])
}

// Returns a row of the report, with the means of the trial's runs.
fn measure(trial: Trial, budget: Size) -> List<Text> {
  var placed = 0, crossings = 0, span = 0
  start = Clock.monotonic()
  for seed in 0..trial.runs {
    var rng = random.new(seed)
    words = List.filled_by(trial.words, _ => made_up_word(edit rng))
    spares = List.filled_by(trial.spares, _ => made_up_word(edit rng))
    limits = Limits { rows: trial.side, columns: trial.side }
    puzzle = crosswise.grow(words, limits, edit rng, budget: budget, spares: spares)
    placed += puzzle.score.words
    crossings += puzzle.crossings
    span += puzzle.rows + puzzle.columns
  }

  milliseconds = (Clock.monotonic() - start).float_seconds() * 1000.0
  totals = [F64(placed), F64(crossings), F64(span), milliseconds]
  [trial.words, trial.spares, trial.side, budget].map(number => "{number}")
    + totals.map(total => (total / F64(trial.runs)).to_fixed(1))
}

fn main() {
  var report: List<List<Text>> = [
    ["words", "spares", "limit", "budget", "placed", "crossings", "rows+columns", "ms"],
  ]
  for trial in trials {
    for budget in [0, crosswise.default_budget] { report.push(measure(trial, budget)) }
  }

  Console.print(unicode.format_table(report, List.filled(report[0].size, unicode.Align.right)))
}
