// Measures the time and the quality of layouts, on made-up words with English letter frequencies.

import crosswise
import unicode
import /test/support/timing { Call, square }

data Trial { words: Size, side: Size, runs: Size, spares: Size = 0 }

const trials = [
  Trial { words: 10, side: 15, runs: 40 },
  Trial { words: 20, side: 15, runs: 40 },
  Trial { words: 30, side: 30, runs: 40 },
  Trial { words: 30, side: 15, runs: 10, spares: 300 },
  Trial { words: 30, side: 1000, runs: 10, spares: 300 },
  Trial { words: 100, side: 100, runs: 10 },
  Trial { words: 1000, side: 1000, runs: 1 },
  Trial { words: 1000, side: 15, runs: 1 },
  Trial { words: 1000, side: 70, runs: 1 },
  Trial { words: 1000, side: 70, runs: 1, spares: 300 },
  Trial { words: 2000, side: 100, runs: 1 },
  Trial { words: 10_000, side: 200, runs: 1 },
  Trial { words: 10_000, side: 1000, runs: 1 },
]

// Returns a row of the report, with the means of the trial's runs.
fn measure(trial: Trial, budget: Size) -> List<Text> {
  limits = square(trial.side)
  var placed = 0, crossings = 0, span = 0, milliseconds = 0.0
  for seed in 0..trial.runs {
    (puzzle, taken) =
      Call { words: trial.words, spares: trial.spares, limits, budget, seed }.timed()
    milliseconds += taken.float_seconds() * 1000.0
    placed += puzzle.score.words
    crossings += puzzle.crossings
    span += puzzle.rows + puzzle.columns
  }

  totals = [F64(placed), F64(crossings), F64(span), milliseconds]
  [trial.words, trial.spares, trial.side, budget].map(number => "{number}")
    + totals.map(total => (total / F64(trial.runs)).to_fixed(1))
}

fn main() {
  var report: List<List<Text>> = [
    ["words", "spares", "limit", "budget", "placed", "crossings", "rows+columns", "ms"],
  ]
  for trial in trials {
    for budget in [0, crosswise.default_budget] { report.push(measure(trial, budget)) }
  }

  Console.print(unicode.format_table(report, List.filled(report[0].size, unicode.Align.right)))
}
