import crosswise { Direction, LeftOut, Limits, Pin, PinError, PinProblem }
import random
import tasks
import ./helpers { across, down, grown, listed, score_of, size_of }
import ./model { check_rules, is_exact, is_to_blame, is_within, pinned_runs, spelled, written }

const small = Limits { rows: 5, columns: 6 }

test "a pin keeps its row and column, with blank squares before it" {
  puzzle = grown(["TOP", "CAT"], 1, small, [across(1, 2, 1)])
  expect puzzle.rows == 5 and puzzle.columns == 4
  expect puzzle.square(2, 1)?.symbol == 'C' and puzzle.square(4, 3)?.symbol == 'P'
}

test "nothing grows past the edge that a pin lies on" {
  expect grown(["CAT", "HOT"], 1, small, [each(across(0, 0, 0), down(0, 0, 0))]).left_out.size == 1
}

test "pins may stand apart, and a word joins them if it can" {
  expect grown(["CAT", "DOG"], 1, small, [across(0, 0, 0), across(1, 2, 0)]).crossings == 0
  expect grown(["CAT", "DOG", "TAG"], 1, small, [across(0, 0, 0), across(1, 2, 0)]).crossings == 2
}

test "a word square can be pinned" {
  pins = [across(0, 0, 0), across(1, 1, 0), down(2, 0, 0), down(3, 0, 1)]
  expect grown(["AT", "NO", "AN", "TO"], 1, small, pins).crossings == 4
  expect grown(["AT", "NO", "AN", "TO"], 1, small, pins[..3]) fails PinError {
    word: 0,
    problem: :stray_run,
  }
}

test "a pin with nothing to cross leaves every other word out" {
  (texts, seed) = (["2027", "CAT", "TIGER"], each(1..=20))
  pinned = grown(texts, seed, pins: [across(0, 5, 5)])
  expect size_of(pinned) == (6, 9) and score_of(pinned) == (1, 0, -5)
  expect pinned.left_out
    == [LeftOut { word: 1, reason: :no_crossing }, LeftOut { word: 2, reason: :no_crossing }]

  free = grown(texts, seed)
  expect free.left_out == [LeftOut { word: 0, reason: :no_crossing }]
  expect score_of(free) == (2, 0, -6)
}

test "pins that touch are refused, unless the word that covers their run is pinned too" {
  (texts, seed) = (["TOM", "ANN", "EMMA"], each(1..=20))
  touching = [down(0, 0, 2), down(1, 2, 3)]
  expect grown(texts, seed, pins: touching) fails PinError { problem: :stray_run, .. }

  covered = grown(texts, seed, pins: touching + [across(2, 2, 0)])
  expect size_of(covered) == (5, 4) and covered.crossings == 2
  expect listed(covered, texts)
    == ["1 down TOM at 0,2", "2 across EMMA at 2,0", "3 down ANN at 2,3"]
}

test "a pin outside the limits is refused" {
  pin = each(
    across(0, 0, 4),
    down(0, 3, 0),
    across(0, 5, 0),
    down(0, 0, -1),
    across(0, Int.max_value(), 0),
    down(0, Int.min_value(), 0),
  )
  expect grown(["CAT"], 1, small, [pin]) fails PinError { word: 0, problem: :outside_limits }
}

test "a refusal names the word and the problem" {
  words = ["CAT", "TO", "A"]
  cat = across(0, 0, 0)
  refused: List<(List<Pin>, PinError)> = [
    ([across(3, 0, 0)], PinError { word: 3, problem: :no_such_word }),
    ([across(-1, 0, 0)], PinError { word: -1, problem: :no_such_word }),
    ([cat, down(0, 0, 0)], PinError { word: 0, problem: :pinned_twice }),
    ([across(2, 0, 0)], PinError { word: 2, problem: :too_short }),
    ([cat, across(1, 0, 2)], PinError { word: 1, problem: :overlap }),
    ([cat, down(1, 0, 1)], PinError { word: 0, problem: :mismatch }),
    ([cat, across(1, 0, 3)], PinError { word: 0, problem: :stray_run }),
  ]
  for (pins, refusal) in refused { expect grown(words, 1, small, pins) fails refusal }

  expect "{PinError { word: 2, problem: :pinned_twice }}"
    == "word 2 can't be pinned: it's already pinned"
}

test "pins may be as far apart as the largest grid allows" {
  var rng = random.new(1)
  far = 997
  pins = [across(0, 0, 0), across(1, far, far)]
  puzzle = crosswise.grow(spelled(["CAT", "DOG", "GNU"]), Limits {}, edit rng, pins)
  expect puzzle.square(far + 2, far + 2)?.symbol == 'U'
}

test "pins are accepted exactly when they keep the rules" {
  var rng = random.new(1), accepted = 0
  for _ in 0..2000 {
    words = List.filled_by(7, _ => List.filled_by(rng.between(2, 3), _ => u8(rng.below(2))))
    pins = List.filled_by(rng.between(1, 4), word => {
      Pin { word, row: rng.below(4), column: rng.below(5), direction: Direction.all[rng.below(2)] }
    })

    runs = pinned_runs(pins, words)
    is_sound = is_exact(written(runs), runs) and is_within(written(runs), small, true)
    puzzle = crosswise.grow(words, small, edit rng, pins, budget: accepted % 4) catch _ {
      expect not is_sound
      continue
    }

    expect is_sound
    check_rules(puzzle, words, small, pins)
    accepted += 1
  }

  expect accepted > 400
}

test "a refusal names a pin that really has the problem" {
  var rng = random.new(1), seen = Set<PinProblem>()
  for _ in 0..3000 {
    words = List.filled_by(9, _ => List.filled_by(rng.between(1, 4), _ => u8(rng.below(2))))
    pins = List.filled_by(rng.between(1, 4), _ => Pin {
      word: rng.between(-1, words.size),
      row: rng.between(-1, 3),
      column: rng.below(4),
      direction: Direction.all[rng.below(2)],
    })

    _ = crosswise.grow(words, small, edit rng, pins, budget: 0) catch error {
      expect is_to_blame(error, pins, words, small)
      seen.add(error.problem)
      continue
    }
  }

  expect seen.size == PinProblem.all.size
}

test "a long word that's pinned many times is refused without filling the memory" {
  (words, pins) = ([List.filled(100_000, u8('A'))], List.filled(1000, across(0, 0, 0)))
  expect tasks.isolated(limits: tasks.Limits { memory: 32 << 20 }, () => {
    var rng = random.new(1)
    crosswise.grow(words, Limits {}, edit rng, pins).rows
  }) fails PinError { word: 0, problem: :outside_limits }
}
