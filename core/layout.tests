import ./helpers { across, down, layout_of, spare }

test "only the first word may cross nothing" {
  var layout = Layout.new(Limits {})
  expect layout.try_add(across("CAT", 0, 0, index: 0))
  expect not layout.try_add(across("DOG", 2, 0, index: 1))
  expect layout.try_add(down("COD", 0, 0, index: 2))
  expect layout.try_add(across("DOG", 2, 0, index: 3))
}

test "a layout may fill its limits, in any direction, but not pass them" {
  var layout = Layout.new(Limits { rows: 3, columns: 4 })
  expect not layout.try_add(across("HORSE", 0, 0, index: 0))
  expect layout.try_add(across("CAT", 0, 0, index: 1))
  expect not layout.try_add(down("GOAT", -3, 2, index: 2))
  expect layout.try_add(down("BAT", -2, 2, index: 3))
  expect not layout.try_add(across("BEE", -2, 2, index: 4))
  expect layout.try_add(across("CRAB", -2, -1, index: 5))
}

test "a word isn't added twice" {
  var layout = layout_of([across("CAT", 0, 0)])
  expect not layout.try_add(down("CAT", 0, 0, index: 0))
  expect layout.try_add(down("CAT", 0, 0, index: 1))
}

test "the score counts words, crossings, rows and columns" {
  ring = layout_of([across("CAT", 0, 0), down("COD", 0, 0), across("DOG", 2, 0), down("TUG", 0, 2)])
  expect ring.score() == Score { words: 4, points: 2 * 4 - 3 - 3 }
  expect layout_of([]).score() == Score { words: 0, points: 0 }
}

test "a spare is counted apart from the words, but its crossings and its size earn points" {
  var layout = layout_of([across("CAT", 0, 0)])
  toad = spare(down("TOAD", 0, 2, index: 1))
  promised = layout.score_with(toad.word, toad.place)
  expect layout.try_add(toad) and layout.score() == promised
  expect layout.try_add(across("DOG", 3, 2, index: 2))
  score = layout.score()
  expect (score.words, score.spares(), score.points) == (2, 1, 2 * 2 - 4 - 5)
}

expect Score { words: 3, points: -99 } > Score { words: 2, points: 99 }
expect Score { words: 3, minus_spares: -9, points: -99 } > Score { words: 2, points: 99 }

expect Score { words: 3, minus_spares: -1, points: -99 }
  > Score { words: 3, minus_spares: -2, points: 99 }
