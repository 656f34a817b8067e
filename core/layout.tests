import ./helpers { across, down, layout_of }

test "only the first word may cross nothing" {
  var layout = Layout.new(Limits {})
  expect layout.try_add(across("CAT", 0, 0, index: 0))
  expect not layout.try_add(across("DOG", 2, 0, index: 1))
  expect layout.try_add(down("COD", 0, 0, index: 2))
  expect layout.try_add(across("DOG", 2, 0, index: 3))
}

test "a layout may fill its limits, in any direction, but not pass them" {
  var layout = Layout.new(Limits { rows: 3, columns: 4 })
  expect not layout.try_add(across("HORSE", 0, 0, index: 0))
  expect layout.try_add(across("CAT", 0, 0, index: 1))
  expect not layout.try_add(down("GOAT", -3, 2, index: 2))
  expect layout.try_add(down("BAT", -2, 2, index: 3))
  expect not layout.try_add(across("BEE", -2, 2, index: 4))
  expect layout.try_add(across("CRAB", -2, -1, index: 5))
}

test "a word isn't added twice" {
  var layout = layout_of([across("CAT", 0, 0)])
  expect not layout.try_add(down("CAT", 0, 0, index: 0))
  expect layout.try_add(down("CAT", 0, 0, index: 1))
}

test "the score counts words, crossings, rows and columns" {
  ring = layout_of([across("CAT", 0, 0), down("COD", 0, 0), across("DOG", 2, 0), down("TUG", 0, 2)])
  expect ring.score() == Score { words: 4, points: 2 * 4 - 3 - 3 }
  expect layout_of([]).score() == Score { words: 0, points: 0 }
}

expect Score { words: 3, points: -99 } > Score { words: 2, points: 99 }
