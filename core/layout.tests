import ./helpers { across, down, layout_of, placed_in, spare }

test "only the first word may cross nothing" {
  var layout = Layout.new(Limits {})
  expect layout.try_add(across("CAT", 0, 0, position: 0))
  expect not layout.try_add(across("DOG", 2, 0, position: 1))
  expect layout.try_add(down("COD", 0, 0, position: 2))
  expect layout.try_add(across("DOG", 2, 0, position: 3))
}

test "a layout may fill its limits, in any direction, but not pass them" {
  var layout = Layout.new(Limits { rows: 3, columns: 4 })
  expect not layout.try_add(across("HORSE", 0, 0, position: 0))
  expect layout.try_add(across("CAT", 0, 0, position: 1))
  expect not layout.try_add(down("GOAT", -3, 2, position: 2))
  expect layout.try_add(down("BAT", -2, 2, position: 3))
  expect not layout.try_add(across("BEE", -2, 2, position: 4))
  expect layout.try_add(across("CRAB", -2, -1, position: 5))
}

test "a word isn't added twice" {
  var layout = layout_of([across("CAT", 0, 0)])
  expect not layout.try_add(down("CAT", 0, 0, position: 0))
  expect layout.try_add(down("CAT", 0, 0, position: 1))
}

test "the score counts words, crossings, rows and columns" {
  ring = layout_of([across("CAT", 0, 0), down("COD", 0, 0), across("DOG", 2, 0), down("TUG", 0, 2)])
  expect ring.score() == Score { words: 4, points: 2 * 4 - 3 - 3 }
  expect layout_of([]).score() == Score { words: 0, points: 0 }
}

test "a spare is counted apart from the words, but its crossings and its size earn points" {
  var layout = layout_of([across("CAT", 0, 0)])
  toad = spare(down("TOAD", 0, 2, position: 1))
  promised = layout.score_with(toad.word, toad.place)
  expect layout.try_add(toad) and layout.score() == promised
  expect layout.try_add(across("DOG", 3, 2, position: 2))
  score = layout.score()
  expect (score.words, score.spares(), score.points) == (2, 1, 2 * 2 - 4 - 5)
}

expect Score { words: 3, points: -99 } > Score { words: 2, points: 99 }
expect Score { words: 3, minus_spares: -9, points: -99 } > Score { words: 2, points: 99 }

expect Score { words: 3, minus_spares: -1, points: -99 }
  > Score { words: 3, minus_spares: -2, points: 99 }

test "a transposed layout has its rows and columns swapped, and the same score" {
  layout = layout_of([across("CAT", 0, 0), spare(down("ATOM", -1, 2))])
  transposed = layout.transposed() else panic("it has room")
  expect transposed.board.entries == [down("CAT", 0, 0), spare(across("ATOM", 2, -1, position: 1))]
  expect transposed.board.cells == layout_of([down("CAT", 0, 0), across("ATOM", 2, -1)]).board.cells
  expect transposed.frame() == Bounds { top: 0, left: -1, bottom: 3, right: 3 }
  expect transposed.score() == layout.score()
}

test "a layout isn't transposed past its limits" {
  (flat, upright) = ([across("CAT", 0, 0)], [down("CAT", 0, 0)])
  expect layout_of(flat, Limits { rows: 2 }).transposed() is none
  expect layout_of(flat, Limits { rows: 3 }).transposed() is not none
  expect layout_of(upright, Limits { columns: 2 }).transposed() is none
  expect layout_of(upright, Limits { columns: 3 }).transposed() is not none
}

test "a layout with a pin isn't transposed" {
  expect Layout.new(Limits {}, [across("CAT", 0, 0)]).transposed() is none
}

fn left_by_a_spare(layout: Layout) -> List<Int>? {
  layout.less_a_spare().map(rest => placed_in(rest))
}

test "a spare is needed while an entry hangs on it" {
  (cat, toad) = (across("CAT", 0, 0), spare(down("TOAD", 0, 2)))
  expect left_by_a_spare(layout_of([cat, toad, across("DOG", 3, 2)])) is none
  expect left_by_a_spare(layout_of([cat, toad])) == [0]
  expect left_by_a_spare(layout_of([toad, cat])) == [1]
  expect left_by_a_spare(layout_of([toad])) == []
}

test "a spare isn't needed once a later word holds its branch" {
  ring = [across("CAT", 0, 0), spare(down("COD", 0, 0)), across("DOG", 2, 0), down("TUG", 0, 2)]
  expect left_by_a_spare(layout_of(ring)) == [0, 3, 2]
  expect layout_of(ring).less_a_spare()?.score() == Score { words: 3, points: 2 * 2 - 3 - 3 }
}

test "a spare isn't needed just to join two pins" {
  pins = [across("CAT", 1, 1, position: 0), across("DOG", 4, 3, position: 1)]
  var layout = Layout.new(Limits {}, pins)
  expect layout.try_add(spare(down("TOAD", 1, 3, position: 2)))
  rest = layout.less_a_spare() else panic("TOAD stayed")
  expect rest.board.entries == pins and rest.pins == pins
}

test "a spare is needed if two words touch inside it, though neither hangs on it" {
  var layout =
    Layout.new(Limits {}, [down("COD", 0, 0, position: 0), down("LOG", 1, 4, position: 1)])
  expect layout.try_add(across("CAT", 0, 0, position: 2))
  expect layout.try_add(spare(down("TO", 0, 2, position: 3)))
  expect layout.try_add(across("OWL", 1, 2, position: 4))
  expect left_by_a_spare(layout) is none
}
