import ./helpers { across, down }

fn crossings(existing: [Placed], added: Placed) -> Size? {
  var board = Board.new([])
  for entry in existing {
    _ = board.crossings_at(entry.word, entry.place) else panic("the test's own words don't fit")
    board.add(entry)
  }

  board.crossings_at(added.word, added.place)
}

test "a word crosses another only at a shared symbol" {
  expect crossings([across("CAT", 0, 0)], down("BAD", -1, 1)) == 1
  expect crossings([across("CAT", 0, 0)], down("BED", -1, 1)) is none
}

test "every crossing is counted" {
  expect crossings([across("CAT", 0, 0), across("BED", 2, 0)], down("APE", 0, 1)) == 2
  expect crossings([across("CAT", 0, 0)], down("APE", 5, 5)) == 0
}

test "a word can't lengthen, swallow or repeat an entry" {
  added = each(
    down("SO", 0, 3),
    down("SO", 0, -1),
    across("NIP", 0, 3),
    across("TO", 0, 2),
    across("SCATTER", 0, -1),
    across("CAT", 0, 0),
  )
  expect crossings([across("CAT", 0, 0)], added) is none
}

test "a word can't lie against an entry, or end against one" {
  added = each(across("TO", 1, 2), across("TO", -1, -1), down("TO", 1, 1), down("TO", -2, 1))
  expect crossings([across("CAT", 0, 0)], added) is none
}

test "words may touch at their corners, or where a third runs through both" {
  expect crossings([across("CAT", 0, 0)], across("TO", 1, 3)) == 0
  expect crossings([across("CAT", 0, 0), down("TO", 0, 2)], across("OX", 1, 2)) == 1
}

test "a word that only touches the board at one symbol is clear apart from that one" {
  board = Board.new([across("CAT", 0, 0)])
  owl = across("OWL", 1, 2)
  expect [0, 1, 2].map(offset => board.is_clear_apart_from(Size(offset), owl.word, owl.place))
    == [true, false, false]

  blocked = each(across("OWL", 1, 1), across("OWL", 0, 3), across("OCA", 0, -1), down("OWL", -1, 1))
  expect not board.is_clear_apart_from(0, blocked.word, blocked.place)
}

test "an entry needs two symbols" { expect crossings([], across(each("", "A"), 0, 0)) is none }
