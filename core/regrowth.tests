import ./helpers { across, down, layout_of }
import ./layout { Limits }

fn left_after(layout: Layout, cut: [Size]) -> List<Size> {
  pruned(layout, Set.of(cut)).board.entries.map(entry => entry.word.index)
}

fn hook() -> List<Placed> {
  [across("CAT", 0, 0), down("COD", 0, 0), across("DOG", 2, 0)]
}

test "a cut takes the branch that hung on it" { expect left_after(layout_of(hook()), [1]) == [0] }

test "a word stays if a later one still holds it" {
  expect left_after(layout_of(hook() + [down("TUG", 0, 2)]), [1]) == [0, 3, 2]
}

test "the first word can be cut" { expect left_after(layout_of(hook()), [0]) == [1, 2] }

test "a cut leaves no two words touching" {
  // A pin holds CAT, and another holds OWL, but together they'd still spell TO once it's cut.
  var layout = Layout.new(Limits {}, [down("COD", 0, 0, index: 0), down("LOG", 1, 4, index: 1)])
  expect layout.try_add(across("CAT", 0, 0, index: 2))
  expect layout.try_add(down("TO", 0, 2, index: 3))
  expect layout.try_add(across("OWL", 1, 2, index: 4))
  expect left_after(layout, [3]) == [0, 1, 2]
}

test "trimming a side takes every word that reaches it" {
  expect outermost(layout_of(hook()), :right).keys() == [0, 2]
  expect outermost(layout_of(hook()), :bottom).keys() == [1, 2]
}
