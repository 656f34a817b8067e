import random
import /test/support/made_up
import ./board { own_id }
import ./encoding { WordLists }
import ./geometry { Direction, Place }
import ./helpers { across, down, layout_of, placed_in }
import ./layout { Limits, Score }

fn left_after(layout: Layout, cut: [Size]) -> List<Int> {
  placed_in(pruned(layout, Set.of(cut.map(own_id))))
}

fn hook() -> List<Placed> {
  [across("CAT", 0, 0), down("COD", 0, 0), across("DOG", 2, 0)]
}

test "a cut takes the branch that hung on it" { expect left_after(layout_of(hook()), [1]) == [0] }

test "a word stays if a later one still holds it" {
  expect left_after(layout_of(hook() + [down("TUG", 0, 2)]), [1]) == [0, 3, 2]
}

test "the first word can be cut" { expect left_after(layout_of(hook()), [0]) == [1, 2] }

test "what isn't cut goes back to the origin, unless there's a pin" {
  raised = layout_of([across("CAT", 0, 0), down("ARC", -2, 0), across("SEA", -2, -2)])
  expect pruned(raised, Set.of([own_id(0)])).board.entries
    == [down("ARC", 0, 2, position: 1), across("SEA", 0, 0, position: 2)]

  var pinned = Layout.new(Limits {}, [across("CAT", 5, 5, position: 0)])
  expect pinned.try_add(down("ARC", 3, 5, position: 1))
  expect pruned(pinned, Set()).board.entries == pinned.board.entries
}

test "a cut leaves no two words touching" {
  // A pin holds CAT, and another holds OWL, but together they'd still spell TO once it's cut.
  var layout =
    Layout.new(Limits {}, [down("COD", 0, 0, position: 0), down("LOG", 1, 4, position: 1)])
  expect layout.try_add(across("CAT", 0, 0, position: 2))
  expect layout.try_add(down("TO", 0, 2, position: 3))
  expect layout.try_add(across("OWL", 1, 2, position: 4))
  expect left_after(layout, [3]) == [0, 1, 2]
}

test "trimming a side takes every word that reaches it" {
  expect outermost(layout_of(hook()), :right).keys() == [own_id(0), own_id(2)]
  expect outermost(layout_of(hook()), :bottom).keys() == [own_id(1), own_id(2)]
}

test "a word with fewer crossings is likelier to be cut" {
  layout = layout_of(hook())
  expect layout.added().map(entry => crossings_of(layout, entry)) == [1, 2, 1]

  // COD is only cut when both draws are COD, which is one time in nine. The others share the rest.
  var rng = random.new(1), cuts = [0; 3]
  for _ in 0..9000 { cuts[weak_word(layout, edit rng).position] += 1 }
  expect 900 < cuts[1] < 1100 and cuts[0] > 3800 and cuts[2] > 3800
}

fn regrow(start: Layout, seed: Int) -> Layout {
  var rng = random.new(seed)
  improved(start, start.board.entries.map(entry => entry.word), [], 200, edit rng)
}

test "regrowth makes a grid smaller, with the same words and crossings" {
  sprawling = layout_of([across("ABC", 0, 0), down("ADE", 0, 0), down("CXC", -2, 2)])
  expect sprawling.score() == Score { words: 3, points: 2 * 2 - 5 - 3 }
  expect regrow(sprawling, each(0..5)).score() == Score { words: 3, points: 2 * 2 - 3 - 3 }
}

test "regrowth finds another crossing, with the same words and size" {
  // The last word hangs from the end of GHIJK, and could join that to the end of ABCDK.
  sides = [across("ABCDK", 0, 0), down("AFGLM", 0, 0), across("GHIJK", 2, 0)]
  loose = layout_of(sides + [down("KNK", 2, 4)])
  expect loose.score() == Score { words: 4, points: 2 * 3 - 5 - 5 }
  expect regrow(loose, each(0..5)).score() == Score { words: 4, points: 2 * 4 - 5 - 5 }
}

test "regrowth drifts among layouts that score the same" {
  // These cross in two ways, and either may read across, always in a grid of the same size.
  start = layout_of([across("ABA", 0, 0), down("ACD", 0, 0)])
  ends = List.filled_by(10, seed => regrow(start, seed))
  expect ends.all(layout => layout.score() == start.score())
  expect ends.any(layout => layout.board.entries != start.board.entries)
}

// Tries the word at every position inside the limits, wherever the layout might grow.
fn places_for(word: Word, layout: Layout) -> List<Place> {
  frame = layout.frame()
  var places = List<Place>()
  for row in frame.bottom - layout.limits.rows..frame.top + layout.limits.rows {
    for column in frame.right - layout.limits.columns..frame.left + layout.limits.columns {
      for direction in Direction.all {
        place = Place { row, column, direction }
        if layout.score_with(word, place) is not none { places.push(place) }
      }
    }
  }

  places
}

// The model in tests/ is too slow for lists of this length.
test "no word that a long list leaves out has a place, even after adding one spare" {
  var rng = random.new(each(0..4))
  limits = each(Limits { rows: 18, columns: 18 }, Limits { rows: 6, columns: 40 })
  WordLists { words, spares } =
    encoding.encode(made_up.words(120, edit rng), made_up.words(each(4, 80), edit rng))
  var first = Layout.new(limits)
  growth.attach_all(edit first, words, edit rng)
  layout = improved(first, words, spares, each(0, 5), edit rng)
  left_out = words.filter(word => not layout.has(word.id))
  expect left_out.size > 50 and left_out.all(word => places_for(word, layout).is_empty())

  for spare in spares.filter(spare => not layout.has(spare.id)) {
    for place in places_for(spare, layout) {
      var linked = copy layout
      expect linked.try_add(Placed { word: spare, place })
      expect left_out.all(word => places_for(word, linked).is_empty())
    }
  }
}
