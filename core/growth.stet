// Chooses where each word goes. This only proposes places, and the Layout enforces the rules.

import random { Rng }
import ./board { Placed, Symbol, Word }
import ./geometry { Direction, Place }
import ./layout { Layout, Score }

// For each symbol, the places from which a new word could cross the layout at that symbol.
type Anchors = Map<Symbol, List<Place>>

// The best place that has been considered so far, out of `ties` that are equally good.
type Choice {
  jitter: Size,
  place: Place? = none,
  score: Score = Score { words: 0, points: 0 },
  ties: Size = 0,
}

// Puts first the words that others can cross at the most positions. Those are mostly the long ones,
// but a long word that shares no symbol would be a dead end to start from.
pub fn sort_most_crossable_first(edit words: List<Word>, edit rng: Rng) {
  var words_with = Map<Symbol, Int>()
  for word in words {
    for symbol in Set.of(word.symbols) { words_with.increment(symbol) }
  }

  rng.shuffle(edit words)
  words.sort_by_int(word => -word.symbols.count(symbol => words_with[symbol] > 1))
}

// Attaches the words that aren't placed yet, in order, each where it scores best. One that has no
// place is held back for another round, since a later word may give it something to cross.
// Each place gets up to `jitter` extra points at random, so that a slightly worse one can win.
pub fn attach_all(edit layout: Layout, words: [Word], edit rng: Rng, jitter: Size = 0) {
  var anchors = Anchors()
  for entry in layout.board.entries { add_anchors(edit anchors, entry) }

  for _round in 0..words.size {
    placed_before = layout.board.entries.size
    for word in words {
      if layout.has(word.index) { continue }
      place = best_place(layout, anchors, word, jitter, edit rng) else continue
      entry = Placed { word, place }
      if not layout.try_add(entry) { panic("the layout refused a place that it had scored") }
      add_anchors(edit anchors, entry)
    }

    if layout.board.entries.size == placed_before { break }
  }
}

fn add_anchors(edit anchors: Anchors, entry: Placed) {
  for offset, symbol in entry.word.symbols {
    anchors.get_or_insert(symbol, []).push(entry.place.moved(offset).turned())
  }
}

fn best_place(layout: Layout, anchors: Anchors, word: Word, jitter: Size, edit rng: Rng) -> Place? {
  var choice = Choice { jitter }
  if layout.board.entries.is_empty() {
    for direction in Direction.all {
      choice.consider(layout, word, Place { row: 0, column: 0, direction }, edit rng)
    }
  }

  for offset, symbol in word.symbols {
    matching = anchors.get(symbol) else continue
    for anchor in matching {
      choice.consider(layout, word, anchor.moved(-offset), edit rng)
    }
  }

  choice.place
}

fn Choice.consider(edit self, layout: Layout, word: Word, place: Place, edit rng: Rng) {
  var score = layout.score_with(word, place) else return
  score.points += rng.between(0, @jitter)
  if score > @score {
    self = Choice { ..self, place, score, ties: 1 }
  } else if score == @score {
    // This leaves each of the ties with the same chance.
    @ties += 1
    if rng.below(@ties) == 0 { @place = place }
  }
}
