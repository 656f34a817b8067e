// Chooses where each word goes. This only proposes places, and the Layout enforces the rules.

part anchors, linking, proofs/anchors_miss_nothing

import random { Rng }
import ./board {
  Cells, Placed, Symbol, Word, WordId, fits, is_flanked, is_run, meeting_is_crossing, meets,
  symbol_fits,
}
import ./geometry { Cell, Coordinate, Direction, Place, farthest_crosser }
import ./layout { Layout, Limits, Score, fits_alone }

// Measuring the anchors costs about as much as trying this many words that have no place.
const misses_before_measuring = 30

const lowest_score = Score { words: 0, minus_spares: -Size.largest(), points: Int.min_value() }

// The best place that has been considered so far, out of `ties` that are equally good.
type Choice { jitter: Size, place: Place? = none, score: Score = lowest_score, ties: Size = 0 }
  claim if @place is none { @score == lowest_score }

// Puts first the words that others can cross at the most positions. Those are mostly the long ones,
// but a long word that shares no symbol would be a dead end to start from.
pub fn sort_most_crossable_first(edit words: List<Word>, edit rng: Rng) {
  claim is_permutation(words, old words)
  claim never panics

  var words_with = Map<Symbol, Int>()
  for at, word in words {
    invariant every done in words[..at] {
      every symbol in done.symbols { words_with.has(symbol) }
    }

    for symbol in Set.of(word.symbols) { words_with.increment(symbol) }
  }

  rng.shuffle(edit words)
  words.sort_by_int(word => -word.symbols.count(symbol => words_with[symbol] > 1))
}

// Attaches the words that aren't placed yet, in order, each where it scores best. One that has no
// place is held back for another round, since a later word may give it something to cross.
// Each place gets up to `jitter` extra points at random, so that a slightly worse one can win.
pub fn attach_all(edit layout: Layout, words: [Word], edit rng: Rng, jitter: Size = 0) {
  claim layout.is_full(words)
  claim every entry in layout.board.entries {
    (old layout).board.entries.has(entry) or words.has(entry.word)
  }

  claim identical(layout, old layout) or layout.board.entries.size > old layout.board.entries.size
  claim layout.score().words >= (old layout).score().words
  claim if are_own(words) { layout.spare_count == old layout.spare_count }
  claim never panics
  claim layout.limits == old layout.limits and layout.pins == old layout.pins

  var anchors = Anchors { is_measured: false }

  // Each round but the last places a word, so there are enough of them.
  for round in 0..words.size {
    // The anchors carry over from one round to the next.
    invariant anchors.trail(layout)
    invariant words.count(word => layout.has(word.id)) >= round

    placed_before = layout.board.entries.size
    attach_each(edit layout, edit anchors, words, jitter, edit rng)
    if layout.board.entries.size == placed_before { break }
  }
}

// Gives each word that isn't placed one try, and measures the anchors if many have no place.
fn attach_each(
  edit layout: Layout,
  edit anchors: Anchors,
  words: [Word],
  jitter: Size,
  edit rng: Rng,
) {
  proved require anchors.trail(layout)
  claim anchors.trail(layout)
  claim extends(layout, old layout, words)
  claim if layout.board.entries.size == old layout.board.entries.size {
    identical(layout, old layout) and layout.is_full(words)
  } else {
    any word in words { layout.has(word.id) and not (old layout).has(word.id) }
  }

  var misses: Size = 0
  for at, word in words {
    invariant anchors.trail(layout)
    invariant if layout.board.entries.size == old layout.board.entries.size {
      identical(layout, old layout) and layout.is_full(words[..at])
    } else {
      any other in words { layout.has(other.id) and not (old layout).has(other.id) }
    }

    if layout.has(word.id) { continue }
    anchors.catch_up(layout)
    if anchors.rule_out(word, layout) { continue }
    if best_place(layout, anchors, word, jitter, edit rng) is some(place) {
      entry = Placed { word, place }
      spec earlier = layout
      if not layout.try_add(entry) { panic("the layout refused a place that it had scored") }
      proof anchors_still_trail(anchors, earlier, entry, layout)
    } else {
      misses.increment_capped()
      if misses == misses_before_measuring { anchors = Anchors { is_measured: true } }
    }
  }
}

// This tries every anchor, whatever its room. An old measurement may rule out a place that a later
// entry has opened up, and trying that from fewer anchors would draw other random numbers.
fn best_place(layout: Layout, anchors: Anchors, word: Word, jitter: Size, edit rng: Rng) -> Place? {
  proved require anchors.are_up_to_date(layout)
  claim if result is some(place) {
    layout.accepts(word, place)
  } else {
    not layout.has_place_for(word)
  }

  claim if result is some(place) and layout.board.entries.is_empty() { place.is_near_origin() }

  var choice = Choice { jitter }
  if layout.board.entries.is_empty() {
    for direction in Direction.all {
      choice.consider(layout, word, Place { row: 0, column: 0, direction }, edit rng)
    }
  }

  spec at_origin = choice.place
  for offset, symbol in word.symbols {
    invariant if choice.place is some(place) {
      layout.accepts(word, place)
    } else {
      at_origin is none and every done in 0..offset { anchors.all_refuse(word, done, layout) }
    }

    matching = anchors.by_symbol.get(symbol) else continue
    for at, anchor in matching {
      invariant if choice.place is some(place) {
        layout.accepts(word, place)
      } else {
        at_origin is none
          and (every done in 0..offset { anchors.all_refuse(word, done, layout) })
          and every tried in matching[..at] { tried.refuses(word, offset, layout) }
      }

      prove anchors.has(symbol, anchor)
      choice.consider(layout, word, anchor.place.moved(-offset), edit rng)
    }
  }

  choice.place
}

fn Choice.consider(edit self, layout: Layout, word: Word, place: Place, edit rng: Rng) {
  claim if layout.accepts(word, place) {
    @place == place or (@place is not none and @place == old @place)
  } else {
    @place == old @place
  }

  var score = layout.score_with(word, place) else return
  score.points += rng.between(0, @jitter)
  if score > @score {
    self = Choice { ..self, place, score, ties: 1 }
  } else if score == @score {
    // This leaves each of the ties with the same chance. Any of them will do, so a cap is harmless.
    @ties.increment_capped()
    if rng.below(@ties) == 0 { @place = place }
  }
}

// Whether the layout is the earlier one, with only some of these words added.
spec fn extends(layout: Layout, earlier: Layout, words: [Word]) -> Bool {
  (every entry in layout.board.entries {
    earlier.board.entries.has(entry) or words.has(entry.word)
  })
    and (every id: WordId {
      if earlier.has(id) { layout.has(id) }
    })
    and layout.board.entries.size >= earlier.board.entries.size
    and layout.score().words >= earlier.score().words
    and (not are_own(words) or layout.spare_count == earlier.spare_count)
    and layout.limits == earlier.limits
    and layout.pins == earlier.pins
}
