// Chooses where each word goes. This only proposes places, and the Layout enforces the rules.

part linking, openings, proofs/anchors_miss_nothing, proofs/openings_miss_nothing

import random { Rng }
import ./board {
  Cells, Placed, Symbol, Word, fits, is_flanked, is_run, meeting_is_crossing, meets, symbol_fits,
}
import ./geometry { Cell, Coordinate, Direction, Place, farthest_crosser }
import ./layout { Layout, Limits, Score, fits_alone }

// Most alphabets fit in a table of this size, which then needn't grow.
const usual_symbol_count = 26

const lowest_score = Score { words: 0, minus_spares: -Size.largest(), points: Int.min_value() }

// For each symbol, the places from which a new word could cross the layout at that symbol.
type Anchors = Map<Symbol, List<Place>>

// The best place that has been considered so far, out of `ties` that are equally good.
type Choice { jitter: Size, place: Place? = none, score: Score = lowest_score, ties: Size = 0 }
  claim if @place is none { @score == lowest_score }

// Puts first the words that others can cross at the most positions. Those are mostly the long ones,
// but a long word that shares no symbol would be a dead end to start from.
pub fn sort_most_crossable_first(edit words: List<Word>, edit rng: Rng) {
  claim is_permutation(words, old words)
  claim never panics

  var words_with = Map<Symbol, Int>()
  for at, word in words {
    invariant every done in words[..at] {
      every symbol in done.symbols { words_with.has(symbol) }
    }

    for symbol in Set.of(word.symbols) { words_with.increment(symbol) }
  }

  rng.shuffle(edit words)
  words.sort_by_int(word => -word.symbols.count(symbol => words_with[symbol] > 1))
}

// Attaches the words that aren't placed yet, in order, each where it scores best. One that has no
// place is held back for another round, since a later word may give it something to cross.
// Each place gets up to `jitter` extra points at random, so that a slightly worse one can win.
pub fn attach_all(edit layout: Layout, words: [Word], edit rng: Rng, jitter: Size = 0) {
  claim layout.is_full(words)
  claim every entry in layout.board.entries {
    (old layout).board.entries.has(entry) or words.has(entry.word)
  }

  claim identical(layout, old layout) or layout.board.entries.size > old layout.board.entries.size
  claim layout.score().words >= (old layout).score().words
  claim if are_own(words) { layout.spare_count == old layout.spare_count }
  claim never panics
  claim layout.limits == old layout.limits and layout.pins == old layout.pins

  var anchors = anchors_of(layout)

  // Once many words have found no place, these pass over the others that have none. A word that has
  // one is still tried at every anchor, so they never change the layout or the random numbers.
  var openings: Openings? = none

  // Each round but the last places a word, so there are enough of them.
  for round in 0..words.size {
    // The anchors and the openings carry over from one round to the next.
    invariant every entry in layout.board.entries { is_anchored(anchors, entry) }
    invariant if openings is some(measured) { are_up_to_date(measured, layout) }
    invariant words.count(word => layout.has(word.index)) >= round

    placed_before = layout.board.entries.size
    spec before = layout
    var misses: Size = 0
    for at, word in words {
      invariant every entry in layout.board.entries { is_anchored(anchors, entry) }
      invariant are_on(anchors, layout)
      invariant if openings is some(measured) { are_up_to_date(measured, layout) }
      invariant every index: Size {
        if before.has(index) { layout.has(index) }
      }

      invariant if layout.board.entries.size == placed_before {
        identical(layout, before) and layout.is_full(words[..at])
      } else {
        any other in words { layout.has(other.index) and not before.has(other.index) }
      }

      if layout.has(word.index) { continue }
      if openings is some(measured) and not fits_an_opening(layout, measured, word) { continue }
      place = best_place(layout, anchors, word, jitter, edit rng) else {
        misses.increment_capped()
        if misses == words_worth_measuring_for and not layout.board.entries.is_empty() {
          openings = openings_of(layout, full_sight)
        }

        continue
      }

      entry = Placed { word, place }
      spec earlier = layout
      if not layout.try_add(entry) { panic("the layout refused a place that it had scored") }
      add_anchors(edit anchors, entry)
      if edit openings is some(measured) {
        spec stale = measured
        add_openings(edit measured, entry, layout, full_sight)
        proof openings_keep_up(stale, measured, earlier, entry, layout)
      }
    }

    if layout.board.entries.size == placed_before { break }
  }
}

fn anchors_of(layout: Layout) -> Anchors {
  claim every entry in layout.board.entries { is_anchored(result, entry) }
  claim are_on(result, layout)

  var anchors = Anchors()
  anchors.reserve(usual_symbol_count)
  for at, entry in layout.board.entries {
    invariant every done in layout.board.entries[..at] { is_anchored(anchors, done) }
    invariant are_on(anchors, layout)

    add_anchors(edit anchors, entry)
  }

  anchors
}

fn add_anchors(edit anchors: Anchors, entry: Placed) {
  proved require entry.place.is_far_from_edge()
  claim is_anchored(anchors, entry)
  claim adds_only(old anchors, anchors, entry)
  claim keeps_anchors(old anchors, anchors)

  for offset, symbol in entry.word.symbols {
    invariant keeps_anchors(old anchors, anchors)
    invariant adds_only(old anchors, anchors, entry)
    invariant every done in 0..offset {
      has_anchor(
        anchors,
        entry.word.symbols[done],
        entry.place.cell(done),
        entry.place.direction.turned(),
      )
    }

    anchors.get_or_insert(symbol, []).push(entry.place.moved(offset).perpendicular())
  }
}

fn best_place(layout: Layout, anchors: Anchors, word: Word, jitter: Size, edit rng: Rng) -> Place? {
  proved require every entry in layout.board.entries { is_anchored(anchors, entry) }
  proved require are_on(anchors, layout)
  claim if result is some(place) {
    layout.accepts(word, place)
  } else {
    not layout.has_place_for(word)
  }

  claim if result is some(place) and layout.board.entries.is_empty() { place.is_near_origin() }

  var choice = Choice { jitter }
  if layout.board.entries.is_empty() {
    for direction in Direction.all {
      choice.consider(layout, word, Place { row: 0, column: 0, direction }, edit rng)
    }
  }

  spec at_origin = choice.place
  for offset, symbol in word.symbols {
    invariant if choice.place is some(place) {
      layout.accepts(word, place)
    } else {
      at_origin is none and every done in 0..offset { refuses_anchors(layout, anchors, word, done) }
    }

    matching = anchors.get(symbol) else continue
    for at, anchor in matching {
      invariant if choice.place is some(place) {
        layout.accepts(word, place)
      } else {
        at_origin is none
          and (every done in 0..offset { refuses_anchors(layout, anchors, word, done) })
          and every tried in matching[..at] {
            every place: Place {
              if place.cell(offset) == tried.cell(0) and place.direction == tried.direction {
                not layout.accepts(word, place)
              }
            }
          }
      }

      prove has_anchor(anchors, symbol, anchor.cell(0), anchor.direction)
      choice.consider(layout, word, anchor.moved(-offset), edit rng)
    }
  }

  prove every place: Place {
    if choice.place is none { not layout.accepts(word, place) }
  } by {
    if not layout.board.entries.is_empty() and layout.accepts(word, place) {
      places_are_anchored(layout, anchors, word, place)
    }
  }

  choice.place
}

fn Choice.consider(edit self, layout: Layout, word: Word, place: Place, edit rng: Rng) {
  claim if layout.accepts(word, place) {
    @place == place or (@place is not none and @place == old @place)
  } else {
    @place == old @place
  }

  var score = layout.score_with(word, place) else return
  score.points += rng.between(0, @jitter)
  if score > @score {
    self = Choice { ..self, place, score, ties: 1 }
  } else if score == @score {
    // This leaves each of the ties with the same chance. Any of them will do, so a cap is harmless.
    @ties.increment_capped()
    if rng.below(@ties) == 0 { @place = place }
  }
}
