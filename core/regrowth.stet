// Improves a layout by cutting off weak branches and growing them again.

part tandem, proofs/regrowth_scores

import random { Rng }
import ./board { Placed, Word, WordId, is_flanked }
import ./geometry { Bounds }
import ./growth { are_own }
import ./layout { Layout, Score }

const most_weak_words_per_cut = 5
const chance_to_trim_a_side = 0.3
const chance_to_start_over = 0.1
const chance_to_sow_spares = 0.3
const most_spares_sown = 4

// Without any jitter, a word that's cut mostly grows straight back to where it was.
const most_jitter = 8

type Side = top | left | bottom | right

// The best layout so far, and what the next attempt starts from.
type Search { layout: Layout, words: List<Word>, rng: Rng }

// Makes `budget` attempts to improve a layout that has no spares yet.
pub fn improved(
  take first: Layout,
  take words: List<Word>,
  spares: [Word],
  budget: Size,
  edit rng: Rng,
) -> Layout {
  proved require are_own(words)
  claim never panics

  // Regrowth never lowers the score.
  claim result.score() >= (old first).score()
  claim if budget == 0 and spares.is_empty() { result.score() == (old first).score() }
  claim score_without_spares(old first, old words, old rng, budget) is some(score)
    and if spares.is_empty() { result.score() == score } else { result.score() >= score }
  claim if not spares.is_empty() {
    score_once_linked(old first, old words, old rng, spares) is some(score)
      and if budget == 0 { result.score() == score } else { result.score() >= score }
  }

  claim result.limits == (old first).limits and result.pins == (old first).pins
  claim if (old first).is_full(old words) { result.is_full(old words) }
  claim if (old first).spare_count == 0 { result.needs_its_spares() }
  claim if (old first).is_made_of(old words, []) { result.is_made_of(old words, spares) }

  start = Search { layout: first, words, rng }
  (best, last_rng) = if spares.is_empty() {
    run_alone(start, budget)
  } else {
    run_in_tandem(start, spares, budget)
  }

  rng = last_rng
  best
}

// Each of the two ways to run returns the best layout, and the random numbers as the search without
// spares left them.
fn run_alone(take start: Search, budget: Size) -> (Layout, Rng) {
  proved require are_own(start.words)
  claim never panics
  claim after(old start, budget) is some(last) and identical(result.0, last.layout)
  claim is_as_good(result.0, (old start).layout, (old start).words, [])

  var search = start
  for done in 0..budget {
    invariant identical(after(old start, done), some(search))
    invariant search.follows(old start, [])

    if not search.advance() {
      proof stays_stuck(old start, done, budget)
      break
    }
  }

  (search.layout, search.rng)
}

// Makes an attempt without spares, or returns false if there's nothing to cut, now or later.
fn Search.advance(edit self) -> Bool {
  proved require are_own(@words)
  claim result == not (old @layout).added().is_empty()
  claim identical(advanced(old self), some(self))
  claim @layout.score() >= (old @layout).score()
  claim every start: Search {
    if (old self).follows(start, []) { @follows(start, []) }
  }

  if @layout.added().is_empty() { return false }
  @attempt([])
  true
}

// Cuts some entries and grows the layout again, and keeps that if it scores no worse. Keeping a tie
// lets the search drift to a layout that's easier to improve.
fn Search.attempt(edit self, spares: [Word]) {
  proved require are_own(@words)
  claim never panics
  claim @layout.score() >= (old @layout).score()
  claim every start: Search {
    if (old self).follows(start, spares) { @follows(start, spares) }
  }

  spec is_made = @layout.is_made_of(@words, spares)
  var regrown = pruned(@layout, choose_cut(@layout, @words.size, edit @rng))
  @rng.shuffle(edit @words)
  jitter = @rng.between(0, most_jitter)
  prove if is_made { regrown.is_made_of(@words, spares) }

  // Linking only looks one spare ahead, so a chain has to start from spares that are added on a
  // guess.
  if not spares.is_empty() and @rng.chance(chance_to_sow_spares) {
    sown = @rng.sample(spares, @rng.between(1, most_spares_sown))
    prove every spare in sown { spares.has(spare) }
    growth.attach_all(edit regrown, sown, edit @rng, jitter)
  }

  prove if is_made { regrown.is_made_of(@words, spares) }
  growth.link_all(edit regrown, @words, spares, edit @rng, jitter)
  prove if is_made { regrown.is_made_of(old @words, spares) }
  if regrown.score() >= @layout.score() { @layout = regrown }
}

// Returns the words to take out.
fn choose_cut(layout: Layout, word_count: Size, edit rng: Rng) -> Set<WordId> {
  claim never panics

  if layout.added().is_empty() { return Set() }

  // If most words are left out, the layout may have grown from a group that they can't cross.
  if 2 * layout.score().words < word_count and rng.chance(chance_to_start_over) {
    return Set.of(layout.added().map(entry => entry.word.id))
  }

  if rng.chance(chance_to_trim_a_side) {
    return outermost(layout, Side.all[rng.below(Side.all.size)])
  }

  Set.of(List.filled_by(rng.between(1, most_weak_words_per_cut), _ => weak_word(layout, edit rng)))
}

// The grid only shrinks once every word that reaches one of its sides has gone.
fn outermost(layout: Layout, side: Side) -> Set<WordId> {
  bounds = layout.bounds else panic("only a layout with words is cut")
  reaching = layout.added()
    .filter(entry => edge(entry.place.bounds(entry.word.symbols.size), side) == edge(bounds, side))
  Set.of(reaching.map(entry => entry.word.id))
}

fn edge(bounds: Bounds, side: Side) -> Int {
  match side {
    :top => bounds.top
    :left => bounds.left
    :bottom => bounds.bottom
    :right => bounds.right
  }
}

// Draws two words at random, and returns the one with fewer crossings.
fn weak_word(layout: Layout, edit rng: Rng) -> WordId {
  added = layout.added()
  one = rng.below(added.size)
  other = rng.below(added.size)
  is_weaker = one == other or crossings_of(layout, added[one]) <= crossings_of(layout, added[other])
  added[if is_weaker { one } else { other }].word.id
}

fn crossings_of(layout: Layout, entry: Placed) -> Int {
  var crossings = 0
  for offset in 0..entry.word.symbols.size {
    if is_flanked(layout.board.cells, entry.place, offset) { crossings += 1 }
  }

  crossings
}

// Returns the layout without the cut words and the branches that hung on them. It lays the others
// again in place of erasing, since two words may touch only while a third runs through both.
fn pruned(layout: Layout, cut: Set<WordId>) -> Layout {
  claim result.limits == layout.limits and result.pins == layout.pins
  claim every entry in result.board.entries {
    any original in layout.board.entries { original.word == entry.word }
  }

  var kept = Layout.new(layout.limits, layout.pins) catch _ {
    panic("these pins were accepted before")
  }

  uncut = uncut_entries(cut, layout)
  for _round in uncut {
    placed_before = kept.board.entries.size
    for entry in uncut { _ = kept.try_add(entry) }
    if kept.board.entries.size == placed_before or kept.added().size == uncut.size { break }
  }

  kept
}

// Returns the added entries that aren't cut. They're moved back to row 0 and column 0, or cut after
// cut could walk the layout off the sheet.
fn uncut_entries(cut: Set<WordId>, layout: Layout) -> List<Placed> {
  claim every entry in result { entry.place.is_near_origin() }
  claim every entry in result {
    any original in layout.board.entries { original.word == entry.word }
  }

  frame = layout.frame()
  var uncut = List<Placed>()
  uncut.reserve(layout.added().size)
  for entry in layout.added() {
    if not cut.has(entry.word.id) {
      uncut.push(Placed { ..entry, place: entry.place.within(frame) })
    }
  }

  uncut
}
