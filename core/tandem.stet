// Regrows a layout with spares, in step with a search that never sees them.

part of regrowth

// A list of up to this many words has to keep its crossword from one version to the next.
const longest_short_list = 100

// `plain` is just the search that a call with no spares makes. `linked` uses the spares, and
// restarts from `plain` whenever it falls behind, so that spares can't lower the score. Running one
// after the other would let a larger budget score lower.
//
// `linked` only makes attempts of its own while `plain` has placed fewer than `enough_words`.
type Tandem { plain: Search, linked: Search, enough_words: Size }

fn run_in_tandem(take start: Search, spares: [Word], budget: Size) -> (Layout, Rng) {
  proved require are_own(start.words)
  claim never panics
  claim after(old start, budget) is some(plain) and result.0.score() >= plain.layout.score()
  claim score_once_linked((old start).layout, (old start).words, (old start).rng, spares)
      is some(score)
    and if budget == 0 { result.0.score() == score } else { result.0.score() >= score }

  claim is_as_good(result.0, (old start).layout, (old start).words, spares)

  var tandem = Tandem {
    linked: start.linked(spares),
    enough_words: enough_words(start, spares),
    plain: start,
  }

  spec first_score = tandem.linked.layout.score()
  for done in 0..budget {
    invariant identical(after(old start, done), some(tandem.plain))
    invariant tandem.follows(old start, spares)
    invariant tandem.linked.layout.score() >= first_score
    invariant done > 0 or tandem.linked.layout.score() == first_score

    if not tandem.advance(spares) {
      proof stays_stuck(old start, done, budget)
      break
    }
  }

  (tandem.linked.layout, tandem.plain.rng)
}

// Gives each search one attempt, or returns false if neither has any left to make.
fn Tandem.advance(edit self, spares: [Word]) -> Bool {
  proved require are_own(@plain.words) and are_own(@linked.words)
  claim never panics
  claim result or (old @plain).layout.added().is_empty()
  claim identical(advanced(old @plain), some(@plain))
  claim @linked.layout.score() >= (old @linked).layout.score()
  claim every start: Search {
    if (old self).follows(start, spares) { @follows(start, spares) }
  }

  spares_may_help = @plain.layout.score().words < @enough_words
  if spares_may_help { @linked.attempt(spares) }
  has_advanced = @plain.advance()
  if @plain.layout.score() > @linked.layout.score() { @linked = @plain.linked(spares) }
  has_advanced or spares_may_help
}

// Returns a copy of this search, with all the words that the spares can link in at once.
fn Search.linked(self, spares: [Word]) -> Search {
  proved require are_own(@words)
  claim result.layout.score() >= @layout.score()
  claim every start: Search {
    if @follows(start, []) { result.follows(start, spares) }
  }

  var search = self
  growth.link_all(edit search.layout, search.words, spares, edit search.rng)
  search
}

// Returns how many words the plain search has to place before attempts with spares stop.
//
// A long list stops as soon as spares can't get another word in, since the attempts take much of
// its time. A short list goes on until every word is in. Those attempts may still happen on a
// tighter layout, so leaving them out would change a crossword that it has to keep.
fn enough_words(start: Search, spares: [Word]) -> Size {
  is_short = start.words.size <= longest_short_list
  if is_short { start.words.size } else { most_placeable(start, spares) }
}

// Returns a number of words that no layout can pass, even with these spares.
fn most_placeable(start: Search, spares: [Word]) -> Size {
  in_reach = growth.count_in_reach(start.layout, start.words, spares)

  // Without pins, regrowth may start over from the words that are out of this layout's reach.
  if start.layout.pins.is_empty() { max(in_reach, start.words.size - in_reach) } else { in_reach }
}

spec fn Tandem.follows(self, start: Search, spares: [Word]) -> Bool {
  @plain.follows(start, [])
    and @linked.follows(start, spares)
    and @linked.layout.score() >= @plain.layout.score()
}
