// Names the scores that regrowth passes through, so that the laws can compare two calls.

part of regrowth

// The score after this many attempts without spares. It's none only if memory would run out.
pub spec fn score_without_spares(
  first: Layout,
  words: List<Word>,
  rng: Rng,
  budget: Size,
) -> Score? {
  after(Search { layout: first, words, rng }, budget).map(search => search.layout.score())
}

// The score once spares have linked in what they can, before any attempt.
pub spec fn score_once_linked(
  first: Layout,
  words: List<Word>,
  rng: Rng,
  spares: [Word],
) -> Score? {
  once_linked(Search { layout: first, words, rng }, spares).map(search => search.layout.score())
}

spec fn after(start: Search, attempts: Int) -> Search? {
  if attempts <= 0 { return start }
  advanced(try after(start, attempts - 1))
}

spec fn advanced(search: Search) -> Search? {
  if search.layout.added().is_empty() { search } else { attempted(search) }
}

// A search with nothing to cut stays as it is.
proof fn stays_stuck(start: Search, done: Size, attempts: Size) {
  require done <= attempts, after(start, done) is some(search) and search.layout.added().is_empty()
  claim identical(after(start, attempts), after(start, done))

  if done < attempts { stays_stuck(start, done, attempts - 1) }
}

// To a proof, these two are none if the call doesn't return.
fn attempted(search: Search) -> Search? {
  if not search.words.all(word => not word.id.is_spare) { return none }
  var next = search
  next.attempt([])
  next
}

fn once_linked(search: Search, spares: [Word]) -> Search? {
  if not search.words.all(word => not word.id.is_spare) { return none }
  search.linked(spares)
}

// Whether this has the same words as the search that it started from, and a layout that's as good.
spec fn Search.follows(self, start: Search, spares: [Word]) -> Bool {
  is_permutation(@words, start.words) and is_as_good(@layout, start.layout, start.words, spares)
}

spec fn is_as_good(layout: Layout, first: Layout, words: [Word], spares: [Word]) -> Bool {
  layout.score() >= first.score()
    and layout.limits == first.limits
    and layout.pins == first.pins
    and (first.spare_count > 0 or layout.needs_its_spares())
    and (not first.is_full(words) or layout.is_full(words))
    and (not first.is_made_of(words, []) or layout.is_made_of(words, spares))
}
