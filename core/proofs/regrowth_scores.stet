// Names the scores that regrowth passes through, so that the laws can compare two calls.

part of regrowth

// The score after this many attempts without spares. It's none only if memory would run out.
pub spec fn score_without_spares(
  first: Layout,
  words: List<Word>,
  rng: Rng,
  budget: Size,
) -> Score? {
  after(Search { layout: first, words, rng }, budget).map(search => search.layout.score())
}

// The score once spares have linked in what they can, before any attempt.
pub spec fn score_once_linked(
  first: Layout,
  words: List<Word>,
  rng: Rng,
  spares: [Word],
) -> Score? {
  once_linked(Search { layout: first, words, rng }, spares).map(search => search.layout.score())
}

spec fn after(start: Search, attempts: Int) -> Search? {
  if attempts <= 0 { return start }
  before = try after(start, attempts - 1)
  if before.layout.added().is_empty() { before } else { attempted(before) }
}

// A search with nothing to cut stays as it is.
proof fn stays_stuck(start: Search, done: Size, attempts: Size) {
  require done <= attempts, after(start, done) is some(search) and search.layout.added().is_empty()
  claim identical(after(start, attempts), after(start, done))

  if done < attempts { stays_stuck(start, done, attempts - 1) }
}

// To a proof, these two are none if the call doesn't return.
fn attempted(search: Search) -> Search? {
  if not search.words.all(word => not word.is_spare) { return none }
  var next = search
  next.attempt([])
  next
}

fn once_linked(search: Search, spares: [Word]) -> Search? {
  if not search.words.all(word => not word.is_spare) { return none }
  search.linked(spares)
}
