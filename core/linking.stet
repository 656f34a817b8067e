// Gets words in that have nowhere to go, by adding spares for them to cross.

part of growth

// With fewer spares than this to try, measuring the anchors costs more than it saves.
const spares_worth_measuring_for = 30

// One of the symbols of a word that's left out.
data Hook { word: Word, offset: Size } where offset < word.symbols.size

type Hooks = Map<Symbol, List<Hook>>

// Returns the spares that could be placed, and that repeat neither a word nor an earlier spare.
pub fn usable_spares(spares: [Word], words: [Word], limits: Limits) -> List<Word> {
  claim every spare in result { spares.has(spare) }
  claim if spares.is_empty() { result.is_empty() }

  if spares.is_empty() { return [] }
  var seen = Set.of(words.map(word => word.symbols)), usable = List<Word>()
  for spare in spares {
    if fits_alone(spare.symbols.size, limits) and not seen.has(spare.symbols) {
      seen.add(spare.symbols)
      usable.push(spare)
    }
  }

  usable
}

// Returns how many of the words are placed, or are joined to the layout by shared symbols, through
// any number of other words and spares.
pub fn count_in_reach(layout: Layout, words: [Word], spares: [Word]) -> Size {
  claim never panics
  claim terminates

  var reached = Set.of(layout.board.cells.values())
  loop {
    decreases Size.largest() - reached.size

    reached_before = reached.size
    spread(edit reached, words)
    spread(edit reached, spares)
    if reached.size == reached_before { break }
  }

  words.count(word => word.symbols.any(symbol => reached.has(symbol)))
}

// Adds the symbols of each word that has one of these.
fn spread(edit reached: Set<Symbol>, words: [Word]) {
  claim reached.size >= old reached.size

  for word in words {
    if word.symbols.any(symbol => reached.has(symbol)) { reached.extend(word.symbols) }
  }
}

// Attaches the words that aren't placed yet, with a spare wherever that lets one in. It ends when
// no spare would let in another word, and none can be taken out.
pub fn link_all(
  edit layout: Layout,
  words: [Word],
  spares: [Word],
  edit rng: Rng,
  jitter: Size = 0,
) {
  proved require are_own(words)
  claim never panics
  claim terminates
  claim layout.is_full(words) and layout.needs_its_spares()
  claim layout.score() >= (old layout).score()
  claim if (old layout).is_made_of(words, spares) { layout.is_made_of(words, spares) }
  claim layout.limits == old layout.limits and layout.pins == old layout.pins

  // A later word can make a spare needless, and taking that out can make room for another link.
  loop {
    invariant if (old layout).is_made_of(words, spares) { layout.is_made_of(words, spares) }
    decreases (Size.largest() - layout.score().words, layout.spare_count)

    attach_all(edit layout, words, edit rng, jitter)
    layout =
      with_a_link(layout, words, spares, jitter, edit rng) else layout.less_a_spare() else break
  }
}

// Whether a word that isn't placed has a place, either now or after adding one of the spares.
pub fn could_gain_a_word(layout: Layout, words: [Word], spares: [Word]) -> Bool {
  proved require are_own(words)
  claim never panics
  claim if not result { layout.is_full(words) }
  claim if layout.has_all(words) { not result }

  // Random numbers only choose among the places, so any will do.
  var rng = random.new(0)
  anchors = anchors_of(layout, is_measured: false)
  for word in words {
    if not layout.has(word.id) and best_place(layout, anchors, word, 0, edit rng) is not none {
      return true
    }
  }

  with_a_link(layout, words, spares, 0, edit rng) is not none
}

// Returns the layout with one more word and the spare that it hangs on, or none if no spare lets a
// word in. Of the spares that do, it takes the one that scores best, give or take `jitter`.
fn with_a_link(
  layout: Layout,
  words: [Word],
  spares: [Word],
  jitter: Size,
  edit rng: Rng,
) -> Layout? {
  proved require are_own(words)
  claim never panics
  claim if result is some(linked) { is_linked(linked, layout, words, spares) }
  claim if layout.has_all(words) { result is none }

  if spares.is_empty() { return none }
  hooks = hooks_of(layout, words)
  if hooks.is_empty() { return none }

  hooked = spares.filter(
    spare => not layout.has(spare.id) and spare.symbols.any(symbol => hooks.has(symbol))
  )
  if hooked.is_empty() { return none }

  anchors = anchors_of(layout, is_measured: hooked.size >= spares_worth_measuring_for)
  var best: Layout? = none, best_points = Int.min_value()
  for spare in hooked {
    for offset, symbol in spare.symbols {
      matching = anchors.by_symbol.get(symbol) else continue
      for anchor in matching {
        prove anchors.has(symbol, anchor)
        if not anchor.has_room_for(spare.symbols.size, offset) { continue }
        place = anchor.place.moved(-offset)
        score = layout.score_with(spare, place) else continue
        points = score.points + rng.between(0, jitter)
        if points > best_points
            and linked_by(Placed { word: spare, place }, layout, hooks) is some(linked) {
          best = linked
          best_points = points
        }
      }
    }
  }

  best
}

fn hooks_of(layout: Layout, words: [Word]) -> Hooks {
  claim are_of(result, words)
  claim if layout.has_all(words) { result.is_empty() }

  var hooks = Hooks()
  for word in words {
    invariant are_of(hooks, words)
    invariant if layout.has_all(words) { hooks.is_empty() }

    if layout.has(word.id) { continue }
    for offset, symbol in word.symbols {
      invariant are_of(hooks, words)

      hooks.get_or_insert(symbol, []).push(Hook { word, offset })
    }
  }

  hooks
}

// Returns the layout with this spare and a word that crosses it, or none if no word can.
// A spare only takes places away from a word that doesn't cross it at a new square.
fn linked_by(spare: Placed, layout: Layout, hooks: Hooks) -> Layout? {
  proved require not layout.board.entries.is_empty()
  proved require spare.place.row.abs() <= farthest_crosser
    and spare.place.column.abs() <= farthest_crosser
  claim never panics
  claim every words: List<Word>, spares: List<Word> {
    if are_of(hooks, words)
        and are_own(words)
        and spares.has(spare.word)
        and result is some(linked) {
      is_linked(linked, layout, words, spares)
    }
  }

  for along, symbol in spare.word.symbols {
    matching = hooks.get(symbol) else continue
    if layout.board.cells.has(spare.place.cell(along)) { continue }
    for hook in matching {
      place = spare.place.moved(along).perpendicular().moved(-hook.offset)
      if not might_hang(hook, place, layout) { continue }

      var linked = layout
      if linked.try_add(spare) and linked.try_add(Placed { word: hook.word, place }) {
        return linked
      }
    }
  }

  none
}

// Whether the word could go there once a spare crosses it at the hook. This only saves copying the
// layout to try a hopeless place.
fn might_hang(hook: Hook, place: Place, layout: Layout) -> Bool {
  layout.has_room_for(layout.bounds_with(hook.word, place))
    and layout.board.is_clear_apart_from(hook.offset, hook.word, place)
}

pub spec fn are_own(words: [Word]) -> Bool {
  every word in words { not word.id.is_spare }
}

spec fn are_of(hooks: Hooks, words: [Word]) -> Bool {
  every symbol: Symbol {
    if hooks.get(symbol) is some(matching) {
      every hook in matching { words.has(hook.word) }
    }
  }
}

spec fn is_linked(linked: Layout, layout: Layout, words: [Word], spares: [Word]) -> Bool {
  linked.score().words > layout.score().words
    and linked.limits == layout.limits
    and linked.pins == layout.pins
    and (not layout.is_made_of(words, spares) or linked.is_made_of(words, spares))
}
