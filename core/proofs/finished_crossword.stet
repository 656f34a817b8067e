// Says what `finish` promises of a crossword, and shows it from the lemmas beside this file.

part of crossword

// Whether the search has finished with this layout.
spec fn is_grown<S: Key + Owned + Copy>(layout: Layout, coded: WordLists, lists: Lists<S>) -> Bool {
  encodes(coded, lists.words, lists.spares)
    and layout.is_made_of(coded.words, coded.spares)
    and layout.is_full(coded.words)
    and layout.needs_its_spares()
}

// Whether the crossword has entries for just the words and spares that the layout has.
pub spec fn has_the_words_of<S: Owned + Copy>(puzzle: Crossword<S>, layout: Layout) -> Bool {
  (every word: Size {
    puzzle.times_placed(word, false) == layout.times_placed(own_id(word))
  })
    and every spare: Size {
      puzzle.times_placed(spare, true) == layout.times_placed(spare_id(spare))
    }
}

// Whether it has the layout's score, size and pins, and says what became of each word and spare.
spec fn sums_up<S: Owned + Copy>(puzzle: Crossword<S>, layout: Layout, lists: Lists<S>) -> Bool {
  puzzle.score == layout.score()
    and puzzle.rows == layout.frame().rows()
    and puzzle.columns == layout.frame().columns()
    and puzzle.rows <= layout.limits.rows
    and puzzle.columns <= layout.limits.columns
    and (every pin in layout.pins {
      any entry in puzzle.entries { entry.shows(pin, 0, 0) }
    })
    and (every word in 0..lists.words.size { puzzle.times_listed(word) == 1 })
    and puzzle.lists_each_spare_once(lists.spares.size)
    and (every word: Size {
      if word < lists.words.size {
        layout.has(own_id(word)) or any left in puzzle.left_out { left.word == word }
      }
    })
    and every left in puzzle.left_out {
      left.word < lists.words.size
        and left.reason.is_right_for(lists.words[left.word].size, layout.limits)
    }
}

// These are the rules that are read off the grid.
spec fn keeps_the_rules<S: Key + Owned + Copy>(
  puzzle: Crossword<S>,
  layout: Layout,
  lists: Lists<S>,
) -> Bool {
  is_pinned = not layout.pins.is_empty()
  puzzle.spells_its_entries(lists)
    and puzzle.has_one_entry_per_run()
    and puzzle.is_inside_its_grid(lists)
    and puzzle.is_trimmed(is_pinned)
    and puzzle.earns_its_score()
    and puzzle.counts_its_crossings(lists)
    and (every left in puzzle.left_out {
      not puzzle.has_place_for(left.word, lists, layout.limits, is_pinned)
    })
    and every pins: List<Pin> {
      if are_resolved(pins, layout.pins) {
        puzzle.grows_from(pins, lists) and puzzle.needs_its_spares(pins, lists)
      }
    }
}

proof fn each_word_is_listed_once<S: Owned + Copy>(
  puzzle: Crossword<S>,
  layout: Layout,
  word_count: Size,
  spare_count: Size,
) {
  require every id: WordId {
    puzzle.entries.count(entry => entry.id() == id) == layout.times_placed(id)
  }

  require every word in 0..word_count {
    puzzle.left_out.count(left => left.word == word) == if layout.has(own_id(word)) { 0 } else { 1 }
  }

  require every spare in 0..spare_count {
    puzzle.unused_spares.count(unused => unused == spare)
      == if layout.has(spare_id(spare)) { 0 } else { 1 }
  }

  claim has_the_words_of(puzzle, layout)
  claim every word in 0..word_count { puzzle.times_listed(word) == 1 } by {
    prove puzzle.entries.count(entry => not entry.is_spare and entry.word == word)
      == puzzle.entries.count(entry => entry.id() == own_id(word))
  }

  claim every spare in 0..spare_count { puzzle.times_spare_listed(spare) == 1 } by {
    prove puzzle.entries.count(entry => entry.is_spare and entry.word == spare)
      == puzzle.entries.count(entry => entry.id() == spare_id(spare))
  }
}

proof fn rules_carry_over<S: Key + Owned + Copy>(view: View<S>) {
  require view.is_faithful(), view.layout.is_full(view.coded.words), view.layout.needs_its_spares()
  require every left in view.puzzle.left_out {
    left.word < view.lists.words.size and not view.layout.has(own_id(left.word))
  }

  claim keeps_the_rules(view.puzzle, view.layout, view.lists)

  (puzzle, layout, lists) = (view.puzzle, view.layout, view.lists)
  entries_are_runs(view)
  runs_are_entries(view)
  entries_are_inside(view)
  same_crossings(view)
  same_span(view)
  prove every pins: List<Pin> {
    if are_resolved(pins, layout.pins) {
      puzzle.grows_from(pins, lists) and puzzle.needs_its_spares(pins, lists)
    }
  } by {
    entries_cross(view, pins)
    spares_are_needed(view, pins)
  }

  prove every left in puzzle.left_out {
    not puzzle.has_place_for(left.word, lists, layout.limits, not layout.pins.is_empty())
  } by {
    no_place_is_gained(view, left.word)
  }
}
