// Shows that a spare which the layout needs is needed in the finished crossword too.

part of crossword

proof fn spares_are_needed<S: Key + Owned + Copy>(view: View<S>, pins: [Pin]) {
  require view.is_faithful(), view.layout.needs_its_spares(), are_resolved(pins, view.layout.pins)
  claim view.puzzle.needs_its_spares(pins, view.lists)

  placed = view.layout.board.entries
  prove every spare in view.puzzle.entries {
    if spare.is_spare { view.puzzle.needs(spare, pins, view.lists) }
  } by {
    if placed.find_where(original => view.shows(spare, original)) is some(gone) {
      if view.layout.leaves_a_run(gone) { same_run_is_left(view, spare, gone) }
      prove every held: List<Size> {
        if view.layout.is_cut_by(gone, held) { view.puzzle.needs(spare, pins, view.lists) }
      } by {
        same_cut(view, pins, spare, gone, held)
      }
    }
  }
}

// Each of the layout's entries is shown by just one of the crossword's, and no other by the same.
proof fn entries_pair_off<S: Key + Owned + Copy>(view: View<S>, entry: Entry, i: Size, j: Size) {
  require view.is_faithful(), view.puzzle.entries.has(entry)
  require i < view.layout.board.entries.size, j < view.layout.board.entries.size
  require view.shows(entry, view.layout.board.entries[i])
  claim (view.entry_for(view.layout.board.entries[j]) == entry) == (i == j)

  placed = view.layout.board.entries
  prove view.puzzle.entries.has(view.entry_for(placed[j]))
    and view.shows(view.entry_for(placed[j]), placed[j])
}

proof fn same_cover<S: Key + Owned + Copy>(
  view: View<S>,
  entry: Entry,
  placed: Placed,
  cell: Cell,
  original: Cell,
) {
  require view.is_faithful(), view.puzzle.entries.has(entry), view.layout.board.entries.has(placed)
  require view.shows(entry, placed), view.lines_up(cell, original)
  claim entry.covers(cell, view.lists) == placed.covers(original)
}

proof fn same_run_is_left<S: Key + Owned + Copy>(view: View<S>, spare: Entry, gone: Size) {
  require view.is_faithful(), view.layout.leaves_a_run(gone), view.puzzle.entries.has(spare)
  require view.shows(spare, view.layout.board.entries[gone])
  claim view.puzzle.leaves_a_run(spare, view.lists)

  place = view.layout.board.entries[gone].place
  prove every cell: Cell, next: Cell {
    if cell.is_just_before(next, place.direction)
        and view.layout.is_shared(cell, gone)
        and view.layout.is_shared(next, gone) {
      view.puzzle.leaves_a_run(spare, view.lists)
    }
  } by {
    (first, second) =
      (spare.place().cell(place.offset_of(cell)), spare.place().cell(place.offset_of(next)))
    same_share(view, spare, gone, first, cell)
    same_share(view, spare, gone, second, next)
    prove first.is_just_before(second, spare.direction)
  }
}

proof fn same_share<S: Key + Owned + Copy>(
  view: View<S>,
  spare: Entry,
  gone: Size,
  cell: Cell,
  original: Cell,
) {
  require view.is_faithful(), view.layout.is_shared(original, gone), view.lines_up(cell, original)
  require view.puzzle.entries.has(spare), view.shows(spare, view.layout.board.entries[gone])
  claim view.puzzle.is_shared(cell, spare, view.lists)

  placed = view.layout.board.entries
  same_cover(view, spare, placed[gone], cell, original)
  prove every at in 0..placed.size {
    if at != gone and placed[at].covers(original) { view.puzzle.is_shared(cell, spare, view.lists) }
  } by {
    same_cover(view, view.entry_for(placed[at]), placed[at], cell, original)
  }
}

proof fn same_cut<S: Key + Owned + Copy>(
  view: View<S>,
  pins: [Pin],
  spare: Entry,
  gone: Size,
  held: List<Size>,
) {
  require view.is_faithful(),
    view.layout.is_cut_by(gone, held),
    gone < view.layout.board.entries.size
  require view.puzzle.entries.has(spare), view.shows(spare, view.layout.board.entries[gone])
  require are_resolved(pins, view.layout.pins), held.size <= Size.max_items()
  claim view.puzzle.needs(spare, pins, view.lists)

  (entries, placed) = (view.puzzle.entries, view.layout.board.entries)
  shown = held.map(at => view.entry_for(placed[at]))
  prove every i, at in held {
    entries.has(shown[i]) and view.shows(shown[i], placed[at]) and shown[i] != spare
  } by {
    entries_pair_off(view, spare, gone, at)
  }

  prove every at in 0..placed.size {
    if at != gone and not held.has(at) {
      any entry in entries { entry != spare and not shown.has(entry) }
    }
  } by {
    entry = view.entry_for(placed[at])
    prove every i in 0..held.size { shown[i] != entry }
  }

  prove every at, pin in pins {
    any entry in shown { entry.is_at(pin) }
  } by {
    prove placed[at] == view.layout.pins[at] and held.has(at)
    if held.find(at) is some(i) { prove shown[i].is_at(pin) }
  }

  prove every i in 0..held.size {
    every other in entries {
      if other != spare and shown[i].crosses(other, view.lists) { shown.has(other) }
    }
  } by {
    if placed.find_where(original => view.shows(other, original)) is some(at) {
      entries_pair_off(view, other, at, at)
      same_cross(view, shown[i], other, placed[held[i]], placed[at])
      prove held.has(at)
      if held.find(at) is some(j) { prove shown[j] == other }
    }
  }

  // So the entries that show the held ones are cut off in the same way.
  prove view.puzzle.is_cut_by(spare, shown, pins, view.lists)
}

proof fn same_cross<S: Key + Owned + Copy>(
  view: View<S>,
  one: Entry,
  other: Entry,
  a: Placed,
  b: Placed,
) {
  require view.is_faithful(),
    view.shows(one, a),
    view.shows(other, b),
    one.crosses(other, view.lists)
  require view.puzzle.entries.has(one), view.puzzle.entries.has(other)
  require view.layout.board.entries.has(a), view.layout.board.entries.has(b)
  claim a.crosses(b)
}
