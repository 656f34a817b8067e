// Rules out most of a word's places at a glance, by measuring once how much room each anchor has.

part of growth

// An anchor that isn't at a crossing, and the most symbols that a word has room for on each side.
data Opening { anchor: Place, before: Size, after: Size }

// For each symbol, its openings, in the order of their anchors.
type Openings = Map<Symbol, List<Opening>>

// Measuring a layout costs about as much as trying this many words at every anchor.
const words_worth_measuring_for = 30

// How many squares to look along. Few anchors in a crowded layout have more room than this.
const full_sight = 10

// The room of an anchor with nothing in sight, which is enough for any word.
const endless_room = Size.largest()

type Sight = Int where 0 <= it <= full_sight
type Step = Int where it == -1 or it == 1

// With a shorter `sight`, this is quicker, and rules out fewer places.
fn openings_of(layout: Layout, sight: Sight) -> Openings {
  claim lie_on(result, layout)
  claim layout.board.entries.is_empty() or are_up_to_date(result, layout)

  var openings = Openings()
  openings.reserve(usual_symbol_count)
  for at, entry in layout.board.entries {
    invariant every done in layout.board.entries[..at] { admit_crossers(openings, done, layout) }

    spec before = openings
    add_openings(edit openings, entry, layout, sight)
    proof admitted_places_stay(before, openings)
  }

  proof if not layout.board.entries.is_empty() { every_place_crosses(openings, layout) }
  openings
}

// Measures one of the layout's entries. Older openings needn't be measured again, since any place
// that an entry opens up crosses it.
fn add_openings(edit openings: Openings, entry: Placed, layout: Layout, sight: Sight) {
  proved require layout.board.entries.has(entry)
  claim admit_crossers(openings, entry, layout)
  claim keeps_openings(old openings, openings)
  claim if lie_on(old openings, layout) { lie_on(openings, layout) }

  cells = layout.board.cells
  for offset, symbol in entry.word.symbols {
    invariant keeps_openings(old openings, openings)
    invariant if lie_on(old openings, layout) { lie_on(openings, layout) }
    invariant every done in 0..offset { is_measured(openings, entry, done, cells) }

    if is_flanked(cells, entry.place, offset) { continue }
    anchor = entry.place.moved(offset).perpendicular()
    opening = Opening {
      anchor,
      before: room(anchor, -1, cells, sight),
      after: room(anchor, 1, cells, sight),
    }

    spec before = openings
    openings.get_or_insert(symbol, []).push(opening)
    prove keeps_openings(before, openings) and has_opening(openings, symbol, opening)
    prove is_measured(openings, entry, offset, cells)
  }

  prove every word: Word, place: Place {
    if fits(cells, word, place) and Placed { word, place }.crosses(entry) {
      admit(openings, word, place)
    }
  } by {
    crosser_is_admitted(openings, entry, cells, word, place)
  }
}

// Counts the squares from the anchor up to a blank that no word can fill without touching another.
fn room(anchor: Place, step: Step, cells: Cells, sight: Sight) -> Size {
  claim result == endless_room
    or (result < sight
      and is_blocked(cells, anchor, if step == 1 { result + 1 } else { -result - 1 }))

  for free in 0..sight {
    offset = step * (free + 1)
    if is_flanked(cells, anchor, offset) and not cells.has(anchor.cell(offset)) { return free }
  }

  endless_room
}

// Whether a word of this size has room, with its symbol at `offset` on the anchor.
fn Opening.has_room_for(self, size: Size, offset: Size) -> Bool {
  offset <= @before and size - 1 - offset <= @after
}

fn fits_an_opening(layout: Layout, openings: Openings, word: Word) -> Bool {
  proved require are_up_to_date(openings, layout)
  claim result == layout.has_place_for(word)

  for offset, symbol in word.symbols {
    invariant every done in 0..offset {
      every opening: Opening {
        if has_opening(openings, word.symbols[done], opening) {
          refuses(layout, opening, word, done)
        }
      }
    }

    matching = openings.get(symbol) else continue
    for at, opening in matching {
      invariant every tried in matching[..at] { refuses(layout, tried, word, offset) }

      prove has_opening(openings, symbol, opening)
      if opening.has_room_for(word.symbols.size, offset)
          and layout.score_with(word, opening.anchor.moved(-offset)) is not none {
        return true
      }
    }
  }

  false
}
