// Lists the squares at which a new word could cross a layout, and can measure the room at each.

part of growth

// A filled square, with the direction in which a word would cross it. `before` and `after` are the
// most symbols that the word has room for on each side.
data Anchor { place: Place, before: Room = sight, after: Room = sight }

// The anchors of a layout's first `entry_count` entries, in their order. Measured anchors rule out
// most of a word's places at a glance, but take longer to make.
type Anchors {
  is_measured: Bool,
  entry_count: Size = 0,
  by_symbol: Map<Symbol, List<Anchor>> = Map(),
}

// Most alphabets fit in a table of this size, which then needn't grow.
const usual_symbol_count = 26

// How many squares to look along. Few anchors in a crowded layout have more room than this.
const sight = 10

// A room of `sight` stands for that or any more, so it's what an unmeasured anchor has.
type Room = u8 where it <= sight
type Step = Int where it == -1 or it == 1

fn anchors_of(layout: Layout, is_measured: Bool) -> Anchors {
  claim result.are_up_to_date(layout)

  var anchors = Anchors { is_measured }
  anchors.catch_up(layout)
  anchors
}

// Adds the anchors of the entries that the layout has gained.
fn Anchors.catch_up(edit self, layout: Layout) {
  proved require @trail(layout)
  claim @are_up_to_date(layout) and @trail(layout)

  entries = layout.board.entries
  if @entry_count == 0 { @by_symbol.reserve(usual_symbol_count) }
  for at in @entry_count..entries.size {
    invariant @lie_on(layout) and @include(old self)

    // The entries that have been added cover the places that the old anchors missed.
    invariant every done in old @entry_count..at { @admit_crossers(entries[done], layout) }

    spec before = self
    @add(entries[at], layout)
    proof admitted_places_stay(before, self)
  }

  proof anchors_catch_up(old self, self, layout)
  spec added = self
  @entry_count = entries.size
  proof admitted_places_stay(added, self)
}

// Adds the anchors of one of the layout's entries. Older ones needn't be measured again, since any
// place that an entry opens up crosses it.
fn Anchors.add(edit self, entry: Placed, layout: Layout) {
  proved require layout.board.entries.has(entry)
  claim @admit_crossers(entry, layout)
  claim @include(old self)
  claim if (old self).lie_on(layout) { @lie_on(layout) }

  cells = layout.board.cells
  for offset, symbol in entry.word.symbols {
    invariant @include(old self)
    invariant if (old self).lie_on(layout) { @lie_on(layout) }
    invariant every done in 0..offset { @account_for(entry, done, cells) }

    // A square that's already crossed can't be crossed again.
    if is_flanked(cells, entry.place, offset) { continue }
    var anchor = Anchor { place: entry.place.moved(offset).perpendicular() }
    if @is_measured {
      anchor.before = room(anchor.place, -1, cells)
      anchor.after = room(anchor.place, 1, cells)
    }

    spec before = self
    @by_symbol.get_or_insert(symbol, []).push(anchor)
    prove @include(before) and @has(symbol, anchor)
    prove @account_for(entry, offset, cells)
  }

  prove every word: Word, place: Place {
    if fits(cells, word, place) and Placed { word, place }.crosses(entry) { @admit(word, place) }
  } by {
    crosser_is_admitted(self, entry, cells, word, place)
  }
}

// Counts the squares from this one up to a blank that no word can fill without touching another.
fn room(start: Place, step: Step, cells: Cells) -> Room {
  claim result == sight
    or is_blocked(cells, start, if step == 1 { Int(result) + 1 } else { -Int(result) - 1 })

  for free in 0..sight {
    offset = step * (free + 1)
    if is_flanked(cells, start, offset) and not cells.has(start.cell(offset)) { return Room(free) }
  }

  sight
}

// Whether a word of this size has room, with its symbol at `offset` on the anchor.
fn Anchor.has_room_for(self, size: Size, offset: Size) -> Bool {
  min(offset, sight) <= @before and min(size - 1 - offset, sight) <= @after
}

// Whether the measurements show that the word has no place.
fn Anchors.rule_out(self, word: Word, layout: Layout) -> Bool {
  proved require @are_up_to_date(layout)
  claim result
    == (@is_measured and not layout.board.entries.is_empty() and not layout.has_place_for(word))

  // A first word needs no anchor.
  if not @is_measured or layout.board.entries.is_empty() { return false }
  for offset, symbol in word.symbols {
    invariant every done in 0..offset { @all_refuse(word, done, layout) }

    matching = @by_symbol.get(symbol) else continue
    for at, anchor in matching {
      invariant every tried in matching[..at] { tried.refuses(word, offset, layout) }

      prove @has(symbol, anchor)
      if anchor.has_room_for(word.symbols.size, offset)
          and layout.score_with(word, anchor.place.moved(-offset)) is not none {
        return false
      }
    }
  }

  true
}
