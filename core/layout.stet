// A board that only grows by crossing itself, stays inside its limits and keeps its score.

part needless_spares, proofs/spare_removal, proofs/transposed_layout

import ./board {
  Board, Placed, Word, WordId, each_crossing_saves_a_cell, agree, fits, is_covered, is_run,
  leaves_gaps, lie_apart, make_a_board, meeting_is_crossing, meets,
}
import ./geometry { Bounds, Cell, Direction, Place, farthest_start }
import ./pin { PinError }

// The most rows or columns of any grid, so that it can always be drawn.
const ceiling = 1000
const no_bounds = Bounds { top: 0, left: 0, bottom: 0, right: 0 }

// A crossing is worth as much as making the grid this many rows or columns smaller.
const points_per_crossing = 2

// No layout earns this many, and it leaves the search room in an Int to add any Size.
const most_points = 1 << 60

// The most rows and columns that a grid may have. One that's left out, or that's above 1,000,
// counts as 1,000.
pub data Limits { rows: Limit = ceiling, columns: Limit = ceiling }
pub type Limit = Int where it >= 0

// How good a layout is. The one with more of the caller's own `words` placed is always the greater,
// then the one with fewer `spares()`, and `points` break a tie: two for each crossing, less one for
// each row and each column that the entries span.
//
// `<` compares the fields in order, so the number of spares is kept with a minus sign.
pub data Score { words: Size, minus_spares: MinusSize = 0, points: Int }
pub Score is Ordered
pub type MinusSize = Int where -Size.largest() <= it <= 0

// Returns how many spares are placed.
pub fn Score.spares(self) -> Size { -@minus_spares }

// With pins, the grid starts at row 0 and column 0. Without, it's wherever the words have grown.
// `bounds` is none until there's a word.
pub type Layout {
  pub readonly board: Board,
  pub readonly limits: Limits,
  pub readonly pins: List<Placed>,
  pub readonly bounds: Bounds?,
  pub readonly crossings: Size,
  pub readonly spare_count: Size,
  placed_ids: Set<WordId>,
}
  // Every symbol is inside the bounds, which are inside the limits, which are under the ceiling.
  claim @limits.are_capped()
  claim every cell: Cell {
    if @board.cells.has(cell) { @bounds is some(bounds) and bounds.contains(cell) }
  }
  claim if @bounds is some(bounds) {
    0 < bounds.rows() <= @limits.rows and 0 < bounds.columns() <= @limits.columns
  }
  claim if not @pins.is_empty() and @bounds is some(bounds) { @limits.enclose(bounds) }
  // It starts near the origin, so no word can grow past the edge of the sheet.
  claim if @bounds is some(bounds) {
    bounds.top <= farthest_start
      and bounds.left <= farthest_start
      and bounds.bottom > 0
      and bounds.right > 0
  }
  claim every entry in @board.entries { entry.place.is_far_from_edge() }
  // The bounds are tight, and the crossings and the spares are those on the board.
  claim if @bounds is some(bounds) {
    reach_each_side(@board.entries, bounds)
  } else {
    @board.entries.is_empty()
  }
  claim @crossings == @board.crossings()
  claim @spare_count == @board.entries.count(entry => entry.word.id.is_spare)
  // The pins could start another layout.
  claim can_start(@limits, @pins)
  // The pins come first, and every word after them, or after the first, crosses an earlier one.
  claim @pins.is_prefix_of(@board.entries)
  claim every j in max(@pins.size, 1)..@board.entries.size {
    any i in 0..j { @board.entries[j].crosses(@board.entries[i]) }
  }
  // No word is placed twice.
  claim every id: WordId {
    @times_placed(id) == if @placed_ids.has(id) { 1 } else { 0 }
  }

pub fn Layout.new(limits: Limits, pins: [Placed] = []) -> Layout fails PinError {
  proved require limits.are_capped()
  claim never panics
  claim succeeds == can_start(limits, pins)
  claim if succeeds {
    result.limits == limits and result.pins == pins and result.board.entries == pins
  }

  var bounds: Bounds? = none, placed_ids = Set<WordId>()
  for at, pin in pins {
    invariant if bounds is some(so_far) { limits.enclose(so_far) }
    invariant if bounds is some(so_far) { reach_each_side(pins[..at], so_far) } else { at == 0 }
    invariant every done in pins[..at] {
      every cell: Cell {
        if done.covers(cell) { bounds is some(so_far) and so_far.contains(cell) }
      }
    }

    invariant every id: WordId {
      pins[..at].count(entry => entry.word.id == id) == if placed_ids.has(id) { 1 } else { 0 }
    }

    invariant pins[..at].all_distinct(done => done.word.id)
    invariant every done in pins[..at] { limits.enclose(done.place.bounds(done.word.symbols.size)) }

    word = pin.word.id.position
    added = pin.place.bounds(pin.word.symbols.size)
    if placed_ids.has(pin.word.id) { fail PinError { word, problem: :pinned_twice } }
    if not limits.enclose(added) { fail PinError { word, problem: :outside_limits } }
    placed_ids.add(pin.word.id)
    bounds = added.union(bounds else added)
  }

  pinned = Board.new(pins)
  proof each_crossing_saves_a_cell(pinned)
  crossings = pins.sum(pin => pin.word.symbols.size) - pinned.cells.size
  spare_count = pins.count(pin => pin.word.id.is_spare)
  Layout { board: pinned, limits, pins, bounds, crossings, spare_count, placed_ids }
}

pub fn Layout.has(self, id: WordId) -> Bool { @placed_ids.has(id) }

// Returns the entries that aren't pinned, in the order that they were added.
pub fn Layout.added(self) -> [Placed] { @board.entries[@pins.size..] }

// Returns the part of the sheet that the finished grid shows.
pub fn Layout.frame(self) -> Bounds {
  claim 0 <= result.rows() <= @limits.rows and 0 <= result.columns() <= @limits.columns
  claim every entry in @board.entries {
    result.contains(entry.place.cell(0)) and result.contains(entry.last_cell())
  }

  bounds = @bounds else no_bounds
  if @pins.is_empty() { bounds } else { Bounds { ..bounds, top: 0, left: 0 } }
}

pub fn Layout.score(self) -> Score {
  score_of(@board.entries.size, @spare_count, @crossings, @bounds else no_bounds)
}

// Returns the score that adding the word there would give, or none if it can't go there.
pub fn Layout.score_with(self, word: Word, place: Place) -> Score? {
  claim (result is not none) == @accepts(word, place)
  claim if result is some(score) {
    score.words + score.spares() == @board.entries.size + 1 and score.points <= most_points
  }

  bounds = @bounds_with(word, place)
  if not @has_room_for(bounds) { return none }
  crossings = try @board.crossings_at(word, place)
  if crossings == 0 and not @board.entries.is_empty() { return none }
  score_of(
    @board.entries.size + 1,
    @spare_count + Int(word.id.is_spare),
    @crossings + crossings,
    bounds,
  )
}

// Adds the entry if its word is new and can go there, and returns whether it did.
pub fn Layout.try_add(edit self, entry: Placed) -> Bool {
  proved require if @board.entries.is_empty() { entry.place.is_near_origin() }
  claim result
    == (not (old self).has(entry.word.id) and (old self).accepts(entry.word, entry.place))
  claim every id: WordId {
    @has(id) == ((old self).has(id) or (result and id == entry.word.id))
  }

  claim every cell: Cell {
    @board.cells.has(cell) == ((old self).board.cells.has(cell) or (result and entry.covers(cell)))
  }

  claim if result {
    @board.entries == old @board.entries + [entry]
      and @spare_count == old @spare_count + Int(entry.word.id.is_spare)
  } else {
    identical(self, old self)
  }

  if @has(entry.word.id) or @score_with(entry.word, entry.place) is none { return false }
  proof if not @board.entries.is_empty() { meeting_is_crossing(@board, entry) }

  cells_if_apart = @board.cells.size + entry.word.symbols.size
  @bounds = @bounds_with(entry.word, entry.place)
  proof each_crossing_saves_a_cell(@board)
  @board.add(entry)
  proof each_crossing_saves_a_cell(@board)
  @placed_ids.add(entry.word.id)
  @crossings += cells_if_apart - @board.cells.size
  @spare_count += Int(entry.word.id.is_spare)
  true
}

// Returns the layout with its rows and columns swapped, or none if that would move a pin or pass
// the limits, which stay as they are.
pub fn Layout.transposed(self) -> Layout? {
  claim (result is not none) == @can_be_transposed()
  claim if result is some(transposed) { transposed.is_transpose_of(self) }

  bounds = @bounds.map(bounds => bounds.transposed())
  if not @pins.is_empty() or not @has_room_for(bounds else no_bounds) { return none }
  transposed = @board.transposed()
  proof if @bounds is some(before) {
    sides_stay_reached(@board.entries, transposed.entries, before)
  }

  proof words_stay_counted(@board.entries, transposed.entries)
  Layout { ..self, board: transposed, bounds }
}

// Returns the limits that a layout keeps to.
pub fn Limits.capped(self) -> Limits {
  Limits { rows: min(@rows, ceiling), columns: min(@columns, ceiling) }
}

// Whether a word of this size could be placed, if it had the grid to itself.
pub fn fits_alone(size: Size, limits: Limits) -> Bool {
  2 <= size <= max(limits.rows, limits.columns) and limits.rows > 0 and limits.columns > 0
}

// A layout that's grown from just the words that fit alone has no place for the others either, and
// is made of the whole lists too.
pub proof fn misfits_change_nothing(
  layout: Layout,
  usable_words: [Word],
  usable_spares: [Word],
  words: [Word],
  spares: [Word],
) {
  require layout.is_made_of(usable_words, usable_spares), layout.is_full(usable_words)
  require every word in usable_words { words.has(word) }
  require every spare in usable_spares { spares.has(spare) }
  require every word in words {
    usable_words.has(word) == fits_alone(word.symbols.size, layout.limits)
  }

  claim layout.is_made_of(words, spares) and layout.is_full(words)
}

// Whether a layout can start from these pins.
pub spec fn can_start(limits: Limits, pins: [Placed]) -> Bool {
  make_a_board(pins)
    and pins.all_distinct(pin => pin.word.id)
    and every pin in pins { limits.enclose(pin.place.bounds(pin.word.symbols.size)) }
}

pub spec fn Layout.accepts(self, word: Word, place: Place) -> Bool {
  @has_room_for(@bounds_with(word, place))
    and fits(@board.cells, word, place)
    and (@board.entries.is_empty() or meets(@board.cells, word, place))
}

// Whether each entry is one of the words, or one of the spares.
pub spec fn Layout.is_made_of(self, words: [Word], spares: [Word]) -> Bool {
  every entry in @board.entries { words.has(entry.word) or spares.has(entry.word) }
}

pub spec fn Layout.can_be_transposed(self) -> Bool {
  @pins.is_empty() and @frame().columns() <= @limits.rows and @frame().rows() <= @limits.columns
}

// Whether this is the other layout, which has no pins, with its rows and columns swapped.
pub spec fn Layout.is_transpose_of(self, other: Layout) -> Bool {
  @board.entries == other.board.entries.map(entry => entry.transposed())
    and @bounds == (if other.bounds is some(bounds) { some(bounds.transposed()) } else { none })
    and @crossings == other.crossings
    and @spare_count == other.spare_count
    and identical(@placed_ids, other.placed_ids)
    and @limits == other.limits
    and @pins.is_empty()
    and other.pins.is_empty()
}

// Whether each of the words is placed, or else has nowhere to go.
pub spec fn Layout.is_full(self, words: [Word]) -> Bool {
  every word in words { @has(word.id) or not @has_place_for(word) }
}

pub spec fn Layout.has_all(self, words: [Word]) -> Bool {
  every word in words { @has(word.id) }
}

pub spec fn Layout.has_place_for(self, word: Word) -> Bool {
  any place: Place { @accepts(word, place) }
}

pub spec fn Layout.times_placed(self, id: WordId) -> Int {
  @board.entries.count(entry => entry.word.id == id)
}

spec fn Limits.are_capped(self) -> Bool { @rows <= ceiling and @columns <= ceiling }

// Whether some entry touches each of the four sides.
spec fn reach_each_side(entries: [Placed], bounds: Bounds) -> Bool {
  (any entry in entries { entry.place.row == bounds.top })
    and (any entry in entries { entry.place.column == bounds.left })
    and (any entry in entries { entry.last_cell().row == bounds.bottom - 1 })
    and (any entry in entries { entry.last_cell().column == bounds.right - 1 })
}

pub fn Layout.bounds_with(self, word: Word, place: Place) -> Bounds {
  added = place.bounds(word.symbols.size)
  added.union(@bounds else added)
}

pub fn Layout.has_room_for(self, bounds: Bounds) -> Bool {
  if not @pins.is_empty() { return @limits.enclose(bounds) }
  bounds.rows() <= @limits.rows and bounds.columns() <= @limits.columns
}

fn Limits.enclose(self, bounds: Bounds) -> Bool {
  bounds.top >= 0 and bounds.left >= 0 and bounds.bottom <= @rows and bounds.right <= @columns
}

fn score_of(entries: Size, spares: Size, crossings: Size, bounds: Bounds) -> Score {
  proved require spares <= entries
  proved require 0 <= bounds.rows() <= ceiling and 0 <= bounds.columns() <= ceiling

  points = points_per_crossing * crossings - bounds.rows() - bounds.columns()
  Score { words: entries - spares, minus_spares: -spares, points }
}
