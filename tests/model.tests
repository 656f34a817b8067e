// The rules, written from the spec's words. They judge a crossword as a reader would, by scanning
// its grid, and share no code with the package.

import crosswise { Crossword, Direction, Entry, Limits, Pin, PinError, Reason, Shape }

pub type Sheet = Map<(Int, Int), u8>
pub data Run { row: Int, column: Int, direction: Direction, symbols: List<u8> }

pub fn spelled(texts: [Str]) -> List<List<u8>> { texts.map(text => copy text.bytes) }

// A limit above 1,000 counts as 1,000.
pub fn counted(given: Limits) -> Limits {
  Limits { rows: min(given.rows, 1000), columns: min(given.columns, 1000) }
}

pub fn check_rules(
  puzzle: Crossword<u8>,
  words: [List<u8>],
  given: Limits,
  pins: [Pin] = [],
  spares: [List<u8>] = [],
) {
  limits = counted(given)
  expect puzzle.rows <= limits.rows and puzzle.columns <= limits.columns

  sheet = sheet_of(puzzle)
  entries = runs_of(puzzle.entries, words, spares)
  expect is_exact(sheet, entries)

  own = puzzle.entries.filter(entry => not entry.is_spare)
  pinned = pinned_runs(pins, words)
  expect pinned.all(run => runs_of(own, words, []).has(run))
  expect hang_together(entries, pinned)

  listed = own.map(entry => Int(entry.word)) + puzzle.left_out.map(left => Int(left.word))
  expect listed.sorted() == List.filled_by(words.size, index => Int(index))

  if pins.is_empty() { expect span(sheet) == (puzzle.rows, puzzle.columns) }
  for left in puzzle.left_out {
    expect not has_place(words[left.word], entries, limits, not pins.is_empty())
    expect left.reason == reason_for(words[left.word], limits)
  }

  check_spares(puzzle, words, spares, limits, pinned)
  check_numbers(puzzle)
  check_score(puzzle, sheet, entries)
}

fn check_spares(
  puzzle: Crossword<u8>,
  words: [List<u8>],
  spares: [List<u8>],
  limits: Limits,
  pinned: [Run],
) {
  entries = runs_of(puzzle.entries, words, spares)
  placed = puzzle.entries.filter(entry => entry.is_spare)
  expect (placed.map(entry => entry.word) + puzzle.unused_spares).sorted()
    == List.filled_by(spares.size, index => Size(index))
  expect puzzle.unused_spares.is_sorted()
  expect placed.is_empty() or placed.size < entries.size
  expect placed.all(entry => is_usable(entry.word, words, spares, limits))
  expect runs_of(placed, words, spares).all(run => is_needed(run, entries, pinned))

  expect not has_link(puzzle, entries, words, spares, limits, not pinned.is_empty())
}

// Whether adding one unused spare to these entries would give a left-out word a place.
fn has_link(
  puzzle: Crossword<u8>,
  entries: List<Run>,
  words: [List<u8>],
  spares: [List<u8>],
  limits: Limits,
  is_pinned: Bool,
) -> Bool {
  if puzzle.left_out.is_empty() { return false }
  for spare in puzzle.unused_spares.filter(spare => is_usable(spare, words, spares, limits)) {
    for added in places(spares[spare], entries, limits, is_pinned) {
      for left in puzzle.left_out {
        if has_place(words[left.word], entries + [added], limits, is_pinned) { return true }
      }
    }
  }

  false
}

// What asking for a shape does to a crossword: it's turned, or else why it isn't.
pub type Outcome = turned | not_opposite | moves_a_pin | past_limits | makes_a_place | makes_a_link

// `plain` is what the same call gives with no shape.
pub fn outcome_for(
  shape: Shape,
  plain: Crossword<u8>,
  words: [List<u8>],
  given: Limits,
  pins: [Pin],
  spares: [List<u8>],
) -> Outcome {
  limits = counted(given)
  is_opposite = (shape is :wide and plain.rows > plain.columns)
    or (shape is :tall and plain.columns > plain.rows)
  if not is_opposite { return :not_opposite }

  entries = runs_of(plain.entries.map(turned), words, spares)
  if not pins.all(pin => plain.entries.map(turned).any(entry => is_at(entry, pin))) {
    return :moves_a_pin
  }

  if not is_within(written(entries), limits, false) { return :past_limits }
  if plain.left_out.any(left => has_place(words[left.word], entries, limits)) {
    return :makes_a_place
  }

  if has_link(plain, entries, words, spares, limits, false) { :makes_a_link } else { :turned }
}

fn is_at(entry: Entry, pin: Pin) -> Bool {
  (Int(entry.word), Int(entry.row), Int(entry.column), entry.direction, entry.is_spare)
    == (pin.word, pin.row, pin.column, pin.direction, false)
}

fn turned(entry: Entry) -> Entry {
  direction = if entry.direction is :across { Direction.down } else { Direction.across }
  Entry { ..entry, row: entry.column, column: entry.row, direction }
}

// `check_rules` judges the numbers, and that the grid shows the entries.
pub fn check_shaped(shaped: Crossword<u8>, plain: Crossword<u8>, outcome: Outcome) {
  expected = if outcome is :turned { plain.entries.map(turned) } else { plain.entries }
  expect Set.of(shaped.entries.map(entry => Entry { ..entry, number: 0 }))
    == Set.of(expected.map(entry => Entry { ..entry, number: 0 }))
  expect shaped.score == plain.score and shaped.crossings == plain.crossings
  expect shaped.left_out == plain.left_out and shaped.unused_spares == plain.unused_spares
}

pub fn is_usable(spare: Size, words: [List<u8>], spares: [List<u8>], limits: Limits) -> Bool {
  reason_for(spares[spare], limits) is :no_crossing
    and not words.has(spares[spare])
    and not spares[..spare].has(spares[spare])
}

// Whether the other entries would break a rule by themselves.
fn is_needed(spare: Run, entries: [Run], pinned: [Run]) -> Bool {
  others = entries.filter(entry => entry != spare)
  not is_exact(written(others), others) or not hang_together(others, pinned)
}

fn reason_for(symbols: [u8], limits: Limits) -> Reason {
  if symbols.size < 2 { return :too_short }
  fits_alone = Direction.all.any(
    direction => is_within(written([Run { row: 0, column: 0, direction, symbols }]), limits, false)
  )
  if fits_alone { :no_crossing } else { :too_long }
}

fn check_numbers(puzzle: Crossword<u8>) {
  var count = 0, in_order = List<Entry>()
  for row in 0..puzzle.rows {
    for column in 0..puzzle.columns {
      starting = puzzle.entries.filter(entry => entry.row == row and entry.column == column)
      number = puzzle.square(row, column)?.number
      if starting.is_empty() {
        expect number is none
        continue
      }

      count += 1
      expect number == count and starting.all(entry => entry.number == count)
      in_order.append(starting.sorted_by(entry => entry.direction.name))
    }
  }

  expect puzzle.entries == in_order
}

fn check_score(puzzle: Crossword<u8>, sheet: Sheet, entries: [Run]) {
  crossings = sheet.count((spot, _) => entries.count(entry => spots(entry).has(spot)) == 2)
  (rows, columns) = span(sheet)
  expect puzzle.crossings == crossings
  expect puzzle.score.words == puzzle.entries.count(entry => not entry.is_spare)
  expect puzzle.score.spares() == puzzle.entries.count(entry => entry.is_spare)
  expect puzzle.score.points == 2 * crossings - rows - columns
}

fn sheet_of(puzzle: Crossword<u8>) -> Sheet {
  grid = puzzle.grid()
  expect grid.size == puzzle.rows and grid.all(line => line.size == puzzle.columns)

  var sheet = Sheet()
  for row, line in grid {
    for column, square in line {
      if square is some(symbol) { sheet[(row, column)] = symbol }
    }
  }

  sheet
}

fn runs_of(entries: [Entry], words: [List<u8>], spares: [List<u8>]) -> List<Run> {
  entries.map(entry => Run {
    row: entry.row,
    column: entry.column,
    direction: entry.direction,
    symbols: if entry.is_spare { spares[entry.word] } else { words[entry.word] },
  })
}

pub fn pinned_runs(pins: [Pin], words: [List<u8>]) -> List<Run> {
  pins.map(pin => Run {
    row: pin.row,
    column: pin.column,
    direction: pin.direction,
    symbols: words[pin.word],
  })
}

// Whether the word that the error names is pinned, and really has that problem.
pub fn is_to_blame(error: PinError, pins: [Pin], words: [List<u8>], limits: Limits) -> Bool {
  named = pins.filter(pin => pin.word == error.word)
  if named.is_empty() { return false }
  if words.get(error.word) is none { return error.problem is :no_such_word }

  known = pins.filter(pin => words.get(pin.word) is not none)
  others = pinned_runs(known.filter(pin => pin.word != error.word), words)
  all = pinned_runs(known, words)
  pinned_runs(named, words).any(run => match error.problem {
    :no_such_word => false
    :pinned_twice => named.size > 1
    :too_short => run.symbols.size < 2
    :outside_limits => not is_within(written([run]), counted(limits), true)
    :overlap => others.any(other => other.direction == run.direction and meet(run, other))
    :mismatch => others.any(other => written([run, other]) != written([other, run]))
    :stray_run => readable_runs(written(all))
      .any(read => meet(run, read) and all.all(pin => spots(pin) != spots(read)))
  })
}

fn meet(one: Run, other: Run) -> Bool { spots(one).any(spot => spots(other).has(spot)) }

pub fn is_within(sheet: Sheet, limits: Limits, is_pinned: Bool) -> Bool {
  if is_pinned {
    return sheet.all((spot, _) => 0 <= spot.0 < limits.rows and 0 <= spot.1 < limits.columns)
  }

  (rows, columns) = span(sheet)
  rows <= limits.rows and columns <= limits.columns
}

// Whether the entries are just what can be read on the sheet, each once.
pub fn is_exact(sheet: Sheet, entries: [Run]) -> Bool {
  runs = readable_runs(sheet)
  sheet == written(entries) and runs.size == entries.size and runs.all(run => entries.has(run))
}

fn readable_runs(sheet: Sheet) -> List<Run> {
  var runs = List<Run>()
  for (row, column), _ in sheet {
    for direction in Direction.all {
      if sheet.has(step(row, column, direction, -1)) { continue }
      var symbols = List<u8>()
      while sheet.get(step(row, column, direction, symbols.size)) is some(symbol) {
        symbols.push(symbol)
      }

      if symbols.size >= 2 { runs.push(Run { row, column, direction, symbols }) }
    }
  }

  runs
}

fn hang_together(entries: [Run], pinned: [Run]) -> Bool {
  is_joined(entries, if pinned.is_empty() { entries.first_items(1) } else { pinned })
}

// Whether every entry can be reached from the roots, by way of shared squares.
fn is_joined(entries: [Run], roots: [Run]) -> Bool {
  var reached = copy roots
  for _ in entries {
    sheet = written(reached)
    reached = entries.filter(entry => spots(entry).any(spot => sheet.has(spot)))
  }

  reached.size == entries.size
}

fn has_place(symbols: [u8], entries: List<Run>, limits: Limits, is_pinned: Bool = false) -> Bool {
  not places(symbols, entries, limits, is_pinned).is_empty()
}

// Tries the word at every position near the entries.
fn places(symbols: [u8], entries: List<Run>, limits: Limits, is_pinned: Bool) -> List<Run> {
  var found = List<Run>()
  sheet = written(entries)
  first_row = sheet.map((spot, _) => spot.0).min() else 0
  first_column = sheet.map((spot, _) => spot.1).min() else 0
  last_row = sheet.map((spot, _) => spot.0).max() else 0
  last_column = sheet.map((spot, _) => spot.1).max() else 0
  for row in first_row - symbols.size..=last_row {
    for column in first_column - symbols.size..=last_column {
      for direction in Direction.all {
        added = Run { row, column, direction, symbols }
        if not entries.is_empty() and not spots(added).any(spot => sheet.has(spot)) { continue }
        grown = entries + [added]
        if is_within(written(grown), limits, is_pinned) and is_exact(written(grown), grown) {
          found.push(added)
        }
      }
    }
  }

  found
}

pub fn written(runs: [Run]) -> Sheet {
  var sheet = Sheet()
  for run in runs {
    for at, spot in spots(run) { sheet[spot] = run.symbols[at] }
  }

  sheet
}

fn spots(run: Run) -> List<(Int, Int)> {
  List.filled_by(run.symbols.size, at => step(run.row, run.column, run.direction, at))
}

fn step(row: Int, column: Int, direction: Direction, steps: Int) -> (Int, Int) {
  if direction is :across { (row, column + steps) } else { (row + steps, column) }
}

fn span(sheet: Sheet) -> (Int, Int) {
  (extent(sheet.map((spot, _) => spot.0)), extent(sheet.map((spot, _) => spot.1)))
}

fn extent(positions: [Int]) -> Int {
  if positions.min() is some(low) and positions.max() is some(high) { high - low + 1 } else { 0 }
}

test "the model notices a stray run, a repeat, an island and a missed place" {
  cat = Run { row: 0, column: 0, direction: :across, symbols: copy "CAT".bytes }
  expect is_exact(written([cat]), [cat])
  expect not is_exact(written([cat]), [cat, cat])
  expect not is_exact(written([cat, Run { ..cat, row: 1 }]), [cat, Run { ..cat, row: 1 }])
  expect not is_joined([cat, Run { ..cat, row: 2 }], [cat])
  expect has_place("BAD", [cat], Limits {}) and not has_place("BAD", [cat], Limits { rows: 2 })
}

test "the model tells a spare that's needed from one that isn't" {
  cat = Run { row: 0, column: 0, direction: :across, symbols: copy "CAT".bytes }
  toad = Run { row: 0, column: 2, direction: :down, symbols: copy "TOAD".bytes }
  dog = Run { row: 3, column: 2, direction: :across, symbols: copy "DOG".bytes }
  owl = Run { row: 1, column: 2, direction: :across, symbols: copy "OWL".bytes }
  expect is_needed(toad, [cat, toad, dog], []) and is_needed(toad, [cat, toad, dog], [cat])
  expect not is_needed(toad, [cat, toad], []) and not is_needed(toad, [cat, toad, dog], [cat, dog])
  expect is_needed(toad, [cat, toad, owl], [cat, owl])
}
