// Finds the spares that a layout can do without.

part of layout

// For each entry, the positions of the entries that cross it.
type Crossers = List<List<Size>>

// For each row or column, the positions of the entries that lie along it.
type Lines = Map<Line, List<Size>>
type Line = (Direction, Int)

// Returns the layout with one spare fewer, or none if every spare is needed.
pub fn Layout.less_a_spare(self) -> Layout? {
  claim never panics
  claim terminates
  claim if result is some(rest) { @has_one_spare_more_than(rest) } else { @needs_its_spares() }

  if @spare_count == 0 { return none }
  crossers = crossers_of(@board.entries)
  for at in @pins.size..@board.entries.size {
    if @board.entries[at].word.id.is_spare and @without(at, crossers) is some(rest) { return rest }
  }

  none
}

// Returns the layout without the entry at this position, or none if that would break a rule.
fn Layout.without(self, gone: Size, crossers: Crossers) -> Layout? {
  proved require @pins.size <= gone < @board.entries.size and @board.entries[gone].word.id.is_spare
  proved require are_crossers(crossers, @board.entries)
  claim if result is some(rest) { @has_one_spare_more_than(rest) } else { @needs(gone) }

  entries = @board.entries
  first = if gone == 0 { 1 } else { 0 }
  order = reached_from(first, min(max(@pins.size, first + 1), entries.size), gone, crossers)
  if order.size < entries.size - 1 {
    proof short_walk_is_cut(self, gone, order)
    prove @is_cut_by(gone, order)
    return none
  }

  // The others are judged together, as pins are. Laying them one by one could refuse a sound grid,
  // since two words may touch only while a third runs through both.
  frame = @frame()
  rest = order.map(at => Placed { ..entries[at], place: entries[at].place.within(frame) })
  proof pigeonhole_in_range(order + [gone], at => at, 0, entries.size)
  prove are_the_others(rest, self, gone, order)
  proof if not @leaves_a_run(gone) { others_can_start(rest, self, gone, order) }
  laid = Layout.new(@limits, rest) catch _ { return none }
  prove every i in 0..@pins.size { order[i] == i and rest[i] == @pins[i] }
  prove every j in max(@pins.size, 1)..rest.size {
    any i in 0..j { rest[j].crosses(rest[i]) }
  } by {
    prove every i in 0..j {
      if entries[order[i]].crosses(entries[order[j]]) { rest[j].crosses(rest[i]) }
    }
  }

  proof one_spare_fewer(rest, self, gone, order)
  Layout { ..laid, pins: copy @pins }
}

// Returns the positions from `start` up to `end`, and then all that can be reached from them
// without passing through `gone`, each after one that crosses it.
fn reached_from(start: Size, end: Size, gone: Size, crossers: Crossers) -> List<Size> {
  proved require start <= end <= crossers.size and not start <= gone < end
  proved require every at in 0..crossers.size {
    every next in crossers[at] { next < crossers.size }
  }

  claim terminates
  claim is_walk(result, start, end, gone, crossers)
  claim every at in result { is_followed(result, at, gone, crossers) }

  var order: List<Size> = List.filled_by(end - start, at => start + at)
  var is_reached = List.filled_by(crossers.size, at => start <= at < end)
  var done: Size = 0
  prove every at in start..end { order[at - start] == at }
  while done < order.size {
    // Each position so far is new, and crosses an earlier one.
    invariant is_walk(order, start, end, gone, crossers)
    invariant is_reached.size == crossers.size
      and every at in 0..crossers.size { is_reached[at] == order.has(at) }
    invariant done <= order.size
      and every i in 0..done { is_followed(order, order[i], gone, crossers) }
    decreases crossers.size - done

    proof pigeonhole_in_range(order, at => at, 0, crossers.size)
    from = order[done]
    for tried, next in crossers[from] {
      invariant every other in crossers[from][..tried] { other == gone or order.has(other) }
      invariant is_walk(order, start, end, gone, crossers)
        and done < order.size
        and order[done] == from
      invariant is_reached.size == crossers.size
        and every at in 0..crossers.size { is_reached[at] == order.has(at) }

      if next != gone and not is_reached[next] {
        is_reached[next] = true
        order.push(next)
      }
    }

    done += 1
  }

  order
}

fn crossers_of(entries: [Placed]) -> Crossers {
  claim are_crossers(result, entries)

  lines = lines_of(entries)
  var crossers = Crossers()
  crossers.reserve(entries.size)
  for entry in entries { crossers.push(positions_crossing(entry, entries, lines)) }

  crossers
}

fn lines_of(entries: [Placed]) -> Lines {
  claim are_lines(result, entries)

  var lines = Lines()
  lines.reserve(entries.size)
  for at, entry in entries {
    invariant are_lines(lines, entries[..at])

    lines.get_or_insert(line_of(entry.place.cell(0), entry.place.direction), []).push(at)
  }

  lines
}

fn positions_crossing(entry: Placed, entries: [Placed], lines: Lines) -> List<Size> {
  proved require are_lines(lines, entries)
  claim every at: Size {
    result.has(at) == (at < entries.size and entry.crosses(entries[at]))
  }

  var positions = List<Size>()
  for offset in 0..entry.word.symbols.size {
    invariant every at: Size {
      positions.has(at)
        == (at < entries.size
          and entry.crosses(entries[at])
          and entry.place.offset_of(entries[at].place.cell(0)) < offset)
    }

    line = line_of(entry.place.cell(offset), entry.place.direction.turned())
    in_line = lines.get(line) else continue
    spec before = positions
    for tried, at in in_line {
      invariant every other: Size {
        positions.has(other)
          == (before.has(other)
            or (in_line[..tried].has(other)
              and other < entries.size
              and entry.crosses(entries[other])))
      }

      if cross(entry, entries[at]) { positions.push(at) }
    }
  }

  positions.sort()
  positions
}

// Returns the row or the column that runs through the cell in this direction.
fn line_of(cell: Cell, direction: Direction) -> Line {
  (direction, if direction is :across { cell.row } else { cell.column })
}

fn cross(one: Placed, other: Placed) -> Bool {
  claim result == one.crosses(other)

  (a, b) = (one.place.bounds(one.word.symbols.size), other.place.bounds(other.word.symbols.size))
  one.place.direction != other.place.direction
    and max(a.top, b.top) < min(a.bottom, b.bottom)
    and max(a.left, b.left) < min(a.right, b.right)
}

pub spec fn Layout.has_one_spare_more_than(self, rest: Layout) -> Bool {
  rest.spare_count == @spare_count - 1
    and rest.board.entries.size == @board.entries.size - 1
    and rest.limits == @limits
    and rest.pins == @pins
    and every entry in rest.board.entries {
      any original in @board.entries { original.word == entry.word }
    }
}

// Whether every spare that isn't pinned is needed.
pub spec fn Layout.needs_its_spares(self) -> Bool {
  every at in @pins.size..@board.entries.size {
    if @board.entries[at].word.id.is_spare { @needs(at) }
  }
}

pub spec fn Layout.needs(self, gone: Size) -> Bool {
  @leaves_a_run(gone) or any held: List<Size> { @is_cut_by(gone, held) }
}

pub spec fn Layout.leaves_a_run(self, gone: Size) -> Bool {
  gone < @board.entries.size and any cell: Cell, next: Cell {
    cell.is_just_before(next, @board.entries[gone].place.direction)
      and @is_shared(cell, gone)
      and @is_shared(next, gone)
  }
}

pub spec fn Layout.is_shared(self, cell: Cell, gone: Size) -> Bool {
  entries = @board.entries
  gone < entries.size
    and entries[gone].covers(cell)
    and any at in 0..entries.size { at != gone and entries[at].covers(cell) }
}

// This is `Crossword.is_cut_by`, for the entries at these positions.
pub spec fn Layout.is_cut_by(self, gone: Size, held: [Size]) -> Bool {
  entries = @board.entries
  held.size > 0
    and (every at in held { at != gone and at < entries.size })
    and (any at in 0..entries.size { at != gone and not held.has(at) })
    and (every at in 0..@pins.size { held.has(at) })
    and every at in held {
      every other in 0..entries.size {
        if other != gone and entries[at].crosses(entries[other]) { held.has(other) }
      }
    }
}
