// Shows that a spare only stays if it's needed, and that taking one out changes nothing else.

part of layout

spec fn are_crossers(crossers: Crossers, entries: [Placed]) -> Bool {
  crossers.size == entries.size and every i in 0..entries.size {
    every at: Size {
      crossers[i].has(at) == (at < entries.size and entries[i].crosses(entries[at]))
    }
  }
}

spec fn are_lines(lines: Lines, entries: [Placed]) -> Bool {
  every line: Line, at: Size {
    is_in_line(lines, line, at)
      == (at < entries.size
        and line == line_of(entries[at].place.cell(0), entries[at].place.direction))
  }
}

spec fn is_in_line(lines: Lines, line: Line, at: Size) -> Bool {
  lines.get(line) is some(positions) and positions.has(at)
}

spec fn is_walk(order: [Size], start: Size, end: Size, gone: Size, crossers: Crossers) -> Bool {
  order.all_distinct(at => at)
    and (every at in order { at < crossers.size and at != gone })
    and end - start <= order.size
    and (every i in 0..end - start { order[i] == start + i })
    and every j in end - start..order.size {
      any i in 0..j { crossers[order[i]].has(order[j]) }
    }
}

// Neither the spares nor the other words can be more than they were, and just one entry has gone.
proof fn one_spare_fewer(rest: [Placed], layout: Layout, gone: Size, order: [Size]) {
  require are_the_others(rest, layout, gone, order), rest.all_distinct(entry => entry.word.id)
  require gone < layout.board.entries.size, layout.board.entries[gone].word.id.is_spare
  require rest.size >= layout.board.entries.size - 1
  claim rest.size == layout.board.entries.size - 1
  claim rest.count(entry => entry.word.id.is_spare) == layout.spare_count - 1

  others = layout.board.entries.without(gone)

  // An importer's release has needed these steps, though this project's proofs pass without them.
  prove every i in 0..rest.size {
    any other in others { other.word == rest[i].word }
  } by {
    at = if order[i] < gone { order[i] } else { order[i] - 1 }
    prove others[at].word == rest[i].word
  }

  counts_no_more(rest, others, true)
  counts_no_more(rest, others, false)
  counts_add_up(rest)
  counts_add_up(others)
  prove others.count(entry => entry.word.id.is_spare) == layout.spare_count - 1
}

proof fn counts_add_up(entries: [Placed]) {
  claim count_of_kind(entries, true) + count_of_kind(entries, false) == entries.size
  claim count_of_kind(entries, true) == entries.count(entry => entry.word.id.is_spare)
}

spec fn count_of_kind(entries: [Placed], is_spare: Bool) -> Int {
  entries.count(entry => entry.word.id.is_spare == is_spare)
}

proof fn counts_no_more(some_of: [Placed], all_of: [Placed], is_spare: Bool) {
  require some_of.all_distinct(entry => entry.word.id)
  require every entry in some_of {
    any other in all_of { other.word == entry.word }
  }

  claim count_of_kind(some_of, is_spare) <= count_of_kind(all_of, is_spare)

  pigeonhole(
    some_of.filter(entry => entry.word.id.is_spare == is_spare),
    entry => entry.word.id,
    all_of.filter(entry => entry.word.id.is_spare == is_spare).map(entry => entry.word.id),
  )
}

// Whether `order` has all that crosses the entry at this position, apart from `gone`.
spec fn is_followed(order: [Size], from: Size, gone: Size, crossers: Crossers) -> Bool {
  from < crossers.size and every next in crossers[from] { next == gone or order.has(next) }
}

// A walk that misses some of the other entries shows that they hang on `gone`.
proof fn short_walk_is_cut(layout: Layout, gone: Size, order: [Size]) {
  require gone < layout.board.entries.size, order.size < layout.board.entries.size - 1
  claim any at in 0..layout.board.entries.size { at != gone and not order.has(at) }

  size = layout.board.entries.size
  if every at in 0..size { at == gone or order.has(at) } {
    pigeonhole(range_list(0, size), at => at, (order + [gone]).map(at => Int(at)))
  }
}

// Whether `rest` is all the entries but `gone`, in this order, counted from the frame's corner.
spec fn are_the_others(rest: [Placed], layout: Layout, gone: Size, order: [Size]) -> Bool {
  (entries, frame) = (layout.board.entries, layout.frame())
  rest.size == order.size
    and order.all_distinct(at => at)
    and (every at in 0..entries.size { at == gone or order.has(at) })
    and every i, at in order {
      at < entries.size
        and at != gone
        and rest[i].word == entries[at].word
        and rest[i].place.direction == entries[at].place.direction
        and rest[i].place.row == entries[at].place.row - frame.top
        and rest[i].place.column == entries[at].place.column - frame.left
    }
}

// The other entries keep a board's rules by themselves, unless `gone` leaves a run behind.
proof fn others_can_start(rest: [Placed], layout: Layout, gone: Size, order: [Size]) {
  require are_the_others(rest, layout, gone, order), gone < layout.board.entries.size
  require not layout.leaves_a_run(gone)
  claim can_start(layout.limits, rest)

  entries = layout.board.entries
  prove every i in 0..rest.size {
    layout.limits.enclose(rest[i].place.bounds(rest[i].word.symbols.size))
      and rest[i].word.symbols.size >= 2
  } by {
    prove layout.frame().contains(entries[order[i]].place.cell(0))
      and layout.frame().contains(entries[order[i]].last_cell())
  }

  words_are_distinct(layout)
  prove rest.all_distinct(entry => entry.word.id)
  prove every i in 0..rest.size {
    every j in 0..rest.size { get_along(rest[i], rest[j], i == j) }
  } by {
    entries_get_along(layout, order[i], order[j])
    still_get_along(entries[order[i]], entries[order[j]], rest[i], rest[j], i == j)
  }

  prove lie_apart(rest)
  prove every cell: Cell, next: Cell, direction: Direction {
    if is_covered(rest, cell) and is_covered(rest, next) and cell.is_just_before(next, direction) {
      any entry in rest { entry.place.direction == direction and entry.covers(cell) }
    }
  } by {
    neighbors_are_read(rest, layout, gone, order, cell, next, direction)
  }
}

proof fn words_are_distinct(layout: Layout) {
  claim layout.board.entries.all_distinct(entry => entry.word.id)

  entries = layout.board.entries
  prove every j in 0..entries.size {
    every i in 0..j { entries[i].word.id != entries[j].word.id }
  } by {
    id = entries[j].word.id
    prove layout.times_placed(id) <= 1
  }
}

spec fn get_along(a: Placed, b: Placed, is_same: Bool) -> Bool {
  agree(a, b) and leaves_gaps(a, b) and every cell: Cell {
    if a.covers(cell) and b.covers(cell) { is_same or a.place.direction != b.place.direction }
  }
}

proof fn entries_get_along(layout: Layout, i: Size, j: Size) {
  require i < layout.board.entries.size, j < layout.board.entries.size
  claim get_along(layout.board.entries[i], layout.board.entries[j], i == j)

  (a, b) = (layout.board.entries[i], layout.board.entries[j])
  prove is_run(layout.board.cells, a) and is_run(layout.board.cells, b)
  prove i == j or a.place != b.place
}

proof fn still_get_along(a: Placed, b: Placed, moved_a: Placed, moved_b: Placed, is_same: Bool) {
  require get_along(a, b, is_same), moved_a.word == a.word, moved_b.word == b.word
  require moved_a.place.direction == a.place.direction, moved_b.place.direction == b.place.direction
  require moved_a.place.row - a.place.row == moved_b.place.row - b.place.row
  require moved_a.place.column - a.place.column == moved_b.place.column - b.place.column
  claim get_along(moved_a, moved_b, is_same)

  prove every cell: Cell {
    if moved_a.covers(cell) and moved_b.covers(cell) {
      (is_same or a.place.direction != b.place.direction)
        and a.word.symbols[moved_a.place.offset_of(cell)]
          == b.word.symbols[moved_b.place.offset_of(cell)]
    }
  } by {
    original = a.place.cell(moved_a.place.offset_of(cell))
    prove a.covers(original)
      and b.covers(original)
      and b.place.offset_of(original) == moved_b.place.offset_of(cell)
  }
}

proof fn neighbors_are_read(
  rest: [Placed],
  layout: Layout,
  gone: Size,
  order: [Size],
  cell: Cell,
  next: Cell,
  direction: Direction,
) {
  require are_the_others(rest, layout, gone, order), not layout.leaves_a_run(gone)
  require is_covered(rest, cell), is_covered(rest, next), cell.is_just_before(next, direction)
  claim any entry in rest { entry.place.direction == direction and entry.covers(cell) }

  (entries, cells) = (layout.board.entries, layout.board.cells)
  if rest.find_where(entry => entry.covers(cell)) is some(i)
      and rest.find_where(entry => entry.covers(next)) is some(j) {
    (a, b) = (entries[order[i]], entries[order[j]])
    first = a.place.cell(rest[i].place.offset_of(cell))
    second = b.place.cell(rest[j].place.offset_of(next))
    prove a.covers(first) and b.covers(second) and first.is_just_before(second, direction)
    prove is_run(cells, a) and is_run(cells, b)
    prove cells.has(first) and cells.has(second)
    prove any entry in entries { entry.place.direction == direction and entry.covers(first) }
    if entries.find_where(entry => entry.place.direction == direction and entry.covers(first))
        is some(at) {
      prove is_run(cells, entries[at])
      prove entries[at].covers(second)
      prove if at == gone {
        layout.is_shared(first, gone) and layout.is_shared(second, gone)
      }

      prove at != gone
      if order.find(at) is some(k) { prove rest[k].covers(cell) }
    }
  }
}
