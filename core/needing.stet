// Finds the spares that a layout can do without.

part of layout

// For each entry, the positions of the entries that cross it.
type Crossers = List<List<Size>>

// Returns the layout with one spare fewer, or none if every spare is needed.
pub fn Layout.less_a_spare(self) -> Layout? {
  if @spare_count == 0 { return none }
  crossers = crossers_of(@board.entries)
  for at in @pins.size..@board.entries.size {
    if @board.entries[at].word.is_spare and @without(at, crossers) is some(rest) { return rest }
  }

  none
}

// Returns the layout without the entry at this position, or none if that would break a rule.
fn Layout.without(self, gone: Size, crossers: Crossers) -> Layout? {
  entries = @board.entries
  first = if gone == 0 { 1 } else { 0 }
  order = reached_from(first, min(max(@pins.size, first + 1), entries.size), gone, crossers)
  if order.size < entries.size - 1 { return none }

  // The others are judged together, as pins are. Laying them one by one could refuse a sound grid,
  // since two words may touch only while a third runs through both.
  frame = @frame()
  rest = order.map(at => Placed { ..entries[at], place: entries[at].place.within(frame) })
  laid = Layout.new(@limits, rest) catch _ { return none }
  Layout { ..laid, pins: copy @pins }
}

// Returns the positions from `start` up to `end`, and then all that can be reached from them
// without passing through `gone`, each after one that crosses it.
fn reached_from(start: Size, end: Size, gone: Size, crossers: Crossers) -> List<Size> {
  var order: List<Size> = List.filled_by(end - start, at => start + at)
  var is_reached = List.filled_by(crossers.size, at => start <= at < end)
  var done: Size = 0
  while done < order.size {
    for next in crossers[order[done]] {
      if next != gone and not is_reached[next] {
        is_reached[next] = true
        order.push(next)
      }
    }

    done += 1
  }

  order
}

fn crossers_of(entries: [Placed]) -> Crossers {
  entries.map(entry => {
    var crossers = List<Size>()
    for at, other in entries {
      if cross(entry, other) { crossers.push(at) }
    }

    crossers
  })
}

fn cross(one: Placed, other: Placed) -> Bool {
  claim result == one.crosses(other)

  (a, b) = (one.place.bounds(one.word.symbols.size), other.place.bounds(other.word.symbols.size))
  one.place.direction != other.place.direction
    and max(a.top, b.top) < min(a.bottom, b.bottom)
    and max(a.left, b.left) < min(a.right, b.right)
}
