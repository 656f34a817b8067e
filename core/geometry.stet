// Positions on an endless sheet of squares. Rows count downward, and columns to the right.

pub type Direction = across | down

pub data Cell { row: Int, column: Int }

// No sum of positions can overflow, since each of these bounds leaves room to add a few words of
// any Size before the next. A layout starts within `farthest_start` of the origin, a place that
// crosses it is within `farthest_crosser`, and any entry is within `farthest_entry`. Then come a
// Coordinate, an Edge and an Int. Real layouts stay far inside them all.
pub const farthest_start = Size.largest()
pub const farthest_crosser = 4 * farthest_start
const farthest_entry = 2 * farthest_crosser

pub type Coordinate = Int where -(1 << 60) <= it <= 1 << 60

// Where a word starts, and which way it reads.
pub data Place { row: Coordinate, column: Coordinate, direction: Direction }

// A rectangle of cells, which stops just short of `bottom` and `right`.
pub data Bounds { top: Edge, left: Edge, bottom: Edge, right: Edge }
pub type Edge = Int where -(1 << 61) <= it <= 1 << 61

// Returns the other direction. Callers can use this too, so it has to keep its name.
pub fn Direction.turned(self) -> Direction {
  claim result != self

  if self is :across { :down } else { :across }
}

// Returns the cell that's `offset` steps from the start. At -1, that's the one before the word.
pub fn Place.cell(self, offset: Coordinate) -> Cell {
  claim @is_in_line_with(result) and @offset_of(result) == offset

  match @direction {
    :across => Cell { row: @row, column: @column + offset }
    :down => Cell { row: @row + offset, column: @column }
  }
}

// Returns the two cells that flank a word's symbol.
pub fn Place.flanks(self, offset: Coordinate) -> (Cell, Cell) {
  claim result.0.is_just_before(@cell(offset), @direction.turned())
  claim @cell(offset).is_just_before(result.1, @direction.turned())

  cell = @cell(offset)
  match @direction {
    :across => (Cell { ..cell, row: @row - 1 }, Cell { ..cell, row: @row + 1 })
    :down => (Cell { ..cell, column: @column - 1 }, Cell { ..cell, column: @column + 1 })
  }
}

// Returns the place that starts `offset` steps further on.
pub fn Place.moved(self, offset: Coordinate) -> Place {
  proved require @is_far_from_edge() and offset.abs() <= Size.largest()

  start = @cell(offset)
  Place { row: start.row, column: start.column, direction: @direction }
}

// Returns the place that starts at the same cell, and reads the other way.
pub fn Place.perpendicular(self) -> Place { Place { ..self, direction: @direction.turned() } }

// Each `transposed` swaps rows with columns, which is what README.md calls turning a crossword.
pub fn Cell.transposed(self) -> Cell { Cell { row: @column, column: @row } }

pub fn Place.transposed(self) -> Place {
  Place { row: @column, column: @row, direction: @direction.turned() }
}

pub fn Bounds.transposed(self) -> Bounds {
  Bounds { top: @left, left: @top, bottom: @right, right: @bottom }
}

// Returns the same place, counted from the frame's top left corner.
pub fn Place.within(self, frame: Bounds) -> Place {
  proved require frame.contains(@cell(0)) and frame.has_sizes_for_sides()

  Place { ..self, row: @row - frame.top, column: @column - frame.left }
}

// Returns the rectangle that a word of this size fills.
pub fn Place.bounds(self, size: Size) -> Bounds {
  last = @cell(size - 1)
  Bounds { top: @row, left: @column, bottom: last.row + 1, right: last.column + 1 }
}

pub fn Bounds.rows(self) -> Int { @bottom - @top }

pub fn Bounds.columns(self) -> Int { @right - @left }

// Returns the smallest rectangle that contains both.
pub fn Bounds.union(self, other: Bounds) -> Bounds {
  Bounds {
    top: min(@top, other.top),
    left: min(@left, other.left),
    bottom: max(@bottom, other.bottom),
    right: max(@right, other.right),
  }
}

pub spec fn Bounds.contains(self, cell: Cell) -> Bool {
  @top <= cell.row < @bottom and @left <= cell.column < @right
}

// Whether a position inside it can be given as a Size.
pub spec fn Bounds.has_sizes_for_sides(self) -> Bool {
  @rows() <= Size.largest() and @columns() <= Size.largest()
}

pub spec fn Place.is_near_origin(self) -> Bool {
  0 <= @row <= farthest_start and 0 <= @column <= farthest_start
}

pub spec fn Place.is_far_from_edge(self) -> Bool {
  @row.abs() <= farthest_entry and @column.abs() <= farthest_entry
}

// How far along the word's direction a cell is from the start.
pub spec fn Place.offset_of(self, cell: Cell) -> Int {
  if @direction is :across { cell.column - @column } else { cell.row - @row }
}

pub spec fn Place.is_in_line_with(self, cell: Cell) -> Bool {
  if @direction is :across { cell.row == @row } else { cell.column == @column }
}

pub spec fn Cell.is_just_before(self, next: Cell, direction: Direction) -> Bool {
  match direction {
    :across => next.row == @row and next.column == @column + 1
    :down => next.column == @column and next.row == @row + 1
  }
}
