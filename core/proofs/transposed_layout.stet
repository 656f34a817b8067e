// Shows that a layout keeps its rules when its rows and columns are swapped.

part of layout

proof fn sides_stay_reached(entries: [Placed], transposed: [Placed], bounds: Bounds) {
  require transposed == entries.map(entry => entry.transposed()), reach_each_side(entries, bounds)
  claim reach_each_side(transposed, bounds.transposed())
}

proof fn words_stay_counted(entries: [Placed], transposed: [Placed]) {
  require transposed == entries.map(entry => entry.transposed())
  claim transposed.count(entry => entry.word.id.is_spare)
    == entries.count(entry => entry.word.id.is_spare)
  claim every id: WordId {
    transposed.count(entry => entry.word.id == id) == entries.count(entry => entry.word.id == id)
  }
}

pub proof fn spares_stay_needed(layout: Layout, transposed: Layout) {
  require transposed.is_transpose_of(layout), layout.needs_its_spares()
  claim transposed.needs_its_spares()

  (before, after) = (layout.board.entries, transposed.board.entries)
  prove every i in 0..before.size {
    every j in 0..before.size { after[i].crosses(after[j]) == before[i].crosses(before[j]) }
  }

  prove every gone: Size, held: List<Size> {
    if layout.is_cut_by(gone, held) { transposed.is_cut_by(gone, held) }
  }

  prove every gone: Size {
    if layout.leaves_a_run(gone) { transposed.leaves_a_run(gone) }
  } by {
    run_is_still_left(layout, transposed, gone)
  }
}

proof fn run_is_still_left(layout: Layout, transposed: Layout, gone: Size) {
  require transposed.is_transpose_of(layout), layout.leaves_a_run(gone)
  claim transposed.leaves_a_run(gone)

  prove every cell: Cell {
    if layout.is_shared(cell, gone) { transposed.is_shared(cell.transposed(), gone) }
  }
}
