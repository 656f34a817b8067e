// Shows that a layout keeps its rules when its rows and columns are swapped.

part of layout

proof fn sides_stay_reached(entries: [Placed], turned: [Placed], bounds: Bounds) {
  require turned == entries.map(entry => entry.transposed()), reach_each_side(entries, bounds)
  claim reach_each_side(turned, bounds.transposed())
}

proof fn words_stay_counted(entries: [Placed], turned: [Placed]) {
  require turned == entries.map(entry => entry.transposed())
  claim turned.count(entry => entry.word.is_spare) == entries.count(entry => entry.word.is_spare)
  claim every index: Size {
    turned.count(entry => entry.word.index == index)
      == entries.count(entry => entry.word.index == index)
  }
}

pub proof fn spares_stay_needed(layout: Layout, turned: Layout) {
  require turned.is_turned_from(layout), layout.needs_its_spares()
  claim turned.needs_its_spares()

  (before, after) = (layout.board.entries, turned.board.entries)
  prove every i in 0..before.size {
    every j in 0..before.size { after[i].crosses(after[j]) == before[i].crosses(before[j]) }
  }

  prove every gone: Size, held: List<Size> {
    if layout.is_cut_by(gone, held) { turned.is_cut_by(gone, held) }
  }

  prove every gone: Size {
    if layout.leaves_a_run(gone) { turned.leaves_a_run(gone) }
  } by {
    run_is_still_left(layout, turned, gone)
  }
}

proof fn run_is_still_left(layout: Layout, turned: Layout, gone: Size) {
  require turned.is_turned_from(layout), layout.leaves_a_run(gone)
  claim turned.leaves_a_run(gone)

  prove every cell: Cell {
    if layout.is_shared(cell, gone) { turned.is_shared(cell.transposed(), gone) }
  }
}
