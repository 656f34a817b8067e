// Spares that can't help don't make a long list slow. slow/idle_spares.stet has a longer one.

import crosswise { Pin }
import ./idling { Trial }

const middle = Pin { word: 0, row: 200, column: 200, direction: :across }

// Strays may cross each other, or a spare, so long as nothing joins them to the other words.
const unhelped = [
  Trial { words: 3000 },
  Trial { words: 1500, strays: ["1066", "1666", "ali", "liam"] },
  Trial { words: 1500, spares: ["LOVE", "66", "1945"] },
  Trial { words: 1500, pins: [middle] },
]

fn main() -> u8 {
  too_slow = unhelped.count(trial => not trial.is_quick_and_unhelped())

  // A spare that does help takes a second search, but no work that grows faster than the list.
  (linked, times_slower) = Trial { words: 3000, spares: ["ROUTE66"] }.compared()
  if too_slow == 0 and linked.left_out.is_empty() and times_slower <= 5.0 { 0 } else { 1 }
}
