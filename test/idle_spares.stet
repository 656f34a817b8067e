// Spares that can't help don't make a long list slow. slow/idle_spares.stet has a longer one.

import crosswise { Pin }
import ./support/against_no_spares { compared, is_quick_and_unhelped, with_a_stray }
import ./support/timing { Call }

const middle = Pin { word: 0, row: 200, column: 200, direction: :across }

// Strays may cross each other, or a spare, so long as nothing joins them to the other words.
const unhelped = [
  with_a_stray(3000),
  Call { ..with_a_stray(1500), last_words: ["1066", "1666", "ali", "liam"] },
  Call { ..with_a_stray(1500), last_spares: ["LOVE", "66", "1945"] },
  Call { ..with_a_stray(1500), pins: [middle] },
]

fn main() -> u8 {
  too_slow = unhelped.count(call => not is_quick_and_unhelped(call))

  // A spare that does help takes a second search, but no work that grows faster than the list.
  (linked, times_slower) = compared(Call { ..with_a_stray(3000), last_spares: ["ROUTE66"] })
  if too_slow == 0 and linked.left_out.is_empty() and times_slower <= 5.0 { 0 } else { 1 }
}
