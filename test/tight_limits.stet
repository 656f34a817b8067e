// A long list isn't slow, whether its limits leave out a few words or nearly all, in any shape.

import crosswise { Limits, Pin }
import ./support/against_no_limits { Trial, judge }
import ./support/timing { Call, square }

fn main() -> u8 {
  half_out = Call { words: 500, limits: square(45) }
  middle = Pin { word: 0, row: 20, column: 15, direction: :across }
  without_spares = [20, 35, 45, 55, 62].map(side => Call { ..half_out, limits: square(side) }) + [
    Call { ..half_out, limits: Limits { rows: 10, columns: 200 } },
    Call { ..half_out, pins: [middle] },
  ]
  judge(
    without_spares.map(call => Trial { call, most_times_slower: 14 }) + [
      Trial { call: Call { ..half_out, spares: 4 }, most_times_slower: 28 },
      Trial { call: Call { ..half_out, spares: 500 }, most_times_slower: 40 },
    ]
  )
}
