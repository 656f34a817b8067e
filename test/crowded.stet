// A long list isn't slow, whether its limits leave out a few words or nearly all, in any shape.

import crosswise { Limits, Pin }
import ./crowding { Trial, square }

fn main() -> u8 {
  half_out = Trial { words: 500, limits: square(45), most_times_slower: 14 }
  middle = Pin { word: 0, row: 20, column: 15, direction: :across }
  crowding.judge(
    [20, 35, 45, 55, 62].map(side => Trial { ..half_out, limits: square(side) }) + [
      Trial { ..half_out, limits: Limits { rows: 10, columns: 200 } },
      Trial { ..half_out, pins: [middle] },
      Trial { ..half_out, spares: 4, most_times_slower: 28 },
      Trial { ..half_out, spares: 500, most_times_slower: 40 },
    ]
  )
}
