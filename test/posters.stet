// A poster of a school's names is quick, though its limits leave about half of them out.

import ./crowding { Trial, square }

// These allow a quarter of the time that it takes to try each word at every anchor, and ask for 99%
// of the words that that places.
fn main() -> u8 {
  crowding.judge([
    Trial { words: 1000, limits: square(70), most_times_slower: 11, least_placed: 589 },
    Trial {
      words: 1000,
      limits: square(70),
      spares: 300,
      most_times_slower: 28,
      least_placed: 578,
    },
    Trial { words: 2000, limits: square(100), most_times_slower: 20, least_placed: 1192 },
  ])
}
