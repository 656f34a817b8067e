// A poster of a school's names is quick, though its limits leave about half of them out.

import ./support/against_no_limits { Trial, judge }
import ./support/timing { Call, square }

const school = Call { words: 1000, limits: square(70) }
const large_school = Call { words: 2000, limits: square(100) }

// These take about 4, 13 and 4 times as long as with no limits, and are allowed at least twice that
// for a busy machine. They place 594, 583 and 1,204 words, and a new search has to place 99% of
// those, so that it can't gain speed by giving up.
fn main() -> u8 {
  judge([
    Trial { call: school, most_times_slower: 11, least_placed: 589 },
    Trial { call: Call { ..school, spares: 300 }, most_times_slower: 28, least_placed: 578 },
    Trial { call: large_school, most_times_slower: 20, least_placed: 1192 },
  ])
}
