// Four spares that can't help don't make 10,000 words slow. Build this with `stet build`.

import /test/idling { Trial }

fn main() -> u8 {
  if Trial { words: 10_000 }.is_quick_and_unhelped() { 0 } else { 1 }
}
