// Spares that can't help don't make a long list slow. slow/idle_spares.stet has a longer one.

import ./idling { Trial }

fn main() -> u8 {
  if Trial { words: 3000 }.is_quick_and_unhelped() { 0 } else { 1 }
}
