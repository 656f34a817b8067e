// Four spares that can't help don't make 10,000 words slow. Build this with `stet build`.

import /test/support/against_no_spares { is_quick_and_unhelped, with_a_stray }

fn main() -> u8 {
  if is_quick_and_unhelped(with_a_stray(10_000)) { 0 } else { 1 }
}
