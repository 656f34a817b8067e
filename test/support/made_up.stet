// Lists for the scripts and the tests: words of 3 to 10 letters, with English letter frequencies.

import random { Rng }

const letter_bag = "EEEEEEEEEEEEAAAAAAAAAIIIIIIIIIOOOOOOOONNNNNNRRRRRRTTTTTTLLLLSSSSUUUUDDDDGGGBBCCMMPPFFHHVVWWYYKJXQZ"

pub fn words(count: Size, edit rng: Rng) -> List<List<u8>> {
  List.filled_by(
    count,
    _ => List.filled_by(rng.between(3, 10), _ => letter_bag[rng.below(letter_bag.size)]),
  )
}
