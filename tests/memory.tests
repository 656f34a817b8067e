import crosswise { Limits, Pin }
import random
import tasks

// The pins take the words in turn, on every other row, so they are sound until either runs out.
test "memory only grows in step with the symbols and the pins" {
  (word_count, size) = each((1, 1000), (1, 50_000), (50, 1000), (5, 10_000), (5000, 10))
  pin_count = each(0, 1, 50, 20_000)
  words = List.filled_by(word_count, word => List.filled(size, word))
  pins = List.filled_by(pin_count, at => {
    Pin { word: at % word_count, row: 2 * at, column: 0, direction: :across }
  })

  memory = (1 << 20) + 1000 * (word_count * size + pin_count)
  is_grown = tasks.isolated(limits: tasks.Limits { memory }, () => {
    var rng = random.new(1)
    _ = crosswise.grow(words, Limits {}, edit rng, pins, budget: 1) catch _ { return false }
    true
  })

  expect is_grown == (pin_count == 0 or (size <= 1000 and pin_count <= min(word_count, 500)))
}
