// Repeats `grow`'s search without its claims, which would swamp a proof that compares two calls.
// `grow` proves that it has the same score and the same words as this, whatever its shape.

part of crosswise

// To a proof, this is also none if the call doesn't return.
fn replayed<S: Key + Owned + Copy>(
  words: [List<S>],
  limits: Limits,
  start: Rng,
  pins: [Pin],
  budget: Size,
  spares: [List<S>],
) -> Layout? {
  capped = limits.capped()
  var rng = start, coded = encoding.encode(words, spares)
  var grown = Layout.new(capped, resolve_all(pins, coded.words)) catch _ { return none }
  grow_first(edit grown, edit coded.words, edit rng)
  coded.spares = growth.usable_spares(coded.spares, coded.words, capped)
  regrowth.improved(grown, coded.words, coded.spares, budget, edit rng)
}

// Two replays make the same search without spares, which the one with spares never falls behind.
internal proof fn spares_lower_no_replay(
  words: [List<Text>],
  limits: Limits,
  start: Rng,
  pins: [Pin],
  budget: Size,
  spares: [List<Text>],
) {
  claim if replayed(words, limits, start, pins, budget, []) is some(plain)
      and replayed(words, limits, start, pins, budget, spares) is some(offered) {
    offered.score() >= plain.score()
  }
}
