// Repeats `grow`'s search without its claims, which would swamp a proof that compares two calls.
// `grow` proves that it has the same score and the same words as this, whatever its shape.

part of crosswise

// To a proof, this is also none if the call doesn't return.
fn replayed<S: Key + Owned + Copy>(
  words: [List<S>],
  limits: Limits,
  start: Rng,
  pins: [Pin],
  budget: Size,
  spares: [List<S>],
) -> Layout? {
  capped = limits.capped()
  (own, offered) = encoding.encode(words, spares)
  var rng = start, queue = own
  var grown = Layout.new(capped, resolve_all(pins, own)) catch _ { return none }
  grow_first(edit grown, edit queue, edit rng)
  usable = growth.usable_spares(offered, queue, capped)
  regrowth.improved(grown, queue, usable, budget, edit rng)
}
