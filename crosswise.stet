// Grows a loose crossword from any sequences of symbols, favoring a compact layout with many
// crossings.

pub module

part core/proofs/replaying

import random { Rng }
import ./core/board { Placed, Word }
import ./core/crossword
import ./core/encoding
import ./core/geometry { Place }
import ./core/growth
import ./core/layout { Layout, fits_alone }
import ./core/pin
import ./core/proofs/pin_resolution
import ./core/regrowth
import ./core/rules/valid_pins
import ./core/shaping

pub type MinusSize = layout.MinusSize

pub type Limit = layout.Limit

pub const default_budget = 500

pub type Crossword<S: Owned + Copy> = crossword.Crossword<S>
pub type Direction = geometry.Direction
pub type Entry = crossword.Entry
pub type LeftOut = crossword.LeftOut
pub type Limits = layout.Limits
pub type Pin = pin.Pin
pub type PinError = pin.PinError
pub type PinProblem = pin.PinProblem
pub type Reason = crossword.Reason
pub type Score = layout.Score
pub type Shape = shaping.Shape
pub type Square<S: Owned> = crossword.Square<S>

// Only `grow`'s claims use this.
pub type Lists<S> = crossword.Lists<S>

// Grows a crossword from the words. A symbol can be of any type that a Map takes as its key.
// `budget` is how many times to try cutting off weak branches and growing them again.
// `spares` are other words, which are only placed where they're needed to link one of `words` in.
// If the same call with no spares places every word, no spare is placed. Otherwise another seed or
// a larger budget may do with fewer.
// With a `shape`, a crossword of the opposite shape is turned, so that its rows become its columns,
// unless it has pins, or would then pass the limits or have a place for a word that's left out.
//
// The same arguments, with `rng` in the same state, give the same crossword, and neither a larger
// budget nor offering spares ever gives a lower score. It fails only if a pin can't stay where it
// was put.
pub fn grow<S: Key + Owned + Copy>(
  words: [List<S>],
  limits: Limits,
  edit rng: Rng,
  pins: [Pin] = [],
  budget: Size = default_budget,
  spares: [List<S>] = [],
  shape: Shape? = none,
) -> Crossword<S> fails PinError {
  // This isn't a `must not panic` line, since each importer would then have to prove it again for
  // its own symbols, and its release would fail if it couldn't.
  claim never panics
  claim terminates

  // Every rule below that speaks of the limits means these.
  spec counted = crossword.as_counted(limits)
  spec lists = crossword.Lists { words, spares }

  // Pins are refused just when they break the rules by themselves.
  claim succeeds == valid_pins.are_sound(pins, words, counted)
  claim if pins.is_empty() { succeeds }

  // Every run of two or more adjacent symbols is exactly one entry, and every entry is such a run.
  claim if succeeds {
    result.has_one_entry_per_run() and result.spells_its_entries(lists)
  }

  // Every word crosses one that was there before it, apart from the pins, or else the first word.
  claim if succeeds { result.grows_from(pins, lists) }

  // Every word is either placed once or listed once as left out.
  claim if succeeds {
    every word in 0..words.size { result.times_listed(word) == 1 }
  }

  // Every spare is either placed once or listed once as unused.
  claim if succeeds { result.lists_each_spare_once(spares.size) }

  // Every placed spare is needed.
  claim if succeeds { result.needs_its_spares(pins, lists) }

  // A word is only left out if the finished crossword has no place for it.
  claim if succeeds {
    every left in result.left_out {
      not result.has_place_for(left.word, lists, counted, not pins.is_empty())
    }
  }

  // A word that's left out is given the right reason.
  claim if succeeds {
    every left in result.left_out {
      left.word < words.size and left.reason.is_right_for(words[left.word].size, counted)
    }
  }

  // The grid is never larger than the limits, and every entry lies inside it.
  claim if succeeds {
    result.rows <= counted.rows and result.columns <= counted.columns
  }

  claim if succeeds { result.is_inside_its_grid(lists) }

  // The size, the crossings and the score are those of the grid.
  claim if succeeds { result.is_trimmed(not pins.is_empty()) }
  claim if succeeds {
    result.counts_its_crossings(lists) and result.earns_its_score()
  }

  // The score is the one that regrowth kept, which is no lower than the first layout's.
  claim if succeeds {
    any regrowth.improved(first, _, _, attempts, _) returned kept {
      attempts == budget and result.score == kept.score() and result.score >= first.score()
    }
  }

  // core/rules/laws.stet compares two calls by way of this.
  claim if succeeds {
    replayed(words, limits, old rng, pins, budget, spares) is some(plain)
      and result.score == plain.score()
      and crossword.has_the_words_of(result, plain)
  }

  // A crossword that has the opposite shape has pins, or would pass the limits if it were turned,
  // or has left out a word that could fit by itself.
  claim if succeeds and shape is some(wanted) and wanted.fits(result.columns, result.rows) {
    not pins.is_empty()
      or result.columns > counted.rows
      or result.rows > counted.columns
      or any left in result.left_out { left.reason is :no_crossing }
  }

  // A pinned word stays where it was put.
  claim if succeeds { result.keeps(pins) }

  capped = limits.capped()
  var coded = encoding.encode(words, spares)
  spec whole = coded  // The search drops what it can't use from `coded`.
  resolved = resolve_all(pins, coded.words)
  proof pin_resolution.sound_pins_start_a_layout(pins, resolved, words, spares, whole, capped)
  var grown = Layout.new(capped, resolved)
  prove grown.spare_count == 0
  grow_first(edit grown, edit coded.words, edit rng)
  coded.spares = growth.usable_spares(coded.spares, coded.words, capped)
  var best = regrowth.improved(grown, coded.words, coded.spares, budget, edit rng)
  if shape is some(wanted)
      and shaping.transposed_to(wanted, best, coded.words, coded.spares) is some(transposed) {
    best = transposed
  }

  proof layout.misfits_change_nothing(best, coded.words, coded.spares, whole.words, whole.spares)
  crossword.finish(best, words, spares, proof_only(whole))
}

// Grows the first layout, which has no spares, and leaves just the words that it tried, in order.
fn grow_first(edit grown: Layout, edit words: List<Word>, edit rng: Rng) {
  claim if growth.are_own(old words) { grown.spare_count == old grown.spare_count }

  // A word that can never be placed would only mislead the search, and slow every regrowth.
  words.retain(word => fits_alone(word.symbols.size, grown.limits))
  growth.sort_most_crossable_first(edit words, edit rng)
  growth.attach_all(edit grown, words, edit rng)
}

fn resolve_all(pins: [Pin], words: [Word]) -> List<Placed> fails PinError {
  pins.map(wanted => resolve(wanted, words))
}

fn resolve(wanted: Pin, words: [Word]) -> Placed fails PinError {
  word = words.get(wanted.word) else fail PinError { word: wanted.word, problem: :no_such_word }
  outside = PinError { word: wanted.word, problem: :outside_limits }
  row = Size.of(wanted.row) else fail outside
  column = Size.of(wanted.column) else fail outside
  Placed { word, place: Place { row, column, direction: wanted.direction } }
}
