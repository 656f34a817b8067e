// Numbers the caller's symbols, so that the search costs the same whatever their type.

import ./board { Symbol, Word, WordId, own_id, spare_id }

// The caller's own words and their spares, as the search knows them.
pub data WordLists { words: List<Word>, spares: List<Word> }

pub fn encode<S: Key + Owned + Copy>(words: [List<S>], spares: [List<S>]) -> WordLists {
  claim encodes(result, words, spares)

  var codes = Map<S, Symbol>()
  WordLists {
    words: encode_list(edit codes, words, is_spare: false),
    spares: encode_list(edit codes, spares, is_spare: true),
  }
}

fn encode_list<S: Key + Owned + Copy>(
  edit codes: Map<S, Symbol>,
  words: [List<S>],
  is_spare: Bool,
) -> List<Word> {
  claim result.size == words.size and every i, word in result {
    word.id == WordId { position: i, is_spare } and is_coded(codes, words[i], word.symbols)
  }

  claim if are_distinct(old codes) { are_distinct(codes) }
  claim every symbol, code in old codes { codes.get(symbol) == code }

  var coded = List<Word>()
  coded.reserve(words.size)
  for position, word in words {
    coded.push(Word {
      id: WordId { position, is_spare },
      symbols: Frozen.of(encode_word(edit codes, word)),
    })
  }

  coded
}

fn encode_word<S: Key + Owned + Copy>(edit codes: Map<S, Symbol>, word: [S]) -> List<Symbol> {
  claim is_coded(codes, word, result)
  claim if are_distinct(old codes) { are_distinct(codes) }
  claim every symbol, code in old codes { codes.get(symbol) == code }

  var symbols = List<Symbol>()
  symbols.reserve(word.size)
  for symbol in word { symbols.push(codes.get_or_insert(symbol, codes.size)) }

  symbols
}

// Whether these are the same lists, with equal numbers just for equal symbols.
pub spec fn encodes<S: Key + Owned>(coded: WordLists, words: [List<S>], spares: [List<S>]) -> Bool {
  coded.words.size == words.size
    and coded.spares.size == spares.size
    and (every i, word in coded.words { word.id == own_id(i) })
    and (every i, spare in coded.spares { spare.id == spare_id(i) })
    and (every id: WordId {
      if coded.has(id) {
        coded.word(id).symbols.size == as_given(id, words, spares).size
      }
    })
    and every a: WordId, b: WordId {
      if coded.has(a) and coded.has(b) {
        match_alike(
          coded.word(a).symbols,
          coded.word(b).symbols,
          as_given(a, words, spares),
          as_given(b, words, spares),
        )
      }
    }
}

pub spec fn WordLists.has(self, id: WordId) -> Bool {
  id.position < if id.is_spare { @spares.size } else { @words.size }
}

pub spec fn WordLists.word(self, id: WordId) -> Word {
  require @has(id)

  if id.is_spare { @spares[id.position] } else { @words[id.position] }
}

// Returns the word in the caller's own symbols.
pub spec fn as_given<S: Owned>(id: WordId, words: [List<S>], spares: [List<S>]) -> List<S> {
  require id.position < if id.is_spare { spares.size } else { words.size }

  if id.is_spare { spares[id.position] } else { words[id.position] }
}

spec fn match_alike<S: Key + Owned>(a: [Symbol], b: [Symbol], one: [S], other: [S]) -> Bool {
  every x in 0..min(a.size, one.size) {
    every y in 0..min(b.size, other.size) { (a[x] == b[y]) == (one[x] == other[y]) }
  }
}

spec fn is_coded<S: Key + Owned>(codes: Map<S, Symbol>, word: [S], symbols: [Symbol]) -> Bool {
  symbols.size == word.size and every at in 0..word.size { codes.get(word[at]) == symbols[at] }
}

// Whether each symbol has its own number, and the next is free.
spec fn are_distinct<S: Key + Owned>(codes: Map<S, Symbol>) -> Bool {
  (every _, code in codes { code < codes.size }) and every a, one in codes {
    every b, other in codes {
      if one == other { a == b }
    }
  }
}
