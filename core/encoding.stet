// Numbers the caller's symbols, so that the search costs the same whatever their type.

import ./board { Symbol, Word }

// Returns the words, and the spares.
pub fn encode<S: Key + Owned + Copy>(
  words: [List<S>],
  spares: [List<S>],
) -> (List<Word>, List<Word>) {
  claim encodes(result.0, words) and encodes(result.0 + result.1, words + spares)
  claim (every word in result.0 { not word.is_spare })
    and every spare in result.1 { spare.is_spare }

  var codes = Map<S, Symbol>()
  own = encode_list(edit codes, words, start: 0, is_spare: false)
  (own, encode_list(edit codes, spares, start: words.size, is_spare: true))
}

fn encode_list<S: Key + Owned + Copy>(
  edit codes: Map<S, Symbol>,
  words: [List<S>],
  start: Size,
  is_spare: Bool,
) -> List<Word> {
  claim result.size == words.size and every i, word in result {
    word.index == start + i
      and word.is_spare == is_spare
      and is_coded(codes, words[i], word.symbols)
  }

  claim if are_distinct(old codes) { are_distinct(codes) }
  claim every symbol, code in old codes { codes.get(symbol) == code }

  var coded = List<Word>()
  coded.reserve(words.size)
  for at, word in words {
    coded.push(Word {
      index: start + at,
      symbols: Frozen.of(encode_word(edit codes, word)),
      is_spare,
    })
  }

  coded
}

fn encode_word<S: Key + Owned + Copy>(edit codes: Map<S, Symbol>, word: [S]) -> List<Symbol> {
  claim is_coded(codes, word, result)
  claim if are_distinct(old codes) { are_distinct(codes) }
  claim every symbol, code in old codes { codes.get(symbol) == code }

  var symbols = List<Symbol>()
  symbols.reserve(word.size)
  for symbol in word { symbols.push(codes.get_or_insert(symbol, codes.size)) }

  symbols
}

// Whether these are the same words in the same order, with equal numbers just for equal symbols.
pub spec fn encodes<S: Key + Owned>(coded: [Word], words: [List<S>]) -> Bool {
  coded.size == words.size
    and (every i in 0..words.size {
      coded[i].index == i and coded[i].symbols.size == words[i].size
    })
    and every i in 0..words.size {
      every j in 0..words.size {
        match_alike(coded[i].symbols, coded[j].symbols, words[i], words[j])
      }
    }
}

spec fn match_alike<S: Key + Owned>(a: [Symbol], b: [Symbol], one: [S], other: [S]) -> Bool {
  every x in 0..min(a.size, one.size) {
    every y in 0..min(b.size, other.size) { (a[x] == b[y]) == (one[x] == other[y]) }
  }
}

spec fn is_coded<S: Key + Owned>(codes: Map<S, Symbol>, word: [S], symbols: [Symbol]) -> Bool {
  symbols.size == word.size and every at in 0..word.size { codes.get(word[at]) == symbols[at] }
}

// Whether each symbol has its own number, and the next is free.
spec fn are_distinct<S: Key + Owned>(codes: Map<S, Symbol>) -> Bool {
  (every _, code in codes { code < codes.size }) and every a, one in codes {
    every b, other in codes {
      if one == other { a == b }
    }
  }
}
