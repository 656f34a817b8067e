// Numbers the caller's symbols, so that the search costs the same whatever their type.

import ./board { Symbol, Word }

pub fn encode<S: Key + Owned + Copy>(words: [List<S>]) -> List<Word> {
  claim encodes(result, words)

  var codes = Map<S, Symbol>(), coded = List<Word>()
  for index, word in words {
    invariant coded.size == index and are_distinct(codes)
    invariant every i in 0..index {
      coded[i].index == i and is_coded(codes, words[i], coded[i].symbols)
    }

    coded.push(Word { index, symbols: Frozen.of(encode_word(edit codes, word)) })
  }

  coded
}

fn encode_word<S: Key + Owned + Copy>(edit codes: Map<S, Symbol>, word: [S]) -> List<Symbol> {
  claim is_coded(codes, word, result)
  claim if are_distinct(old codes) { are_distinct(codes) }
  claim every symbol, code in old codes { codes.get(symbol) == code }

  var symbols = List<Symbol>()
  symbols.reserve(word.size)
  for symbol in word { symbols.push(codes.get_or_insert(symbol, codes.size)) }

  symbols
}

// Whether these are the same words in the same order, with equal numbers just for equal symbols.
pub spec fn encodes<S: Key + Owned>(coded: [Word], words: [List<S>]) -> Bool {
  coded.size == words.size
    and (every i in 0..words.size {
      coded[i].index == i and coded[i].symbols.size == words[i].size
    })
    and every i in 0..words.size {
      every j in 0..words.size {
        match_alike(coded[i].symbols, coded[j].symbols, words[i], words[j])
      }
    }
}

spec fn match_alike<S: Key + Owned>(a: [Symbol], b: [Symbol], one: [S], other: [S]) -> Bool {
  every x in 0..min(a.size, one.size) {
    every y in 0..min(b.size, other.size) { (a[x] == b[y]) == (one[x] == other[y]) }
  }
}

spec fn is_coded<S: Key + Owned>(codes: Map<S, Symbol>, word: [S], symbols: [Symbol]) -> Bool {
  symbols.size == word.size and every at in 0..word.size { codes.get(word[at]) == symbols[at] }
}

// Whether each symbol has its own number, and the next is free.
spec fn are_distinct<S: Key + Owned>(codes: Map<S, Symbol>) -> Bool {
  (every _, code in codes { code < codes.size }) and every a, one in codes {
    every b, other in codes {
      if one == other { a == b }
    }
  }
}
