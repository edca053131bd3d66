// A set of ids, which can be compared and merged 64 at a time. Unlike a plain bit set, it keeps
// only the words that have an id in them, so a few large ids take little room.
pub type IdSet { words: Map<Size, u64> = Map() }

fn IdSet.word(self, index: Size) -> u64 { @words.get(index) else 0 }

pub spec fn IdSet.has(self, id: Size) -> Bool { has_bit(@word(id / 64), id % 64) }

pub fn IdSet.new() -> IdSet {
  claim every id: Size { not result.has(id) }

  IdSet {}
}

pub fn IdSet.of(id: Size) -> IdSet {
  claim every other: Size { result.has(other) == (other == id) }

  var ids = IdSet()
  ids.add(id)
  ids
}

pub fn IdSet.is_empty(self) -> Bool {
  claim if result {
    every id: Size { not @has(id) }
  }

  @words.is_empty()
}

// Returns whether the id is new.
pub fn IdSet.add(edit self, id: Size) -> ignorable Bool {
  claim result == not (old self).has(id)
  claim every other: Size { @has(other) == (other == id or (old self).has(other)) }

  before = @word(id / 64)
  after = before | (u64(1) <<% (id % 64))
  @words[id / 64] = after
  after != before
}

pub fn IdSet.add_all(edit self, other: IdSet) {
  claim every id: Size { @has(id) == (other.has(id) or (old self).has(id)) }

  for index, word in other.words {
    invariant every i: Size {
      @word(i) == if _rest.has(i) { (old self).word(i) } else { (old self).word(i) | other.word(i) }
    }

    @words[index] = @word(index) | word
  }
}

pub fn IdSet.difference(self, other: IdSet) -> IdSet {
  claim every id: Size { result.has(id) == (@has(id) and not other.has(id)) }

  var rest = IdSet {}
  for index, word in @words {
    invariant every i: Size {
      rest.word(i) == if _rest.has(i) { 0 } else { @word(i) & ~other.word(i) }
    }

    bits = word & ~other.word(index)
    if bits != 0 { rest.words[index] = bits }
  }

  rest
}

pub fn IdSet.list(self) -> List<Size> {
  claim every id: Size { result.has(id) == @has(id) }

  var ids = List<Size>()
  for index, word in @words {
    invariant every id: Size { ids.has(id) == (@has(id) and not _rest.has(id / 64)) }

    spec before = ids
    for bit in 0..64 {
      invariant every id: Size {
        ids.has(id) == (before.has(id) or (@has(id) and id / 64 == index and id % 64 < bit))
      }

      if ((word >> bit) & 1) == 1 { ids.push(index * 64 + bit) }
    }
  }

  ids
}
