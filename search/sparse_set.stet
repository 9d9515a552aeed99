// A set of record numbers that only stores the 64-bit words that aren't empty. A caller's test may
// link a record to a handful of others or to all of them, and this stays small in both cases.

data Word { index: Size, bits: u64 }

// The words are in order of their indexes.
pub type SparseSet { words: List<Word> = [] }

pub fn SparseSet.new() -> SparseSet { SparseSet {} }

// Adds a number, which has to be larger than all that are in the set.
pub fn SparseSet.push(edit self, number: Size) {
  bit = u64(1) << (number % 64)
  if edit @words.last() is some(word) and word.index == number / 64 {
    word.bits |= bit
  } else {
    @words.push(Word { index: number / 64, bits: bit })
  }
}

pub fn SparseSet.has(self, number: Size) -> Bool {
  at = @words.partition_point(word => word.index < number / 64)
  word = @words.get(at) else return false
  word.index == number / 64 and (word.bits >> (number % 64)) & 1 == 1
}

pub fn SparseSet.count(self) -> Int { @words.sum(word => word.bits.count_ones()) }

// A union takes time in proportion to this.
pub fn SparseSet.word_count(self) -> Size { @words.size }

// Returns the numbers, smallest first.
pub fn SparseSet.list(self) -> List<Size> {
  var numbers = List<Size>()
  for word in @words {
    var bits = word.bits
    while bits != 0 {
      numbers.push(word.index * 64 + bits.trailing_zeros())
      bits &= bits - 1
    }
  }

  numbers
}

pub fn SparseSet.union(self, other: SparseSet) -> SparseSet {
  var words = List<Word>(), at = 0
  for word in @words {
    var bits = word.bits
    while other.words.get(at) is some(next) and next.index <= word.index {
      if next.index == word.index { bits |= next.bits } else { words.push(next) }
      at += 1
    }

    words.push(Word { index: word.index, bits })
  }

  words.extend(other.words[at..])
  SparseSet { words }
}
