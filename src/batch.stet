// Some numbers that are added to sets again and again, at a cost that suits how many they are.
import bitset { BitSet }

// `bits` has the same numbers, unless they're so far apart that it would be larger than the list.
pub type Batch { pub readonly numbers: List<Size>, bits: BitSet? }
  claim if @bits is some(bits) {
    every number in @numbers { bits.has(number) }
  }

// The numbers are put in order, without repeats.
pub fn Batch.new(take numbers: List<Size>) -> Batch {
  claim every number in old numbers { result.numbers.has(number) }

  numbers.sort()
  numbers.dedup()
  is_dense = numbers.last() is some(last) and last / 64 + 2 < numbers.size
  Batch { bits: if is_dense { BitSet.of(numbers) } else { none }, numbers }
}

// Whether it's quick to tell that the set has all the numbers already.
pub fn Batch.is_surely_in(self, set: BitSet) -> Bool {
  claim if result {
    every number in @numbers { set.has(number) }
  }

  @bits is some(bits) and set.has_all(bits)
}
