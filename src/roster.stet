// Rosters of transitions, and sets of rosters. Both are added to bit sets again and again, so they
// keep their own bits too, unless their numbers are so far apart that a list is smaller.
import bitset { BitSet }

// The transitions that use a variable in one way, such as by writing it. Each is given by its
// position in the model. They're in rising order, without repeats.
pub type Roster { pub readonly transitions: List<Size>, bits: BitSet? }
  claim are_bits_for(@bits, @transitions)

// A roster's position in `Dependence.rosters`.
pub type RosterId = Size

// Some rosters, which stand for all of their transitions. The ids are in rising order, without
// repeats.
pub type RosterSet { pub readonly ids: List<RosterId>, bits: BitSet? }
  claim are_bits_for(@bits, @ids)

pub fn Roster.new(take transitions: List<Size>) -> Roster {
  claim every transition in old transitions { result.transitions.has(transition) }

  bits = pack(edit transitions)
  Roster { transitions, bits }
}

pub fn RosterSet.new(take ids: List<RosterId>) -> RosterSet {
  claim every id in old ids { result.ids.has(id) }

  bits = pack(edit ids)
  RosterSet { ids, bits }
}

// Whether it's quick to tell that these transitions include all of the roster's.
pub fn Roster.is_surely_in(self, transitions: BitSet) -> Bool {
  claim if result {
    every transition in @transitions { transitions.has(transition) }
  }

  @bits is some(bits) and transitions.has_all(bits)
}

// Whether it's quick to tell that these ids include all of the set's.
pub fn RosterSet.is_surely_in(self, ids: BitSet) -> Bool {
  claim if result {
    every id in @ids { ids.has(id) }
  }

  @bits is some(bits) and ids.has_all(bits)
}

// Sorts the numbers and drops their repeats. Returns their bits, if those are worth keeping.
fn pack(edit numbers: List<Size>) -> BitSet? {
  claim every number in old numbers { numbers.has(number) }
  claim are_bits_for(result, numbers)

  numbers.sort()
  numbers.dedup()
  is_dense = numbers.last() is some(last) and last / 64 + 2 < numbers.size
  if is_dense { BitSet.of(numbers) } else { none }
}

// The claims above are written in terms of these definitions.

spec fn are_bits_for(bits: BitSet?, numbers: [Size]) -> Bool {
  set = bits else return true
  every number in numbers { set.has(number) }
}

// One of the rosters with these ids has the transition.
pub spec fn is_listed(rosters: [Roster], ids: [RosterId], transition: Int) -> Bool {
  any id in ids {
    id < rosters.size and rosters[id].transitions.has(transition)
  }
}
