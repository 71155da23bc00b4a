// Partial-order reduction by stubborn sets.
//
// A set of transitions is stubborn in a state if it has all that conflict with its enabled members,
// and all that could enable its disabled ones. Nothing outside can then affect what's inside, so a
// search need only take the enabled members now, and can leave the other transitions for later.
import bitset { BitSet }
import ./dependence as dependences { Dependence }
import ./model { Model }

pub type Reducer { dependence: Dependence }

// `observed` lists the propositions whose changes have to stay in order.
pub fn Reducer.new<State: Owned>(model: Model<State>, observed: [Size]) -> Reducer {
  Reducer { dependence: dependences.analyze(model, observed) }
}

// Returns as few transitions as it can that stand for all the enabled ones in a state, or none if
// they're all needed. `outcomes` has each transition's. None of those returned is visible.
//
// A search that watches propositions must not put off a transition forever, so it can refuse a set
// with `is_acceptable`.
pub fn Reducer.choose<State: Owned>(
  self,
  model: Model<State>,
  state: State,
  outcomes: [List<State>],
  is_acceptable: fn([Size]) -> Bool,
) -> List<Size>? {
  var enabled = BitSet.new()
  for index, states in outcomes {
    if not states.is_empty() { enabled.add(index) }
  }

  // A set that has an earlier seed also has all of that seed's set, so it's unlikely to be better.
  var best: List<Size>? = none, best_size = enabled.count(), shunned = copy @dependence.visible
  shunned.retain_all(enabled)
  for seed in enabled.iter() {
    if best_size == 1 { break }
    stubborn =
      @close(seed, enabled, shunned, index => { model.transitions[index].false_guard(state) })

    shunned.add(seed)
    members = stubborn else continue
    chosen = enabled.iter().filter(index => members.has(index))
    if chosen.size < best_size and is_acceptable(chosen) {
      best_size = chosen.size
      best = chosen
    }
  }

  best
}

// Grows a stubborn set from one transition, and gives up if it needs one that's shunned.
fn Reducer.close(
  self,
  seed: Size,
  enabled: BitSet,
  shunned: BitSet,
  false_guard: fn(Size) -> Int?,
) -> BitSet? {
  claim if result is some(set) { set.has(seed) and not set.has_any(shunned) }
  claim if result is some(set) {
    every index: Size {
      if set.has(index) { set.has_all(@needs(index, enabled, false_guard)) }
    }
  }

  var members = BitSet.new(), pending = BitSet.new()
  pending.add(seed)
  while pending.first_from(0) is some(index) {
    invariant members.has(seed) or pending.has(seed)
    invariant every member: Size {
      if members.has(member) {
        not shunned.has(member) and every other: Size {
          if @needs(member, enabled, false_guard).has(other) {
            members.has(other) or pending.has(other)
          }
        }
      }
    }

    if pending.has_any(shunned) { return none }

    pending.add_all(@needs(index, enabled, false_guard))
    members.add(index)
    pending.remove_all(members)
  }

  members
}

// What a stubborn set has to have if it has this transition.
fn Reducer.needs(self, index: Size, enabled: BitSet, false_guard: fn(Size) -> Int?) -> read BitSet {
  relations = @dependence.relations[index]
  if enabled.has(index) { return relations.conflicts }
  if false_guard(index) is some(guard) {
    relations.guard_enablers[guard]
  } else {
    relations.enablers
  }
}
