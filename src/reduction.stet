// Partial-order reduction by stubborn sets.
//
// A set of transitions is stubborn in a state if it has all that conflict with its enabled members,
// and all that could enable its disabled ones. Nothing outside can then affect what's inside, so a
// search need only take the enabled members now, and can leave the other transitions for later.
import bitset { BitSet }
import ./declarations { may_change, may_conflict, may_enable }
import ./dependence as dependences { Dependence }
import ./honesty { commutes, is_honest }
import ./meaning { is_reachable }
import ./model { Model, Transition }

part proofs/reduction

pub type Reducer { dependence: Dependence, pub readonly observed: List<Size> }

// `observed` lists the propositions whose changes have to stay in order.
pub fn Reducer.new<State: Owned>(model: Model<State>, observed: [Size]) -> Reducer {
  claim result.is_for(model) and result.observed == observed

  Reducer { dependence: dependences.analyze(model, observed), observed: copy observed }
}

// Returns as few transitions as it can that stand for all the enabled ones in a state, or none if
// they're all needed. `outcomes` has each transition's. None of those returned is visible.
//
// A search that watches propositions must not put off a transition forever, so it can refuse a set
// with `is_acceptable`.
pub fn Reducer.choose<State: Owned>(
  self,
  model: Model<State>,
  state: State,
  outcomes: [List<State>],
  is_acceptable: fn([Size]) -> Bool,
) -> List<Size>? {
  claim if result is some(chosen) { is_acceptable(chosen) }
  claim if result is some(chosen) and @is_for(model) and model.has_outcomes(state, outcomes) {
    is_ample(model, @observed, state, chosen)
  }

  spec is_informed = @is_for(model) and model.has_outcomes(state, outcomes)
  var enabled = BitSet.new()
  for index, states in outcomes {
    invariant every at: Size {
      enabled.has(at) == (at < index and not outcomes[at].is_empty())
    }

    if not states.is_empty() { enabled.add(index) }
  }

  // A set that has an earlier seed also has all of that seed's set, so it's unlikely to be better.
  seeds = enabled.list()
  var best: List<Size>? = none, best_size = seeds.size, shunned = copy @dependence.visible
  shunned.retain_all(enabled)
  for seed in seeds {
    invariant every at in seeds {
      if @dependence.visible.has(at) { shunned.has(at) }
    }

    // Whichever seed it came from, the best set so far could be returned.
    invariant if best is some(found) and is_informed { is_ample(model, @observed, state, found) }

    if best_size == 1 { break }
    stubborn = @close(model, state, seed, enabled, shunned)

    shunned.add(seed)
    members = stubborn else continue
    chosen = seeds.filter(index => members.has(index))
    prove if is_informed { is_ample(model, @observed, state, chosen) } by {
      prove chosen.has(seed)
      prove are_enabled_members(model, state, members, chosen)
      prove are_invisible(model, @observed, chosen)
    }

    if chosen.size < best_size and is_acceptable(chosen) {
      best_size = chosen.size
      best = chosen
    }
  }

  best
}

// Grows a stubborn set from one transition, and gives up if it needs one that's shunned.
fn Reducer.close<State: Owned>(
  self,
  model: Model<State>,
  state: State,
  seed: Size,
  enabled: BitSet,
  shunned: BitSet,
) -> BitSet? {
  spec is_informed = @is_for(model) and are_enabled(model, state, enabled)

  claim if result is some(set) { set.has(seed) and not set.has_any(shunned) }
  claim if result is some(set) and is_informed { is_stubborn(model, state, set) }

  var members = BitSet.new(), pending = BitSet.new()
  pending.add(seed)
  while pending.first_from(0) is some(index) {
    invariant members.has(seed) or pending.has(seed)

    invariant if is_informed {
      every member in 0..model.transitions.size {
        every other in 0..model.transitions.size {
          if members.has(member) and is_needed(model, state, member, other) {
            members.has(other) or pending.has(other)
          }
        }
      }
    }

    if pending.has_any(shunned) { return none }

    pending.add_all(@needs(model, state, index, enabled))
    members.add(index)
    pending.remove_all(members)
  }

  proof if is_informed { closed_is_stubborn(model, state, members) }
  members
}

// What a stubborn set has to have if it has this transition.
fn Reducer.needs<State: Owned>(
  self,
  model: Model<State>,
  state: State,
  index: Size,
  enabled: BitSet,
) -> read BitSet {
  claim if @is_for(model) and are_enabled(model, state, enabled) {
    every other in 0..model.transitions.size {
      if is_needed(model, state, index, other) { result.has(other) }
    }
  }

  relations = @dependence.relations[index]
  if enabled.has(index) { return relations.conflicts }
  if model.transitions[index].false_guard(state) is some(guard) {
    relations.guard_enablers[guard]
  } else {
    relations.enablers
  }
}

// The claims above are written in terms of these definitions.

pub spec fn Reducer.is_for<State: Owned>(self, model: Model<State>) -> Bool {
  @dependence.misses_nothing(model, @observed)
}

// The chosen transitions are the enabled members of a stubborn set. There's at least one, and none
// could change an observed proposition.
pub spec fn is_ample<State: Owned>(
  model: Model<State>,
  observed: [Size],
  state: State,
  chosen: [Size],
) -> Bool {
  opaque

  claim if result {
    chosen.size > 0 and every index in chosen {
      index < model.transitions.size and not model.transitions[index].successors(state).is_empty()
    }
  }

  chosen.size > 0 and are_invisible(model, observed, chosen) and any members: BitSet {
    is_stubborn(model, state, members) and are_enabled_members(model, state, members, chosen)
  }
}

spec fn is_stubborn<State: Owned>(model: Model<State>, state: State, members: BitSet) -> Bool {
  every index, member in model.transitions {
    if members.has(index) { is_shielded(model, state, members, member) }
  }
}

// Nothing outside the set could interfere with this member, or enable it.
spec fn is_shielded<State: Owned>(
  model: Model<State>,
  state: State,
  members: BitSet,
  member: Transition<State>,
) -> Bool {
  if not member.successors(state).is_empty() {
    return every at, other in model.transitions {
      if may_conflict(member, other) { members.has(at) }
    }
  }

  (every at, other in model.transitions {
    if may_enable(other, member) { members.has(at) }
  })
    or any guard in member.guards {
      not guard.is_true_of(state) and dependences.has_changers(members, model.transitions, guard)
    }
}

spec fn are_enabled<State: Owned>(model: Model<State>, state: State, enabled: BitSet) -> Bool {
  every index, transition in model.transitions {
    enabled.has(index) == not transition.successors(state).is_empty()
  }
}

spec fn are_enabled_members<State: Owned>(
  model: Model<State>,
  state: State,
  members: BitSet,
  chosen: [Size],
) -> Bool {
  (every index in chosen { index < model.transitions.size })
    and every index, transition in model.transitions {
      chosen.has(index) == (members.has(index) and not transition.successors(state).is_empty())
    }
}

spec fn are_invisible<State: Owned>(model: Model<State>, observed: [Size], chosen: [Size]) -> Bool {
  every index in chosen {
    index < model.transitions.size and every watched in observed {
      watched < model.propositions.size
        and not may_change(model.transitions[index], model.propositions.value_at(watched))
    }
  }
}
