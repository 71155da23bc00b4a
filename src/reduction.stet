// Partial-order reduction by stubborn sets.
//
// A set of transitions is stubborn in a state if it has all that conflict with its enabled members,
// and all that could enable its disabled ones. Nothing outside can then affect what's inside, so a
// search need only take the enabled members now, and can leave the other transitions for later.
import bitset { BitSet }
import ./declarations { may_change, may_conflict, may_enable }
import ./dependence as dependences { Dependence }
import ./honesty { commutes, is_honest }
import ./meaning { is_reachable }
import ./model { Model, Transition }
import ./roster { Roster, RosterId, RosterSet, is_listed }

part proofs/reduction

pub type Reducer { dependence: Dependence, pub readonly observed: List<Size> }

// `observed` lists the propositions whose changes have to stay in order.
pub fn Reducer.new<State: Owned>(model: Model<State>, observed: [Size]) -> Reducer {
  claim result.is_for(model) and result.observed == observed

  Reducer { dependence: dependences.analyze(model, observed), observed: copy observed }
}

// Returns as few transitions as it can that stand for all the enabled ones in a state, or none if
// they're all needed. `outcomes` has each transition's. None of those returned is visible.
//
// A search that watches propositions must not put off a transition forever, so it can refuse a set
// with `is_acceptable`.
pub fn Reducer.choose<State: Owned>(
  self,
  model: Model<State>,
  state: State,
  outcomes: [List<State>],
  is_acceptable: fn([Size]) -> Bool,
) -> List<Size>? {
  claim if result is some(chosen) { is_acceptable(chosen) }
  claim if result is some(chosen) and @is_for(model) and model.has_outcomes(state, outcomes) {
    is_ample(model, @observed, state, chosen)
  }

  spec is_informed = @is_for(model) and model.has_outcomes(state, outcomes)
  var best: List<Size>? = none, best_size = outcomes.count(states => not states.is_empty())
  if best_size <= 1 { return none }

  var growth = Growth {}
  for seed, states in outcomes {
    // Whichever seed it came from, the best set so far could be returned.
    invariant if best is some(found) and is_informed { is_ample(model, @observed, state, found) }

    if best_size == 1 { break }
    if states.is_empty() or @dependence.visible.has(seed) { continue }
    chosen = @close(model, state, outcomes, seed, best_size, edit growth) else continue
    if is_acceptable(chosen) {
      best_size = chosen.size
      best = chosen
    }
  }

  best
}

// Visits the outcomes of the chosen transitions, or of them all if `choose` gave none. That's in
// the model's order, and not the order that they were chosen in.
pub fn each_chosen<State: Owned, E>(
  outcomes: [List<State>],
  chosen: List<Size>?,
  visit: fn(Size, [State]) fails E,
) fails E {
  followed = chosen.map(transitions => BitSet.of(transitions))
  for transition, states in outcomes {
    if followed is some(transitions) and not transitions.has(transition) { continue }
    visit(transition, states)
  }
}

// Grows a stubborn set from one transition, and returns its enabled members. It gives up if they'd
// be as many as `too_many`, or if one is visible or comes before the seed. A set that has an
// earlier seed also has all of that seed's set, so it's unlikely to be better.
//
// It goes through each roster at most once, however many of the members need it.
fn Reducer.close<State: Owned>(
  self,
  model: Model<State>,
  state: State,
  outcomes: [List<State>],
  seed: Size,
  too_many: Size,
  edit growth: Growth,
) -> List<Size>? {
  spec rosters = @dependence.rosters
  spec is_informed = @is_for(model) and model.has_outcomes(state, outcomes)

  claim if result is some(chosen)
      and is_informed
      and seed < outcomes.size
      and not outcomes[seed].is_empty()
      and not @dependence.visible.has(seed) {
    is_ample(model, @observed, state, chosen)
  }

  growth.clear()
  growth.members.add(seed)
  if not growth.add_needs(@needs(model, state, outcomes, seed), none) { return none }

  var chosen: List<Size> = [seed], done = 0
  while done < growth.needs.size {
    invariant growth.is_valid() and growth.has_met(rosters, done)
    invariant if is_informed { growth.has_needs(model, state, rosters) }
    invariant @has_chosen(outcomes, seed, growth.members, chosen)

    roster = @dependence.rosters[growth.needs[done].roster_id]
    others: [Size] = if roster.is_surely_in(growth.members) { [] } else { roster.transitions }
    spec before = growth
    for met, other in others {
      invariant growth.is_valid() and growth.has_met(rosters, done) and growth.grew_from(before)
      invariant every earlier in others[..met] { growth.members.has(earlier) }
      invariant if is_informed { growth.has_needs(model, state, rosters) }
      invariant @has_chosen(outcomes, seed, growth.members, chosen)

      if not growth.members.add(other) { continue }
      if not outcomes[other].is_empty() {
        if other < seed or @dependence.visible.has(other) {
          growth.shun(done)
          return none
        }

        chosen.push(other)
        if chosen.size == too_many { return none }
      }

      if not growth.add_needs(@needs(model, state, outcomes, other), done) { return none }
    }

    done += 1
  }

  proof if is_informed { closed_is_stubborn(model, state, growth.members) }
  chosen
}

// The rosters that a stubborn set has to have if it has this transition.
fn Reducer.needs<State: Owned>(
  self,
  model: Model<State>,
  state: State,
  outcomes: [List<State>],
  index: Size,
) -> read RosterSet {
  claim if @is_for(model) and model.has_outcomes(state, outcomes) {
    every other in 0..model.transitions.size {
      if is_needed(model, state, index, other) { is_listed(@dependence.rosters, result.ids, other) }
    }
  }

  relations = @dependence.relations[index]
  if not outcomes[index].is_empty() { return relations.conflicts }
  if model.transitions[index].false_guard(state) is some(guard) {
    relations.guard_enablers[guard]
  } else {
    relations.enablers
  }
}

// A set needs this roster. `cause` is the position of the earlier need that brought that about, or
// none for the seed.
data Need { roster_id: RosterId, cause: Size? }

// The set that's being grown. Its `members` are transitions, and `needed` has the ids of the
// rosters in `needs`. An id is `shunned` if its roster has made an earlier seed give up, as it
// would any later one in the same state.
data Growth {
  members: BitSet = BitSet.new(),
  needs: List<Need> = [],
  needed: BitSet = BitSet.new(),
  shunned: BitSet = BitSet.new(),
}

fn Growth.clear(edit self) {
  @members.clear()
  @needs.clear()
  @needed.clear()
}

// Returns false if one of the rosters is shunned.
fn Growth.add_needs(edit self, wanted: RosterSet, cause: Size?) -> Bool {
  claim identical(@members, old @members) and @grew_from(old self)
  claim if result and (old self).is_valid() {
    @is_valid() and every id in wanted.ids { @needed.has(id) }
  }

  if wanted.is_surely_in(@needed) { return true }
  for roster_id in wanted.ids {
    if not @needed.add(roster_id) { continue }
    if @shunned.has(roster_id) {
      @shun(cause)
      return false
    }

    @needs.push(Need { roster_id, cause })
  }

  true
}

// Shuns a need's roster, and each one that led to it.
fn Growth.shun(edit self, need: Size?) {
  var at = need
  while at is some(index) {
    @shunned.add(@needs[index].roster_id)
    at = @needs[index].cause
  }
}

// The claims above are written in terms of these definitions.

pub spec fn Reducer.is_for<State: Owned>(self, model: Model<State>) -> Bool {
  @dependence.misses_nothing(model, @observed)
}

// The chosen transitions are the seed and the other enabled members, none of which is visible.
spec fn Reducer.has_chosen<State>(
  self,
  outcomes: [List<State>],
  seed: Size,
  members: BitSet,
  chosen: [Size],
) -> Bool {
  chosen.has(seed) and every index: Size {
    chosen.has(index)
        == (members.has(index)
          and (index == seed or (index < outcomes.size and not outcomes[index].is_empty())))
      and if chosen.has(index) and index != seed { not @dependence.visible.has(index) }
  }
}

spec fn Growth.is_valid(self) -> Bool {
  every id: RosterId {
    if @needed.has(id) {
      any need in @needs { need.roster_id == id }
    }
  }
}

spec fn Growth.grew_from(self, earlier: Growth) -> Bool {
  earlier.needs.is_prefix_of(@needs) and every number: Size {
    (if earlier.needed.has(number) { @needed.has(number) })
      and (if earlier.members.has(number) { @members.has(number) })
  }
}

// The rosters of the first `done` needs are all among the members.
spec fn Growth.has_met(self, rosters: [Roster], done: Int) -> Bool {
  0 <= done <= @needs.size and every at in 0..done {
    @needs[at].roster_id < rosters.size
      and every other in rosters[@needs[at].roster_id].transitions { @members.has(other) }
  }
}

// Whatever a member needs is on a roster that's needed.
spec fn Growth.has_needs<State: Owned>(
  self,
  model: Model<State>,
  state: State,
  rosters: [Roster],
) -> Bool {
  every member in 0..model.transitions.size {
    every other in 0..model.transitions.size {
      if @members.has(member) and is_needed(model, state, member, other) {
        any id, roster in rosters { @needed.has(id) and roster.transitions.has(other) }
      }
    }
  }
}

// The chosen transitions are the enabled members of a stubborn set. There's at least one, and none
// could change an observed proposition.
pub spec fn is_ample<State: Owned>(
  model: Model<State>,
  observed: [Size],
  state: State,
  chosen: [Size],
) -> Bool {
  opaque

  claim if result {
    chosen.size > 0 and every index in chosen {
      index < model.transitions.size and not model.transitions[index].successors(state).is_empty()
    }
  }

  chosen.size > 0 and are_invisible(model, observed, chosen) and any members: BitSet {
    is_stubborn(model, state, members) and are_enabled_members(model, state, members, chosen)
  }
}

spec fn is_stubborn<State: Owned>(model: Model<State>, state: State, members: BitSet) -> Bool {
  every index, member in model.transitions {
    if members.has(index) { is_shielded(model, state, members, member) }
  }
}

// Nothing outside the set could interfere with this member, or enable it.
spec fn is_shielded<State: Owned>(
  model: Model<State>,
  state: State,
  members: BitSet,
  member: Transition<State>,
) -> Bool {
  if not member.successors(state).is_empty() {
    return every at, other in model.transitions {
      if may_conflict(member, other) { members.has(at) }
    }
  }

  (every at, other in model.transitions {
    if may_enable(other, member) { members.has(at) }
  })
    or any guard in member.guards {
      not guard.is_true_of(state) and every at, other in model.transitions {
        if may_change(other, guard) { members.has(at) }
      }
    }
}

spec fn are_enabled_members<State: Owned>(
  model: Model<State>,
  state: State,
  members: BitSet,
  chosen: [Size],
) -> Bool {
  (every index in chosen { index < model.transitions.size })
    and every index, transition in model.transitions {
      chosen.has(index) == (members.has(index) and not transition.successors(state).is_empty())
    }
}

spec fn are_invisible<State: Owned>(model: Model<State>, observed: [Size], chosen: [Size]) -> Bool {
  every index in chosen {
    index < model.transitions.size and every watched in observed {
      watched < model.propositions.size
        and not may_change(model.transitions[index], model.propositions.value_at(watched))
    }
  }
}
