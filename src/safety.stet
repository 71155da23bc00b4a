// Searches breadth first for a bad state, so without reduction the path to one is as short as can
// be.
import bitset { BitSet }
import ./formula { Formula }
import ./honesty { is_honest }
import ./meaning { Count, can_fail, is_reachable, is_reached_in, is_safe, is_safe_within }
import ./model as models { Model, Transition }
import ./property { Safety }
import ./reduction { Reducer, is_ample }
import ./store { Budget, Store, begins_with, has_all }
import ./verdict { Counterexample, Finding, Step, end_of }

part proofs/safety

// How a state was first reached. An initial state has none.
data Arrival { from: u32, transition: u32 }

pub fn search<State: Key + Copy + Owned>(
  model: Model<State>,
  safety: Safety,
  within: Formula,
  reducer: Reducer?,
  budget: Budget,
) -> Finding<State> {
  spec observed = if reducer is some(own) { own.observed[..] } else { [] }
  spec is_reduced = reducer is not none
  spec is_sound = if reducer is some(own) {
    own.is_for(model)
      and safety.is_watched_by(observed)
      and within.mentions_only(observed)
      and is_honest(model)
  } else {
    true
  }

  claim result.states <= budget
  claim if result.verdict is :holds and is_sound { is_safe(model, safety) }
  claim if result.verdict is :cut_short and is_sound { is_safe_within(model, safety, within) }
  claim if result.verdict is :violated(run) { safety.is_bad(model, end_of(run)) }
  claim if result.verdict is :violated(_) { not is_safe_within(model, safety, within) }

  // A transition and its guards needn't work in a state that breaks the invariant.
  claim before Transition<State>.outcomes(_, state) { not safety.forbids(model, state) }
  claim before Transition<State>.false_guard(_, state) { not safety.forbids(model, state) }

  var seen = Store<State, Arrival?>.new(budget)
  var is_complete = seen.add_all(model.initial, none), is_cut = false
  only_seeks_stops = safety is :in_stuck_states(_) and within.propositions().is_empty()

  // States are numbered as they're met, so the store is also the queue. When it's full, the states
  // that it has are still examined.
  var id = 0
  while id < seen.size() {
    invariant if is_complete and is_sound {
      has_all(seen.states(), model.initial) and every at in 0..id {
        is_covered(model, safety, extent(within, is_cut), observed, is_reduced, seen.states(), at)
      }
    }

    invariant if is_safe_within(model, safety, within) {
      every state in seen.states() { never_fails(model, safety, within, state) }
    }

    // An invariant comes first, since nothing else has to work in a state that breaks it.
    if safety is :in_every_state(_) and safety.is_broken(model, seen.state(id), false) {
      return violation(model, seen, id)
    }

    // A state isn't left if it's outside `within`, or once the budget has had no room for one. Then
    // it's only asked for a move to tell whether it's a deadlock.
    is_left = is_complete and models.is_true_in(model, seen.state(id), within)
    outcomes = if is_left { model.outcomes(seen.state(id)) } else { [] }
    if safety is :in_stuck_states(_) {
      is_stuck = if is_left {
        outcomes.all(states => states.is_empty())
      } else {
        model.has_no_move(seen.state(id))
      }

      if safety.is_broken(model, seen.state(id), is_stuck) { return violation(model, seen, id) }
    }

    if not is_left {
      proof if is_complete and is_sound {
        prove every at in 0..id {
          is_covered(model, safety, within, observed, is_reduced, seen.states(), at)
        } by {
          covered_within(
            model,
            safety,
            extent(within, is_cut),
            within,
            observed,
            is_reduced,
            seen.states(),
            at,
          )
        }
      }

      is_cut = true
      id += 1
      continue
    }

    // Stuck states are all found whatever is put off. To find where an invariant or `within` is
    // false, some successor has to be still in the queue, so that following those ends in a state
    // that puts nothing off.
    chosen = reducer?.choose(model, seen.state(id), outcomes, transitions => {
      only_seeks_stops or leads_onward(seen, id, outcomes, transitions)
    })

    spec before = seen.states()
    proof if is_safe_within(model, safety, within) {
      successors_never_fail(model, safety, within, before[id])
    }

    if not add_successors(edit seen, id, outcomes, chosen) { is_complete = false }
    prove if is_complete and is_sound {
      every at in 0..=id {
        is_covered(model, safety, extent(within, is_cut), observed, is_reduced, seen.states(), at)
      }
    } by {
      prove every at in 0..id {
        is_covered(model, safety, extent(within, is_cut), observed, is_reduced, seen.states(), at)
      } by {
        stays_covered(
          model,
          safety,
          extent(within, is_cut),
          observed,
          is_reduced,
          before,
          seen.states(),
          at,
        )
      }

      if chosen is some(transitions) {
        covered_by_some(
          model,
          safety,
          extent(within, is_cut),
          observed,
          before,
          seen.states(),
          id,
          transitions,
        )
      }
    }

    id += 1
  }

  proof if is_complete and is_sound {
    exhaustion_is_proof(model, safety, extent(within, is_cut), observed, is_reduced, seen.states())
    if not is_cut { safe_everywhere(model, safety, extent(within, is_cut)) }
  }

  if not is_complete {
    return Finding { verdict: :out_of_budget, states: seen.size() }
  }

  Finding { verdict: if is_cut { :cut_short } else { :holds }, states: seen.size() }
}

// Whether one of these transitions leads to a state that isn't among the first `id + 1`.
fn leads_onward<State: Key + Copy + Owned>(
  seen: Store<State, Arrival?>,
  id: Int,
  outcomes: [List<State>],
  transitions: [Size],
) -> Bool {
  claim if result {
    any transition in transitions {
      transition < outcomes.size
        and any state in outcomes[transition] { is_later(seen.states(), id, state) }
    }
  }

  for transition in transitions {
    for state in outcomes[transition] {
      if not (seen.find(state) is some(found) and found <= id) { return true }
    }
  }

  false
}

// Stores the outcomes of the chosen transitions, or of them all. Returns whether they all fit.
fn add_successors<State: Key + Copy + Owned>(
  edit seen: Store<State, Arrival?>,
  from: Int,
  outcomes: [List<State>],
  chosen: List<Size>?,
) -> Bool {
  claim if result {
    every transition, states in outcomes {
      (chosen is some(transitions) and not transitions.has(transition))
        or has_all(seen.states(), states)
    }
  }

  claim every state in seen.states() {
    (old seen).states().has(state) or any states in outcomes { states.has(state) }
  }

  claim begins_with(seen.states(), (old seen).states()) and seen.budget == old seen.budget

  followed = chosen.map(transitions => BitSet.of(transitions))
  var is_complete = true
  for transition, states in outcomes {
    if followed is some(transitions) and not transitions.has(transition) { continue }
    arrival = Arrival { from: u32(from), transition: u32(transition) }
    if not seen.add_all(states, arrival) { is_complete = false }
  }

  is_complete
}

// Gives the path by which the search reached this bad state.
fn violation<State: Key + Copy + Owned>(
  model: Model<State>,
  seen: Store<State, Arrival?>,
  end: Int,
) -> Finding<State> {
  claim result.verdict is :violated(run) and identical(end_of(run), seen.states()[end])
  claim result.states == seen.size()

  var path = List<Step<State>>(), id = end
  while seen.note(id) is some(arrival) {
    invariant if path.first() is some(step) {
      identical(step.state, seen.states()[end])
    } else {
      id == end
    }

    transition = model.transitions[arrival.transition]
    path.push(Step {
      machine: transition.machine,
      transition: transition.name,
      state: seen.state(id),
    })

    id = arrival.from
  }

  path.reverse()
  Finding {
    verdict: :violated(Counterexample { start: seen.state(id), path }),
    states: seen.size(),
  }
}

// The claims above are written in terms of this definition.

// Until a search meets a state outside `within`, it's the same as one that has no bound.
spec fn extent(within: Formula, is_cut: Bool) -> Formula {
  if is_cut { within } else { :all([]) }
}

// The state isn't stored at `id` or before it.
spec fn is_later<State: Key>(states: [State], id: Int, state: State) -> Bool {
  every at, stored in states { at > id or stored != state }
}
