// Searches breadth first for a bad state, so without reduction the path to one is as short as can
// be.
import ./meaning { Count, is_reachable, is_reached_in, is_safe }
import ./model { Model }
import ./property { Safety }
import ./reduction { Reducer }
import ./store { Budget, Store, begins_with, has_all }
import ./verdict { Counterexample, Finding, Step }

// How a state was first reached. An initial state has none.
data Arrival { from: u32, transition: u32 }

pub fn search<State: Key + Copy + Owned>(
  model: Model<State>,
  safety: Safety,
  reducer: Reducer?,
  budget: Budget,
) -> Finding<State> {
  claim result.states <= budget
  claim if result.verdict is :holds and reducer is none { is_safe(model, safety) }

  var seen = Store<State, Arrival?>.new(budget)
  var is_complete = seen.add_all(model.initial, none)

  // States are numbered as they're met, so the store is also the queue. When it's full, the states
  // that it has are still examined.
  var id = 0
  while id < seen.size() {
    invariant 0 <= id <= seen.size() and seen.budget == budget
    invariant if is_complete and reducer is none {
      has_all(seen.states(), model.initial)
        and every at in 0..id { is_covered(model, safety, seen.states()[at], seen.states()) }
    }

    outcomes = model.transitions.map(transition => transition.outcomes(seen.state(id)))
    is_stuck = outcomes.all(states => states.is_empty())
    if safety.is_broken(model, seen.state(id), is_stuck) {
      return Finding { verdict: :violated(path_to(model, seen, id)), states: seen.size() }
    }

    prove is_stuck == model.is_stuck(seen.states()[id])

    // Stuck states are all found whatever is put off. For an invariant, some successor has to be
    // still in the queue, so that following those ends in a state that puts nothing off.
    chosen = reducer?.choose(model, seen.state(id), outcomes, transitions => {
      safety is :in_stuck_states(_) or transitions.any(transition => {
        outcomes[transition].any(state => not (seen.find(state) is some(found) and found <= id))
      })
    })

    if not add_successors(edit seen, id, outcomes, chosen) { is_complete = false }
    id += 1
  }

  proof if is_complete and reducer is none { exhaustion_is_proof(model, safety, seen.states()) }
  Finding { verdict: if is_complete { :holds } else { :out_of_budget }, states: seen.size() }
}

// Stores the outcomes of the chosen transitions, or of them all. Returns whether they all fit.
fn add_successors<State: Key + Copy + Owned>(
  edit seen: Store<State, Arrival?>,
  from: Int,
  outcomes: [List<State>],
  chosen: List<Size>?,
) -> Bool {
  claim if result and chosen is none {
    every states in outcomes { has_all(seen.states(), states) }
  }

  claim begins_with(seen.states(), (old seen).states()) and seen.budget == old seen.budget

  var is_complete = true
  for transition, states in outcomes {
    if chosen is some(transitions) and not transitions.has(transition) { continue }
    arrival = Arrival { from: u32(from), transition: u32(transition) }
    if not seen.add_all(states, arrival) { is_complete = false }
  }

  is_complete
}

fn path_to<State: Key + Copy + Owned>(
  model: Model<State>,
  seen: Store<State, Arrival?>,
  end: Int,
) -> Counterexample<State> {
  var path = List<Step<State>>(), id = end
  while seen.note(id) is some(arrival) {
    transition = model.transitions[arrival.transition]
    path.push(Step {
      machine: transition.machine,
      transition: transition.name,
      state: seen.state(id),
    })

    id = arrival.from
  }

  path.reverse()
  Counterexample { start: seen.state(id), path }
}

// The claims above are written in terms of these definitions.

// The state is good, and all of its successors are among `states`.
spec fn is_covered<State: Key + Owned>(
  model: Model<State>,
  safety: Safety,
  state: State,
  states: [State],
) -> Bool {
  not safety.is_bad(model, state)
    and every transition in model.transitions { has_all(states, transition.successors(state)) }
}

proof fn exhaustion_is_proof<State: Key + Owned>(
  model: Model<State>,
  safety: Safety,
  states: [State],
) {
  require has_all(states, model.initial),
    every state in states { is_covered(model, safety, state, states) }
  claim is_safe(model, safety)

  prove every state: State {
    if is_reachable(model, state) { states.has(state) }
  } by {
    unfold is_reachable(model, state)
    prove every steps: Count {
      if is_reached_in(model, state, steps.value) { states.has(state) }
    } by {
      stays_inside(model, safety, states, state, steps.value)
    }
  }
}

proof fn stays_inside<State: Key + Owned>(
  model: Model<State>,
  safety: Safety,
  states: [State],
  state: State,
  steps: Int,
) {
  require has_all(states, model.initial),
    every each in states { is_covered(model, safety, each, states) }
  claim if is_reached_in(model, state, steps) { states.has(state) }

  if steps > 0 {
    prove every from: State {
      if is_reached_in(model, from, steps - 1) { states.has(from) }
    } by {
      stays_inside(model, safety, states, from, steps - 1)
    }
  }
}
