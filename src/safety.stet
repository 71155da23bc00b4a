// Searches breadth first for a bad state, so without reduction the path to one is as short as can
// be.
import ./model { Model }
import ./property { Safety }
import ./reduction { Reducer }
import ./store { Budget, Store }
import ./verdict { Counterexample, Finding, Step }

// How a state was first reached. An initial state has none.
data Arrival { from: u32, transition: u32 }

pub fn search<State: Key + Copy + Owned>(
  model: Model<State>,
  safety: Safety,
  reducer: Reducer?,
  budget: Budget,
) -> Finding<State> {
  var seen = Store<State, Arrival?>.new(budget), is_complete = true
  for state in model.initial {
    if seen.add(state, none) is none { is_complete = false }
  }

  // States are numbered as they're met, so the store is also the queue. When it's full, the states
  // that it has are still examined.
  var id = 0
  while id < seen.size() {
    outcomes = model.transitions.map(transition => transition.outcomes(seen.state(id)))
    is_stuck = outcomes.all(states => states.is_empty())
    if safety.is_broken(model, seen.state(id), is_stuck) {
      return Finding { verdict: :violated(path_to(model, seen, id)), states: seen.size() }
    }

    // Stuck states are all found whatever is put off. For an invariant, some successor has to be
    // still in the queue, so that following those ends in a state that puts nothing off.
    chosen = reducer?.choose(model, seen.state(id), outcomes, transitions => {
      safety is :in_stuck_states(_) or transitions.any(transition => {
        outcomes[transition].any(state => not (seen.find(state) is some(found) and found <= id))
      })
    })

    for transition, states in outcomes {
      if chosen is some(transitions) and not transitions.has(transition) { continue }
      arrival = Arrival { from: u32(id), transition: u32(transition) }
      for state in states {
        if seen.add(state, arrival) is none { is_complete = false }
      }
    }

    id += 1
  }

  Finding { verdict: if is_complete { :holds } else { :out_of_budget }, states: seen.size() }
}

fn path_to<State: Key + Copy + Owned>(
  model: Model<State>,
  seen: Store<State, Arrival?>,
  end: Int,
) -> Counterexample<State> {
  var path = List<Step<State>>(), id = end
  while seen.note(id) is some(arrival) {
    transition = model.transitions[arrival.transition]
    path.push(Step {
      machine: transition.machine,
      transition: transition.name,
      state: seen.state(id),
    })

    id = arrival.from
  }

  path.reverse()
  Counterexample { start: seen.state(id), path }
}
