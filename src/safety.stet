// Searches breadth first for a bad state, so the path to one is as short as can be.
import ./model { Model }
import ./property { Safety }
import ./store { Budget, Store }
import ./verdict { Counterexample, Report, Step }

// How a state was first reached. An initial state has none.
data Arrival { from: u32, transition: u32 }

pub fn search<State: Key + Copy + Owned>(
  model: Model<State>,
  safety: Safety,
  budget: Budget,
) -> Report<State> {
  var seen = Store<State, Arrival?>.new(budget), is_complete = true
  for state in model.initial {
    if seen.add(state, none) is none { is_complete = false }
  }

  // States are numbered as they're met, so the store is also the queue. When it's full, the states
  // that it has are still examined.
  var id = 0
  while id < seen.size() {
    outcomes = model.transitions.map(transition => transition.outcomes(seen.state(id)))
    is_stuck = outcomes.all(states => states.is_empty())
    if safety.is_broken(model, seen.state(id), is_stuck) {
      return Report { verdict: :violated(path_to(model, seen, id)), states: seen.size() }
    }

    for transition, states in outcomes {
      arrival = Arrival { from: u32(id), transition: u32(transition) }
      for state in states {
        if seen.add(state, arrival) is none { is_complete = false }
      }
    }

    id += 1
  }

  Report { verdict: if is_complete { :holds } else { :out_of_budget }, states: seen.size() }
}

fn path_to<State: Key + Copy + Owned>(
  model: Model<State>,
  seen: Store<State, Arrival?>,
  end: Int,
) -> Counterexample<State> {
  var path = List<Step<State>>(), id = end
  while seen.note(id) is some(arrival) {
    transition = model.transitions[arrival.transition]
    path.push(Step {
      machine: transition.machine,
      transition: transition.name,
      state: seen.state(id),
    })

    id = arrival.from
  }

  path.reverse()
  Counterexample { start: seen.state(id), path }
}
