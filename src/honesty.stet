// What it means for a model's declarations to be honest. The claims about reduction suppose this,
// and nothing checks it. There's no code here.
import ./declarations { may_change, may_conflict, may_enable }
import ./meaning { is_reachable }
import ./model { Condition, Model, Transition }

pub spec fn is_honest<State: Key + Owned>(model: Model<State>) -> Bool {
  opaque
  every from: State {
    if is_reachable(model, from) {
      every index, taken in model.transitions {
        every to in taken.successors(from) { is_honest_step(model, index, from, to) }
      }
    }
  }
}

// A step doesn't change a condition, enable a transition or interfere with one, unless the
// declarations say that it may.
pub spec fn is_honest_step<State: Key + Owned>(
  model: Model<State>,
  index: Int,
  from: State,
  to: State,
) -> Bool {
  require 0 <= index < model.transitions.size

  taken = model.transitions[index]
  (every at in 0..model.propositions.size {
    respects(taken, model.propositions.value_at(at), from, to)
  })
    and every at, other in model.transitions {
      (every guard in other.guards { respects(taken, guard, from, to) })
        and if other.successors(from).is_empty() {
          may_enable(taken, other) or other.successors(to).is_empty()
        } else {
          at == index or may_conflict(other, taken) or commutes(taken, other, from, to)
        }
    }
}

spec fn respects<State: Owned>(
  taken: Transition<State>,
  condition: Condition<State>,
  from: State,
  to: State,
) -> Bool {
  may_change(taken, condition) or condition.is_true_of(to) == condition.is_true_of(from)
}

// Whatever `other` can do after this step of `taken`, it can do before it, and the other way round.
pub spec fn commutes<State: Key + Owned>(
  taken: Transition<State>,
  other: Transition<State>,
  from: State,
  to: State,
) -> Bool {
  (every end in other.successors(to) {
    any middle in other.successors(from) { taken.successors(middle).has(end) }
  })
    and every middle in other.successors(from) {
      any end in other.successors(to) { taken.successors(middle).has(end) }
    }
}

// Leaving every declaration off is safe.
pub proof fn undeclared_is_honest<State: Key + Owned>(model: Model<State>) {
  require every transition in model.transitions {
    transition.touches is none and every guard in transition.guards { guard.reads is none }
  }

  require every at in 0..model.propositions.size { model.propositions.value_at(at).reads is none }
  claim is_honest(model)
}
