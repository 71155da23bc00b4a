// Why no bad state is reachable once every stored state has been examined.
part of safety

spec data Chosen { transitions: [Size] }

// What a search is asked, and what its reduction watches.
spec data Survey<State: Key + Owned> {
  model: Model<State>,
  safety: Safety,
  within: Formula,
  observed: [Size],
  is_reduced: Bool,
}

// The first `count` states are each covered.
spec fn Survey.are_covered(self, states: [State], count: Int) -> Bool {
  every at in 0..count { @is_covered(states, at) }
}

// The state at this position is good, and its successors are stored: all of them, or those of an
// ample set. It needs none if it's outside `within`.
spec fn Survey.is_covered(self, states: [State], at: Int) -> Bool {
  opaque
  0 <= at < states.size
    and not @safety.is_bad(@model, states[at])
    and (not @model.satisfies(@within, states[at])
      or (every transition in @model.transitions {
        has_all(states, transition.successors(states[at]))
      })
      or (@is_reduced and any chosen: Chosen { @is_covered_by(states, at, chosen) }))
}

spec fn Survey.is_covered_by(self, states: [State], at: Int, selection: Chosen) -> Bool {
  require 0 <= at < states.size

  chosen = selection.transitions
  is_ample(@model, @observed, states[at], chosen)
    and (every index in chosen {
      has_all(states, @model.transitions[index].successors(states[at]))
    })
    and (@safety is :in_stuck_states(_) or has_later_successor(@model, states, at, chosen))
}

spec fn has_later_successor<State: Key + Owned>(
  model: Model<State>,
  states: [State],
  at: Int,
  chosen: [Size],
) -> Bool {
  require 0 <= at < states.size

  any index in chosen {
    index < model.transitions.size
      and any state in model.transitions[index].successors(states[at]) {
        is_later(states, at, state)
      }
  }
}

proof fn covered_by_some<State: Key + Owned>(
  survey: Survey<State>,
  before: [State],
  states: [State],
  at: Int,
  chosen: List<Size>,
) {
  spec model = survey.model

  require survey.is_reduced, 0 <= at < before.size, begins_with(states, before)
  require not survey.safety.is_bad(model, before[at])
  require is_ample(model, survey.observed, before[at], chosen)
  require every index in chosen {
    has_all(states, model.transitions[index].successors(before[at]))
  }

  require survey.safety is :in_stuck_states(_) or has_later_successor(model, before, at, chosen)

  claim survey.is_covered(states, at)

  prove survey.is_covered_by(states, at, Chosen { transitions: chosen })
}

proof fn stays_covered<State: Key + Owned>(
  survey: Survey<State>,
  before: [State],
  states: [State],
  count: Int,
) {
  require begins_with(states, before), survey.are_covered(before, count)
  claim survey.are_covered(states, count)

  prove every at in 0..count { survey.is_covered(states, at) } by {
    prove every chosen: Chosen {
      if survey.is_covered_by(before, at, chosen) { survey.is_covered_by(states, at, chosen) }
    }
  }
}

// No path from this state that stays within the formula reaches a bad one.
spec fn never_fails<State: Key + Owned>(
  model: Model<State>,
  safety: Safety,
  within: Formula,
  state: State,
) -> Bool {
  opaque

  claim if result { not safety.is_bad(model, state) }
  claim if is_safe_within(model, safety, within) and model.initial.has(state) { result }

  not safety.is_bad(model, state)
    and every steps: Count { not can_fail(model, safety, within, state, steps.value) }
}

proof fn successors_never_fail<State: Key + Owned>(
  model: Model<State>,
  safety: Safety,
  within: Formula,
  state: State,
) {
  require never_fails(model, safety, within, state), model.satisfies(within, state)
  claim every transition in model.transitions {
    every next in transition.successors(state) { never_fails(model, safety, within, next) }
  }

  prove every steps: Count {
    every transition in model.transitions {
      every next in transition.successors(state) {
        not can_fail(model, safety, within, next, steps.value)
      }
    }
  } by {
    longer = Count { value: max(steps.value, 0) + 1 }
    prove not can_fail(model, safety, within, state, longer.value)
  }
}

// What a complete search leaves behind.
spec fn Survey.is_exhausted(self, states: [State]) -> Bool {
  has_all(states, @model.initial)
    and (not @is_reduced
      or (is_honest(@model)
        and @safety.is_watched_by(@observed)
        and @within.mentions_only(@observed)))
    and @are_covered(states, states.size)
}

proof fn exhaustion_is_proof<State: Key + Owned>(survey: Survey<State>, states: [State]) {
  spec (model, safety, within) = (survey.model, survey.safety, survey.within)

  require survey.is_exhausted(states)

  claim is_safe_within(model, safety, within)

  prove every state in model.initial {
    every steps: Count { not can_fail(model, safety, within, state, steps.value) }
  } by {
    if states.find(state) is some(at) {
      meaning.start_is_reachable(model, state)
      stored_cannot_fail(survey, states, at, max(steps.value, 0))
    }
  }
}

// Every run stays within `true`.
proof fn safe_everywhere<State: Key + Owned>(model: Model<State>, safety: Safety, within: Formula) {
  require within is :all([]), is_safe_within(model, safety, within)
  claim is_safe(model, safety)

  prove every state: State {
    if is_reachable(model, state) { not safety.is_bad(model, state) }
  } by {
    prove every steps: Count {
      if is_reached_in(model, state, steps.value) { not can_fail(model, safety, within, state, 0) }
    } by {
      reached_cannot_fail(model, safety, within, state, steps.value, 0)
    }
  }
}

proof fn reached_cannot_fail<State: Key + Owned>(
  model: Model<State>,
  safety: Safety,
  within: Formula,
  state: State,
  behind: Int,
  ahead: Int,
) {
  require within is :all([]),
    is_safe_within(model, safety, within),
    is_reached_in(model, state, behind),
    ahead >= 0
  decreases behind
  claim not can_fail(model, safety, within, state, ahead)

  if behind > 0 {
    prove every from: State {
      if is_reached_in(model, from, behind - 1) {
        not can_fail(model, safety, within, from, ahead + 1)
      }
    } by {
      reached_cannot_fail(model, safety, within, from, behind - 1, ahead + 1)
    }
  }
}

// Each stored successor is either closer to a bad state, or as close and later in the store.
proof fn stored_cannot_fail<State: Key + Owned>(
  survey: Survey<State>,
  states: [State],
  at: Int,
  steps: Int,
) {
  spec (model, safety, within) = (survey.model, survey.safety, survey.within)

  require survey.is_exhausted(states)
  require 0 <= at < states.size, is_reachable(model, states[at]), steps >= 0
  decreases (steps, states.size - at)

  claim not can_fail(model, safety, within, states[at], steps)

  if steps > 0 {
    prove every to, state in states {
      if model.has_step(states[at], state) { not can_fail(model, safety, within, state, steps - 1) }
    } by {
      meaning.step_is_reachable(model, states[at], state)
      stored_cannot_fail(survey, states, to, steps - 1)
    }

    prove every to, state in states {
      if to > at and model.has_step(states[at], state) {
        not can_fail(model, safety, within, state, steps)
      }
    } by {
      stored_cannot_fail(survey, states, to, steps)
    }

    prove every chosen: Chosen {
      if survey.is_reduced and survey.is_covered_by(states, at, chosen) {
        not can_fail(model, safety, within, states[at], steps)
      }
    } by {
      // Each chosen successor is stored, so none is closer. And one is later, so it isn't as close.
      prove not some_get_closer(model, safety, within, states[at], chosen.transitions, steps)
        and not all_stay_as_close(model, safety, within, states[at], chosen.transitions, steps)
      if can_fail(model, safety, within, states[at], steps) {
        chosen_can_fail(
          model,
          safety,
          within,
          survey.observed,
          states[at],
          chosen.transitions,
          steps,
        )
      }
    }
  }
}

spec fn some_get_closer<State: Key + Owned>(
  model: Model<State>,
  safety: Safety,
  within: Formula,
  state: State,
  chosen: [Size],
  steps: Int,
) -> Bool {
  steps > 0 and any index in chosen {
    index < model.transitions.size and any next in model.transitions[index].successors(state) {
      can_fail(model, safety, within, next, steps - 1)
    }
  }
}

spec fn all_stay_as_close<State: Key + Owned>(
  model: Model<State>,
  safety: Safety,
  within: Formula,
  state: State,
  chosen: [Size],
  steps: Int,
) -> Bool {
  safety is :in_every_state(_) and every index in chosen {
    index < model.transitions.size and every next in model.transitions[index].successors(state) {
      can_fail(model, safety, within, next, steps)
    }
  }
}

spec fn stay_within<State: Owned>(
  model: Model<State>,
  within: Formula,
  state: State,
  chosen: [Size],
) -> Bool {
  every index in chosen {
    index < model.transitions.size
      and every next in model.transitions[index].successors(state) { model.satisfies(within, next) }
  }
}

// If a path to a bad state has a chosen step, that can be moved to the front. If it has none, it
// can be followed just as well after any chosen step. A path to a stuck state always has one.
proof fn chosen_can_fail<State: Key + Owned>(
  model: Model<State>,
  safety: Safety,
  within: Formula,
  observed: [Size],
  state: State,
  chosen: [Size],
  steps: Int,
) {
  require is_honest(model),
    safety.is_watched_by(observed),
    within.mentions_only(observed),
    is_reachable(model, state)
  require is_ample(model, observed, state, chosen),
    can_fail(model, safety, within, state, steps),
    steps >= 0
  decreases steps
  claim some_get_closer(model, safety, within, state, chosen, steps)
    or all_stay_as_close(model, safety, within, state, chosen, steps)

  if safety.is_bad(model, state) {
    if safety is :in_every_state(required) {
      prove every index in chosen {
        every next in model.transitions[index].successors(state) { safety.is_bad(model, next) }
      } by {
        same_propositions_same_truth(model, required, state, next)
      }
    }
  } else {
    prove stay_within(model, within, state, chosen) by {
      prove every index in chosen {
        every next in model.transitions[index].successors(state) { model.satisfies(within, next) }
      } by {
        reduction.chosen_is_unseen(model, observed, state, chosen, index, next)
        same_propositions_same_truth(model, within, state, next)
      }
    }

    prove every index, transition in model.transitions {
      every next in transition.successors(state) {
        if can_fail(model, safety, within, next, steps - 1) {
          some_get_closer(model, safety, within, state, chosen, steps)
            or all_stay_as_close(model, safety, within, state, chosen, steps)
        }
      }
    } by {
      if not chosen.has(index) {
        meaning.step_is_reachable(model, state, next)
        reduction.others_can_wait(model, observed, state, chosen, index, next)
        chosen_can_fail(model, safety, within, observed, next, chosen, steps - 1)
        swap_back(model, safety, within, state, chosen, index, next, steps)
      }
    }
  }
}

proof fn swap_back<State: Key + Owned>(
  model: Model<State>,
  safety: Safety,
  within: Formula,
  state: State,
  chosen: [Size],
  index: Int,
  next: State,
  steps: Int,
) {
  require 0 <= index < model.transitions.size, steps > 0, stay_within(model, within, state, chosen)
  require every member in chosen {
    member < model.transitions.size
      and honesty.commutes(model.transitions[index], model.transitions[member], state, next)
  }

  claim if some_get_closer(model, safety, within, next, chosen, steps - 1) {
    some_get_closer(model, safety, within, state, chosen, steps)
  }

  claim if all_stay_as_close(model, safety, within, next, chosen, steps - 1) {
    all_stay_as_close(model, safety, within, state, chosen, steps)
  }
}

pub proof fn same_propositions_same_truth<State: Owned>(
  model: Model<State>,
  asked: Formula,
  first: State,
  second: State,
) {
  require every index: Size {
    if asked.mentions(index) {
      model.is_true_of(index, first) == model.is_true_of(index, second)
    }
  }

  claim model.satisfies(asked, first) == model.satisfies(asked, second)

  if asked is :negation(inner) | :next(inner) | :until(_, inner) {
    same_propositions_same_truth(model, inner, first, second)
  }

  if asked is :all(parts) | :any(parts) {
    prove every part in parts {
      model.satisfies(part, first) == model.satisfies(part, second)
    } by {
      same_propositions_same_truth(model, part, first, second)
    }
  }
}
