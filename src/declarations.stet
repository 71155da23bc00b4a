// What a model's declarations say, in terms of its variables' names. There's no code here.
//
// A variable is given by its name, or is none for the rest of the state, which only what declares
// nothing is taken to touch.
import ./model { Condition, Transition }

// The transition changes something that the condition reads.
pub spec fn may_change<State: Owned>(
  transition: Transition<State>,
  condition: Condition<State>,
) -> Bool {
  opaque
  any variable: Text? {
    changes(transition, variable) and depends_on(condition, variable)
  }
}

// The transition changes something that the other touches.
pub spec fn may_enable<State: Owned>(
  transition: Transition<State>,
  other: Transition<State>,
) -> Bool {
  opaque
  any variable: Text? { changes(transition, variable) and touches(other, variable) }
}

// They share a variable that one of them changes, and not just as a sender and a receiver.
pub spec fn may_conflict<State: Owned>(
  first: Transition<State>,
  second: Transition<State>,
) -> Bool {
  opaque
  any variable: Text? { conflict_on(first, second, variable) }
}

pub spec fn conflict_on<State: Owned>(
  first: Transition<State>,
  second: Transition<State>,
  variable: Text?,
) -> Bool {
  touches(first, variable)
    and touches(second, variable)
    and (changes(first, variable) or changes(second, variable))
    and not (only_sends(first, variable) and only_receives(second, variable))
    and not (only_receives(first, variable) and only_sends(second, variable))
}

pub spec fn touches<State: Owned>(transition: Transition<State>, variable: Text?) -> Bool {
  reads(transition, variable) or changes(transition, variable)
}

pub spec fn changes<State: Owned>(transition: Transition<State>, variable: Text?) -> Bool {
  writes(transition, variable) or sends(transition, variable) or receives(transition, variable)
}

spec fn only_sends<State: Owned>(transition: Transition<State>, variable: Text?) -> Bool {
  not (reads(transition, variable)
    or writes(transition, variable)
    or receives(transition, variable))
}

spec fn only_receives<State: Owned>(transition: Transition<State>, variable: Text?) -> Bool {
  not (reads(transition, variable) or writes(transition, variable) or sends(transition, variable))
}

pub spec fn reads<State: Owned>(transition: Transition<State>, variable: Text?) -> Bool {
  (transition.touches is some(footprint) and is_among(variable, footprint.reads))
    or any guard in transition.guards { depends_on(guard, variable) }
}

pub spec fn writes<State: Owned>(transition: Transition<State>, variable: Text?) -> Bool {
  if transition.touches is some(footprint) { is_among(variable, footprint.writes) } else { true }
}

pub spec fn sends<State: Owned>(transition: Transition<State>, variable: Text?) -> Bool {
  transition.touches is some(footprint) and is_among(variable, footprint.sends)
}

pub spec fn receives<State: Owned>(transition: Transition<State>, variable: Text?) -> Bool {
  transition.touches is some(footprint) and is_among(variable, footprint.receives)
}

pub spec fn depends_on<State>(condition: Condition<State>, variable: Text?) -> Bool {
  if condition.reads is some(names) { is_among(variable, names) } else { true }
}

pub spec fn is_among(variable: Text?, names: [Text]) -> Bool {
  variable is some(name) and names.has(name)
}
