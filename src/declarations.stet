// What a model's declarations say, in terms of its variables' names. There's no code here.
//
// A variable is given by its name, or is none for the rest of the state, which only what declares
// nothing is taken to touch.
import ./model { Condition, Footprint, Transition }

// The transition changes something that the condition reads.
pub spec fn may_change<State: Owned>(
  transition: Transition<State>,
  condition: Condition<State>,
) -> Bool {
  opaque
  any variable: Text? {
    changes(transition, variable) and depends_on(condition, variable)
  }
}

// The transition changes something that the other touches.
pub spec fn may_enable<State: Owned>(
  transition: Transition<State>,
  other: Transition<State>,
) -> Bool {
  opaque
  any variable: Text? { changes(transition, variable) and touches(other, variable) }
}

// They share a variable that one of them changes, and not just as a sender and a receiver.
pub spec fn may_conflict<State: Owned>(
  first: Transition<State>,
  second: Transition<State>,
) -> Bool {
  opaque
  any variable: Text? { conflict_on(first, second, variable) }
}

pub spec fn conflict_on<State: Owned>(
  first: Transition<State>,
  second: Transition<State>,
  variable: Text?,
) -> Bool {
  touches(first, variable)
    and touches(second, variable)
    and (changes(first, variable) or changes(second, variable))
    and not (only_sends(first, variable) and only_receives(second, variable))
    and not (only_receives(first, variable) and only_sends(second, variable))
}

pub spec fn touches<State: Owned>(transition: Transition<State>, variable: Text?) -> Bool {
  reads(transition, variable) or changes(transition, variable)
}

pub spec fn changes<State: Owned>(transition: Transition<State>, variable: Text?) -> Bool {
  writes(transition, variable) or sends(transition, variable) or receives(transition, variable)
}

spec fn only_sends<State: Owned>(transition: Transition<State>, variable: Text?) -> Bool {
  not (reads(transition, variable)
    or writes(transition, variable)
    or receives(transition, variable))
}

spec fn only_receives<State: Owned>(transition: Transition<State>, variable: Text?) -> Bool {
  not (reads(transition, variable) or writes(transition, variable) or sends(transition, variable))
}

pub spec fn reads<State: Owned>(transition: Transition<State>, variable: Text?) -> Bool {
  (transition.touches is some(footprint) and is_among(variable, footprint.reads))
    or any guard in transition.guards { depends_on(guard, variable) }
}

pub spec fn writes<State: Owned>(transition: Transition<State>, variable: Text?) -> Bool {
  footprint = transition.touches else return true
  is_among(variable, footprint.writes)
    or (may_select(footprint) and (sends(transition, variable) or receives(transition, variable)))
}

// It receives from two different variables, so it may be choosing among its channels.
pub spec fn may_select(footprint: Footprint) -> Bool {
  any first in footprint.receives {
    any second in footprint.receives { first != second }
  }
}

pub spec fn sends<State: Owned>(transition: Transition<State>, variable: Text?) -> Bool {
  transition.touches is some(footprint) and is_among(variable, footprint.sends)
}

pub spec fn receives<State: Owned>(transition: Transition<State>, variable: Text?) -> Bool {
  transition.touches is some(footprint) and is_among(variable, footprint.receives)
}

pub spec fn depends_on<State>(condition: Condition<State>, variable: Text?) -> Bool {
  if condition.reads is some(names) { is_among(variable, names) } else { true }
}

pub spec fn is_among(variable: Text?, names: [Text]) -> Bool {
  variable is some(name) and names.has(name)
}

// A transition that receives from several channels promises just what `plain` does, which lists all
// its channels under `writes`.
pub proof fn select_promises_no_more<State: Owned>(
  select: Transition<State>,
  plain: Transition<State>,
  other: Transition<State>,
  condition: Condition<State>,
) {
  require select.touches is some(own)
    and plain.touches is some(listed)
    and (any name in own.receives { name != own.receives[0] })
    and listed.reads == own.reads
    and listed.writes == own.writes + own.sends + own.receives
    and listed.sends.is_empty()
    and listed.receives.is_empty()
  require identical(select.guards, plain.guards)

  claim may_conflict(select, other) == may_conflict(plain, other)
  claim may_conflict(other, select) == may_conflict(other, plain)
  claim may_enable(select, other) == may_enable(plain, other)
  claim may_enable(other, select) == may_enable(other, plain)
  claim may_change(select, condition) == may_change(plain, condition)
}
