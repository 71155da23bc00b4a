// What the user's declarations say about how transitions affect each other.
import bitset { BitSet }
import ./declarations { may_change, may_conflict, may_enable }
import ./model { Condition, Footprint, Model, Transition }

// Sets of variables, by their positions in the model.
data Usage { reads: BitSet, writes: BitSet, sends: BitSet, receives: BitSet }

fn Usage.changes_any(self, variables: BitSet) -> Bool {
  @writes.has_any(variables) or @sends.has_any(variables) or @receives.has_any(variables)
}

// Whether taking this transition could disable another, or change what that one does. A send can
// enable a receive, and a receive a send, but neither disturbs the other once it's enabled.
fn Usage.disturbs(self, other: Usage) -> Bool {
  @changes_any(other.reads)
    or @changes_any(other.writes)
    or @writes.has_any(other.sends)
    or @sends.has_any(other.sends)
    or @writes.has_any(other.receives)
    or @receives.has_any(other.receives)
}

fn Usage.variables(self) -> BitSet {
  var all = copy @reads
  all.add_all(@writes)
  all.add_all(@sends)
  all.add_all(@receives)
  all
}

// Each set here is of transitions, by their positions in the model.
pub data Relations {
  // Those that can't be swapped with this one when both are enabled.
  conflicts: BitSet,
  // For each guard, those that could make it true.
  guard_enablers: List<BitSet>,
  // Those that could enable this one when its guards are true but its `next` lists nothing.
  enablers: BitSet,
}

// `visible` has the transitions that could change a proposition that the property mentions.
pub data Dependence { relations: List<Relations>, visible: BitSet }

// This compares every pair of transitions, which costs about as much as exploring one state for
// each.
pub fn analyze<State: Owned>(model: Model<State>, observed: [Size]) -> Dependence {
  claim result.misses_nothing(model, observed)

  names = Names { all: Set.of(model.variables) }
  usages = model.transitions.map(transition => names.usage(transition))
  prove names.describes_all(usages, model.transitions)
  relations =
    List.filled_by(usages.size, index => names.relations(usages, model.transitions, index))

  var visible = BitSet.new()
  for index in observed {
    visible.add_all(names.changers(usages, model.transitions, model.propositions.value_at(index)))
  }

  Dependence { relations, visible }
}

fn Names.relations<State: Owned>(
  self,
  usages: [Usage],
  transitions: [Transition<State>],
  index: Size,
) -> Relations {
  spec is_described = @describes_all(usages, transitions)

  claim if is_described { result.misses_nothing(transitions, transitions[index]) }

  usage = usages[index]
  variables = usage.variables()
  conflicts = positions_where(usages, other => usage.disturbs(other) or other.disturbs(usage))
  prove every at, other in transitions {
    if is_described and may_conflict(transitions[index], other) { conflicts.has(at) }
  }

  enablers = positions_where(usages, other => other.changes_any(variables))
  prove every at, other in transitions {
    if is_described and may_enable(other, transitions[index]) { enablers.has(at) }
  }

  guard_enablers = transitions[index].guards.map(guard => @changers(usages, transitions, guard))
  Relations { conflicts, guard_enablers, enablers }
}

fn Names.changers<State: Owned>(
  self,
  usages: [Usage],
  transitions: [Transition<State>],
  condition: Condition<State>,
) -> BitSet {
  claim if @describes_all(usages, transitions) { has_changers(result, transitions, condition) }

  variables = @read_by(condition)
  positions_where(usages, usage => usage.changes_any(variables))
}

fn positions_where(usages: [Usage], matches: fn(Usage) -> Bool) -> BitSet {
  claim every position, usage in usages { result.has(position) == matches(usage) }

  var positions = BitSet.new()
  for position, usage in usages {
    invariant every at in 0..usages.size {
      positions.has(at) == (at < position and matches(usages[at]))
    }

    if matches(usage) { positions.add(position) }
  }

  positions
}

type Names { all: Set<Text> }

fn Names.set_of(self, names: [Text]) -> BitSet {
  claim every variable: Text? {
    if declarations.is_among(variable, names) { result.has(@number(variable)) }
  }

  BitSet.of(names.map(name => Size(@all.position(name) else panic("the model has been validated"))))
}

// There's one more than the model names, which stands for the rest of the state.
fn Names.everything(self) -> BitSet { BitSet.new().complement(@all.size + 1) }

fn Names.read_by<State>(self, condition: Condition<State>) -> BitSet {
  claim every variable: Text? {
    if declarations.depends_on(condition, variable) { result.has(@number(variable)) }
  }

  if condition.reads is some(names) { @set_of(names) } else { @everything() }
}

fn Names.usage<State: Owned>(self, transition: Transition<State>) -> Usage {
  claim @describes(result, transition)

  touches = transition.touches else Footprint {}
  var reads = @set_of(touches.reads)
  for guard in transition.guards { reads.add_all(@read_by(guard)) }
  Usage {
    reads,
    writes: if transition.touches is none { @everything() } else { @set_of(touches.writes) },
    sends: @set_of(touches.sends),
    receives: @set_of(touches.receives),
  }
}

// The claims above are written in terms of these definitions.

// Each set has all the transitions that the declarations say it should.
pub spec fn Dependence.misses_nothing<State: Owned>(
  self,
  model: Model<State>,
  observed: [Size],
) -> Bool {
  @relations.size == model.transitions.size
    and (every at, transition in model.transitions {
      @relations[at].misses_nothing(model.transitions, transition)
    })
    and every watched in observed {
      watched < model.propositions.size
        and has_changers(@visible, model.transitions, model.propositions.value_at(watched))
    }
}

pub spec fn Relations.misses_nothing<State: Owned>(
  self,
  transitions: [Transition<State>],
  own: Transition<State>,
) -> Bool {
  (every at, other in transitions {
    if may_conflict(own, other) { @conflicts.has(at) }
  })
    and (every at, other in transitions {
      if may_enable(other, own) { @enablers.has(at) }
    })
    and @guard_enablers.size == own.guards.size
    and every at, guard in own.guards { has_changers(@guard_enablers[at], transitions, guard) }
}

pub spec fn has_changers<State: Owned>(
  set: BitSet,
  transitions: [Transition<State>],
  condition: Condition<State>,
) -> Bool {
  every at, transition in transitions {
    if may_change(transition, condition) { set.has(at) }
  }
}

spec fn Names.number(self, variable: Text?) -> Int {
  claim 0 <= result <= @all.size

  if variable is some(name) and @all.position(name) is some(position) {
    position
  } else {
    @all.size
  }
}

spec fn Names.describes_all<State: Owned>(
  self,
  usages: [Usage],
  transitions: [Transition<State>],
) -> Bool {
  usages.size == transitions.size
    and every at, transition in transitions { @describes(usages[at], transition) }
}

spec fn Names.describes<State: Owned>(self, usage: Usage, transition: Transition<State>) -> Bool {
  every variable: Text? {
    (if declarations.reads(transition, variable) { usage.reads.has(@number(variable)) })
      and (if declarations.writes(transition, variable) { usage.writes.has(@number(variable)) })
      and (if declarations.sends(transition, variable) { usage.sends.has(@number(variable)) })
      and (if declarations.receives(transition, variable) { usage.receives.has(@number(variable)) })
  }
}
