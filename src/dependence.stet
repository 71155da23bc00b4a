// What the user's declarations say about how transitions affect each other.
import bitset { BitSet }
import ./model { Condition, Footprint, Model, Transition }

// Sets of variables, by their positions in the model.
data Usage { reads: BitSet, writes: BitSet, sends: BitSet, receives: BitSet }

fn Usage.changes_any(self, variables: BitSet) -> Bool {
  @writes.has_any(variables) or @sends.has_any(variables) or @receives.has_any(variables)
}

// Whether taking this transition could disable another, or change what that one does. A send can
// enable a receive, and a receive a send, but neither disturbs the other once it's enabled.
fn Usage.disturbs(self, other: Usage) -> Bool {
  @changes_any(other.reads)
    or @changes_any(other.writes)
    or @writes.has_any(other.sends)
    or @sends.has_any(other.sends)
    or @writes.has_any(other.receives)
    or @receives.has_any(other.receives)
}

fn Usage.variables(self) -> BitSet {
  var all = copy @reads
  all.add_all(@writes)
  all.add_all(@sends)
  all.add_all(@receives)
  all
}

// Each set here is of transitions, by their positions in the model.
pub data Relations {
  // Those that can't be swapped with this one when both are enabled.
  conflicts: BitSet,
  // For each guard, those that could make it true.
  guard_enablers: List<BitSet>,
  // Those that could enable this one when its guards are true but its `next` lists nothing.
  enablers: BitSet,
}

// `visible` has the transitions that could change a proposition that the property mentions.
pub data Dependence { relations: List<Relations>, visible: BitSet }

// This compares every pair of transitions, which costs about as much as exploring one state for
// each.
pub fn analyze<State: Owned>(model: Model<State>, observed: [Size]) -> Dependence {
  names = Names { all: Set.of(model.variables) }
  usages = model.transitions.map(transition => names.usage(transition))
  relations = List.filled_by(usages.size, index => {
    usage = usages[index]
    Relations {
      conflicts: positions_where(usages, other => usage.disturbs(other) or other.disturbs(usage)),
      guard_enablers: model.transitions[index].guards.map(
        guard => changers(usages, names.read_by(guard))
      ),
      enablers: changers(usages, usage.variables()),
    }
  })

  var watched = BitSet.new()
  for index in observed {
    watched.add_all(names.read_by(model.propositions.value_at(index)))
  }

  Dependence { relations, visible: changers(usages, watched) }
}

fn changers(usages: [Usage], variables: BitSet) -> BitSet {
  positions_where(usages, usage => usage.changes_any(variables))
}

fn positions_where(usages: [Usage], matches: fn(Usage) -> Bool) -> BitSet {
  var positions = BitSet.new()
  for position, usage in usages {
    if matches(usage) { positions.add(position) }
  }

  positions
}

type Names { all: Set<Text> }

fn Names.set_of(self, names: [Text]) -> BitSet {
  BitSet.of(names.map(name => Size(@all.position(name) else panic("the model has been validated"))))
}

// There's one more than the model names, which stands for the rest of the state.
fn Names.everything(self) -> BitSet { BitSet.new().complement(@all.size + 1) }

fn Names.read_by<State>(self, condition: Condition<State>) -> BitSet {
  if condition.reads is some(names) { @set_of(names) } else { @everything() }
}

fn Names.usage<State: Owned>(self, transition: Transition<State>) -> Usage {
  touches = transition.touches else Footprint {}
  var reads = @set_of(touches.reads)
  for guard in transition.guards { reads.add_all(@read_by(guard)) }
  Usage {
    reads,
    writes: if transition.touches is none { @everything() } else { @set_of(touches.writes) },
    sends: @set_of(touches.sends),
    receives: @set_of(touches.receives),
  }
}
