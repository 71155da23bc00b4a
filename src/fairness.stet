// The fairness that a user can ask for, and the groups of transitions that it comes down to.
import ./model as models { Model, ModelError, Transition }

// A run is weakly fair to a machine unless, from some point on, the machine can always move and
// never does. `weak` asks that for every machine, and `weak_for` for just those that it names.
// `assuming` judges only the runs that keep every assumption in its list, and `strong` is short for
// `assuming([:strong(:each_machine)])`.
pub type Fairness = unfair | weak | weak_for(List<Text>) | strong | assuming(List<Assumption>)

// A run neglects a `weak` assumption if, from some point on, its group is always enabled and never
// moves. It neglects a `strong` one if its group is enabled again and again, and from some point on
// never moves. A run that stops keeps every assumption.
pub type Assumption = weak(Who) | strong(Who)

// A `machine`'s transitions are one group, and so are the (machine, transition) pairs that `group`
// lists. The other two make a separate assumption for each, in the order of the model's
// transitions.
pub type Who = machine(Text) | group(List<(Text, Text)>) | each_machine | each_transition

// Transitions that runs have to be fair to as one. Each is given by its position in the model. The
// assumption is about a `machine` or a `group`.
pub data Group { assumption: Assumption, transitions: List<Size> }

// Fairness whose names have been looked up in a model. `is_assumed` says that it came from one or
// more assumptions, and not from `weak` or `weak_for`.
pub data Demands { groups: List<Group>, is_assumed: Bool }

pub fn Demands.is_empty(self) -> Bool { @groups.is_empty() and not @is_assumed }

pub fn Assumption.is_strong(self) -> Bool { self is :strong(_) }

pub fn Assumption.who(self) -> read Who {
  match self {
    :weak(who) | :strong(who) => who
  }
}

fn Assumption.about(self, take who: Who) -> Assumption {
  if @is_strong() { :strong(who) } else { :weak(who) }
}

// Names the machine or the transitions, as the subject of a sentence.
pub fn Who.subject(self) -> Text {
  match self {
    :machine(name) => name
    :group([(machine, name)]) => "{machine} {name}"
    :group(pairs) => "the group ({pairs.map(((machine, name)) => "{machine} {name}").join(", ")})"
    :each_machine => "a machine"
    :each_transition => "a transition"
  }
}

// Looks up the names that the fairness uses.
pub fn resolve<State: Owned>(model: Model<State>, fairness: Fairness) -> Demands fails ModelError {
  spec is_ready = models.is_well_formed(model)

  claim if succeeds and is_ready { are_demands_of(model, fairness, result) }
  claim if is_ready {
    fails == any written in fairness.assumptions() { not written.who().is_in(model) }
  }

  assumptions = fairness.assumptions()
  groups = Directory.of(model).groups(assumptions)
  match fairness {
    :unfair | :weak | :weak_for(_) => Demands { groups, is_assumed: false }
    :strong | :assuming(_) => Demands {
      groups: without_repeats(groups),
      is_assumed: not assumptions.is_empty(),
    }
  }
}

fn Fairness.assumptions(self) -> List<Assumption> {
  match self {
    :unfair => []
    :weak => [:weak(:each_machine)]
    :weak_for(names) => names.map(name => Assumption.weak(:machine(name)))
    :strong => [:strong(:each_machine)]
    :assuming(listed) => listed
  }
}

// Where a model's transitions are. Both maps are in the order of those transitions.
data Directory { by_machine: Map<Text, List<Size>>, by_pair: Map<(Text, Text), Size> }

fn Directory.of<State: Owned>(model: Model<State>) -> Directory {
  var by_machine = Map<Text, List<Size>>(), by_pair = Map<(Text, Text), Size>()
  for index, transition in model.transitions {
    by_machine.get_or_insert(transition.machine, []).push(index)
    by_pair[(transition.machine, transition.name)] = index
  }

  Directory { by_machine, by_pair }
}

fn Directory.groups(self, assumptions: [Assumption]) -> List<Group> fails ModelError {
  var groups = List<Group>()
  for written in assumptions {
    for who in @each_of(written.who()) {
      groups.push(Group { assumption: written.about(who), transitions: @transitions_of(who) })
    }
  }

  groups
}

fn Directory.each_of(self, who: Who) -> List<Who> {
  match who {
    :each_machine => @by_machine.keys().map(name => Who.machine(name))
    :each_transition => @by_pair.keys().map(pair => Who.group([pair]))
    :machine(_) | :group(_) => [who]
  }
}

// They're in rising order with no repeats, so that equal groups have equal lists.
fn Directory.transitions_of(self, who: Who) -> List<Size> fails ModelError {
  match who {
    :machine(name) => @by_machine.get(name) else fail :unknown_machine(name)
    :group([]) => fail :empty_group
    :group(pairs) => {
      var transitions = pairs.map(pair => @position_of(pair))
      transitions.sort()
      transitions.dedup()
      transitions
    }
    :each_machine | :each_transition => panic("each_of has split these up")
  }
}

fn Directory.position_of(self, pair: (Text, Text)) -> Size fails ModelError {
  (machine, name) = pair
  if not @by_machine.has(machine) { fail :unknown_machine(machine) }
  @by_pair.get(pair) else fail :unknown_transition(machine, name)
}

// A search counts off each group in turn, so a repeat could make it run out of budget. The first is
// the one that's kept, since replay reports that one.
fn without_repeats(groups: [Group]) -> List<Group> {
  var seen = Set<(Bool, List<Size>)>(), kept = List<Group>()
  for group in groups {
    if seen.put((group.assumption.is_strong(), group.transitions)) { kept.push(group) }
  }

  kept
}

// The claims above are written in terms of these definitions.

pub spec fn Group.is_disabled<State: Owned>(self, model: Model<State>, state: State) -> Bool {
  every index, transition in model.transitions {
    not @transitions.has(index) or transition.successors(state).is_empty()
  }
}

pub spec fn Fairness.has_strong(self) -> Bool {
  self is :strong or (self is :assuming(listed) and any written in listed { written is :strong(_) })
}

pub spec fn are_all_weak(groups: [Group]) -> Bool {
  every group in groups { not group.assumption.is_strong() }
}

// There's a group for each assumption that was made, and for no other.
pub spec fn are_demands_of<State: Owned>(
  model: Model<State>,
  fairness: Fairness,
  demands: Demands,
) -> Bool {
  (every group in demands.groups {
    group.is_for(model, group.assumption)
      and is_made(model, fairness.assumptions(), group.assumption)
  })
    and (every single: Assumption {
      if is_made(model, fairness.assumptions(), single) {
        any group in demands.groups { group.is_for(model, single) }
      }
    })
}

// One of the assumptions is this one, or has it among those that it makes for each.
spec fn is_made<State: Owned>(
  model: Model<State>,
  assumptions: [Assumption],
  single: Assumption,
) -> Bool {
  any written in assumptions {
    written.is_strong() == single.is_strong() and written.who().has_part(model, single.who())
  }
}

spec fn Who.has_part<State: Owned>(self, model: Model<State>, part: Who) -> Bool {
  match self {
    :machine(_) | :group(_) => part == self
    :each_machine => part is :machine(name) and has_machine(model, name)
    :each_transition => part is :group([pair]) and has_pair(model, pair)
  }
}

// The group has just the transitions that the assumption names, and is as strong.
spec fn Group.is_for<State: Owned>(self, model: Model<State>, single: Assumption) -> Bool {
  @assumption.is_strong() == single.is_strong() and every index, transition in model.transitions {
    @transitions.has(index) == single.who().names(transition)
  }
}

spec fn Who.names<State: Owned>(self, transition: Transition<State>) -> Bool {
  match self {
    :machine(name) => transition.machine == name
    :group(pairs) => any pair in pairs { is_named(transition, pair) }
    :each_machine | :each_transition => true
  }
}

// The model has all that this names, and a group isn't empty.
spec fn Who.is_in<State: Owned>(self, model: Model<State>) -> Bool {
  match self {
    :machine(name) => has_machine(model, name)
    :group(pairs) => not pairs.is_empty() and every pair in pairs { has_pair(model, pair) }
    :each_machine | :each_transition => true
  }
}

spec fn has_machine<State: Owned>(model: Model<State>, name: Str) -> Bool {
  any transition in model.transitions { transition.machine == name }
}

spec fn has_pair<State: Owned>(model: Model<State>, pair: (Text, Text)) -> Bool {
  any transition in model.transitions { is_named(transition, pair) }
}

spec fn is_named<State: Owned>(transition: Transition<State>, pair: (Text, Text)) -> Bool {
  transition.machine == pair.0 and transition.name == pair.1
}
