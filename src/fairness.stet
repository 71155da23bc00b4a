// The fairness that a user can ask for, and the groups of transitions that it comes down to.
import ./model as models { Model, ModelError, Transition }

// A run is weakly fair to a machine unless, from some point on, the machine can always move and
// never does. `weak` asks that for every machine, and `weak_for` for just those that it names.
// `assuming` judges only the runs that keep every assumption in its list, and `strong` is short for
// `assuming([:strong(:each_machine)])`.
pub type Fairness = unfair | weak | weak_for(List<Text>) | strong | assuming(List<Assumption>)

// A run neglects a `weak` assumption if, from some point on, its group is always enabled and never
// moves. It neglects a `strong` one if its group is enabled again and again, and from some point on
// never moves. A run that stops keeps every assumption.
pub type Assumption = weak(Who) | strong(Who)

// A `machine`'s transitions are one group, and so are the (machine, transition) pairs that `group`
// lists. The other two make a separate assumption for each, in the order of the model's
// transitions.
pub type Who = machine(Text) | group(List<(Text, Text)>) | each_machine | each_transition

// Transitions that runs have to be fair to as one. Each is given by its position in the model. The
// assumption is about a `machine` or a `group`.
pub data Group { assumption: Assumption, transitions: List<Size> }

pub fn Assumption.is_strong(self) -> Bool { self is :strong(_) }

pub fn Assumption.who(self) -> read Who {
  match self {
    :weak(who) | :strong(who) => who
  }
}

fn Assumption.about(self, take who: Who) -> Assumption {
  if @is_strong() { :strong(who) } else { :weak(who) }
}

// Names the machine or the transitions, as the subject of a sentence.
pub fn Who.subject(self) -> Text {
  match self {
    :machine(name) => name
    :group([(machine, name)]) => "{machine} {name}"
    :group(pairs) => "the group ({pairs.map(((machine, name)) => "{machine} {name}").join(", ")})"
    :each_machine => "a machine"
    :each_transition => "a transition"
  }
}

// Looks up the names that the fairness uses, and gives the groups that runs have to be fair to.
pub fn resolve<State: Owned>(model: Model<State>, fairness: Fairness) -> List<Group>
    fails ModelError {
  spec is_ready = models.are_distinct(model.transitions)

  claim if succeeds and is_ready { comes_down_to(model, fairness, result) }
  claim if succeeds and not fairness.has_strong() { are_all_weak(result) }
  claim if is_ready { succeeds == fairness.is_in(model) }

  groups = Directory.of(model).groups(model, fairness.assumptions())
  match fairness {
    :unfair | :weak | :weak_for(_) => groups
    :strong | :assuming(_) => without_repeats(groups)
  }
}

// Whether the fairness names no machine and makes no assumption. An assumption counts even in a
// model that has no transitions for it to be about.
pub fn asks_nothing<State: Owned>(model: Model<State>, fairness: Fairness) -> Bool {
  match fairness {
    :unfair => true
    :weak => model.transitions.is_empty()
    :weak_for(names) => names.is_empty()
    :strong => false
    :assuming(listed) => listed.is_empty()
  }
}

fn Fairness.assumptions(self) -> List<Assumption> {
  match self {
    :unfair => []
    :weak => [:weak(:each_machine)]
    :weak_for(names) => names.map(name => Assumption.weak(:machine(name)))
    :strong => [:strong(:each_machine)]
    :assuming(listed) => listed
  }
}

// Where a model's transitions are. Both maps are in the order of those transitions.
data Directory { by_machine: Map<Text, List<Size>>, by_pair: Map<(Text, Text), Size> }

fn Directory.of<State: Owned>(model: Model<State>) -> Directory {
  claim result.lists(model.transitions)

  var by_machine = Map<Text, List<Size>>(), by_pair = Map<(Text, Text), Size>()
  for index, transition in model.transitions {
    invariant lists_machines(by_machine, model.transitions[..index])
    invariant lists_pairs(by_pair, model.transitions[..index])

    by_machine.get_or_insert(transition.machine, []).push(index)
    by_pair[(transition.machine, transition.name)] = index
  }

  Directory { by_machine, by_pair }
}

fn Directory.groups<State: Owned>(
  self,
  model: Model<State>,
  assumptions: [Assumption],
) -> List<Group> fails ModelError {
  spec is_ready = @lists(model.transitions) and models.are_distinct(model.transitions)

  claim if is_ready {
    succeeds == every written in assumptions { written.who().is_in(model) }
  }

  claim if succeeds and is_ready { are_groups_for(model, assumptions, result) }
  claim if succeeds and every written in assumptions { written.who() is :machine(_) } {
    result.map(group => group.assumption) == assumptions
  }

  claim if succeeds and every written in assumptions { written is :weak(_) } {
    are_all_weak(result)
  }

  var groups = List<Group>()
  for written in assumptions { groups.append(@groups_for(model, written)) }

  groups
}

fn Directory.groups_for<State: Owned>(self, model: Model<State>, written: Assumption) -> List<Group>
    fails ModelError {
  spec is_ready = @lists(model.transitions) and models.are_distinct(model.transitions)

  claim if is_ready { succeeds == written.who().is_in(model) }
  claim if succeeds and is_ready { are_groups_for(model, [written], result) }
  claim if succeeds and written.who() is :machine(_) {
    result is [only] and only.assumption == written
  }

  claim if succeeds and written is :weak(_) { are_all_weak(result) }

  match written.who() {
    :machine(name) => [
      Group {
        assumption: written,
        transitions: @by_machine.get(name) else fail :unknown_machine(name),
      },
    ]
    :group(pairs) => [Group { assumption: written, transitions: @positions_of(pairs) }]
    :each_machine => @by_machine.map((name, transitions) => Group {
      assumption: written.about(:machine(name)),
      transitions,
    })
    :each_transition => @by_pair.map((pair, position) => Group {
      assumption: written.about(:group([pair])),
      transitions: [position],
    })
  }
}

// They're in rising order with no repeats, as a machine's are, so that equal groups have equal
// lists.
fn Directory.positions_of(self, pairs: [(Text, Text)]) -> List<Size> fails ModelError {
  claim succeeds
    == (not pairs.is_empty()
      and every pair in pairs { @by_machine.has(pair.0) and @by_pair.has(pair) })
  claim if succeeds {
    every index: Size {
      result.has(index) == any pair in pairs { @by_pair.get(pair) == index }
    }
  }

  if pairs.is_empty() { fail :empty_group }

  var positions = List<Size>()
  for pair in pairs {
    if not @by_machine.has(pair.0) { fail :unknown_machine(pair.0) }
    positions.push(@by_pair.get(pair) else fail :unknown_transition(pair.0, pair.1))
  }

  positions.sort()
  positions.dedup()
  positions
}

// A search counts off each group in turn, so a repeat could make it run out of budget. The first is
// the one that's kept, since replay reports that one.
fn without_repeats(groups: [Group]) -> List<Group> {
  claim every group in result { groups.has(group) }
  claim every group in groups {
    any other in result { other.is_like(group) }
  }

  var seen = Set<(Bool, List<Size>)>(), kept = List<Group>()
  for group in groups {
    invariant every key in seen {
      any other in kept { other.key() == key }
    }

    if seen.put(group.key()) { kept.push(group) }
  }

  kept
}

fn Group.key(self) -> (Bool, List<Size>) { (@assumption.is_strong(), @transitions) }

// The claims above are written in terms of these definitions.

pub spec fn Group.is_disabled<State: Owned>(self, model: Model<State>, state: State) -> Bool {
  every index, transition in model.transitions {
    not @transitions.has(index) or transition.successors(state).is_empty()
  }
}

pub spec fn Fairness.has_assumptions(self) -> Bool {
  self is :strong or (self is :assuming(listed) and not listed.is_empty())
}

pub spec fn Fairness.has_strong(self) -> Bool {
  self is :strong or (self is :assuming(listed) and any written in listed { written is :strong(_) })
}

pub spec fn are_all_weak(groups: [Group]) -> Bool {
  every group in groups { group.assumption is :weak(_) }
}

// There's a group for each assumption that was made, and for no other.
pub spec fn comes_down_to<State: Owned>(
  model: Model<State>,
  fairness: Fairness,
  groups: [Group],
) -> Bool {
  match fairness {
    :unfair => groups.is_empty()
    :weak => are_groups_for(model, [:weak(:each_machine)], groups)
    :weak_for(names) => groups.size == names.size and every at, group in groups {
      group.assumption == :weak(:machine(names[at])) and group.is_for(model, group.assumption)
    }
    :strong => are_groups_for(model, [:strong(:each_machine)], groups)
    :assuming(assumptions) => are_groups_for(model, assumptions, groups)
  }
}

spec fn are_groups_for<State: Owned>(
  model: Model<State>,
  assumptions: [Assumption],
  groups: [Group],
) -> Bool {
  (every group in groups {
    group.is_for(model, group.assumption)
      and any written in assumptions { written.makes(model, group.assumption) }
  })
    and every written in assumptions {
      every single: Assumption {
        if written.makes(model, single) {
          any group in groups { group.is_for(model, single) }
        }
      }
    }
}

// The single assumption is this one, or one of those that it stands for.
spec fn Assumption.makes<State: Owned>(self, model: Model<State>, single: Assumption) -> Bool {
  (self is :strong(_)) == (single is :strong(_)) and @who().has_part(model, single.who())
}

spec fn Who.has_part<State: Owned>(self, model: Model<State>, part: Who) -> Bool {
  match self {
    :machine(_) | :group(_) => part == self
    :each_machine => part is :machine(name) and has_machine(model, name)
    :each_transition => part is :group([pair]) and has_pair(model, pair)
  }
}

// The group has just the transitions that the assumption names, and is as strong.
spec fn Group.is_for<State: Owned>(self, model: Model<State>, single: Assumption) -> Bool {
  (@assumption is :strong(_)) == (single is :strong(_))
    and every index, transition in model.transitions {
      @transitions.has(index) == single.who().names(transition)
    }
}

spec fn Who.names<State: Owned>(self, transition: Transition<State>) -> Bool {
  match self {
    :machine(name) => transition.machine == name
    :group(pairs) => any pair in pairs { is_named(transition, pair) }
    :each_machine | :each_transition => true
  }
}

spec fn Group.is_like(self, other: Group) -> Bool {
  (@assumption is :strong(_)) == (other.assumption is :strong(_))
    and @transitions == other.transitions
}

pub spec fn Fairness.is_in<State: Owned>(self, model: Model<State>) -> Bool {
  match self {
    :unfair | :weak | :strong => true
    :weak_for(names) => every name in names { has_machine(model, name) }
    :assuming(assumptions) => every written in assumptions { written.who().is_in(model) }
  }
}

// The model has all that this names, and a group isn't empty.
spec fn Who.is_in<State: Owned>(self, model: Model<State>) -> Bool {
  match self {
    :machine(name) => has_machine(model, name)
    :group(pairs) => not pairs.is_empty() and every pair in pairs { has_pair(model, pair) }
    :each_machine | :each_transition => true
  }
}

spec fn has_machine<State: Owned>(model: Model<State>, name: Str) -> Bool {
  any transition in model.transitions { transition.machine == name }
}

spec fn has_pair<State: Owned>(model: Model<State>, pair: (Text, Text)) -> Bool {
  any transition in model.transitions { is_named(transition, pair) }
}

spec fn is_named<State: Owned>(transition: Transition<State>, pair: (Text, Text)) -> Bool {
  transition.machine == pair.0 and transition.name == pair.1
}

spec fn Directory.lists<State: Owned>(self, transitions: [Transition<State>]) -> Bool {
  lists_machines(@by_machine, transitions) and lists_pairs(@by_pair, transitions)
}

spec fn lists_machines<State: Owned>(
  by_machine: Map<Text, List<Size>>,
  transitions: [Transition<State>],
) -> Bool {
  (every index, transition in transitions {
    by_machine.get(transition.machine) is some(own) and own.has(index)
  })
    and every name, own in by_machine {
      not own.is_empty() and every index in own {
        index < transitions.size and transitions[index].machine == name
      }
    }
}

spec fn lists_pairs<State: Owned>(
  by_pair: Map<(Text, Text), Size>,
  transitions: [Transition<State>],
) -> Bool {
  (every transition in transitions { by_pair.has((transition.machine, transition.name)) })
    and every pair, index in by_pair {
      index < transitions.size and is_named(transitions[index], pair)
    }
}

// Fairness asks nothing exactly if it makes no assumption and comes down to no groups.
pub proof fn nothing_asked_means_no_groups<State: Owned>(
  model: Model<State>,
  fairness: Fairness,
  groups: [Group],
) {
  require comes_down_to(model, fairness, groups)
  claim asks_nothing(model, fairness) == (groups.is_empty() and not fairness.has_assumptions())

  // Under `:weak`, the first machine would have a group.
  if model.transitions.first() is some(first) {
    prove Assumption.weak(:each_machine).makes(model, :weak(:machine(first.machine)))
  }
}
