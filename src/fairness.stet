// The fairness that a user can ask for, and the groups of transitions that it comes down to.
import ./model { Model, ModelError }

// A run is weakly fair to a machine unless, from some point on, the machine can always move and
// never does. `weak` asks that for every machine, and `weak_for` for just those that it names.
pub type Fairness = unfair | weak | weak_for(List<Text>)

// Transitions that runs have to be fair to as one. Each is given by its position in the model.
pub data Group { machine: Text, transitions: List<Size> }

// Looks up the names that the fairness uses.
pub fn resolve<State: Owned>(model: Model<State>, fairness: Fairness) -> List<Group>
    fails ModelError {
  claim if succeeds { lists_groups(model, fairness, result) }
  claim fails
    == (fairness is :weak_for(names) and any name in names { not has_machine(model, name) })

  machines = transitions_by_machine(model)
  names: List<Text> = match fairness {
    :unfair => []
    :weak => machines.keys()
    :weak_for(listed) => listed
  }

  if names.first_where(name => not machines.has(name)) is some(name) { fail :unknown_machine(name) }

  names.map(machine => Group { machine, transitions: machines[machine] })
}

// The machines are in the order of their first transitions.
fn transitions_by_machine<State: Owned>(model: Model<State>) -> Map<Text, List<Size>> {
  var machines = Map<Text, List<Size>>()
  for index, transition in model.transitions {
    machines.get_or_insert(transition.machine, []).push(index)
  }

  machines
}

// The claims above are written in terms of these definitions.

pub spec fn Group.is_disabled<State: Owned>(self, model: Model<State>, state: State) -> Bool {
  every index, transition in model.transitions {
    not @transitions.has(index) or transition.successors(state).is_empty()
  }
}

// There's a group for each of the model's machines that fairness was asked for, and no other.
pub spec fn lists_groups<State: Owned>(
  model: Model<State>,
  fairness: Fairness,
  groups: [Group],
) -> Bool {
  (every group in groups { has_machine(model, group.machine) and group.is_of(model) })
    and match fairness {
      :unfair => groups.is_empty()
      :weak => every transition in model.transitions {
        any group in groups { group.machine == transition.machine }
      }
      :weak_for(names) => groups.map(group => group.machine) == names
    }
}

spec fn Group.is_of<State: Owned>(self, model: Model<State>) -> Bool {
  every index, transition in model.transitions {
    @transitions.has(index) == (transition.machine == @machine)
  }
}

spec fn has_machine<State: Owned>(model: Model<State>, name: Str) -> Bool {
  any transition in model.transitions { transition.machine == name }
}
