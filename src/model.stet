// How a user describes a system: its initial states, and the transitions of its machines.

// One thing that a machine can do. `next` lists the states that it can lead to. An empty list means
// that it's disabled, and several states mean a choice, all of which are explored.
pub data Transition<State> { machine: Text, name: Text, next: fn(State) -> List<State> }

pub data Model<State> { initial: List<State>, transitions: List<Transition<State>> = [] }

pub type ModelError = no_initial_state | duplicate_transition(Text, Text)

ModelError is Shown {
  fn text(self) -> Text {
    match self {
      :no_initial_state => "the model has no initial state"
      :duplicate_transition(machine, name) => "{machine} has two transitions named {name}"
    }
  }
}

// Every property would hold of a model with no initial state. And a counterexample refers to
// transitions by name, so it couldn't tell two of the same name apart.
pub fn validate<State>(model: Model<State>) fails ModelError {
  if model.initial.is_empty() { fail :no_initial_state }

  var names = Set<(Text, Text)>()
  for transition in model.transitions {
    if not names.put((transition.machine, transition.name)) {
      fail :duplicate_transition(transition.machine, transition.name)
    }
  }
}
