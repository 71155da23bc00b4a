// How a user describes a system: its initial states, the transitions of its machines, and the
// propositions that properties can mention.
import scan
import ./formula

// Something that's true or false of a state.
pub data Condition<State> { holds: fn(State) -> Bool }

// One thing that a machine can do. `next` lists the states that it can lead to. An empty list means
// that it's disabled, and several states mean a choice, all of which are explored.
pub data Transition<State> { machine: Text, name: Text, next: fn(State) -> List<State> }

pub data Model<State> {
  initial: List<State>,
  transitions: List<Transition<State>> = [],
  propositions: Map<Text, Condition<State>> = Map(),
}

pub type ModelError =
  | no_initial_state
  | duplicate_transition(Text, Text)
  | bad_proposition_name(Text)
  | bad_formula(scan.ParseError)
  | unknown_machine(Text)

ModelError is Shown {
  fn text(self) -> Text {
    match self {
      :no_initial_state => "the model has no initial state"
      :duplicate_transition(machine, name) => "{machine} has two transitions named {name}"
      :bad_proposition_name(name) => "a formula couldn't refer to the proposition \"{name}\""
      :bad_formula(error) => "{error.line}:{error.column} of the formula: {error.message}"
      :unknown_machine(name) => "the model has no machine named {name}"
    }
  }
}

// Every property would hold of a model with no initial state. And a counterexample refers to
// transitions by name, so it couldn't tell two of the same name apart. A proposition
// named `true` or `not ready` would be silently taken for something else.
pub fn validate<State>(model: Model<State>) fails ModelError {
  if model.initial.is_empty() { fail :no_initial_state }

  var names = Set<(Text, Text)>()
  for transition in model.transitions {
    if not names.put((transition.machine, transition.name)) {
      fail :duplicate_transition(transition.machine, transition.name)
    }
  }

  for name, _ in model.propositions {
    if not formula.is_name(name) { fail :bad_proposition_name(name) }
  }
}

// Evaluates a formula on the run that stays in one state, which is the plain meaning of a formula
// that has no temporal operators.
pub fn is_true_in<State>(model: Model<State>, state: State, asked: formula.Formula) -> Bool {
  match asked {
    :proposition(index) => model.propositions.value_at(index).holds(state)
    :negation(inner) => not is_true_in(model, state, inner)
    :all(parts) => parts.all(part => is_true_in(model, state, part))
    :any(parts) => parts.any(part => is_true_in(model, state, part))
    :next(inner) | :until(_, inner) => is_true_in(model, state, inner)
  }
}
