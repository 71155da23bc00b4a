// How a user describes a system: its initial states, the transitions of its machines, and the
// propositions that properties can mention.
import scan
import ./formula

// Something that's true or false of a state. `reads` names the variables that it depends on. If
// that's left out, it may depend on anything.
pub data Condition<State> { holds: fn(State) -> Bool, reads: List<Text>? = none }

// The variables that a transition's `next` touches. One that it `writes` may be read too.
//
// `sends` and `receives` are for a channel, and promise more than `writes`: the transition only
// adds messages at the back, or only takes them from the front. It may be disabled for want of room
// or of a message, but nothing else that it does may depend on how full the channel is.
pub data Footprint {
  reads: List<Text> = [],
  writes: List<Text> = [],
  sends: List<Text> = [],
  receives: List<Text> = [],
}

// One thing that a machine can do. `next` lists the states that it can lead to. An empty list means
// that it's disabled, and several states mean a choice, all of which are explored. If `touches` is
// left out, it may touch anything.
//
// It's also disabled while one of its `guards` is false, and `next` isn't called then. A guard
// tells the reduction that only a change to what it reads can enable the transition.
pub data Transition<State: Owned> {
  machine: Text,
  name: Text,
  next: fn(State) -> List<State>,
  touches: Footprint? = none,
  guards: List<Condition<State>> = [],
}

pub fn Transition.outcomes(self, state: State) -> List<State> {
  if @guards.all(guard => guard.holds(state)) { @next(state) } else { [] }
}

// `variables` names the parts of a state, for footprints and conditions to refer to. No two may
// overlap.
pub data Model<State: Owned> {
  initial: List<State>,
  transitions: List<Transition<State>> = [],
  propositions: Map<Text, Condition<State>> = Map(),
  variables: List<Text> = [],
}

pub type ModelError =
  | no_initial_state
  | duplicate_transition(Text, Text)
  | bad_proposition_name(Text)
  | bad_formula(scan.ParseError)
  | unknown_machine(Text)
  | unknown_variable(Text)

ModelError is Shown {
  fn text(self) -> Text {
    match self {
      :no_initial_state => "the model has no initial state"
      :duplicate_transition(machine, name) => "{machine} has two transitions named {name}"
      :bad_proposition_name(name) => "a formula couldn't refer to the proposition \"{name}\""
      :bad_formula(error) => "{error.line}:{error.column} of the formula: {error.message}"
      :unknown_machine(name) => "the model has no machine named {name}"
      :unknown_variable(name) => "the model has no variable named {name}"
    }
  }
}

// Every property would hold of a model with no initial state. And a counterexample refers to
// transitions by name, so it couldn't tell two of the same name apart. A proposition named
// `true` or `not ready` would be silently taken for something else. A misspelled variable would
// hide a race from the reduction.
pub fn validate<State: Owned>(model: Model<State>) fails ModelError {
  if model.initial.is_empty() { fail :no_initial_state }

  var names = Set<(Text, Text)>()
  for transition in model.transitions {
    if not names.put((transition.machine, transition.name)) {
      fail :duplicate_transition(transition.machine, transition.name)
    }
  }

  for name, _ in model.propositions {
    if not formula.is_name(name) { fail :bad_proposition_name(name) }
  }

  variables = Set.of(model.variables)
  for name in declared_names(model) {
    if not variables.has(name) { fail :unknown_variable(name) }
  }
}

fn declared_names<State: Owned>(model: Model<State>) -> List<Text> {
  var names = List<Text>()
  for transition in model.transitions {
    if transition.touches is some(touches) {
      names += touches.reads + touches.writes + touches.sends + touches.receives
    }

    for guard in transition.guards { names += guard.reads else [] }
  }

  for _, proposition in model.propositions { names += proposition.reads else [] }
  names
}

// Evaluates a formula on the run that stays in one state, which is the plain meaning of a formula
// that has no temporal operators.
pub fn is_true_in<State: Owned>(model: Model<State>, state: State, asked: formula.Formula) -> Bool {
  match asked {
    :proposition(index) => model.propositions.value_at(index).holds(state)
    :negation(inner) => not is_true_in(model, state, inner)
    :all(parts) => parts.all(part => is_true_in(model, state, part))
    :any(parts) => parts.any(part => is_true_in(model, state, part))
    :next(inner) | :until(_, inner) => is_true_in(model, state, inner)
  }
}
