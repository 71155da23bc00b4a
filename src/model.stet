// How a user describes a system: its initial states, the transitions of its machines, and the
// propositions that properties can mention.
import scan
import ./formula

// Something that's true or false of a state. `reads` names the variables that it depends on. If
// that's left out, it may depend on anything.
pub data Condition<State> { holds: fn(State) -> Bool, reads: List<Text>? = none }

internal fn Condition.evaluate(self, state: State) -> Bool {
  claim result == @is_true_of(state)

  @call(state)
}

fn Condition.call(self, state: State) -> Bool { @holds(state) }

// The variables that a transition's `next` touches. One that it `writes` may be read too.
//
// `sends` and `receives` are for a channel, and promise more than `writes`: the transition only
// adds messages at the back, or only takes them from the front. It may be disabled for want of room
// or of a message, but nothing else that it does may depend on how full the channel is.
//
// If `receives` names two or more different variables, as a `select` does, the transition is taken
// to write all those in `receives` and `sends`, and promises no more than that. A choice between
// channels to send to, or between one receive and a send, has to say `writes`.
pub data Footprint {
  reads: List<Text> = [],
  writes: List<Text> = [],
  sends: List<Text> = [],
  receives: List<Text> = [],
}

// One thing that a machine can do. `next` lists the states that it can lead to. An empty list means
// that it's disabled, and several states mean a choice, all of which are explored. If `touches` is
// left out, it may touch anything.
//
// It's also disabled while one of its `guards` is false, and `next` isn't called then. A guard
// tells the reduction that only a change to what it reads can enable the transition.
pub data Transition<State: Owned> {
  machine: Text,
  name: Text,
  next: fn(State) -> List<State>,
  touches: Footprint? = none,
  guards: List<Condition<State>> = [],
}

pub fn Transition.outcomes(self, state: State) -> List<State> {
  claim identical(result, @successors(state))

  if @false_guard(state) is none { @call(state) } else { [] }
}

fn Transition.call(self, state: State) -> List<State> { @next(state) }

// The position of the first guard that's false. Those after it aren't tried.
internal fn Transition.false_guard(self, state: State) -> Int? {
  claim result == @guards.find_where(guard => not guard.is_true_of(state))

  @guards.find_where(guard => not guard.evaluate(state))
}

// `variables` names the parts of a state, for footprints and conditions to refer to. No two may
// overlap.
pub data Model<State: Owned> {
  initial: List<State>,
  transitions: List<Transition<State>> = [],
  propositions: Map<Text, Condition<State>> = Map(),
  variables: List<Text> = [],
}

// Lists each transition's outcomes.
internal fn Model.outcomes(self, state: State) -> List<List<State>> {
  claim @has_outcomes(state, result)

  @transitions.map(transition => transition.outcomes(state))
}

// It stops at the first transition that's enabled.
internal fn Model.has_no_move(self, state: State) -> Bool {
  claim result == @is_stuck(state)

  @transitions.all(transition => transition.outcomes(state).is_empty())
}

// A proposition is given by its position.
internal fn Model.evaluate(self, proposition: Size, state: State) -> Bool {
  claim result == @is_true_of(proposition, state)

  @propositions.value_at(proposition).evaluate(state)
}

pub type ModelError =
  | no_initial_state
  | duplicate_transition(Text, Text)
  | bad_proposition_name(Text)
  | bad_formula(scan.ParseError)
  | unknown_machine(Text)
  | unknown_variable(Text)
  | unknown_transition(Text, Text)
  | empty_group

ModelError is Shown {
  fn text(self) -> Text {
    match self {
      :no_initial_state => "the model has no initial state"
      :duplicate_transition(machine, name) => "{machine} has two transitions named {name}"
      :bad_proposition_name(name) => "a formula couldn't refer to the proposition \"{name}\""
      :bad_formula(error) => "{error.line}:{error.column} of the formula: {error.message}"
      :unknown_machine(name) => "the model has no machine named {name}"
      :unknown_variable(name) => "the model has no variable named {name}"
      :unknown_transition(machine, name) => "{machine} has no transition named {name}"
      :empty_group => "an assumption's group has no transitions"
    }
  }
}

// Every property would hold of a model with no initial state. And a counterexample refers to
// transitions by name, so it couldn't tell two of the same name apart. A proposition named
// `true` or `not ready` would be silently taken for something else. A misspelled variable would
// hide a race from the reduction.
pub fn validate<State: Owned>(model: Model<State>) fails ModelError {
  claim succeeds == is_well_formed(model)

  if model.initial.is_empty() { fail :no_initial_state }

  var names = Set<(Text, Text)>()
  for done, transition in model.transitions {
    invariant are_distinct(model.transitions[..done])

    if not names.put((transition.machine, transition.name)) {
      fail :duplicate_transition(transition.machine, transition.name)
    }
  }

  for name, _ in model.propositions {
    if not formula.is_name(name) { fail :bad_proposition_name(name) }
  }

  variables = Set.of(model.variables)
  for name in declared_names(model) {
    if not variables.has(name) { fail :unknown_variable(name) }
  }
}

fn declared_names<State: Owned>(model: Model<State>) -> List<Text> {
  claim every name: Text { result.has(name) == is_declared(model, name) }

  var names = List<Text>()
  for transition in model.transitions {
    if transition.touches is some(touches) {
      names += touches.reads + touches.writes + touches.sends + touches.receives
    }

    for guard in transition.guards { names += guard.reads else [] }
  }

  for _, proposition in model.propositions { names += proposition.reads else [] }
  names
}

// Evaluates a formula on the run that stays in one state, which is the plain meaning of a formula
// that has no temporal operators.
pub fn is_true_in<State: Owned>(model: Model<State>, state: State, asked: formula.Formula) -> Bool {
  claim result == model.satisfies(asked, state)

  match asked {
    :proposition(index) => model.evaluate(index, state)
    :negation(inner) => not is_true_in(model, state, inner)
    :all(parts) => parts.all(part => is_true_in(model, state, part))
    :any(parts) => parts.any(part => is_true_in(model, state, part))
    :next(inner) | :until(_, inner) => is_true_in(model, state, inner)
  }
}

// The claims above are written in terms of these definitions.

// These are opaque so that proofs rest on nothing about the user's functions but their answers.
internal spec fn Condition.is_true_of(self, state: State) -> Bool {
  opaque
  @call(state) returns _ and @call(state)
}

internal spec fn Transition.successors(self, state: State) -> [State] {
  opaque
  if (every guard in @guards { guard.is_true_of(state) }) and @call(state) returns _ {
    @call(state)
  } else {
    []
  }
}

internal spec fn Model.is_true_of(self, proposition: Int, state: State) -> Bool {
  0 <= proposition < @propositions.size and @propositions.value_at(proposition).is_true_of(state)
}

internal spec fn Model.has_step<State: Key + Owned>(self, from: State, to: State) -> Bool {
  any transition in @transitions { transition.successors(from).has(to) }
}

internal spec fn Model.has_outcomes(self, state: State, outcomes: [List<State>]) -> Bool {
  outcomes.size == @transitions.size and every index, transition in @transitions {
    identical(outcomes[index][..], transition.successors(state))
  }
}

internal spec fn Model.is_stuck(self, state: State) -> Bool {
  every transition in @transitions { transition.successors(state).is_empty() }
}

internal spec fn Model.satisfies(self, asked: formula.Formula, state: State) -> Bool {
  match asked {
    :proposition(index) => @is_true_of(index, state)
    :negation(inner) => not @satisfies(inner, state)
    :all(parts) => every part in parts { @satisfies(part, state) }
    :any(parts) => any part in parts { @satisfies(part, state) }
    :next(inner) | :until(_, inner) => @satisfies(inner, state)
  }
}

pub spec fn is_well_formed<State: Owned>(model: Model<State>) -> Bool {
  not model.initial.is_empty()
    and are_distinct(model.transitions)
    and (every name, _ in model.propositions { formula.is_name(name) })
    and every name: Text {
      if is_declared(model, name) { model.variables.has(name) }
    }
}

pub spec fn are_distinct<State: Owned>(transitions: [Transition<State>]) -> Bool {
  every at, transition in transitions {
    every earlier in 0..at {
      transitions[earlier].machine != transition.machine
        or transitions[earlier].name != transition.name
    }
  }
}

// Some footprint, guard or proposition names this variable.
spec fn is_declared<State: Owned>(model: Model<State>, name: Text) -> Bool {
  (any transition in model.transitions { transition.declares(name) })
    or any _, proposition in model.propositions { proposition.declares(name) }
}

spec fn Transition.declares(self, name: Text) -> Bool {
  (@touches is some(touches)
      and (touches.reads.has(name)
        or touches.writes.has(name)
        or touches.sends.has(name)
        or touches.receives.has(name)))
    or any guard in @guards { guard.declares(name) }
}

spec fn Condition.declares(self, name: Text) -> Bool { @reads is some(names) and names.has(name) }
