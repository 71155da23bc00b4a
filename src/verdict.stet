// What a search reports.
import ./model { Transition }

// A machine took a transition, which led to `state`.
pub data Step<State> { machine: Text, transition: Text, state: State }

pub fn step_of<State: Owned>(transition: Transition<State>, take state: State) -> Step<State> {
  Step { machine: transition.machine, transition: transition.name, state }
}

// What follows a counterexample's path.
// - `bad_state`: nothing more is needed, as it ends in a deadlock or has a state that breaks an
//   invariant. In a search's counterexample, that's its last state.
// - `stuck`: no machine can move, so the system stays in that state forever.
// - `repeats`: these steps lead back to that state, and are taken again and again.
pub type Ending<State> = bad_state | stuck | repeats(List<Step<State>>)

// A run that breaks a property.
pub data Counterexample<State> {
  start: State,
  path: List<Step<State>>,
  ending: Ending<State> = :bad_state,
}

// The state that a run's path leads to.
pub spec fn end_of<State>(run: Counterexample<State>) -> State {
  if run.path.last() is some(step) { step.state } else { run.start }
}

// `holds` is only given after a complete search. `out_of_budget` says nothing about the property.
// `cut_short` says that no counterexample stays `within` the formula, and nothing of other runs.
pub type Verdict<State> = holds | violated(Counterexample<State>) | out_of_budget | cut_short

// What a search found, and how many of the model's states it stored.
pub data Finding<State> { verdict: Verdict<State>, states: Size }

// Whether a search used partial-order reduction, or else why not. `off_for_budget` is for a broken
// invariant that was found without it, after a search with it had run out of budget.
pub table Reduction | description: Str {
  on                | "with reduction"
  off_by_request    | "without reduction"
  off_for_next      | "without reduction, because the formula uses next"
  off_for_fairness  | "without reduction, because of fairness"
  off_for_budget    | "without reduction"
}

// `states` is how many of the model's states were stored. `within` is as the caller wrote it.
pub data Report<State> {
  verdict: Verdict<State>,
  states: Size,
  reduction: Reduction,
  within: Text? = none,
}

Report<State: Shown> is Shown {
  fn text(self) -> Text {
    var details = "{@states.with_noun("state", "states")}, {@reduction.description}"
    if @within is some(formula) { details += ", within {formula}" }
    match @verdict {
      :holds => "holds ({details})"
      :violated(run) => "violated ({details})\n{run}"
      :out_of_budget => "unknown, as the budget ran out ({details})"
      :cut_short => "unknown, as the search was cut short ({details})"
    }
  }
}

Counterexample<State: Shown> is Shown {
  fn text(self) -> Text {
    ending = match @ending {
      :bad_state => ""
      :stuck => "\n  and then no machine can move"
      :repeats(cycle) => "\n  and then again and again:{lines(cycle)}"
    }

    "  start: {@start}{lines(@path)}{ending}"
  }
}

fn lines<State: Shown>(steps: [Step<State>]) -> Text {
  steps.map(step => "\n  {step.machine} {step.transition}: {step.state}").join("")
}
