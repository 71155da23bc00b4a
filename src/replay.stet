// Confirms a counterexample by running it through the user's functions. It uses nothing that a
// search worked out, so that a bug there can't lead to a false alarm.
import ./model { Model }
import ./property { Safety }
import ./verdict { Counterexample, Step }

// Why a run isn't a counterexample. Steps are counted from 0.
pub type Flaw = not_initial | impossible_step(Size) | property_not_broken

Flaw is Shown {
  fn text(self) -> Text {
    match self {
      :not_initial => "the run doesn't start in an initial state"
      :impossible_step(index) => "the model can't take the step at index {index}"
      :property_not_broken => "the run doesn't break the property"
    }
  }
}

pub fn find_flaw<State: Key + Copy + Owned>(
  model: Model<State>,
  safety: Safety,
  run: Counterexample<State>,
) -> Flaw? {
  if not model.initial.has(run.start) { return :not_initial }
  if first_impossible(model, run.start, run.path) is some(index) { return :impossible_step(index) }

  end = state_after(run.start, run.path, run.path.size)
  if not safety.is_broken(model, end, is_stuck(model, end)) { return :property_not_broken }
  none
}

fn first_impossible<State: Key + Copy + Owned>(
  model: Model<State>,
  start: State,
  steps: [Step<State>],
) -> Size? {
  for index, step in steps {
    if not can_take(model, state_after(start, steps, index), step) { return index }
  }

  none
}

// The state that the first `count` steps lead to.
fn state_after<State>(start: State, steps: [Step<State>], count: Size) -> read State {
  if count == 0 { start } else { steps[count - 1].state }
}

fn can_take<State: Key>(model: Model<State>, from: State, step: Step<State>) -> Bool {
  model.transitions.any(transition => {
    transition.machine == step.machine
      and transition.name == step.transition
      and transition.next(from).has(step.state)
  })
}

fn is_stuck<State>(model: Model<State>, state: State) -> Bool {
  model.transitions.all(transition => transition.next(state).is_empty())
}
