// A model checker for machines that exchange messages or share variables. It explores every order
// in which they can move.

pub module

import ./src/channel
import ./src/liveness
import ./src/model as models
import ./src/property as properties
import ./src/reduction { Reducer }
import ./src/replay as replays
import ./src/safety
import ./src/store
import ./src/verdict

pub type Model<State> = models.Model<State>
pub type Transition<State> = models.Transition<State>
pub type Footprint = models.Footprint
pub type Condition<State> = models.Condition<State>
pub type Channel<Message: Owned> = channel.Channel<Message>
pub type Property = properties.Property
pub type Fairness = properties.Fairness
pub type ModelError = models.ModelError
pub type Budget = store.Budget
pub type Report<State> = verdict.Report<State>
pub type Verdict<State> = verdict.Verdict<State>
pub type Counterexample<State> = verdict.Counterexample<State>
pub type Ending<State> = verdict.Ending<State>
pub type Step<State> = verdict.Step<State>
pub type Flaw = replays.Flaw

// Searches the model for a run that breaks the property, storing at most `budget` states.
// With `reduce`, it trusts the model's declarations and skips orders that can't matter.
pub fn check<State: Key + Copy + Owned>(
  model: Model<State>,
  property: Property,
  budget: Budget,
  reduce: Bool = true,
) -> Report<State> fails ModelError {
  goal = properties.resolve(model, property)
  report = match goal {
    :safety(required) => {
      reducer = if reduce { some(Reducer.new(model, required.observed())) } else { none }
      safety.search(model, required, reducer, budget)
    }
    :temporal(required, fair_to) => liveness.search(model, required, fair_to, budget)
  }

  if report.verdict is :violated(run) and replays.find_flaw(model, goal, run) is some(flaw) {
    panic("the search found a false counterexample: {flaw}")
  }

  report
}

// Runs a counterexample through the model's functions, and fails unless it breaks the property.
// `check` has already done this for the ones that it returns.
pub fn replay<State: Key + Copy + Owned>(
  model: Model<State>,
  property: Property,
  run: Counterexample<State>,
) fails ModelError | Flaw {
  goal = properties.resolve(model, property)
  if replays.find_flaw(model, goal, run) is some(flaw) { fail flaw }
}
