// A model checker for machines that exchange messages or share variables. It explores every order
// in which they can move.

pub module

import ./src/model as models
import ./src/property as properties
import ./src/safety
import ./src/store
import ./src/verdict

pub type Model<State> = models.Model<State>
pub type Transition<State> = models.Transition<State>
pub type Condition<State> = models.Condition<State>
pub type Property = properties.Property
pub type ModelError = models.ModelError
pub type Budget = store.Budget
pub type Report<State> = verdict.Report<State>
pub type Verdict<State> = verdict.Verdict<State>
pub type Counterexample<State> = verdict.Counterexample<State>
pub type Step<State> = verdict.Step<State>

// Searches the model for a run that breaks the property, storing at most `budget` states.
pub fn check<State: Key + Copy + Owned>(
  model: Model<State>,
  property: Property,
  budget: Budget,
) -> Report<State> fails ModelError {
  safety.search(model, properties.resolve(model, property), budget)
}
