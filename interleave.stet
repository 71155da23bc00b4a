// A model checker for machines that exchange messages or share variables. It explores every order
// in which they can move.

pub module

import ./src/channel
import ./src/fairness
import ./src/honesty
import ./src/meaning
import ./src/model as models
import ./src/property as properties
import ./src/replay as replays
import ./src/safety
import ./src/search
import ./src/store
import ./src/verdict

pub type Model<State> = models.Model<State>
pub type Transition<State> = models.Transition<State>
pub type Footprint = models.Footprint
pub type Condition<State> = models.Condition<State>
pub type Channel<Message: Owned> = channel.Channel<Message>
pub type Property = properties.Property
pub type Fairness = fairness.Fairness
pub type Assumption = fairness.Assumption
pub type Who = fairness.Who
pub type ModelError = models.ModelError
pub type Budget = store.Budget
pub type Report<State> = verdict.Report<State>
pub type Verdict<State> = verdict.Verdict<State>
pub type Reduction = verdict.Reduction
pub type Counterexample<State> = verdict.Counterexample<State>
pub type Ending<State> = verdict.Ending<State>
pub type Step<State> = verdict.Step<State>
pub type Flaw = replays.Flaw

// Searches the model for a run that breaks the property, storing at most `budget` states.
// With `reduce`, it trusts the model's declarations and skips orders that can't matter,
// unless that would be unsound for this property. It takes no step from a state where the formula
// `within` is false. If a reduced search for a broken invariant runs out of budget, it searches
// again without reduction.
pub fn check<State: Key + Copy + Owned>(
  model: Model<State>,
  property: Property,
  budget: Budget,
  reduce: Bool = true,
  within: Str? = none,
) -> Report<State> fails ModelError {
  claim if succeeds { result.states <= budget }

  // A success means that the property is true. With reduction, that takes honest declarations.
  // Under a strong assumption, it's only tested.
  claim if succeeds
      and result.verdict is :holds
      and not property.assumes_strong()
      and (result.reduction is not :on or honesty.is_honest(model)) {
    meaning.is_met(model, properties.resolve(model, property))
  }

  // A search that's cut short has missed no counterexample that stays within the formula. So if
  // there is one, the verdict is `violated` or `out_of_budget`.
  claim if succeeds
      and result.verdict is :cut_short
      and not property.assumes_strong()
      and (result.reduction is not :on or honesty.is_honest(model)) {
    meaning.is_met_within(
      model,
      properties.resolve(model, property),
      properties.resolve_within(model, within),
    )
  }

  // Reduction is off if it isn't wanted, under fairness, and for a formula that uses `next`.
  claim if succeeds and result.reduction is :on {
    reduce
      and (if property is :temporal(_, asked) { not asked.has_assumptions() })
      and if properties.resolve(model, property) is :temporal(required, fair_to) {
        fair_to.is_empty() and required.is_free_of_next()
      }
  }

  claim succeeds
    == (properties.resolve(model, property) succeeds
      and properties.resolve_within(model, within) succeeds)

  // A counterexample is a true one, and so the property is false. That's checked below, on every
  // call, by a replay that's proved to tell.
  claim if succeeds and result.verdict is :violated(run) {
    replays.is_counterexample(model, properties.resolve(model, property), run)
      and not meaning.is_met(model, properties.resolve(model, property))
  }

  // For the first three properties, it ends in a bad state.
  claim if succeeds
      and result.verdict is :violated(run)
      and properties.resolve(model, property) is :safety(required) {
    required.is_bad(model, verdict.end_of(run))
  }

  // It only runs out of budget on an invariant where a search without reduction finds no fault.
  claim if succeeds
      and properties.resolve(model, property) is :safety(required)
      and required is :in_every_state(_) {
    plain = safety.search(model, required, properties.resolve_within(model, within), none, budget)
    (reduce or result.verdict == plain.verdict)
      and (result.verdict is not :out_of_budget or plain.verdict is not :violated(_))
  }

  goal = properties.resolve(model, property)
  parsed_within = properties.resolve_within(model, within)
  planned = properties.reduction(model, property, goal, reduce)
  (found, reduction) = search.with_second_try(model, goal, parsed_within, planned, budget)
  if found.verdict is :violated(run) and replays.find_flaw(model, goal, run) is some(flaw) {
    panic("the search found a false counterexample: {flaw}")
  }

  proof if found.verdict is :violated(run) { replays.counterexample_refutes(model, goal, run) }
  Report { verdict: found.verdict, states: found.states, reduction, within }
}

// Runs a counterexample through the model's functions, and fails unless it breaks the property.
// Any of its states can break an invariant. `check` has already done this for the ones that it
// returns.
pub fn replay<State: Key + Copy + Owned>(
  model: Model<State>,
  property: Property,
  run: Counterexample<State>,
) fails ModelError | Flaw {
  claim succeeds
    == (properties.resolve(model, property) succeeds
      and replays.is_counterexample(model, properties.resolve(model, property), run))

  // It never clears a run when one of its states breaks the invariant.
  claim if (fails Flaw.property_not_broken)
      and properties.resolve(model, property) is :safety(:in_every_state(required)) {
    replays.is_true_throughout(model, run, required) and run.ending is :bad_state
  }

  goal = properties.resolve(model, property)
  if replays.find_flaw(model, goal, run) is some(flaw) { fail replays.in_terms_of(property, flaw) }
}
