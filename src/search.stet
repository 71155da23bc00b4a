// Chooses the search that a goal needs, and tries again where reduction may have hidden a fault.
import ./formula { Formula }
import ./liveness
import ./model { Model }
import ./property { Goal }
import ./reduction as reductions { Reducer }
import ./safety
import ./store { Budget }
import ./verdict { Finding, Reduction }

// Reduction can spend the whole budget on one machine, and put off a fault that's close by. So an
// invariant gets a second search without it, which only counts if it finds a fault. Also returns
// the reduction of the search that counts.
pub fn with_second_try<State: Key + Copy + Owned>(
  model: Model<State>,
  goal: Goal,
  within: Formula,
  reduction: Reduction,
  budget: Budget,
) -> (Finding<State>, Reduction) {
  first = once(model, goal, within, reduction, budget)
  if reduction is :on and first.verdict is :out_of_budget and goal is :safety(:in_every_state(_)) {
    second = once(model, goal, within, :off_for_budget, budget)
    if second.verdict is :violated(_) { return (second, :off_for_budget) }
  }

  (first, reduction)
}

fn once<State: Key + Copy + Owned>(
  model: Model<State>,
  goal: Goal,
  within: Formula,
  reduction: Reduction,
  budget: Budget,
) -> Finding<State> {
  // `within` is watched too, or the order that's kept might leave it where a skipped one doesn't.
  observed = goal.observed() + within.propositions()
  reducer = if reduction is :on { some(Reducer.new(model, observed)) } else { none }
  match goal {
    :safety(required) => safety.search(model, required, within, reducer, budget)
    :temporal(required, fair_to) =>
      liveness.search(model, required, fair_to, within, reducer, budget)
  }
}
