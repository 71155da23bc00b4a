// Confirms a counterexample by running it through the user's functions. It uses nothing that a
// search worked out, so that a bug there can't lead to a false alarm.
import ./fairness { Assumption, Group }
import ./formula { Formula }
import ./lasso
import ./meaning { Lasso, is_met, is_reachable }
import ./model as models { Model }
import ./property { Goal, Property }
import ./verdict { Counterexample, Step, end_of }

part proofs/replay

// Why a run isn't a counterexample. Steps are counted from 0, along the path and then the loop.
// An unfair loop gets `unfair_to` under `:weak` and `:weak_for`, and otherwise `neglects`.
pub type Flaw =
  | not_initial
  | impossible_step(Size)
  | wrong_ending
  | unfair_to(Text)
  | property_not_broken
  | neglects(Assumption)

Flaw is Shown {
  fn text(self) -> Text {
    match self {
      :not_initial => "the run doesn't start in an initial state"
      :impossible_step(index) => "the model can't take the step at index {index}"
      :wrong_ending => "the run doesn't end as it says, or as this kind of property needs"
      :unfair_to(machine) => "{machine} can move all through the loop, and never does"
      :property_not_broken => "the run doesn't break the property"
      :neglects(:weak(who)) => "{who.subject()} can move all through the loop, and never does"
      :neglects(:strong(who)) => "{who.subject()} can move somewhere in the loop, and never does"
    }
  }
}

pub fn find_flaw<State: Key + Copy + Owned>(
  model: Model<State>,
  goal: Goal,
  run: Counterexample<State>,
) -> Flaw? {
  spec all_steps = if run.ending is :repeats(cycle) { run.path + cycle } else { run.path }

  // It never clears a run of breaking an invariant when one of its states does, however it ends.
  claim if result is some(:property_not_broken)
      and goal is :safety(safety)
      and safety is :in_every_state(_) {
    not safety.is_bad(model, run.start)
      and every step in all_steps { not safety.is_bad(model, step.state) }
  }

  // It accepts every true counterexample, and nothing else.
  claim (result is none) == is_counterexample(model, goal, run)

  if not model.initial.has(run.start) { return :not_initial }

  steps = if run.ending is :repeats(cycle) { run.path + cycle } else { copy run.path }
  if first_impossible(model, run.start, steps) is some(index) { return :impossible_step(index) }

  end = state_after(run.start, steps, run.path.size)
  is_broken = match (goal, run.ending) {
    (:safety(:in_every_state(required)), :bad_state) => is_ever_false(model, run, required)
    (:safety(:in_stuck_states(required)), :bad_state) =>
      model.has_no_move(end) and not models.is_true_in(model, end, required)
    (:temporal(required, _), :stuck) if model.has_no_move(end) => {
      not is_true_of(model, run, required)
    }
    (:temporal(required, fair_to), :repeats(cycle))
        if cycle.last() is some(last) and last.state == end => {
      if fair_to.first_where(group => is_neglected(model, group, cycle)) is some(group) {
        return :neglects(group.assumption)
      }

      not is_true_of(model, run, required)
    }
    else => return :wrong_ending
  }

  if is_broken { none } else { :property_not_broken }
}

// `weak` and `weak_for` speak of machines and not of assumptions, and so does their flaw.
pub fn in_terms_of(property: Property, take flaw: Flaw) -> Flaw {
  if property is :temporal(_, :weak | :weak_for(_)) and flaw is :neglects(:weak(:machine(name))) {
    return :unfair_to(name)
  }

  flaw
}

// It looks from the end, since that's where a search's counterexample has its bad state.
fn is_ever_false<State: Owned>(
  model: Model<State>,
  run: Counterexample<State>,
  formula: Formula,
) -> Bool {
  claim result == not is_true_throughout(model, run, formula)

  for step in reverse run.path {
    if not models.is_true_in(model, step.state, formula) { return true }
  }

  not models.is_true_in(model, run.start, formula)
}

fn is_true_of<State: Copy + Owned>(
  model: Model<State>,
  run: Counterexample<State>,
  formula: Formula,
) -> Bool {
  claim result == lasso_of(run).word(model).satisfies(formula, 0)

  var states: List<State> = [run.start]
  states.append(run.path.map(step => copy step.state))
  var loop_start = run.path.size
  if run.ending is :repeats(cycle) and not cycle.is_empty() {
    loop_start = states.size
    states.append(cycle.map(step => copy step.state))
  }

  lasso.truths(model, states, loop_start, formula)[0]
}

fn first_impossible<State: Key + Copy + Owned>(
  model: Model<State>,
  start: State,
  steps: [Step<State>],
) -> Size? {
  claim (result is none) == is_walk(model, start, steps)

  for index, step in steps {
    if not can_take(model, state_after(start, steps, index), step) { return index }
  }

  none
}

// The state that the first `count` steps lead to.
fn state_after<State>(start: State, steps: [Step<State>], count: Size) -> read State {
  if count == 0 { start } else { steps[count - 1].state }
}

fn can_take<State: Key + Owned>(model: Model<State>, from: State, step: Step<State>) -> Bool {
  model.transitions.any(transition => {
    transition.machine == step.machine
      and transition.name == step.transition
      and transition.outcomes(from).has(step.state)
  })
}

fn is_neglected<State: Owned>(model: Model<State>, group: Group, cycle: [Step<State>]) -> Bool {
  claim result == not has_its_turn(model, group, cycle)

  match group.assumption {
    :weak(_) =>
      cycle.all(step => not moves_in(model, group, step) and can_move(model, group, step.state))
    :strong(_) => not cycle.any(step => moves_in(model, group, step))
      and cycle.any(step => can_move(model, group, step.state))
  }
}

fn moves_in<State: Owned>(model: Model<State>, group: Group, step: Step<State>) -> Bool {
  claim result == is_step_of(model, group, step)

  group.transitions.any(index => {
    transition = model.transitions[index]
    transition.machine == step.machine and transition.name == step.transition
  })
}

fn can_move<State: Owned>(model: Model<State>, group: Group, state: State) -> Bool {
  claim result == not group.is_disabled(model, state)

  group.transitions.any(index => not model.transitions[index].outcomes(state).is_empty())
}

// The claims above are written in terms of these definitions.

pub spec fn is_counterexample<State: Key + Owned>(
  model: Model<State>,
  goal: Goal,
  run: Counterexample<State>,
) -> Bool {
  steps = if run.ending is :repeats(cycle) { run.path + cycle } else { run.path }
  end = end_of(run)
  model.initial.has(run.start) and is_walk(model, run.start, steps) and match (goal, run.ending) {
    (:safety(:in_every_state(required)), :bad_state) => not is_true_throughout(model, run, required)
    (:safety(safety), :bad_state) => safety.is_bad(model, end)
    (:temporal(required, _), :stuck) =>
      model.is_stuck(end) and not lasso_of(run).word(model).satisfies(required, 0)
    (:temporal(required, fair_to), :repeats(cycle)) => cycle.size > 0
      and cycle[cycle.size - 1].state == end
      and (every group in fair_to { has_its_turn(model, group, cycle) })
      and not lasso_of(run).word(model).satisfies(required, 0)
    else => false
  }
}

// The formula is true in the run's start, and after each step of its path.
pub spec fn is_true_throughout<State: Owned>(
  model: Model<State>,
  run: Counterexample<State>,
  formula: Formula,
) -> Bool {
  model.satisfies(formula, run.start)
    and every step in run.path { model.satisfies(formula, step.state) }
}

// A stuck run stays in its last state, and a loop goes on with its first step.
spec fn lasso_of<State>(run: Counterexample<State>) -> Lasso<State> {
  before = [run.start] + run.path.map(step => step.state)
  if run.ending is :repeats(cycle) and cycle.size > 0 {
    Lasso { states: before + cycle.map(step => step.state), loop_start: before.size }
  } else {
    Lasso { states: before, loop_start: run.path.size }
  }
}

// Each step is an outcome that the transition it names has in the state before.
spec fn is_walk<State: Key + Owned>(
  model: Model<State>,
  start: State,
  steps: [Step<State>],
) -> Bool {
  every index, step in steps {
    any transition in model.transitions {
      transition.machine == step.machine
        and transition.name == step.transition
        and transition.successors(if index == 0 { start } else { steps[index - 1].state })
          .has(step.state)
    }
  }
}

// Somewhere in the loop, the group moves. Or else it has no move to make: in one of the loop's
// states if its assumption is weak, and in all of them if it's strong.
spec fn has_its_turn<State: Owned>(
  model: Model<State>,
  group: Group,
  cycle: [Step<State>],
) -> Bool {
  (any step in cycle { is_step_of(model, group, step) }) or match group.assumption {
    :weak(_) => any step in cycle { group.is_disabled(model, step.state) }
    :strong(_) => every step in cycle { group.is_disabled(model, step.state) }
  }
}

// The step names one of the group's transitions.
spec fn is_step_of<State: Owned>(model: Model<State>, group: Group, step: Step<State>) -> Bool {
  any index, transition in model.transitions {
    group.transitions.has(index)
      and transition.machine == step.machine
      and transition.name == step.transition
  }
}
