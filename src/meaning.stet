// What it means for a model to have a property. There's no code here: these are the terms in which
// `check` makes its claims.
import ./fairness { Group }
import ./formula { Formula }
import ./model { Model }
import ./property { Goal, Safety }
import ./word { Track, Word }

pub spec fn is_met<State: Key + Owned>(model: Model<State>, goal: Goal) -> Bool {
  match goal {
    :safety(safety) => is_safe(model, safety)
    :temporal(required, fair_to) => is_true_of_runs(model, required, fair_to)
  }
}

// No run of the model, however long, reaches a bad state.
pub spec fn is_safe<State: Key + Owned>(model: Model<State>, safety: Safety) -> Bool {
  every state: State {
    if is_reachable(model, state) { not safety.is_bad(model, state) }
  }
}

// The same as `is_met`, of just the runs that take no step from a state where `within` is false. A
// temporal run never ends, so that's so of all its states.
pub spec fn is_met_within<State: Key + Owned>(
  model: Model<State>,
  goal: Goal,
  within: Formula,
) -> Bool {
  match goal {
    :safety(safety) => is_safe_within(model, safety, within)
    :temporal(required, fair_to) => is_true_of_runs_within(model, required, fair_to, within)
  }
}

pub spec fn is_safe_within<State: Key + Owned>(
  model: Model<State>,
  safety: Safety,
  within: Formula,
) -> Bool {
  every state in model.initial {
    every steps: Count { not can_fail(model, safety, within, state, steps.value) }
  }
}

// A bad state is at most this many steps away, each from a state where `within` is true.
pub spec fn can_fail<State: Key + Owned>(
  model: Model<State>,
  safety: Safety,
  within: Formula,
  state: State,
  steps: Int,
) -> Bool {
  safety.is_bad(model, state)
    or (steps > 0 and model.satisfies(within, state) and any transition in model.transitions {
      any next in transition.successors(state) { can_fail(model, safety, within, next, steps - 1) }
    })
}

pub spec fn is_true_of_runs_within<State: Key + Owned>(
  model: Model<State>,
  required: Formula,
  fair_to: [Group],
  within: Formula,
) -> Bool {
  every run: Lasso<State> {
    if run.is_fair_run_of(model, fair_to) and run.stays_within(model, within) {
      run.word(model).satisfies(required, 0)
    }
  }
}

// A number with no upper limit.
pub spec data Count { value: Int }

pub spec fn is_reachable<State: Key + Owned>(model: Model<State>, state: State) -> Bool {
  opaque
  any steps: Count { is_reached_in(model, state, steps.value) }
}

pub spec fn is_reached_in<State: Key + Owned>(
  model: Model<State>,
  state: State,
  steps: Int,
) -> Bool {
  if steps <= 0 { return model.initial.has(state) }
  any from: State {
    is_reached_in(model, from, steps - 1) and model.has_step(from, state)
  }
}

// The formula is true of every fair run that ends in a loop. If a model has finitely many states,
// and any fair run breaks a formula, then one of this shape does.
pub spec fn is_true_of_runs<State: Key + Owned>(
  model: Model<State>,
  required: Formula,
  fair_to: [Group],
) -> Bool {
  every run: Lasso<State> {
    if run.is_fair_run_of(model, fair_to) { run.word(model).satisfies(required, 0) }
  }
}

// Goes through these states, and back to the one at `loop_start` after the last.
pub spec data Lasso<State> { states: [State], loop_start: Int } where 0 <= loop_start < states.size

pub spec fn Lasso.track(self) -> Track { Track { size: @states.size, loop_start: @loop_start } }

pub spec fn Lasso.word<State: Owned>(self, model: Model<State>) -> Word {
  opaque

  claim result.track == @track()
  claim every at, state in @states {
    every index: Size { result.has(at, index) == model.is_true_of(index, state) }
  }

  indexes = range_list(0, model.propositions.size)
  Word {
    track: @track(),
    letters: @states.map(state => indexes.map(index => model.is_true_of(index, state))),
  }
}

pub spec fn Lasso.is_fair_run_of<State: Key + Owned>(
  self,
  model: Model<State>,
  fair_to: [Group],
) -> Bool {
  model.initial.has(@states[0])
    and (every at in 0..@states.size { @goes_on(model, at) })
    and every group in fair_to { @is_fair_to(model, group) }
}

pub spec fn Lasso.stays_within<State: Owned>(self, model: Model<State>, within: Formula) -> Bool {
  every state in @states { model.satisfies(within, state) }
}

// A lasso doesn't say which transition takes a step, so it's enough that the group can. If several
// groups need the one step, they can take it on different laps.
pub spec fn Lasso.is_fair_to<State: Key + Owned>(self, model: Model<State>, group: Group) -> Bool {
  if group.assumption is :strong(_) {
    (any at in @loop_start..@states.size { @can_take(model, group, at) })
      or every at in @loop_start..@states.size { group.is_disabled(model, @states[at]) }
  } else {
    any at in @loop_start..@states.size { @is_turn_of(model, group, at) }
  }
}

// The run takes one of the model's steps here, or it's stuck and stays where it is.
pub spec fn Lasso.goes_on<State: Key + Owned>(self, model: Model<State>, at: Int) -> Bool {
  require 0 <= at < @states.size

  (from, to) = (@states[at], @states[@track().after(at)])
  model.has_step(from, to) or (model.is_stuck(from) and to == from)
}

// The group can take the run's step here, or it has no move to make.
pub spec fn Lasso.is_turn_of<State: Key + Owned>(
  self,
  model: Model<State>,
  group: Group,
  at: Int,
) -> Bool {
  require 0 <= at < @states.size

  group.is_disabled(model, @states[at]) or @can_take(model, group, at)
}

pub spec fn Lasso.can_take<State: Key + Owned>(
  self,
  model: Model<State>,
  group: Group,
  at: Int,
) -> Bool {
  require 0 <= at < @states.size

  (from, to) = (@states[at], @states[@track().after(at)])
  any index, transition in model.transitions {
    group.transitions.has(index) and transition.successors(from).has(to)
  }
}

pub proof fn start_is_reachable<State: Key + Owned>(model: Model<State>, state: State) {
  require model.initial.has(state)
  claim is_reachable(model, state)
}

pub proof fn step_is_reachable<State: Key + Owned>(model: Model<State>, from: State, to: State) {
  require is_reachable(model, from), model.has_step(from, to)
  claim is_reachable(model, to)

  unfold is_reachable(model, from)
  prove every steps: Count {
    if is_reached_in(model, from, steps.value) { is_reachable(model, to) }
  } by {
    prove is_reached_in(model, from, max(steps.value, 0))
    reached_is_reachable(model, to, Count { value: max(steps.value, 0) + 1 })
  }
}

proof fn reached_is_reachable<State: Key + Owned>(model: Model<State>, state: State, steps: Count) {
  require is_reached_in(model, state, steps.value)
  claim is_reachable(model, state)
}
