// Searches breadth first for a bad state, so without reduction the path to one is as short as can
// be.
import ./formula { Formula }
import ./honesty { is_honest }
import ./meaning { Count, can_fail, is_reachable, is_reached_in, is_safe, is_safe_within }
import ./model as models { Model, Transition }
import ./property { Safety }
import ./reduction { Reducer, each_chosen, is_ample }
import ./store { Budget, Store, begins_with, has_all }
import ./verdict { Counterexample, Finding, Step, Verdict, end_of, step_of }

part proofs/safety

// How a state was first reached. An initial state has none.
data Arrival { from: u32, transition: u32 }

// How much of the model a search has been able to follow. It's `cut_short` once it has stopped at a
// state outside `within`, and `out_of_budget` once a state hasn't fitted, which outweighs that.
type Coverage = whole | cut_short | out_of_budget

// A search that's under way. States are numbered as they're met, so `seen` is also the queue.
// The methods that run for each state are inline, which saves a few percent on a small model.
type Sweep<State: Key + Copy + Owned> {
  model: read Model<State>,
  safety: read Safety,
  within: read Formula,
  reducer: read Reducer?,
  // Only stuck states are looked for, and `within` is the same in every state.
  only_seeks_stops: Bool,
  seen: Store<State, Arrival?>,
  coverage: Coverage,
}

pub fn search<State: Key + Copy + Owned>(
  model: Model<State>,
  safety: Safety,
  within: Formula,
  reducer: Reducer?,
  budget: Budget,
) -> Finding<State> {
  spec is_sound = can_trust(model, safety, within, reducer)

  claim result.states <= budget
  claim if result.verdict is :holds and is_sound { is_safe(model, safety) }
  claim if result.verdict is :cut_short and is_sound { is_safe_within(model, safety, within) }
  claim if result.verdict is :violated(run) { safety.is_bad(model, end_of(run)) }
  claim if result.verdict is :violated(_) { not is_safe_within(model, safety, within) }

  // A transition and its guards needn't work in a state that breaks the invariant.
  claim before Transition<State>.outcomes(_, state) { not safety.forbids(model, state) }
  claim before Transition<State>.false_guard(_, state) { not safety.forbids(model, state) }

  // Even when the budget has run out, the states that were stored are all examined.
  var sweep = Sweep.new(model, safety, within, reducer, budget), id = 0
  while id < sweep.seen.size() {
    invariant sweep.has_examined(id)

    is_bad = match safety {
      :in_every_state(required) => sweep.examine_for_invariant(id, required)
      :in_stuck_states(required) => sweep.examine_for_deadlock(id, required)
    }

    if is_bad { return violation(model, sweep.seen, id) }
    id += 1
  }

  proof if sweep.is_on_course() {
    exhaustion_is_proof(sweep.survey(), sweep.seen.states())
    if sweep.coverage is :whole { safe_everywhere(model, safety, sweep.survey().within) }
  }

  Finding { verdict: sweep.verdict(), states: sweep.seen.size() }
}

fn Sweep.new(
  model: Model<State>,
  safety: Safety,
  within: Formula,
  reducer: Reducer?,
  budget: Budget,
) -> Sweep<State> {
  var seen = Store<State, Arrival?>.new(budget)
  coverage: Coverage = if seen.add_all(model.initial, none) { :whole } else { :out_of_budget }
  only_seeks_stops = safety is :in_stuck_states(_) and within.propositions().is_empty()
  Sweep { model, safety, within, reducer, only_seeks_stops, seen, coverage }
}

// Returns whether the state breaks the invariant. That's tested first, since nothing else has to
// work in a state that does.
inline fn Sweep.examine_for_invariant(edit self, id: Int, required: Formula) -> Bool {
  if not models.is_true_in(@model, @seen.state(id), required) { return true }

  if @may_step_from(id) { @step_from(id, @model.outcomes(@seen.state(id))) } else { @stop() }
  false
}

// Returns whether the state is a deadlock. One that the search stops at is still asked for a move,
// to tell whether it's really stuck.
inline fn Sweep.examine_for_deadlock(edit self, id: Int, required: Formula) -> Bool {
  var is_stuck = false
  if @may_step_from(id) {
    outcomes = @model.outcomes(@seen.state(id))
    is_stuck = outcomes.all(states => states.is_empty())
    @step_from(id, outcomes)
  } else {
    is_stuck = @model.has_no_move(@seen.state(id))
    @stop()
  }

  is_stuck and not models.is_true_in(@model, @seen.state(id), required)
}

inline fn Sweep.may_step_from(self, id: Int) -> Bool {
  @coverage is not :out_of_budget and models.is_true_in(@model, @seen.state(id), @within)
}

// Takes no step from a state.
fn Sweep.stop(edit self) {
  claim every id in 0..@seen.size() {
    if (old self).is_ready_for(id)
        and (@coverage is :out_of_budget or not @model.satisfies(@within, @seen.states()[id])) {
      @has_examined(id + 1)
    }
  }

  if @coverage is :whole { @coverage = :cut_short }
}

// Stores the state's successors, or as few of them as reduction allows.
inline fn Sweep.step_from(edit self, id: Int, outcomes: [List<State>]) {
  spec was_ready = (old self).is_ready_for(id)
    and (old @model).satisfies(old @within, (old self).seen.states()[id])
    and (old @model).has_outcomes((old self).seen.states()[id], outcomes)

  claim if was_ready { @has_examined(id + 1) }
  claim begins_with(@seen.states(), (old self).seen.states()) and @seen.budget == old @seen.budget

  // Stuck states are all found whatever is put off. To find where an invariant or `within` is
  // false, some successor has to be still in the queue, so that following those ends in a state
  // that puts nothing off.
  chosen = @reducer?.choose(@model, @seen.state(id), outcomes, transitions => {
    @only_seeks_stops or leads_onward(@seen, id, outcomes, transitions)
  })

  spec (survey, before) = (@survey(), @seen.states())
  proof if was_ready and is_safe_within(@model, @safety, @within) {
    successors_never_fail(@model, @safety, @within, before[id])
  }

  if not add_successors(edit @seen, id, outcomes, chosen) { @coverage = :out_of_budget }
  proof if was_ready and @is_on_course() {
    prove survey.are_covered(@seen.states(), id) by {
      stays_covered(survey, before, @seen.states(), id)
    }

    if chosen is some(transitions) {
      covered_by_some(survey, before, @seen.states(), id, transitions)
    }
  }
}

// The verdict once every stored state has been examined, and none was bad.
fn Sweep.verdict(self) -> Verdict<State> {
  match @coverage {
    :whole => :holds
    :cut_short => :cut_short
    :out_of_budget => :out_of_budget
  }
}

// Whether one of these transitions leads to a state that isn't among the first `id + 1`.
fn leads_onward<State: Key + Copy + Owned>(
  seen: Store<State, Arrival?>,
  id: Int,
  outcomes: [List<State>],
  transitions: [Size],
) -> Bool {
  claim if result {
    any transition in transitions {
      transition < outcomes.size
        and any state in outcomes[transition] { is_later(seen.states(), id, state) }
    }
  }

  for transition in transitions {
    for state in outcomes[transition] {
      if not (seen.find(state) is some(found) and found <= id) { return true }
    }
  }

  false
}

// Stores the outcomes of the chosen transitions, or of them all. Returns whether they all fit.
fn add_successors<State: Key + Copy + Owned>(
  edit seen: Store<State, Arrival?>,
  from: Int,
  outcomes: [List<State>],
  chosen: List<Size>?,
) -> Bool {
  claim if result {
    every transition, states in outcomes {
      (chosen is some(transitions) and not transitions.has(transition))
        or has_all(seen.states(), states)
    }
  }

  claim every state in seen.states() {
    (old seen).states().has(state) or any states in outcomes { states.has(state) }
  }

  claim begins_with(seen.states(), (old seen).states()) and seen.budget == old seen.budget

  var all_fit = true
  each_chosen(outcomes, chosen, (transition, states) => {
    arrival = Arrival { from: u32(from), transition: u32(transition) }
    if not seen.add_all(states, arrival) { all_fit = false }
  })

  all_fit
}

// Gives the path by which the search reached this bad state.
fn violation<State: Key + Copy + Owned>(
  model: Model<State>,
  seen: Store<State, Arrival?>,
  end: Int,
) -> Finding<State> {
  claim result.verdict is :violated(run) and identical(end_of(run), seen.states()[end])
  claim result.states == seen.size()

  var path = List<Step<State>>(), id = end
  while seen.note(id) is some(arrival) {
    invariant if path.first() is some(step) {
      identical(step.state, seen.states()[end])
    } else {
      id == end
    }

    path.push(step_of(model.transitions[arrival.transition], seen.state(id)))
    id = arrival.from
  }

  path.reverse()
  Finding {
    verdict: :violated(Counterexample { start: seen.state(id), path }),
    states: seen.size(),
  }
}

// The claims above are written in terms of these definitions.

// What reduction takes for granted.
spec fn can_trust<State: Key + Owned>(
  model: Model<State>,
  safety: Safety,
  within: Formula,
  reducer: Reducer?,
) -> Bool {
  own = reducer else return true
  own.is_for(model)
    and safety.is_watched_by(own.observed)
    and within.mentions_only(own.observed)
    and is_honest(model)
}

// Until a search stops at a state outside `within`, it's the same as one within `true`.
spec fn Sweep.survey(self) -> Survey<State> {
  Survey {
    model: @model,
    safety: @safety,
    within: if @coverage is :whole { :all([]) } else { @within },
    observed: if @reducer is some(own) { own.observed[..] } else { [] },
    is_reduced: @reducer is not none,
  }
}

// The search could still show that the property is true.
spec fn Sweep.is_on_course(self) -> Bool {
  @coverage is not :out_of_budget and can_trust(@model, @safety, @within, @reducer)
}

// This state is the next to be examined, and isn't bad.
spec fn Sweep.is_ready_for(self, id: Int) -> Bool {
  0 <= id < @seen.size() and @has_examined(id) and not @safety.is_bad(@model, @seen.states()[id])
}

// The first `count` states are covered, unless the budget has run out. And every stored state was
// reached within the formula, so it can't lead to a bad one if the property is true there.
spec fn Sweep.has_examined(self, count: Int) -> Bool {
  (if @only_seeks_stops { @safety is :in_stuck_states(_) })
    and (if @is_on_course() {
      has_all(@seen.states(), @model.initial) and @survey().are_covered(@seen.states(), count)
    })
    and if is_safe_within(@model, @safety, @within) {
      every state in @seen.states() { never_fails(@model, @safety, @within, state) }
    }
}

// The state isn't stored at `id` or before it.
spec fn is_later<State: Key>(states: [State], id: Int, state: State) -> Bool {
  every at, stored in states { at > id or stored != state }
}
