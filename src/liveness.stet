// Checks a temporal formula, by searching for a fair run that its negation's automaton accepts.
import ./automaton { Stride, is_true_at, is_waiting }
import ./fair_cycle
import ./fairness { Group, are_all_weak }
import ./formula { Formula }
import ./honesty { is_honest }
import ./meaning { Lasso, is_reachable, is_true_of_runs, is_true_of_runs_within }
import ./model { Model }
import ./nested_search { Ranking, Vertex }
import ./paths
import ./product { Arc, Product }
import ./question { Question, Turn }
import ./reduction { Reducer }
import ./safety
import ./store { Budget, OutOfBudget }
import ./terms
import ./verdict { Counterexample, Finding, Step, Verdict, step_of }
import ./word as words { Track, Word }

part proofs/liveness, proofs/liveness_reduced

pub fn search<State: Key + Copy + Owned>(
  model: Model<State>,
  required: Formula,
  fair_to: [Group],
  within: Formula,
  take reducer: Reducer?,
  budget: Budget,
) -> Finding<State> {
  spec is_sound = if (old reducer) is some(own) {
    own.is_for(model) and may_reduce(model, required, fair_to, within, own.observed)
  } else {
    true
  }

  claim result.states <= budget
  claim if result.verdict is :holds and is_sound and are_all_weak(fair_to) {
    is_true_of_runs(model, required, fair_to)
  }

  claim if result.verdict is :cut_short and is_sound and are_all_weak(fair_to) {
    is_true_of_runs_within(model, required, fair_to, within)
  }

  if fair_to.any(group => group.assumption.is_strong()) {
    return search_in_full(model, required, fair_to, within, budget)
  }

  var runs = Product.new(model, :negation(required), fair_to, within, reducer, budget)
  outcome = decide(model, edit runs) catch OutOfBudget(_) { :out_of_budget }
  proof if outcome is :holds | :cut_short and is_sound {
    exhaustion_is_proof(runs, model, required, fair_to)
  }

  Finding { verdict: outcome, states: runs.state_count() }
}

fn decide<State: Key + Copy + Owned>(
  model: Model<State>,
  edit runs: Product<State>,
) -> Verdict<State> fails OutOfBudget {
  claim runs.budget() == (old runs).budget()
  claim if succeeds and result is :holds { not runs.is_cut }
  claim if succeeds and result is :holds | :cut_short and (old runs).is_consistent() {
    runs.extends(old runs)
      and runs.is_consistent()
      and any ranking: Ranking { is_exhausted(runs, ranking) }
  }

  roots = runs.roots()
  spec rooted = runs
  seed = nested_search.find_accepting_cycle(edit runs, roots) else {
    prove if (old runs).is_consistent() {
      runs.extends(rooted) and every ranking: Ranking {
        if ranking.rules_out_cycles(runs, roots) { is_exhausted(runs, ranking) }
      }
    }

    return without_cycle(runs)
  }

  // The search's own path wanders, so shorter ones are found among the nodes that it explored.
  (root, path) = shortest_path(edit runs, roots, seed)
  (_, cycle) = shortest_path(edit runs, [seed], seed)
  :violated(run_of(runs.state_at(root), steps_of(model, runs, path), steps_of(model, runs, cycle)))
}

// Strong fairness can't be counted off goal by goal. So this product is given no groups, which also
// makes its size the same whatever is assumed, and they're applied once all of it is known.
fn search_in_full<State: Key + Copy + Owned>(
  model: Model<State>,
  required: Formula,
  fair_to: [Group],
  within: Formula,
  budget: Budget,
) -> Finding<State> {
  claim result.states <= budget

  var runs = Product.new(model, :negation(required), [], within, none, budget)
  outcome = decide_in_full(model, edit runs, fair_to) catch OutOfBudget(_) { :out_of_budget }
  Finding { verdict: outcome, states: runs.state_count() }
}

fn decide_in_full<State: Key + Copy + Owned>(
  model: Model<State>,
  edit runs: Product<State>,
  fair_to: [Group],
) -> Verdict<State> fails OutOfBudget {
  claim runs.budget() == (old runs).budget()

  roots = runs.roots()
  var arcs = List<List<Arc>>()
  while arcs.size < runs.size() { arcs.push(runs.arcs(runs.vertex(arcs.size))) }

  vertices = List.filled_by(runs.size(), id => runs.vertex(id))
  route = fair_cycle.find(vertices, arcs, roots, fair_to, model.transitions.size)
    else return without_cycle(runs)
  (path, cycle) = (steps_of(model, runs, route.path), steps_of(model, runs, route.cycle))
  :violated(run_of(runs.state_at(route.root), path, cycle))
}

// The verdict on a product that's been explored, and has no fair accepting cycle.
fn without_cycle<State: Key + Copy + Owned>(runs: Product<State>) -> Verdict<State> {
  if runs.is_cut { :cut_short } else { :holds }
}

// The automaton may need a lap or two of the model's loop before it repeats too. So for as long as
// the path's last step is also the loop's, the loop is made to begin a step sooner.
fn run_of<State: Key + Copy + Owned>(
  start: State,
  take path: List<Step<State>>,
  take cycle: List<Step<State>>,
) -> Counterexample<State> {
  if cycle.is_empty() { return Counterexample { start, path, ending: :stuck } }

  // The loop begins at this index of `cycle`.
  var entry = 0
  while path.last() is some(step) {
    last = (entry - 1).floor_mod(cycle.size)
    source = if path.size > 1 { path[path.size - 2].state } else { start }
    if step != cycle[last] or source != cycle[(last - 1).floor_mod(cycle.size)].state { break }
    _ = path.pop()
    entry = last
  }

  Counterexample { start, path, ending: :repeats(cycle[entry..] + cycle[..entry]) }
}

// Returns the start that it chose, and the one or more arcs that lead from there to the goal.
fn shortest_path<State: Key + Copy + Owned>(
  edit runs: Product<State>,
  starts: [Vertex],
  goal: Vertex,
) -> (Vertex, List<Arc>) fails OutOfBudget {
  paths.shortest(
    starts,
    from => if runs.is_explored(from) { runs.arcs(from) } else { [] },
    arc => arc.target == goal,
  )
}

// Leaves out the arcs on which a stuck model stays where it is.
fn steps_of<State: Key + Copy + Owned>(
  model: Model<State>,
  runs: Product<State>,
  arcs: [Arc],
) -> List<Step<State>> {
  arcs.filter_map(arc => step_of(model.transitions[try arc.transition], runs.state_at(arc.target)))
}

// The claims above are written in terms of these definitions.

// What reduction takes for granted.
pub spec fn may_reduce<State: Key + Owned>(
  model: Model<State>,
  required: Formula,
  fair_to: [Group],
  within: Formula,
  observed: [Size],
) -> Bool {
  is_honest(model)
    and fair_to.is_empty()
    and required.is_free_of_next()
    and required.mentions_only(observed)
    and within.mentions_only(observed)
}

// The ranking rules out accepting cycles, and has a node for each initial state.
spec fn is_exhausted<State: Key + Copy + Owned>(runs: Product<State>, ranking: Ranking) -> Bool {
  (every id: u32 { ranking.descends_from(runs, id) })
    and every state in runs.question().model.initial {
      any id: u32 {
        ranking.ranks[id] is not none
          and runs.has_place(id)
          and runs.place(id).state == state
          and runs.place(id).owed == runs.first_owed()
      }
    }
}
