// The model's states and the moves between them, worked out as a temporal search needs them. The
// moves are kept, because that search comes back to a state many times.
//
// Keeping them also makes the reduced graph the same whatever state the automaton is in, and in the
// inner search as in the outer. Reducing the product instead can lose runs (Siegel, "What's Wrong
// with On-the-Fly Partial Order Reduction", 2019).
import ./formula { Formula }
import ./model as models { Model }
import ./ledger { Ledger }
import ./reduction { Reducer, each_chosen, is_ample }
import ./store { Budget, OutOfBudget, Store }

part proofs/state_graph

pub data Move { transition: u32, target: u32 }

// Where a state's moves are in `StateGraph.moves`, and whether `expand` is following them now.
data Span { start: Size, end: Size, is_on_path: Bool, chosen: ProofOnly<List<Size>?> }

type Task = enter(u32) | leave(u32)

pub type StateGraph<State: Key + Copy + Owned> {
  pub readonly model: read Model<State>,
  pub readonly within: read Formula,
  pub readonly reducer: Reducer?,
  states: Store<State, Span?>,
  moves: List<Move> = [],
  pub readonly ledger: ProofOnly<Ledger<State>>,
}

pub fn StateGraph.new(
  model: Model<State>,
  within: Formula,
  take reducer: Reducer?,
  budget: Budget,
) -> StateGraph<State> {
  claim result.budget() == budget and result.stored().is_empty()
  claim identical(result.model, model) and identical(result.reducer, reducer)
  claim identical(result.within, within)
  claim if reducer is none or (reducer is some(own) and own.is_for(model)) { result.is_valid() }

  StateGraph {
    model,
    within,
    reducer,
    states: Store.new(budget),
    ledger: proof_only(Ledger<State> { entries: [] }),
  }
}

pub fn StateGraph.size(self) -> Size { @states.size() }

pub fn StateGraph.state(self, id: u32) -> read State {
  claim id < @stored().size and identical(result, @stored()[id])

  @states.state(id)
}

// Whether the search may take a step from this state.
pub fn StateGraph.is_within(self, state: State) -> Bool {
  models.is_true_in(@model, state, @within)
}

pub fn StateGraph.add(edit self, state: State) -> u32 fails OutOfBudget {
  claim @grew_from(old self)
  claim if succeeds { result < @stored().size and @stored()[result] == state }
  claim if (old self).is_valid() { @is_valid() }

  spec before = self
  id = @states.add(state, none)
  proof if before.is_consistent() { stays_consistent(before, self) }
  u32(id else fail OutOfBudget {})
}

// Works out a state's moves, if that's not been done.
//
// Every cycle needs a state with all of its moves, or a transition could be put off forever. So the
// moves of a reduced state are followed at once, depth first, and none may lead back to that path.
pub fn StateGraph.expand(edit self, root: u32) fails OutOfBudget {
  spec was_valid = (old self).is_valid()

  claim @grew_from(old self)
  claim if succeeds and was_valid { @is_valid() and @is_expanded(root) }

  if @states.note(root) is not none { return }

  var tasks: List<Task> = [:enter(root)]
  while tasks.pop() is some(task) {
    invariant @grew_from(old self)
    invariant if was_valid {
      @is_consistent()
        and @is_path(tasks)
        and (@status(root) is not :unexpanded or tasks.has(:enter(root)))
    }

    spec (before, rest) = (self, tasks)
    prove if was_valid { before.is_path(rest + [task]) }
    match task {
      :enter(id) => if @states.note(id) is none {
        if @add_moves(id) is :full {
          @finish(id)
        } else {
          tasks.push(:leave(id))
          queue_targets(edit tasks, @moves_from(id))
        }
      }
      :leave(id) => {
        proof if was_valid { top_can_finish(before, rest, id) }
        @finish(id)
      }
    }

    proof if was_valid { path_goes_on(before, rest, task, self, tasks) }
  }
}

fn queue_targets(edit tasks: List<Task>, moves: [Move]) {
  claim tasks == old tasks + moves.map(move => Task.enter(move.target))

  for move in moves { tasks.push(:enter(move.target)) }
}

type Expansion = full | reduced

// Leaves the state on the path.
fn StateGraph.add_moves(edit self, id: u32) -> Expansion fails OutOfBudget {
  spec was_ready = (old self).is_consistent() and (old self).status(id) is :unexpanded

  claim @grew_from(old self)
  claim if succeeds and was_ready {
    @is_consistent() and @only_changed(old self, id) and @status(id) is :on_path
  }

  claim if succeeds and was_ready {
    if result is :full {
      @chosen(id) is none
    } else {
      every move in @moves_of(id) { @status(move.target) is not :on_path }
    }
  }

  spec before = self
  outcomes = @model.outcomes(@state(id))
  chosen = @reducer?.choose(
    @model,
    @state(id),
    outcomes,
    transitions => @can_follow(id, outcomes, transitions),
  )

  start = @moves.size
  push_moves(edit @states, edit @moves, outcomes, chosen)
  proof if was_ready {
    stays_consistent(before, self)
    outcomes_are_moves(@model, @stored(), before.stored()[id], outcomes, chosen, @moves[start..])
  }

  spec pushed = self
  @states.note(id) = Span { start, end: @moves.size, is_on_path: true, chosen: proof_only(chosen) }
  proof if was_ready { entry_is_consistent(pushed, self, id) }
  if chosen is none { :full } else { :reduced }
}

fn push_moves<State: Key + Copy + Owned>(
  edit states: Store<State, Span?>,
  edit moves: List<Move>,
  outcomes: [List<State>],
  chosen: List<Size>?,
) fails OutOfBudget {
  claim only_added(old states, states) and (old moves).is_prefix_of(moves)
  claim if succeeds {
    are_among_outcomes(moves[(old moves).size..], states.states(), outcomes, chosen)
      and every transition, targets in outcomes {
        if ledger.is_chosen(chosen, transition) {
          has_moves(moves[(old moves).size..], states.states(), transition, targets)
        }
      }
  }

  each_chosen(outcomes, chosen, (transition, targets) => {
    for done, state in targets {
      invariant only_added(old states, states) and (old moves).is_prefix_of(moves)
      invariant every earlier in 0..transition {
        if ledger.is_chosen(chosen, earlier) {
          has_moves(moves[(old moves).size..], states.states(), earlier, outcomes[earlier])
        }
      }

      invariant has_moves(moves[(old moves).size..], states.states(), transition, targets[..done])

      target = u32(states.add(state, none) else fail OutOfBudget {})
      moves.push(Move { transition: u32(transition), target })
    }
  })
}

// Takes the state off the path.
fn StateGraph.finish(edit self, id: u32) {
  spec was_ready = (old self).is_consistent() and (old self).can_finish(id)

  claim @grew_from(old self)
  claim if was_ready {
    @is_consistent() and @only_changed(old self, id) and @status(id) is :finished
  }

  spec before = self
  @span(id).is_on_path = false
  @ledger = proof_only(@ledger.with_entry(@stored()[id], @chosen(id)))
  proof if was_ready { finish_is_consistent(before, self, id) }
}

// Whether none of these transitions leads to this state, to one on the path, or to one that the
// search may not leave. Only a dishonest declaration would let a reduced state do the last.
fn StateGraph.can_follow(self, from: u32, outcomes: [List<State>], transitions: [Size]) -> Bool {
  claim if result {
    every transition in transitions {
      transition < outcomes.size
        and every state in outcomes[transition] { @is_off_path(from, state) }
    }
  }

  for transition in transitions {
    for state in outcomes[transition] {
      if @closes_cycle(from, state) or not @is_within(state) { return false }
    }
  }

  true
}

fn StateGraph.closes_cycle(self, from: u32, to: State) -> Bool {
  claim result or @is_off_path(from, to)

  target = @states.find(to) else return false
  target == from or (@states.note(target) is some(span) and span.is_on_path)
}

pub fn StateGraph.moves_from(self, id: u32) -> [Move] {
  claim result == @moves_of(id)

  @moves[@span(id).start..@span(id).end]
}

fn StateGraph.span(self, id: u32) -> edit Span {
  @states.note(id) else panic("a state is expanded before its moves are read")
}

// The claims above are written in terms of these definitions.

pub spec fn StateGraph.budget(self) -> Int { @states.budget }

pub spec fn StateGraph.stored(self) -> [State] { @states.states() }

pub spec fn StateGraph.moves_of(self, id: Int) -> [Move] {
  if @span_at(id) is some(span) and span.start <= span.end <= @moves.size {
    @moves[span.start..span.end]
  } else {
    []
  }
}

pub spec fn StateGraph.grew_from(self, earlier: StateGraph<State>) -> Bool {
  identical(@model, earlier.model)
    and identical(@within, earlier.within)
    and identical(@reducer, earlier.reducer)
    and @budget() == earlier.budget()
    and earlier.stored().is_prefix_of(@stored())
    and @ledger.grew_from(earlier.ledger)
}

// This holds between calls, unless one ran out of budget.
pub spec fn StateGraph.is_valid(self) -> Bool {
  @is_consistent() and every id: u32 { @status(id) is not :on_path }
}

// The state is in the ledger, and has a move for each step that the ledger says it has.
pub spec fn StateGraph.is_expanded(self, id: Int) -> Bool {
  0 <= id < @stored().size
    and @ledger.depth_of(@stored()[id]) is some(depth)
    and lists_moves(@model, @stored(), @stored()[id], @ledger.entries[depth].chosen, @moves_of(id))
}

pub spec fn lists_moves<State: Key + Owned>(
  model: Model<State>,
  states: [State],
  from: State,
  chosen: List<Size>?,
  moves: [Move],
) -> Bool {
  opaque
  (every move in moves {
    move.transition < model.transitions.size
      and move.target < states.size
      and model.transitions[move.transition].successors(from).has(states[move.target])
  })
    and every index, transition in model.transitions {
      if ledger.is_chosen(chosen, index) {
        has_moves(moves, states, index, transition.successors(from))
      }
    }
}

pub spec fn has_moves<State: Key>(
  moves: [Move],
  states: [State],
  transition: Int,
  targets: [State],
) -> Bool {
  every to in targets {
    any move in moves {
      move.transition == transition and move.target < states.size and states[move.target] == to
    }
  }
}
