// Why the moves that are kept are the ones in the ledger, and why that has no reduced cycle.
part of state_graph

spec type Status = unexpanded | on_path | finished

spec fn StateGraph.span_at(self, id: Int) -> Span? {
  if 0 <= id < @stored().size { @states.note_at(id) } else { none }
}

spec fn StateGraph.status(self, id: Int) -> Status {
  span = @span_at(id) else return :unexpanded
  if span.is_on_path { :on_path } else { :finished }
}

spec fn StateGraph.chosen(self, id: Int) -> List<Size>? {
  span = @span_at(id) else return none
  span.chosen
}

pub spec fn StateGraph.observed(self) -> List<Size>? {
  if @reducer is some(reducer) { reducer.observed } else { none }
}

spec fn StateGraph.is_consistent(self) -> Bool {
  (if @reducer is some(reducer) { reducer.is_for(@model) })
    and @ledger.is_sound(@model, @observed())
    and (every entry in @ledger.entries { @stored().has(entry.state) })
    and every id in 0..@stored().size { @is_consistent_at(id) }
}

spec fn StateGraph.is_consistent_at(self, id: Int) -> Bool {
  require 0 <= id < @stored().size

  state = @stored()[id]
  span = @span_at(id) else return @ledger.depth_of(state) is none
  span.start <= span.end <= @moves.size
    and lists_moves(@model, @stored(), state, span.chosen, @moves_of(id))
    and (if span.chosen is some(chosen) {
      @observed() is some(watched) and is_ample(@model, watched, state, chosen)
    })
    and match @ledger.depth_of(state) {
      none => span.is_on_path
      some(depth) => not span.is_on_path and @ledger.entries[depth].chosen == span.chosen
    }
}

spec fn StateGraph.only_changed(self, earlier: StateGraph<State>, id: u32) -> Bool {
  every other: u32 {
    other == id
      or (@status(other) == earlier.status(other) and @moves_of(other) == earlier.moves_of(other))
  }
}

spec fn StateGraph.is_off_path(self, from: u32, state: State) -> Bool {
  every id, stored in @stored() {
    if stored == state { id != from and @status(id) is not :on_path }
  }
}

spec fn StateGraph.can_finish(self, id: u32) -> Bool {
  @status(id) is :on_path
    and (@chosen(id) is none or every move in @moves_of(id) { @status(move.target) is :finished })
}

// Each state on the path is waiting to be left, just once, and after all that it leads to.
spec fn StateGraph.is_path(self, tasks: [Task]) -> Bool {
  (every id: u32 {
    if @status(id) is :on_path { tasks.has(:leave(id)) }
  })
    and every at, task in tasks {
      if task is :leave(id) {
        @status(id) is :on_path
          and (every earlier in 0..at { tasks[earlier] != task })
          and every move in @moves_of(id) { @is_done_before(tasks, at, move.target) }
      }
    }
}

spec fn StateGraph.is_done_before(self, tasks: [Task], at: Int, id: u32) -> Bool {
  require at >= 0

  match @status(id) {
    :finished => true
    :on_path => any later in at + 1..tasks.size { tasks[later] == :leave(id) }
    :unexpanded => any later in at + 1..tasks.size { tasks[later] == :enter(id) }
  }
}

// The store has the same states with the same notes, and perhaps new ones with none.
spec fn only_added<State: Key + Copy + Owned>(
  before: Store<State, Span?>,
  after: Store<State, Span?>,
) -> Bool {
  after.budget == before.budget
    and before.states().is_prefix_of(after.states())
    and every id in 0..after.states().size {
      if id < before.states().size {
        identical(after.note_at(id), before.note_at(id))
      } else {
        after.note_at(id) is none
      }
    }
}

spec fn are_among_outcomes<State: Key>(
  moves: [Move],
  states: [State],
  outcomes: [List<State>],
  chosen: List<Size>?,
) -> Bool {
  every move in moves {
    move.transition < outcomes.size
      and move.target < states.size
      and ledger.is_chosen(chosen, move.transition)
      and outcomes[move.transition].has(states[move.target])
  }
}

proof fn outcomes_are_moves<State: Key + Owned>(
  model: Model<State>,
  states: [State],
  from: State,
  outcomes: [List<State>],
  chosen: List<Size>?,
  moves: [Move],
) {
  require model.has_outcomes(from, outcomes), are_among_outcomes(moves, states, outcomes, chosen)
  require every transition, targets in outcomes {
    if ledger.is_chosen(chosen, transition) { has_moves(moves, states, transition, targets) }
  }

  claim lists_moves(model, states, from, chosen, moves)
}

proof fn stays_consistent<State: Key + Copy + Owned>(
  before: StateGraph<State>,
  after: StateGraph<State>,
) {
  require before.is_consistent(),
    identical(after.model, before.model),
    identical(after.reducer, before.reducer)
  require identical(after.ledger, before.ledger),
    only_added(before.states, after.states),
    before.moves.is_prefix_of(after.moves)
  claim after.is_consistent()
  claim every id: u32 {
    after.status(id) == before.status(id) and after.moves_of(id) == before.moves_of(id)
  }

  prove every id in 0..after.stored().size { after.moves_of(id) == before.moves_of(id) }
}

// The two graphs have the same states, moves and notes, except for this state's note.
spec fn StateGraph.differs_at(self, before: StateGraph<State>, id: Int) -> Bool {
  identical(@model, before.model)
    and identical(@reducer, before.reducer)
    and @moves == before.moves
    and identical(@stored(), before.stored())
    and 0 <= id < @stored().size
    and every other in 0..@stored().size {
      other == id or identical(@span_at(other), before.span_at(other))
    }
}

proof fn entry_is_consistent<State: Key + Copy + Owned>(
  before: StateGraph<State>,
  after: StateGraph<State>,
  id: u32,
) {
  require before.is_consistent(),
    after.differs_at(before, id),
    identical(after.ledger, before.ledger),
    after.is_consistent_at(id)
  claim after.is_consistent() and after.only_changed(before, id)
}

proof fn finish_is_consistent<State: Key + Copy + Owned>(
  before: StateGraph<State>,
  after: StateGraph<State>,
  id: u32,
) {
  require before.is_consistent(), before.can_finish(id), after.differs_at(before, id)
  require identical(after.ledger, before.ledger.with_entry(before.stored()[id], before.chosen(id)))
  require before.span_at(id) is some(span)
    and identical(after.span_at(id), some(Span { ..span, is_on_path: false }))
  claim after.is_consistent() and after.only_changed(before, id)

  state = before.stored()[id]
  prove before.is_consistent_at(id)
  if before.chosen(id) is some(chosen) {
    prove every move in before.moves_of(id) {
      before.ledger.depth_of(before.stored()[move.target]) is not none
    }

    prove every index in chosen {
      every to in before.model.transitions[index].successors(state) {
        before.ledger.depth_of(to) is not none
      }
    }
  }
}

proof fn top_can_finish<State: Key + Copy + Owned>(
  graph: StateGraph<State>,
  rest: [Task],
  id: u32,
) {
  require graph.is_path(rest + [Task.leave(id)])
  claim graph.can_finish(id)
}

proof fn path_goes_on<State: Key + Copy + Owned>(
  before: StateGraph<State>,
  rest: [Task],
  task: Task,
  after: StateGraph<State>,
  tasks: [Task],
) {
  spec id = match task {
    :enter(own) | :leave(own) => own
  }

  spec is_skipped = task is :enter(_)
    and before.status(id) is not :unexpanded
    and tasks == rest
    and after.status(id) == before.status(id)
    and after.moves_of(id) == before.moves_of(id)
  spec is_done = (task is :leave(_) or before.status(id) is :unexpanded)
    and after.status(id) is :finished
    and tasks == rest
  spec is_opened = task is :enter(_)
    and before.status(id) is :unexpanded
    and after.status(id) is :on_path
    and tasks == rest + [Task.leave(id)] + after.moves_of(id).map(move => Task.enter(move.target))
    and every move in after.moves_of(id) { after.status(move.target) is not :on_path }

  require before.is_path(rest + [task]),
    after.only_changed(before, id),
    is_skipped or is_done or is_opened

  claim after.is_path(tasks)
}
