// The model's states and the moves between them, worked out as a temporal search needs them. The
// moves are kept, because that search comes back to a state many times.
import ./model { Model }
import ./store { Budget, OutOfBudget, Store }

pub data Move { transition: u32, target: u32 }

// Where a state's moves are in `StateGraph.moves`.
data Span { start: Size, end: Size }

pub type StateGraph<State: Key + Copy + Owned> {
  model: read Model<State>,
  states: Store<State, Span?>,
  moves: List<Move> = [],
}

pub fn StateGraph.new(model: Model<State>, budget: Budget) -> StateGraph<State> {
  StateGraph { model, states: Store.new(budget) }
}

pub fn StateGraph.size(self) -> Size { @states.size() }

pub fn StateGraph.state(self, id: u32) -> read State { @states.state(id) }

pub fn StateGraph.add(edit self, state: State) -> u32 fails OutOfBudget {
  u32(@states.add(state, none) else fail OutOfBudget {})
}

// Works out a state's moves, if that's not been done.
pub fn StateGraph.expand(edit self, id: u32) fails OutOfBudget {
  if @states.note(id) is not none { return }

  outcomes = @model.transitions.map(transition => transition.outcomes(@state(id)))
  start = @moves.size
  for transition, states in outcomes {
    for state in states {
      target = @add(state)
      @moves.push(Move { transition: u32(transition), target })
    }
  }

  @states.note(id) = Span { start, end: @moves.size }
}

pub fn StateGraph.moves_from(self, id: u32) -> [Move] {
  span = @states.note(id) else panic("a state is expanded before its moves are read")
  @moves[span.start..span.end]
}
