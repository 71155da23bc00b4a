// The model's states and the moves between them, worked out as a temporal search needs them. The
// moves are kept, because that search comes back to a state many times.
//
// Keeping them also makes the reduced graph the same whatever state the automaton is in, and in the
// inner search as in the outer. Reducing the product instead can lose runs (Siegel, "What's Wrong
// with On-the-Fly Partial Order Reduction", 2019).
import ./model { Model }
import ./reduction { Reducer }
import ./store { Budget, OutOfBudget, Store }

pub data Move { transition: u32, target: u32 }

// Where a state's moves are in `StateGraph.moves`, and whether `expand` is following them now.
data Span { start: Size, end: Size, is_on_path: Bool }

type Task = enter(u32) | leave(u32)

pub type StateGraph<State: Key + Copy + Owned> {
  model: read Model<State>,
  reducer: Reducer?,
  states: Store<State, Span?>,
  moves: List<Move> = [],
}

pub fn StateGraph.new(
  model: Model<State>,
  take reducer: Reducer?,
  budget: Budget,
) -> StateGraph<State> {
  claim result.budget() == budget

  StateGraph { model, reducer, states: Store.new(budget) }
}

pub spec fn StateGraph.budget(self) -> Int { @states.budget }

pub fn StateGraph.size(self) -> Size { @states.size() }

pub fn StateGraph.state(self, id: u32) -> read State { @states.state(id) }

pub fn StateGraph.add(edit self, state: State) -> u32 fails OutOfBudget {
  u32(@states.add(state, none) else fail OutOfBudget {})
}

// Works out a state's moves, if that's not been done.
//
// Every cycle needs a state with all of its moves, or a transition could be put off forever. So the
// moves of a reduced state are followed at once, depth first, and none may lead back to that path.
pub fn StateGraph.expand(edit self, root: u32) fails OutOfBudget {
  if @states.note(root) is not none { return }

  var tasks: List<Task> = [:enter(root)]
  while tasks.pop() is some(task) {
    match task {
      :enter(id) => if @states.note(id) is none and @add_moves(id) is :reduced {
        @span(id).is_on_path = true
        tasks.push(:leave(id))
        for move in @moves_from(id) { tasks.push(:enter(move.target)) }
      }
      :leave(id) => @span(id).is_on_path = false
    }
  }
}

type Extent = full | reduced

fn StateGraph.add_moves(edit self, id: u32) -> Extent fails OutOfBudget {
  outcomes = @model.outcomes(@state(id))
  chosen = @reducer?.choose(@model, @state(id), outcomes, transitions => {
    transitions.all(transition => outcomes[transition].all(state => not @closes_cycle(id, state)))
  })

  start = @moves.size
  for transition, states in outcomes {
    if chosen is some(transitions) and not transitions.has(transition) { continue }
    for state in states {
      target = @add(state)
      @moves.push(Move { transition: u32(transition), target })
    }
  }

  @states.note(id) = Span { start, end: @moves.size, is_on_path: false }
  if chosen is none { :full } else { :reduced }
}

fn StateGraph.closes_cycle(self, from: u32, to: State) -> Bool {
  target = @states.find(to) else return false
  target == from or (@states.note(target) is some(span) and span.is_on_path)
}

pub fn StateGraph.moves_from(self, id: u32) -> [Move] { @moves[@span(id).start..@span(id).end] }

fn StateGraph.span(self, id: u32) -> edit Span {
  @states.note(id) else panic("a state is expanded before its moves are read")
}
