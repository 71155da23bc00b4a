// The model running in step with an automaton. An accepting cycle in this graph is a fair run of
// the model that the automaton accepts.
import bitset { BitSet }
import ./automaton as automata { Automaton, Edge }
import ./formula { Formula }
import ./model { Model }
import ./nested_search { Explorable, Vertex }
import ./reduction { Reducer }
import ./state_graph { Move, StateGraph }
import ./store { Budget, OutOfBudget, Store }

// A run has to meet several goals again and again: first the automaton's, and then one for each
// machine that it has to be fair to. They're waited for in turn. `goals_met` counts those of the
// current round, and a node that completes a round is accepting.
data Node { state: u32, automaton_state: u32, goals_met: u32 }

// There's no transition if the model is stuck, and so stays where it is.
pub data Arc { transition: u32?, target: Vertex }

pub type Product<State: Key + Copy + Owned> {
  model: read Model<State>,
  graph: StateGraph<State>,
  automaton: Automaton,
  // For each machine that runs have to be fair to, which transitions are its own.
  fair_to: List<BitSet>,
  // The note says whether the node's arcs have been asked for.
  nodes: Store<Node, Bool>,
}
  // The states, the pairs and the automaton's edges are each held to the one budget.
  claim @graph.budget() == @nodes.budget and @automaton.budget == @nodes.budget

pub fn Product.new(
  model: Model<State>,
  accepted: Formula,
  fair_to: [Text],
  take reducer: Reducer?,
  budget: Budget,
) -> Product<State> {
  claim result.budget() == budget

  Product {
    model,
    graph: StateGraph.new(model, reducer, budget),
    automaton: Automaton.new(accepted, budget),
    fair_to: fair_to.map(machine => transitions_of(model, machine)),
    nodes: Store.new(budget),
  }
}

fn transitions_of<State: Owned>(model: Model<State>, machine: Str) -> BitSet {
  var owned = BitSet.new()
  for index, transition in model.transitions {
    if transition.machine == machine { owned.add(index) }
  }

  owned
}

pub spec fn Product.budget(self) -> Int { @nodes.budget }

pub fn Product.state_count(self) -> Size { @graph.size() }

pub fn Product.state_at(self, vertex: Vertex) -> read State {
  @graph.state(@nodes.state(vertex.id).state)
}

// If it is, asking for its arcs again takes nothing from the budget.
pub fn Product.is_explored(self, vertex: Vertex) -> Bool { @nodes.note(vertex.id) }

pub fn Product.roots(edit self) -> List<Vertex> fails OutOfBudget {
  var roots = List<Vertex>()
  for index in 0..@model.initial.size {
    state = @graph.add(@model.initial[index])
    roots.push(@add(Node { state, automaton_state: automata.initial_state, goals_met: 0 }))
  }

  roots
}

pub Product<State: Key + Copy + Owned> is Explorable {
  fn successors(edit self, from: Vertex) -> List<Vertex> fails OutOfBudget {
    @arcs(from).map(arc => arc.target)
  }
}

// The automaton reads the state that an arc leaves.
pub fn Product.arcs(edit self, from: Vertex) -> List<Arc> fails OutOfBudget {
  node = copy @nodes.state(from.id)
  @nodes.note(from.id) = true
  letter = @automaton.letter(@model, @graph.state(node.state))
  row = @automaton.expand(node.automaton_state, letter)
  if @automaton.edges_in(row).is_empty() { return [] }

  @graph.expand(node.state)
  var targets = List<(u32?, Node)>()
  moves = @graph.moves_from(node.state)
  for edge in @automaton.edges_in(row) {
    if moves.is_empty() { targets.push((none, @follow(node, edge, none))) }
    for move in moves { targets.push((move.transition, @follow(node, edge, move))) }
  }

  targets.map(((transition, target)) => Arc { transition, target: @add(target) })
}

fn Product.follow(self, from: Node, edge: Edge, move: Move?) -> Node {
  first_machine = @automaton.goal_count()
  goals_met = advance(from.goals_met, @goal_count(), goal => {
    if goal < first_machine { return @automaton.meets(edge, goal) }
    @is_fair_to(@fair_to[goal - first_machine], from.state, move)
  })

  Node {
    state: move?.target else from.state,
    automaton_state: edge.target,
    goals_met: u32(goals_met),
  }
}

// A machine has had its turn if it makes the move, or if it has none to make.
fn Product.is_fair_to(self, machine: BitSet, state: u32, taken: Move?) -> Bool {
  (taken is some(move) and machine.has(move.transition))
    or not @graph.moves_from(state).any(offered => machine.has(offered.transition))
}

fn Product.goal_count(self) -> Size { @automaton.goal_count() + @fair_to.size }

// Counts off the next goals that one arc meets. A new round starts if the last was complete.
fn advance(goals_met: Size, goal_count: Size, meets: fn(Size) -> Bool) -> Size {
  spec first = if goals_met < goal_count { goals_met } else { 0 }

  // No goal is skipped, and none that's met is left waiting.
  claim first <= result <= goal_count and every goal in first..result { meets(goal) }
  claim result == goal_count or not meets(result)

  var goal: Size = if goals_met < goal_count { goals_met } else { 0 }
  while goal < goal_count and meets(goal) { goal += 1 }
  goal
}

fn Product.add(edit self, node: Node) -> Vertex fails OutOfBudget {
  id = @nodes.add(node, false) else fail OutOfBudget {}
  Vertex { id: u32(id), is_accepting: node.goals_met == @goal_count() }
}
