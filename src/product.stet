// The model running in step with an automaton. An accepting cycle in this graph is a fair run of
// the model that the automaton accepts.
import bitset { BitSet }
import ./automaton as automata { Automaton, Edge, Stride }
import ./fairness { Group }
import ./formula { Formula }
import ./ledger { Ledger }
import ./model { Model }
import ./nested_search { Explorable, Successors, Vertex }
import ./question { Place, Question, Turn }
import ./reading
import ./reduction { Reducer }
import ./state_graph { Move, StateGraph }
import ./store { Budget, OutOfBudget, Store }
import ./terms { has_term }

part proofs/product

// A run has to meet several goals again and again: first the automaton's, and then one for each
// group that it has to be fair to. They're waited for in turn. `goals_met` counts those of the
// current round, and a node that completes a round is accepting.
data Node { state: u32, automaton_state: u32, goals_met: u32 }

// There's no transition if the model is stuck, and so stays where it is.
pub data Arc { transition: u32?, target: Vertex }

pub type Product<State: Key + Copy + Owned> {
  model: read Model<State>,
  graph: StateGraph<State>,
  automaton: Automaton,
  // The groups that runs have to be fair to, and for each, which transitions are its own.
  fair_to: ProofOnly<List<Group>>,
  members: List<BitSet>,
  // The note says whether the node's arcs have been asked for.
  nodes: Store<Node, Bool>,
  // Whether some node was given no arcs because `within` is false of its state.
  pub readonly is_cut: Bool = false,
}
  // The states, the pairs and the automaton's edges are each held to the one budget.
  claim @graph.budget() == @nodes.budget and @automaton.budget == @nodes.budget

pub fn Product.new(
  model: Model<State>,
  accepted: Formula,
  fair_to: [Group],
  within: Formula,
  take reducer: Reducer?,
  budget: Budget,
) -> Product<State> {
  claim result.budget() == budget and result.is_about(model, accepted, fair_to)
  claim identical(result.within(), within)
  claim if reducer is none or (reducer is some(own) and own.is_for(model)) {
    result.is_consistent()
  }

  claim result.observed() == if reducer is some(own) { some(own.observed) } else { none }

  Product {
    model,
    graph: StateGraph.new(model, within, reducer, budget),
    automaton: Automaton.new(accepted, budget),
    fair_to: proof_only(fair_to),
    members: fair_to.map(group => BitSet.of(group.transitions)),
    nodes: Store.new(budget),
  }
}

pub fn Product.state_count(self) -> Size { @graph.size() }

// How many nodes have been met. Their ids count up from 0.
pub fn Product.size(self) -> Size { @nodes.size() }

pub fn Product.vertex(self, id: Size) -> Vertex {
  Vertex { id: u32(id), is_accepting: @nodes.state(id).goals_met == @goal_count() }
}

pub fn Product.state_at(self, vertex: Vertex) -> read State {
  @graph.state(@nodes.state(vertex.id).state)
}

// If it is, asking for its arcs again takes nothing from the budget.
pub fn Product.is_explored(self, vertex: Vertex) -> Bool { @nodes.note(vertex.id) }

pub fn Product.roots(edit self) -> List<Vertex> fails OutOfBudget {
  claim @extends(old self)
  claim if succeeds and (old self).is_consistent() {
    @is_consistent() and @are_roots(result, @question().model.initial)
  }

  var roots = List<Vertex>()
  for index in 0..@model.initial.size {
    invariant @extends(old self)
    invariant if (old self).is_consistent() {
      @is_consistent() and @are_roots(roots, @model.initial[..index])
    }

    state = @graph.add(@model.initial[index])
    roots.push(@add(Node { state, automaton_state: automata.initial_state, goals_met: 0 }))
  }

  roots
}

pub Product<State: Key + Copy + Owned> is Explorable {
  fn successors(edit self, from: Vertex) -> List<Vertex> fails OutOfBudget {
    spec before = self
    targets = @arcs(from).map(arc => arc.target)
    proof extension_forgets_nothing(before, self)
    targets
  }

  spec fn is_valid(self) -> Bool { @is_consistent() }
  spec fn grew_from(self, earlier: Product<State>) -> Bool { @extends(earlier) }
  spec fn knows(self, vertex: Vertex) -> Bool { @has(vertex) }
  spec fn gave(self, given: Successors) -> Bool { @is_complete(given.from, given.targets) }
}

// The automaton reads the state that an arc leaves.
pub fn Product.arcs(edit self, from: Vertex) -> List<Arc> fails OutOfBudget {
  spec was_consistent = (old self).is_consistent()

  claim @extends(old self)
  claim if succeeds and was_consistent {
    @is_consistent() and @is_complete(from.id, result.map(arc => arc.target))
  }

  node = copy @nodes.state(from.id)
  @nodes.note(from.id) = true
  letter = @automaton.letter(@model, @graph.state(node.state))
  spec letters = @automaton.alphabet()
  row = @automaton.expand(node.automaton_state, letter)
  prove if was_consistent { @is_consistent() and @has_row(node, row) } by {
    row_is_complete(self, node, row, letters[letter])
  }

  if @automaton.edges_in(row).is_empty() { return [] }

  // This is a dead end, and not a stop that repeats. The arcs that lead here are kept, so fairness
  // still sees that their transitions are enabled.
  if not @graph.is_within(@graph.state(node.state)) {
    @is_cut = true
    return []
  }

  @graph.expand(node.state)
  prove if was_consistent { @is_consistent() and @has_row(node, row) }
  targets = @targets(node, row)
  spec expanded = self
  arcs = @add_all(targets)
  proof if was_consistent {
    targets_are_complete(expanded, self, from.id, row, targets, arcs.map(arc => arc.target))
  }

  arcs
}

// Pairs each of the automaton's edges in a row with each of the model's moves.
fn Product.targets(self, from: Node, row: Size) -> List<(u32?, Node)> {
  spec is_ready = @is_consistent() and @has_row(from, row) and @graph.is_expanded(from.state)

  claim if is_ready { @has_nodes(result) }
  claim every edge in @automaton.row(row) {
    @has_targets(result, from, edge, @graph.moves_of(from.state))
  }

  var targets = List<(u32?, Node)>()
  moves = @graph.moves_from(from.state)
  edges = @automaton.edges_in(row)
  is_disabled = @disabled_groups(from.state)
  for edge in edges {
    invariant if is_ready { @has_nodes(targets) }

    if moves.is_empty() { targets.push((none, @follow(from, is_disabled, edge, none))) }
    for taken, move in moves {
      invariant every earlier in moves[..taken] { @has_target(targets, from, edge, earlier) }

      targets.push((move.transition, @follow(from, is_disabled, edge, move)))
    }
  }

  targets
}

// Says for each group in `fair_to` whether it has no move to make. A state may have very many
// moves, so this is worked out once for them all.
fn Product.disabled_groups(self, state: u32) -> List<Bool> {
  claim @marks_disabled(result, state)

  moves = @graph.moves_from(state)
  @members.map(own => not moves.any(move => own.has(move.transition)))
}

fn Product.follow(self, from: Node, is_disabled: [Bool], edge: Edge, move: Move?) -> Node {
  claim if @marks_disabled(is_disabled, from.state) { @leads_to(from, edge, move, result) }

  goals_met = advance(from.goals_met, @goal_count(), goal => @meets(goal, is_disabled, edge, move))
  Node {
    state: move?.target else from.state,
    automaton_state: edge.target,
    goals_met: u32(goals_met),
  }
}

fn Product.meets(self, goal: Size, is_disabled: [Bool], edge: Edge, move: Move?) -> Bool {
  claim every state: u32 {
    if @marks_disabled(is_disabled, state) { result == @is_met(goal, state, edge, move) }
  }

  first_group = @automaton.goal_count()
  if goal < first_group { return @automaton.meets(edge, goal) }

  // A group has had its turn if it has no move to make, or if it makes this one.
  group = goal - first_group
  is_disabled[group] or (move is some(taken) and @members[group].has(taken.transition))
}

fn Product.goal_count(self) -> Size { @automaton.goal_count() + @members.size }

// Counts off the next goals that one arc meets. A new round starts if the last was complete.
fn advance(goals_met: Size, goal_count: Size, meets: fn(Size) -> Bool) -> Size {
  spec first = if goals_met < goal_count { goals_met } else { 0 }

  // No goal is skipped, and none that's met is left waiting.
  claim first <= result <= goal_count and every goal in first..result { meets(goal) }
  claim result == goal_count or not meets(result)

  var goal: Size = if goals_met < goal_count { goals_met } else { 0 }
  while goal < goal_count and meets(goal) { goal += 1 }
  goal
}

fn Product.add_all(edit self, targets: [(u32?, Node)]) -> List<Arc> fails OutOfBudget {
  claim @only_added(old self)
  claim if succeeds {
    result.size == targets.size
      and every k, arc in result { @is_vertex_of(arc.target, targets[k].1) }
  }

  claim if (old self).is_consistent() and (old self).has_nodes(targets) { @is_consistent() }

  var arcs = List<Arc>()
  arcs.reserve(targets.size)
  for (transition, target) in targets { arcs.push(Arc { transition, target: @add(target) }) }

  arcs
}

fn Product.add(edit self, node: Node) -> Vertex fails OutOfBudget {
  claim @only_added(old self)
  claim if succeeds { @is_vertex_of(result, node) }
  claim if (old self).is_consistent() and (old self).has_node(node) { @is_consistent() }

  id = @nodes.add(node, false) else fail OutOfBudget {}
  Vertex { id: u32(id), is_accepting: node.goals_met == @goal_count() }
}

// The claims above are written in terms of these definitions.

pub spec fn Product.budget(self) -> Int { @nodes.budget }

pub spec fn Product.question(self) -> Question<State> {
  Question { model: @model, terms: @automaton.terms, untils: @automaton.untils, fair_to: @fair_to }
}

pub spec fn Product.within(self) -> Formula { @graph.within }

// A node with this state may have been left without arcs.
pub spec fn Product.stops_at(self, state: State) -> Bool {
  @is_cut and not @model.satisfies(@within(), state)
}

pub spec fn Product.ledger(self) -> Ledger<State> { @graph.ledger }

// The propositions that the reduction watches, or none if there's no reduction.
pub spec fn Product.observed(self) -> List<Size>? { @graph.observed() }

// The automaton begins by owing the formula.
pub spec fn Product.is_about(
  self,
  model: Model<State>,
  accepted: Formula,
  fair_to: [Group],
) -> Bool {
  identical(@question().model, model)
    and identical(@fair_to[..], fair_to)
    and identical(@automaton.terms.source, accepted)
    and @first_owed() is [root]
    and has_term(@automaton.terms.meanings, root, accepted, true)
}

pub spec fn Product.first_owed(self) -> [Size] { @automaton.owed().first() else [] }

pub spec fn Product.has_place(self, id: Int) -> Bool {
  0 <= id < @nodes.states().size and @has_node(@nodes.states()[id])
}

pub spec fn Product.place(self, id: Int) -> Place<State> {
  require @has_place(id)

  @place_of(@nodes.states()[id])
}

pub spec fn Product.has(self, vertex: Vertex) -> Bool {
  @has_place(vertex.id)
    and vertex.is_accepting == (@place(vertex.id).goals_met == @question().goal_count())
}

pub spec fn Product.are_roots(self, roots: [Vertex], states: [State]) -> Bool {
  roots.size == states.size and every k, root in roots {
    @has(root) and @place(root.id).state == states[k] and @place(root.id).owed == @first_owed()
  }
}

// Whatever the word and the model do next, one of the targets keeps up with both, unless the
// search stops here.
pub spec fn Product.is_complete(self, from: u32, targets: [Vertex]) -> Bool {
  opaque

  claim if result {
    @has_place(from) and every target in targets { @has(target) }
  }

  @has_place(from) and (every target in targets { @has(target) }) and every stride: Stride {
    if @question().fits(@place(from), stride) and not @stops_at(@place(from).state) {
      @ledger().depth_of(@place(from).state) is some(depth) and every turn: Turn<State> {
        if @question().offers(@place(from).state, @ledger().entries[depth].chosen, turn) {
          any target in targets {
            @question().advances(@place(from), stride, turn, @place(target.id))
          }
        }
      }
    }
  }
}

pub spec fn Product.extends(self, earlier: Product<State>) -> Bool {
  identical(@model, earlier.model)
    and identical(@fair_to, earlier.fair_to)
    and identical(@members, earlier.members)
    and (@is_cut or not earlier.is_cut)
    and @graph.grew_from(earlier.graph)
    and @automaton.grew_from(earlier.automaton)
    and @budget() == earlier.budget()
    and earlier.nodes.states().is_prefix_of(@nodes.states())
}

pub spec fn Product.is_consistent(self) -> Bool {
  claim if result { @ledger().is_sound(@model, @observed()) }

  @graph.is_valid()
    and identical(@graph.model, @model)
    and @automaton.owed().size > 0
    and @members.size == @fair_to.size
    and (every k, group in @fair_to { is_set_of(@members[k], @model, group) })
    and every node in @nodes.states() { @has_node(node) }
}
