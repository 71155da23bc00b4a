// Why a node's arcs leave out no way for the model and a word to go on together.
part of product

spec fn is_set_of<State: Owned>(set: BitSet, model: Model<State>, group: Group) -> Bool {
  every index in 0..model.transitions.size { set.has(index) == group.transitions.has(index) }
}

spec fn Product.has_node(self, node: Node) -> Bool {
  node.state < @graph.stored().size
    and node.automaton_state < @automaton.owed().size
    and node.goals_met <= @question().goal_count()
}

spec fn Product.has_nodes(self, targets: [(u32?, Node)]) -> Bool {
  every target in targets { @has_node(target.1) }
}

spec fn Product.place_of(self, node: Node) -> Place<State> {
  require @has_node(node)

  Place {
    state: @graph.stored()[node.state],
    owed: @automaton.owed()[node.automaton_state],
    goals_met: node.goals_met,
  }
}

spec fn Product.is_vertex_of(self, vertex: Vertex, node: Node) -> Bool {
  vertex.id < @nodes.states().size
    and @nodes.states()[vertex.id] == node
    and vertex.is_accepting == (node.goals_met == @automaton.untils.size + @members.size)
}

// Only the nodes have changed.
spec fn Product.only_added(self, earlier: Product<State>) -> Bool {
  identical(@model, earlier.model)
    and identical(@fair_to, earlier.fair_to)
    and identical(@members, earlier.members)
    and @is_cut == earlier.is_cut
    and identical(@graph, earlier.graph)
    and identical(@automaton, earlier.automaton)
    and @budget() == earlier.budget()
    and earlier.nodes.states().is_prefix_of(@nodes.states())
}

// The row has an edge for each stride that fits the node.
spec fn Product.has_row(self, node: Node, row: Int) -> Bool {
  @has_node(node)
    and (every edge in @automaton.row(row) { edge.target < @automaton.owed().size })
    and every stride: Stride {
      if @question().fits(@place_of(node), stride) {
        any edge in @automaton.row(row) {
          stride.allows(@automaton.terms, @automaton.owed()[edge.target], edge.postponed)
        }
      }
    }
}

spec fn Product.marks_disabled(self, is_disabled: [Bool], state: u32) -> Bool {
  is_disabled.size == @members.size and every k, group in @members {
    is_disabled[k] == every move in @graph.moves_of(state) { not group.has(move.transition) }
  }
}

spec fn Product.is_met(self, goal: Int, state: u32, edge: Edge, move: Move?) -> Bool {
  untils = @automaton.untils
  if 0 <= goal < untils.size { return not edge.postponed.has(untils[goal]) }
  group = @members.get(goal - untils.size) else return false
  (move is some(taken) and group.has(taken.transition))
    or every offered in @graph.moves_of(state) { not group.has(offered.transition) }
}

spec fn Product.leads_to(self, from: Node, edge: Edge, move: Move?, to: Node) -> Bool {
  opaque

  claim if result {
    to.state == (move?.target else from.state) and to.automaton_state == edge.target
  }

  claim if result { to.goals_met <= @automaton.untils.size + @members.size }

  goal_count = @automaton.untils.size + @members.size
  to.state == (move?.target else from.state)
    and to.automaton_state == edge.target
    and to.goals_met <= goal_count
    and if from.goals_met < goal_count {
      to.goals_met >= from.goals_met + Int(@is_met(from.goals_met, from.state, edge, move))
    }
}

spec fn Product.has_target(
  self,
  targets: [(u32?, Node)],
  from: Node,
  edge: Edge,
  move: Move?,
) -> Bool {
  any target in targets { @leads_to(from, edge, move, target.1) }
}

spec fn Product.has_targets(
  self,
  targets: [(u32?, Node)],
  from: Node,
  edge: Edge,
  moves: [Move],
) -> Bool {
  (if moves.is_empty() { @has_target(targets, from, edge, none) })
    and every move in moves { @has_target(targets, from, edge, move) }
}

proof fn row_is_complete<State: Key + Copy + Owned>(
  runs: Product<State>,
  node: Node,
  row: Int,
  letter: [reading.Answer],
) {
  require runs.has_node(node)
  require automata.is_row(
    runs.automaton.terms,
    runs.automaton.owed(),
    runs.place_of(node).owed,
    letter,
    runs.automaton.row(row),
  )
  require automata.is_letter_of(runs.automaton.terms, letter, runs.model, runs.place_of(node).state)

  claim runs.has_row(node, row)
}

proof fn targets_are_complete<State: Key + Copy + Owned>(
  before: Product<State>,
  runs: Product<State>,
  from: u32,
  row: Int,
  targets: [(u32?, Node)],
  vertices: [Vertex],
) {
  spec node = before.nodes.states()[from]

  require before.is_consistent(),
    before.has_place(from),
    before.has_row(node, row),
    before.graph.is_expanded(node.state)
  require before.has_nodes(targets),
    every edge in before.automaton.row(row) {
      before.has_targets(targets, node, edge, before.graph.moves_of(node.state))
    }

  require runs.only_added(before),
    vertices.size == targets.size,
    every k, vertex in vertices { runs.is_vertex_of(vertex, targets[k].1) }

  claim runs.is_complete(from, vertices)

  asked = runs.question()
  place = runs.place(from)
  prove every k, vertex in vertices {
    runs.has(vertex) and identical(runs.place(vertex.id), before.place_of(targets[k].1))
  }

  if runs.ledger().depth_of(place.state) is some(depth) {
    prove every stride: Stride {
      every turn: Turn<State> {
        if asked.fits(place, stride)
            and asked.offers(place.state, runs.ledger().entries[depth].chosen, turn) {
          any vertex in vertices { asked.advances(place, stride, turn, runs.place(vertex.id)) }
        }
      }
    } by {
      some_target_advances(
        before,
        node,
        row,
        targets,
        runs.ledger().entries[depth].chosen,
        stride,
        turn,
      )
    }
  }
}

proof fn some_target_advances<State: Key + Copy + Owned>(
  runs: Product<State>,
  node: Node,
  row: Int,
  targets: [(u32?, Node)],
  chosen: List<Size>?,
  stride: Stride,
  turn: Turn<State>,
) {
  spec place = runs.place_of(node)
  spec moves = runs.graph.moves_of(node.state)
  spec asked = runs.question()

  require runs.is_consistent(), runs.has_row(node, row), runs.has_nodes(targets)
  require state_graph.lists_moves(runs.model, runs.graph.stored(), place.state, chosen, moves)
  require every edge in runs.automaton.row(row) { runs.has_targets(targets, node, edge, moves) }
  require asked.fits(place, stride), asked.offers(place.state, chosen, turn)

  claim any target in targets { asked.advances(place, stride, turn, runs.place_of(target.1)) }

  if turn.transition is none { prove moves.is_empty() }

  prove every edge in runs.automaton.row(row) {
    every target in targets {
      if stride.allows(asked.terms, runs.automaton.owed()[edge.target], edge.postponed)
          and turn.transition is none
          and runs.leads_to(node, edge, none, target.1) {
        asked.advances(place, stride, turn, runs.place_of(target.1))
      }
    }
  }

  prove every edge in runs.automaton.row(row) {
    every move in moves {
      every target in targets {
        if stride.allows(asked.terms, runs.automaton.owed()[edge.target], edge.postponed)
            and turn.transition == Int(move.transition)
            and runs.graph.stored()[move.target] == turn.to
            and runs.leads_to(node, edge, move, target.1) {
          asked.advances(place, stride, turn, runs.place_of(target.1))
        }
      }
    }
  } by {
    target_advances(runs, node, edge, move, target.1, stride, turn)
  }
}

proof fn target_advances<State: Key + Copy + Owned>(
  runs: Product<State>,
  from: Node,
  edge: Edge,
  move: Move?,
  to: Node,
  stride: Stride,
  turn: Turn<State>,
) {
  require runs.is_consistent(),
    runs.has_node(from),
    runs.has_node(to),
    runs.leads_to(from, edge, move, to)
  require stride.allows(runs.automaton.terms, runs.automaton.owed()[edge.target], edge.postponed)
  require runs.place_of(to).state == turn.to,
    turn.transition is none or (move is some(taken) and turn.transition == Int(taken.transition))
  require every offered in runs.graph.moves_of(from.state) {
    offered.transition < runs.model.transitions.size
      and not runs.model.transitions[offered.transition].successors(runs.place_of(from).state)
        .is_empty()
  }

  claim runs.question().advances(runs.place_of(from), stride, turn, runs.place_of(to))
}

proof fn extension_forgets_nothing<State: Key + Copy + Owned>(
  before: Product<State>,
  after: Product<State>,
) {
  require after.extends(before)
  claim nested_search.forgets_nothing(before, after)

  places_are_kept(before, after)

  prove every successors: Successors {
    if before.is_complete(successors.from, successors.targets) {
      after.is_complete(successors.from, successors.targets)
    }
  }
}

pub proof fn places_are_kept<State: Key + Copy + Owned>(
  before: Product<State>,
  after: Product<State>,
) {
  require after.extends(before)
  claim identical(after.question(), before.question()) and after.observed() == before.observed()
  claim every id: u32 {
    if before.has_place(id) {
      after.has_place(id) and identical(after.place(id), before.place(id))
    }
  }
}
