// Nested depth-first search for a cycle through an accepting vertex, with the colors of Schwoon and
// Esparza. It keeps its own stacks, since a path can be millions of vertices long.

part proofs/nested_search

// Ids should be dense, since they index a list.
pub data Vertex { id: u32, is_accepting: Bool }

// A graph that's built as it's searched. The spec members are for proofs.
pub trait Explorable {
  type Failure

  // This is called at most twice for a vertex, and has to give the same answer both times.
  successors(edit self, from: Vertex) -> List<Vertex> fails Self.Failure
    claim if succeeds and (old self).is_valid() {
      @is_valid()
        and forgets_nothing(old self, self)
        and @gave(Successors { from: from.id, targets: result })
        and every vertex in result { @knows(vertex) }
    }

  spec is_valid(self) -> Bool { true }
  spec grew_from(self, _earlier: Self) -> Bool { true }

  // Whether the graph has this vertex, and whether these are all of a vertex's successors.
  spec knows(self, _vertex: Vertex) -> Bool { true }
  spec gave(self, _successors: Successors) -> Bool { true }
}

// `on_path` is on the outer search's current path, and `finished` has been left by it. An inner
// search has been through what's `cleared`, and no later one needs to.
type Color = unvisited | on_path | finished | cleared

type Colors { by_id: List<Color> = [] }

fn Colors.of(self, vertex: Vertex) -> Color {
  claim result == @at(vertex.id)

  @by_id.get(vertex.id) else :unvisited
}

fn Colors.paint(edit self, vertex: Vertex, color: Color) {
  claim every id: u32 {
    @at(id) == if id == vertex.id { color } else { (old self).at(id) }
  }

  if vertex.id >= @by_id.size { @by_id.grow_to(Int(vertex.id) + 1, :unvisited) }
  @by_id[vertex.id] = color
}

type Task = enter(Vertex) | leave(Vertex)

// Returns an accepting vertex that's reachable from a root and from itself, if there is one.
pub fn find_accepting_cycle<G: Explorable>(edit graph: G, roots: [Vertex]) -> Vertex?
    fails G.Failure {
  spec was_ready = (old graph).is_valid() and every root in roots { (old graph).knows(root) }

  claim if succeeds and was_ready { graph.is_valid() and forgets_nothing(old graph, graph) }
  claim if succeeds and was_ready and result is none {
    any ranking: Ranking { ranking.rules_out_cycles(graph, roots) }
  }

  var colors = Colors {}, tasks = roots.map(root => Task.enter(root))
  var trail: ProofOnly<Trail> = proof_only(Trail.empty())
  while tasks.pop() is some(task) {
    invariant if was_ready {
      graph.is_valid()
        and forgets_nothing(old graph, graph)
        and trail.is_true_of(graph, colors)
        and every waiting in tasks { graph.knows(waiting.vertex()) }
    }

    invariant trail.is_in_step_with(colors)
    invariant is_path(colors, trail, tasks)
    invariant every root in roots { is_due(colors, tasks, root) }
    invariant every id: u32 { is_followed(colors, trail, tasks, id) }
    invariant every id: u32 {
      if colors.at(id) is :cleared { is_closed(colors, trail, id) }
    }

    match task {
      :enter(vertex) => {
        if colors.of(vertex) is not :unvisited { continue }
        colors.paint(vertex, :on_path)
        tasks.push(:leave(vertex))
        successors = graph.successors(vertex)
        trail = proof_only(
          trail.with_visit(vertex.id, Visit {
            is_accepting: vertex.is_accepting,
            targets: successors,
            round: 0,
          })
        )
        if queue_or_close(colors, edit tasks, vertex, successors) is some(found) { return found }
      }
      :leave(vertex) => {
        if vertex.is_accepting and leads_back(edit graph, edit colors, edit trail, vertex) {
          return vertex
        }

        colors.paint(vertex, if vertex.is_accepting { :cleared } else { :finished })
        trail = proof_only(if vertex.is_accepting { trail.in_next_round(vertex.id) } else { trail })
      }
    }
  }

  proof if was_ready { finished_is_ranked(graph, roots, colors, trail) }
  none
}

// Queues the successors that are new. An arc back to the path closes a cycle, so if either of its
// ends is accepting, this returns that one instead.
fn queue_or_close(
  colors: Colors,
  edit tasks: List<Task>,
  from: Vertex,
  successors: [Vertex],
) -> Vertex? {
  claim if result is none { are_queued(colors, old tasks, tasks, successors) }

  for successor in reverse successors {
    match colors.of(successor) {
      :unvisited => tasks.push(:enter(successor))
      :on_path if from.is_accepting => return from
      :on_path if successor.is_accepting => return successor
      :on_path | :finished | :cleared => {}
    }
  }

  none
}

// The inner search. Any vertex on the outer path leads to the seed, which is that path's end.
fn leads_back<G: Explorable>(
  edit graph: G,
  edit colors: Colors,
  edit trail: ProofOnly<Trail>,
  seed: Vertex,
) -> Bool fails G.Failure {
  spec was_ready = (old graph).is_valid() and (old trail).is_true_of(old graph, old colors)
  spec was_closed = (old trail).is_in_step_with(old colors)
    and (old colors).at(seed.id) is :on_path
    and every id: u32 {
      if (old colors).at(id) is :cleared { is_closed(old colors, old trail, id) }
    }

  claim if succeeds and was_ready and was_closed {
    graph.is_valid()
      and forgets_nothing(old graph, graph)
      and (result or trail.is_true_of(graph, colors))
  }

  claim if succeeds and was_closed and not result {
    trail.is_in_step_with(colors)
      and only_clears(old colors, old trail, colors, trail, seed)
      and is_cleared_to(colors, trail, [], seed)
  }

  var pending: List<Vertex> = [seed]
  while pending.pop() is some(vertex) {
    invariant if was_ready and was_closed {
      graph.is_valid() and forgets_nothing(old graph, graph) and trail.is_true_of(graph, colors)
    }

    invariant if was_closed {
      trail.is_in_step_with(colors)
        and only_clears(old colors, old trail, colors, trail, seed)
        and is_cleared_to(colors, trail, pending, seed)
    }

    successors = graph.successors(vertex)
    trail = proof_only(
      trail.with_visit(vertex.id, Visit { ..trail.visit(vertex.id), targets: successors })
    )
    spec (old_colors, old_trail, rest) = (colors, trail, pending)
    prove if was_closed { is_cleared_to(colors, trail, rest + [vertex], seed) }
    if clear_or_close(edit colors, edit trail, edit pending, successors) { return true }
    proof if was_closed {
      clearing_goes_on(old_colors, old_trail, rest, vertex, colors, trail, pending, seed)
    }
  }

  false
}

// Clears and queues the successors that are finished. Returns true if one is on the outer path.
fn clear_or_close(
  edit colors: Colors,
  edit trail: ProofOnly<Trail>,
  edit pending: List<Vertex>,
  successors: [Vertex],
) -> Bool {
  claim if not result {
    are_cleared(old colors, old trail, old pending, colors, trail, pending)
      and every successor in successors { colors.at(successor.id) is :cleared }
  }

  for successor in successors {
    match colors.of(successor) {
      :on_path => return true
      :finished => {
        colors.paint(successor, :cleared)
        trail = proof_only(
          trail.with_visit(successor.id, Visit { ..trail.visit(successor.id), round: trail.round })
        )
        pending.push(successor)
      }
      :cleared => {}
      :unvisited => panic("the outer search has visited every successor of a vertex that it left")
    }
  }

  false
}

// The claims above are written in terms of these definitions.

pub spec data Successors { from: u32, targets: [Vertex] }

pub spec fn forgets_nothing<G: Explorable>(before: G, after: G) -> Bool {
  (every earlier: G {
    if before.grew_from(earlier) { after.grew_from(earlier) }
  })
    and (every vertex: Vertex {
      if before.knows(vertex) { after.knows(vertex) }
    })
    and every successors: Successors {
      if before.gave(successors) { after.gave(successors) }
    }
}

// Gives some of the vertices a rank, and a list of successors. Both lists are indexed by id.
pub spec data Ranking { ranks: [Int?], targets: [[Vertex]] }
  where ranks.size == 1 << 32 and targets.size == 1 << 32

// No arc leads to a higher rank or to a vertex without one, and an arc from an accepting vertex
// leads to a lower one. So no path from a root can pass accepting vertices forever.
pub spec fn Ranking.rules_out_cycles<G: Explorable>(self, graph: G, roots: [Vertex]) -> Bool {
  (every root in roots { @ranks[root.id] is not none })
    and every id: u32 { @descends_from(graph, id) }
}

pub spec fn Ranking.descends_from<G: Explorable>(self, graph: G, id: u32) -> Bool {
  rank = @ranks[id] else return true
  rank >= 0
    and graph.gave(Successors { from: id, targets: @targets[id] })
    and every target in @targets[id] {
      @ranks[target.id] is some(lower)
        and (lower < rank or (lower == rank and graph.knows(Vertex { id, is_accepting: false })))
    }
}
