// Why there's no accepting cycle if the nested search finds none. A cleared vertex is ranked by the
// round in which it was cleared, and the others come above them all.
part of nested_search

// `targets` is the latest answer that the graph gave for the vertex.
spec data Visit { is_accepting: Bool, targets: List<Vertex>, round: Int }

// What the search would remember if memory were free. Each inner search ends a round.
spec data Trail { visits: [Visit], round: Int } where visits.size == 1 << 32 and round >= 0

spec fn Trail.empty() -> Trail {
  opaque
  Trail {
    visits: range_list(0, 1 << 32).map(_ => Visit { is_accepting: false, targets: [], round: 0 }),
    round: 0,
  }
}

spec fn Trail.visit(self, id: u32) -> Visit { @visits[id] }

spec fn Trail.with_visit(self, id: u32, visit: Visit) -> Trail {
  Trail { visits: @visits.with_item_at(id, visit), round: @round }
}

spec fn Trail.in_next_round(self, seed: u32) -> Trail {
  Trail {
    visits: @visits.with_item_at(seed, Visit { ..@visit(seed), round: @round + 1 }),
    round: @round + 1,
  }
}

spec fn Colors.at(self, id: u32) -> Color { @by_id.get(id) else :unvisited }

spec fn Task.vertex(self) -> Vertex {
  match self {
    :enter(vertex) | :leave(vertex) => vertex
  }
}

spec fn Trail.is_true_of<G: Explorable>(self, graph: G, colors: Colors) -> Bool {
  every id: u32 {
    if colors.at(id) is not :unvisited {
      graph.knows(Vertex { id, is_accepting: @visit(id).is_accepting })
        and graph.gave(Successors { from: id, targets: @visit(id).targets })
    }
  }
}

spec fn Trail.is_in_step_with(self, colors: Colors) -> Bool {
  every id: u32 {
    if colors.at(id) is not :unvisited {
      0 <= @visit(id).round <= @round
        and not (colors.at(id) is :finished and @visit(id).is_accepting)
    }
  }
}

// Each vertex on the path is waiting to be left, just once, and no other is.
spec fn is_path(colors: Colors, trail: Trail, tasks: [Task]) -> Bool {
  (every id: u32 {
    if colors.at(id) is :on_path {
      tasks.has(:leave(Vertex { id, is_accepting: trail.visit(id).is_accepting }))
    }
  })
    and every at, task in tasks {
      if task is :leave(vertex) {
        colors.at(vertex.id) is :on_path
          and trail.visit(vertex.id).is_accepting == vertex.is_accepting
          and every earlier in 0..at { tasks[earlier] != task }
      }
    }
}

spec fn is_due(colors: Colors, tasks: [Task], vertex: Vertex) -> Bool {
  colors.at(vertex.id) is not :unvisited or tasks.has(:enter(vertex))
}

spec fn is_followed(colors: Colors, trail: Trail, tasks: [Task], id: u32) -> Bool {
  colors.at(id) is :unvisited
    or every target in trail.visit(id).targets { is_due(colors, tasks, target) }
}

// All of its successors were cleared no later than it was, and sooner if it's accepting.
spec fn is_closed(colors: Colors, trail: Trail, id: u32) -> Bool {
  own = trail.visit(id)
  every target in own.targets {
    colors.at(target.id) is :cleared
      and trail.visit(target.id).round <= if own.is_accepting { own.round - 1 } else { own.round }
  }
}

spec fn are_queued(colors: Colors, before: [Task], tasks: [Task], successors: [Vertex]) -> Bool {
  before.is_prefix_of(tasks)
    and (every at in before.size..tasks.size {
      tasks[at] is :enter(vertex) and successors.has(vertex)
    })
    and every successor in successors { is_due(colors, tasks, successor) }
}

// An inner search only turns finished vertices into cleared ones.
spec fn only_clears(
  old_colors: Colors,
  old_trail: Trail,
  colors: Colors,
  trail: Trail,
  seed: Vertex,
) -> Bool {
  every id: u32 {
    (colors.at(id) == old_colors.at(id)
        or (old_colors.at(id) is :finished and colors.at(id) is :cleared))
      and trail.visit(id).is_accepting == old_trail.visit(id).is_accepting
      and (id == seed.id
        or colors.at(id) is :cleared
        or identical(trail.visit(id).targets, old_trail.visit(id).targets))
  }
}

// The inner search is complete, apart from what's pending.
spec fn is_cleared_to(colors: Colors, trail: Trail, pending: [Vertex], seed: Vertex) -> Bool {
  (every vertex in pending { vertex.id == seed.id or is_fresh(colors, trail, vertex.id) })
    and (is_among(pending, seed.id)
      or every target in trail.visit(seed.id).targets { colors.at(target.id) is :cleared })
    and every id: u32 {
      if colors.at(id) is :cleared { is_among(pending, id) or is_closed(colors, trail, id) }
    }
}

spec fn is_fresh(colors: Colors, trail: Trail, id: u32) -> Bool {
  colors.at(id) is :cleared
    and trail.visit(id).round == trail.round
    and not trail.visit(id).is_accepting
}

spec fn is_among(vertices: [Vertex], id: u32) -> Bool {
  any vertex in vertices { vertex.id == id }
}

// Some finished vertices have been cleared in this round and queued, and nothing else has changed.
spec fn are_cleared(
  old_colors: Colors,
  old_trail: Trail,
  before: [Vertex],
  colors: Colors,
  trail: Trail,
  pending: [Vertex],
) -> Bool {
  trail.round == old_trail.round
    and before.is_prefix_of(pending)
    and (every at in before.size..pending.size {
      old_colors.at(pending[at].id) is :finished and colors.at(pending[at].id) is :cleared
    })
    and every id: u32 {
      if colors.at(id) == old_colors.at(id) {
        identical(trail.visit(id), old_trail.visit(id))
      } else {
        old_colors.at(id) is :finished
          and colors.at(id) is :cleared
          and is_among(pending, id)
          and identical(trail.visit(id), Visit { ..old_trail.visit(id), round: trail.round })
      }
    }
}

proof fn clearing_goes_on(
  old_colors: Colors,
  old_trail: Trail,
  rest: [Vertex],
  vertex: Vertex,
  colors: Colors,
  trail: Trail,
  pending: [Vertex],
  seed: Vertex,
) {
  require is_cleared_to(old_colors, old_trail, rest + [vertex], seed),
    old_colors.at(seed.id) is :on_path
  require every id: u32 {
    if old_colors.at(id) is :finished { not old_trail.visit(id).is_accepting }
  }

  require every id: u32 {
    if old_colors.at(id) is :cleared { old_trail.visit(id).round <= old_trail.round }
  }

  require are_cleared(old_colors, old_trail, rest, colors, trail, pending)
  require every target in old_trail.visit(vertex.id).targets { colors.at(target.id) is :cleared }
  claim is_cleared_to(colors, trail, pending, seed)
}

spec fn ranking_of(colors: Colors, trail: Trail) -> Ranking {
  opaque

  claim every id: u32 {
    result.targets[id] == trail.visit(id).targets and result.ranks[id] == rank_of(colors, trail, id)
  }

  Ranking {
    ranks: range_list(0, 1 << 32).map(id => rank_of(colors, trail, u32(id))),
    targets: trail.visits.map(visit => visit.targets),
  }
}

spec fn rank_of(colors: Colors, trail: Trail, id: u32) -> Int? {
  match colors.at(id) {
    :unvisited => none
    :cleared => trail.visit(id).round
    :on_path | :finished => trail.round
  }
}

proof fn finished_is_ranked<G: Explorable>(
  graph: G,
  roots: [Vertex],
  colors: Colors,
  trail: Trail,
) {
  require trail.is_true_of(graph, colors), trail.is_in_step_with(colors), is_path(colors, trail, [])
  require every root in roots { is_due(colors, [], root) }
  require every id: u32 { is_followed(colors, trail, [], id) }
  require every id: u32 {
    if colors.at(id) is :cleared { is_closed(colors, trail, id) }
  }

  claim ranking_of(colors, trail).rules_out_cycles(graph, roots)
}
