// Breadth-first search along the product's arcs, to make counterexamples short.
import ./nested_search { Vertex }
import ./product { Arc }

// Returns the start that it chose, and the one or more arcs that lead from there, up to the first
// that passes `is_last`. There has to be such a path.
pub fn shortest<E>(
  starts: [Vertex],
  arcs_from: fn(Vertex) -> List<Arc> fails E,
  is_last: fn(Arc) -> Bool,
) -> (Vertex, List<Arc>) fails E {
  // This is also the queue. Each value is the position of the vertex before, and the arc from it.
  var reached = Map<Vertex, (Size, Arc)?>()
  for start in starts { reached[start] = none }

  var position: Size = 0
  while position < reached.size {
    for arc in arcs_from(reached.key_at(position)) {
      if is_last(arc) { return path_back(reached, position, arc) }
      _ = reached.position_or_insert(arc.target, (position, arc))
    }

    position += 1
  }

  panic("a search for cycles has shown that there's a path")
}

fn path_back(reached: Map<Vertex, (Size, Arc)?>, end: Size, last: Arc) -> (Vertex, List<Arc>) {
  var arcs: List<Arc> = [last], position = end
  while reached.value_at(position) is some((before, arc)) {
    arcs.push(arc)
    position = before
  }

  arcs.reverse()
  (reached.key_at(position), arcs)
}
