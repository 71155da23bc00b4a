// Nested depth-first search for a cycle through an accepting vertex, with the colors of Schwoon and
// Esparza. It keeps its own stacks, since a path can be millions of vertices long.

// Ids should be dense, since they index a list.
pub data Vertex { id: u32, is_accepting: Bool }

// `on_path` is on the outer search's current path, and `finished` has been left by it. An inner
// search has been through what's `cleared`, and no later one needs to.
type Color = unvisited | on_path | finished | cleared

type Colors { by_id: List<Color> = [] }

fn Colors.of(self, vertex: Vertex) -> Color { @by_id.get(vertex.id) else :unvisited }

fn Colors.paint(edit self, vertex: Vertex, color: Color) {
  if vertex.id >= @by_id.size { @by_id.grow_to(Int(vertex.id) + 1, :unvisited) }
  @by_id[vertex.id] = color
}

type Task = enter(Vertex) | leave(Vertex)

// Returns an accepting vertex that's reachable from a root and from itself, if there is one.
// `successors` is called at most twice for a vertex, and has to give the same answer both times.
pub fn find_accepting_cycle<E>(
  roots: [Vertex],
  successors: fn(Vertex) -> List<Vertex> fails E,
) -> Vertex? fails E {
  var colors = Colors {}, tasks = roots.map(root => Task.enter(root))
  while tasks.pop() is some(task) {
    match task {
      :enter(vertex) => {
        if colors.of(vertex) is not :unvisited { continue }
        colors.paint(vertex, :on_path)
        tasks.push(:leave(vertex))
        for successor in reverse successors(vertex) {
          match colors.of(successor) {
            :unvisited => tasks.push(:enter(successor))
            :on_path if vertex.is_accepting => return vertex
            :on_path if successor.is_accepting => return successor
            :on_path | :finished | :cleared => {}
          }
        }
      }
      :leave(vertex) => {
        if vertex.is_accepting and leads_back(edit colors, vertex, successors) { return vertex }
        colors.paint(vertex, if vertex.is_accepting { :cleared } else { :finished })
      }
    }
  }

  none
}

// The inner search. Any vertex on the outer path leads to the seed, which is that path's end.
fn leads_back<E>(
  edit colors: Colors,
  seed: Vertex,
  successors: fn(Vertex) -> List<Vertex> fails E,
) -> Bool fails E {
  var pending: List<Vertex> = [seed]
  while pending.pop() is some(vertex) {
    for successor in successors(vertex) {
      match colors.of(successor) {
        :on_path => return true
        :finished => {
          colors.paint(successor, :cleared)
          pending.push(successor)
        }
        :cleared => {}
        :unvisited => panic("the outer search has visited every successor of a vertex that it left")
      }
    }
  }

  false
}
