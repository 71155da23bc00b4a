import graph { Graph }

fn vertex(id: Int, accepting: Int) -> Vertex {
  Vertex { id: u32(id), is_accepting: (accepting >> id) & 1 == 1 }
}

// `accepting` has a bit for each vertex.
data Listed { lists: List<List<Int>>, accepting: Int, calls: List<Int> }

Listed is Explorable {
  fn successors(edit self, from: Vertex) -> List<Vertex> {
    @calls[from.id] += 1
    @lists[from.id].map(id => vertex(id, @accepting))
  }
}

// Searches from vertex 0.
fn expect_right_answer(successors: [List<Int>], accepting: Int) {
  var listed = Listed { lists: copy successors, accepting, calls: List.filled(successors.size, 0) }
  found = find_accepting_cycle(edit listed, [vertex(0, accepting)])
  whole = Graph.of_lists(successors)
  answers = whole.reachable([0]).filter(id => {
    vertex(id, accepting).is_accepting and whole.reached(successors[id])[id]
  })

  expect if found is some(seed) { answers.has(seed.id) } else { answers.is_empty() }
  expect listed.calls.all(count => count <= 2)
}

test "every graph of three vertices is answered rightly" {
  for edges in 0..1 << 9 {
    successors =
      List.filled_by(3, from => [0, 1, 2].filter(to => (edges >> (from * 3 + to)) & 1 == 1))
    for accepting in 0..8 { expect_right_answer(successors, accepting) }
  }
}

type Id = Int where 0 <= it < 8

test "larger graphs are too" (edges: List<(Id, Id)>, accepting: u8) {
  var successors = List.filled(8, List<Int>())
  for (from, to) in edges { successors[from].push(to) }
  expect_right_answer(successors, accepting)
}

data Ring { size: Int }

Ring is Explorable {
  fn successors(edit self, from: Vertex) -> List<Vertex> {
    id = u32((from.id + 1) % @size)
    [Vertex { id, is_accepting: id == 5 }]
  }
}

test "a cycle that only the inner search can close is found, however long" {
  var ring = Ring { size: 200_000 }
  expect find_accepting_cycle(edit ring, [Vertex { id: 0, is_accepting: false }])?.id == 5
}
