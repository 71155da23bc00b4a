import graph { Graph }

fn vertex(id: Int, accepting: Int) -> Vertex {
  Vertex { id: u32(id), is_accepting: (accepting >> id) & 1 == 1 }
}

// Searches from vertex 0. `accepting` has a bit for each vertex.
fn expect_right_answer(successors: [List<Int>], accepting: Int) {
  var calls = List.filled(successors.size, 0)
  found = find_accepting_cycle([vertex(0, accepting)], from => {
    calls[from.id] += 1
    successors[from.id].map(id => vertex(id, accepting))
  })

  whole = Graph.of_lists(successors)
  answers = whole.reachable([0]).filter(id => {
    vertex(id, accepting).is_accepting and whole.reached(successors[id])[id]
  })

  expect if found is some(seed) { answers.has(seed.id) } else { answers.is_empty() }
  expect calls.all(count => count <= 2)
}

test "every graph of three vertices is answered rightly" {
  for edges in 0..1 << 9 {
    successors =
      List.filled_by(3, from => [0, 1, 2].filter(to => (edges >> (from * 3 + to)) & 1 == 1))
    for accepting in 0..8 { expect_right_answer(successors, accepting) }
  }
}

type Id = Int where 0 <= it < 8

test "larger graphs are too" (edges: List<(Id, Id)>, accepting: u8) {
  var successors = List.filled(8, List<Int>())
  for (from, to) in edges { successors[from].push(to) }
  expect_right_answer(successors, accepting)
}

test "a cycle that only the inner search can close is found, however long" {
  size = 200_000
  found = find_accepting_cycle([Vertex { id: 0, is_accepting: false }], from => {
    id = u32((from.id + 1) % size)
    [Vertex { id, is_accepting: id == 5 }]
  })

  expect found?.id == 5
}
