// Models whose state is one number.
import interleave { Model, Transition }

fn jump(at: Int, from: Int, to: Int) -> List<Int> {
  if at == from { [to] } else { [] }
}

// Starts at 0, and has a transition for each (machine, from, to).
pub fn jumps(edges: [(Str, Int, Int)]) -> Model<Int> {
  Model {
    initial: [0],
    transitions: edges.map(((machine, from, to)) => {
      Transition { machine, name: "{from} to {to}", next: jump(_, from, to) }
    }),
  }
}

fn count_up(at: Int) -> List<Int> { [at + 1] }

// Counts up from 0 forever.
pub fn endless() -> Model<Int> {
  Model { initial: [0], transitions: [Transition { machine: "a", name: "count", next: count_up }] }
}
