// Models that are large in one way, and have little to explore. These tests set no time limit, so
// they fail on the limit of steps, which is the same on every computer.
import interleave { Condition, Model, Transition, check }

fn pick(at: Int, count: Size) -> List<Int> {
  if at == 0 { List.filled_by(count, index => index + 1) } else { [] }
}

fn finish(at: Int) -> List<Int> {
  if at == 0 { [] } else { [0] }
}

fn is_at(at: Int, wanted: Int) -> Bool { at == wanted }

test "fairness doesn't make a choice among 65,536 inputs slow" {
  var model = Model<Int> { initial: [0] }
  model.propositions["done"] = Condition { holds: is_at(_, -1) }
  model.transitions = [
    Transition { machine: "user", name: "picks", next: pick(_, 65_536) },
    Transition { machine: "server", name: "finishes", next: finish },
  ]

  expect check(model, :temporal("eventually done", :weak), 1_000_000).verdict is :violated(_)
}
