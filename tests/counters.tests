// Models whose state is one number, and ways to ask about them. Each has the propositions at0 to
// at9.
import interleave { Condition, Counterexample, Fairness, Model, Step, Transition, Verdict, check }

pub fn jump(at: Int, from: Int, to: Int) -> List<Int> {
  if at == from { [to] } else { [] }
}

fn count_up(at: Int) -> List<Int> { [at + 1] }

fn count_below(at: Int, limit: Int) -> List<Int> {
  if at < limit { [at + 1] } else { [] }
}

pub fn is_at(at: Int, wanted: Int) -> Bool { at == wanted }

fn counter(take transitions: List<Transition<Int>>) -> Model<Int> {
  var model = Model { initial: [0], transitions }
  for number in 0..10 {
    model.propositions["at{number}"] = Condition { holds: is_at(_, number) }
  }

  model
}

// Starts at 0, and has a transition for each (machine, from, to).
pub fn jumps(edges: [(Str, Int, Int)]) -> Model<Int> {
  counter(edges.map(((machine, from, to)) => {
    Transition { machine, name: "{from} to {to}", next: jump(_, from, to) }
  }))
}

pub fn jump_any(at: Int, edges: List<(Int, Int)>) -> List<Int> {
  edges.flat_map(((from, to)) => jump(at, from, to))
}

// Starts at 0, and has a transition for each (machine, name, edges). An edge is (from, to).
pub fn named_jumps(transitions: [(Str, Str, List<(Int, Int)>)]) -> Model<Int> {
  counter(transitions.map(((machine, name, edges)) => {
    Transition { machine, name, next: jump_any(_, edges) }
  }))
}

// Counts up from 0, and stops at the limit.
pub fn up_to(limit: Int) -> Model<Int> {
  counter([Transition { machine: "a", name: "count", next: count_below(_, limit) }])
}

// Counts up from 0 forever.
pub fn endless() -> Model<Int> {
  counter([Transition { machine: "a", name: "count", next: count_up }])
}

// Machine a can idle at 0, and b can go on to 1. The proposition `done` says that it has.
pub fn idles_or_goes() -> Model<Int> {
  var model = named_jumps([("a", "idles", [(0, 0)]), ("b", "goes", [(0, 1)])])
  model.propositions["done"] = model.propositions["at1"]
  model
}

// A clock ticks to 1 and tocks back. Machine a can leave for 2 from one state, and b from the
// other.
pub fn clock() -> Model<Int> {
  named_jumps([
    ("clock", "tick", [(0, 1)]),
    ("clock", "tock", [(1, 0)]),
    ("a", "left", [(0, 2)]),
    ("b", "right", [(1, 2)]),
  ])
}

// In a model of `jumps`, the run in which machine a stays at 0 forever.
pub fn idling_run() -> Counterexample<Int> {
  idling = Step { machine: "a", transition: "0 to 0", state: 0 }
  Counterexample { start: 0, path: [], ending: :repeats([idling]) }
}

// Checks a temporal formula, on a budget of 1,000.
pub fn verdict_of(
  model: Model<Int>,
  formula: Str,
  take fairness: Fairness = :unfair,
) -> Verdict<Int> {
  check(model, :temporal(formula, fairness), 1000).verdict
}
