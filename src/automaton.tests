import ./formula as formulas
import ./model { Condition }

fn automaton_of(text: Str, budget: Budget = 1000) -> Automaton {
  Automaton.new(formulas.parse(text, List.filled_by(40, index => "p{index}"), :run), budget)
}

fn is_listed(true_now: List<Size>, index: Size) -> Bool { true_now.has(index) }

fn Automaton.edges_on(edit self, state: u32, true_now: [Size]) -> List<Edge> {
  var model = Model<List<Size>> { initial: [] }
  for index in 0..40 {
    model.propositions["p{index}"] = Condition { holds: is_listed(_, index) }
  }

  letter = @letter(model, copy true_now)
  row = @expand(state, letter)
  copy @edges_in(row)
}

test "an until waits without meeting its goal, ends, or has no way on" {
  var automaton = automaton_of("p0 until p1")
  expect automaton.goal_count() == 1
  expect automaton.edges_on(initial_state, [0]) is [wait]
    and wait.target == initial_state
    and not automaton.meets(wait, 0)
  expect automaton.edges_on(initial_state, [0, 1]) is [end]
    and end.target != initial_state
    and automaton.meets(end, 0)
  expect automaton.edges_on(initial_state, []).is_empty()
}

test "a negated until may wait forever" {
  var automaton = automaton_of("not (p0 until p1)")
  expect automaton.goal_count() == 0
  expect automaton.edges_on(initial_state, [0]) is [wait] and wait.target == initial_state
  expect automaton.edges_on(initial_state, [1]).is_empty()
}

test "forty things that have to recur take two states" {
  var automaton =
    automaton_of(List.filled_by(40, index => "always eventually p{index}").join(" and "))
  var state = initial_state
  for index in 0..40 {
    [edge] = automaton.edges_on(state, [index]) else panic("there's no choice to make")
    expect List.filled_by(40, goal => automaton.meets(edge, goal)).count(is_met => is_met) == 1
    state = edge.target
  }

  expect automaton.states.size == 2
}

test "an automaton with 2^40 edges runs out of budget" {
  var automaton =
    automaton_of(List.filled_by(40, index => "eventually always p{index}").join(" and "))
  expect automaton.edges_on(
    initial_state,
    List.filled_by(40, index => Size(index)),
  ) fails OutOfBudget {}
}

test "the budget counts each edge once" {
  var automaton = automaton_of("next next p0", budget: 2)
  [first] = automaton.edges_on(initial_state, []) else panic("next has one edge")
  expect automaton.edges_on(initial_state, []).size == 1
  [second] = automaton.edges_on(first.target, []) else panic("next has one edge")
  expect automaton.edges_on(second.target, [0]) fails OutOfBudget {}
}

// This state's one edge isn't made by pairing choices, which has its own test of the budget.
test "the edge of a state that owes nothing is counted too" {
  var automaton = automaton_of("p0", budget: 1)
  [first] = automaton.edges_on(initial_state, [0]) else panic("p0 has one edge")
  expect automaton.edges_on(first.target, [0]) fails OutOfBudget {}
}
