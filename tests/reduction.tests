import interleave { Condition, Footprint, Model, Transition, check }

// Each machine has a counter of its own.
type Counters = List<Int>

fn count_to(counters: Counters, me: Int, limit: Int) -> List<Counters> {
  var after = copy counters
  after[me] += 1
  if after[me] <= limit { [after] } else { [] }
}

fn spin(counters: Counters, me: Int, period: Int) -> List<Counters> {
  var after = copy counters
  after[me] = (after[me] + 1) % period
  [after]
}

fn is_at(counters: Counters, me: Int, count: Int) -> Bool { counters[me] == count }

// Machine i takes steps[i]. The proposition `done{i}` says that its counter is at 3.
fn independent(steps: List<fn(Counters) -> List<Counters>>) -> Model<Counters> {
  var model = Model<Counters> { initial: [List.filled(steps.size, 0)] }
  for me, next in steps {
    counter = "counter{me}"
    model.variables.push(counter)
    model.transitions.push(Transition {
      machine: "m{me}",
      name: "step",
      next,
      touches: Footprint { writes: [counter] },
    })

    model.propositions["done{me}"] = Condition { holds: is_at(_, me, 3), reads: [counter] }
  }

  model
}

fn climbers(count: Size) -> Model<Counters> {
  independent(List.filled_by(count, me => count_to(_, me, 3)))
}

test "independent machines are run in one order" {
  expect check(climbers(5), :stops_only_when("done0 and done4"), 10_000, reduce: false).states
    == 1024
  report = check(climbers(5), :stops_only_when("done0 and done4"), 10_000)
  expect report.verdict is :holds and report.states == 16
}

test "machines that declare nothing are run in every order" {
  var model = climbers(5)
  for edit transition in model.transitions { transition.touches = none }
  expect check(model, :stops_only_when("true"), 10_000).states == 1024
}

test "the steps that an invariant can see are run in every order" {
  text = each("done0 implies done1", "done1 implies done0")
  expect check(climbers(3), :invariant(text), 10_000).verdict is :violated(_)
}

test "a machine that spins out of sight doesn't hide another's steps" {
  model = independent([spin(_, 0, each(1..=3)), count_to(_, 1, 3)])
  expect check(model, :invariant("not done1"), 10_000).verdict is :violated(_)
}
