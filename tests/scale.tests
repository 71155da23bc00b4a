// Models that are large in one way, and have little to explore. These tests set no time limit, so
// they fail on the limit of steps, which is the same on every computer.
import interleave { Assumption, Condition, Fairness, Footprint, Model, Property, Transition, check }
import ./counters { is_at, jump, up_to }

fn pick(at: Int, count: Size) -> List<Int> {
  if at == 0 { List.filled_by(count, index => index + 1) } else { [] }
}

fn finish(at: Int) -> List<Int> {
  if at == 0 { [] } else { [0] }
}

test "fairness doesn't make a choice among 65,536 inputs slow" {
  var model = Model<Int> { initial: [0] }
  model.propositions["done"] = Condition { holds: is_at(_, -1) }
  model.transitions = [
    Transition { machine: "user", name: "picks", next: pick(_, 65_536) },
    Transition { machine: "server", name: "finishes", next: finish },
  ]

  expect check(model, :temporal("eventually done", :weak), 1_000_000).verdict is :violated(_)
}

// How a model comes to have many states, each a step or none from state 0.
type Fan = outcomes | repeated_outcomes | initial_states

fn pick_again(at: Int, count: Size) -> List<Int> {
  if at == 0 { List.filled(count, 1) } else { [] }
}

// It goes from 0 to another state and back, forever. One machine never moves.
fn fanned(fan: Fan, count: Size) -> Model<Int> {
  next = match fan {
    :outcomes => pick(_, count)
    :repeated_outcomes => pick_again(_, count)
    :initial_states => pick(_, 1)
  }

  var model = Model<Int> { initial: if fan is :initial_states { pick(0, count) } else { [0] } }
  model.propositions["idle"] = Condition { holds: is_at(_, 0) }
  model.propositions["done"] = Condition { holds: is_at(_, -1) }
  model.transitions = [
    Transition { machine: "user", name: "picks", next },
    Transition { machine: "server", name: "finishes", next: finish },
    Transition { machine: "sleeper", name: "never moves", next: pick(_, 0) },
  ]

  model
}

// Each kind of search, both to its end and to a counterexample, and whether its property holds.
fn questions() -> List<(Property, Bool)> {
  var all: List<(Property, Bool)> = [
    (:no_deadlock, true),
    (:stops_only_when("done"), true),
    (:invariant("not done"), true),
    (:invariant("idle"), false),
  ]

  for fairness in [Fairness.unfair, :weak, :weak_for(["server"]), :strong] {
    all += [
      (:temporal("always eventually idle", fairness), true),
      (:temporal("always eventually not idle", fairness), true),
      (:temporal("eventually done", fairness), false),
      (:temporal("always (idle implies next idle)", fairness), false),
    ]
  }

  all
}

fn expect_answers(model: Model<Int>, reduce: Bool) {
  for (property, should_hold) in questions() {
    verdict = check(model, property, 1_000_000, reduce).verdict
    expect if should_hold { verdict is :holds } else { verdict is :violated(_) }
  }
}

test "no search takes time in the square of a state's moves, or of the initial states" {
  expect_answers(fanned(each(Fan.all), 100_000), reduce: each(false, true))
}

// Each transition takes a token from one place of a ring to the next.
test "reduction doesn't take minutes to prepare for 20,000 transitions and variables" {
  places = 20_000
  var model = Model<Int> { initial: [0], variables: List.filled_by(places, at => "place{at}") }
  for from in 0..places {
    to = (from + 1) % places
    model.transitions.push(Transition {
      machine: "token",
      name: "leaves {from}",
      next: jump(_, from, to),
      touches: Footprint { writes: ["place{from}", "place{to}"] },
    })
  }

  expect check(model, :no_deadlock, 10).verdict is :out_of_budget
}

// What each of many transitions says that it touches.
type Declared =
  | nothing
  | own_variable
  | one_variable
  | own_channels
  | two_inboxes
  | guard
  | guard_on_anything

// Adds transitions that never move, and a variable and a proposition for each.
fn crowd(edit model: Model<Int>, declared: Declared, count: Size) {
  model.variables = List.filled_by(count, index => "v{index}")
  for index in 0..count {
    (own, other) = ("v{index}", "v{(index + 1) % count}")
    touches: Footprint? = match declared {
      :nothing => none
      :one_variable => Footprint { writes: ["v{count - 1}"] }
      :own_channels => Footprint { receives: [own], sends: [other] }
      :two_inboxes => Footprint { receives: [own, other], sends: ["v0"] }
      :own_variable | :guard | :guard_on_anything => Footprint { writes: [own] }
    }

    is_done = Condition { holds: is_at(_, -1), reads: [other] }
    guards: List<Condition<Int>> = match declared {
      :guard => [is_done]
      :guard_on_anything => [Condition { ..is_done, reads: none }]
      :nothing | :own_variable | :one_variable | :own_channels | :two_inboxes => []
    }

    model.propositions["done{index}"] = is_done
    model.transitions.push(Transition {
      machine: "sleeper",
      name: own,
      next: pick(_, 0),
      touches,
      guards,
    })
  }
}

test "reduction doesn't compare every pair of transitions, however they're declared" {
  count = 20_000
  var model = fanned(:outcomes, 1)
  crowd(edit model, each(Declared.all), count)
  all_done = List.filled_by(count, index => "done{index}").join(" and ")
  for property in [Property.no_deadlock, :invariant("not ({all_done})")] {
    report = check(model, property, 10)
    expect report.verdict is :holds and report.reduction is :on
  }
}

test "an assumption for each of 20,000 transitions is quick to look up and to check" {
  var model = fanned(:outcomes, 1)
  crowd(edit model, :nothing, 20_000)
  pairs = model.transitions.map(transition => (copy transition.machine, copy transition.name))
  fairness = Fairness.assuming(
    each(
      [Assumption.weak(:each_transition)].list(),
      [:strong(:each_transition)],
      [:strong(:group(pairs))],
      pairs.map(pair => Assumption.strong(:group([pair]))),
    )
  )

  expect check(model, :temporal("eventually done", fairness), 100).verdict is :violated(_)
}

fn is_in_turn(at: Int, me: Int, count: Int) -> Bool { at % count == me }

// In each state, just one of the propositions `in{me}` is true.
fn turns(count: Size, states: Size) -> Model<Int> {
  var model = up_to(states - 1)
  for me in 0..count {
    model.propositions["in{me}"] = Condition { holds: is_in_turn(_, me, count) }
  }

  model
}

test "a temporal formula that rules out every pair isn't worked out again for each state" {
  pairs = List
    .filled_by(100, me => List.filled_by(me, other => "not (in{other} and in{me})"))
    .flat_map(row => row)
  property = Property.temporal("always ({pairs.join(" and ")})", :unfair)
  expect check(turns(100, 100_000), property, 1_000_000).verdict is :holds
}

test "a temporal formula is right when there are too many answers to remember" {
  (named, should_hold) = each((1000, true), (999, false))
  someone = List.filled_by(named, me => "in{me}").join(" or ")
  verdict = check(turns(1000, 2000), :temporal("always ({someone})", :unfair), 10_000).verdict
  expect if should_hold { verdict is :holds } else { verdict is :violated(_) }
}
