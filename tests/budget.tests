// What an invariant check can still find when its budget runs out.
import interleave { Condition, Fairness, Footprint, Model, Property, Transition, check, replay }
import random
import ./reference
import ./worlds { Style, World }

// A clock, a count of retries, and a flag.
type Counts = [Int; 3]

fn add_one(now: Counts, me: Int) -> List<Counts> {
  var after = copy now
  after[me] += 1
  [after]
}

fn set_flag(now: Counts) -> List<Counts> { [[now[0], now[1], 1]] }

fn is_broken(now: Counts) -> Bool { now[2] == 1 }

fn has_few(now: Counts) -> Bool { now[1] < 3 }

fn writing(variable: Str) -> Footprint { Footprint { writes: [variable] } }

fn clocked() -> Model<Counts> {
  var model = Model<Counts> { initial: [[0, 0, 0]], variables: ["clock", "count", "flag"] }
  model.transitions = [
    Transition { machine: "a", name: "ticks", next: add_one(_, 0), touches: writing("clock") },
    Transition { machine: "b", name: "retries", next: add_one(_, 1), touches: writing("count") },
    Transition { machine: "c", name: "breaks", next: set_flag, touches: writing("flag") },
  ]

  model.propositions["broken"] = Condition { holds: is_broken, reads: ["flag"] }
  model.propositions["few"] = Condition { holds: has_few, reads: ["count"] }
  model
}

test "an endless clock doesn't hide a fault that's one step from the start" {
  property = Property.invariant("not broken")
  within: Str? = if each(false, true) { "few" } else { none }
  report = check(clocked(), property, each(4, 1000), within: within)
  expect report.verdict is :violated(run) and replay(clocked(), property, run) succeeds
  expect report.reduction is :off_for_budget

  tight = check(clocked(), property, 1, within: within)
  expect tight.verdict is :out_of_budget and tight.states == 1 and tight.reduction is :on
}

test "its report is the one that a check without reduction gives" {
  property = Property.invariant("not broken")
  text = "{check(clocked(), property, 1000, within: "few")}"
  expect text.lines()[0] == "violated (9 states, without reduction, within few)"
  expect text == "{check(clocked(), property, 1000, false, "few")}"
}

fn is_early(now: Counts) -> Bool { now[0] < 3 }

// Only the clock and the flag ever change.
fn without_retries() -> Model<Counts> {
  var model = clocked()
  model.transitions.retain(transition => transition.name != "retries")
  model.propositions["early"] = Condition { holds: is_early, reads: ["clock"] }
  model
}

test "within a few ticks, an invariant finds the fault, though no run can loop or stop there" {
  report = check(without_retries(), :invariant("not broken"), 1000, within: "early")
  expect report.verdict is :violated(run) and run.path.size == 1
  expect report.states == 5 and report.reduction is :on

  never_broken = Property.temporal("always not broken", each(Fairness.weak, :strong))
  temporal = check(without_retries(), never_broken, 1000, within: "early")
  expect temporal.verdict is :cut_short and temporal.states == 8
}

test "a second search only gives the report if it finds a broken invariant" {
  report = check(without_retries(), :invariant("not broken"), 1000)
  expect report.verdict is :violated(run) and run.path.size == 1
  expect report.states == 5 and report.reduction is :off_for_budget

  open = each(Property.invariant("broken or not broken"), :temporal("always not broken", :unfair))
  expect "{check(without_retries(), open, 1000)}"
    == "unknown, as the budget ran out (1,000 states, with reduction)"
}

test "on every budget, reduction finds each broken invariant that's found without it" {
  set_time_limit(120s)
  (style, within) = (each(Style.all), each("true", "not q"))
  property = Property.invariant("not p")
  var found = 0
  for seed in 0..500 {
    var rng = random.new(seed)
    model = worlds.random_model(edit rng, style)
    for budget in 0..20 {
      if check(model, property, budget, false, within).verdict is not :violated(_) { continue }
      report = check(model, property, budget, true, within)
      expect report.verdict is :violated(_) and report.states <= budget
      found += 1
    }
  }

  expect found > 1000
}

type Pair = [Int; 2]

fn set_any(now: Pair, me: Int, count: Size) -> List<Pair> {
  List.filled_by(count, value => if me == 0 { [value, now[1]] } else { [now[0], value] })
}

fn is_top(now: Pair, count: Size) -> Bool { now[0] == count - 1 }

// Each machine sets its own number to any value below the count.
fn grid(count: Size) -> Model<Pair> {
  var model = Model<Pair> { initial: [[0, 0]] }
  for me, machine in ["a", "b"] {
    model.transitions.push(Transition { machine, name: "sets", next: set_any(_, me, count) })
  }

  model.propositions["top"] = Condition { holds: is_top(_, count) }
  model
}

test "a fault among a million stored states is found quickly, though each has 131,072 moves" {
  report = check(grid(65_536), :invariant("not top"), 1_000_000, each(false, true))
  expect report.states == 1_000_000 and report.verdict is :violated(run) and run.path.size == 1
}

test "a check whose budget is full gives up quickly" {
  report = check(grid(4096), :invariant("top or not top"), 1_000_000, each(false, true))
  expect report.states == 1_000_000 and report.verdict is :out_of_budget
}

test "a budget that's just enough is still enough" {
  reduce = each(false, true)
  expect check(grid(10), :invariant("top or not top"), 100, reduce).verdict is :holds
  expect check(grid(10), :invariant("top or not top"), 99, reduce).verdict is :out_of_budget
  expect check(grid(10), :invariant("not top"), 10, reduce).verdict is :violated(_)
}

fn move_unless(world: World, needless: List<World>, own: Transition<World>) -> List<World> {
  if needless.has(world) {
    panic("a transition was called for moves that couldn't be stored")
  }

  own.next(world)
}

// Only the moves that can still be stored are needed, and one to tell that a state isn't stuck.
test "once a state hasn't fitted, the rest are all examined, and no needless move is worked out" {
  set_time_limit(120s)
  (style, seeks_stops) = (each(Style.all), each(false, true))
  property: Property = if seeks_stops { :no_deadlock } else { :invariant("not p") }
  var found_late = 0
  for seed in 0..1000 {
    var rng = random.new(seed)
    var model = worlds.random_model(edit rng, style)
    (space, budget) = (reference.explore(model), 2 + rng.below(12))
    last = space.moves.find_where(moves => moves.any(move => move.1 >= budget)) else continue
    late = List.filled_by(budget - last - 1, k => last + 1 + k)
    var has_moved = List<Int>()
    for edit transition in model.transitions {
      needless = if seeks_stops { has_moved } else { late }
      transition.next = move_unless(_, needless.map(id => copy space.states[id]), transition)
      pair = (copy transition.machine, copy transition.name)
      has_moved += late.filter(id => space.moves[id].any(move => move.0 == pair))
    }

    bad = List.filled_by(budget, id => id).first_where(id => {
      if seeks_stops {
        space.moves[id].is_empty()
      } else {
        model.propositions["p"].holds(space.states[id])
      }
    })

    verdict = check(model, property, budget, reduce: false).verdict
    if bad is some(id) {
      expect verdict is :violated(run)
        and (run.path.last()?.state else run.start) == space.states[id]
      found_late += Int(id > last)
    } else {
      expect verdict is :out_of_budget
    }
  }

  expect found_late > 0
}
