import interleave { Counterexample, Ending, Model, Property, Step, check, replay }
import ./counters { jumps, up_to }

fn step(machine: Str, from: Int, to: Int) -> Step<Int> {
  Step { machine, transition: "{from} to {to}", state: to }
}

fn line() -> Model<Int> { jumps([("a", 0, 1), ("b", 1, 2)]) }

test "a counterexample replays, until the model is mended" {
  :violated(run) = check(line(), :no_deadlock, 100).verdict else panic("state 2 is stuck")
  expect replay(line(), :no_deadlock, run) succeeds
  mended = jumps([("c", 2, 0), ("a", 0, 1), ("b", 1, 2)])
  expect replay(mended, :no_deadlock, run) fails :property_not_broken
}

test "a run has to begin in an initial state" {
  run = Counterexample { start: 1, path: [step("b", 1, 2)] }
  expect replay(line(), :no_deadlock, run) fails :not_initial
}

test "a step has to name the right machine, transition and outcome" {
  right = step("b", 1, 2)
  wrong = each(
    Step { ..right, machine: "a" },
    Step { ..right, transition: "other" },
    Step { ..right, state: 5 },
    step("a", 0, 1),
  )
  run = Counterexample { start: 0, path: [step("a", 0, 1), wrong] }
  expect replay(line(), :invariant("false"), run) fails :impossible_step(1)
}

test "a path has to have a bad state" {
  run = Counterexample { start: 0, path: [step("a", 0, 1), step("b", 1, 2)] }
  expect replay(line(), :invariant("not at2"), run) succeeds
  expect replay(line(), :invariant("not at3"), run) fails :property_not_broken
  expect replay(line(), :stops_only_when("at2"), run) fails :property_not_broken
}

fn counting(states: [Int]) -> Counterexample<Int> {
  path = states[1..].map(state => Step { machine: "a", transition: "count", state })
  Counterexample { start: states[0], path }
}

test "a run breaks an invariant even if it goes on to a good state" {
  run = counting([0, 1, 2])
  expect replay(up_to(3), :invariant(each("not at1", "not at0")), run) succeeds
  expect replay(up_to(3), :invariant("not at3"), run) fails :property_not_broken
  expect replay(up_to(3), :no_deadlock, run) fails :property_not_broken
}

test "a flaw that comes after a bad state is still reported" {
  never_one = Property.invariant("not at1")
  expect replay(up_to(3), never_one, counting([0, 1, 3])) fails :impossible_step(1)
  stuck = Counterexample { ..counting([0, 1, 2]), ending: :stuck }
  expect replay(up_to(3), never_one, stuck) fails :wrong_ending
}

// The run goes from 0 to `last`, and the invariant rules out each number whose bit is in `bad`.
test "an invariant is broken by just the runs that have a bad state, wherever it is" {
  (last, bad) = (each(0..=4), each(0..32))
  bad_states = List.filled_by(5, at => at).filter(at => (bad >> at) & 1 == 1)
  property = Property.invariant("true{bad_states.map(at => " and not at{at}").join("")}")
  run = counting(List.filled_by(last + 1, at => at))
  if bad_states.any(at => at <= last) {
    expect replay(up_to(4), property, run) succeeds
  } else {
    expect replay(up_to(4), property, run) fails :property_not_broken
  }
}

test "a search's counterexample stops at the bad state" {
  expect check(up_to(3), :invariant("not at1"), 100).verdict == :violated(counting([0, 1]))
}

fn seesaw() -> Model<Int> { jumps([("a", 0, 1), ("a", 1, 2), ("a", 2, 1), ("b", 2, 3)]) }

fn after_one_step(take ending: Ending<Int>) -> Counterexample<Int> {
  Counterexample { start: 0, path: [step("a", 0, 1)], ending }
}

test "a loop has to break the formula" {
  run = after_one_step(:repeats([step("a", 1, 2), step("a", 2, 1)]))
  expect replay(seesaw(), :temporal("always eventually at0", :unfair), run) succeeds
  expect replay(
    seesaw(),
    :temporal("always eventually at2", :unfair),
    run,
  ) fails :property_not_broken
  expect replay(seesaw(), :invariant("false"), run) fails :wrong_ending
}

test "a loop's steps are replayed too" {
  run = after_one_step(:repeats([step("a", 1, 2), step("b", 2, 1)]))
  expect replay(seesaw(), :temporal("false", :unfair), run) fails :impossible_step(2)
}

test "a run for a temporal property has to close its loop, or really be stuck" {
  ending = each(Ending<Int>.bad_state, :stuck, :repeats([]), :repeats([step("a", 1, 2)]))
  expect replay(seesaw(), :temporal("false", :unfair), after_one_step(ending)) fails :wrong_ending
}

test "a loop has to be fair if that's asked" {
  model = jumps([("a", 0, 1), ("a", 1, 2), ("a", 2, 1), ("b", 1, 3), ("b", 2, 3)])
  run = after_one_step(:repeats([step("a", 1, 2), step("a", 2, 1)]))
  expect replay(model, :temporal("eventually at3", :weak), run) fails :unfair_to("b")
  expect replay(model, :temporal("eventually at3", :weak_for(["a"])), run) succeeds

  // Here b can only move half of the time.
  expect replay(seesaw(), :temporal("eventually at3", :weak), run) succeeds
}
