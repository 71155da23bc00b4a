// Runs each kind of search on hundreds of thousands of states, and on paths as long.
import interleave { Condition, Counterexample, Footprint, Model, Property, Step, Transition }

type Dials = [u32; 6]

fn turn(dials: Dials, me: Int, period: Int) -> List<Dials> {
  var after = copy dials
  after[me] = u32((after[me] + 1) % period)
  [after]
}

fn is_at(dials: Dials, me: Int, position: Int) -> Bool { dials[me] == position }

// Each machine turns its own dial, so there are period^count states.
fn dials(count: Int, period: Int) -> Model<Dials> {
  var model = Model<Dials> { initial: [[0; 6]] }
  for me in 0..count {
    dial = "dial{me}"
    model.variables.push(dial)
    model.transitions.push(Transition {
      machine: dial,
      name: "turns",
      next: turn(_, me, period),
      touches: Footprint { writes: [dial] },
    })

    model.propositions["last{me}"] = Condition { holds: is_at(_, me, period - 1), reads: [dial] }
  }

  model
}

data Mismatch { property: Property, expected: Text, found: Text }

fn run(
  model: Model<Dials>,
  property: Property,
  budget: interleave.Budget,
  expected: Str,
  within: Str? = none,
) {
  report = interleave.check(model, property, budget, within: within)
  found = match report.verdict {
    :holds => "holds in {report.states}"
    :out_of_budget => "gave up at {report.states}"
    :cut_short => "cut short at {report.states}"
    :violated(counterexample) => match counterexample.ending {
      :repeats(cycle) => "{counterexample.path.size} steps into a loop of {cycle.size}"
      :bad_state | :stuck => "{counterexample.path.size} steps"
    }
  }

  if found != expected { fail Mismatch { property, expected, found } }
}

fn main() {
  any_state = Property.invariant("last0 or not last0")
  run(dials(6, 10), any_state, 1_000_000, "holds in 1000000")
  run(dials(6, 10), any_state, 999_999, "gave up at 999999")
  run(dials(5, 10), :temporal("always eventually last0", :weak), 5_000_000, "holds in 100000")
  run(dials(5, 10), :temporal("always eventually last0", :strong), 200_000, "holds in 100000")

  var long = dials(1, 500_000)
  run(long, :invariant("not last0"), 1_000_000, "499999 steps")

  // Only the start of this run is bad, and replay looks there last.
  long.propositions["first"] = Condition { holds: is_at(_, 0, 0) }
  path = List.filled_by(499_999, at => {
    Step<Dials> { machine: "dial0", transition: "turns", state: [u32(at + 1), 0, 0, 0, 0, 0] }
  })

  interleave.replay(long, :invariant("not first"), Counterexample { start: long.initial[0], path })

  run(
    long,
    :temporal("eventually always last0", :unfair),
    2_000_000,
    "0 steps into a loop of 500000",
  )
  run(long, :temporal("eventually false", :unfair), 2_000_000, "0 steps into a loop of 500000")
  run(long, :temporal("eventually false", :strong), 2_000_000, "0 steps into a loop of 500000")

  // The loop's last step is the only one that these may not take.
  run(long, :no_deadlock, 500_000, "cut short at 500000", "not last0")
  for fairness in [interleave.Fairness.unfair, :weak, :strong] {
    never_true = Property.temporal("eventually false", fairness)
    run(long, never_true, 0xffff_ffff, "cut short at 500000", "not last0")
  }
}
