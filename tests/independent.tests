// Models whose machines each have a counter of their own, and declare that.
import interleave { Condition, Footprint, Model, Transition }

pub type Counters = List<Int>

pub fn count_to(counters: Counters, me: Int, limit: Int) -> List<Counters> {
  var after = copy counters
  after[me] += 1
  if after[me] <= limit { [after] } else { [] }
}

pub fn spin(counters: Counters, me: Int, period: Int) -> List<Counters> {
  var after = copy counters
  after[me] = (after[me] + 1) % period
  [after]
}

fn is_at(counters: Counters, me: Int, count: Int) -> Bool { counters[me] == count }

fn has_begun(counters: Counters, me: Int) -> Bool { counters[me] > 0 }

// Machine i takes steps[i]. The proposition `begun{i}` says that its counter is above 0, and
// `done{i}` that it's at 3.
pub fn machines(steps: List<fn(Counters) -> List<Counters>>) -> Model<Counters> {
  var model = Model<Counters> { initial: [List.filled(steps.size, 0)] }
  for me, next in steps {
    counter = "counter{me}"
    model.variables.push(counter)
    model.transitions.push(Transition {
      machine: "m{me}",
      name: "step",
      next,
      touches: Footprint { writes: [counter] },
    })

    model.propositions["begun{me}"] = Condition { holds: has_begun(_, me), reads: [counter] }
    model.propositions["done{me}"] = Condition { holds: is_at(_, me, 3), reads: [counter] }
  }

  model
}

// Each machine counts up to the limit, and stops.
pub fn climbers(count: Size, limit: Int = 3) -> Model<Counters> {
  machines(List.filled_by(count, me => count_to(_, me, limit)))
}
