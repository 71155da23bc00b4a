// The proofs about reduction suppose that a model is honest, as src/honesty.stet defines it. That
// would say little if real models weren't. The definition can't be run, so this follows it by hand.
import interleave { Condition, Footprint, Model, Transition }
import random
import ../demo/election
import ./reference
import ./worlds { Style }

type Access = reads | writes | sends | receives

// A variable that's none stands for the rest of the state.
fn depends_on<State>(condition: Condition<State>, variable: Text?) -> Bool {
  names = condition.reads else return true
  variable is some(name) and names.has(name)
}

fn accesses<State: Owned>(transition: Transition<State>, variable: Text?) -> List<Access> {
  var found = List<Access>()
  if transition.guards.any(guard => depends_on(guard, variable)) { found.push(:reads) }
  touches = transition.touches else return found + [Access.writes]
  name = variable else return found
  if touches.reads.has(name) { found.push(:reads) }
  is_channel = touches.sends.has(name) or touches.receives.has(name)
  may_select = Set.of(touches.receives).size >= 2
  if touches.writes.has(name) or (may_select and is_channel) { found.push(:writes) }
  if touches.sends.has(name) { found.push(:sends) }
  if touches.receives.has(name) { found.push(:receives) }
  found
}

fn is_change(found: [Access]) -> Bool { found.any(access => access is not :reads) }

fn is_conflict(first: [Access], second: [Access]) -> Bool {
  not first.is_empty()
    and not second.is_empty()
    and (is_change(first) or is_change(second))
    and not (first is [:sends] and second is [:receives])
    and not (first is [:receives] and second is [:sends])
}

fn commutes<State: Key + Owned>(
  taken: Transition<State>,
  other: Transition<State>,
  from: State,
  to: State,
) -> Bool {
  (middles, ends) = (other.outcomes(from), other.outcomes(to))
  ends.all(end => middles.any(middle => taken.outcomes(middle).has(end)))
    and middles.all(middle => ends.any(end => taken.outcomes(middle).has(end)))
}

fn is_honest<State: Key + Copy + Owned>(model: Model<State>) -> Bool {
  variables = model.variables.map(name => some(copy name)) + [none]
  conditions =
    model.propositions.values() + model.transitions.flat_map(each_one => copy each_one.guards)
  states = reference.explore(model).states
  for index, taken in model.transitions {
    steps = states.flat_map(from => taken.outcomes(from).map(to => (copy from, copy to)))
    changed = variables.filter(variable => is_change(accesses(taken, variable)))
    for condition in conditions {
      if changed.any(variable => depends_on(condition, variable)) { continue }
      if steps.any(((from, to)) => condition.holds(from) != condition.holds(to)) { return false }
    }

    for at, other in model.transitions {
      may_enable = changed.any(variable => not accesses(other, variable).is_empty())
      may_conflict = at == index
        or variables.any(
          variable => is_conflict(accesses(other, variable), accesses(taken, variable))
        )
      for (from, to) in steps {
        is_allowed = if other.outcomes(from).is_empty() {
          may_enable or other.outcomes(to).is_empty()
        } else {
          may_conflict or commutes(taken, other, from, to)
        }

        if not is_allowed { return false }
      }
    }
  }

  true
}

test "the random systems are honest" {
  set_time_limit(120s)
  style = each(Style.all)
  for seed in 0..500 {
    var rng = random.new(seed)
    expect is_honest(worlds.random_model(edit rng, style))
  }
}

test "the demo's election is honest" { expect is_honest(election.model(4)) }

test "it isn't once a footprint leaves something out" {
  var model = election.model(4)
  omitted = each(Access.writes, :sends, :receives)
  for edit transition in model.transitions {
    touches = transition.touches else panic("the election declares everything")
    transition.touches = match omitted {
      :sends => Footprint { ..touches, sends: [] }
      :receives => Footprint { ..touches, receives: [] }
      else => Footprint { ..touches, writes: [] }
    }
  }

  expect not is_honest(model)
}
