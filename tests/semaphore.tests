// The machines p0, p1 and so on each ask for one lock, take it and free it, forever.
import interleave { Condition, Model, Property, Fairness, Transition }

pub type Phase = idle | waiting | inside
pub data Semaphore { phases: List<Phase>, is_held: Bool = false }

fn advance(now: Semaphore, me: Int, from: Phase) -> List<Semaphore> {
  if now.phases[me] != from or (from is :waiting and now.is_held) { return [] }

  var after = copy now
  (after.phases[me], after.is_held) = match from {
    :idle => (Phase.waiting, now.is_held)
    :waiting => (Phase.inside, true)
    :inside => (Phase.idle, false)
  }

  [after]
}

fn first_is(now: Semaphore, phase: Phase) -> Bool { now.phases[0] == phase }

pub fn semaphore_of(count: Size) -> Model<Semaphore> {
  var model = Model { initial: [Semaphore { phases: List.filled(count, Phase.idle) }] }
  for me in 0..count {
    for (name, from) in [("asks", Phase.idle), ("takes", :waiting), ("frees", :inside)] {
      model.transitions.push(Transition { machine: "p{me}", name, next: advance(_, me, from) })
    }
  }

  model.propositions["waits0"] = Condition { holds: first_is(_, Phase.waiting) }
  model.propositions["in0"] = Condition { holds: first_is(_, Phase.inside) }
  model
}

pub fn p0_gets_in(take fairness: Fairness) -> Property {
  :temporal("always (waits0 implies eventually in0)", fairness)
}
