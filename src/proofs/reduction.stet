// Why an ample set can stand for all the enabled transitions, if the declarations are honest.
part of reduction

// A step that isn't chosen leaves the same set ample, and can be swapped with any chosen one.
pub proof fn others_can_wait<State: Key + Owned>(
  model: Model<State>,
  observed: [Size],
  from: State,
  chosen: [Size],
  index: Int,
  to: State,
) {
  require is_honest(model), is_reachable(model, from), is_ample(model, observed, from, chosen)
  require 0 <= index < model.transitions.size,
    not chosen.has(index),
    model.transitions[index].successors(from).has(to)
  claim is_ample(model, observed, to, chosen)
  claim every member in chosen {
    commutes(model.transitions[index], model.transitions[member], from, to)
  }

  prove every members: BitSet {
    if is_stubborn(model, from, members) and are_enabled_members(model, from, members, chosen) {
      is_ample(model, observed, to, chosen) and every member in chosen {
        commutes(model.transitions[index], model.transitions[member], from, to)
      }
    }
  } by {
    prove every at, member in model.transitions {
      if members.has(at) {
        is_shielded(model, to, members, member)
          and member.successors(to).is_empty() == member.successors(from).is_empty()
          and (member.successors(from).is_empty()
            or commutes(model.transitions[index], member, from, to))
      }
    } by {
      stays_shielded(model, members, at, index, from, to)
    }
  }
}

// A chosen step changes nothing that's observed.
pub proof fn chosen_is_unseen<State: Key + Owned>(
  model: Model<State>,
  observed: [Size],
  from: State,
  chosen: [Size],
  index: Size,
  to: State,
) {
  require is_honest(model), is_reachable(model, from), is_ample(model, observed, from, chosen)
  require chosen.has(index), model.transitions[index].successors(from).has(to)
  claim every watched in observed {
    model.is_true_of(watched, to) == model.is_true_of(watched, from)
  }
}

proof fn stays_shielded<State: Key + Owned>(
  model: Model<State>,
  members: BitSet,
  at: Int,
  index: Int,
  from: State,
  to: State,
) {
  spec member = model.transitions[at]

  require 0 <= at < model.transitions.size, 0 <= index < model.transitions.size
  require members.has(at), not members.has(index), is_shielded(model, from, members, member)
  require honesty.is_honest_step(model, index, from, to)

  claim is_shielded(model, to, members, member)
  claim member.successors(to).is_empty() == member.successors(from).is_empty()
  claim member.successors(from).is_empty() or commutes(model.transitions[index], member, from, to)

  unfold member.successors(to)
}

// Of the ways to shield a disabled member, `close` takes its first false guard if it has one.
spec fn is_needed<State: Owned>(
  model: Model<State>,
  state: State,
  index: Int,
  other_index: Int,
) -> Bool {
  opaque
  if not (0 <= index < model.transitions.size and 0 <= other_index < model.transitions.size) {
    return false
  }

  (member, other) = (model.transitions[index], model.transitions[other_index])
  if not member.successors(state).is_empty() { return may_conflict(member, other) }
  if member.guards.find_where(guard => not guard.is_true_of(state)) is some(at) {
    may_change(other, member.guards[at])
  } else {
    may_enable(other, member)
  }
}

proof fn closed_is_stubborn<State: Owned>(model: Model<State>, state: State, members: BitSet) {
  require every member in 0..model.transitions.size {
    every other in 0..model.transitions.size {
      if members.has(member) and is_needed(model, state, member, other) { members.has(other) }
    }
  }

  claim is_stubborn(model, state, members)
}
