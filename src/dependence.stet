// What the user's declarations say about how transitions affect each other.
import bitset { BitSet }
import ./batch { Batch }
import ./declarations { may_change, may_conflict, may_enable }
import ./model { Condition, Footprint, Model, Transition }

// A roster lists the transitions that use a variable in one way, such as by writing it. Each batch
// here is of rosters, by their positions, and stands for all of their transitions.
pub data Relations {
  // Those that can't be swapped with this one when both are enabled.
  conflicts: Batch,
  // For each guard, those that could make it true.
  guard_enablers: List<Batch>,
  // Those that could enable this one when its guards are true but its `next` lists nothing.
  enablers: Batch,
}

// `visible` has the transitions that could change a proposition that the property mentions.
pub data Dependence { rosters: List<Batch>, relations: List<Relations>, visible: BitSet }

// A generated model can have tens of thousands of transitions. So this never relates them in pairs,
// but through rosters that they share, and its result is about as large as their declarations.
pub fn analyze<State: Owned>(model: Model<State>, observed: [Size]) -> Dependence {
  claim result.misses_nothing(model, observed)

  index = Index.new(model.transitions)
  relations = model.transitions.map(transition => index.relations(transition))

  var changers = List<Size>()
  for done, watched in observed {
    invariant every earlier in observed[..done] {
      earlier < model.propositions.size
        and has_changers(
          index.rosters,
          changers,
          model.transitions,
          model.propositions.value_at(earlier),
        )
    }

    changers.append(index.changers(model.propositions.value_at(watched).reads).numbers)
  }

  visible = members(index.rosters, Batch.new(changers).numbers)
  Dependence { rosters: index.rosters, relations, visible }
}

fn members(rosters: [Batch], ids: [Size]) -> BitSet {
  claim every at: Size {
    if includes(rosters, ids, at) { result.has(at) }
  }

  var found = BitSet.new()
  for id in ids { found.add_all(BitSet.of(rosters[id].numbers)) }
  found
}

// Some variables, or none for the whole state.
type Scope = List<Text>?

fn joined(take first: Scope, second: Scope) -> Scope {
  claim every variable: Text? {
    covers(result, variable) == (covers(old first, variable) or covers(second, variable))
  }

  var names = try first
  names += try second
  names
}

// What a transition is taken to touch. `reads` includes what its guards do.
data Usage { reads: Scope, writes: Scope, sends: Scope, receives: Scope }

fn Usage.of<State: Owned>(transition: Transition<State>) -> Usage {
  claim result.describes(transition)

  touches = transition.touches else Footprint {}
  var reads: Scope = touches.reads
  for guard in transition.guards { reads = joined(reads, guard.reads) }

  // If it has several inboxes it may be choosing among them, and then what it can do depends on how
  // full each of its channels is.
  var writes: Scope = transition.touches?.writes
  if touches.receives.any(name => name != touches.receives[0]) {
    writes = joined(writes, touches.sends + touches.receives)
  }

  Usage { reads, writes, sends: touches.sends, receives: touches.receives }
}

type Use = reading | writing | sending | receiving

// A roster is of those whose scope names a variable, is the whole state, or isn't empty.
type Reach = variable(Text) | everything | something

type Heading = (Use, Reach)

type Roster = List<Size>

// Puts a transition on each roster that its scope calls for.
fn enroll(edit rosters: Map<Heading, Roster>, transition: Size, use: Use, scope: Scope) {
  claim keeps(rosters, old rosters)
  claim every variable: Text? {
    if covers(scope, variable) { is_enrolled(rosters, transition, use, variable) }
  }

  if scope is some([]) { return }
  enter(edit rosters, (use, :something), transition)
  if scope is some(names) {
    for name in names {
      invariant keeps(rosters, old rosters) and is_under(rosters, (use, :something), transition)

      enter(edit rosters, (use, :variable(name)), transition)
    }
  } else {
    enter(edit rosters, (use, :everything), transition)
  }
}

fn enter(edit rosters: Map<Heading, Roster>, heading: Heading, transition: Size) {
  claim keeps(rosters, old rosters) and is_under(rosters, heading, transition)

  rosters.get_or_insert(heading, []).push(transition)
}

// Variables that are always used together share a roster, so that it's only gone through once.
data Index {
  rosters: List<Batch>,
  ids: Map<Heading, Size>,
  headed: ProofOnly<Map<Heading, Roster>>,
}

fn Index.new<State: Owned>(transitions: [Transition<State>]) -> Index {
  claim result.is_valid() and describes(result.headed, transitions)

  var headed = Map<Heading, Roster>()
  for at, transition in transitions {
    invariant describes(headed, transitions[..at])

    usage = Usage.of(transition)
    enroll(edit headed, at, :reading, usage.reads)
    enroll(edit headed, at, :writing, usage.writes)
    enroll(edit headed, at, :sending, usage.sends)
    enroll(edit headed, at, :receiving, usage.receives)
  }

  Index.of(headed)
}

fn Index.of(headed: Map<Heading, Roster>) -> Index {
  claim result.is_valid() and identical(result.headed, headed)

  // The short ones come first, so that a set that's given up for one hasn't been through a long
  // one.
  distinct = Set.of(headed.values().sorted_by(roster => roster.size))
  rosters = List.filled_by(distinct.size, id => Batch.new(distinct.key_at(id)))
  var ids = Map<Heading, Size>()
  for heading, roster in headed {
    invariant every done, own in headed {
      _rest.has(done)
        or (ids.get(done) is some(id) and id < distinct.size and distinct.key_at(id) == own)
    }

    ids[heading] = distinct.position(roster) else panic("the set has every roster")
  }

  prove every id, batch in rosters {
    every at in distinct.key_at(id) { batch.numbers.has(at) }
  }

  Index { rosters, ids, headed: proof_only(headed) }
}

// Adds the rosters of those that use some variable in the scope in this way.
fn Index.add_users(self, edit found: List<Size>, use: Use, scope: Scope) {
  claim every at: Size {
    if includes(@rosters, old found, at) or (@is_valid() and uses_some(@headed, at, use, scope)) {
      includes(@rosters, found, at)
    }
  }

  if scope is some([]) { return }
  names = scope else return @add_roster(edit found, (use, :something))
  @add_roster(edit found, (use, :everything))
  for done, name in names {
    invariant every at: Size {
      if includes(@rosters, old found, at)
          or (@is_valid()
            and (is_under(@headed, (use, :everything), at) or any earlier in names[..done] {
              is_under(@headed, (use, :variable(earlier)), at)
            })) {
        includes(@rosters, found, at)
      }
    }

    @add_roster(edit found, (use, :variable(name)))
  }
}

fn Index.add_roster(self, edit found: List<Size>, heading: Heading) {
  claim every at: Size {
    if includes(@rosters, old found, at) or (@is_valid() and is_under(@headed, heading, at)) {
      includes(@rosters, found, at)
    }
  }

  if @ids.get(heading) is some(id) { found.push(id) }
}

// The rosters of those that change some variable in the scope.
fn Index.changers(self, scope: Scope) -> Batch {
  claim every at: Size {
    if @is_valid()
        and (uses_some(@headed, at, :writing, scope)
          or uses_some(@headed, at, :sending, scope)
          or uses_some(@headed, at, :receiving, scope)) {
      includes(@rosters, result.numbers, at)
    }
  }

  var found = List<Size>()
  @add_users(edit found, :writing, scope)
  @add_users(edit found, :sending, scope)
  @add_users(edit found, :receiving, scope)
  Batch.new(found)
}

fn Index.relations<State: Owned>(self, transition: Transition<State>) -> Relations {
  claim every transitions: [Transition<State>] {
    if @is_valid() and describes(@headed, transitions) {
      result.misses_nothing(@rosters, transitions, transition)
    }
  }

  usage = Usage.of(transition)
  changed = joined(usage.writes, joined(usage.sends, usage.receives))
  touched = joined(usage.reads, changed)

  // A send can enable a receive, and a receive a send, but neither disturbs the other once it's
  // enabled. Any other two uses of a variable conflict, unless both only read it.
  read_or_written = joined(usage.reads, usage.writes)
  var conflicts = List<Size>()
  @add_users(edit conflicts, :writing, touched)
  @add_users(edit conflicts, :reading, changed)
  @add_users(edit conflicts, :sending, joined(read_or_written, usage.sends))
  @add_users(edit conflicts, :receiving, joined(read_or_written, usage.receives))

  guard_enablers = transition.guards.map(guard => @changers(guard.reads))
  Relations { conflicts: Batch.new(conflicts), guard_enablers, enablers: @changers(touched) }
}

// The claims above are written in terms of these definitions.

// One of these rosters has the transition.
pub spec fn includes(rosters: [Batch], ids: [Size], transition: Int) -> Bool {
  any id in ids { id < rosters.size and rosters[id].numbers.has(transition) }
}

// Each relation has all the transitions that the declarations say it should.
pub spec fn Dependence.misses_nothing<State: Owned>(
  self,
  model: Model<State>,
  observed: [Size],
) -> Bool {
  @relations.size == model.transitions.size
    and (every at, transition in model.transitions {
      @relations[at].misses_nothing(@rosters, model.transitions, transition)
    })
    and every watched in observed {
      watched < model.propositions.size and every at, transition in model.transitions {
        if may_change(transition, model.propositions.value_at(watched)) { @visible.has(at) }
      }
    }
}

pub spec fn Relations.misses_nothing<State: Owned>(
  self,
  rosters: [Batch],
  transitions: [Transition<State>],
  own: Transition<State>,
) -> Bool {
  (every at, other in transitions {
    if may_conflict(own, other) { includes(rosters, @conflicts.numbers, at) }
  })
    and (every at, other in transitions {
      if may_enable(other, own) { includes(rosters, @enablers.numbers, at) }
    })
    and @guard_enablers.size == own.guards.size
    and every at, guard in own.guards {
      has_changers(rosters, @guard_enablers[at].numbers, transitions, guard)
    }
}

spec fn has_changers<State: Owned>(
  rosters: [Batch],
  ids: [Size],
  transitions: [Transition<State>],
  condition: Condition<State>,
) -> Bool {
  every at, transition in transitions {
    if may_change(transition, condition) { includes(rosters, ids, at) }
  }
}

spec fn covers(scope: Scope, variable: Text?) -> Bool {
  if scope is some(names) { declarations.is_among(variable, names) } else { true }
}

spec fn Usage.describes<State: Owned>(self, transition: Transition<State>) -> Bool {
  every variable: Text? {
    (if declarations.reads(transition, variable) { covers(@reads, variable) })
      and (if declarations.writes(transition, variable) { covers(@writes, variable) })
      and (if declarations.sends(transition, variable) { covers(@sends, variable) })
      and (if declarations.receives(transition, variable) { covers(@receives, variable) })
  }
}

spec fn is_under(rosters: Map<Heading, Roster>, heading: Heading, transition: Int) -> Bool {
  rosters.get(heading) is some(roster) and roster.has(transition)
}

spec fn keeps(rosters: Map<Heading, Roster>, earlier: Map<Heading, Roster>) -> Bool {
  every heading: Heading {
    every at: Size {
      if is_under(earlier, heading, at) { is_under(rosters, heading, at) }
    }
  }
}

spec fn is_enrolled(
  rosters: Map<Heading, Roster>,
  transition: Int,
  use: Use,
  variable: Text?,
) -> Bool {
  is_under(rosters, (use, :something), transition)
    and (is_under(rosters, (use, :everything), transition)
      or (variable is some(name) and is_under(rosters, (use, :variable(name)), transition)))
}

spec fn uses_some(rosters: Map<Heading, Roster>, transition: Int, use: Use, scope: Scope) -> Bool {
  any variable: Text? {
    covers(scope, variable) and is_enrolled(rosters, transition, use, variable)
  }
}

spec fn describes<State: Owned>(
  rosters: Map<Heading, Roster>,
  transitions: [Transition<State>],
) -> Bool {
  every at, transition in transitions {
    every variable: Text? {
      (if declarations.reads(transition, variable) { is_enrolled(rosters, at, :reading, variable) })
        and (if declarations.writes(transition, variable) {
          is_enrolled(rosters, at, :writing, variable)
        })
        and (if declarations.sends(transition, variable) {
          is_enrolled(rosters, at, :sending, variable)
        })
        and (if declarations.receives(transition, variable) {
          is_enrolled(rosters, at, :receiving, variable)
        })
    }
  }
}

spec fn Index.is_valid(self) -> Bool {
  every heading, roster in @headed {
    @ids.get(heading) is some(id)
      and id < @rosters.size
      and every at in roster { @rosters[id].numbers.has(at) }
  }
}
