// What the user's declarations say about how transitions affect each other.
import bitset { BitSet }
import ./declarations { may_change, may_conflict, may_enable }
import ./model { Condition, Footprint, Model, Transition }
import ./roster { Roster, RosterId, RosterSet, is_listed }

// The other transitions that matter to one, given by the rosters that they're on.
pub data Relations {
  // Those that can't be swapped with this one when both are enabled.
  conflicts: RosterSet,
  // For each guard, those that could make it true.
  guard_enablers: List<RosterSet>,
  // Those that could enable this one when its guards are true but its `next` lists nothing.
  enablers: RosterSet,
}

// `visible` has the transitions that could change a proposition that the property mentions.
pub data Dependence { rosters: List<Roster>, relations: List<Relations>, visible: BitSet }

// A generated model can have tens of thousands of transitions. So this never relates them in pairs,
// but through rosters that they share, and its result is about as large as their declarations.
pub fn analyze<State: Owned>(model: Model<State>, observed: [Size]) -> Dependence {
  claim result.misses_nothing(model, observed)

  index = Index.new(model.transitions)
  relations = model.transitions.map(transition => index.relations(transition))

  var changers = List<RosterId>()
  for done, watched in observed {
    invariant every earlier in observed[..done] {
      earlier < model.propositions.size
        and has_changers(
          index.rosters,
          changers,
          model.transitions,
          model.propositions.value_at(earlier),
        )
    }

    changers.append(index.changers(model.propositions.value_at(watched).reads).ids)
  }

  visible = transitions_on(index.rosters, RosterSet.new(changers).ids)
  Dependence { rosters: index.rosters, relations, visible }
}

fn transitions_on(rosters: [Roster], ids: [RosterId]) -> BitSet {
  claim every at: Size {
    if is_listed(rosters, ids, at) { result.has(at) }
  }

  var found = BitSet.new()
  for id in ids { found.add_all(BitSet.of(rosters[id].transitions)) }
  found
}

// Some variables, or none for the whole state.
type Scope = List<Text>?

fn joined(take first: Scope, second: Scope) -> Scope {
  claim every variable: Text? {
    covers(result, variable) == (covers(old first, variable) or covers(second, variable))
  }

  var names = try first
  names += try second
  names
}

// What a transition is taken to touch. `reads` includes what its guards do.
data Usage { reads: Scope, writes: Scope, sends: Scope, receives: Scope }

fn Usage.of<State: Owned>(transition: Transition<State>) -> Usage {
  claim result.describes(transition)

  touches = transition.touches else Footprint {}
  var reads: Scope = touches.reads
  for guard in transition.guards { reads = joined(reads, guard.reads) }

  // If it has several inboxes it may be choosing among them, and then what it can do depends on how
  // full each of its channels is.
  var writes: Scope = transition.touches?.writes
  if touches.receives.any(name => name != touches.receives[0]) {
    writes = joined(writes, touches.sends + touches.receives)
  }

  Usage { reads, writes, sends: touches.sends, receives: touches.receives }
}

type Use = reading | writing | sending | receiving

// A heading is for those whose scope names a variable, is the whole state, or isn't empty.
type Reach = variable(Text) | everything | something

type Heading = (Use, Reach)

// The transitions under each heading, from which the rosters are made.
type Enrollment = Map<Heading, List<Size>>

// Puts a transition under each heading that its scope calls for.
fn enroll(edit enrollment: Enrollment, transition: Size, use: Use, scope: Scope) {
  claim keeps(enrollment, old enrollment)
  claim every variable: Text? {
    if covers(scope, variable) { is_enrolled(enrollment, transition, use, variable) }
  }

  if scope is some([]) { return }
  enter(edit enrollment, (use, :something), transition)
  if scope is some(names) {
    for name in names {
      invariant keeps(enrollment, old enrollment)
        and is_under(enrollment, (use, :something), transition)

      enter(edit enrollment, (use, :variable(name)), transition)
    }
  } else {
    enter(edit enrollment, (use, :everything), transition)
  }
}

fn enter(edit enrollment: Enrollment, heading: Heading, transition: Size) {
  claim keeps(enrollment, old enrollment) and is_under(enrollment, heading, transition)

  enrollment.get_or_insert(heading, []).push(transition)
}

// Variables that are always used together share a roster, so that it's only gone through once.
data Index { rosters: List<Roster>, ids: Map<Heading, RosterId>, enrollment: ProofOnly<Enrollment> }

fn Index.new<State: Owned>(transitions: [Transition<State>]) -> Index {
  claim result.is_valid() and describes(result.enrollment, transitions)

  var enrollment: Enrollment = Map()
  for at, transition in transitions {
    invariant describes(enrollment, transitions[..at])

    usage = Usage.of(transition)
    enroll(edit enrollment, at, :reading, usage.reads)
    enroll(edit enrollment, at, :writing, usage.writes)
    enroll(edit enrollment, at, :sending, usage.sends)
    enroll(edit enrollment, at, :receiving, usage.receives)
  }

  Index.of(enrollment)
}

fn Index.of(enrollment: Enrollment) -> Index {
  claim result.is_valid() and identical(result.enrollment, enrollment)

  // The short ones come first, so that a set that's given up for one hasn't been through a long
  // one.
  distinct = Set.of(enrollment.values().sorted_by(enrolled => enrolled.size))
  rosters = List.filled_by(distinct.size, id => Roster.new(distinct.key_at(id)))
  var ids = Map<Heading, RosterId>()
  for heading, enrolled in enrollment {
    invariant every done, own in enrollment {
      _rest.has(done)
        or (ids.get(done) is some(id) and id < distinct.size and distinct.key_at(id) == own)
    }

    ids[heading] = distinct.position(enrolled) else panic("the set has every heading's transitions")
  }

  prove every id, roster in rosters {
    every at in distinct.key_at(id) { roster.transitions.has(at) }
  }

  Index { rosters, ids, enrollment: proof_only(enrollment) }
}

// Adds the rosters of those that use some variable in the scope in this way.
fn Index.add_users(self, edit found: List<RosterId>, use: Use, scope: Scope) {
  claim every at: Size {
    if is_listed(@rosters, old found, at)
        or (@is_valid() and uses_some(@enrollment, at, use, scope)) {
      is_listed(@rosters, found, at)
    }
  }

  if scope is some([]) { return }
  names = scope else return @add_roster(edit found, (use, :something))
  @add_roster(edit found, (use, :everything))
  for done, name in names {
    invariant every at: Size {
      if is_listed(@rosters, old found, at)
          or (@is_valid()
            and (is_under(@enrollment, (use, :everything), at) or any earlier in names[..done] {
              is_under(@enrollment, (use, :variable(earlier)), at)
            })) {
        is_listed(@rosters, found, at)
      }
    }

    @add_roster(edit found, (use, :variable(name)))
  }
}

fn Index.add_roster(self, edit found: List<RosterId>, heading: Heading) {
  claim every at: Size {
    if is_listed(@rosters, old found, at) or (@is_valid() and is_under(@enrollment, heading, at)) {
      is_listed(@rosters, found, at)
    }
  }

  if @ids.get(heading) is some(id) { found.push(id) }
}

// The rosters of those that change some variable in the scope.
fn Index.changers(self, scope: Scope) -> RosterSet {
  claim every at: Size {
    if @is_valid()
        and (uses_some(@enrollment, at, :writing, scope)
          or uses_some(@enrollment, at, :sending, scope)
          or uses_some(@enrollment, at, :receiving, scope)) {
      is_listed(@rosters, result.ids, at)
    }
  }

  var found = List<RosterId>()
  @add_users(edit found, :writing, scope)
  @add_users(edit found, :sending, scope)
  @add_users(edit found, :receiving, scope)
  RosterSet.new(found)
}

fn Index.relations<State: Owned>(self, transition: Transition<State>) -> Relations {
  claim every transitions: [Transition<State>] {
    if @is_valid() and describes(@enrollment, transitions) {
      result.misses_nothing(@rosters, transitions, transition)
    }
  }

  usage = Usage.of(transition)
  changed = joined(usage.writes, joined(usage.sends, usage.receives))
  touched = joined(usage.reads, changed)

  // A send can enable a receive, and a receive a send, but neither disturbs the other once it's
  // enabled. Any other two uses of a variable conflict, unless both only read it.
  read_or_written = joined(usage.reads, usage.writes)
  var conflicts = List<RosterId>()
  @add_users(edit conflicts, :writing, touched)
  @add_users(edit conflicts, :reading, changed)
  @add_users(edit conflicts, :sending, joined(read_or_written, usage.sends))
  @add_users(edit conflicts, :receiving, joined(read_or_written, usage.receives))

  guard_enablers = transition.guards.map(guard => @changers(guard.reads))
  Relations { conflicts: RosterSet.new(conflicts), guard_enablers, enablers: @changers(touched) }
}

// The claims above are written in terms of these definitions.

// Each relation has all the transitions that the declarations say it should.
pub spec fn Dependence.misses_nothing<State: Owned>(
  self,
  model: Model<State>,
  observed: [Size],
) -> Bool {
  @relations.size == model.transitions.size
    and (every at, transition in model.transitions {
      @relations[at].misses_nothing(@rosters, model.transitions, transition)
    })
    and every watched in observed {
      watched < model.propositions.size and every at, transition in model.transitions {
        if may_change(transition, model.propositions.value_at(watched)) { @visible.has(at) }
      }
    }
}

pub spec fn Relations.misses_nothing<State: Owned>(
  self,
  rosters: [Roster],
  transitions: [Transition<State>],
  own: Transition<State>,
) -> Bool {
  (every at, other in transitions {
    if may_conflict(own, other) { is_listed(rosters, @conflicts.ids, at) }
  })
    and (every at, other in transitions {
      if may_enable(other, own) { is_listed(rosters, @enablers.ids, at) }
    })
    and @guard_enablers.size == own.guards.size
    and every at, guard in own.guards {
      has_changers(rosters, @guard_enablers[at].ids, transitions, guard)
    }
}

spec fn has_changers<State: Owned>(
  rosters: [Roster],
  ids: [RosterId],
  transitions: [Transition<State>],
  condition: Condition<State>,
) -> Bool {
  every at, transition in transitions {
    if may_change(transition, condition) { is_listed(rosters, ids, at) }
  }
}

spec fn covers(scope: Scope, variable: Text?) -> Bool {
  if scope is some(names) { declarations.is_among(variable, names) } else { true }
}

spec fn Usage.describes<State: Owned>(self, transition: Transition<State>) -> Bool {
  every variable: Text? {
    (if declarations.reads(transition, variable) { covers(@reads, variable) })
      and (if declarations.writes(transition, variable) { covers(@writes, variable) })
      and (if declarations.sends(transition, variable) { covers(@sends, variable) })
      and (if declarations.receives(transition, variable) { covers(@receives, variable) })
  }
}

spec fn is_under(enrollment: Enrollment, heading: Heading, transition: Int) -> Bool {
  enrollment.get(heading) is some(enrolled) and enrolled.has(transition)
}

spec fn keeps(enrollment: Enrollment, earlier: Enrollment) -> Bool {
  every heading: Heading {
    every at: Size {
      if is_under(earlier, heading, at) { is_under(enrollment, heading, at) }
    }
  }
}

spec fn is_enrolled(enrollment: Enrollment, transition: Int, use: Use, variable: Text?) -> Bool {
  is_under(enrollment, (use, :something), transition)
    and (is_under(enrollment, (use, :everything), transition)
      or (variable is some(name) and is_under(enrollment, (use, :variable(name)), transition)))
}

spec fn uses_some(enrollment: Enrollment, transition: Int, use: Use, scope: Scope) -> Bool {
  any variable: Text? {
    covers(scope, variable) and is_enrolled(enrollment, transition, use, variable)
  }
}

spec fn describes<State: Owned>(enrollment: Enrollment, transitions: [Transition<State>]) -> Bool {
  every at, transition in transitions {
    every variable: Text? {
      (if declarations.reads(transition, variable) {
        is_enrolled(enrollment, at, :reading, variable)
      })
        and (if declarations.writes(transition, variable) {
          is_enrolled(enrollment, at, :writing, variable)
        })
        and (if declarations.sends(transition, variable) {
          is_enrolled(enrollment, at, :sending, variable)
        })
        and (if declarations.receives(transition, variable) {
          is_enrolled(enrollment, at, :receiving, variable)
        })
    }
  }
}

spec fn Index.is_valid(self) -> Bool {
  every heading, enrolled in @enrollment {
    @ids.get(heading) is some(id)
      and id < @rosters.size
      and every at in enrolled { @rosters[id].transitions.has(at) }
  }
}
