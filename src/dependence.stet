// What the user's declarations say about how transitions affect each other.
import bitset { BitSet }
import ./declarations { may_change, may_conflict, may_enable }
import ./model { Condition, Footprint, Model, Transition }

// Each set here is of transitions, by their positions in the model.
pub data Relations {
  // Those that can't be swapped with this one when both are enabled.
  conflicts: BitSet,
  // For each guard, those that could make it true.
  guard_enablers: List<BitSet>,
  // Those that could enable this one when its guards are true but its `next` lists nothing.
  enablers: BitSet,
}

// `visible` has the transitions that could change a proposition that the property mentions.
pub data Dependence { relations: List<Relations>, visible: BitSet }

// A generated model can have tens of thousands of transitions. So this never compares them in
// pairs, but looks up those that use each variable.
pub fn analyze<State: Owned>(model: Model<State>, observed: [Size]) -> Dependence {
  claim result.misses_nothing(model, observed)

  index = Index.new(model.transitions)
  relations = model.transitions.map(transition => index.relations(transition))

  var visible = BitSet.new()
  for done, watched in observed {
    invariant every earlier in observed[..done] {
      earlier < model.propositions.size
        and has_changers(visible, model.transitions, model.propositions.value_at(earlier))
    }

    visible.add_all(index.changers(model.propositions.value_at(watched).reads))
  }

  Dependence { relations, visible }
}

// Some variables, or none for the whole state.
type Scope = List<Text>?

fn joined(take first: Scope, second: Scope) -> Scope {
  claim every variable: Text? {
    covers(result, variable) == (covers(old first, variable) or covers(second, variable))
  }

  var names = try first
  names += try second
  names
}

// What a transition is taken to touch. `reads` includes what its guards do.
data Usage { reads: Scope, writes: Scope, sends: Scope, receives: Scope }

fn Usage.of<State: Owned>(transition: Transition<State>) -> Usage {
  claim result.describes(transition)

  touches = transition.touches else Footprint {}
  var reads: Scope = touches.reads
  for guard in transition.guards { reads = joined(reads, guard.reads) }

  // If it has several inboxes it may be choosing among them, and then what it can do depends on how
  // full each of its channels is.
  var writes: Scope = transition.touches?.writes
  if touches.receives.any(name => name != touches.receives[0]) {
    writes = joined(writes, touches.sends + touches.receives)
  }

  Usage { reads, writes, sends: touches.sends, receives: touches.receives }
}

// The transitions that use variables in one way, such as by writing them. `of_any` has them all,
// and `of_all` has those whose scope is the whole state.
data Users { by_variable: Map<Text, BitSet>, of_all: BitSet, of_any: BitSet }

// `scopes` has each transition's.
fn Users.new(scopes: [Scope]) -> Users {
  claim every at, scope in scopes { result.lists(at, scope) }

  var users = Users { by_variable: Map(), of_all: BitSet.new(), of_any: BitSet.new() }
  for at, scope in scopes { users.add(at, scope) }
  users
}

fn Users.add(edit self, transition: Size, scope: Scope) {
  claim every at: Int {
    every variable: Text? {
      if (old self).has(at, variable) or (at == transition and covers(scope, variable)) {
        @has(at, variable)
      }
    }
  }

  if scope is some([]) { return }
  @of_any.add(transition)
  if scope is some(names) {
    for done, name in names {
      invariant every at: Int {
        every variable: Text {
          if (old self).names(at, variable) or (at == transition and names[..done].has(variable)) {
            @names(at, variable)
          }
        }
      }

      @by_variable.get_or_insert(name, BitSet.new()).add(transition)
    }
  } else {
    @of_all.add(transition)
  }
}

// Those that use some variable in the scope.
fn Users.within(self, scope: Scope) -> BitSet {
  claim every at: Int {
    every variable: Text? {
      if @has(at, variable) and covers(scope, variable) { result.has(at) }
    }
  }

  names = scope else return @of_any
  if names.is_empty() { return BitSet.new() }

  var found = copy @of_all
  for done, name in names {
    invariant every at: Int {
      if @of_all.has(at) or any earlier in names[..done] { @names(at, earlier) } { found.has(at) }
    }

    if @by_variable.get(name) is some(users) { found.add_all(users) }
  }

  found
}

data Index { readers: Users, writers: Users, senders: Users, receivers: Users }

fn Index.new<State: Owned>(transitions: [Transition<State>]) -> Index {
  claim result.describes(transitions)

  usages = transitions.map(transition => Usage.of(transition))
  Index {
    readers: Users.new(usages.map(usage => copy usage.reads)),
    writers: Users.new(usages.map(usage => copy usage.writes)),
    senders: Users.new(usages.map(usage => copy usage.sends)),
    receivers: Users.new(usages.map(usage => copy usage.receives)),
  }
}

// The transitions that change some variable in the scope.
fn Index.changers(self, scope: Scope) -> BitSet {
  claim every at: Int {
    every variable: Text? {
      if covers(scope, variable)
          and (@writers.has(at, variable)
            or @senders.has(at, variable)
            or @receivers.has(at, variable)) {
        result.has(at)
      }
    }
  }

  var found = @writers.within(scope)
  found.add_all(@senders.within(scope))
  found.add_all(@receivers.within(scope))
  found
}

fn Index.relations<State: Owned>(self, transition: Transition<State>) -> Relations {
  claim every transitions: [Transition<State>] {
    if @describes(transitions) { result.misses_nothing(transitions, transition) }
  }

  usage = Usage.of(transition)
  changed = joined(usage.writes, joined(usage.sends, usage.receives))
  touched = joined(usage.reads, changed)

  // A send can enable a receive, and a receive a send, but neither disturbs the other once it's
  // enabled. Any other two uses of a variable conflict, unless both only read it.
  read_or_written = joined(usage.reads, usage.writes)
  var conflicts = @writers.within(touched)
  conflicts.add_all(@readers.within(changed))
  conflicts.add_all(@senders.within(joined(read_or_written, usage.sends)))
  conflicts.add_all(@receivers.within(joined(read_or_written, usage.receives)))

  guard_enablers = transition.guards.map(guard => @changers(guard.reads))
  Relations { conflicts, guard_enablers, enablers: @changers(touched) }
}

// The claims above are written in terms of these definitions.

// Each set has all the transitions that the declarations say it should.
pub spec fn Dependence.misses_nothing<State: Owned>(
  self,
  model: Model<State>,
  observed: [Size],
) -> Bool {
  @relations.size == model.transitions.size
    and (every at, transition in model.transitions {
      @relations[at].misses_nothing(model.transitions, transition)
    })
    and every watched in observed {
      watched < model.propositions.size
        and has_changers(@visible, model.transitions, model.propositions.value_at(watched))
    }
}

pub spec fn Relations.misses_nothing<State: Owned>(
  self,
  transitions: [Transition<State>],
  own: Transition<State>,
) -> Bool {
  (every at, other in transitions {
    if may_conflict(own, other) { @conflicts.has(at) }
  })
    and (every at, other in transitions {
      if may_enable(other, own) { @enablers.has(at) }
    })
    and @guard_enablers.size == own.guards.size
    and every at, guard in own.guards { has_changers(@guard_enablers[at], transitions, guard) }
}

pub spec fn has_changers<State: Owned>(
  set: BitSet,
  transitions: [Transition<State>],
  condition: Condition<State>,
) -> Bool {
  every at, transition in transitions {
    if may_change(transition, condition) { set.has(at) }
  }
}

spec fn covers(scope: Scope, variable: Text?) -> Bool {
  if scope is some(names) { declarations.is_among(variable, names) } else { true }
}

spec fn Usage.describes<State: Owned>(self, transition: Transition<State>) -> Bool {
  every variable: Text? {
    (if declarations.reads(transition, variable) { covers(@reads, variable) })
      and (if declarations.writes(transition, variable) { covers(@writes, variable) })
      and (if declarations.sends(transition, variable) { covers(@sends, variable) })
      and (if declarations.receives(transition, variable) { covers(@receives, variable) })
  }
}

spec fn Users.has(self, transition: Int, variable: Text?) -> Bool {
  @of_any.has(transition)
    and (@of_all.has(transition) or (variable is some(name) and @names(transition, name)))
}

spec fn Users.names(self, transition: Int, variable: Text) -> Bool {
  @by_variable.get(variable) is some(users) and users.has(transition)
}

spec fn Users.lists(self, transition: Int, scope: Scope) -> Bool {
  every variable: Text? {
    if covers(scope, variable) { @has(transition, variable) }
  }
}

spec fn Index.describes<State: Owned>(self, transitions: [Transition<State>]) -> Bool {
  every at, transition in transitions {
    every variable: Text? {
      (if declarations.reads(transition, variable) { @readers.has(at, variable) })
        and (if declarations.writes(transition, variable) { @writers.has(at, variable) })
        and (if declarations.sends(transition, variable) { @senders.has(at, variable) })
        and (if declarations.receives(transition, variable) { @receivers.has(at, variable) })
    }
  }
}
