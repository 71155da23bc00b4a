// A slow checker to compare with. It calls nothing of the package's, and goes about it another way:
// it lists every state, guesses every future, and looks for a fair strongly connected component.
import graph { Graph }
import interleave { Assumption, Counterexample, Model, Who }

pub type Ltl =
  | name(Text)
  | constant(Bool)
  | negated(Ltl)
  | both(Ltl, Ltl)
  | either(Ltl, Ltl)
  | implies(Ltl, Ltl)
  | next(Ltl)
  | always(Ltl)
  | eventually(Ltl)
  | until(Ltl, Ltl)
  | release(Ltl, Ltl)

pub fn Ltl.written(self) -> Text {
  match self {
    :name(name) => name
    :constant(value) => "{value}"
    :negated(a) => "(not {a.written()})"
    :both(a, b) => "({a.written()} and {b.written()})"
    :either(a, b) => "({a.written()} or {b.written()})"
    :implies(a, b) => "({a.written()} implies {b.written()})"
    :next(a) => "(next {a.written()})"
    :always(a) => "(always {a.written()})"
    :eventually(a) => "(eventually {a.written()})"
    :until(a, b) => "({a.written()} until {b.written()})"
    :release(a, b) => "({a.written()} release {b.written()})"
  }
}

// A transition's machine and its name.
pub type Pair = (Text, Text)

// Every reachable state, with the initial ones first, and each one's moves as (pair, target).
pub data Space<State> { states: List<State>, initial_count: Int, moves: List<List<(Pair, Int)>> }

pub fn explore<State: Key + Copy + Owned>(model: Model<State>) -> Space<State> {
  var states = Set.of(model.initial), moves = List<List<(Pair, Int)>>()
  initial_count = states.size
  while moves.size < states.size {
    var row = List<(Pair, Int)>()
    for transition in model.transitions {
      from = copy states.key_at(moves.size)
      if transition.guards.any(guard => not guard.holds(from)) { continue }
      for state in transition.next(from) {
        states.add(state)
        target = states.position(state) else panic("it was just added")
        row.push(((transition.machine, transition.name), target))
      }
    }

    moves.push(row)
  }

  Space { states: states.into_list(), initial_count, moves }
}

// The fewest steps to each state that can be reached with no step from one that's outside.
pub fn Space.distances(self, outside: [Int]) -> Map<Int, Int> {
  var found = Map<Int, Int>(), done = 0
  for id in 0..@initial_count { found[id] = 0 }
  while done < found.size {
    (id, distance) = (found.key_at(done), found.value_at(done))
    done += 1
    if outside.has(id) { continue }
    for (_, target) in @moves[id] { _ = found.get_or_insert(target, distance + 1) }
  }

  found
}

// The space whose only run is this one, with a state for each of its positions.
pub fn space_of<State: Key + Copy + Owned>(run: Counterexample<State>) -> Space<State> {
  steps = if run.ending is :repeats(cycle) { run.path + cycle } else { copy run.path }
  var states = [run.start].list() + steps.map(step => step.state)
  var moves = List.filled_by(
    steps.size,
    at => [((copy steps[at].machine, copy steps[at].transition), at + 1)].list(),
  )
  if run.ending is :repeats(_) {
    _ = states.pop()
    moves[steps.size - 1][0].1 = run.path.size
  } else {
    moves.push([])
  }

  Space { states, initial_count: 1, moves }
}

// An assumption about one group, and the transitions in that group.
pub data Duty { assumption: Assumption, pairs: List<Pair> }

pub fn duties<State: Owned>(model: Model<State>, assumptions: [Assumption]) -> List<Duty> {
  all = model.transitions.map(transition => (copy transition.machine, copy transition.name))
  var found = List<Duty>()
  for written in assumptions {
    singles: List<Who> = match written {
      :weak(:each_machine) | :strong(:each_machine) => all.map(pair => Who.machine(pair.0))
      :weak(:each_transition) | :strong(:each_transition) => all.map(pair => Who.group([pair]))
      :weak(who) | :strong(who) => [who]
    }

    for who in singles {
      found.push_unique(Duty {
        assumption: if written is :weak(_) { :weak(who) } else { :strong(who) },
        pairs: all.filter(
          pair => who == :machine(pair.0) or (who is :group(pairs) and pairs.has(pair))
        ),
      })
    }
  }

  found
}

fn Space.enables(self, id: Int, duty: Duty) -> Bool {
  @moves[id].any(move => duty.pairs.has(move.0))
}

// Whether a group never moves in the run's loop, though it could in each state of it, or for a
// strong assumption, in any.
pub fn neglects<State: Key + Copy + Owned>(
  space: Space<State>,
  run: Counterexample<State>,
  duty: Duty,
) -> Bool {
  :repeats(cycle) = run.ending else return false
  chances = cycle.count(step => {
    id = space.states.find(step.state) else panic("a counterexample's states are reachable")
    space.enables(id, duty)
  })

  not cycle.any(step => duty.pairs.has((step.machine, step.transition)))
    and chances >= if duty.assumption is :weak(_) { cycle.size } else { 1 }
}

// A formula read in one state. `guess` has a bit for each temporal operator, which stands for what
// it depends on in the next state. `facts` has the same bits as this state settles them, and
// `waiting` marks the operators whose value rests on something that hasn't happened yet.
data Reading { guess: Int, operators: Int = 0, facts: Int = 0, waiting: Int = 0 }

fn Reading.value(edit self, formula: Ltl, holds: fn(Str) -> Bool) -> Bool {
  (a, b) = match formula {
    :name(name) => return holds(name)
    :constant(value) => return value
    :negated(x) | :next(x) | :always(x) | :eventually(x) => (false, @value(x, holds))
    :both(x, y) | :either(x, y) | :implies(x, y) | :until(x, y) | :release(x, y) =>
      (@value(x, holds), @value(y, holds))
  }

  later = (@guess >> @operators) & 1 == 1
  value = match formula {
    :name(_) | :constant(_) | :negated(_) => return not b
    :both(_, _) => return a and b
    :either(_, _) => return a or b
    :implies(_, _) => return not a or b
    :next(_) => later
    :always(_) => b and later
    :eventually(_) => b or later
    :until(_, _) => b or (a and later)
    :release(_, _) => b and (a or later)
  }

  is_next = formula is :next(_)
  @facts |= Int(if is_next { b } else { value }) << @operators
  @waiting |= Int(not is_next and value != b) << @operators
  @operators += 1
  value
}

// Whether the formula is true of every run that keeps these duties, and has none of the states
// that are `outside`.
pub fn is_true_of_runs<State: Key + Copy + Owned>(
  model: Model<State>,
  space: Space<State>,
  formula: Ltl,
  fair_to: [Duty],
  outside: [Int] = [],
) -> Bool {
  var counted = Reading { guess: 0 }
  _ = counted.value(formula, _ => false)
  guesses = 1 << counted.operators

  // A node is a state and a guess.
  var readings = List<Reading>(), refuting = List<Int>()
  for id in 0..space.states.size {
    for guess in 0..guesses {
      var reading = Reading { guess }
      value = reading.value(formula, name => model.propositions[name].holds(space.states[id]))
      if id < space.initial_count and not value { refuting.push(readings.size) }
      readings.push(reading)
    }
  }

  var arcs = List.filled(readings.size, List<(Pair, Int)>())
  for id, moves in space.moves {
    if outside.has(id) { continue }
    for (pair, target) in if moves.is_empty() { [(("", ""), id)] } else { copy moves } {
      for node in target * guesses..(target + 1) * guesses {
        arcs[id * guesses + readings[node].facts].push((pair, node))
      }
    }
  }

  whole = Graph.of_lists(arcs.map(row => row.map(arc => arc.1)))
  is_reached = whole.reached(refuting)

  // Each strong group either moves again and again, or is shunned: from some point on, the run
  // stays out of the states that enable it. Every choice of groups to shun is tried.
  strong = fair_to.filter(duty => duty.assumption is :strong(_))
  enabling = List.filled_by(space.states.size, id => {
    List.filled_by(strong.size, bit => Int(space.enables(id, strong[bit])) << bit).sum()
  })

  for shunned in 0..1 << strong.size {
    allowed =
      whole.filter_edges((from, _) => is_reached[from] and enabling[from / guesses] & shunned == 0)
    components = allowed.strongly_connected_components()
    for nodes in components.to_lists() {
      if not allowed.is_on_cycle(components, nodes[0]) { continue }
      members = Set.of(nodes)
      movers =
        nodes.flat_map(node => arcs[node].filter(arc => members.has(arc.1)).map(arc => arc.0))
      is_accepting = List
        .filled_by(counted.operators, bit => 1 << bit)
        .all(bit => nodes.any(node => readings[node].waiting & bit == 0))
      is_fair = fair_to.all(
        duty => duty.pairs.any(pair => movers.has(pair)) or match strong.find(duty) {
          some(bit) => (shunned >> bit) & 1 == 1
          none => nodes.any(node => not space.enables(node / guesses, duty))
        }
      )

      if is_accepting and is_fair { return false }
    }
  }

  true
}
