fn stay(state: Int) -> List<Int> { [state] }

fn is_zero(state: Int) -> Bool { state == 0 }

fn reading(variable: Str) -> Condition<Int> { Condition { holds: is_zero, reads: [variable] } }

type Access = reads | writes | sends | receives | guards | anything

fn touching(access: Access, variable: Str) -> Transition<Int> {
  touches: Footprint? = match access {
    :reads => Footprint { reads: [variable] }
    :writes => Footprint { writes: [variable] }
    :sends => Footprint { sends: [variable] }
    :receives => Footprint { receives: [variable] }
    :guards => Footprint {}
    :anything => none
  }

  guards: List<Condition<Int>> = if access is :guards { [reading(variable)] } else { [] }
  Transition { machine: "m", name: "t", next: stay, touches, guards }
}

fn model_of(take transitions: List<Transition<Int>>) -> Model<Int> {
  Model { initial: [0], transitions, variables: ["x", "y"] }
}

// Transitions 0 to 3 read, write, send on and receive from x, and transition 4 writes y.
fn one_of_each() -> Model<Int> {
  on_x = [Access.reads, :writes, :sends, :receives].map(access => touching(access, "x"))
  model_of(on_x + [touching(:writes, "y")])
}

table commute_on_one_variable(a: Access, b: Access) -> Bool {
  :reads or :guards | :reads or :guards => true
  :sends            | :receives         => true
  :receives         | :sends            => true
  _                 | _                 => false
}

fn Dependence.expand(self, relation: RosterSet) -> BitSet { transitions_on(@rosters, relation.ids) }

// The transitions that conflict with the first.
fn conflicts(model: Model<Int>) -> BitSet {
  found = analyze(model, [])
  found.expand(found.relations[0].conflicts)
}

test "on one variable, only two reads commute, or a send and a receive" {
  (a, b) = (each(Access.all), each(Access.all))
  model = model_of([touching(a, "x"), touching(b, "x")])
  expect conflicts(model).has(1) == not commute_on_one_variable(a, b)
}

test "on different variables, only a transition that declares nothing conflicts" {
  (a, b) = (each(Access.all), each(Access.all))
  model = model_of([touching(a, "x"), touching(b, "y")])
  expect conflicts(model).has(1) == (a is :anything or b is :anything)
}

test "transitions that declare nothing conflict even if the model names no variables" {
  model = Model { initial: [0], transitions: List.filled(2, touching(:anything, "")) }
  expect conflicts(model).has(1)
}

test "a transition is enabled by changes to what it touches, and a guard to just what it reads" {
  var model = one_of_each()
  model.transitions.push(Transition { ..touching(:receives, "x"), guards: [reading("y")] })
  found = analyze(model, [])
  expect found.expand(found.relations[0].enablers).list() == [1, 2, 3, 5]
  expect found.expand(found.relations[5].guard_enablers[0]).list() == [4]
}

test "a transition is visible if it changes what an observed proposition reads" {
  var model = one_of_each()
  model.propositions["on_x"] = reading("x")
  model.propositions["on_anything"] = Condition { holds: is_zero }
  expect analyze(model, []).visible.is_empty()
  expect analyze(model, [0]).visible.list() == [1, 2, 3]
  expect analyze(model, [1]).visible.list() == [1, 2, 3, 4]
}
