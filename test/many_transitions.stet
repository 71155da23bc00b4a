// Times reduction against none on models with thousands of transitions, where it saves no states.
import interleave { Condition, Footprint, Model, Property, Transition }

fn hop(at: Int, from: Int, to: Int) -> List<Int> {
  if at == from { [to] } else { [] }
}

fn stay(at: Int) -> List<Int> { [at] }

fn count_on(at: Int, period: Int) -> List<Int> { [(at + 1) % period] }

fn is_at(at: Int, wanted: Int) -> Bool { at == wanted }

// Each state has one transition to the next, and one back to the start.
fn state_table(states: Size) -> Model<Int> {
  var model = Model<Int> { initial: [0] }
  for from in 0..states {
    model.transitions += [
      Transition { machine: "table", name: "on {from}", next: hop(_, from, (from + 1) % states) },
      Transition { machine: "table", name: "back {from}", next: hop(_, from, 0) },
    ]
  }

  model
}

fn idler(me: Int, take touches: Footprint) -> Transition<Int> {
  Transition { machine: "idler{me}", name: "idles", next: stay, touches }
}

fn counter_among_idlers(idlers: Size, states: Size) -> Model<Int> {
  var model = Model<Int> { initial: [0], variables: ["x"] }
  model.transitions = List.filled_by(idlers, me => idler(me, Footprint {}))
  model.transitions.push(Transition {
    machine: "counter",
    name: "counts",
    next: count_on(_, states),
    touches: Footprint { writes: ["x"] },
  })

  model.propositions["x0"] = Condition { holds: is_at(_, 0), reads: ["x"] }
  model
}

// What each of many transitions says that it touches. Most write a variable of their own too.
type Declared = anything | no_more | neighbor | reads_x | writes_x | writes_many | guard_on_x

// Adds transitions that change nothing, and either always move or never do.
fn crowd(edit model: Model<Int>, machine: Str, can_move: Bool, declared: Declared, count: Size) {
  for index in 0..count {
    (own, neighbor) = ("{machine}{index}", "{machine}{(index + 1) % count}")
    touches: Footprint? = match declared {
      :anything => none
      :no_more | :guard_on_x => Footprint { writes: [own] }
      :neighbor => Footprint { writes: [own], reads: [neighbor] }
      :reads_x => Footprint { writes: [own], reads: ["x"] }
      :writes_x => Footprint { writes: [own, "x"] }
      :writes_many => Footprint { writes: List.filled_by(50, at => "{machine}{at}") + ["x"] }
    }

    guard = Condition { holds: answer(_, can_move), reads: ["x"] }
    model.variables.push(own)
    model.transitions.push(Transition {
      machine,
      name: own,
      next: if can_move { stay } else { hop(_, -1, -1) },
      touches,
      guards: if declared is :guard_on_x { [guard] } else { [] },
    })
  }
}

fn answer(_at: Int, value: Bool) -> Bool { value }

// The idler at the end touches nothing, so a set of the rest is worth growing to its full size.
fn crowded(sleepers: Declared, spinners: Declared, states: Size) -> Model<Int> {
  var model = counter_among_idlers(0, states)
  counter = model.transitions.remove(0)
  crowd(edit model, "sleeper", false, sleepers, 2000)
  crowd(edit model, "spinner", true, spinners, 2000)
  model.transitions += [counter, idler(0, Footprint {})]
  model
}

data WrongReport { name: Text, found: Text }
data TooSlow { name: Text }

fn time(name: Str, model: Model<Int>, property: Property, reduce: Bool, states: Size) -> Duration {
  start = Clock.monotonic()
  report = interleave.check(model, property, 50_000_000, reduce)
  taken = Clock.monotonic() - start
  details = "{states.with_commas()} states, {if reduce { "with" } else { "without" }} reduction"
  if "{report}" != "holds ({details})" { fail WrongReport { name, found: "{report}" } }
  taken
}

// A busy computer can slow either run, so it gets five tries.
fn compare(name: Str, model: Model<Int>, property: Property, states: Size) {
  for _ in 0..5 {
    plain = time(name, model, property, false, states)
    reduced = time(name, model, property, true, states)
    Console.print("{name}: {reduced.ms()} ms, against {plain.ms()} ms without reduction")
    if reduced < plain * 10 { return }
  }

  fail TooSlow { name }
}

fn main() {
  any_state = Property.invariant("x0 or not x0")
  for states in [5000, 10_000] {
    compare("a table of {2 * states}", state_table(states), :no_deadlock, states)
  }

  for idlers in [1000, 2000] {
    compare("{idlers} idlers", counter_among_idlers(idlers, 20_000), any_state, 20_000)
  }

  properties: List<Property> = [
    any_state,
    :invariant("true"),
    :temporal("always (x0 or not x0)", :unfair),
  ]
  for sleepers in Declared.all {
    for spinners in Declared.all {
      for property in properties {
        name = "{sleepers} beside {spinners}, for {property}"
        compare(name, crowded(sleepers, spinners, 200), property, 200)
      }
    }
  }
}
