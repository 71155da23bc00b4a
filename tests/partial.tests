// Models whose functions only work in some states, and panic in the others.
import interleave { Channel, Condition, Fairness, Model, Property, Transition, check, replay }
import random
import ./worlds { Style, World }

const budget = 1000

data Shelf { slots: [Bool; 2] = [false; 2], at: Int = 0, saw_room: [Bool; 2] = [false; 2] }

fn look(now: Shelf, me: Int) -> List<Shelf> {
  if now.saw_room[me] or now.at >= 1 { return [] }
  var after = copy now
  after.saw_room[me] = true
  [after]
}

fn advance(now: Shelf, me: Int) -> List<Shelf> {
  if not now.saw_room[me] { return [] }
  var after = copy now
  after.saw_room[me] = false
  after.at += 1
  [after]
}

fn mark(now: Shelf) -> List<Shelf> {
  var after = copy now
  after.slots[now.at] = true
  [after]
}

fn is_in_range(now: Shelf) -> Bool { now.at < 2 }

fn shelf() -> Model<Shelf> {
  var model = Model<Shelf> { initial: [Shelf {}] }
  for me in 0..2 {
    model.transitions += [
      Transition { machine: "worker{me}", name: "looks", next: look(_, me) },
      Transition { machine: "worker{me}", name: "advances", next: advance(_, me) },
    ]
  }

  model.transitions.push(Transition { machine: "marker", name: "marks", next: mark })
  model.propositions["in_range"] = Condition { holds: is_in_range }
  model
}

test "an index that's out of range gives a counterexample, though a transition uses it" {
  property = Property.invariant("in_range")
  report = check(shelf(), property, budget, each(false, true))
  :violated(run) = report.verdict else panic("both workers can advance")
  expect report.states == 19
  expect run.path.map(step => "{step.machine} {step.transition}")
    == ["worker0 looks", "worker1 looks", "worker0 advances", "worker1 advances"]
  expect replay(shelf(), property, run) succeeds
}

fn add_one(byte: u8) -> List<u8> { [byte + 1] }

fn has_room(byte: u8) -> Bool { byte < 255 }

test "so does a byte that's about to overflow" {
  var model = Model<u8> { initial: [0] }
  model.transitions.push(Transition { machine: "counter", name: "adds", next: add_one })
  model.propositions["has_room"] = Condition { holds: has_room }
  report = check(model, :invariant("has_room"), budget, each(false, true))
  expect report.states == 256 and report.verdict is :violated(run) and run.path.size == 255
}

fn move_unless(world: World, is_bad: Condition<World>, own: Transition<World>) -> List<World> {
  if is_bad.holds(world) { panic("a transition was called in a bad state") }
  own.next(world)
}

fn test_unless(world: World, is_bad: Condition<World>, own: Condition<World>) -> Bool {
  if is_bad.holds(world) { panic("a condition was called in a bad state") }
  own.holds(world)
}

// The same system, but nothing except p itself works where p is true.
fn failing_where_p(take model: Model<World>) -> Model<World> {
  p = copy model.propositions["p"]
  for edit transition in model.transitions {
    transition.next = move_unless(_, p, transition)
    for edit guard in transition.guards { guard.holds = test_unless(_, p, guard) }
  }

  model.propositions["q"].holds = test_unless(_, p, model.propositions["q"])
  model
}

test "an invariant check needs nothing else to work in a state that breaks it" {
  set_time_limit(120s)
  (property, style) = (Property.invariant("not p"), each(Style.all))
  (reduce, within) = (each(false, true), each("true", "not q"))
  var violated = 0
  for seed in 0..500 {
    var rng = random.new(seed)
    model = worlds.random_model(edit rng, style)
    for room in [1 + rng.below(20), 1_000_000] {
      report = check(failing_where_p(model), property, room, reduce, within)
      expect report == check(model, property, room, reduce, within)
      violated += Int(report.verdict is :violated(run) and not run.path.is_empty())
    }
  }

  expect violated > 100
}

fn send_seven(now: Channel<Int>) -> List<Channel<Int>> {
  var after = copy now
  if after.send(7) { [after] } else { [] }
}

fn is_nonempty(now: Channel<Int>) -> Bool { not now.messages.is_empty() }

fn is_head_ok(now: Channel<Int>) -> Bool { now.messages[0] == 7 }

fn sevens() -> Model<Channel<Int>> {
  var model = Model<Channel<Int>> { initial: [Channel.new(2)] }
  model.transitions.push(Transition { machine: "sender", name: "sends", next: send_seven })
  model.propositions["nonempty"] = Condition { holds: is_nonempty }
  model.propositions["head_ok"] = Condition { holds: is_head_ok }
  model
}

test "one proposition can guard another in a temporal formula" {
  text = each(
    "always (nonempty implies head_ok)",
    "always (not nonempty or head_ok)",
    "eventually (nonempty and head_ok)",
    "always (not nonempty or head_ok or eventually false)",
    "eventually (always nonempty and nonempty and head_ok)",
  )

  property = Property.temporal(text, each(Fairness.unfair, :weak, :strong))
  expect check(sevens(), property, budget).verdict is :holds
}

test "and so it can in a counterexample, and in replay" {
  fairness = each(Fairness.unfair, :weak, :strong)
  property = Property.temporal("always not (nonempty and head_ok)", fairness)
  :violated(run) = check(sevens(), property, budget).verdict else panic("a 7 can be sent")
  expect run.path.map(step => step.transition) == ["sends", "sends"] and run.ending is :stuck
  expect replay(sevens(), property, run) succeeds
}
