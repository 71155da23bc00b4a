// Models whose functions only work in some states, and panic in the others.
import interleave { Condition, Model, Property, Transition, check, replay }

const budget = 1000

data Shelf { slots: [Bool; 2] = [false; 2], at: Int = 0, saw_room: [Bool; 2] = [false; 2] }

fn look(now: Shelf, me: Int) -> List<Shelf> {
  if now.saw_room[me] or now.at >= 1 { return [] }
  var after = copy now
  after.saw_room[me] = true
  [after]
}

fn advance(now: Shelf, me: Int) -> List<Shelf> {
  if not now.saw_room[me] { return [] }
  var after = copy now
  after.saw_room[me] = false
  after.at += 1
  [after]
}

fn mark(now: Shelf) -> List<Shelf> {
  var after = copy now
  after.slots[now.at] = true
  [after]
}

fn is_in_range(now: Shelf) -> Bool { now.at < 2 }

fn shelf() -> Model<Shelf> {
  var model = Model<Shelf> { initial: [Shelf {}] }
  for me in 0..2 {
    model.transitions += [
      Transition { machine: "worker{me}", name: "looks", next: look(_, me) },
      Transition { machine: "worker{me}", name: "advances", next: advance(_, me) },
    ]
  }

  model.transitions.push(Transition { machine: "marker", name: "marks", next: mark })
  model.propositions["in_range"] = Condition { holds: is_in_range }
  model
}

test "an index that's out of range gives a counterexample, though a transition uses it" {
  property = Property.invariant("in_range")
  report = check(shelf(), property, budget, each(false, true))
  :violated(run) = report.verdict else panic("both workers can advance")
  expect report.states == 19
  expect run.path.map(step => "{step.machine} {step.transition}")
    == ["worker0 looks", "worker1 looks", "worker0 advances", "worker1 advances"]
  expect replay(shelf(), property, run) succeeds
}

fn add_one(byte: u8) -> List<u8> { [byte + 1] }

fn has_room(byte: u8) -> Bool { byte < 255 }

test "so does a byte that's about to overflow" {
  var model = Model<u8> { initial: [0] }
  model.transitions.push(Transition { machine: "counter", name: "adds", next: add_one })
  model.propositions["has_room"] = Condition { holds: has_room }
  report = check(model, :invariant("has_room"), budget, each(false, true))
  expect report.states == 256 and report.verdict is :violated(run) and run.path.size == 255
}
