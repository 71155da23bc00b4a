// Two trains share a stretch of single track. Each has a signal, which is a machine of its own.
import interleave { Condition, Model, Transition }

// - `hasty`: a signal sees that the line is free, and then turns green in a second step.
// - `locked`: it does both in one step.
// - `courteous`: the same, but the train that went last gives way if the other is waiting.
pub type Design = hasty | locked | courteous

pub type Train = away | waiting | on_line
pub type Signal = red | clearing | green

pub data Railway {
  trains: [Train; 2] = [Train.away; 2],
  signals: [Signal; 2] = [Signal.red; 2],
  went_last: Int = 0,
}

// Nothing here declares what it touches, which is always safe, and leaves nothing to reduce.
pub fn model(design: Design) -> Model<Railway> {
  var railway = Model<Railway> { initial: [Railway {}] }
  for side in 0..2 {
    railway.transitions += [
      Transition { machine: "train{side}", name: "arrives", next: arrive(_, side) },
      Transition { machine: "train{side}", name: "enters", next: enter(_, side) },
      Transition { machine: "train{side}", name: "leaves", next: leave(_, side) },
      Transition {
        machine: "signal{side}",
        name: "finds the line free",
        next: grant(_, side, design),
      },
      Transition { machine: "signal{side}", name: "turns green", next: turn_green(_, side) },
    ]

    railway.propositions["waiting{side}"] = Condition { holds: is_train(_, side, :waiting) }
    railway.propositions["on_line{side}"] = Condition { holds: is_train(_, side, :on_line) }
  }

  railway
}

fn is_train(now: Railway, side: Int, train: Train) -> Bool { now.trains[side] == train }

fn arrive(now: Railway, side: Int) -> List<Railway> {
  if now.trains[side] is not :away { return [] }
  var after = copy now
  after.trains[side] = :waiting
  [after]
}

fn enter(now: Railway, side: Int) -> List<Railway> {
  if now.trains[side] is not :waiting or now.signals[side] is not :green { return [] }
  var after = copy now
  after.trains[side] = :on_line
  [after]
}

fn leave(now: Railway, side: Int) -> List<Railway> {
  if now.trains[side] is not :on_line { return [] }
  var after = Railway { ..now, went_last: side }
  after.trains[side] = :away
  after.signals[side] = :red
  [after]
}

fn grant(now: Railway, side: Int, design: Design) -> List<Railway> {
  other = 1 - side
  if now.trains[side] is not :waiting or now.signals[side] is not :red { return [] }
  if now.signals[other] is :green { return [] }
  if design is :courteous and now.went_last == side and now.trains[other] is :waiting { return [] }

  var after = copy now
  after.signals[side] = if design is :hasty { :clearing } else { :green }
  [after]
}

fn turn_green(now: Railway, side: Int) -> List<Railway> {
  if now.signals[side] is not :clearing { return [] }
  var after = copy now
  after.signals[side] = :green
  [after]
}
