// Races between two machines. A reduced search has to find both orders, whichever is listed first.
import interleave { Channel, Condition, Footprint, Model, Property, Transition, check }

data Post { inbox: Channel<Int>, outbox: Channel<Int> = Channel.new(2), has_sent: Bool = false }

fn forward(post: Post) -> List<Post> {
  var after = copy post
  message = after.inbox.receive() else return []
  if after.outbox.send(message) { [after] } else { [] }
}

fn send_2(post: Post) -> List<Post> {
  var after = Post { ..post, has_sent: true }
  if not post.has_sent and after.outbox.send(2) { [after] } else { [] }
}

fn is_first(post: Post, message: Int) -> Bool { post.outbox.messages.first() == message }

// A relay forwards the message 1, while another machine sends 2 to the same channel.
fn relay_race() -> Model<Post> {
  var inbox = Channel<Int>.new(1)
  _ = inbox.send(1)
  var model = Model { initial: [Post { inbox }], variables: ["inbox", "outbox", "has_sent"] }
  model.transitions = [
    Transition {
      machine: "relay",
      name: "forwards",
      next: forward,
      touches: Footprint { receives: ["inbox"], sends: ["outbox"] },
    },
    Transition {
      machine: "sender",
      name: "sends",
      next: send_2,
      touches: Footprint { writes: ["has_sent"], sends: ["outbox"] },
    },
  ]

  for message in 1..=2 {
    model.propositions["won{message}"] = Condition {
      holds: is_first(_, message),
      reads: ["outbox"],
    }
  }

  model
}

// Each is broken by a run in which the other machine wins.
fn claims_that_wins(winner: Int) -> List<Property> {
  [
    :stops_only_when("won{winner}"),
    :invariant("not won{3 - winner}"),
    :temporal("eventually won{winner}", :unfair),
  ]
}

test "a machine that forwards a message races with another sender" {
  var model = relay_race()
  if each(false, true) { model.transitions.reverse() }
  for property in claims_that_wins(each(1, 2)) {
    report = check(model, property, 100)
    expect report.verdict is :violated(_) and report.reduction is :on
  }
}

fn grab(owner: Int, me: Int) -> List<Int> {
  if owner == 0 { [me] } else { [] }
}

fn never_moves(_owner: Int) -> List<Int> { [] }

fn is_owner(owner: Int, me: Int) -> Bool { owner == me }

// Two machines grab one prize. Each comes after `crowd` transitions, variables and propositions
// that play no part.
fn crowded_race(crowd: Int) -> Model<Int> {
  var model = Model<Int> { initial: [0] }
  for index in 0..crowd {
    name = "other{index}"
    model.variables.push(name)
    model.propositions[name] = Condition { holds: is_owner(_, 3), reads: [] }
    model.transitions.push(Transition {
      machine: name,
      name: "never moves",
      next: never_moves,
      touches: Footprint { writes: [name] },
    })
  }

  model.variables.push("owner")
  for me in 1..=2 {
    model.propositions["won{me}"] = Condition { holds: is_owner(_, me), reads: ["owner"] }
    model.transitions.push(Transition {
      machine: "racer{me}",
      name: "grabs",
      next: grab(_, me),
      touches: Footprint { writes: ["owner"] },
    })
  }

  model
}

test "a race is found however many transitions, variables and propositions come before it" {
  model = crowded_race(each(0, 31, 63, 64, 127, 128, 256))
  for property in claims_that_wins(each(1, 2)) {
    report = check(model, property, 100)
    expect report.verdict is :violated(_) and report.reduction is :on
  }
}
