// A server that takes a message from whichever of two inboxes has one, and records who won.
import interleave { Channel, Condition, Footprint, Model, Property, Transition, check }

data Desk {
  inboxes: [Channel<Int>; 2] = [Channel.new(1), Channel.new(1)],
  replies: Channel<Int> = Channel.new(1),
  winner: Int = 0,
}

fn ask(desk: Desk, me: Int) -> List<Desk> {
  var after = copy desk
  if after.inboxes[me - 1].send(me) { [after] } else { [] }
}

// Lists an outcome for each client that can be served. Those in `answered` are also sent a reply.
fn serve(desk: Desk, answered: List<Int>) -> List<Desk> {
  [0, 1].filter_map(inbox => {
    var after = copy desk
    after.winner = try after.inboxes[inbox].receive()
    if answered.has(after.winner) and not after.replies.send(0) { return none }
    after
  })
}

fn take_reply(desk: Desk) -> List<Desk> {
  var after = copy desk
  if after.replies.receive() is none { [] } else { [after] }
}

fn winner_is(me: Int) -> Condition<Desk> { Condition { holds: has_won(_, me), reads: ["winner"] } }

fn has_won(desk: Desk, me: Int) -> Bool { desk.winner == me }

fn server(start: Desk, answered: List<Int>, touches: Footprint) -> Model<Desk> {
  var model = Model<Desk> { initial: [start], variables: ["inbox1", "inbox2", "replies", "winner"] }
  for me in 1..=2 { model.propositions["won{me}"] = winner_is(me) }
  model.transitions.push(Transition {
    machine: "server",
    name: "serves",
    guards: [winner_is(0)],
    next: serve(_, answered),
    touches,
  })

  model
}

fn receiving_both() -> Footprint {
  Footprint { receives: ["inbox1", "inbox2"], writes: ["winner"] }
}

// The inboxes start empty, and each client sends to its own. A test that calls this runs once for
// each order of the transitions.
fn race_to_ask(touches: Footprint) -> Model<Desk> {
  var model = server(Desk {}, [], touches)
  for me in 1..=2 {
    model.transitions.insert(each(0..=me), Transition {
      machine: "client{me}",
      name: "asks",
      next: ask(_, me),
      touches: Footprint { sends: ["inbox{me}"] },
    })
  }

  model
}

// The winner in the state that a reduced search's counterexample ends in.
fn winner_against(model: Model<Desk>, property: Property) -> Int? {
  report = check(model, property, 100)
  expect report.reduction is :on
  :violated(run) = report.verdict else return none
  run.path.last()?.state.winner
}

test "either client can win, whether the server says receives or writes" {
  model = race_to_ask(each(receiving_both(), Footprint { writes: ["inbox1", "inbox2", "winner"] }))
  (loser, winner) = each((1, 2), (2, 1))
  expect winner_against(model, :stops_only_when("won{loser}")) == winner
  expect winner_against(model, :invariant("not won{winner}")) == winner
  expect winner_against(model, :temporal("eventually won{loser}", :unfair)) == winner
}

test "one of the clients always wins" {
  report = check(race_to_ask(receiving_both()), :stops_only_when("won1 or won2"), 100)
  expect report.verdict is :holds and report.reduction is :on
}

test "a client can win by making room for its reply" {
  var start = Desk {}
  expect start.inboxes[0].send(1) and start.inboxes[1].send(2) and start.replies.send(0)
  var model = server(start, [2], Footprint { ..receiving_both(), sends: ["replies"] })
  model.transitions.insert(each(0, 1), Transition {
    machine: "client2",
    name: "takes a reply",
    next: take_reply,
    touches: Footprint { receives: ["replies"] },
  })

  expect winner_against(model, :stops_only_when("won1")) == 2
}
