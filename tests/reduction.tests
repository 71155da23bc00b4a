import interleave { Channel, Condition, Fairness, Footprint, Model, Property, Transition, check }
import ../demo/election
import ./independent { climbers, count_to, spin }

test "independent machines are run in one order" {
  expect check(climbers(5), :stops_only_when("done0 and done4"), 10_000, reduce: false).states
    == 1024
  report = check(climbers(5), :stops_only_when("done0 and done4"), 10_000)
  expect report.verdict is :holds and report.states == 16
}

test "machines that declare nothing are run in every order" {
  var model = climbers(5)
  for edit transition in model.transitions { transition.touches = none }
  expect check(model, :stops_only_when("true"), 10_000).states == 1024
}

test "the steps that an invariant can see are run in every order" {
  text = each("done0 implies done1", "done1 implies done0")
  expect check(climbers(3), :invariant(text), 10_000).verdict is :violated(_)
}

test "a machine that spins out of sight doesn't hide another's steps" {
  model = independent.machines([spin(_, 0, each(1..=3)), count_to(_, 1, 3)])
  expect check(model, :invariant("not done1"), 10_000).verdict is :violated(_)
  expect check(model, :temporal("always not done1", :unfair), 10_000).verdict is :violated(_)
  expect check(model, :temporal("eventually done1", :unfair), 10_000).verdict is :violated(_)
}

test "a temporal search is reduced too" {
  property = Property.temporal("eventually always done0", :unfair)
  full = check(climbers(5), property, 10_000, reduce: false)
  expect full.verdict is :holds and full.states == 1024 and full.reduction is :off_by_request
  reduced = check(climbers(5), property, 10_000)
  expect reduced.verdict is :holds and reduced.states == 16 and reduced.reduction is :on
}

// A reduced search would take machine 0's three steps first.
test "reduction is off for a formula that counts steps" {
  report = check(climbers(2), :temporal("next next next not done1", :unfair), 10_000)
  expect report.verdict is :violated(_) and report.reduction is :off_for_next
}

test "reduction is off under fairness" {
  model = independent.machines([spin(_, 0, 2), count_to(_, 1, 3)])
  report =
    check(model, :temporal("eventually done1", each(Fairness.weak, :weak_for(["m1"]))), 10_000)
  expect report.verdict is :holds and report.reduction is :off_for_fairness
}

// The last counter is the publisher's. Each of the others is a subscriber's, who has a channel.
data Feed { counters: [Int; 8] = [0; 8], channels: List<Channel<Int>> }

fn publish(feed: Feed) -> List<Feed> {
  var after = copy feed
  for edit channel in after.channels {
    if not channel.send(feed.counters[7]) { return [] }
  }

  after.counters[7] += 1
  [after]
}

fn take_news(feed: Feed, me: Int) -> List<Feed> {
  var after = copy feed
  after.counters[me] += 1
  if after.channels[me].receive() is none { [] } else { [after] }
}

fn has_counted(feed: Feed, me: Int, count: Int) -> Bool { feed.counters[me] == count }

fn counted(me: Int, count: Int) -> Condition<Feed> {
  Condition { holds: has_counted(_, me, count), reads: ["counter{me}"] }
}

test "a broadcast to several channels is reduced" {
  channels = List.filled_by(7, me => "channel{me}")
  var model = Model<Feed> {
    initial: [Feed { channels: List.filled(7, Channel<Int>.new(2)) }],
    variables: channels + List.filled_by(8, me => "counter{me}"),
  }

  model.propositions["done"] = counted(7, 5)
  for count in 0..5 {
    model.transitions.push(Transition {
      machine: "publisher",
      name: "sends {count}",
      guards: [counted(7, count)],
      next: publish,
      touches: Footprint { writes: ["counter7"], sends: channels },
    })

    for me, channel in channels {
      model.transitions.push(Transition {
        machine: "subscriber{me}",
        name: "takes {count}",
        guards: [counted(me, count)],
        next: take_news(_, me),
        touches: Footprint { writes: ["counter{me}"], receives: [channel] },
      })
    }
  }

  (reduce, states) = each((true, 41), (false, 8877))
  report = check(model, :stops_only_when("done"), 10_000, reduce)
  expect report.verdict is :holds and report.states == states
}

test "the election's relays are reduced, even if each names its inbox twice" {
  var model = election.model(7)
  if each(false, true) {
    for edit transition in model.transitions {
      own = transition.touches else panic("the election declares everything")
      transition.touches = Footprint { ..own, receives: own.receives + own.receives }
    }
  }

  report = check(model, :stops_only_when("leader6"), 10_000)
  expect report.verdict is :holds and report.states == 37
}
