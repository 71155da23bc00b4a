// Chang and Roberts's election on a ring. Each node sends its number on, and passes on only larger
// ones. The node that gets its own number back has won.
import interleave { Channel, Condition, Footprint, Model, Transition }

pub type Phase = asleep | running | won | done

pub data Node { phase: Phase = :asleep, inbox: Channel<Int>, is_leader: Bool = false }

pub type Ring = List<Node>

// The proposition `leader{n}` says that node n has taken office.
pub fn model(size: Size) -> Model<Ring> {
  var ring = Model<Ring> { initial: [List.filled(size, Node { inbox: Channel.new(size) })] }
  for me in 0..size {
    (phase, inbox, leader) = ("phase{me}", "inbox{me}", "leader{me}")
    outbox = "inbox{neighbor(me, size)}"
    ring.variables += [phase, inbox, leader]
    ring.propositions[leader] = Condition { holds: is_leader(_, me), reads: [leader] }
    ring.transitions += [
      Transition {
        machine: "node{me}",
        name: "wakes",
        guards: [Condition { holds: is_in(_, me, :asleep), reads: [phase] }],
        next: wake(_, me),
        touches: Footprint { writes: [phase], sends: [outbox] },
      },
      Transition {
        machine: "node{me}",
        name: "reads a message",
        guards: [Condition { holds: is_in(_, me, :running), reads: [phase] }],
        next: read_message(_, me),
        touches: Footprint { writes: [phase], receives: [inbox], sends: [outbox] },
      },
      // This is a step of its own so that it's the only one that the propositions can see.
      Transition {
        machine: "node{me}",
        name: "takes office",
        guards: [Condition { holds: is_in(_, me, :won), reads: [phase] }],
        next: take_office(_, me),
        touches: Footprint { writes: [phase, leader] },
      },
    ]
  }

  ring
}

// Messages travel toward the smaller numbers, which keeps the most of them in flight.
fn neighbor(me: Int, size: Int) -> Int { (me - 1).floor_mod(size) }

fn is_in(ring: Ring, me: Int, phase: Phase) -> Bool { ring[me].phase == phase }

fn is_leader(ring: Ring, me: Int) -> Bool { ring[me].is_leader }

fn wake(ring: Ring, me: Int) -> List<Ring> {
  var after = copy ring
  after[me].phase = :running
  if after[neighbor(me, ring.size)].inbox.send(me) { [after] } else { [] }
}

fn read_message(ring: Ring, me: Int) -> List<Ring> {
  var after = copy ring
  candidate = after[me].inbox.receive() else return []
  if candidate == me { after[me].phase = :won }
  if candidate > me and not after[neighbor(me, ring.size)].inbox.send(candidate) { return [] }
  [after]
}

fn take_office(ring: Ring, me: Int) -> List<Ring> {
  var after = copy ring
  after[me].phase = :done
  after[me].is_leader = true
  [after]
}
