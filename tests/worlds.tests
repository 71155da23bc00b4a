// Random small systems, formulas and assumptions. The systems' declarations are honest, but some
// are left out.
import interleave { Assumption, Channel, Condition, Footprint, Model, Transition, Who }
import random { Rng }
import ./counters { jump_any }
import ./reference { Ltl }

// Each machine is at one of three places. The flags and the channels are shared.
pub data World {
  places: [Int; 3] = [0; 3],
  flags: [Bool; 2] = [false; 2],
  mail: [Channel<Bool>; 3] = [Channel.new(2), Channel.new(1), Channel.new(1)],
}

// A `simple` system has one channel in use, and one action to a transition. A `relaying` one uses
// two, and a transition may take two actions at once. A `selecting` one uses all three, and a
// transition may choose between two inboxes.
pub type Style = simple | relaying | selecting

// Each number is a flag's or a channel's. An action that has both gives the channel first.
type Action =
  | idle
  | wait_for(Int, Bool)
  | set(Int, Bool)
  | flip(Int)
  | mirror(Int)
  | send(Int, Bool)
  | receive_into(Int, Int)
  | receive_only(Int, Bool)
  | forward(Int, Int)
  | send_or_drop(Int, Bool)

fn Action.footprint(self) -> Footprint {
  match self {
    :idle => Footprint {}
    :wait_for(flag, _) => Footprint { reads: ["flag{flag}"] }
    :set(flag, _) | :flip(flag) => Footprint { writes: ["flag{flag}"] }
    :mirror(flag) => Footprint { reads: ["flag{1 - flag}"], writes: ["flag{flag}"] }
    :send(to, _) => Footprint { sends: ["mail{to}"] }
    :receive_into(from, flag) => Footprint { receives: ["mail{from}"], writes: ["flag{flag}"] }
    :receive_only(from, _) => Footprint { receives: ["mail{from}"] }
    :forward(from, to) => Footprint { receives: ["mail{from}"], sends: ["mail{to}"] }
    :send_or_drop(to, _) => Footprint { writes: ["mail{to}"] }
  }
}

// Returns false if the action has to wait.
fn World.act(edit self, action: Action) -> Bool {
  match action {
    :idle => {}
    :wait_for(flag, value) => return @flags[flag] == value
    :set(flag, value) => @flags[flag] = value
    :flip(flag) => @flags[flag] = not @flags[flag]
    :mirror(flag) => @flags[flag] = @flags[1 - flag]
    :send(to, message) => return @mail[to].send(message)
    :receive_into(from, flag) => @flags[flag] = @mail[from].receive() else return false
    :receive_only(from, message) => return @mail[from].receive() == message
    :forward(from, to) => {
      message = @mail[from].receive() else return false
      return @mail[to].send(message)
    }
    :send_or_drop(to, message) => _ = @mail[to].send(message)
  }

  true
}

// A transition goes from one place to either of two, which are often the same. It takes both of its
// actions, unless it's a choice between them.
data Rule { machine: Int, from: Int, to: [Int; 2], actions: [Action; 2], is_choice: Bool }

fn Rule.footprint(self) -> Footprint {
  (first, second) = (@actions[0].footprint(), @actions[1].footprint())
  Footprint {
    reads: first.reads + second.reads,
    writes: first.writes + second.writes + ["place{@machine}"],
    sends: first.sends + second.sends,
    receives: first.receives + second.receives,
  }
}

fn follow(world: World, rule: Rule) -> List<World> {
  if world.places[rule.machine] != rule.from { return [] }
  if not rule.is_choice { return take_actions(world, rule, rule.actions) }
  rule.actions.flat_map(action => take_actions(world, rule, [action]))
}

fn take_actions(world: World, rule: Rule, actions: [Action]) -> List<World> {
  var after = copy world
  for action in actions {
    if not after.act(action) { return [] }
  }

  rule.to.map(place => {
    after.places[rule.machine] = place
    copy after
  })
}

fn is_at(world: World, machine: Int, place: Int) -> Bool { world.places[machine] == place }

fn is_set(world: World, flag: Int) -> Bool { world.flags[flag] }

fn has_mail(world: World, channel: Int) -> Bool { not world.mail[channel].messages.is_empty() }

fn is_next(world: World, channel: Int) -> Bool { world.mail[channel].messages.first() == true }

fn at_place(machine: Int, place: Int) -> Condition<World> {
  Condition { holds: is_at(_, machine, place), reads: ["place{machine}"] }
}

fn random_action(edit rng: Rng) -> Action {
  flag = rng.below(2)
  match rng.below(14) {
    0 => :wait_for(flag, rng.chance(0.5))
    1 => :set(flag, rng.chance(0.5))
    2 => :flip(flag)
    3 => :mirror(flag)
    4 | 5 => :send(0, rng.chance(0.5))
    6 => :receive_into(0, flag)
    7 => :receive_only(0, rng.chance(0.5))
    else => :idle
  }
}

fn random_mail_action(edit rng: Rng) -> Action {
  channel = rng.below(2)
  match rng.below(12) {
    0..=2 => :send(channel, rng.chance(0.5))
    3 => :receive_into(channel, rng.below(2))
    4 => :receive_only(channel, rng.chance(0.5))
    5..=7 => :forward(channel, 1 - channel)
    8 => :forward(channel, channel)
    9 => :send_or_drop(channel, rng.chance(0.5))
    else => :idle
  }
}

fn random_receive(edit rng: Rng, from: Int) -> Action {
  match rng.below(4) {
    0 => :receive_only(from, rng.chance(0.5))
    1 => :receive_into(from, rng.below(2))
    else => :forward(from, 2)
  }
}

fn random_actions(edit rng: Rng, style: Style, is_choice: Bool) -> [Action; 2] {
  if is_choice {
    return [random_receive(edit rng, 0), random_receive(edit rng, 1)]
  }

  if style is :simple { return [random_action(edit rng), :idle] }
  if style is :selecting {
    action: Action = match rng.below(8) {
      0 => :receive_into(2, rng.below(2))
      1..=3 => :send(rng.below(3), rng.chance(0.5))
      else => random_action(edit rng)
    }

    return [action, :idle]
  }

  first = random_mail_action(edit rng)
  [first, if rng.chance(0.3) { random_action(edit rng) } else { :idle }]
}

fn random_transition(edit rng: Rng, style: Style, machine: Int, number: Int) -> Transition<World> {
  from = number % 3
  to = if rng.chance(0.7) { (from + 1) % 3 } else { rng.below(3) }
  other = if rng.chance(0.2) { rng.below(3) } else { to }
  is_choice = style is :selecting and rng.chance(0.2)
  actions = random_actions(edit rng, style, is_choice)
  rule = Rule { machine, from, to: [to, other], actions, is_choice }
  var guards = List<Condition<World>>()
  if rng.chance(0.9) { guards.push(at_place(machine, from)) }
  if rng.chance(0.1) { guards.push(random_condition(edit rng, style)) }
  Transition {
    machine: "m{machine}",
    name: "t{number}",
    next: follow(_, rule),
    touches: if rng.chance(0.02) { none } else { rule.footprint() },
    guards,
  }
}

fn random_condition(edit rng: Rng, style: Style) -> Condition<World> {
  if style is not :simple and rng.chance(0.4) {
    channel = rng.below(2)
    return Condition { holds: is_next(_, channel), reads: ["mail{channel}"] }
  }

  flag = rng.below(2)
  match rng.below(20) {
    0 => Condition { holds: is_set(_, flag) }
    1..=6 => Condition { holds: is_set(_, flag), reads: ["flag{flag}"] }
    7..=9 => Condition { holds: has_mail(_, 0), reads: ["mail0"] }
    else => at_place(rng.below(3), rng.below(3))
  }
}

// Its machines are m0 to m2, and its propositions are p and q.
pub fn random_model(edit rng: Rng, style: Style) -> Model<World> {
  var model = Model<World> {
    initial: [World {}],
    variables: ["place0", "place1", "place2", "flag0", "flag1", "mail0", "mail1"],
  }

  if rng.chance(0.2) { model.initial.push(World { flags: [true, false] }) }
  if style is :relaying {
    for edit world in model.initial { _ = world.mail[rng.below(2)].send(rng.chance(0.5)) }
  }

  if style is :selecting {
    model.variables.push("mail2")
    for edit world in model.initial {
      for edit channel in world.mail {
        if rng.chance(0.6) { _ = channel.send(rng.chance(0.5)) }
      }
    }
  }

  for machine in 0..3 {
    for number in 0..1 + rng.below(4) {
      model.transitions.push(random_transition(edit rng, style, machine, number))
    }
  }

  rng.shuffle(edit model.transitions)
  for name in ["p", "q"] { model.propositions[name] = random_condition(edit rng, style) }
  model
}

fn never_moves(_world: World) -> List<World> { [] }

// Mixes in transitions that never move, and variables and propositions that nothing else uses. The
// system has the same runs, but its real parts are spread over several words of a bit set.
pub fn crowd(edit rng: Rng, edit model: Model<World>) {
  var propositions = Map<Text, Condition<World>>()
  for index in 0..140 {
    name = "unused{index}"
    model.variables.insert(rng.below(model.variables.size), name)
    propositions[name] = at_place(0, 0)
    model.transitions.insert(rng.below(model.transitions.size), Transition {
      machine: "m{rng.below(3)}",
      name,
      next: never_moves,
      touches: Footprint { writes: [name] },
    })
  }

  for name, condition in model.propositions { propositions[name] = condition }
  model.propositions = propositions
}

// `size` is how many operators it has, not counting a `not` on a proposition.
pub fn random_formula(edit rng: Rng, size: Int) -> Ltl {
  if size == 0 {
    name = Ltl.name(if rng.chance(0.5) { "p" } else { "q" })
    return if rng.chance(0.3) { :negated(name) } else { name }
  }

  kind = rng.below(14)
  if kind < 8 {
    inner = random_formula(edit rng, size - 1)
    return match kind {
      0 => :negated(inner)
      1 => :next(inner)
      2..=4 => :always(inner)
      else => :eventually(inner)
    }
  }

  left_size = rng.below(size)
  left = random_formula(edit rng, left_size)
  right = random_formula(edit rng, size - 1 - left_size)
  match kind {
    8 => :both(left, right)
    9 => :either(left, right)
    10 => :implies(left, right)
    11 => :release(left, right)
    else => :until(left, right)
  }
}

fn is_among(at: Int, bits: Int) -> Bool { (bits >> at) & 1 == 1 }

// A tangle of up to six states. Its cycles overlap far more than those of a world do, and its
// transitions often share a step or a name.
pub fn random_tangle(edit rng: Rng) -> Model<Int> {
  size = 2 + rng.below(5)
  var edges = List.filled(3 + rng.below(4), List<(Int, Int)>())
  for from in 0..size {
    // Most states lead on to the next, so that few runs stop.
    if rng.chance(0.95) { edges[rng.below(edges.size)].push((from, (from + 1) % size)) }
    for _ in 0..rng.below(3) { edges[rng.below(edges.size)].push((from, rng.below(size))) }
  }

  var model = Model<Int> { initial: if rng.chance(0.2) { [1, 0] } else { [0] } }
  for number, own in edges {
    model.transitions.push(Transition {
      machine: "m{number % 3}",
      name: "t{number / 3}",
      next: jump_any(_, own),
    })
  }

  rng.shuffle(edit model.transitions)
  for name in ["p", "q"] {
    states = if rng.chance(0.7) { 1 << (size - 1 - rng.below(2)) } else { rng.below(1 << size) }
    model.propositions[name] = Condition { holds: is_among(_, states) }
  }

  model
}

// The reference's time doubles with each strong group, so `each_transition` is only strong in a
// model of at most six transitions.
pub fn random_assumptions<State: Owned>(edit rng: Rng, model: Model<State>) -> List<Assumption> {
  pairs = model.transitions.map(transition => (copy transition.machine, copy transition.name))
  List.filled_by(1 + rng.below(4), _ => {
    who: Who = match rng.below(8) {
      0 => :each_machine
      1 => :each_transition
      2 | 3 => :machine("m{rng.below(3)}")
      else => :group(List.filled_by(1 + rng.below(3), _ => copy pairs[rng.below(pairs.size)]))
    }

    may_be_strong = who is not :each_transition or pairs.size <= 6
    if may_be_strong and rng.chance(0.6) { Assumption.strong(who) } else { :weak(who) }
  })
}

pub fn random_liveness(edit rng: Rng) -> Ltl {
  (p, q) = (Ltl.name("p"), Ltl.name("q"))
  match rng.below(6) {
    0 => :eventually(p)
    1 => :always(:eventually(p))
    2 => :always(:implies(p, :eventually(q)))
    3 => :either(:eventually(:always(p)), :eventually(:always(q)))
    else => random_formula(edit rng, 1 + rng.below(3))
  }
}
