// Random small systems and formulas. Their declarations are honest, but some are left out.
import interleave { Channel, Condition, Footprint, Model, Transition }
import random { Rng }
import ./reference { Ltl }

// Each machine is at one of three places. The flags and the channel are shared.
pub data World {
  places: [Int; 3] = [0; 3],
  flags: [Bool; 2] = [false; 2],
  mail: Channel<Bool> = Channel.new(2),
}

type Action =
  | idle
  | wait_for(Int, Bool)
  | set(Int, Bool)
  | flip(Int)
  | mirror(Int)
  | send(Bool)
  | receive_into(Int)
  | receive_only(Bool)

fn Action.footprint(self) -> Footprint {
  match self {
    :idle => Footprint {}
    :wait_for(flag, _) => Footprint { reads: ["flag{flag}"] }
    :set(flag, _) | :flip(flag) => Footprint { writes: ["flag{flag}"] }
    :mirror(flag) => Footprint { reads: ["flag{1 - flag}"], writes: ["flag{flag}"] }
    :send(_) => Footprint { sends: ["mail"] }
    :receive_into(flag) => Footprint { receives: ["mail"], writes: ["flag{flag}"] }
    :receive_only(_) => Footprint { receives: ["mail"] }
  }
}

// A transition goes from one place to either of two, which are often the same.
data Rule { machine: Int, from: Int, to: [Int; 2], action: Action }

fn follow(world: World, rule: Rule) -> List<World> {
  if world.places[rule.machine] != rule.from { return [] }

  var after = copy world
  match rule.action {
    :idle => {}
    :wait_for(flag, value) => if world.flags[flag] != value { return [] }
    :set(flag, value) => after.flags[flag] = value
    :flip(flag) => after.flags[flag] = not world.flags[flag]
    :mirror(flag) => after.flags[flag] = world.flags[1 - flag]
    :send(message) => if not after.mail.send(message) { return [] }
    :receive_into(flag) => after.flags[flag] = after.mail.receive() else return []
    :receive_only(message) => if after.mail.receive() != message { return [] }
  }

  rule.to.map(place => {
    after.places[rule.machine] = place
    copy after
  })
}

fn is_at(world: World, machine: Int, place: Int) -> Bool { world.places[machine] == place }

fn is_set(world: World, flag: Int) -> Bool { world.flags[flag] }

fn has_mail(world: World) -> Bool { not world.mail.messages.is_empty() }

fn at_place(machine: Int, place: Int) -> Condition<World> {
  Condition { holds: is_at(_, machine, place), reads: ["place{machine}"] }
}

fn random_action(edit rng: Rng) -> Action {
  flag = rng.below(2)
  match rng.below(14) {
    0 => :wait_for(flag, rng.chance(0.5))
    1 => :set(flag, rng.chance(0.5))
    2 => :flip(flag)
    3 => :mirror(flag)
    4 | 5 => :send(rng.chance(0.5))
    6 => :receive_into(flag)
    7 => :receive_only(rng.chance(0.5))
    else => :idle
  }
}

fn random_transition(edit rng: Rng, machine: Int, number: Int) -> Transition<World> {
  from = number % 3
  to = if rng.chance(0.7) { (from + 1) % 3 } else { rng.below(3) }
  other = if rng.chance(0.2) { rng.below(3) } else { to }
  rule = Rule { machine, from, to: [to, other], action: random_action(edit rng) }
  var touches = rule.action.footprint(), guards = List<Condition<World>>()
  touches.writes.push("place{machine}")
  if rng.chance(0.9) { guards.push(at_place(machine, from)) }
  if rng.chance(0.1) { guards.push(random_condition(edit rng)) }
  Transition {
    machine: "m{machine}",
    name: "t{number}",
    next: follow(_, rule),
    touches: if rng.chance(0.02) { none } else { touches },
    guards,
  }
}

fn random_condition(edit rng: Rng) -> Condition<World> {
  flag = rng.below(2)
  match rng.below(20) {
    0 => Condition { holds: is_set(_, flag) }
    1..=6 => Condition { holds: is_set(_, flag), reads: ["flag{flag}"] }
    7..=9 => Condition { holds: has_mail, reads: ["mail"] }
    else => at_place(rng.below(3), rng.below(3))
  }
}

// Its machines are m0 to m2, and its propositions are p and q.
pub fn random_model(edit rng: Rng) -> Model<World> {
  var model = Model<World> {
    initial: [World {}],
    variables: ["place0", "place1", "place2", "flag0", "flag1", "mail"],
  }

  if rng.chance(0.2) { model.initial.push(World { flags: [true, false] }) }
  for machine in 0..3 {
    for number in 0..1 + rng.below(4) {
      model.transitions.push(random_transition(edit rng, machine, number))
    }
  }

  rng.shuffle(edit model.transitions)
  for name in ["p", "q"] { model.propositions[name] = random_condition(edit rng) }
  model
}

// `size` is how many operators it has, not counting a `not` on a proposition.
pub fn random_formula(edit rng: Rng, size: Int) -> Ltl {
  if size == 0 {
    name = Ltl.name(if rng.chance(0.5) { "p" } else { "q" })
    return if rng.chance(0.3) { :negated(name) } else { name }
  }

  kind = rng.below(14)
  if kind < 8 {
    inner = random_formula(edit rng, size - 1)
    return match kind {
      0 => :negated(inner)
      1 => :next(inner)
      2..=4 => :always(inner)
      else => :eventually(inner)
    }
  }

  left_size = rng.below(size)
  left = random_formula(edit rng, left_size)
  right = random_formula(edit rng, size - 1 - left_size)
  match kind {
    8 => :both(left, right)
    9 => :either(left, right)
    10 => :implies(left, right)
    11 => :release(left, right)
    else => :until(left, right)
  }
}
