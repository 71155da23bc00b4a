// The proofs begin with a formula that's been parsed, so this checks that a text means what the
// README says. It writes formulas with as few parentheses as the README allows.
import interleave { Condition, Fairness, Model, Property, Transition, check }
import random { Rng }
import ./reference { Ltl }

// `loosest` is the last level in the README's list that needs no parentheses here.
fn terse(formula: Ltl, loosest: Int = 5) -> Text {
  (level, text) = match formula {
    :name(name) => (0, copy name)
    :constant(value) => (0, "{value}")
    :negated(a) => (1, "not {terse(a, 1)}")
    :next(a) => (1, "next {terse(a, 1)}")
    :always(a) => (1, "always {terse(a, 1)}")
    :eventually(a) => (1, "eventually {terse(a, 1)}")
    :until(a, b) => (2, "{terse(a, 1)} until {terse(b, 2)}")
    :release(a, b) => (2, "{terse(a, 1)} release {terse(b, 2)}")
    :both(a, b) => (3, "{terse(a, 3)} and {terse(b, 3)}")
    :either(a, b) => (4, "{terse(a, 4)} or {terse(b, 4)}")
    :implies(a, b) => (5, "{terse(a, 4)} implies {terse(b, 5)}")
  }

  if level > loosest { "({text})" } else { text }
}

// These are easy to mistake for each other, or for keywords.
const names: List<Text> = ["note", "Or", "or_1", "or_", "true.a"]

fn random_formula(edit rng: Rng, size: Int, is_temporal: Bool) -> Ltl {
  if size == 0 {
    return if rng.chance(0.1) {
      :constant(rng.chance(0.5))
    } else {
      :name(names[rng.below(names.size)])
    }
  }

  kind = rng.below(if is_temporal { 9 } else { 4 })
  is_prefix = kind is 0 | 4..=6
  first_size = if is_prefix { size - 1 } else { rng.below(size) }
  a = random_formula(edit rng, first_size, is_temporal)
  b = random_formula(edit rng, size - 1 - first_size, is_temporal)
  match kind {
    0 => :negated(a)
    1 => :both(a, b)
    2 => :either(a, b)
    3 => :implies(a, b)
    4 => :next(a)
    5 => :always(a)
    6 => :eventually(a)
    7 => :until(a, b)
    else => :release(a, b)
  }
}

fn go_on(at: Int, size: Int, loop_start: Int) -> List<Int> {
  [if at + 1 < size { at + 1 } else { loop_start }]
}

fn is_marked(at: Int, marks: Int) -> Bool { (marks >> at) & 1 == 1 }

// A model with one run, along which each proposition comes and goes at random.
fn random_run(edit rng: Rng, size: Int) -> Model<Int> {
  next = go_on(_, size, rng.below(size))
  var model = Model<Int> {
    initial: [0],
    transitions: [Transition { machine: "m", name: "t", next }],
  }

  for name in names {
    model.propositions[name] = Condition { holds: is_marked(_, rng.below(1 << size)) }
  }

  model
}

// Returns whether the formula is true of the run.
fn compare(seed: Int, is_temporal: Bool) -> Bool {
  var rng = random.new(seed)
  formula = random_formula(edit rng, 1 + rng.below(6), is_temporal)
  model = random_run(edit rng, if is_temporal { 1 + rng.below(5) } else { 1 })
  should_hold = reference.is_true_of_runs(model, reference.explore(model), formula, [])
  text = terse(formula)
  verdict = check(
    model,
    if is_temporal { :temporal(text, :unfair) } else { :invariant(text) },
    100_000,
  ).verdict
  expect if should_hold { verdict is :holds } else { verdict is :violated(_) }
  should_hold
}

test "a formula with few parentheses means what the README says" {
  set_time_limit(120s)
  is_temporal = each(false, true)
  var held = 0
  for seed in 0..5000 { held += Int(compare(seed, is_temporal)) }
  expect 1500 < held < 3500
}

test "it does from any seed" (seed: Int, is_temporal: Bool) { _ = compare(seed, is_temporal) }

fn has_temporal(formula: Ltl) -> Bool {
  match formula {
    :name(_) | :constant(_) => false
    :negated(a) => has_temporal(a)
    :both(a, b) | :either(a, b) | :implies(a, b) => has_temporal(a) or has_temporal(b)
    :next(_) | :always(_) | :eventually(_) | :until(_, _) | :release(_, _) => true
  }
}

// Adds the names that may be called in a state. Each part that has no temporal operator is worked
// out as Stet itself would, and the result is only of use for such a part.
fn note_calls(model: Model<Int>, at: Int, formula: Ltl, edit called: Set<Text>) -> Bool {
  match formula {
    :name(name) => {
      called.add(name)
      model.propositions[name].holds(at)
    }
    :constant(value) => value
    :negated(a) | :next(a) | :always(a) | :eventually(a) =>
      not note_calls(model, at, a, edit called)
    :both(a, b) if not has_temporal(formula) =>
      note_calls(model, at, a, edit called) and note_calls(model, at, b, edit called)
    :either(a, b) if not has_temporal(formula) =>
      note_calls(model, at, a, edit called) or note_calls(model, at, b, edit called)
    :implies(a, b) if not has_temporal(formula) =>
      not note_calls(model, at, a, edit called) or note_calls(model, at, b, edit called)
    :both(a, b) | :either(a, b) | :implies(a, b) | :until(a, b) | :release(a, b) => {
      _ = note_calls(model, at, a, edit called)
      note_calls(model, at, b, edit called)
    }
  }
}

fn answer_if_allowed(at: Int, answers: List<Bool?>) -> Bool {
  answers[at] else panic("a proposition was called though the answer was known")
}

// Temporal operators go above parts that have none.
fn random_mixture(edit rng: Rng, depth: Int) -> Ltl {
  if depth == 0 { return random_formula(edit rng, rng.below(4), false) }
  a = random_mixture(edit rng, depth - 1)
  b = random_mixture(edit rng, rng.below(depth))
  choices: List<Ltl> = [
    :both(b, a),
    :either(a, b),
    :implies(b, a),
    :negated(a),
    :next(a),
    :always(a),
    :eventually(a),
    :until(a, b),
    :release(b, a),
  ]

  choices[rng.below(choices.size)]
}

test "a part with no temporal operator goes from left to right, and stops once it's known" {
  set_time_limit(120s)
  fairness = each(Fairness.unfair, :weak, :strong)
  var held = 0, guarded = 0
  for seed in 0..3000 {
    var rng = random.new(seed)
    (formula, size) = (random_mixture(edit rng, rng.below(4)), 1 + rng.below(5))
    model = random_run(edit rng, size)
    var partial = copy model
    for name in names {
      answers = List.filled_by(size, at => {
        var called = Set<Text>()
        _ = note_calls(model, at, formula, edit called)
        if called.has(name) { some(model.propositions[name].holds(at)) } else { none }
      })

      partial.propositions[name].holds = answer_if_allowed(_, answers)
      guarded += Int(answers.has(none) and answers.any(answer => answer is not none))
    }

    // A counterexample is replayed before it's given.
    should_hold = reference.is_true_of_runs(model, reference.explore(model), formula, [])
    verdict = check(partial, Property.temporal(terse(formula), fairness), 100_000).verdict
    expect if should_hold { verdict is :holds } else { verdict is :violated(_) }
    held += Int(should_hold)
  }

  expect 1000 < held < 2000 and guarded > 1000
}
