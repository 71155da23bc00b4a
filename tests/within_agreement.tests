// Compares checks that have a `within` with the reference checker, on random systems.
import interleave { Assumption, Model }
import random { Rng }
import ./comparison { Tally, Within }
import ./reference
import ./worlds { Style, random_assumptions, random_liveness, random_tangle }

// The formula's propositions come from another model, so that the property doesn't watch them.
fn compare_within<State: Key + Copy + Owned>(
  edit tally: Tally,
  take model: Model<State>,
  other: Model<State>,
  edit rng: Rng,
) {
  (r, s) = (other.propositions["p"], other.propositions["q"])
  model.propositions["r"] = r
  model.propositions["s"] = s
  space = reference.explore(model)
  uses_s = rng.chance(0.5)
  within = Within {
    text: if uses_s { "r implies s" } else { "not r" },
    outside: List.filled_by(space.states.size, id => id).filter(id => {
      r.holds(space.states[id]) and not (uses_s and s.holds(space.states[id]))
    }),
  }

  tally.compare_safety(model, space, within)
  formula = random_liveness(edit rng)
  levels: List<List<Assumption>> = [[], [:weak(:each_machine)], random_assumptions(edit rng, model)]
  for level in levels {
    duties = reference.duties(model, level)
    _ = tally.compare_temporal(model, space, formula, :assuming(level), duties, within)
  }
}

test "verdicts within a formula agree with the reference on tangles" {
  set_time_limit(120s)
  var tally = Tally {}
  for seed in 0..3000 {
    var rng = random.new(seed)
    (model, other) = (random_tangle(edit rng), random_tangle(edit rng))
    compare_within(edit tally, model, other, edit rng)
  }

  expect tally.held > 1000 and tally.violated_inside > 1000 and tally.hid_a_fault > 1000
}

// Relaying systems are reduced less often, so it takes more of them to cover as much.
test "they agree on systems of machines, with reduction on and off" {
  set_time_limit(120s)
  var tally = Tally {}
  (style, count) = each((Style.simple, 1500), (Style.relaying, 2500), (Style.selecting, 2500))
  for seed in 0..count {
    var rng = random.new(seed)
    (model, other) = (worlds.random_model(edit rng, style), worlds.random_model(edit rng, style))
    compare_within(edit tally, model, other, edit rng)
  }

  expect tally.held > 500 and tally.violated_inside > 500 and tally.hid_a_fault > 500
  expect tally.reduced_and_cut > 200
}
