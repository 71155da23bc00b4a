// The questions that a user can ask of a model.
import ./fairness { Fairness, Group }
import ./formula { Formula, Subject }
import ./model as models { Model, ModelError }
import ./verdict { Reduction }

// Each text is a formula over the model's propositions.
// - `no_deadlock`: in every reachable state, some machine can move.
// - `stops_only_when`: the same, but the system may stop in a state where the formula is true.
// - `invariant`: the formula is true in every reachable state.
// - `temporal`: the formula is true of every fair run. Only this one may have temporal operators.
pub type Property = no_deadlock | stops_only_when(Text) | invariant(Text) | temporal(Text, Fairness)

// A property whose names have been looked up in a model. A temporal one has the groups that runs
// have to be fair to.
pub type Goal = safety(Safety) | temporal(Formula, List<Group>)

// A property that one bad state breaks.
pub type Safety = in_every_state(Formula) | in_stuck_states(Formula)

// The propositions whose changes the reduction has to keep in order. A stuck state is reached in
// every order or in none, so what's asked of it doesn't count.
pub fn Goal.observed(self) -> List<Size> {
  claim match self {
    :safety(safety) => safety.is_watched_by(result)
    :temporal(required, _) => required.mentions_only(result)
  }

  match self {
    :safety(:in_every_state(required)) | :temporal(required, _) => required.propositions()
    :safety(:in_stuck_states(_)) => []
  }
}

// Reduction keeps the order in which propositions change, but not the number of steps between the
// changes, which `next` can see. Nor does it keep which machines are enabled along the way, so the
// run that it keeps in place of a fair one may be unfair.
pub fn reduction<State: Owned>(
  model: Model<State>,
  property: Property,
  goal: Goal,
  is_requested: Bool,
) -> Reduction {
  claim (result is :on)
    == (is_requested
      and (if property is :temporal(_, asked) { fairness.asks_nothing(model, asked) })
      and if goal is :temporal(required, _) { required.is_free_of_next() })

  match (property, goal) {
    _ if not is_requested => :off_by_request
    (:temporal(_, asked), _) if not fairness.asks_nothing(model, asked) => :off_for_fairness
    (_, :temporal(required, _)) if required.uses_next() => :off_for_next
    else => :on
  }
}

// Validates the model, and looks up the names that the property uses.
pub fn resolve<State: Owned>(model: Model<State>, property: Property) -> Goal fails ModelError {
  claim if succeeds {
    models.is_well_formed(model) and is_goal_of(model, property, result)
  }

  claim if succeeds and property is :temporal(_, asked) and result is :temporal(_, fair_to) {
    asked.is_in(model)
      and (asked.has_strong() or fairness.are_all_weak(fair_to))
      and fairness.asks_nothing(model, asked)
        == (fair_to.is_empty() and not asked.has_assumptions())
  }

  models.validate(model)
  match property {
    :no_deadlock => :safety(:in_stuck_states(:any([])))
    :stops_only_when(text) => :safety(:in_stuck_states(parse(model, text, :state)))
    :invariant(text) => :safety(:in_every_state(parse(model, text, :state)))
    :temporal(text, asked) => {
      required = parse(model, text, :run)
      fair_to = fairness.resolve(model, asked)
      proof fairness.nothing_asked_means_no_groups(model, asked, fair_to)
      :temporal(required, fair_to)
    }
  }
}

// Looks up the names in the formula that says how far a search goes. With none, that's `true`.
pub fn resolve_within<State: Owned>(model: Model<State>, within: Str?) -> Formula fails ModelError {
  if within is some(text) { parse(model, text, :state) } else { :all([]) }
}

fn parse<State: Owned>(model: Model<State>, text: Str, subject: Subject) -> Formula
    fails ModelError {
  formula.parse(text, model.propositions.keys(), subject) catch e { fail :bad_formula(e) }
}

// The claims above are written in terms of these definitions.

pub spec fn Property.assumes_strong(self) -> Bool {
  self is :temporal(_, asked) and asked.has_strong()
}

pub spec fn Safety.is_bad<State: Owned>(self, model: Model<State>, state: State) -> Bool {
  match self {
    :in_every_state(required) => not model.satisfies(required, state)
    :in_stuck_states(required) => model.is_stuck(state) and not model.satisfies(required, state)
  }
}

// The state breaks an invariant.
pub spec fn Safety.forbids<State: Owned>(self, model: Model<State>, state: State) -> Bool {
  self is :in_every_state(_) and @is_bad(model, state)
}

pub spec fn Safety.is_watched_by(self, observed: [Size]) -> Bool {
  if self is :in_every_state(required) { required.mentions_only(observed) } else { true }
}

// The goal is of the property's kind, and has its formula and its groups.
spec fn is_goal_of<State: Owned>(model: Model<State>, property: Property, goal: Goal) -> Bool {
  match (property, goal) {
    (:no_deadlock, :safety(:in_stuck_states(required))) => required is :any([])
    (:stops_only_when(text), :safety(:in_stuck_states(required)))
      | (:invariant(text), :safety(:in_every_state(required))) =>
        is_parsed(model, text, :state, required)
    (:temporal(text, asked), :temporal(required, fair_to)) =>
      is_parsed(model, text, :run, required) and fairness.comes_down_to(model, asked, fair_to)
    else => false
  }
}

spec fn is_parsed<State: Owned>(
  model: Model<State>,
  text: Str,
  subject: Subject,
  parsed: Formula,
) -> Bool {
  parse(model, text, subject) returns found and identical(found, parsed)
}
