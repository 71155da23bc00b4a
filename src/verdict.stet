// What a search reports.

// A machine took a transition, which led to `state`.
pub data Step<State> { machine: Text, transition: Text, state: State }

// A run that breaks a property.
pub data Counterexample<State> { start: State, path: List<Step<State>> }

// `holds` is only given after a complete search. `out_of_budget` says nothing about the property.
pub type Verdict<State> = holds | violated(Counterexample<State>) | out_of_budget

// `states` is how many of the model's states were stored.
pub data Report<State> { verdict: Verdict<State>, states: Size }
