// Why a counterexample shows that its property is false.
part of replay

pub proof fn counterexample_refutes<State: Key + Owned>(
  model: Model<State>,
  goal: Goal,
  run: Counterexample<State>,
) {
  require models.is_well_formed(model), is_counterexample(model, goal, run)
  claim not is_met(model, goal)

  if goal is :safety(_) {
    prove every at, step in run.path { is_reachable(model, step.state) } by {
      walk_is_reachable(model, run.start, run.path, at + 1)
    }
  }

  if goal is :temporal(_, fair_to) {
    if run.ending is :repeats(cycle) {
      loop_is_fair_run(model, run, cycle, fair_to)
    } else {
      stop_is_fair_run(model, run, fair_to)
    }
  }
}

proof fn walk_is_reachable<State: Key + Owned>(
  model: Model<State>,
  start: State,
  steps: [Step<State>],
  count: Int,
) {
  require model.initial.has(start), is_walk(model, start, steps), 0 <= count <= steps.size
  claim is_reachable(model, if count == 0 { start } else { steps[count - 1].state })

  if count > 0 {
    walk_is_reachable(model, start, steps, count - 1)
    from = if count == 1 { start } else { steps[count - 2].state }
    meaning.step_is_reachable(model, from, steps[count - 1].state)
  }
}

proof fn stop_is_fair_run<State: Key + Owned>(
  model: Model<State>,
  found: Counterexample<State>,
  fair_to: [Group],
) {
  require found.ending is :stuck,
    model.initial.has(found.start),
    is_walk(model, found.start, found.path)
  require model.is_stuck(if found.path.last() is some(step) { step.state } else { found.start })
  claim lasso_of(found).is_fair_run_of(model, fair_to)
}

proof fn loop_is_fair_run<State: Key + Owned>(
  model: Model<State>,
  found: Counterexample<State>,
  cycle: [Step<State>],
  fair_to: [Group],
) {
  spec path = found.path

  require found.ending is :repeats(own) and identical(own[..], cycle), cycle.size > 0
  require models.is_well_formed(model)
  require model.initial.has(found.start), is_walk(model, found.start, path + cycle)
  require cycle[cycle.size - 1].state
    == if path.last() is some(step) { step.state } else { found.start }
  require every group in fair_to { has_its_turn(model, group, cycle) }

  claim lasso_of(found).is_fair_run_of(model, fair_to)

  steps = path + cycle
  run = lasso_of(found)
  prove every group in fair_to { run.is_fair_to(model, group) } by {
    prove every k, step in cycle {
      if is_step_of(model, group, step) {
        run.can_take(model, group, if k == 0 { steps.size } else { path.size + k })
      }
    }
  }
}
