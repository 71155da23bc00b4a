// The same for a reduced search. That can't follow the run itself, but it can follow one that looks
// the same to the formula, apart from how long it stays at each letter.
part of liveness

spec fn Chase.may_reduce(self) -> Bool {
  @is_sound()
    and @runs.observed() is some(observed)
    and may_reduce(
      @model(),
      @question().terms.source,
      @question().fair_to,
      @runs.within(),
      observed,
    )
}

// From this state, the model can take `steps` steps that show what the run does from this position
// on. At most `skips` times, the run goes on while the model stays where it is. The search stops
// at none of those states.
spec fn Chase.mimics(self, state: State, at: Int, steps: Int, skips: Int) -> Bool {
  decreases (steps, skips)

  @question().shows(@word(), at, state)
    and not @runs.stops_at(state)
    and (steps <= 0
      or (skips > 0 and @mimics(state, @after(at), steps, skips - 1))
      or any turn: Turn<State> {
        @question().offers(state, none, turn) and @mimics(turn.to, @after(at), steps - 1, skips)
      })
}

proof fn cannot_follow_reduced<State: Key + Copy + Owned>(chase: Chase<State>, id: u32) {
  require chase.may_reduce(), chase.runs.has_place(id)
  claim not chase.is_at(id, chase.run.states[0], 0)

  if chase.is_at(id, chase.run.states[0], 0) {
    steps = chase.measure(id, 0) + 1
    run_mimics_itself(chase, 0, steps)
    cannot_mimic(chase, id, chase.run.states[0], 0, steps, 0)
  }
}

proof fn run_mimics_itself<State: Key + Copy + Owned>(chase: Chase<State>, at: Int, steps: Int) {
  require chase.is_sound(), 0 <= at < chase.run.states.size
  decreases steps
  claim chase.mimics(chase.run.states[at], at, steps, 0)

  turn_is_the_runs(chase, 0, at)
  if steps > 0 { run_mimics_itself(chase, chase.after(at), steps - 1) }
}

proof fn cannot_mimic<State: Key + Copy + Owned>(
  chase: Chase<State>,
  id: u32,
  state: State,
  at: Int,
  steps: Int,
  skips: Int,
) {
  require chase.may_reduce(), chase.is_at(id, state, at), is_reachable(chase.model(), state)
  require steps > chase.measure(id, at), skips >= 0
  decreases (steps, skips)
  claim not chase.mimics(state, at, steps, skips)

  asked = chase.question()
  if chase.mimics(state, at, steps, skips) {
    // A reduced state takes a chosen step while the run stays put.
    is_reduced = chase.chosen(state) is not none
    then = if is_reduced { at } else { chase.after(at) }
    later_skips = if is_reduced { skips + 1 } else { skips }
    prove every turn: Turn<State> {
      if asked.offers(state, chase.chosen(state), turn) {
        not chase.mimics(turn.to, then, steps - 1, later_skips)
      }
    } by {
      turn_goes_on(chase, state, turn)
      keeps_up(chase, id, state, at, then, turn)
      prove every to: u32 {
        if chase.is_at(to, turn.to, then) and chase.measure(to, then) < chase.measure(id, at) {
          not chase.mimics(turn.to, then, steps - 1, later_skips)
        }
      } by {
        cannot_mimic(chase, to, turn.to, then, steps - 1, later_skips)
      }
    }

    if chase.chosen(state) is some(chosen) {
      chosen_mimics(chase, state, chosen, at, steps, skips)
    } else {
      if skips > 0 and asked.shows(chase.word(), then, state) {
        skip_is_free(chase, id, state, at)
        cannot_mimic(chase, id, state, then, steps, skips - 1)
      }
    }
  }
}

proof fn turn_goes_on<State: Key + Copy + Owned>(
  chase: Chase<State>,
  state: State,
  turn: Turn<State>,
) {
  require chase.is_sound(),
    is_reachable(chase.model(), state),
    chase.question().offers(state, chase.chosen(state), turn)
  claim is_reachable(chase.model(), turn.to)
  claim chase.chosen(state) is none or chase.depth(turn.to) < chase.depth(state)

  if turn.transition is not none { meaning.step_is_reachable(chase.model(), state, turn.to) }
}

// If the run's next letter is the same, the node is as good there, and its measure no higher.
proof fn skip_is_free<State: Key + Copy + Owned>(
  chase: Chase<State>,
  id: u32,
  state: State,
  at: Int,
) {
  spec (asked, then) = (chase.question(), chase.after(at))

  require chase.may_reduce(), chase.is_at(id, state, at)
  require asked.shows(chase.word(), at, state), asked.shows(chase.word(), then, state)

  claim chase.is_at(id, state, then) and chase.measure(id, then) <= chase.measure(id, at)

  goal = chase.runs.place(id).goals_met
  prove every term: Size {
    is_true_at(asked.terms, term, chase.word(), at)
        == is_true_at(asked.terms, term, chase.word(), then)
      and is_waiting(asked.terms, term, chase.word(), at)
        == is_waiting(asked.terms, term, chase.word(), then)
  } by {
    term_is_unchanged(asked.terms, term, chase.word(), at)
  }

  wait_counts_down(chase, goal, then)
  measure_falls(chase, id, at, id, then)
}

proof fn term_is_unchanged(table: terms.Terms, id: Int, word: Word, at: Int) {
  spec then = word.track.after(at)

  require 0 <= at < word.track.size, table.is_valid(), table.source.is_free_of_next()
  require every index: Size {
    if table.source.mentions(index) { word.has(at, index) == word.has(then, index) }
  }

  claim is_true_at(table, id, word, at) == is_true_at(table, id, word, then)
  claim is_waiting(table, id, word, at) == is_waiting(table, id, word, then)

  if 0 <= id < table.meanings.size { words.repeat_is_unseen(word, table.meanings[id], at) }
}

spec fn Chase.has_chosen_mimic(
  self,
  state: State,
  chosen: List<Size>,
  at: Int,
  steps: Int,
  skips: Int,
) -> Bool {
  any turn: Turn<State> {
    @question().offers(state, chosen, turn) and @mimics(turn.to, at, steps, skips)
  }
}

// The first chosen step can be moved to the front, which leaves a skip where it was. If there's
// none, any one can be put there. Either way the formula sees no change.
proof fn chosen_mimics<State: Key + Copy + Owned>(
  chase: Chase<State>,
  state: State,
  chosen: List<Size>,
  at: Int,
  steps: Int,
  skips: Int,
) {
  spec observed = chase.runs.observed() else []

  require chase.may_reduce(),
    is_reachable(chase.model(), state),
    reduction.is_ample(chase.model(), observed, state, chosen)
  require chase.mimics(state, at, steps, skips), steps > 0, skips >= 0
  decreases (steps, skips)

  claim chase.has_chosen_mimic(state, chosen, at, steps - 1, skips + 1)

  asked = chase.question()
  then = chase.after(at)
  prove every turn: Turn<State> {
    if asked.offers(state, chosen, turn) {
      asked.shows(chase.word(), at, turn.to) and not chase.runs.stops_at(turn.to)
    }
  } by {
    chosen_shows_the_same(chase, state, chosen, at, turn)
  }

  first = Turn {
    transition: Int(chosen[0]),
    to: chase.model().transitions[chosen[0]].successors(state)[0],
  }

  unfold asked.offers(state, chosen, first)
  prove asked.offers(state, chosen, first)
  if steps > 1 {
    if skips > 0 and chase.mimics(state, then, steps, skips - 1) {
      chosen_mimics(chase, state, chosen, then, steps, skips - 1)
      prove every turn: Turn<State> {
        if asked.offers(state, chosen, turn) and chase.mimics(turn.to, then, steps - 1, skips) {
          chase.mimics(turn.to, at, steps - 1, skips + 1)
        }
      }
    }

    prove every turn: Turn<State> {
      if asked.offers(state, none, turn) and chase.mimics(turn.to, then, steps - 1, skips) {
        chase.has_chosen_mimic(state, chosen, at, steps - 1, skips + 1)
      }
    } by {
      unfold asked.offers(state, none, turn)
      unfold asked.offers(state, chosen, turn)
      if turn.transition is some(index) {
        if chosen.has(index) {
          prove asked.offers(state, chosen, turn)
            and chase.mimics(turn.to, at, steps - 1, skips + 1)
        } else {
          meaning.step_is_reachable(chase.model(), state, turn.to)
          reduction.others_can_wait(chase.model(), observed, state, chosen, index, turn.to)
          chosen_mimics(chase, turn.to, chosen, then, steps - 1, skips)
          swap_back(chase, state, chosen, index, turn.to, at, steps - 1, skips + 1)
        }
      }
    }
  } else {
    prove chase.mimics(first.to, at, 0, skips + 1)
  }
}

proof fn chosen_shows_the_same<State: Key + Copy + Owned>(
  chase: Chase<State>,
  state: State,
  chosen: List<Size>,
  at: Int,
  turn: Turn<State>,
) {
  spec (asked, observed) = (chase.question(), chase.runs.observed() else [])

  require chase.may_reduce(),
    is_reachable(chase.model(), state),
    reduction.is_ample(chase.model(), observed, state, chosen)
  require asked.shows(chase.word(), at, state), asked.offers(state, chosen, turn)
  require not chase.runs.stops_at(state)

  claim asked.shows(chase.word(), at, turn.to) and not chase.runs.stops_at(turn.to)

  prove every index in chosen {
    if turn.transition == Int(index) {
      asked.shows(chase.word(), at, turn.to) and not chase.runs.stops_at(turn.to)
    }
  } by {
    reduction.chosen_is_unseen(chase.model(), observed, state, chosen, index, turn.to)
    safety.same_propositions_same_truth(chase.model(), chase.runs.within(), state, turn.to)
  }
}

// A chosen step that follows this other one can go before it instead.
proof fn swap_back<State: Key + Copy + Owned>(
  chase: Chase<State>,
  state: State,
  chosen: List<Size>,
  index: Int,
  next: State,
  at: Int,
  steps: Int,
  skips: Int,
) {
  spec (asked, transitions) = (chase.question(), chase.model().transitions)

  require 0 <= index < transitions.size, steps > 0
  require every member in chosen {
    member < transitions.size
      and honesty.commutes(transitions[index], transitions[member], state, next)
  }

  require any member in chosen { not transitions[member].successors(next).is_empty() }
  require every turn: Turn<State> {
    if asked.offers(state, chosen, turn) {
      asked.shows(chase.word(), at, turn.to) and not chase.runs.stops_at(turn.to)
    }
  }

  require chase.has_chosen_mimic(next, chosen, chase.after(at), steps - 1, skips)

  claim chase.has_chosen_mimic(state, chosen, at, steps, skips)

  prove every late: Turn<State> {
    if asked.offers(next, chosen, late)
        and chase.mimics(late.to, chase.after(at), steps - 1, skips) {
      chase.has_chosen_mimic(state, chosen, at, steps, skips)
    }
  } by {
    unfold asked.offers(next, chosen, late)
    if late.transition is some(member) {
      prove every middle in transitions[member].successors(state) {
        if transitions[index].successors(middle).has(late.to) {
          chase.has_chosen_mimic(state, chosen, at, steps, skips)
        }
      } by {
        (early, other) =
          (Turn { transition: member, to: middle }, Turn { transition: index, to: late.to })
        unfold asked.offers(state, chosen, early)
      }
    }
  }
}
