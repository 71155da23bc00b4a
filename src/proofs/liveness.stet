// Why no fair run breaks the formula if the product has no accepting cycle.
//
// Suppose that one did. The product could keep up with it forever, since each node has an arc for
// whatever comes next. But each of those arcs would lower a measure that's never negative.
part of liveness

// A finished search, and a run that it's said to have missed.
spec data Chase<State: Key + Copy + Owned> {
  runs: Product<State>,
  ranking: Ranking,
  run: Lasso<State>,
}

spec fn Chase.question(self) -> Question<State> { @runs.question() }

spec fn Chase.model(self) -> Model<State> { @runs.question().model }

spec fn Chase.word(self) -> Word { @run.word(@model()) }

spec fn Chase.after(self, at: Int) -> Int { @run.track().after(at) }

spec fn Chase.is_sound(self) -> Bool {
  @question().terms.is_valid()
    and @runs.ledger().is_sound(@model(), @runs.observed())
    and (every id: u32 { @ranking.descends_from(@runs, id) })
    and @run.is_fair_run_of(@model(), @question().fair_to)
    and every state in @run.states { not @runs.stops_at(state) }
}

// The node has this state, and all that it owes is true of the run from this position on.
spec fn Chase.is_at(self, id: u32, state: State, at: Int) -> Bool {
  0 <= at < @run.states.size
    and @ranking.ranks[id] is not none
    and @runs.has_place(id)
    and @runs.place(id).state == state
    and every term in @runs.place(id).owed { is_true_at(@question().terms, term, @word(), at) }
}

spec fn Chase.chosen(self, state: State) -> List<Size>? {
  depth = @runs.ledger().depth_of(state) else return none
  @runs.ledger().entries[depth].chosen
}

spec fn Chase.depth(self, state: State) -> Int { @runs.ledger().depth_of(state) else 0 }

// The run meets the goal at this position.
spec fn Chase.is_clear(self, goal: Int, at: Int) -> Bool {
  require 0 <= at < @run.states.size

  asked = @question()
  if not (0 <= goal < asked.goal_count()) { return true }
  if goal < asked.untils.size {
    return not is_waiting(asked.terms, asked.untils[goal], @word(), at)
  }

  @run.is_turn_of(@model(), asked.fair_to[goal - asked.untils.size], at)
}

spec fn Chase.clear_row(self, goal: Int) -> [Bool] {
  opaque

  claim result.size == @run.states.size
    and every at, is_clear in result { is_clear == @is_clear(goal, at) }

  range_list(0, @run.states.size).map(at => @is_clear(goal, at))
}

// How many steps it is to the next position that's marked.
spec fn steps_to(marks: [Bool], loop_start: Int, at: Int) -> Int {
  opaque

  require 0 <= loop_start < marks.size, 0 <= at < marks.size
  claim 0 <= result < 2 * marks.size

  marks[at..].find(true) else (marks.size - at + (marks[loop_start..].find(true) else 0))
}

spec fn Chase.wait(self, goal: Int, at: Int) -> Int {
  require 0 <= at < @run.states.size

  steps_to(@clear_row(goal), @run.loop_start, at)
}

// Every goal is met somewhere in the loop: an `until` by its meaning, and a group's by fairness.
proof fn wait_counts_down<State: Key + Copy + Owned>(chase: Chase<State>, goal: Int, at: Int) {
  require chase.is_sound(), 0 <= at < chase.run.states.size
  claim chase.wait(goal, at)
    == if chase.is_clear(goal, at) { 0 } else { 1 + chase.wait(goal, chase.after(at)) }

  asked = chase.question()
  if 0 <= goal < asked.untils.size { waiting_ends(asked.terms, asked.untils[goal], chase.word()) }
}

proof fn waiting_ends(table: terms.Terms, id: Int, word: Word) {
  claim any at in word.track.loop_start..word.track.size { not is_waiting(table, id, word, at) }
}

// Two digits as one number, so that the first counts for more than any value of the second.
spec fn digits(high: Int, low: Int, base: Int) -> Int {
  opaque

  claim if high >= 0 and low >= 0 and base >= 0 { result >= 0 }

  high * base + low
}

proof fn digits_keep_order(high: Int, low: Int, old_high: Int, old_low: Int, base: Int) {
  require 0 <= low < base, 0 <= old_low < base
  claim if high < old_high or (high == old_high and low < old_low) {
    digits(high, low, base) < digits(old_high, old_low, base)
  }
}

// The node's rank, then the goals left in its round, then the steps to the next of those.
spec fn Chase.stage(self, id: u32, at: Int) -> Int {
  require @runs.has_place(id), 0 <= at < @run.states.size

  goal_count = @question().goal_count()
  goal = @runs.place(id).goals_met
  round = digits(max(@ranking.ranks[id] else 0, 0), goal_count - goal, goal_count + 1)
  digits(round, @wait(goal, at), 2 * @run.states.size)
}

// A reduced search may take a step while the run stays put, but that leads to a lower depth.
spec fn Chase.measure(self, id: u32, at: Int) -> Int {
  opaque

  require @runs.has_place(id), 0 <= at < @run.states.size
  claim result >= 0

  digits(@stage(id, at), @depth(@runs.place(id).state), @runs.ledger().entries.size + 1)
}

proof fn measure_falls<State: Key + Copy + Owned>(
  chase: Chase<State>,
  from: u32,
  at: Int,
  to: u32,
  then: Int,
) {
  spec (old_place, place) = (chase.runs.place(from), chase.runs.place(to))
  spec (old_rank, rank) =
    (max(chase.ranking.ranks[from] else 0, 0), max(chase.ranking.ranks[to] else 0, 0))
  spec (old_wait, wait) = (chase.wait(old_place.goals_met, at), chase.wait(place.goals_met, then))
  spec is_same_round = rank == old_rank and place.goals_met == old_place.goals_met
  spec (old_depth, depth) = (chase.depth(old_place.state), chase.depth(place.state))

  require chase.runs.has_place(from),
    chase.runs.has_place(to),
    0 <= at < chase.run.states.size,
    0 <= then < chase.run.states.size

  claim if rank < old_rank
      or (rank == old_rank and place.goals_met > old_place.goals_met)
      or (is_same_round and wait < old_wait)
      or (is_same_round and wait == old_wait and depth < old_depth) {
    chase.measure(to, then) < chase.measure(from, at)
  }

  claim if to == from and wait <= old_wait { chase.measure(to, then) <= chase.measure(from, at) }

  goals = chase.question().goal_count()
  digits_keep_order(rank, goals - place.goals_met, old_rank, goals - old_place.goals_met, goals + 1)
  digits_keep_order(
    digits(rank, goals - place.goals_met, goals + 1),
    wait,
    digits(old_rank, goals - old_place.goals_met, goals + 1),
    old_wait,
    2 * chase.run.states.size,
  )
  digits_keep_order(
    chase.stage(to, then),
    depth,
    chase.stage(from, at),
    old_depth,
    chase.runs.ledger().entries.size + 1,
  )
}

// The node has an arc that takes this turn, and that lowers the measure.
proof fn keeps_up<State: Key + Copy + Owned>(
  chase: Chase<State>,
  id: u32,
  state: State,
  at: Int,
  then: Int,
  turn: Turn<State>,
) {
  spec asked = chase.question()
  spec stride = Stride { word: chase.word(), at, then }
  spec goal = chase.runs.place(id).goals_met

  require chase.is_sound(), chase.is_at(id, state, at), asked.shows(chase.word(), at, state)
  require asked.offers(state, chase.chosen(state), turn), not chase.runs.stops_at(state)
  require (then == chase.after(at)
      and if 0 <= goal < asked.goal_count() and chase.is_clear(goal, at) {
        asked.is_met(goal, state, stride, turn)
      })
    or (then == at
      and asked.terms.source.is_free_of_next()
      and chase.depth(turn.to) < chase.depth(state))

  claim any to: u32 {
    chase.is_at(to, turn.to, then) and chase.measure(to, then) < chase.measure(id, at)
  }

  place = chase.runs.place(id)
  targets = chase.ranking.targets[id]
  prove chase.ranking.descends_from(chase.runs, id)
  prove asked.fits(place, stride)
  prove any target in targets {
    asked.advances(place, stride, turn, chase.runs.place(target.id))
  }

  wait_counts_down(chase, goal, at)
  prove every target in targets {
    if asked.advances(place, stride, turn, chase.runs.place(target.id)) {
      chase.is_at(target.id, turn.to, then)
        and chase.measure(target.id, then) < chase.measure(id, at)
    }
  } by {
    measure_falls(chase, id, at, target.id, then)
  }
}

// The run's own step from this position, taken by the goal's group if that can take it.
spec fn Chase.turn(self, goal: Int, at: Int) -> Turn<State> {
  opaque

  require 0 <= at < @run.states.size

  (from, to) = (@run.states[at], @run.states[@after(at)])
  members = @question().fair_to.get(goal - @question().untils.size)?.transitions else []
  own = range_list(0, @model().transitions.size).find_where(
    index => members.has(index) and @model().transitions[index].successors(from).has(to)
  )
  Turn {
    transition: own
      else @model().transitions.find_where(transition => transition.successors(from).has(to)),
    to,
  }
}

proof fn turn_is_the_runs<State: Key + Copy + Owned>(chase: Chase<State>, goal: Int, at: Int) {
  spec (asked, turn, state) = (chase.question(), chase.turn(goal, at), chase.run.states[at])

  require chase.is_sound(), 0 <= at < chase.run.states.size

  claim asked.shows(chase.word(), at, state)
  claim turn.to == chase.run.states[chase.after(at)] and asked.offers(state, none, turn)
  claim if 0 <= goal < asked.goal_count() and chase.is_clear(goal, at) {
    asked.is_met(goal, state, Stride { word: chase.word(), at, then: chase.after(at) }, turn)
  }
}

// Without reduction, the product would follow the run itself.
proof fn cannot_follow<State: Key + Copy + Owned>(chase: Chase<State>, id: u32, at: Int) {
  require chase.is_sound(),
    chase.runs.observed() is none,
    chase.runs.has_place(id),
    0 <= at < chase.run.states.size
  decreases chase.measure(id, at)
  claim not chase.is_at(id, chase.run.states[at], at)

  if chase.is_at(id, chase.run.states[at], at) {
    goal = chase.runs.place(id).goals_met
    then = chase.after(at)

    // Nothing was left out of this state's moves, so the run's own step is among them.
    turn_is_the_runs(chase, goal, at)
    keeps_up(chase, id, chase.run.states[at], at, then, chase.turn(goal, at))
    prove every to: u32 {
      if chase.runs.has_place(to) and chase.measure(to, then) < chase.measure(id, at) {
        not chase.is_at(to, chase.run.states[then], then)
      }
    } by {
      cannot_follow(chase, to, then)
    }
  }
}

proof fn exhaustion_is_proof<State: Key + Copy + Owned>(
  runs: Product<State>,
  model: Model<State>,
  required: Formula,
  fair_to: [Group],
) {
  require runs.is_consistent(),
    runs.is_about(model, :negation(required), fair_to),
    any ranking: Ranking { is_exhausted(runs, ranking) }
  require if runs.observed() is some(observed) {
    may_reduce(model, required, fair_to, runs.within(), observed)
  }

  claim runs.is_cut or is_true_of_runs(model, required, fair_to)
  claim is_true_of_runs_within(model, required, fair_to, runs.within())

  prove every ranking: Ranking {
    every run: Lasso<State> {
      if is_exhausted(runs, ranking)
          and run.is_fair_run_of(model, fair_to)
          and (not runs.is_cut or run.stays_within(model, runs.within())) {
        run.word(model).satisfies(required, 0)
      }
    }
  } by {
    chase = Chase { runs, ranking, run }
    table = chase.question().terms
    root = runs.first_owed()[0]

    // A run that breaks the formula satisfies what the automaton owes at the start.
    terms.says_here(table.meanings[root], :negation(required), true, chase.word())
    unfold is_true_at(table, root, chase.word(), 0)
    prove every id: u32 {
      if runs.has_place(id) { not chase.is_at(id, run.states[0], 0) }
    } by {
      if runs.observed() is none {
        cannot_follow(chase, id, 0)
      } else {
        cannot_follow_reduced(chase, id)
      }
    }
  }
}
