// For proofs, what a node of the product stands for, and what its arcs have to offer. It's all in
// terms of values and not ids, so it stays true as a search grows. There's no code here.
import ./automaton { Stride }
import ./fairness { Group }
import ./ledger
import ./model { Model }
import ./terms { Terms }
import ./word { Word }

// The goals are the `untils`, and then the groups in `fair_to`.
pub spec data Question<State: Owned> {
  model: Model<State>,
  terms: Terms,
  untils: [Size],
  fair_to: [Group],
}

pub spec data Place<State> { state: State, owed: [Size], goals_met: Int }

// There's no transition if the model is stuck, and so stays where it is.
pub spec data Turn<State> { transition: Size?, to: State }

pub spec fn Question.goal_count(self) -> Int { @untils.size + @fair_to.size }

// The word shows this state at this position, as far as the formula can tell.
pub spec fn Question.shows(self, word: Word, at: Int, state: State) -> Bool {
  opaque
  every index: Size {
    if @terms.source.mentions(index) { word.has(at, index) == @model.is_true_of(index, state) }
  }
}

// The search could be at this place when the word takes this stride.
pub spec fn Question.fits(self, place: Place<State>, stride: Stride) -> Bool {
  opaque
  stride.is_step(@terms.source)
    and @shows(stride.word, stride.at, place.state)
    and stride.are_true(@terms, place.owed)
}

pub spec fn Question.offers<State: Key + Owned>(
  self,
  from: State,
  chosen: List<Size>?,
  turn: Turn<State>,
) -> Bool {
  opaque
  index = turn.transition else return @model.is_stuck(from) and turn.to == from
  0 <= index < @model.transitions.size
    and ledger.is_chosen(chosen, index)
    and @model.transitions[index].successors(from).has(turn.to)
}

// An arc between these places takes the turn, keeps up with the word, and counts off the goal
// that it was waiting for if that's met.
pub spec fn Question.advances<State: Key + Owned>(
  self,
  from: Place<State>,
  stride: Stride,
  turn: Turn<State>,
  to: Place<State>,
) -> Bool {
  opaque
  to.state == turn.to
    and (every id in to.owed { automaton.is_true_at(@terms, id, stride.word, stride.then) })
    and if 0 <= from.goals_met < @goal_count() {
      to.goals_met >= from.goals_met + Int(@is_met(from.goals_met, from.state, stride, turn))
    }
}

pub spec fn Question.is_met(
  self,
  goal: Int,
  from: State,
  stride: Stride,
  turn: Turn<State>,
) -> Bool {
  require 0 <= goal < @goal_count()

  if goal < @untils.size {
    return not automaton.is_waiting(@terms, @untils[goal], stride.word, stride.at)
  }

  group = @fair_to[goal - @untils.size]
  group.is_disabled(@model, from)
    or (turn.transition is some(index)
      and 0 <= index < @model.transitions.size
      and group.transitions.has(index))
}
