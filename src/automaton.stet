// Turns a formula into a generalized Büchi automaton that accepts the runs of which it's true.
//
// A state of the automaton is a set of terms that the rest of the run has to satisfy. An edge may
// postpone an `until`, and a run is accepted if none is postponed forever. Edges are only built
// when a search asks for them, for the one letter that it has. So a formula such as
// `always eventually a and always eventually b and ...` doesn't cost an edge for each set of
// propositions that might be true.
import ./formula { Formula }
import ./model { Model }
import ./reading { Answer, Reader }
import ./store { Budget, OutOfBudget }
import ./terms as term_tables { Term, Terms, has_term }
import ./word as words { Word }

part proofs/automaton

// One way to satisfy a term at the current position. Both lists are sorted sets of terms: those
// that have to hold at the next position, and the `until`s among them that were put off.
data Choice { owed: List<Size> = [], postponed: List<Size> = [] }

pub type Edge { pub readonly target: u32, pub readonly postponed: List<Size> }

pub type Automaton {
  pub readonly terms: Terms,
  pub readonly untils: List<Size>,
  states: Set<List<Size>>,
  // Keyed by a state and a letter.
  edges: Map<(u32, u32), List<Edge>>,
  // A letter has a state's answer for each proposition that the formula needs there.
  letters: Set<List<Answer>>,
  reader: Reader,
  // How many more edges may be built.
  room: Size,
  pub readonly budget: ProofOnly<Budget>,
}
  // So it never has more edges than its budget.
  claim @edges.values().sum(row => row.size) + @room == @budget
  claim @terms.is_valid()
  claim every key, row in @edges {
    key.0 < @states.size
      and key.1 < @letters.size
      and is_row(@terms, @states.keys(), @states.key_at(key.0), @letters.key_at(key.1), row)
  }

pub const initial_state: u32 = 0

pub fn Automaton.new(formula: Formula, budget: Budget) -> Automaton {
  claim result.budget == budget and identical(result.terms.source, formula)
  claim result.owed().size > 0
    and result.owed()[initial_state] is [root]
    and has_term(result.terms.meanings, root, formula, true)

  (terms, root) = Terms.of(formula)

  // The outermost comes first, so that a search needn't count the others while that one is waiting.
  var untils = List<Size>()
  for id in reverse 0..terms.size() {
    if terms.term(id) is :until(_, _) { untils.push(id) }
  }

  var states = Set<List<Size>>()
  states.put([root])
  reader = Reader.new(formula, terms.propositions)
  Automaton {
    terms,
    untils,
    states,
    edges: Map(),
    letters: Set(),
    reader,
    room: budget,
    budget: proof_only(budget),
  }
}

fn number<T: Key + Copy + Owned>(edit set: Set<T>, take item: T) -> Size {
  claim result < set.size
    and set.key_at(result) == item
    and (old set).keys().is_prefix_of(set.keys())

  if set.position(item) is some(position) { return position }
  set.put(item)
  set.size - 1
}

// An accepted run has to meet each goal again and again.
pub fn Automaton.goal_count(self) -> Size { @untils.size }

pub fn Automaton.meets(self, edge: Edge, goal: Size) -> Bool {
  claim goal < @untils.size and result == not edge.postponed.has(@untils[goal])

  not edge.postponed.has(@untils[goal])
}

// Returns the letter for a state of the model.
pub fn Automaton.letter<State: Owned>(edit self, model: Model<State>, state: State) -> u32 {
  claim result < @alphabet().size and is_letter_of(@terms, @alphabet()[result], model, state)
  claim @grew_from(old self)

  u32(number(edit @letters, @reader.letter(@terms.propositions, model, state)))
}

// Builds the edges that leave a state on a letter, if that's not been done, and returns their row.
pub fn Automaton.expand(edit self, state: u32, letter: u32) -> Size fails OutOfBudget {
  // The automaton can follow every word of which it should say yes.
  claim if succeeds {
    state < (old self).owed().size
      and letter < (old self).alphabet().size
      and is_row(
        @terms,
        @owed(),
        (old self).owed()[state],
        (old self).alphabet()[letter],
        @row(result),
      )
  }

  claim @grew_from(old self)

  if @edges.position((state, letter)) is some(row) { return row }

  choices = @choices_for_all(@states.key_at(state), @letters.key_at(letter))
  room = Size.of(@room - choices.size) else fail OutOfBudget {}
  spec before = @states.keys()
  edges = edges_for(@terms, edit @states, choices)
  prove is_row(@terms, @states.keys(), before[state], @letters.key_at(letter), edges)

  @edges[(state, letter)] = edges
  @room = room
  @edges.size - 1
}

fn edges_for(terms: Terms, edit states: Set<List<Size>>, choices: [Choice]) -> List<Edge> {
  claim are_edges_for(states.keys(), result, choices)
    and (old states).keys().is_prefix_of(states.keys())

  var edges = List<Edge>()
  for choice in choices {
    target = number(edit states, without_implied(terms, choice.owed))
    edges.push(Edge { target: u32(target), postponed: choice.postponed })
  }

  edges
}

pub fn Automaton.edges_in(self, row: Size) -> [Edge] {
  claim identical(result, @row(row))

  @edges.value_at(row)
}

// `a release b` asks for b anyway. Leaving b out gives `always eventually c` one state and not two.
fn without_implied(terms: Terms, owed: [Size]) -> List<Size> {
  claim every id in result { owed.has(id) }

  owed.filter(id => not owed.any(other => terms.term(other) is :release(_, right) and right == id))
}

// allow(may-not-terminate): A term's parts come before it, and the parser limits their depth.
fn Automaton.choices(self, id: Size, letter: [Answer]) -> List<Choice> fails OutOfBudget {
  claim if succeeds {
    every stride: Stride {
      if stride.reads(@terms, letter) and stride.is_true(@terms, id) {
        stride.can_take(@terms, result)
      }
    }
  }

  term = @terms.term(id)
  prove every stride: Stride {
    if stride.reads(@terms, letter) and stride.is_true(@terms, id) {
      unrolls(@terms, id, term, letter, stride)
    }
  } by {
    term_unrolls(@terms, id, term, letter, stride)
  }

  match term {
    // A proposition is only left unasked where the answer can't matter, so it rules nothing out.
    :literal(index, wanted) => if @terms.allows(letter, index, wanted) {
      only(@terms, [], [])
    } else {
      []
    }
    :all(parts) => @choices_for_all(parts, letter)
    :any(parts) => @choices_for_any(parts, letter)
    :next(inner) => only(@terms, [inner], [])
    :until(left, right) => {
      later = @both(@choices(left, letter), only(@terms, [id], [id]))
      pruned(@terms, either(@terms, @choices(right, letter), later))
    }
    :release(left, right) =>
      @both(@choices(right, letter), either(@terms, @choices(left, letter), only(@terms, [id], [])))
  }
}

fn Automaton.choices_for_all(self, ids: [Size], letter: [Answer]) -> List<Choice>
    fails OutOfBudget {
  claim if succeeds {
    every stride: Stride {
      if stride.reads(@terms, letter) and stride.are_true(@terms, ids) {
        stride.can_take(@terms, result)
      }
    }
  }

  var choices = only(@terms, [], [])
  for id in ids {
    if choices.is_empty() { break }
    choices = @both(choices, @choices(id, letter))
  }

  choices
}

fn Automaton.choices_for_any(self, ids: [Size], letter: [Answer]) -> List<Choice>
    fails OutOfBudget {
  claim if succeeds {
    every stride: Stride {
      if stride.reads(@terms, letter) and any id in ids { stride.is_true(@terms, id) } {
        stride.can_take(@terms, result)
      }
    }
  }

  var choices = List<Choice>()
  for id in ids { choices = either(@terms, choices, @choices(id, letter)) }

  pruned(@terms, choices)
}

fn only(terms: Terms, take owed: List<Size>, take postponed: List<Size>) -> List<Choice> {
  claim every stride: Stride {
    if stride.allows(terms, owed, postponed) { stride.can_take(terms, result) }
  }

  [Choice { owed, postponed }]
}

fn either(terms: Terms, take firsts: List<Choice>, take seconds: List<Choice>) -> List<Choice> {
  claim every stride: Stride {
    if stride.can_take(terms, firsts) or stride.can_take(terms, seconds) {
      stride.can_take(terms, result)
    }
  }

  firsts.append(seconds)
  firsts
}

// Pairs every choice with every other. This is where an automaton can grow exponentially.
fn Automaton.both(self, firsts: [Choice], seconds: [Choice]) -> List<Choice> fails OutOfBudget {
  claim if succeeds {
    every stride: Stride {
      if stride.can_take(@terms, firsts) and stride.can_take(@terms, seconds) {
        stride.can_take(@terms, result)
      }
    }
  }

  if i128(firsts.size) * seconds.size > @room { fail OutOfBudget {} }

  var pairs = List<Choice>()
  for done, first in firsts {
    invariant every earlier in firsts[..done] {
      every second in seconds { has_pair(pairs, earlier, second) }
    }

    for second in seconds {
      pairs.push(Choice {
        owed: union(first.owed, second.owed),
        postponed: union(first.postponed, second.postponed),
      })
    }
  }

  pruned(@terms, pairs)
}

fn union(first: [Size], second: [Size]) -> List<Size> {
  claim every id in result { first.has(id) or second.has(id) }

  var items = (first + second).sorted()
  items.dedup()
  items
}

// Comparing every pair of choices is quadratic, and only saves work, so it's skipped past this
// many.
const most_compared = 256

// Drops repeats, and each choice that asks for all that another does and more.
fn pruned(terms: Terms, choices: [Choice]) -> List<Choice> {
  claim every stride: Stride {
    if stride.can_take(terms, choices) { stride.can_take(terms, result) }
  }

  distinct = Set.of(choices).into_list()
  if distinct.size > most_compared { return distinct }
  kept = distinct.filter(choice => not distinct.any(other => choice.asks_for_more_than(other)))
  prove every stride: Stride {
    every choice in distinct {
      if stride.allows(terms, choice.owed, choice.postponed) { stride.can_take(terms, kept) }
    }
  } by {
    least_is_kept(terms, stride, distinct, kept, choice)
  }

  kept
}

fn Choice.asks_for_more_than(self, other: Choice) -> Bool {
  claim result == @exceeds(other)

  other.owed.size + other.postponed.size < @owed.size + @postponed.size
    and other.owed.all(id => @owed.has(id))
    and other.postponed.all(id => @postponed.has(id))
}

// The claims above are written in terms of these definitions.

// For each state, the terms that the rest of the run has to satisfy.
pub spec fn Automaton.owed(self) -> [List<Size>] { @states.keys() }

pub spec fn Automaton.alphabet(self) -> [List<Answer>] { @letters.keys() }

// Each answer that the letter has is right for the state.
pub spec fn is_letter_of<State: Owned>(
  terms: Terms,
  letter: [Answer],
  model: Model<State>,
  state: State,
) -> Bool {
  every index: Size { terms.allows(letter, index, model.is_true_of(index, state)) }
}

pub spec fn Automaton.row(self, row: Int) -> [Edge] {
  if 0 <= row < @edges.size { @edges.value_at(row) } else { [] }
}

pub spec fn Automaton.grew_from(self, earlier: Automaton) -> Bool {
  identical(@terms, earlier.terms)
    and @untils == earlier.untils
    and @budget == earlier.budget
    and earlier.owed().is_prefix_of(@owed())
}

// If all that a state owes is true of a word, then one of its edges keeps that so, and only puts
// off what the word does.
pub spec fn is_row(
  terms: Terms,
  states: [List<Size>],
  owed: [Size],
  letter: [Answer],
  edges: [Edge],
) -> Bool {
  opaque
  (every edge in edges { edge.target < states.size }) and every stride: Stride {
    if stride.reads(terms, letter) and stride.are_true(terms, owed) {
      any edge in edges { stride.allows(terms, states[edge.target], edge.postponed) }
    }
  }
}

// A step along a word, from `at` to `then`.
pub spec data Stride { word: Word, at: Int, then: Int }

// The step goes to the next position. A formula with no `next` can't tell if it stays put instead.
pub spec fn Stride.is_step(self, source: Formula) -> Bool {
  0 <= @at < @word.track.size
    and (@then == @word.track.after(@at) or (@then == @at and source.is_free_of_next()))
}

pub spec fn Stride.reads(self, terms: Terms, letter: [Answer]) -> Bool {
  opaque
  @is_step(terms.source) and every index: Size {
    if terms.source.mentions(index) { terms.allows(letter, index, @word.has(@at, index)) }
  }
}

pub spec fn Stride.is_true(self, terms: Terms, id: Int) -> Bool {
  is_true_at(terms, id, @word, @at)
}

pub spec fn Stride.are_true(self, terms: Terms, ids: [Size]) -> Bool {
  every id in ids { @is_true(terms, id) }
}

pub spec fn Stride.allows(self, terms: Terms, owed: [Size], postponed: [Size]) -> Bool {
  (every id in owed { is_true_at(terms, id, @word, @then) })
    and every id in postponed { is_waiting(terms, id, @word, @at) }
}

spec fn Stride.can_take(self, terms: Terms, choices: [Choice]) -> Bool {
  any choice in choices { @allows(terms, choice.owed, choice.postponed) }
}

pub spec fn is_true_at(terms: Terms, id: Int, word: Word, at: Int) -> Bool {
  opaque
  0 <= id < terms.meanings.size and word.satisfies(terms.meanings[id], at)
}

// The term is an `until` that's true here, because of something that's still to come.
pub spec fn is_waiting(terms: Terms, id: Int, word: Word, at: Int) -> Bool {
  opaque
  is_true_at(terms, id, word, at)
    and 0 <= id < terms.meanings.size
    and terms.meanings[id] is :until(_, right)
    and not word.satisfies(right, at)
}
