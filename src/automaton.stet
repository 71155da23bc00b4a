// Turns a formula into a generalized Büchi automaton that accepts the runs of which it's true.
//
// A state of the automaton is a set of terms that the rest of the run has to satisfy. An edge may
// postpone an `until`, and a run is accepted if none is postponed forever. Edges are only built
// when a search asks for them, for the one letter that it has. So a formula such as
// `always eventually a and always eventually b and ...` doesn't cost an edge for each set of
// propositions that might be true.
import ./formula { Formula }
import ./store { Budget, OutOfBudget }
import ./terms as term_tables { Terms }

// One way to satisfy a term at the current position. Both lists are sorted sets of terms: those
// that have to hold at the next position, and the `until`s among them that were put off.
data Choice { owed: List<Size> = [], postponed: List<Size> = [] }

pub type Edge { pub readonly target: u32, postponed: List<Size> }

pub type Automaton {
  pub readonly terms: Terms,
  pub readonly untils: List<Size>,
  states: Set<List<Size>>,
  // Keyed by a state and a letter.
  edges: Map<(u32, u32), List<Edge>>,
  // A letter lists the propositions that are true, among those that the formula mentions.
  letters: Set<List<Size>>,
  mentioned: List<Size>,
  // How many more edges may be built.
  room: Size,
  pub readonly budget: ProofOnly<Budget>,
}
  // So it never has more edges than its budget.
  claim @edges.values().sum(row => row.size) + @room == @budget

pub const initial_state: u32 = 0

pub fn Automaton.new(formula: Formula, budget: Budget) -> Automaton {
  claim result.budget == budget

  (terms, root) = Terms.of(formula)

  // The outermost comes first, so that a search needn't count the others while that one is waiting.
  var untils = List<Size>()
  for id in reverse 0..terms.size() {
    if terms.term(id) is :until(_, _) { untils.push(id) }
  }

  var states = Set<List<Size>>()
  states.put([root])
  mentioned = Set.of(formula.propositions()).into_list()
  Automaton {
    terms,
    untils,
    states,
    edges: Map(),
    letters: Set(),
    mentioned,
    room: budget,
    budget: proof_only(budget),
  }
}

fn number<T: Key + Owned>(edit set: Set<T>, take item: T) -> Size {
  if set.position(item) is some(position) { return position }
  set.put(item)
  set.size - 1
}

// An accepted run has to meet each goal again and again.
pub fn Automaton.goal_count(self) -> Size { @untils.size }

pub fn Automaton.meets(self, edge: Edge, goal: Size) -> Bool {
  not edge.postponed.has(@untils[goal])
}

// Returns the letter for a state of the model, given which propositions hold in it.
pub fn Automaton.letter(edit self, holds: fn(Size) -> Bool) -> u32 {
  u32(number(edit @letters, @mentioned.filter(index => holds(index))))
}

// Builds the edges that leave a state on a letter, if that's not been done, and returns their row.
pub fn Automaton.expand(edit self, state: u32, letter: u32) -> Size fails OutOfBudget {
  claim @budget == old @budget

  if @edges.position((state, letter)) is some(row) { return row }

  choices = @choices_for_all(@states.key_at(state), @letters.key_at(letter))
  room = Size.of(@room - choices.size) else fail OutOfBudget {}
  var edges = List<Edge>()
  for choice in take choices {
    target = number(edit @states, @without_implied(choice.owed))
    edges.push(Edge { target: u32(target), postponed: choice.postponed })
  }

  @edges[(state, letter)] = edges
  @room = room
  @edges.size - 1
}

pub fn Automaton.edges_in(self, row: Size) -> [Edge] { @edges.value_at(row) }

// `a release b` asks for b anyway. Leaving b out gives `always eventually c` one state and not two.
fn Automaton.without_implied(self, owed: [Size]) -> List<Size> {
  owed.filter(id => not owed.any(other => @terms.term(other) is :release(_, right) and right == id))
}

// allow(may-not-terminate): A term's parts come before it, and the parser limits their depth.
fn Automaton.choices(self, id: Size, letter: [Size]) -> List<Choice> fails OutOfBudget {
  match @terms.term(id) {
    :literal(index, wanted) => if letter.has(index) == wanted { [Choice {}] } else { [] }
    :all(parts) => @choices_for_all(parts, letter)
    :any(parts) => pruned(parts.flat_map(part => @choices(part, letter)))
    :next(inner) => [Choice { owed: [inner] }]
    :until(left, right) => {
      later = @both(@choices(left, letter), [Choice { owed: [id], postponed: [id] }])
      pruned(@choices(right, letter) + later)
    }
    :release(left, right) =>
      @both(@choices(right, letter), @choices(left, letter) + [Choice { owed: [id] }])
  }
}

fn Automaton.choices_for_all(self, ids: [Size], letter: [Size]) -> List<Choice> fails OutOfBudget {
  var choices: List<Choice> = [Choice {}]
  for id in ids {
    if choices.is_empty() { break }
    choices = @both(choices, @choices(id, letter))
  }

  choices
}

// Pairs every choice with every other. This is where an automaton can grow exponentially.
fn Automaton.both(self, firsts: [Choice], seconds: [Choice]) -> List<Choice> fails OutOfBudget {
  if i128(firsts.size) * seconds.size > @room { fail OutOfBudget {} }

  pruned(firsts.flat_map(first => seconds.map(second => Choice {
    owed: union(first.owed, second.owed),
    postponed: union(first.postponed, second.postponed),
  })))
}

fn union(first: [Size], second: [Size]) -> List<Size> {
  var items = (first + second).sorted()
  items.dedup()
  items
}

// Comparing every pair of choices is quadratic, and only saves work, so it's skipped past this
// many.
const most_compared = 256

// Drops repeats, and each choice that asks for all that another does and more.
fn pruned(choices: [Choice]) -> List<Choice> {
  distinct = Set.of(choices).into_list()
  if distinct.size > most_compared { return distinct }
  distinct.filter(
    choice => not distinct.any(other => other != choice and choice.asks_for_all_of(other))
  )
}

fn Choice.asks_for_all_of(self, other: Choice) -> Bool {
  other.owed.all(id => @owed.has(id)) and other.postponed.all(id => @postponed.has(id))
}
