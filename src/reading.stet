// Asks a state about the propositions of a temporal formula. Each part of the formula that has no
// temporal operator goes from left to right and stops once its answer is known, so that one
// proposition can guard another. None is called twice for one letter.
import ./formula { Formula }
import ./model { Model }

// A letter has one of these for each of the formula's propositions.
pub type Answer = unasked | no | yes

// Whether the proposition may have this value.
pub fn Answer.allows(self, value: Bool) -> Bool { self is :unasked or (self is :yes) == value }

// Asks about the proposition in this slot of the letter. `after` has the probe that follows if
// it's false, and the one that follows if it's true.
data Probe { slot: Size, after: [Size?; 2] }

// Where the answers so far have led: the next probe to ask, and their fork if they have one.
data Cursor { probe: Size?, fork: Size? }

// Forks only save work, so no more than this many are kept.
const most_forks = 1 << 18

// A formula may name each proposition many times, as one that rules out every pair does. So a fork
// remembers where each answer led, and a state that answers like an earlier one goes straight
// there, past the probes that would ask again.
pub type Reader { probes: List<Probe> = [], first: Size? = none, forks: List<[Cursor?; 2]> }

// `propositions` has those that the formula mentions, in the order of a letter's slots.
pub fn Reader.new(formula: Formula, propositions: Set<Size>) -> Reader {
  var reader = Reader { forks: [[none, none]] }
  for part in reverse plain_parts(formula) {
    reader.first = reader.add(part, propositions, reader.first, reader.first)
  }

  reader
}

// Asks just the propositions that the formula needs in this state.
pub fn Reader.letter<State: Owned>(
  edit self,
  propositions: Set<Size>,
  model: Model<State>,
  state: State,
) -> List<Answer> {
  claim result.size == propositions.size and every slot, answer in result {
    answer.allows(model.is_true_of(propositions.key_at(slot), state))
  }

  var letter = List.filled(propositions.size, Answer.unasked)
  var cursor = Cursor { probe: @first, fork: 0 }
  while cursor.probe is some(index) {
    slot = @probes[index].slot

    // With a branch for each answer, the processor guesses which and runs ahead.
    if model.evaluate(propositions.key_at(slot), state) {
      letter[slot] = :yes
      cursor = @go_on(cursor, true, letter)
    } else {
      letter[slot] = :no
      cursor = @go_on(cursor, false, letter)
    }
  }

  letter
}

// The letter already has this answer.
inline fn Reader.go_on(edit self, from: Cursor, answer: Bool, letter: [Answer]) -> Cursor {
  if from.fork is some(fork) and @forks[fork][Int(answer)] is some(known) { return known }

  var to = Cursor { probe: @first_unasked(from.probe, letter), fork: none }
  if from.fork is some(fork) and @forks.size < most_forks {
    to.fork = @forks.size
    @forks.push([none, none])
    @forks[fork][Int(answer)] = to
  }

  to
}

fn Reader.first_unasked(self, from: Size?, letter: [Answer]) -> Size? {
  var index = try from
  loop {
    answer = letter[@probes[index].slot]
    if answer is :unasked { return index }
    index = try @probes[index].after[Int(answer is :yes)]
  }
}

// The largest parts that have no temporal operator. Those of one chain of `and` or `or` make a
// single part, even if the chain has temporal ones too.
fn plain_parts(formula: Formula) -> List<Formula> {
  match formula {
    :proposition(_) => [formula]
    :negation(inner) | :next(inner) => plain_parts(inner)
    :until(left, right) => plain_parts(left) + plain_parts(right)
    :all(parts) | :any(parts) => {
      plain = parts.filter(part => not part.is_temporal())
      chain: Formula = if formula is :all(_) { :all(plain) } else { :any(plain) }
      [chain].list()
        + parts.flat_map(part => if part.is_temporal() { plain_parts(part) } else { [] })
    }
  }
}

// Adds the probes that work out a part and then go on to one of two others. Returns the first.
fn Reader.add(
  edit self,
  part: Formula,
  propositions: Set<Size>,
  if_false: Size?,
  if_true: Size?,
) -> Size? {
  match part {
    :proposition(index) => {
      slot = propositions.position(index) else panic("each proposition has a slot")
      @probes.push(Probe { slot, after: [if_false, if_true] })
      @probes.size - 1
    }
    :negation(inner) => @add(inner, propositions, if_true, if_false)
    :all(parts) => {
      var first = if_true
      for inner in reverse parts { first = @add(inner, propositions, if_false, first) }
      first
    }
    :any(parts) => {
      var first = if_false
      for inner in reverse parts { first = @add(inner, propositions, first, if_true) }
      first
    }
    :next(_) | :until(_, _) => panic("a plain part has no temporal operator")
  }
}
