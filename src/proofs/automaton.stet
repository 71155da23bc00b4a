// Why the automaton has an edge for each way that a word can go on.
part of automaton

// What has to be so, now and after the stride, for the term to be true now.
spec fn unrolls(terms: Terms, id: Size, term: Term, letter: [Answer], stride: Stride) -> Bool {
  match term {
    :literal(index, wanted) => terms.allows(letter, index, wanted)
    :all(parts) => stride.are_true(terms, parts)
    :any(parts) => any part in parts { stride.is_true(terms, part) }
    :next(inner) => is_true_at(terms, inner, stride.word, stride.then)
    :until(left, right) => stride.is_true(terms, right)
      or (stride.is_true(terms, left)
        and is_true_at(terms, id, stride.word, stride.then)
        and is_waiting(terms, id, stride.word, stride.at))
    :release(left, right) => stride.is_true(terms, right)
      and (stride.is_true(terms, left) or is_true_at(terms, id, stride.word, stride.then))
  }
}

proof fn term_unrolls(terms: Terms, id: Size, term: Term, letter: [Answer], stride: Stride) {
  require id < terms.meanings.size, term_tables.spells(terms.meanings, term, terms.meanings[id])
  require term_tables.is_drawn_from(terms.meanings[id], terms.source)
  require stride.reads(terms, letter), stride.is_true(terms, id)
  claim unrolls(terms, id, term, letter, stride)

  // An `until` is met now, or it's owed again. A `release` is the negation of one.
  if terms.meanings[id] is :until(left, right) | :negation(:until(left, right)) {
    words.until_unrolls(stride.word, left, right, stride.at)
  }
}

spec fn has_pair(pairs: [Choice], first: Choice, second: Choice) -> Bool {
  any pair in pairs { pair.is_within_both(first, second) }
}

spec fn Choice.is_within_both(self, first: Choice, second: Choice) -> Bool {
  (every id in @owed { first.owed.has(id) or second.owed.has(id) })
    and every id in @postponed { first.postponed.has(id) or second.postponed.has(id) }
}

spec fn Choice.weight(self) -> Int { @owed.size + @postponed.size }

spec fn Choice.exceeds(self, other: Choice) -> Bool {
  other.weight() < @weight()
    and (every id in other.owed { @owed.has(id) })
    and every id in other.postponed { @postponed.has(id) }
}

// A choice is only dropped for a smaller one, so that can't go round in a circle.
proof fn least_is_kept(
  terms: Terms,
  stride: Stride,
  distinct: [Choice],
  kept: [Choice],
  choice: Choice,
) {
  require every each in distinct {
    kept.has(each) or any other in distinct { each.exceeds(other) }
  }

  require distinct.has(choice), stride.allows(terms, choice.owed, choice.postponed)
  decreases choice.weight()
  claim stride.can_take(terms, kept)

  prove every other in distinct {
    if choice.exceeds(other) { stride.can_take(terms, kept) }
  } by {
    least_is_kept(terms, stride, distinct, kept, other)
  }
}

spec fn are_edges_for(states: [List<Size>], edges: [Edge], choices: [Choice]) -> Bool {
  edges.size == choices.size and every k, edge in edges {
    edge.target < states.size
      and edge.postponed == choices[k].postponed
      and every id in states[edge.target] { choices[k].owed.has(id) }
  }
}
