// A formula whose negations have been pushed down to the propositions, as a table of its parts.
import ./formula { Formula }
import ./reading { Answer }
import ./word { Word }

part proofs/terms

// A term's parts are given by their positions in the table, which has equal parts only once.
pub type Term =
  | literal(Size, Bool)
  | all(List<Size>)
  | any(List<Size>)
  | next(Size)
  | until(Size, Size)
  | release(Size, Size)

pub type Terms {
  set: Set<Term>,
  // Those that the formula mentions, in the order of a letter's slots.
  pub readonly propositions: Set<Size>,
  // The formula that the terms come from, and each term written out as a formula.
  pub readonly source: ProofOnly<Formula>,
  pub readonly meanings: ProofOnly<List<Formula>>,
}

// Also returns the term that stands for the whole formula.
pub fn Terms.of(formula: Formula) -> (Terms, Size) {
  claim result.0.is_valid()
    and identical(result.0.source, formula)
    and has_term(result.0.meanings, result.1, formula, true)

  var terms = Terms {
    set: Set(),
    propositions: Set.of(formula.propositions()),
    source: proof_only(formula),
    meanings: proof_only([]),
  }

  root = terms.add(formula, true)
  (terms, root)
}

pub fn Terms.size(self) -> Size { @set.size }

pub fn Terms.term(self, id: Size) -> read Term {
  claim if @is_valid() {
    id < @meanings.size and spells(@meanings, result, @meanings[id])
  }

  @set.key_at(id)
}

// Whether a letter leaves it possible that a proposition has this value.
pub fn Terms.allows(self, letter: [Answer], proposition: Size, value: Bool) -> Bool {
  slot = @propositions.position(proposition) else return true
  letter.get(slot)?.allows(value) else true
}

// Adds the term which says that the formula's value is `wanted`.
fn Terms.add(edit self, formula: Formula, wanted: Bool) -> Size {
  spec was_ready = (old self).is_valid() and is_drawn_from(formula, old @source)

  claim if was_ready { @is_valid() and has_term(@meanings, result, formula, wanted) }
  claim @grew_from(old self)

  term: Term = match formula {
    :proposition(index) => :literal(index, wanted)
    :negation(inner) => return @add(inner, not wanted)
    :all(parts) | :any(parts) => {
      ids = @add_each(parts, wanted)
      if (formula is :all(_)) == wanted { :all(ids) } else { :any(ids) }
    }
    :next(inner) => :next(@add(inner, wanted))
    :until(left, right) => {
      left_id = @add(left, wanted)
      right_id = @add(right, wanted)
      if wanted { :until(left_id, right_id) } else { :release(left_id, right_id) }
    }
  }

  proof if was_ready {
    spelling_is_drawn_from(@meanings, term, formula, wanted, @source)
  }

  id = @number(term)
  proof if was_ready {
    translation_is_right(@meanings, term, @meanings[id], formula, wanted)
  }

  id
}

fn Terms.add_each(edit self, parts: [Formula], wanted: Bool) -> List<Size> {
  claim if (old self).is_valid() and every part in parts { is_drawn_from(part, @source) } {
    @is_valid() and have_terms(@meanings, result, parts, wanted)
  }

  claim @grew_from(old self)

  var ids = List<Size>()
  for part in parts { ids.push(@add(part, wanted)) }

  ids
}

fn Terms.number(edit self, term: Term) -> Size {
  claim if (old self).is_valid()
      and has_parts(old @meanings, term)
      and is_drawn_from(spelling(old @meanings, term), @source) {
    @is_valid() and result < @meanings.size and spells(@meanings, term, @meanings[result])
  }

  claim @grew_from(old self)

  if @set.position(term) is some(position) { return position }
  @meanings = proof_only(@meanings + [spelling(@meanings, term)])
  @set.put(term)
  @set.size - 1
}

// The claims above are written in terms of these definitions.

pub spec fn Terms.is_valid(self) -> Bool {
  @meanings.size == @set.size
    and (every id, meaning in @meanings { spells(@meanings, @set.key_at(id), meaning) })
    and every meaning in @meanings { is_drawn_from(meaning, @source) }
}

spec fn Terms.grew_from(self, earlier: Terms) -> Bool {
  identical(@source, earlier.source)
    and @meanings.size >= earlier.meanings.size
    and every id, meaning in earlier.meanings { identical(@meanings[id], meaning) }
}

// The term at `id` is true wherever the formula's value is `wanted`, and nowhere else.
pub spec fn has_term(meanings: [Formula], id: Int, formula: Formula, wanted: Bool) -> Bool {
  0 <= id < meanings.size and says(meanings[id], formula, wanted)
}

spec fn have_terms(meanings: [Formula], ids: [Size], parts: [Formula], wanted: Bool) -> Bool {
  ids.size == parts.size and every k, part in parts { has_term(meanings, ids[k], part, wanted) }
}

pub spec fn says(meaning: Formula, formula: Formula, wanted: Bool) -> Bool {
  opaque
  every word: Word {
    every at in 0..word.track.size {
      word.satisfies(meaning, at) == (word.satisfies(formula, at) == wanted)
    }
  }
}

// The part has no proposition, and no `next`, that the whole doesn't.
pub spec fn is_drawn_from(part: Formula, whole: Formula) -> Bool {
  (part.is_free_of_next() or not whole.is_free_of_next()) and every index: Size {
    if part.mentions(index) { whole.mentions(index) }
  }
}

// The formula is the term, with its parts written out.
pub spec fn spells(meanings: [Formula], term: Term, formula: Formula) -> Bool {
  match (term, formula) {
    (:literal(index, true), :proposition(own))
      | (:literal(index, false), :negation(:proposition(own))) => own == index
    (:all(ids), :all(parts)) | (:any(ids), :any(parts)) => ids.size == parts.size
      and every k, id in ids { is_at(meanings, id, parts[k]) }
    (:next(id), :next(inner)) => is_at(meanings, id, inner)
    (:until(left_id, right_id), :until(left, right))
      | (:release(left_id, right_id), :negation(:until(:negation(left), :negation(right)))) =>
        is_at(meanings, left_id, left) and is_at(meanings, right_id, right)
    else => false
  }
}

spec fn is_at(meanings: [Formula], id: Int, formula: Formula) -> Bool {
  0 <= id < meanings.size and identical(meanings[id], formula)
}
