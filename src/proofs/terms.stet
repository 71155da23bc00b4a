// Why pushing negations down keeps a formula's meaning.
part of terms

spec fn has_parts(meanings: [Formula], term: Term) -> Bool {
  match term {
    :literal(_, _) => true
    :all(ids) | :any(ids) => every id in ids { id < meanings.size }
    :next(id) => id < meanings.size
    :until(left, right) | :release(left, right) => left < meanings.size and right < meanings.size
  }
}

spec fn spelling(meanings: [Formula], term: Term) -> Formula {
  opaque

  claim if has_parts(meanings, term) { spells(meanings, term, result) }

  if not has_parts(meanings, term) { return :all([]) }
  match term {
    :literal(index, true) => :proposition(index)
    :literal(index, false) => :negation(:proposition(index))
    :all(ids) => :all(ids.map(id => meanings[id]))
    :any(ids) => :any(ids.map(id => meanings[id]))
    :next(id) => :next(meanings[id])
    :until(left, right) => :until(meanings[left], meanings[right])
    :release(left, right) =>
      :negation(:until(:negation(meanings[left]), :negation(meanings[right])))
  }
}

// The term is the formula's outermost operator or its dual, over the terms of the formula's parts.
spec fn translates(meanings: [Formula], term: Term, formula: Formula, wanted: Bool) -> Bool {
  match (term, formula, wanted) {
    (:literal(own, value), :proposition(index), _) => own == index and value == wanted
    (:all(ids), :all(parts), true)
      | (:any(ids), :any(parts), true)
      | (:any(ids), :all(parts), false)
      | (:all(ids), :any(parts), false) => have_terms(meanings, ids, parts, wanted)
    (:next(id), :next(inner), _) => has_term(meanings, id, inner, wanted)
    (:until(left_id, right_id), :until(left, right), true)
      | (:release(left_id, right_id), :until(left, right), false) =>
        has_term(meanings, left_id, left, wanted) and has_term(meanings, right_id, right, wanted)
    else => false
  }
}

proof fn spelling_is_drawn_from(
  meanings: [Formula],
  term: Term,
  formula: Formula,
  wanted: Bool,
  source: Formula,
) {
  require translates(meanings, term, formula, wanted), is_drawn_from(formula, source)
  require every meaning in meanings { is_drawn_from(meaning, source) }
  claim has_parts(meanings, term) and is_drawn_from(spelling(meanings, term), source)
}

pub proof fn says_here(meaning: Formula, formula: Formula, wanted: Bool, word: Word) {
  require says(meaning, formula, wanted)
  claim every at in 0..word.track.size {
    word.satisfies(meaning, at) == (word.satisfies(formula, at) == wanted)
  }
}

proof fn translation_is_right(
  meanings: [Formula],
  term: Term,
  meaning: Formula,
  formula: Formula,
  wanted: Bool,
) {
  require translates(meanings, term, formula, wanted), spells(meanings, term, meaning)
  claim says(meaning, formula, wanted)
}
