// Works out a formula on a run that ends in a loop, with no automaton.
import ./formula { Formula }
import ./meaning { Lasso }
import ./model { Model, is_true_in }
import ./word { Track, Word }

// Says for each position whether the formula is true of the run from there on. The run goes through
// the states, and back to the one at `loop_start` after the last.
pub fn truths<State: Owned>(
  model: Model<State>,
  states: [State],
  loop_start: Size,
  formula: Formula,
) -> List<Bool> {
  spec word = Lasso { states, loop_start }.word(model)

  require loop_start < states.size
  claim are_truths(result, word, formula)

  size = states.size
  match formula {
    :proposition(index) => states.map(state => model.evaluate(index, state))
    :negation(inner) => truths(model, states, loop_start, inner).map(truth => not truth)
    :all(parts) | :any(parts) => {
      // A part with no temporal operator gets no row, so that it's only asked where it's needed.
      rows = parts.map(part => if part.is_temporal() {
        some(truths(model, states, loop_start, part))
      } else {
        none
      })

      prove are_part_truths(rows, word, parts)
      if formula is :all(_) {
        List.filled_by(size, at => not has_part(model, states, loop_start, parts, rows, at, false))
      } else {
        List.filled_by(size, at => has_part(model, states, loop_start, parts, rows, at, true))
      }
    }
    :next(inner) => {
      row = truths(model, states, loop_start, inner)
      List.filled_by(size, at => row[after(at, size, loop_start)])
    }
    :until(left, right) => {
      lefts = truths(model, states, loop_start, left)
      rights = truths(model, states, loop_start, right)

      until(lefts, rights, loop_start)
    }
  }
}

// Whether some part has the wanted value at this position. It stops at the first that does.
fn has_part<State: Owned>(
  model: Model<State>,
  states: [State],
  loop_start: Size,
  parts: [Formula],
  rows: [List<Bool>?],
  at: Size,
  wanted: Bool,
) -> Bool {
  spec word = Lasso { states, loop_start }.word(model)

  require loop_start < states.size, at < states.size
  claim if are_part_truths(rows, word, parts) {
    result == any part in parts { word.satisfies(part, at) == wanted }
  }

  for k, part in parts {
    truth = if rows[k] is some(row) { row[at] } else { is_true_in(model, states[at], part) }
    proof if part.is_plain() {
      plain_needs_one_state(model, Lasso { states, loop_start }, part, at)
    }

    if truth == wanted { return true }
  }

  false
}

fn after(position: Size, size: Size, loop_start: Size) -> Size {
  if position + 1 < size { position + 1 } else { loop_start }
}

// Truth spreads backward from where `right` holds. The first pass settles the start of the loop,
// and the second carries that around to its end.
fn until(left: [Bool], right: [Bool], loop_start: Size) -> List<Bool> {
  require left.size == right.size, loop_start < right.size
  claim result.size == right.size
  claim every at, truth in result { truth == is_until(left, right, loop_start, at) }

  var found = copy right
  for pass in 0..2 {
    for at in reverse 0..right.size {
      // Each pass settles the positions from the end down to this one.
      invariant is_spread(left, right, loop_start, found, pass, at)

      if left[at] and found[after(at, right.size, loop_start)] { found[at] = true }
    }
  }

  found
}

// The claims above are written in terms of these definitions.

pub spec fn are_truths(row: [Bool], word: Word, formula: Formula) -> Bool {
  row.size == word.track.size and every at, truth in row { truth == word.satisfies(formula, at) }
}

spec fn are_part_truths(rows: [List<Bool>?], word: Word, parts: [Formula]) -> Bool {
  rows.size == parts.size and every k, part in parts {
    if rows[k] is some(row) { are_truths(row, word, part) } else { part.is_plain() }
  }
}

proof fn plain_needs_one_state<State: Owned>(
  model: Model<State>,
  run: Lasso<State>,
  formula: Formula,
  at: Int,
) {
  spec word = run.word(model)

  require formula.is_plain(), 0 <= at < run.states.size

  claim word.satisfies(formula, at) == model.satisfies(formula, run.states[at])

  if formula is :negation(inner) { plain_needs_one_state(model, run, inner, at) }
  if formula is :all(parts) | :any(parts) {
    prove every part in parts {
      word.satisfies(part, at) == model.satisfies(part, run.states[at])
    } by {
      plain_needs_one_state(model, run, part, at)
    }
  }
}

spec fn is_until(left: [Bool], right: [Bool], loop_start: Int, at: Int) -> Bool {
  require left.size == right.size, 0 <= loop_start < right.size

  track = Track { size: right.size, loop_start }
  any goal in 0..right.size {
    track.reaches(at, goal) and right[goal] and every between in 0..right.size {
      if track.passes(at, between, goal) { left[between] }
    }
  }
}

// The same, without going round the loop.
spec fn is_until_by_end(left: [Bool], right: [Bool], at: Int) -> Bool {
  require left.size == right.size, 0 <= at

  any goal in at..right.size {
    right[goal] and every between in at..goal { left[between] }
  }
}

// What `until` has found after `passes` whole passes, and one more from the end down to `done`.
spec fn is_spread(
  left: [Bool],
  right: [Bool],
  loop_start: Int,
  found: [Bool],
  passes: Int,
  done: Int,
) -> Bool {
  require left.size == right.size, 0 <= loop_start < right.size

  found.size == right.size and every at in 0..right.size {
    seen = if at >= done { passes + 1 } else { passes }
    (if found[at] { is_until(left, right, loop_start, at) })
      and (if right[at] { found[at] })
      and (if seen >= 1 and is_until_by_end(left, right, at) { found[at] })
      and (if seen >= 2 and is_until(left, right, loop_start, at) { found[at] })
  }
}
