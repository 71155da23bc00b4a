// What a temporal formula means. There's no code here: replay and the automaton are both proved
// against these definitions.
import ./formula { Formula }

// The order of positions in a run that has `size` of them, and goes back to `loop_start` after the
// last.
pub spec data Track { size: Int, loop_start: Int } where 0 <= loop_start < size

pub spec fn Track.after(self, at: Int) -> Int {
  if at + 1 < @size { at + 1 } else { @loop_start }
}

// Whether the run is at `to` when it's at `from`, or at some later time.
pub spec fn Track.reaches(self, from: Int, to: Int) -> Bool { from <= to or @loop_start <= to }

// Whether the run leaves `between` on its way from `from` to the first time that it's at `to`.
pub spec fn Track.passes(self, from: Int, between: Int, to: Int) -> Bool {
  if from <= to { from <= between < to } else { from <= between or @loop_start <= between < to }
}

// An endless run as a formula sees it. Each position's letter says which propositions are true.
pub spec data Word { track: Track, letters: [[Bool]] }

pub spec fn Word.has(self, at: Int, proposition: Int) -> Bool {
  opaque
  0 <= at < @letters.size and 0 <= proposition < @letters[at].size and @letters[at][proposition]
}

// Whether the formula is true of the run from this position on.
pub spec fn Word.satisfies(self, formula: Formula, at: Int) -> Bool {
  match formula {
    :proposition(index) => @has(at, index)
    :negation(inner) => not @satisfies(inner, at)
    :all(parts) => every part in parts { @satisfies(part, at) }
    :any(parts) => any part in parts { @satisfies(part, at) }
    :next(inner) => @satisfies(inner, @track.after(at))
    :until(left, right) => any goal in 0..@track.size {
      @track.reaches(at, goal) and @satisfies(right, goal) and every between in 0..@track.size {
        if @track.passes(at, between, goal) { @satisfies(left, between) }
      }
    }
  }
}

pub proof fn until_unrolls(word: Word, left: Formula, right: Formula, at: Int) {
  require 0 <= at < word.track.size
  claim word.satisfies(:until(left, right), at)
    == (word.satisfies(right, at)
      or (word.satisfies(left, at) and word.satisfies(:until(left, right), word.track.after(at))))
}

// A formula with no `next` can't tell a position from the next one, if their letters are the same.
pub proof fn repeat_is_unseen(word: Word, formula: Formula, at: Int) {
  spec then = word.track.after(at)

  require 0 <= at < word.track.size, formula.is_free_of_next()
  require every index: Size {
    if formula.mentions(index) { word.has(at, index) == word.has(then, index) }
  }

  claim word.satisfies(formula, at) == word.satisfies(formula, then)

  if formula is :negation(inner) { repeat_is_unseen(word, inner, at) }
  if formula is :all(parts) | :any(parts) {
    prove every part in parts { word.satisfies(part, at) == word.satisfies(part, then) } by {
      repeat_is_unseen(word, part, at)
    }
  }

  if formula is :until(left, right) {
    repeat_is_unseen(word, left, at)
    repeat_is_unseen(word, right, at)
  }
}
