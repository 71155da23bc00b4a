import ./formula as formulas
import ./model { Condition }

fn is_letter(letter: u8, wanted: u8) -> Bool { letter == wanted }

// Each letter names the proposition that's true at its position.
fn is_true(text: Str, prefix: Str, cycle: Str) -> Bool {
  var model = Model<u8> { initial: [] }
  for name in ["a", "b", "c"] {
    model.propositions[name] = Condition { holds: is_letter(_, name[0]) }
  }

  formula = formulas.parse(text, ["a", "b", "c"], :run)
  truths(model, concat([prefix, cycle]), prefix.size, formula)[0]
}

test is_true {
  "a and not b", "a", "b"                      => true
  "b or c", "a", "b"                           => false
  "next next next b", "a", "bc"                => true
  "next next next c", "a", "bc"                => false
  "a until b", "aa", "bc"                      => true
  "a until b", "ac", "b"                       => false
  "a until b", "", "a"                         => false
  "b release a", "", "a"                       => true
  "b release a", "a", "b"                      => false
  "always eventually a", "", "abb"             => true
  "always eventually a", "a", "bb"             => false
  "eventually always b", "ac", "b"             => true
  "eventually always b", "b", "bc"             => false
  "always (c implies (c until a))", "", "abcc" => true
}

test "until agrees with walking the run" (cells: List<(Bool, Bool)>, start: u8) {
  if cells.is_empty() { return }
  loop_start = Int(start) % cells.size
  found = until(cells.map(cell => cell.0), cells.map(cell => cell.1), loop_start)
  for from in 0..cells.size {
    run = cells[from..] + cells[loop_start..]
    decisive = run.first_where(((left, right)) => right or not left)
    expect found[from] == (decisive is some((_, right)) and right)
  }
}
