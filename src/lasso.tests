import ./formula as formulas

// Each letter names the proposition that's true at its position.
fn is_true(text: Str, prefix: Str, cycle: Str) -> Bool {
  letters = prefix + cycle
  lasso = Lasso { size: letters.size, loop_start: prefix.size }
  formula = formulas.parse(text, ["a", "b", "c"], :run)
  lasso.truths(formula, (at, index) => Int(letters[at] - 'a') == index)[0]
}

test is_true {
  "a and not b", "a", "b"                      => true
  "b or c", "a", "b"                           => false
  "next next next b", "a", "bc"                => true
  "next next next c", "a", "bc"                => false
  "a until b", "aa", "bc"                      => true
  "a until b", "ac", "b"                       => false
  "a until b", "", "a"                         => false
  "b release a", "", "a"                       => true
  "b release a", "a", "b"                      => false
  "always eventually a", "", "abb"             => true
  "always eventually a", "a", "bb"             => false
  "eventually always b", "ac", "b"             => true
  "eventually always b", "b", "bc"             => false
  "always (c implies (c until a))", "", "abcc" => true
}

test "until agrees with walking the run" (cells: List<(Bool, Bool)>, start: u8) {
  if cells.is_empty() { return }
  lasso = Lasso { size: cells.size, loop_start: Int(start) % cells.size }
  truths = lasso.until(cells.map(cell => cell.0), cells.map(cell => cell.1))
  for from in 0..cells.size {
    run = cells[from..] + cells[lasso.loop_start..]
    decisive = run.first_where(((left, right)) => right or not left)
    expect truths[from] == (decisive is some((_, right)) and right)
  }
}
