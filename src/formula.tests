fn parsed(text: Str) -> Formula { parse(text, ["a", "b", "c", "notable", "node.1_up"], :run) }

fn refusal(text: Str, subject: Subject = :run) -> Text {
  _ = parse(text, ["a", "b"], subject) catch e { return "{e.column}: {e.message}" }
  "accepted"
}

test "operators bind as the README says" {
  (text, meaning) = each(
    ("a or b and c", "a or (b and c)"),
    ("a and b until c", "a and (b until c)"),
    ("not a until next b", "(not a) until (next b)"),
    ("a until b release c", "a until (b release c)"),
    ("a or b implies c", "(a or b) implies c"),
    ("a implies b implies c", "a implies (b implies c)"),
    ("always a implies eventually b", "(always a) implies (eventually b)"),
  )

  expect parsed(text) == parsed(meaning)
}

test "derived operators have their usual definitions" {
  expect parsed("a implies b") == parsed("not a or b")
  expect parsed("eventually a") == parsed("true until a")
  expect parsed("always a") == parsed("not eventually not a")
  expect parsed("a release b") == parsed("not (not a until not b)")
}

test "a name may begin with a keyword, and have dots and digits" {
  expect parsed(" notable\nand node.1_up ") == :all([:proposition(3), :proposition(4)])
}

test refusal {
  ""                     => "1: expected a proposition"
  "a and or b"           => "7: expected a proposition"
  "a and  bb"            => "8: the model has no proposition named bb"
  "not always a", :state => "5: only a temporal property can use always"
  "a until b", :state    => "3: only a temporal property can use until"
}

test "nothing may be left open or left over" {
  expect parsed(each("(a", "a)", "a b", "a && b")) fails scan.ParseError { .. }
}

test "a formula may be long, but not endlessly deep" {
  expect parsed("a and ".repeat(10_000) + "b").propositions().size == 10_001
  expect parsed("(".repeat(200) + "a" + ")".repeat(200)) == :proposition(0)
  nested = each("(", "not ", "a implies ", "a until ").repeat(10_000) + "a"
  expect refusal(nested).ends_with("the formula is nested too deeply")
}

test "next is noticed wherever it is" {
  expect parsed(each("next a", "not next a", "a and next a", "next a until b", "always next a"))
    .uses_next()
  expect not parsed("always (a implies b until c)").uses_next()
}
