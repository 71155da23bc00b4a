// Finds what's wrong with two railway interlockings, and verifies a third and a leader election.
import interleave { Property }
import ./election
import ./railway { Design }

const budget = 1_000_000

fn check_railway(design: Design) {
  model = railway.model(design)
  no_collision = Property.invariant("not (on_line0 and on_line1)")
  Console.print("{design} signals, no collision: {interleave.check(model, no_collision, budget)}")

  no_starvation = Property.temporal("always (waiting0 implies eventually on_line0)", :weak)
  Console.print(
    "{design} signals, no endless wait: {interleave.check(model, no_starvation, budget)}"
  )
}

fn check_election() {
  model = election.model(7)
  others = List.filled_by(6, node => "leader{node}").join(" or ")
  elects = Property.temporal("eventually always leader6 and always not ({others})", :unfair)
  for reduce in [false, true] {
    Console.print(
      "the last of 7 nodes is elected: {interleave.check(model, elects, budget, reduce)}"
    )
  }
}

fn main() {
  for design in Design.all { check_railway(design) }
  check_election()
}
