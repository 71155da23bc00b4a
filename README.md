# interleave
A model checker for machines that exchange messages or share variables. You describe a system with your own state type and functions, and it explores every order in which the machines can move. It looks for broken invariants, deadlocks and failures of liveness, and gives one of three verdicts:

- `holds`, only after a complete search
- `violated`, with a counterexample that replays through your functions
- `out_of_budget`, which says nothing about the property

Add it to a program with `stet add DIR local/interleave`, where DIR is this folder.

## A first model
Two clerks each read a total, and write back one more. Can an update be lost?

```stet
import local/interleave { Condition, Model, Transition }

type Clerk = idle | has_read(Int) | done
data Office { total: Int = 0, clerks: [Clerk; 2] = [Clerk.idle; 2] }

// A transition lists the states that it can lead to, and lists none while it's disabled.
fn work(now: Office, me: Int) -> List<Office> {
  var after = copy now
  match now.clerks[me] {
    :idle => after.clerks[me] = :has_read(now.total)
    :has_read(total) => {
      after.total = total + 1
      after.clerks[me] = :done
    }
    :done => return []
  }

  [after]
}

fn counts_both(now: Office) -> Bool { now.total == 2 }

fn main() {
  var model = Model<Office> { initial: [Office {}] }
  for me in 0..2 {
    model.transitions.push(Transition { machine: "clerk{me}", name: "works", next: work(_, me) })
  }

  model.propositions["counted"] = Condition { holds: counts_both }
  report = interleave.check(model, :stops_only_when("counted"), 1_000_000)
  Console.print("{report}")
}
```
```text
violated (12 states, with reduction)
  start: Office { total: 0, clerks: [idle, idle] }
  clerk0 works: Office { total: 0, clerks: [has_read(0), idle] }
  clerk1 works: Office { total: 0, clerks: [has_read(0), has_read(0)] }
  clerk0 works: Office { total: 1, clerks: [done, has_read(0)] }
  clerk1 works: Office { total: 1, clerks: [done, done] }
```

A state can be any type that could be a Map's key. For messages, keep a `Channel<Message>` in it, which is a bounded queue with `send` and `receive`. demo/main.stet is a longer program, which checks a railway interlocking and a leader election.

## Properties
`check(model, property, budget, reduce = true)` returns a `Report`, with the `verdict`, the number of `states` stored, and whether `reduction` was used. It fails with a `ModelError` for a mistake such as a misspelled name.

| Property | It holds if |
|-|-|
| `:no_deadlock` | Some machine can move in every reachable state. |
| `:stops_only_when("done")` | The formula is true in every reachable state where no machine can move. |
| `:invariant("not (a and b)")` | The formula is true in every reachable state. |
| `:temporal("always (a implies eventually b)", :weak)` | The formula is true of every fair run. A run that stops stays in its last state forever. |

A formula is made of `true`, `false`, the model's propositions, parentheses and these operators, from the tightest to the loosest. Only `:temporal` takes `next`, `always`, `eventually`, `until` and `release`.

1. `not`, `next`, `always`, `eventually`
2. `until` and `release`, which group to the right. `a until b` needs b to happen. `a release b` needs b up to and including the first a, or else forever.
3. `and`
4. `or`
5. `implies`, which groups to the right

Fairness is `:unfair`, `:weak`, or `:weak_for(["server"])` for just some machines. Weak fairness leaves out the runs in which, from some point on, a machine can always move and never does.

A `Counterexample` has a `start`, a `path` of steps, and an `ending`: `:bad_state` for the first three properties, and `:repeats(steps)` or `:stuck` for a temporal one. `replay(model, property, counterexample)` fails with a `Flaw` unless it still breaks the property, so you can try it on a model that you've mended.

## Reduction
Partial-order reduction skips orders that can't matter. In the demo's election, it stores 37 states in place of 2,861. It needs you to name the parts of the state in `model.variables`, and to say what touches them, as demo/election.stet does:

- A transition's `touches` is a `Footprint` of what its `next` `reads` and `writes`.
- For a channel, `sends` and `receives` reduce more than `writes`. They promise that the transition only adds at the back, or only takes from the front. It may be disabled for want of room or of a message, but nothing else that it does may depend on how full the channel is. One that drops a message only when there's no room has to say `writes`.
- A proposition has `reads`, and so does each of a transition's `guards`, which are conditions that have to be true for it to move. Making "this machine is at this step" the first guard often reduces much more than testing it in `next`.

Whatever has no declaration is taken to touch everything, which is always safe. **A declaration that leaves something out can give a false `holds`,** and nothing detects that, so compare with `reduce: false` on a small instance. Reduction turns itself off under fairness and for a formula that uses `next`.

## The budget
The budget is the most states that a search may store, from 0 to 2^32 - 1. A temporal search pairs each state with a formula's automaton, and may store that many pairs, and that many of the automaton's edges, too. So it can need a budget of several times the model's states, especially under fairness.

Whole states are kept, and not just hashes. Ten million states of 8 bytes, with 7 moves each, took 6 seconds and 370 MB for a deadlock search, and 13 seconds and 1.8 GB for a temporal one, which also keeps the moves.

## What's proved, and what isn't
The proofs are checked for the state types and functions of the demo, and cover calls that return.

**Proved**
- With `reduce: false`, if one of the first three properties `holds`, then no run of any length reaches a state that breaks it. Parsing the formula and evaluating it in a state are only tested.
- The number of states that a report gives is within the budget, and no store of states or pairs outgrows the budget that it was given.
- A run that passes replay starts in an initial state, and takes only steps that your functions list. Its loop closes, and each machine that it has to be fair to moves or is disabled somewhere in that loop. That it breaks the formula, and that a `:stuck` run is stuck, are only tested.
- A channel keeps its messages in order and within its capacity, and a send and a receive that can both go give the same result in either order.
- Two steps inside the searches: a stubborn set has all that its members are recorded as needing, and counting off an automaton's and fairness's goals skips none.

**Checked on every call:** `check` replays each counterexample before it returns it, with no use of the automaton, and panics if that fails.

**Only tested**
- That a temporal `holds` is right, with or without fairness, and that reduction keeps every verdict. Thousands of random systems are compared with a separate, slow checker (tests/reference.tests), with reduction on and off, and with budgets that are too small.
- That a search gives a verdict whenever its budget is enough, and that replay accepts every true counterexample.
- That a mistaken model or formula is refused.
