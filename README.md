# interleave
A model checker for machines that exchange messages or share variables. You describe a system with your own state type and functions, and it explores every order in which the machines can move. It looks for broken invariants, deadlocks and failures of liveness, and gives one of three verdicts:

- `holds`, only after a complete search
- `violated`, with a counterexample that replays through your functions
- `out_of_budget`, which says nothing about the property

Add it to a program with `stet add DIR local/interleave`, where DIR is this folder.

## A first model
Two clerks each read a total, and write back one more. Can an update be lost?

```stet
import local/interleave { Condition, Model, Transition }

type Clerk = idle | has_read(Int) | done
data Office { total: Int = 0, clerks: [Clerk; 2] = [Clerk.idle; 2] }

// A transition lists the states that it can lead to, and lists none while it's disabled.
fn work(now: Office, me: Int) -> List<Office> {
  var after = copy now
  match now.clerks[me] {
    :idle => after.clerks[me] = :has_read(now.total)
    :has_read(total) => {
      after.total = total + 1
      after.clerks[me] = :done
    }
    :done => return []
  }

  [after]
}

fn counts_both(now: Office) -> Bool { now.total == 2 }

fn main() {
  var model = Model<Office> { initial: [Office {}] }
  for me in 0..2 {
    model.transitions.push(Transition { machine: "clerk{me}", name: "works", next: work(_, me) })
  }

  model.propositions["counted"] = Condition { holds: counts_both }
  report = interleave.check(model, :stops_only_when("counted"), 1_000_000)
  Console.print("{report}")
}
```
```text
violated (12 states, with reduction)
  start: Office { total: 0, clerks: [idle, idle] }
  clerk0 works: Office { total: 0, clerks: [has_read(0), idle] }
  clerk1 works: Office { total: 0, clerks: [has_read(0), has_read(0)] }
  clerk0 works: Office { total: 1, clerks: [done, has_read(0)] }
  clerk1 works: Office { total: 1, clerks: [done, done] }
```

A state can be any type that could be a Map's key. For messages, keep a `Channel<Message>` in it, which is a bounded queue with `send` and `receive`. demo/main.stet is a longer program, which checks a railway interlocking and a leader election.

## Properties
`check(model, property, budget, reduce = true)` returns a `Report`, with the `verdict`, the number of `states` stored, and whether `reduction` was used. It fails with a `ModelError` for a mistake such as a misspelled name.

| Property | It holds if |
|-|-|
| `:no_deadlock` | Some machine can move in every reachable state. |
| `:stops_only_when("done")` | The formula is true in every reachable state where no machine can move. |
| `:invariant("not (a and b)")` | The formula is true in every reachable state. |
| `:temporal("always (a implies eventually b)", :weak)` | The formula is true of every fair run. A run that stops stays in its last state forever. |

A formula is made of `true`, `false`, the model's propositions, parentheses and these operators, from the tightest to the loosest. Only `:temporal` takes `next`, `always`, `eventually`, `until` and `release`.

1. `not`, `next`, `always`, `eventually`
2. `until` and `release`, which group to the right. `a until b` needs b to happen. `a release b` needs b up to and including the first a, or else forever.
3. `and`
4. `or`
5. `implies`, which groups to the right

Fairness is `:unfair`, `:weak`, or `:weak_for(["server"])` for just some machines. Weak fairness leaves out the runs in which, from some point on, a machine can always move and never does.

A `Counterexample` has a `start`, a `path` of steps, and an `ending`: `:bad_state` for the first three properties, and `:repeats(steps)` or `:stuck` for a temporal one. `replay(model, property, counterexample)` fails with a `Flaw` unless it still breaks the property, so you can try it on a model that you've mended. For an invariant, any of the run's states may be the bad one, including its start, but every step still has to be possible and the ending has to be `:bad_state`.

## Reduction
Partial-order reduction skips orders that can't matter. In the demo's election, it stores 37 states in place of 2,861. It needs you to name the parts of the state in `model.variables`, with no two overlapping, and to say what touches them, as demo/election.stet does:

- A transition's `touches` is a `Footprint` of what its `next` `reads` and `writes`.
- For a channel, `sends` and `receives` reduce more than `writes`. They promise that the transition only adds at the back, or only takes from the front. The whole transition may be disabled for want of room or of a message, but nothing else that it does may depend on how full the channel is. So one that drops a message only when there's no room has to say `writes`.
- A transition whose `receives` names two or more different variables is taken to write every variable in its `receives` and its `sends`, and promises no more than if it listed them under `writes`. So a server may take from whichever inbox has a message, like a `select`. A name given twice counts once.
- No other footprint is taken that way, so a relay and a broadcast keep their reduction. **A choice between channels to send to, or between one receive and a send, still has to say `writes`,** or be split into a transition for each channel.
- A proposition has `reads`, and so does each of a transition's `guards`, which are conditions that have to be true for it to move. Making "this machine is at this step" the first guard often reduces much more than testing it in `next`.

Whatever has no declaration is taken to touch everything, which is always safe. **A declaration that leaves something out can give a false `holds`,** and nothing detects that, so compare with `reduce: false` on a small instance. Reduction turns itself off under fairness and for a formula that uses `next`.

Reduction has costs that the budget doesn't count. It keeps two bits or more for each pair of transitions, which is 100 MB for 20,000. And with thousands of transitions, each state can take several times as long. So pass `reduce: false` for such a model if it saves no states.

## The budget
The budget is the most states that a search may store, from 0 to 2^32 - 1. A temporal search pairs each state with a formula's automaton, and may store that many pairs, and that many of the automaton's edges, too. The edges that it's still working out have to fit as well. So it can need a budget of several times the model's states, especially under fairness.

Some formulas need far more. Each assumption like `eventually always a`, or `always eventually a implies always eventually b`, multiplies the automaton's size. Nine of the second kind took 12 seconds and 365 MB on a model of 18 states.

A temporal counterexample has to loop or stop, so on a model with endless states `:temporal("always a", :unfair)` may run out of budget where `:invariant("a")` finds the fault.

Whole states are kept, and not just hashes. Ten million states of 8 bytes, with 7 moves each, took 6 seconds and 370 MB for a deadlock search, and 13 seconds and 1.8 GB for a temporal one, which also keeps the moves. The budget doesn't count those, so 10,000 states with 10,000 moves each took 1 GB.

## What's proved, and what isn't
The proofs are checked for the state types and functions of the demo, and cover calls that return. They begin once a formula has been parsed. src/meaning.stet says what it means for a property to be true, and src/word.stet what a temporal formula means.

**Proved**
- If one of the first three properties `holds`, then no run of any length reaches a state that breaks it.
- If a temporal formula `holds`, then it's true of every fair run that ends in a loop or stops, however long. In a model with finitely many states, that makes it true of all fair runs, but that last step is the textbook's and isn't proved here. In a model with endless states, nothing is proved of the runs that never repeat.
- Both are so with reduction too, if the declarations are honest. So a search with reduction and one without can't contradict each other, whatever their budgets.
- A transition that receives from several channels has to do no more to be honest than if it listed all its channels under `writes`: it may conflict with, enable and change just the same things. That the two get the very same report is only tested.
- Reduction is off under fairness, for a formula that uses `next`, and with `reduce: false`.
- `replay` accepts a run exactly if it's a true counterexample: it starts in an initial state, takes only steps that your functions list, and breaks the property. For an invariant, that means that one of its states is bad, and for `:no_deadlock` and `:stops_only_when`, that its last state is. Its loop closes and is fair to each machine that you asked for, and a `:stuck` run is stuck. If there is such a run, the property is false.
- `replay` never says that a run doesn't break an invariant when one of its states does.
- A counterexample that `check` gives for one of the first three properties ends in a bad state.
- The number of states that a report gives is within the budget. So are the stored pairs of a temporal search, and its automaton's stored edges. The moves that it keeps, and the memory that it needs while it builds edges, aren't covered.
- A question is refused if its model has no initial state, a machine has two transitions of one name, a proposition's name isn't usable, or a declaration or `:weak_for` names something that the model doesn't have.
- A channel keeps its messages in order and within its capacity, and a send and a receive that can both go give the same result in either order.

**Supposed:** that your declarations are honest, as src/honesty.stet defines it. In each reachable state, a step changes no guard or proposition, and enables no transition, unless it's declared to change something that they touch. And two enabled transitions that don't conflict by their declarations can go in either order, with the same results. A model that declares nothing is proved to be honest. That a truthful `Footprint` is enough is only tested, on the random systems and the demo's election.

**Checked on every call:** `check` replays each counterexample before it returns it, with no use of the automaton, and panics if that fails. So a `violated` is always right, but that it never comes to that panic is only tested.

**Only tested**
- That a formula's text is parsed as described above, that a mistaken one is refused, and which names are usable. Random formulas with few parentheses are compared with a separate, slow checker (tests/reference.tests).
- That a search ends, and gives a verdict whenever its budget is enough. The proofs would let it always answer `out_of_budget`. Thousands of random systems are compared with that checker, with reduction on and off, and with budgets that are too small. Some relay messages between two channels, some choose between two inboxes, and some have over a hundred transitions and variables.
- That a search stays quick on a state with 100,000 moves, and that reduction is quick to prepare for 20,000 transitions.
- Which `Flaw` a run is refused with, apart from what's proved above.
- That a sound question is accepted, that reduction saves states, and that without it a safety counterexample is as short as can be.
