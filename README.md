# interleave
A model checker for machines that exchange messages or share variables. You describe a system with your own state type and functions, and it explores every order in which the machines can move. It looks for broken invariants, deadlocks and failures of liveness, and gives one of these verdicts:

- `holds`, only after a complete search
- `violated`, with a counterexample that replays through your functions
- `out_of_budget`, which says nothing about the property
- `cut_short`, only if you kept the search `within` a formula, and no counterexample stays within it

Add it to a program with `stet add DIR local/interleave`, where DIR is this folder.

## A first model
Two clerks each read a total, and write back one more. Can an update be lost?

```stet
import local/interleave { Condition, Model, Transition }

type Clerk = idle | has_read(Int) | done
data Office { total: Int = 0, clerks: [Clerk; 2] = [Clerk.idle; 2] }

// A transition lists the states that it can lead to, and lists none while it's disabled.
fn work(now: Office, me: Int) -> List<Office> {
  var after = copy now
  match now.clerks[me] {
    :idle => after.clerks[me] = :has_read(now.total)
    :has_read(total) => {
      after.total = total + 1
      after.clerks[me] = :done
    }
    :done => return []
  }

  [after]
}

fn counts_both(now: Office) -> Bool { now.total == 2 }

fn main() {
  var model = Model<Office> { initial: [Office {}] }
  for me in 0..2 {
    model.transitions.push(Transition { machine: "clerk{me}", name: "works", next: work(_, me) })
  }

  model.propositions["counted"] = Condition { holds: counts_both }
  report = interleave.check(model, :stops_only_when("counted"), 1_000_000)
  Console.print("{report}")
}
```
```text
violated (12 states, with reduction)
  start: Office { total: 0, clerks: [idle, idle] }
  clerk0 works: Office { total: 0, clerks: [has_read(0), idle] }
  clerk1 works: Office { total: 0, clerks: [has_read(0), has_read(0)] }
  clerk0 works: Office { total: 1, clerks: [done, has_read(0)] }
  clerk1 works: Office { total: 1, clerks: [done, done] }
```

A state can be any type that could be a Map's key. For messages, keep a `Channel<Message>` in it, which is a bounded queue with `send` and `receive`. demo/main.stet is a longer program, which checks a railway interlocking and a leader election.

## Properties
`check(model, property, budget, reduce = true, within = none)` returns a `Report`, with the `verdict`, the number of `states` stored, whether `reduction` was used, and your `within`. It fails with a `ModelError` for a mistake such as a misspelled name.

| Property | It holds if |
|-|-|
| `:no_deadlock` | Some machine can move in every reachable state. |
| `:stops_only_when("done")` | The formula is true in every reachable state where no machine can move. |
| `:invariant("not (a and b)")` | The formula is true in every reachable state. |
| `:temporal("always (a implies eventually b)", :weak)` | The formula is true of every fair run. A run that stops stays in its last state forever. |

A formula is made of `true`, `false`, the model's propositions, parentheses and these operators, from the tightest to the loosest. Only `:temporal` takes `next`, `always`, `eventually`, `until` and `release`.

1. `not`, `next`, `always`, `eventually`
2. `until` and `release`, which group to the right. `a until b` needs b to happen. `a release b` needs b up to and including the first a, or else forever.
3. `and`
4. `or`
5. `implies`, which groups to the right

A `Counterexample` has a `start`, a `path` of steps, and an `ending`: `:bad_state` for the first three properties, and `:repeats(steps)` or `:stuck` for a temporal one. `replay(model, property, counterexample)` fails with a `Flaw` unless it still breaks the property, so you can try it on a model that you've mended. For an invariant, any of the run's states may be the bad one, including its start, but every step still has to be possible and the ending has to be `:bad_state`.

### Where your functions have to work
A panic in one of your functions stops the check, with no report.

- An invariant check tests the invariant first, and calls no transition or guard in a state that breaks it. So if your invariant says that an index is in range, a transition may simply use that index. `replay` still tries every step of the run that you give it, even one from a bad state.
- A deadlock check calls your transitions and guards in the states that it stores, **so they have to work in a state where `within` is false.** That's how it tells whether the state is really stuck.
- In any part of a formula that has no temporal operator, `and`, `or` and `implies` go from left to right and stop once the answer is known, in `check` and in `replay`. So `always (nonempty implies head_ok)` never calls `head_ok` on an empty channel.
- **Across a temporal operator, nothing is promised.** `always (nonempty implies eventually head_ok)` may call `head_ok` in any state, so guard it inside, as in `eventually (nonempty and head_ok)`.

## Fairness
Most systems have runs in which some machine simply never gets to move. Fairness says which runs a temporal property needn't be true of. Assume as little as you can, and only what the real system guarantees, since a `holds` says nothing of the runs that you left out.

| Fairness | Choose it when |
|-|-|
| `:unfair` | The property should hold however the machines are scheduled. The others turn reduction off. |
| `:weak` | No machine that stays able to move waits forever, as under any ordinary scheduler. |
| `:weak_for(["server"])` | That's so of just some machines. A user, say, may never act. |
| `:strong` | A machine also moves if it only gets a chance again and again, as when it competes for a fair lock. |
| `:assuming(list)` | Machines differ, or it matters which of a machine's transitions is taken, as on a lossy link. |

Here a sender tries until its message arrives, and a link may lose any message:

```stet
import local/interleave { Assumption, Condition, Fairness, Model, Transition }

type Message = unsent | in_flight | arrived

fn goes(now: Message, from: Message, to: Message) -> List<Message> {
  if now == from { [to] } else { [] }
}

fn has_arrived(now: Message) -> Bool { now is :arrived }

fn main() {
  var model = Model<Message> { initial: [:unsent] }
  model.transitions = [
    Transition { machine: "sender", name: "sends", next: goes(_, :unsent, :in_flight) },
    Transition { machine: "link", name: "delivers", next: goes(_, :in_flight, :arrived) },
    Transition { machine: "link", name: "loses", next: goes(_, :in_flight, :unsent) },
  ]

  model.propositions["arrived"] = Condition { holds: has_arrived }
  delivery = Assumption.strong(:group([("link", "delivers")]))
  for fairness in [Fairness.strong, :assuming([delivery])] {
    report = interleave.check(model, :temporal("eventually arrived", fairness), 1_000_000)
    Console.print("{report}")
  }
}
```
```text
violated (3 states, without reduction, because of fairness)
  start: unsent
  and then again and again:
  sender sends: in_flight
  link loses: unsent
holds (3 states, without reduction, because of fairness)
```

`:weak` and `:strong` aren't enough, since a link that loses every message is still moving. Nor is a weak assumption on `delivers`, which is disabled after each loss. It takes a strong one, on `delivers` alone. **Nothing is assumed of which outcome a transition chooses,** so delivery and loss have to be separate transitions.

`:assuming(list)` judges only the runs that keep every assumption in the list. An `Assumption` is `:weak(who)` or `:strong(who)`, and `:strong` by itself is short for `:assuming([:strong(:each_machine)])`.

| `Who` | Its group of transitions |
|-|-|
| `:machine("link")` | All of that machine's |
| `:group([("a", "left"), ("b", "right")])` | These (machine, transition) pairs, as one group |
| `:each_machine`, `:each_transition` | A separate assumption for each, in the order of the model's transitions |

A group is enabled in a state where any of its transitions can move, and it moves in a step that names one of them. A run neglects a weak assumption if, from some point on, the group is always enabled and never moves. It neglects a strong one if the group is enabled again and again, and from some point on never moves. A run that stops keeps every assumption. Groups may overlap, repeats change nothing, and `:assuming([])` is the same as `:unfair`.

A counterexample's loop keeps every assumption, so it may visit a state twice. `replay` holds a saved run to the same rules, so you can try a starvation that you found under `:weak` against stronger assumptions. It refuses an unfair loop with `:neglects(assumption)`, which is the first neglected one in your list. There `:each_machine` becomes the `:machine`, and `:each_transition` a `:group` of one. Under `:weak` and `:weak_for`, the flaw is `:unfair_to(machine)`.

Both `check` and `replay` refuse the first `:unknown_machine`, `:unknown_transition` or `:empty_group` in the list, after any mistake in the model or the formula.

## Reduction
Partial-order reduction skips orders that can't matter. In the demo's election, it stores 37 states in place of 2,861. It needs you to name the parts of the state in `model.variables`, with no two overlapping, and to say what touches them, as demo/election.stet does:

- A transition's `touches` is a `Footprint` of what its `next` `reads` and `writes`.
- For a channel, `sends` and `receives` reduce more than `writes`. They promise that the transition only adds at the back, or only takes from the front. The whole transition may be disabled for want of room or of a message, but nothing else that it does may depend on how full the channel is. So one that drops a message only when there's no room has to say `writes`.
- A transition whose `receives` names two or more different variables is taken to write every variable in its `receives` and its `sends`, and promises no more than if it listed them under `writes`. So a server may take from whichever inbox has a message, like a `select`. A name given twice counts once.
- No other footprint is taken that way, so a relay and a broadcast keep their reduction. **A choice between channels to send to, or between one receive and a send, still has to say `writes`,** or be split into a transition for each channel.
- A proposition has `reads`, and so does each of a transition's `guards`, which are conditions that have to be true for it to move. Making "this machine is at this step" the first guard often reduces much more than testing it in `next`.

Whatever has no declaration is taken to touch everything, which is always safe. **A declaration that leaves something out can give a false `holds`,** and nothing detects that, so compare with `reduce: false` on a small instance. Reduction turns itself off under fairness and for a formula that uses `next`.

A reduced search can spend its whole budget on one machine, such as an endless clock, and put off a fault that's one step from the start. So if an invariant's search runs out of budget, `check` searches again without reduction, on the same budget. If that finds a fault, you get its report, which says "without reduction" and whose `reduction` is `:off_for_budget`. Otherwise you get the first `out_of_budget`, after the time of both searches.

Reduction takes time in each state, which the budget doesn't count. These models have thousands of transitions, and it saves them no states:

| Model | With reduction | With `reduce: false` |
|-|-|-|
| A table of 10,000 transitions, with 5,000 states | 2 s | 0.8 s |
| A table of 20,000, with 10,000 states | 9 s | 3.7 s |
| A counter beside 1,000 idle machines, with 20,000 states | 1.5 s | 0.6 s |
| The same beside 2,000 | 3 s | 1.2 s |

Other mixtures of 4,000 transitions, declared in many ways, took up to about seven times as long. It's far worse if many enabled transitions that are independent of each other all depend on many disabled ones. A thousand idle machines that read a variable, beside a thousand disabled transitions that write it, took 300 times as long. So pass `reduce: false` for such a model if it saves no states.

## The budget
The budget is the most states that a search may store, from 0 to 2^32 - 1. A temporal search pairs each state with a formula's automaton, and may store that many pairs, and that many of the automaton's edges, too. The edges that it's still working out have to fit as well. So it can need a budget of several times the model's states, especially under weak fairness, where each group can add as many pairs again.

A check with a strong assumption explores everything before it answers, so it may give `out_of_budget` where a larger budget finds a violation. The budget that it needs is the same however many assumptions there are. Twelve machines that share a lock, with 28,672 states, took 0.1 seconds under 36 strong assumptions. Seventeen, with 1.2 million states, took 7 seconds and 900 MB. It also keeps every move between pairs, which the budget doesn't count, and it panics if there are more than 2^30 of those, which would take over 16 GB.

Some formulas need far more. Each premise like `eventually always a`, or `always eventually a implies always eventually b`, multiplies the automaton's size. Nine of the second kind took 12 seconds and 365 MB on a model of 18 states. So state fairness with `:assuming`, and not in the formula.

A temporal counterexample has to loop or stop, so on a model with endless states `:temporal("always a", :unfair)` may run out of budget where `:invariant("a")` finds the fault.

Whole states are kept, and not just hashes. Ten million states of 8 bytes, with 7 moves each, took 6 seconds and 370 MB for a deadlock search, and 13 seconds and 1.8 GB for a temporal one, which also keeps the moves. The budget doesn't count those, so 10,000 states with 10,000 moves each took 1 GB.

## Keeping a search to the small cases
A temporal search can follow an endless counter until its budget is gone, and miss a fault that's one step from the start. `within` says how far to go. It's a formula with no temporal operators, like an invariant's, and the search takes no step from a state where it's false. Here a client may retry forever:

```stet
import local/interleave { Condition, Model, Property, Transition }

type Status = trying | done | hung
data Client { status: Status = :trying, retries: Int = 0 }

fn attempt(now: Client, status: Status, added: Int) -> List<Client> {
  if now.status is :trying { [Client { status, retries: now.retries + added }] } else { [] }
}

fn is_done(now: Client) -> Bool { now.status is :done }

fn has_few(now: Client) -> Bool { now.retries < 3 }

fn has_many(now: Client) -> Bool { now.retries > 100 }

fn main() {
  var model = Model<Client> { initial: [Client {}] }
  model.transitions = [
    Transition { machine: "client", name: "retries", next: attempt(_, :trying, 1) },
    Transition { machine: "client", name: "succeeds", next: attempt(_, :done, 0) },
    Transition { machine: "client", name: "hangs", next: attempt(_, :hung, 0) },
  ]

  model.propositions["done"] = Condition { holds: is_done }
  model.propositions["few"] = Condition { holds: has_few }
  model.propositions["many"] = Condition { holds: has_many }
  finishes = Property.temporal("eventually done", :unfair)
  Console.print("{interleave.check(model, finishes, 1_000_000)}")
  for property in [finishes, :invariant("not many")] {
    report = interleave.check(model, property, 1_000_000, within: "few")
    Console.print("{report}")
  }
}
```
```text
unknown, as the budget ran out (1,000,000 states, with reduction)
violated (10 states, with reduction, within few)
  start: Client { status: trying, retries: 0 }
  client retries: Client { status: trying, retries: 1 }
  client retries: Client { status: trying, retries: 2 }
  client hangs: Client { status: hung, retries: 2 }
  and then no machine can move
unknown, as the search was cut short (10 states, with reduction, within few)
```

It works with every property and fairness. With enough budget, you get `violated` whenever some counterexample has `within` true in all of its states. **`cut_short` isn't a success.** It says that there's no such counterexample, but that the search stopped somewhere, so the property may still be false, as `not many` is here. A larger budget won't change it. You only get `holds` if `within` never stopped the search, and then it means as much as ever.

- A state where `within` is false is still stored, and counts toward the budget. It can break an invariant, and it's a deadlock if no machine could really move there, but never just because the search stopped. So a deadlock check calls your transitions there.
- Fairness is judged on the whole model, so a transition that leads outside still counts as enabled. Every counterexample is a true one, and `replay` takes no `within`.
- Reduction stays on, and keeps the changes to the formula's propositions in order. So give those their `reads`, or it will save little.
- A mistake in the formula, including empty text, is refused with `:bad_formula`, after any other mistake.

## What's proved, and what isn't
The proofs are checked for the state types and functions of the demo, and cover calls that return. They begin once a property's formula and `within` have been parsed. src/meaning.stet says what it means for a property to be true, and src/word.stet what a temporal formula means.

**With reduction, which is on by default, a `holds` or a `cut_short` is only proved right if your declarations are honest.** Under a strong assumption, both are only tested.

**Proved**
- If an invariant, `:no_deadlock` or `:stops_only_when` `holds`, then no run of any length reaches a state that breaks it, with or without `within`.
- If a temporal formula `holds`, then it's true of every fair run that ends in a loop or stops, however long, with or without `within`. In a model with finitely many states, that makes it true of all fair runs, but that last step is the textbook's and isn't proved here. In a model with endless states, nothing is proved of the runs that never repeat.
- One search never says `holds` where another says `violated`, whatever their budgets, and whether or not either is reduced.
- If an invariant check is `violated` with `reduce: false`, then with honest declarations it's `violated` with reduction too, on the same budget.
- If an invariant or a deadlock check is `cut_short`, then every path to a bad state takes a step from a state where `within` is false.
- If a temporal check is `cut_short`, then the formula is true of every fair run that loops or stops with `within` true throughout. There may be no such run, as when a clock has to keep ticking. Then even `always a` is `cut_short` though `a` is false inside, so check that as an invariant.
- Declaring `receives` for several channels promises just what listing all the transition's channels under `writes` does. That the two get the very same report is only tested.
- Reduction is off if runs have to be fair to anything, for a formula that uses `next`, and with `reduce: false`.
- `replay` accepts a run exactly if it's a true counterexample: it starts in an initial state, takes only steps that your functions list, and breaks the property. For an invariant, that means that one of its states is bad, and for `:no_deadlock` and `:stops_only_when`, that its last state is. Its loop closes and keeps all the fairness that you asked for, weak or strong, and a `:stuck` run is stuck. If there is such a run, the property is false.
- `replay` never says that a run doesn't break an invariant when one of its states does.
- A counterexample that `check` gives for an invariant or a deadlock ends in a bad state.
- The search for a broken invariant calls no transition or guard in a state that breaks it. That the replay of its counterexample doesn't either is only tested.
- The number of states that a report gives is within the budget. So are the stored pairs of a temporal search, and its automaton's stored edges. That the report's number is the true count is only tested. The moves that a temporal search keeps, and the memory that it needs while it builds edges, aren't covered.
- A question is refused if its model has no initial state, a machine has two transitions of one name, a proposition's name isn't usable, a declaration, `:weak_for` or an assumption names something that the model doesn't have, or a group is empty.
- A channel keeps its messages in order and within its capacity, and a send and a receive that can both go give the same result in either order.

**Supposed:** that your declarations are honest, as src/honesty.stet defines it. In each reachable state, a step changes no guard or proposition, and enables no transition, unless it's declared to change something that they touch. And two enabled transitions that don't conflict by their declarations can go in either order, with the same results. A model that declares nothing is proved to be honest. That a truthful `Footprint` is enough is only tested, on the random systems and the demo's election.

**Checked on every call:** `check` replays each counterexample before it returns it, with no use of the automaton, and panics if that fails. So a `violated` is always right, but that it never comes to that panic is only tested.

**Only tested**
- **That a `holds` is true under a strong assumption,** including `:strong`. Thousands of random systems with random assumptions are compared with a separate, slow checker, which tries every set of strong groups that a run could stay away from (tests/assumed_agreement.tests).
- That a search takes no step from a state where `within` is false, and is only `cut_short` if it reached one. Also, that a `cut_short` under a strong assumption has missed no counterexample that stays within the formula. Thousands of random systems are compared with the slow checker, with reduction on and off (tests/within_agreement.tests).
- That dozens of strong assumptions stay quick, and that repeating one in `:assuming` takes nothing from the budget.
- That a formula's text, including `within`'s, is parsed as described above, that a mistaken one is refused, and which names are usable. Parsing includes rewriting `always`, `eventually`, `release` and `implies` in terms of the other operators. Random formulas with few parentheses are compared with the slow checker (tests/reference.tests).
- That a part of a formula with no temporal operator stops once its answer is known. Thousands of random formulas are checked and replayed with propositions that panic wherever they shouldn't be called (tests/formulas.tests).
- That a search ends, and gives a verdict whenever its budget is enough. The proofs would let it always answer `out_of_budget`. Thousands of random systems are compared with that checker, with reduction on and off, and with budgets that are too small. Some relay messages between two channels, some choose between two inboxes, and some have over a hundred transitions and variables. All of them are finite. **A search can follow an endless counter past any budget,** and miss a fault that's one step from the start. That can happen to any temporal search, and to a deadlock search with reduction. So bound every counter with `within`, or check an invariant.
- That a search stays quick on a state with 100,000 moves, and that an invariant check does once its budget is full. Also that reduction is quick to prepare for 20,000 transitions, and takes under ten times as long as none on the models in test/many_transitions.stet.
- Which mistake a question is refused with, and which `Flaw` a run is, apart from what's proved above.
- That a sound question is accepted, that reduction saves states, and that without it a safety counterexample is as short as can be.
