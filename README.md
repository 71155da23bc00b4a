# interleave
This package finds the bugs that only appear when several machines take their steps in an unlucky order. You describe a system, such as a protocol or a railway interlocking, with your own state type and functions. The checker then explores every order in which its machines can move, and looks for broken invariants, deadlocks, and things that should happen and never do. It either tells you that your property holds, shows you a run that breaks it, or says that it couldn't finish.

## Running a check
Add the package to a program with `stet add DIR local/interleave`, where DIR is this folder. Then put this example in the program's src/main.stet, and run `stet run`. Two clerks each read a total and write back one more, and the check asks whether an update can be lost.

```stet
import local/interleave { Condition, Model, Transition }

type Clerk = idle | has_read(Int) | done
data Office { total: Int = 0, clerks: [Clerk; 2] = [Clerk.idle; 2] }

// A transition lists the states that it can lead to, and lists none while it's disabled.
fn work(now: Office, me: Int) -> List<Office> {
  var after = copy now
  match now.clerks[me] {
    :idle => after.clerks[me] = :has_read(now.total)
    :has_read(total) => {
      after.total = total + 1
      after.clerks[me] = :done
    }
    :done => return []
  }

  [after]
}

fn counts_both(now: Office) -> Bool { now.total == 2 }

fn main() {
  var model = Model<Office> { initial: [Office {}] }
  for me in 0..2 {
    model.transitions.push(Transition { machine: "clerk{me}", name: "works", next: work(_, me) })
  }

  model.propositions["counted"] = Condition { holds: counts_both }
  report = interleave.check(model, :stops_only_when("counted"), 1_000_000)
  Console.print("{report}")
}
```
```text
violated (12 states, with reduction)
  start: Office { total: 0, clerks: [idle, idle] }
  clerk0 works: Office { total: 0, clerks: [has_read(0), idle] }
  clerk1 works: Office { total: 0, clerks: [has_read(0), has_read(0)] }
  clerk0 works: Office { total: 1, clerks: [done, has_read(0)] }
  clerk1 works: Office { total: 1, clerks: [done, done] }
```

The report shows how: both clerks read 0 before either of them writes.

A `Model` has the initial states, the transitions that each machine can take, and named propositions, which are true or false of a state. A state can be any type that could be a Map's key. For messages, keep a `Channel<Message>` in it, which is a bounded queue with `send` and `receive`. A transition may also have `guards`, which are conditions that have to be true for it to move. demo/main.stet is a longer program, which checks a railway interlocking and a leader election.

The call is `check(model, property, budget, reduce = true, within = none)`, where the budget is the most states that the search may store. It fails with a `ModelError` for a mistake such as a misspelled name. Otherwise it returns a `Report`, which has the `verdict`, the number of `states` stored, whether `reduction` was used, and your `within`.

| Verdict | What it means |
|-|-|
| `holds` | The search was complete, and the property is true. |
| `violated` | The property is false, and the verdict has a counterexample. |
| `out_of_budget` | The search needed more room. This says nothing about the property. |
| `cut_short` | You kept the search `within` a formula, and no counterexample stays within it. This isn't a success. |

## Properties
| Property | When it holds |
|-|-|
| `:no_deadlock` | Some machine can move in every reachable state. |
| `:stops_only_when("done")` | The formula is true in every reachable state where no machine can move. |
| `:invariant("not (a and b)")` | The formula is true in every reachable state. |
| `:temporal("always (a implies eventually b)", :weak)` | The formula is true of every fair run. A run that stops stays in its last state forever. |

A formula is made of `true`, `false`, the model's propositions, parentheses and these operators, from the tightest to the loosest. Only `:temporal` takes `next`, `always`, `eventually`, `until` and `release`.

1. `not`, `next`, `always` and `eventually` apply to what follows them.
2. `until` and `release` group to the right. `a until b` needs b to happen. `a release b` needs b up to and including the first a, or else forever.
3. `and` comes next.
4. `or` comes after that.
5. `implies` is the loosest, and groups to the right.

In any part of a formula that has no temporal operator, `and`, `or` and `implies` go from left to right and stop once the answer is known. So `always (nonempty implies head_ok)` never calls `head_ok` on an empty channel. An invariant check also tests its invariant first, and calls no transition or guard in a state that breaks it. So if your invariant says that an index is in range, a transition may simply use that index.

## Counterexamples
A `Counterexample` has a `start`, a `path` of steps, and an `ending`. The ending is `:bad_state` for the first three properties, and `:repeats(steps)` or `:stuck` for a temporal one.

`replay(model, property, counterexample)` runs one through your functions again, and fails with a `Flaw` unless it still breaks the property and keeps its fairness. So you can try it on a model that you've mended, or under stronger fairness.

## Fairness
Most systems have runs in which some machine simply never gets to move. Fairness says which runs a temporal property needn't be true of. Assume only what the real system guarantees, since a `holds` says nothing of the runs that you left out.

| Fairness | When to choose it |
|-|-|
| `:unfair` | The property should hold however the machines are scheduled. |
| `:weak` | No machine that stays able to move waits forever, as under any ordinary scheduler. |
| `:weak_for(["server"])` | That's so of just some machines. A user, say, may never act. |
| `:strong` | A machine also moves if it only gets a chance again and again, as when it competes for a fair lock. |
| `:assuming(list)` | Machines differ, or it matters which of a machine's transitions is taken, as on a lossy link. |

Here a sender tries until its message arrives, and a link may lose any message:

```stet
import local/interleave { Assumption, Condition, Fairness, Model, Transition }

type Message = unsent | in_flight | arrived

fn goes(now: Message, from: Message, to: Message) -> List<Message> {
  if now == from { [to] } else { [] }
}

fn has_arrived(now: Message) -> Bool { now is :arrived }

fn main() {
  var model = Model<Message> { initial: [:unsent] }
  model.transitions = [
    Transition { machine: "sender", name: "sends", next: goes(_, :unsent, :in_flight) },
    Transition { machine: "link", name: "delivers", next: goes(_, :in_flight, :arrived) },
    Transition { machine: "link", name: "loses", next: goes(_, :in_flight, :unsent) },
  ]

  model.propositions["arrived"] = Condition { holds: has_arrived }
  delivery = Assumption.strong(:group([("link", "delivers")]))
  for fairness in [Fairness.strong, :assuming([delivery])] {
    report = interleave.check(model, :temporal("eventually arrived", fairness), 1_000_000)
    Console.print("{report}")
  }
}
```
```text
violated (3 states, without reduction, because of fairness)
  start: unsent
  and then again and again:
  sender sends: in_flight
  link loses: unsent
holds (3 states, without reduction, because of fairness)
```

`:strong` isn't enough, because it's fair to machines and not to transitions, and a link that loses every message is still moving. It takes a strong assumption on `delivers` alone. Nothing is assumed of which outcome a transition chooses, so delivery and loss have to be separate transitions.

`:assuming(list)` judges only the runs that keep every assumption in the list. An `Assumption` is `:weak(who)` or `:strong(who)`, and is about a group of transitions. `:strong` by itself is short for `:assuming([:strong(:each_machine)])`.

| `Who` | What it names |
|-|-|
| `:machine("link")` | All of that machine's transitions are one group. |
| `:group([("a", "left"), ("b", "right")])` | These (machine, transition) pairs are one group. |
| `:each_machine`, `:each_transition` | Each has an assumption of its own, in the order of the model's transitions. |

A group is enabled in a state where any of its transitions can move, and it moves in a step that names one of them. A run neglects a weak assumption if, from some point on, the group is always enabled and never moves. It neglects a strong one if the group is enabled again and again, and from some point on never moves. A run that stops keeps every assumption.

## Keeping a search to the small cases
A model with a counter may have no end of states. `within` says how far to go. It's a formula with no temporal operators, and the search takes no step from a state where it's false. Here a client may retry forever:

```stet
import local/interleave { Condition, Model, Property, Transition }

type Status = trying | done | hung
data Client { status: Status = :trying, retries: Int = 0 }

fn attempt(now: Client, status: Status, added: Int) -> List<Client> {
  if now.status is :trying { [Client { status, retries: now.retries + added }] } else { [] }
}

fn is_done(now: Client) -> Bool { now.status is :done }

fn has_few(now: Client) -> Bool { now.retries < 3 }

fn has_many(now: Client) -> Bool { now.retries > 100 }

fn main() {
  var model = Model<Client> { initial: [Client {}] }
  model.transitions = [
    Transition { machine: "client", name: "retries", next: attempt(_, :trying, 1) },
    Transition { machine: "client", name: "succeeds", next: attempt(_, :done, 0) },
    Transition { machine: "client", name: "hangs", next: attempt(_, :hung, 0) },
  ]

  model.propositions["done"] = Condition { holds: is_done }
  model.propositions["few"] = Condition { holds: has_few }
  model.propositions["many"] = Condition { holds: has_many }
  finishes = Property.temporal("eventually done", :unfair)
  Console.print("{interleave.check(model, finishes, 1_000_000)}")
  for property in [finishes, :invariant("not many")] {
    report = interleave.check(model, property, 1_000_000, within: "few")
    Console.print("{report}")
  }
}
```
```text
unknown, as the budget ran out (1,000,000 states, with reduction)
violated (10 states, with reduction, within few)
  start: Client { status: trying, retries: 0 }
  client retries: Client { status: trying, retries: 1 }
  client retries: Client { status: trying, retries: 2 }
  client hangs: Client { status: hung, retries: 2 }
  and then no machine can move
unknown, as the search was cut short (10 states, with reduction, within few)
```

`within` works with every property and fairness. With enough budget, you get `violated` whenever some counterexample has `within` true in all of its states. `cut_short` says that there's no such counterexample, but the property may still be false further out, as `not many` is here, and a larger budget won't change that. You only get `holds` if `within` never stopped the search, and then it means as much as ever.

## Reduction
Partial-order reduction skips orders that can't matter. In the demo's election, it stores 37 states in place of 2,861. It needs you to name the parts of the state in `model.variables`, with no two overlapping, and to say what touches them, as demo/election.stet does. Whatever has no declaration is taken to touch everything, which is always safe.

- A transition's `touches` is a `Footprint` of what its `next` `reads` and `writes`.
- A proposition has `reads`, and so does each guard. Making "this machine is at this step" the first guard often reduces much more than testing it in `next`.
- For a channel, `sends` and `receives` reduce more than `writes`. They promise that the transition only adds at the back, or only takes from the front. The whole transition may be disabled for want of room or of a message, but nothing else that it does may depend on how full the channel is.
- A transition whose `receives` names two or more different variables is taken to write every variable in its `receives` and its `sends`. So a server may take from whichever inbox has a message, like a `select`.

Reduction turns itself off under fairness, and for a formula that uses `next`. If an invariant's reduced search runs out of budget, `check` searches again without reduction, on the same budget. If that finds a fault, you get its report, whose `reduction` is `:off_for_budget`. Otherwise you get the first `out_of_budget`, after the time of both searches.

## What's proved, and what's only tested
The main thing that's proved is that you can believe a `holds`. With reduction, which is on by default, that supposes that your declarations are honest. Under a strong assumption, it's only tested. Both of those go for a `cut_short` too.

The proofs are checked for the state types and functions of the demo, and cover calls that return. They begin once a property's formula and `within` have been parsed. src/meaning.stet says what it means for a property to be true, and src/word.stet says what a temporal formula means.

### Proved
- If an invariant, `:no_deadlock` or `:stops_only_when` `holds`, then no run of any length reaches a state that breaks it, with or without `within`.
- If a temporal formula `holds`, then it's true of every fair run that ends in a loop or stops, however long, with or without `within`. In a model with finitely many states, that makes it true of all fair runs, but that last step is the textbook's and isn't proved here. In a model with endless states, nothing is proved of the runs that never repeat.
- One search never says `holds` where another says `violated`, whatever their budgets, and whether or not either is reduced.
- If an invariant check is `violated` with `reduce: false`, then with honest declarations it's `violated` with reduction too, on the same budget.
- If an invariant or a deadlock check is `cut_short`, then every path to a bad state takes a step from a state where `within` is false.
- If a temporal check is `cut_short`, then the formula is true of every fair run that loops or stops with `within` true throughout.
- Declaring `receives` for several channels promises just what listing all the transition's channels under `writes` does. That the two get the very same report is only tested.
- Reduction is off if runs have to be fair to anything, for a formula that uses `next`, and with `reduce: false`.
- `replay` accepts a run exactly if it's a true counterexample: it starts in an initial state, takes only steps that your functions list, and breaks the property. For an invariant, that means that one of its states is bad, and for `:no_deadlock` and `:stops_only_when`, that its last state is. Its loop closes and keeps all the fairness that you asked for, weak or strong, and a `:stuck` run is stuck. If there is such a run, the property is false.
- `replay` never says that a run doesn't break an invariant when one of its states does.
- A counterexample that `check` gives for an invariant or a deadlock ends in a bad state.
- The search for a broken invariant calls no transition or guard in a state that breaks it. That the replay of its counterexample doesn't either is only tested.
- The number of states that a report gives is within the budget. So are the stored pairs of a temporal search, and its automaton's stored edges. That the report's number is the true count is only tested. The moves that a temporal search keeps, and the memory that it needs while it builds edges, aren't covered.
- A question is refused if its model has no initial state, a machine has two transitions of one name, a proposition's name isn't usable, a declaration, `:weak_for` or an assumption names something that the model doesn't have, or a group is empty.
- A channel keeps its messages in order and within its capacity, and a send and a receive that can both go give the same result in either order.

### Supposed
The proofs about reduction suppose that your declarations are honest, as src/honesty.stet defines it. In each reachable state, a step changes no guard or proposition, and enables no transition, unless it's declared to change something that they touch. And two enabled transitions that don't conflict by their declarations can go in either order, with the same results. A model that declares nothing is proved to be honest. That a truthful `Footprint` is enough is only tested, on random systems and the demo's election.

### Checked on every call
`check` replays each counterexample before it returns it, using nothing that the search worked out, and panics if that fails. So a `violated` is always right, but that it never comes to that panic is only tested.

### Only tested
Most of these tests compare the package with a separate, slow checker (tests/reference.tests) on thousands of random systems, with reduction on and off, and with budgets that are too small. All of those systems are finite.

- A `holds` is true under a strong assumption, including `:strong`, and a `cut_short` there has missed no counterexample that stays within the formula.
- A search ends, and gives a verdict whenever its budget is enough. The proofs would let it always answer `out_of_budget`.
- A search takes no step from a state where `within` is false, and is only `cut_short` if it reached one.
- A formula's text, including `within`'s, is parsed as described above, and a mistaken one is refused. That includes rewriting `always`, `eventually`, `release` and `implies` in terms of the other operators, and deciding which names are usable.
- A part of a formula with no temporal operator stops once its answer is known.
- A sound question is accepted. A mistaken one is refused with the right `ModelError`, and a flawed run with the right `Flaw`.
- Reduction saves states, and without it a safety counterexample is as short as can be.
- A search stays quick on a state with 100,000 moves and under dozens of strong assumptions, and an invariant check stays quick once its budget is full.
- Reduction is quick to prepare for 20,000 transitions, and takes under ten times as long as none on the models in test/many_transitions.stet.

## Limits
### What can mislead you
- **A declaration that leaves something out can give a false `holds`,** and nothing detects that. So compare with `reduce: false` on a small instance.
- A transition that chooses between channels to send to, or between one receive and a send, has to say `writes`, or be split into a transition for each channel. One that drops a message only when there's no room has to say `writes` too.
- A temporal counterexample has to loop or stop. So on a model with endless states, `:temporal("always a", :unfair)` may run out of budget where `:invariant("a")` finds the fault. If no run can loop or stop inside `within`, as when a clock has to keep ticking, even `always a` is `cut_short` though `a` is false inside. Check that as an invariant.
- Any temporal search, and a deadlock search with reduction, can follow an endless counter past any budget, and miss a fault that's one step from the start. So keep every counter small with `within`, or check an invariant.
- Under `:unfair` or `:weak`, a counterexample may run out to the edge of `within`, where `:strong` gives one step.

### Where your functions have to work
- A panic in one of your functions stops the check, with no report.
- A deadlock check calls your transitions and guards in a state where `within` is false, to tell whether it's really stuck. So they have to work there.
- One proposition can't guard another across a temporal operator. `always (nonempty implies eventually head_ok)` may call `head_ok` in any state, so guard it inside, as in `eventually (nonempty and head_ok)`.
- `replay` tries every step of the run that you give it, even one from a state that breaks the invariant.

### What takes more budget
- The budget can be from 0 to 2^32 - 1. A temporal search pairs each state with a formula's automaton, and the budget also limits those pairs, and the automaton's edges, including the ones that it's still working out. So it can need several times the model's states, especially under weak fairness, where each group can add as many pairs again.
- A name that's repeated in `:weak_for` costs budget.
- A check with a strong assumption explores everything before it answers, so it may give `out_of_budget` where a larger budget finds a violation. It needs the same budget however many assumptions there are.
- Twelve parts of `always eventually a or always eventually b or …` run out of a budget of 1,000,000. Write `always eventually (a or b or …)`, which means the same.
- Each premise like `eventually always a`, or `always eventually a implies always eventually b`, multiplies the automaton's size. Nine of the second kind took 12 seconds and 365 MB on a model of 18 states. So state fairness with `:assuming`, and not in the formula.
- Reduction keeps the changes to the propositions of `within` in order, so give those their `reads`, or it will save little. Even a `within` that's never false can cost a deadlock search its reduction. Ten philosophers took 297,176 states in place of 1,802.

### What takes time and memory
- The budget limits neither time nor memory, so a verdict is the same on every computer.
- Whole states are kept, and not just hashes. Ten million states of 8 bytes, with 7 moves each, took 6 seconds and 370 MB for a deadlock search, and 13 seconds and 1.8 GB for a temporal one. A temporal search also keeps the moves, so 10,000 states with 10,000 moves each took 1 GB.
- `:weak` is slow with hundreds of machines that can always move. A ring of 750 takes over a minute, against 0.1 seconds under `:strong`.
- Dozens of strong assumptions are quick. Twelve machines that share a lock, with 28,672 states, took 0.1 seconds under 36 of them, and seventeen, with 1.2 million states, took 7 seconds and 900 MB. Thousands are slow: 20,000 took 22 seconds.
- A check with a strong assumption keeps every move between pairs. It panics if there are more than 2^30 of those, which would take over 16 GB.
- Reduction takes time in each state, even if it saves none. A table of 20,000 transitions with 10,000 states took 9 seconds with it and 3.7 without, and a counter of 20,000 states beside 2,000 idle machines took 3 seconds against 1.2. Other mixtures of 4,000 transitions took up to about seven times as long.
- Reduction is far slower if many enabled transitions that are independent of each other all depend on many disabled ones. A thousand idle machines that read a variable, beside a thousand disabled transitions that write it, took 300 times as long. Pass `reduce: false` for such a model if it saves no states.

### What you can't write
- A record that holds a `Counterexample` can't be `Json`, so a run has to be copied into your own types to be saved that way.
- A formula may be nested about 500 levels deep, and a deeper one is refused. A chain of `and` or `or` may be any length.
