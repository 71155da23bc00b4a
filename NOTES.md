# Notes

## Open questions about the spec
None.

## Rules that must always hold
1. If I'm told that a property holds, no run of my system breaks it. If I asked for fairness, that's said of the runs that keep all of it.
2. A search that ran out of budget says so, and never passes for a success. It stores no more states than I allowed, and a temporal search's stored pairs and its automaton's stored edges are each within the budget too.
3. Every counterexample replays through my own functions, really breaks the property, and keeps all the fairness that I asked for, weak or strong.
4. Replay accepts no run that neglects the fairness that I asked for. It never tells me that a possible run doesn't break an invariant when one of its states does.
5. If my declarations are honest, completed searches give the same verdict with reduction on or off, and reduction never costs me a broken invariant that I'd have found on the same budget without it.
6. A mistake in my question, such as a misspelled proposition or a model with no initial state, is refused and never passes for a success.
7. A transition that receives from several channels never gets me a `holds` that I wouldn't get by declaring all its channels as `writes`.
8. If my budget is enough and my declarations are honest, I get `violated` whenever a counterexample stays `within` my formula.
9. If my transitions and guards work in every state that keeps my invariant, none of them panics when I check it.
10. If I use a proposition b only in `a implies b`, where a has no temporal operator, b is never called in a state where a is false.

## Other rules that a user would notice
### Questions
- A proposition's name has only ASCII letters, digits, `_` and `.`, and isn't one of the formulas' keywords.
- `check` and `replay` refuse a mistake in the model first, and then one in the formula. Next comes the first `:unknown_machine`, `:unknown_transition` or `:empty_group` in the fairness, which within a group is the first pair's. A mistake in `within`, including empty text, comes last, as a `:bad_formula`.
- A channel of capacity 0 is always full, and isn't a rendezvous.

### Fairness
- Groups may overlap, and `:assuming([])` is the same as `:unfair`.
- In `:assuming`, repeating an assumption, or a pair in a group, changes nothing, not even the budget that a check needs.
- A check whose assumptions are all weak stops at the first violation that it finds, as `:weak` does.

### Searches
- When a safety search's store is full, it still examines the states that it has, and may find a violation. Once a state hasn't fitted, an invariant's search calls no more transitions, and a deadlock search only calls them until one can move. A temporal search stops at once.
- A temporal search doesn't go past a point where the formula is settled as true, so it can succeed on a model with endless states.
- A state where `within` is false is still stored, and counts toward the budget. It can break an invariant, and it's a deadlock if no machine could really move there, but never just because the search stopped.
- Fairness is judged on the whole model, so a transition that leads outside `within` still counts as enabled.
- A search that finds no counterexample is `cut_short` if it reached a state where `within` is false, even one where no machine could move. That doesn't count where a temporal formula is already settled as true. If the budget ran out too, it's `out_of_budget`.

### Reduction
- Reduction can change which counterexample is found, and which searches finish within a budget.
- `:strong`, or any assumption in `:assuming`, turns reduction off even in a model that has no transitions. `:weak` and `:weak_for` only do if there's a machine to be fair to.
- If reduction is off for several reasons, the report gives the first of these: `reduce: false`, fairness, and `next`. One that's `:off_for_budget` just prints "without reduction".
- A name that's given twice in `receives` counts once, so it doesn't make a `select`. A relay and a broadcast aren't taken to write their channels either, and keep their reduction.

### Counterexamples and replay
- Without reduction, a safety counterexample is as short as any that the search may follow. A temporal one is shortened, but may not be the shortest, and its loop may visit a state twice to keep every assumption.
- A temporal counterexample has `within` true in all of its states, including one that it stops in.
- In replay, any of a run's states may be the one that breaks an invariant, including its start. Every step still has to be possible, and the ending has to be `:bad_state`.
- Replay refuses an unfair loop with `:neglects(assumption)`, which is the first neglected one in my list. There `:each_machine` becomes the `:machine`, and `:each_transition` a `:group` of one. Under `:weak` and `:weak_for`, the flaw is `:unfair_to(machine)`.
- Replay stops the plain parts of a formula early, just as a check does.
