# Notes

## Open questions about the spec
- **Whom is weak fairness fair to?** The spec doesn't say whether it's machines or transitions. Here it's machines. A transition that needs fairness of its own can be given a machine of its own.
- **What does a temporal formula mean on a run that stops?** Here the last state repeats forever, so `eventually done` fails if the system can stop without being done.
- **What does the budget measure?** Here it's stored states and not time, so a verdict is the same on every computer.

## Rules that must always hold
1. If I'm told that a property holds, no run of my system breaks it.
2. A search that ran out of budget says so, and never passes for a success. It stores no more than I allowed.
3. Every counterexample replays through my own functions, and really breaks the property.
4. If I ask for weak fairness, no counterexample's loop ignores a machine that could move all along.
5. If my declarations are honest, completed searches give the same verdict with reduction on or off.
6. A mistake in my question, such as a misspelled proposition or a model with no initial state, is refused and never passes for a success.
