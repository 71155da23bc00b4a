# Reviews

## 2027-01-06, of dbf7cca
I found no wrong verdict, and two checks that take minutes where seconds would do.

### What I tried
All of it was through a separate program that adds the package, as a user's would.
- About 470,000 checks of 16,000 random systems, with variables, channels, relays, selects and truthful footprints, against a checker written for this review. They cover every property and fairness, with and without `within`, with reduction on and off, and with budgets that are too small. Every verdict agreed. No run left a state outside `within`, and unreduced safety paths were the shortest.
- README.md's three examples, which print what it shows.
- Mistaken, empty, non-ASCII and deeply nested formulas, formulas of 100 temporal parts, a budget of 0, and half a million states within a formula under each kind of fairness.
- Endless counters, and times with one argument changed.

### Bugs
Times are from `stet build`. Each verdict here is right.

**1. With thousands of transitions, the default reduction is 35 to 100 times slower than none.** README.md says that each state "can take several times as long", and the factor grows with the model.
- Input: a state machine made from a table, with no declarations. Its state is a number that starts at 0. For each i below 10,000, one transition goes from i to (i + 1) % 10,000, and another from i to 0. Check `:no_deadlock`, with a budget of 50,000,000.
- Right: `holds` in seconds. `reduce: false` takes 3.9 s.
- Got: `holds (10,000 states, with reduction)` after **137 s**.
- It's so with declarations too. Take 2,000 machines that can always idle (`next` lists the same state, and `touches` is `Footprint {}`), and one that counts x modulo 20,000 and `writes` it. `x0` says that x is 0, and `reads` it. `:invariant("x0 or not x0")` takes **137 s**, against 1.8 s with `reduce: false`, and both store 20,000 states.

**2. `:weak` takes minutes on a model of 750 states that `:strong` checks at once.** README.md warns that weak fairness needs more budget, but not of time like this.
- Input: a token ring of 750 machines, whose state is the holder's number, starting at 0. Each has one transition, which passes the token on if it holds it, and otherwise lists the same state. `x0` says that machine 0 holds it. Check `:temporal("always eventually x0", :weak)`, with a budget of 50,000,000.
- Right: `holds` in seconds. `:strong` takes 0.15 s.
- Got: `holds (750 states, …)` after **136 s**. With 100, 200 and 500 machines it takes 0.08 s, 1 s and 31 s, which is about the fourth power.

### For the owner to decide
These look deliberate, or are gaps that README.md or NOTES.md names. I saw each, and each could hurt a user.
1. **Should a fault one step from the start be found if `within` leaves one counter endless?** Three transitions each write a variable of their own, and say so: `ticks` adds one to a clock, `retries` adds one to a count, and `breaks` sets `broken`. `:invariant("not broken")` within `few` (the count is below 3) is `violated` in 9 states with `reduce: false`. With the default reduction, it's `out_of_budget` at 10,000,000, as it is with no `within`. So rule 10's "enough" budget may not exist, and README.md's advice to use `:invariant` on an endless model can fail. Bounding the clock too finds the fault.
2. **Should a temporal search report a formula that's already false inside `within`?** Take a clock that can always tick, and a step from the start that sets `broken`. Within `early` (the clock is below 3), `:invariant("not broken")` is `violated`, but `always not broken` is `cut_short`. So is the formula `false`, under `:weak`. No run can loop or stop inside, so nothing was really checked, and the report doesn't say so.
3. **Should a deadlock search call transitions outside `within`?** This is NOTES.md's second question. A `u8` counter that adds one, within "it's below 255", is `cut_short` for an invariant. For `:no_deadlock`, the user's function overflows and panics at 255, where the ticket says that no step is taken.
4. **Should a choice between channels to send to still give a false `holds`?** The owner has accepted this once. Two channels have capacity 1, and the first starts full. A sender sends once, to either one that has room, and declares `sends` for both. A receiver empties the first. `:stops_only_when("chose_second")` is `holds` with reduction, and `violated` without.
5. **Should a repeat in `:weak_for` cost budget?** For three machines that idle, `eventually` of something that's never true, with a budget of 6, is `violated` under `:weak_for(["a", "b", "c"])`. It's `out_of_budget` if that list is written twice. The same repeats under `:assuming` cost nothing.
6. **Should thousands of strong assumptions be quick?** README.md only promises dozens. A walk from 0 to 10,000, with an up and a down transition for each place, takes 44 s for `eventually done` under `:strong(:each_transition)`. One to 2,500 takes 0.8 s.

## 2027-01-06, of d68dbe4
This is a second review of the same code, which looked where the first didn't. I found no wrong verdict. One check panics where it should give a counterexample, and one takes minutes where seconds would do.

### What I tried
All of it was through separate programs that add the package.
- Transitions and propositions that only make sense in some states, as when they index a list.
- States with thousands of moves each, under a budget that fills.
- States that are optional, empty, recursive, `Frozen`, text with NULs, arrays of 4,096 bytes, and channels of optional messages. Each gave the known count of states, quickly.
- 20,000 random formulas, up to six levels deep, on runs with a known answer. They had few parentheses, tabs and line breaks, and names such as `Not`, `TRUE`, `next.x`, `0` and `.`. Every verdict was right.
- 2,000 graphs of 30 to 120 states, with 70 to 260 assumptions each, most of them strong, against a checker written for this review. Every verdict agreed, and every counterexample replayed.
- Common formulas at growing sizes: no starvation, mutual exclusion, sequences, bounded response and bounded overtaking.
- Saving a counterexample, replaying very long ones, and `stet release` of a user's program.

### Bugs
Times are from `stet build`, with up to three checks running at once on four cores.

**1. An invariant that says "the index is in range" gives a panic, and no counterexample, just when it's broken.**
- Input: the state is `slots: [Bool; 2]`, `at: Int` and `saw_room: [Bool; 2]`, all false or 0. Each of two workers has `looks`, which sets its `saw_room` if that's false and `at < 1`, and `advances`, which clears it if it's set and adds one to `at`. A third machine has `marks`, which sets `slots[at]`. `in_range` says that `at < 2`. Check `:invariant("in_range")`, with a budget of 1,000.
- Right: `violated`, by both workers looking and then both advancing. Every function is safe in every state that keeps the invariant, and the answer needs no step from one that breaks it. Adding `within: "in_range"` gives just that run, in 19 states, and `replay` accepts it.
- Got: the program stops with **`The index is out of range`** in `marks`, and gives no report, state or path. It's so with reduction on or off, and in a release.
- So too for a `u8` that starts at 0 and adds one, under the invariant "it's below 255". It panics with an overflow. Unlike the first review's third question, this needs no `within` and no deadlock search.

**2. An invariant check runs on for minutes after its budget is full, if states have many moves.** NOTES.md says that the budget doesn't limit time, but README.md says that a search stays quick on a state with 100,000 moves.
- Input: the state is two numbers, `a` and `b`, both 0. One machine sets `a` to any value below n, listed in rising order, and another does so for `b`. Nothing is declared. `top` says that `a` is n - 1. The budget is 1,000,000.
- With n = 65,536, check `:invariant("not top")`. Right: `violated` in seconds, since the fault is one step from the start. Got: that one step, after **328 s**.
- With n = 4,096, check `:invariant("top or not top")`. Right: `out_of_budget` in seconds, as `always (top or not top)` gives it in 0.3 s, with as many states stored. Got: `out_of_budget` after **130 s**.
- It isn't the first review's slow reduction. With `reduce: false`, `not top` takes 0.5 s at n = 4,096, and 12 s at 16,384.

### For the owner to decide
I saw each of these, and each could hurt a user.
1. **Should "someone keeps getting in" be quick, or README.md warn of it?** Each of n machines can enter when nobody is in, and then leave, so there are n + 1 states. Check `always eventually in0 or always eventually in1 or …` under `:weak`. With 12 machines, it's `out_of_budget` at 1,000,000. With 14 and a budget of 100,000,000, it `holds` after 126 s and 2 GB. `always eventually (in0 or in1 or …)` means the same, and `holds` at once with a budget of 1,000. README.md only warns of premises, and its advice to use `:assuming` doesn't help here.
2. **Should `a implies b` keep b from being called where a is false?** Take a channel that starts empty and is only sent 7s, and a proposition `head_ok` that tests `messages[0] == 7`. `:invariant("nonempty implies head_ok")` `holds`, but `always (nonempty implies head_ok)` panics on the empty channel. README.md doesn't say that a proposition has to work in every state.
3. **Should a hang that's one step from the start be shown in one step?** NOTES.md says that a temporal counterexample may not be the shortest. In README.md's client, with `few` raised to 100,000, `eventually done` within `few` prints 100,000 steps under `:unfair` and `:weak`. Under `:strong` it prints the one step `hangs`. The long run suggests that the retries cause the hang.
4. **Should a counterexample be easy to save?** README.md speaks of replaying "a saved run". But a user's record that holds a `Counterexample` or a `Channel` can't be `Json`, and the compiler refused my lines to add that from outside the package. So the user has to copy the run into types of their own, and back.
5. **Should a long run be quick to replay on a model with thousands of transitions?** For each i below 3,000, one transition goes from i to (i + 1) % 3,000, and another from i to 0. `x0` says that the state is 0. `eventually always x0` under `:strong(:each_transition)` is rightly `violated`, by a loop of 4.5 million steps, after 132 s. `replay` of that run takes 133 s by itself.
