# Reviews

## 2027-01-06, of dbf7cca
I found no wrong verdict, and two checks that take minutes where seconds would do.

### What I tried
All of it was through a separate program that adds the package, as a user's would.
- About 470,000 checks of 16,000 random systems, with variables, channels, relays, selects and truthful footprints, against a checker written for this review. They cover every property and fairness, with and without `within`, with reduction on and off, and with budgets that are too small. Every verdict agreed. No run left a state outside `within`, and unreduced safety paths were the shortest.
- README.md's three examples, which print what it shows.
- Mistaken, empty, non-ASCII and deeply nested formulas, formulas of 100 temporal parts, a budget of 0, and half a million states within a formula under each kind of fairness.
- Endless counters, and times with one argument changed.

### Bugs
Times are from `stet build`. Each verdict here is right.

**1. With thousands of transitions, the default reduction is 35 to 100 times slower than none.** README.md says that each state "can take several times as long", and the factor grows with the model.
- Input: a state machine made from a table, with no declarations. Its state is a number that starts at 0. For each i below 10,000, one transition goes from i to (i + 1) % 10,000, and another from i to 0. Check `:no_deadlock`, with a budget of 50,000,000.
- Right: `holds` in seconds. `reduce: false` takes 3.9 s.
- Got: `holds (10,000 states, with reduction)` after **137 s**.
- It's so with declarations too. Take 2,000 machines that can always idle (`next` lists the same state, and `touches` is `Footprint {}`), and one that counts x modulo 20,000 and `writes` it. `x0` says that x is 0, and `reads` it. `:invariant("x0 or not x0")` takes **137 s**, against 1.8 s with `reduce: false`, and both store 20,000 states.

**2. `:weak` takes minutes on a model of 750 states that `:strong` checks at once.** README.md warns that weak fairness needs more budget, but not of time like this.
- Input: a token ring of 750 machines, whose state is the holder's number, starting at 0. Each has one transition, which passes the token on if it holds it, and otherwise lists the same state. `x0` says that machine 0 holds it. Check `:temporal("always eventually x0", :weak)`, with a budget of 50,000,000.
- Right: `holds` in seconds. `:strong` takes 0.15 s.
- Got: `holds (750 states, …)` after **136 s**. With 100, 200 and 500 machines it takes 0.08 s, 1 s and 31 s, which is about the fourth power.

### For the owner to decide
These look deliberate, or are gaps that README.md or NOTES.md names. I saw each, and each could hurt a user.
1. **Should a fault one step from the start be found if `within` leaves one counter endless?** Three transitions each write a variable of their own, and say so: `ticks` adds one to a clock, `retries` adds one to a count, and `breaks` sets `broken`. `:invariant("not broken")` within `few` (the count is below 3) is `violated` in 9 states with `reduce: false`. With the default reduction, it's `out_of_budget` at 10,000,000, as it is with no `within`. So rule 10's "enough" budget may not exist, and README.md's advice to use `:invariant` on an endless model can fail. Bounding the clock too finds the fault.
2. **Should a temporal search report a formula that's already false inside `within`?** Take a clock that can always tick, and a step from the start that sets `broken`. Within `early` (the clock is below 3), `:invariant("not broken")` is `violated`, but `always not broken` is `cut_short`. So is the formula `false`, under `:weak`. No run can loop or stop inside, so nothing was really checked, and the report doesn't say so.
3. **Should a deadlock search call transitions outside `within`?** This is NOTES.md's second question. A `u8` counter that adds one, within "it's below 255", is `cut_short` for an invariant. For `:no_deadlock`, the user's function overflows and panics at 255, where the ticket says that no step is taken.
4. **Should a choice between channels to send to still give a false `holds`?** The owner has accepted this once. Two channels have capacity 1, and the first starts full. A sender sends once, to either one that has room, and declares `sends` for both. A receiver empties the first. `:stops_only_when("chose_second")` is `holds` with reduction, and `violated` without.
5. **Should a repeat in `:weak_for` cost budget?** For three machines that idle, `eventually` of something that's never true, with a budget of 6, is `violated` under `:weak_for(["a", "b", "c"])`. It's `out_of_budget` if that list is written twice. The same repeats under `:assuming` cost nothing.
6. **Should thousands of strong assumptions be quick?** README.md only promises dozens. A walk from 0 to 10,000, with an up and a down transition for each place, takes 44 s for `eventually done` under `:strong(:each_transition)`. One to 2,500 takes 0.8 s.
