// For proofs, a record of the states that a temporal search has expanded. There's no code here.
import ./model { Model }
import ./reduction { is_ample }

// `chosen` lists the transitions that were followed, or is none if they all were.
pub spec data Entry<State> { state: State, chosen: List<Size>? }

pub spec fn is_chosen(chosen: List<Size>?, transition: Int) -> Bool {
  if chosen is some(transitions) { transitions.has(transition) } else { true }
}

pub spec data Ledger<State> { entries: [Entry<State>] }

pub spec fn Ledger.depth_of<State: Key>(self, state: State) -> Int? {
  opaque

  claim if result is some(depth) {
    0 <= depth < @entries.size and @entries[depth].state == state
  }

  claim if result is none {
    every entry in @entries { entry.state != state }
  }

  @entries.find_where(entry => entry.state == state)
}

pub spec fn Ledger.with_entry<State: Key>(
  self,
  state: State,
  chosen: List<Size>?,
) -> Ledger<State> {
  opaque

  claim identical(result.entries, @entries + [Entry { state, chosen }]) and result.grew_from(self)
  claim every other: State {
    result.depth_of(other)
      == if @depth_of(other) is none and other == state {
        some(@entries.size)
      } else {
        @depth_of(other)
      }
  }

  Ledger { entries: @entries + [Entry { state, chosen }] }
}

pub spec fn Ledger.grew_from<State: Key>(self, earlier: Ledger<State>) -> Bool {
  earlier.entries.size <= @entries.size
    and (every depth, entry in earlier.entries { identical(@entries[depth], entry) })
    and every state: State {
      earlier.depth_of(state) is none or @depth_of(state) == earlier.depth_of(state)
    }
}

// Only an ample set is followed, and only to states that were entered sooner. So there's no cycle
// of reduced states, which could put a transition off forever. `observed` is none for a search
// without reduction.
pub spec fn Ledger.is_sound<State: Key + Owned>(
  self,
  model: Model<State>,
  observed: List<Size>?,
) -> Bool {
  every depth, entry in @entries {
    if entry.chosen is some(chosen) {
      observed is some(watched)
        and is_ample(model, watched, entry.state, chosen)
        and every index in chosen {
          every to in model.transitions[index].successors(entry.state) {
            @depth_of(to) is some(lower) and lower < depth
          }
        }
    }
  }
}
