// Numbers the states that a search has met, and holds it to its budget.

// How many states a search may store. States are numbered in 32 bits to save memory.
pub type Budget = Int where 0 <= it <= 0xffff_ffff

pub data OutOfBudget {}

// Whole states are kept, and not just their hashes, so that two are never mistaken for each other.
// Each has a note, which is the search's to use.
pub type Store<State: Key + Copy + Owned, Note: Owned> {
  pub readonly budget: Budget,
  notes: Map<State, Note>,
}
  claim @notes.size <= @budget

pub fn Store.new(budget: Budget) -> Store<State, Note> { Store { budget, notes: Map() } }

// The states in the order of their numbers.
pub spec fn Store.states(self) -> [State] { @notes.keys() }

pub spec fn Store.note_at(self, id: Int) -> Note {
  require 0 <= id < @states().size

  @notes.value_at(id)
}

pub fn Store.size(self) -> Size { @notes.size }

pub fn Store.state(self, id: Int) -> read State {
  claim identical(result, @states()[id])

  @notes.key_at(id)
}

pub fn Store.note(self, id: Int) -> edit Note { @notes.value_at(id) }

pub fn Store.find(self, state: State) -> Int? { @notes.position(state) }

// Returns a state's number, which counts up from 0. If the state is new, it's stored with the note,
// or the result is none if the budget has no room for it.
pub fn Store.add(edit self, state: State, take note: Note) -> Int? {
  claim (result is none) == (not (old self).states().has(state) and (old self).size() == @budget)
  claim identical(
    @states(),
    if result is none or (old self).states().has(state) {
      (old self).states()
    } else {
      (old self).states() + [state]
    },
  )
  claim if result is some(id) { 0 <= id < @size() and @states()[id] == state }
  claim @budget == old @budget
  claim every id in 0..@size() {
    identical(@note_at(id), if id < (old self).size() { (old self).note_at(id) } else { old note })
  }

  if @notes.size < @budget {
    @notes.position_or_insert(state, note)
  } else {
    @notes.position(state)
  }
}

// Adds the states that there's room for, and returns whether that was all of them.
pub fn Store.add_all<State: Key + Copy + Owned, Note: Owned + Copy>(
  edit self,
  states: [State],
  note: Note,
) -> Bool {
  claim if result { has_all(@states(), states) }
  claim every state in @states() { (old self).states().has(state) or states.has(state) }
  claim begins_with(@states(), (old self).states()) and @budget == old @budget

  var is_complete = true
  for state in states {
    if @add(state, note) is none { is_complete = false }
  }

  is_complete
}

pub spec fn has_all<State: Key>(states: [State], wanted: [State]) -> Bool {
  every state in wanted { states.has(state) }
}

pub spec fn begins_with<State: Key>(states: [State], first: [State]) -> Bool {
  states.size >= first.size
    and (every at, state in first { identical(states[at], state) })
    and has_all(states, first)
}
