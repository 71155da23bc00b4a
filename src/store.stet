// Numbers the states that a search has met, and holds it to its budget.

// How many states a search may store. States are numbered in 32 bits to save memory.
pub type Budget = Int where 0 <= it <= 0xffff_ffff

pub data OutOfBudget {}

// Whole states are kept, and not just their hashes, so that two are never mistaken for each other.
// Each has a note, which is the search's to use.
pub type Store<State: Key + Copy + Owned, Note: Owned> { budget: Budget, notes: Map<State, Note> }
  claim @notes.size <= @budget

pub fn Store.new(budget: Budget) -> Store<State, Note> { Store { budget, notes: Map() } }

pub fn Store.size(self) -> Size { @notes.size }

pub fn Store.state(self, id: Int) -> read State { @notes.key_at(id) }

pub fn Store.note(self, id: Int) -> edit Note { @notes.value_at(id) }

pub fn Store.find(self, state: State) -> Int? { @notes.position(state) }

// Returns a state's number, which counts up from 0. If the state is new, it's stored with the note,
// or the result is none if the budget has no room for it.
pub fn Store.add(edit self, state: State, take note: Note) -> Int? {
  if @notes.size < @budget {
    @notes.position_or_insert(state, note)
  } else {
    @notes.position(state)
  }
}
