// A queue of messages to keep in a model's state.

// Messages arrive in the order they were sent. Two channels are equal if their capacities and
// messages are, so how a channel came to hold them adds no states to a search.
pub type Channel<Message: Owned> {
  pub readonly capacity: Size,
  pub readonly messages: List<Message>,
}
  claim @messages.size <= @capacity

pub fn Channel.new(capacity: Size) -> Channel<Message> {
  claim result.capacity == capacity and result.messages.is_empty()

  Channel { capacity, messages: [] }
}

// Returns false if the channel is full. A transition then usually returns no states, and so waits.
pub fn Channel.send(edit self, take message: Message) -> Bool {
  claim result == (old @messages.size < @capacity) and @capacity == old @capacity
  claim identical(@messages, if result { old @messages + [old message] } else { old @messages })

  if @messages.size == @capacity { return false }
  @messages.push(message)
  true
}

// Takes the oldest message, if there is one.
pub fn Channel.receive(edit self) -> Message? {
  claim (result is none) == (old @messages).is_empty() and @capacity == old @capacity
  claim identical(
    old @messages,
    if result is some(message) { [message] + @messages } else { @messages },
  )

  if @messages.is_empty() { none } else { @messages.remove(0) }
}

Channel<Message: Owned + Shown> is Shown {
  fn text(self) -> Text { "{@messages}" }
}
