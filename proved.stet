// This file is only here for its proofs, and the package's users can't import it.
import ./src/channel { Channel }

// The reduction lets a send and a receive on one channel go in either order. If both can go now,
// each can still go after the other, and the message and the channel come out the same.
pub fn send_and_receive_commute(channel: Channel<Int>, message: Int) -> Bool {
  claim if 0 < channel.messages.size < channel.capacity { result }

  var sent_first = copy channel, received_first = copy channel
  early = received_first.receive() else return false
  received_first.send(message)
    and sent_first.send(message)
    and sent_first.receive() == early
    and sent_first == received_first
}
