// This file is only here for its proofs, and the package's users can't import it.
import ./interleave { Budget, Model, Property, check }
import ./src/channel { Channel }
import ./src/honesty { is_honest }

// The reduction lets a send and a receive on one channel go in either order. If both can go now,
// each can still go after the other, and the message and the channel come out the same.
pub fn send_and_receive_commute(channel: Channel<Int>, message: Int) -> Bool {
  claim if 0 < channel.messages.size < channel.capacity { result }

  var sent_first = copy channel, received_first = copy channel
  early = received_first.receive() else return false
  received_first.send(message)
    and sent_first.send(message)
    and sent_first.receive() == early
    and sent_first == received_first
}

// If the declarations are honest, one search can't say that a property holds while another finds a
// counterexample, whatever their budgets, and whether or not either is reduced. Under a strong
// assumption, that's only tested.
pub fn verdicts_contradict(
  model: Model<Int>,
  property: Property,
  budgets: [Budget; 2],
  reduce: [Bool; 2],
) -> Bool {
  claim if succeeds and is_honest(model) and not property.assumes_strong() { not result }

  check(model, property, budgets[0], reduce[0]).verdict is :holds
    and check(model, property, budgets[1], reduce[1]).verdict is :violated(_)
}

// If the declarations are honest, a broken invariant that's found without reduction is found with
// it too, on the same budget.
pub fn reduction_costs_a_fault(
  model: Model<Int>,
  required: Text,
  budget: Budget,
  within: Str?,
) -> Bool {
  claim if succeeds and is_honest(model) { not result }

  property = Property.invariant(required)
  check(model, property, budget, false, within).verdict is :violated(_)
    and check(model, property, budget, true, within).verdict is not :violated(_)
}
