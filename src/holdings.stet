// The messages that a connection has taken from its inbox, apart from the one that it's writing.
// They're kept together so that they can all be let go while a write waits.
import ./message { Delivery }
import ./protocol { AckId, Answer }
import ./subscriptions { Subscriptions }

// `due` has the messages that are to be written next, oldest first.
pub type Holdings {
  pub subscriptions: Subscriptions,
  due: Deque<Delivery> = Deque(),
  due_weight: Int = 0,
}

pub fn Holdings.new(key_base: Size = 0) -> Holdings {
  Holdings { subscriptions: Subscriptions(key_base) }
}

pub fn Holdings.weight(self) -> Int { @due_weight + @subscriptions.pending_weight }

// Returns whether it settled any message. Those that are to come again become due.
pub fn Holdings.settle(edit self, ack: AckId, answer: Answer) -> Bool {
  settled = @subscriptions.settle(ack)
  if answer is :nack {
    for rejected in settled { @add_due(rejected.retry() else continue) }
  }

  not settled.is_empty()
}

pub fn Holdings.has_due(self) -> Bool { not @due.is_empty() }

pub fn Holdings.add_due(edit self, take delivery: Delivery) {
  @due_weight += delivery.message.weight()
  @due.push_back(delivery)
}

pub fn Holdings.take_due(edit self) -> Delivery? {
  delivery = @due.pop_front() else {
    @due = Deque()  // One NACK can have made it very long.
    return none
  }

  @due_weight -= delivery.message.weight()
  delivery
}
