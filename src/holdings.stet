// What one connection holds: its subscriptions of both kinds, and the messages that it has taken
// from its inbox, apart from the one that it's writing.
import ./hub { Member }
import ./message { Delivery }
import ./protocol { AckId, Answer }
import ./subscriptions { Subscriptions }

// A durable subscription has its id and key in `subscriptions` too, but the hub has its markers.
pub type Holdings {
  pub subscriptions: Subscriptions,
  pub readonly durable_names: Map<Int, Text> = Map(),  // by subscription key
  leaving: List<Int> = [],  // the keys of subscriptions whose UNSUBSCRIBE has arrived
  due: Deque<Delivery> = Deque(),  // the messages that are to be written next, oldest first
  due_weight: Int = 0,
  pub readonly settled_at: MonotonicTime,  // when an ACK or a NACK last settled a message
}

// An ack id has its subscription's key in it. Each connection's keys begin at random, so that an id
// from another connection, even one from before a restart, names none of this one's messages.
pub fn Holdings.new() -> Holdings {
  subscriptions = Subscriptions(key_base: Random.below(1 << 56))
  Holdings { subscriptions, settled_at: Clock.monotonic() }
}

pub fn Holdings.weight(self) -> Int { @due_weight + @subscriptions.pending_weight }

pub fn Holdings.name_durable(edit self, key: Int, name: Str) { @durable_names[key] = name }

pub fn Holdings.begin_leaving(edit self, key: Int) { @leaving.push_unique(key) }

pub fn Holdings.is_leaving(self, key: Int) -> Bool { @leaving.has(key) }

pub fn Holdings.remove(edit self, key: Int) {
  if @durable_names.swap_remove(key) is not none { @durable_names.shrink_to_fit() }
  @subscriptions.remove(key)
  @leaving = @leaving.filter(each => each != key)
}

// The messages that a NACK rejects become due, and nothing is written yet.
pub fn Holdings.settle(edit self, member: Member, ack: AckId, answer: Answer) {
  has_settled = if @durable_names.get(ack.key) is some(name) {
    member.settle_kept(ack, name, answer)
  } else {
    @settle_ordinary(ack, answer)
  }

  if has_settled { @settled_at = Clock.monotonic() }
}

fn Holdings.settle_ordinary(edit self, ack: AckId, answer: Answer) -> Bool {
  settled = @subscriptions.settle(ack)
  if answer is :nack {
    for rejected in settled { @add_due(rejected.retry() else continue) }
  }

  not settled.is_empty()
}

pub fn Holdings.has_kept_due(self) -> Bool {
  @durable_names.any((_, name) => hub.due_count(name) > 0)
}

pub fn Holdings.has_due(self) -> Bool { not @due.is_empty() }

pub fn Holdings.add_due(edit self, take delivery: Delivery) {
  @due_weight += delivery.message.weight()
  @due.push_back(delivery)
}

pub fn Holdings.take_due(edit self) -> Delivery? {
  delivery = @due.pop_front() else {
    @due = Deque()  // One NACK can have made it very long.
    return none
  }

  @due_weight -= delivery.message.weight()
  delivery
}

// Frees all the messages of a client that has been ousted. The durable names stay, since a delivery
// that's under way looks its name up before it learns of that.
pub fn Holdings.let_go(edit self) {
  @subscriptions = Subscriptions(key_base: 0)
  @due = Deque()
  @due_weight = 0
}
