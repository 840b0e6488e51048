// One connection's subscriptions, and the messages that it has yet to acknowledge.
//
// A client names a subscription by an id, which it may use again after UNSUBSCRIBE. The broker goes
// by a key, which is never used again on that connection.
import ./message { Delivery }
import ./protocol { AckId, AckMode, Refusal }

const max_subscriptions = 1000
const max_pending_weight = 64 << 20

// Messages that need an acknowledgment are numbered from 1. None of those up to `settled_through`
// is pending, so a cumulative acknowledgment needn't look at them.
type Subscription { id: Text, mode: AckMode, last_number: Int = 0, settled_through: Int = 0 }

pub type Subscriptions {
  by_key: Map<Int, Subscription> = Map(),
  last_key: Int = 0,
  pending: Map<AckId, Delivery> = Map(),
  pending_weight: Int = 0,
}

pub fn Subscriptions.new() -> Subscriptions { Subscriptions {} }

pub fn Subscriptions.key_of(self, id: Str) -> Int? {
  for key, subscription in @by_key {
    if subscription.id == id { return key }
  }

  none
}

pub fn Subscriptions.id_of(self, key: Int) -> Str { @by_key[key].id }

// Returns the new subscription's key.
pub fn Subscriptions.add(edit self, id: Str, mode: AckMode) -> Int fails Refusal {
  if @key_of(id) is not none { fail Refusal.duplicate_subscription }
  if @by_key.size >= max_subscriptions { fail Refusal.too_many_subscriptions }
  @last_key += 1
  @by_key[@last_key] = Subscription { id, mode }
  @last_key
}

// Ends a subscription, and drops its pending messages.
pub fn Subscriptions.remove(edit self, key: Int) {
  @by_key.swap_remove(key)
  @pending.retain((ack, _) => ack.key != key)
  @pending_weight = @pending.values().sum(delivery => delivery.message.weight())
}

// Records that a message is being written. Returns the id that acknowledges it, if it needs one.
pub fn Subscriptions.track(edit self, delivery: Delivery) -> AckId? fails Refusal {
  edit subscription = @by_key[delivery.key]
  if subscription.mode is :auto { return none }
  weight = delivery.message.weight()
  if weight > max_pending_weight - @pending_weight { fail Refusal.too_many_unacknowledged }

  subscription.last_number += 1
  ack = AckId { key: delivery.key, number: subscription.last_number }
  @pending[ack] = delivery
  @pending_weight += weight
  ack
}

// Settles the pending messages that `ack` covers, and returns them, oldest first. It's no error if
// there are none, since a client's workers may acknowledge out of order, or after UNSUBSCRIBE.
pub fn Subscriptions.settle(edit self, ack: AckId) -> List<Delivery> fails Refusal {
  if not 1 <= ack.key <= @last_key { fail Refusal.unknown_ack }
  edit subscription = @by_key.get(ack.key) else return []
  if not 1 <= ack.number <= subscription.last_number { fail Refusal.unknown_ack }

  var first = ack.number
  if subscription.mode is :client {
    first = subscription.settled_through + 1
    subscription.settled_through = max(subscription.settled_through, ack.number)
  }

  var settled = List<Delivery>()
  for number in first..ack.number + 1 {
    delivery = @pending.swap_remove(AckId { key: ack.key, number }) else continue
    @pending_weight -= delivery.message.weight()
    settled.push(delivery)
  }

  settled
}
