// One connection's subscriptions, and the messages that it has yet to acknowledge.
//
// A client names a subscription by an id, which it may use again after UNSUBSCRIBE. The broker goes
// by a key, which is never used again on that connection.
import ./message { Delivery }
import ./protocol { AckId, AckMode, Refusal }

const max_subscriptions = 1000
const max_pending_weight = 64 << 20

// Messages that need an acknowledgment are numbered from 1. None of those up to `settled_through`
// is pending, so a cumulative acknowledgment needn't look at them.
type Subscription { id: Text, mode: AckMode, last_number: Int = 0, settled_through: Int = 0 }

pub type Subscriptions {
  by_key: Map<Int, Subscription> = Map(),
  last_key: Int = 0,
  pending: Map<AckId, Delivery> = Map(),
  pending_weight: Int = 0,
}
  claim @last_key >= 0
  claim every key, subscription in @by_key {
    1 <= key <= @last_key and 0 <= subscription.settled_through <= subscription.last_number
  }
  claim every ack, _ in @pending {
    @by_key.get(ack.key) is some(owner) and owner.settled_through < ack.number <= owner.last_number
  }

  // What a connection leaves unacknowledged never passes the limit.
  claim @pending_weight == @pending.values().sum(delivery => delivery.message.weight())
  claim 0 <= @pending_weight <= max_pending_weight

pub fn Subscriptions.new() -> Subscriptions { Subscriptions {} }

pub fn Subscriptions.key_of(self, id: Str) -> Int? {
  for key, subscription in @by_key {
    if subscription.id == id { return key }
  }

  none
}

pub fn Subscriptions.id_of(self, key: Int) -> Str { @by_key[key].id }

// Returns the new subscription's key.
pub fn Subscriptions.add(edit self, id: Str, mode: AckMode) -> Int fails Refusal {
  claim identical(@pending, old @pending)
  claim if succeeds { result > old @last_key and @by_key[result].mode == mode }

  if @key_of(id) is not none { fail Refusal.duplicate_subscription }
  if @by_key.size >= max_subscriptions { fail Refusal.too_many_subscriptions }
  @last_key += 1
  @by_key[@last_key] = Subscription { id, mode }
  @last_key
}

// Ends a subscription, and drops its pending messages.
pub fn Subscriptions.remove(edit self, key: Int) {
  claim every other: AckId {
    @pending.get(other) == if other.key == key { none } else { (old @pending).get(other) }
  }

  @by_key.swap_remove(key)
  @pending.retain((ack, _) => ack.key != key)
  @pending_weight = @pending.values().sum(delivery => delivery.message.weight())
}

// Records that a message is being written. Returns the id that acknowledges it, if it needs one.
pub fn Subscriptions.track(edit self, delivery: Delivery) -> AckId? fails Refusal {
  // Nothing that was pending is lost.
  claim every other, earlier in old @pending { @pending.get(other) == earlier }

  // The message is pending on its own subscription, numbered after all the others there.
  claim if succeeds { (result is none) == (@by_key[delivery.key].mode is :auto) }
  claim if succeeds and result is some(id) {
    id.key == delivery.key
      and @pending.get(id) == delivery
      and every other, _ in old @pending { other.key != id.key or other.number < id.number }
  }

  edit subscription = @by_key[delivery.key]
  if subscription.mode is :auto { return none }
  weight = delivery.message.weight()
  if weight > max_pending_weight - @pending_weight { fail Refusal.too_many_unacknowledged }

  subscription.last_number += 1
  ack = AckId { key: delivery.key, number: subscription.last_number }
  @pending[ack] = delivery
  @pending_weight += weight
  ack
}

// Whether acknowledging `ack` is meant to settle `other`, in the words of SPEC.md.
spec fn Subscriptions.covers(self, ack: AckId, other: AckId) -> Bool {
  is_cumulative = @by_key.get(ack.key) is some(subscription) and subscription.mode is :client
  other == ack or (is_cumulative and other.key == ack.key and other.number < ack.number)
}

// Settles the pending messages that `ack` covers, and returns them, oldest first. It's no error if
// there are none, since a client's workers may acknowledge out of order, or after UNSUBSCRIBE.
pub fn Subscriptions.settle(edit self, ack: AckId) -> List<Delivery> fails Refusal {
  claim if (old @pending).has(ack) { succeeds }
  claim if fails { identical(self, old self) }
  claim if succeeds {
    every other: AckId {
      @pending.get(other)
        == if (old self).covers(ack, other) { none } else { (old @pending).get(other) }
    }
  }

  // Whatever the mode, another subscription's message is never settled, and nor is a later one.
  claim every other, delivery in old @pending {
    if other.key != ack.key or other.number > ack.number { @pending.get(other) == delivery }
  }

  if not 1 <= ack.key <= @last_key { fail Refusal.unknown_ack }
  edit subscription = @by_key.get(ack.key) else return []
  if not 1 <= ack.number <= subscription.last_number { fail Refusal.unknown_ack }

  var first = ack.number
  if subscription.mode is :client {
    first = subscription.settled_through + 1
    subscription.settled_through = max(subscription.settled_through, ack.number)
  }

  var settled = List<Delivery>()
  for number in first..ack.number + 1 {
    invariant every other: AckId {
      is_done = other.key == ack.key and first <= other.number < number
      @pending.get(other) == if is_done { none } else { (old @pending).get(other) }
    }

    invariant @pending_weight == @pending.values().sum(each => each.message.weight())
    invariant 0 <= @pending_weight <= max_pending_weight

    delivery = @pending.swap_remove(AckId { key: ack.key, number }) else continue
    @pending_weight -= delivery.message.weight()
    settled.push(delivery)
  }

  settled
}
