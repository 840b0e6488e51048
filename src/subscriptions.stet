// One connection's subscriptions, and the ordinary ones' messages that it has yet to acknowledge.
//
// backlog.stet has the same modes of acknowledgment for durable subscriptions. The two are apart
// because a message here lasts only as long as its connection. So it needs no place in the order of
// sending, and a rejected one is simply handed back to be written again.
//
// A client names a subscription by an id, which it may use again after UNSUBSCRIBE. The broker goes
// by a key, which is never used again on that connection. Keys count up from just above `key_base`.
import ./message { Delivery }
import ./protocol { AckId, AckMode, Refusal }

// The claims spell these limits out as README.md gives them, so that a slip here can't pass.
const max_subscriptions = 1000
const max_pending_weight = 64 << 20

const min_size_to_shrink = 32

// Messages that need an acknowledgment are numbered from 1. None of those up to `settled_through`
// is pending, so a cumulative acknowledgment needn't look at them.
type Subscription { id: Text, mode: AckMode, last_number: Int = 0, settled_through: Int = 0 }

pub type Subscriptions {
  by_key: Map<Int, Subscription> = Map(),
  key_base: Int,
  last_key: Int,
  pending: Map<AckId, Delivery> = Map(),
  pub readonly pending_weight: Int = 0,
  most_keys: Size = 0,  // the most entries that each map has had since it last shrank
  most_pending: Size = 0,
}
  claim 0 <= @key_base <= @last_key
  claim every method { @key_base == old @key_base }
  claim every key, subscription in @by_key {
    @key_base < key <= @last_key and 0 <= subscription.settled_through <= subscription.last_number
  }
  claim every ack, _ in @pending {
    @by_key.get(ack.key) is some(owner) and owner.settled_through < ack.number <= owner.last_number
  }

  // A message is pending on the subscription that it was sent to, so that's where it comes again.
  claim every ack, delivery in @pending { delivery.key == ack.key }

  // An id names one subscription, and there are never too many.
  claim every key, one in @by_key {
    every other_key, other in @by_key { one.id != other.id or key == other_key }
  }
  claim @by_key.size <= 1000

  // What a connection leaves unacknowledged never passes the limit.
  claim @pending_weight == @pending.values().sum(delivery => delivery.message.weight())
  claim 0 <= @pending_weight <= 64 << 20

pub fn Subscriptions.new(key_base: Size) -> Subscriptions {
  Subscriptions { key_base, last_key: key_base }
}

// A Map keeps the memory of the most entries that it has had, and nobody is charged for that.
fn shrink_if_sparse<K: Key + Copy, V: Copy>(edit entries: Map<K, V>, edit most: Size) {
  claim identical(entries.entry_list(), (old entries).entry_list())

  if most > min_size_to_shrink and entries.size < most / 2 {
    entries.shrink_to_fit()
    most = entries.size
  }
}

pub fn Subscriptions.key_of(self, id: Str) -> Int? {
  claim if result is some(key) { @by_key.get(key) is some(found) and found.id == id }
  claim if result is none {
    every _, each in @by_key { each.id != id }
  }

  for key, subscription in @by_key {
    if subscription.id == id { return key }
  }

  none
}

pub fn Subscriptions.id_of(self, key: Int) -> Str { @by_key[key].id }

pub fn Subscriptions.pending_count(self) -> Size { @pending.size }

pub fn Subscriptions.needs_ack(self, delivery: Delivery) -> Bool {
  @by_key[delivery.key].mode is not :auto
}

pub fn Subscriptions.has_room_for(self, delivery: Delivery) -> Bool {
  delivery.message.weight() <= max_pending_weight - @pending_weight
}

// Whether the subscription with this key has the id and mode that it had `earlier`, and hasn't gone
// back in its numbering. It's also true if neither has that key.
spec fn Subscriptions.keeps(self, earlier: Subscriptions, key: Int) -> Bool {
  was = earlier.by_key.get(key) else return not @by_key.has(key)
  now = @by_key.get(key) else return false
  now.id == was.id and now.mode == was.mode and now.last_number >= was.last_number
}

// Returns the new subscription's key.
pub fn Subscriptions.add(edit self, id: Str, mode: AckMode) -> Int fails Refusal {
  claim identical(@pending, old @pending)
  claim if succeeds { result > old @last_key and @by_key[result].mode == mode }
  claim if succeeds { @last_key == result and @by_key[result].id == id }
  claim if succeeds {
    every other: Int { other == result or @keeps(old self, other) }
  }

  claim fails == ((old @by_key).size == 1000 or any _, each in old @by_key { each.id == id })
  claim if fails { identical(self, old self) }

  if @key_of(id) is not none { fail Refusal.duplicate_subscription }
  if @by_key.size >= max_subscriptions { fail Refusal.too_many_subscriptions }
  @last_key += 1
  @by_key[@last_key] = Subscription { id, mode }
  @most_keys = max(@most_keys, @by_key.size)
  @last_key
}

// Ends a subscription, and drops its pending messages.
pub fn Subscriptions.remove(edit self, key: Int) {
  claim every other: AckId {
    @pending.get(other) == if other.key == key { none } else { (old @pending).get(other) }
  }

  claim not @by_key.has(key) and @last_key == old @last_key
  claim every other: Int { other == key or @keeps(old self, other) }

  ended = @by_key.swap_remove(key) else return
  shrink_if_sparse(edit @by_key, edit @most_keys)

  // Even a small map can keep the allocator from giving back the memory around it.
  if @by_key.is_empty() { @by_key.shrink_to_fit() }

  // It goes through the numbers that this subscription gave, or all that's pending if that's less.
  // So a new subscription is quick to end beside a large backlog, and so is one that ran for
  // months.
  if ended.last_number - ended.settled_through > @pending.size {
    @pending.retain((ack, _) => ack.key != key)
    @pending_weight = @pending.values().sum(delivery => delivery.message.weight())
    return shrink_if_sparse(edit @pending, edit @most_pending)
  }

  for number in ended.settled_through + 1..ended.last_number + 1 {
    invariant every other: AckId {
      is_done = other.key == key and other.number < number
      @pending.get(other) == if is_done { none } else { (old @pending).get(other) }
    }

    invariant @pending_weight == @pending.values().sum(each => each.message.weight())
    invariant 0 <= @pending_weight <= max_pending_weight

    delivery = @pending.swap_remove(AckId { key, number }) else continue
    @pending_weight -= delivery.message.weight()
  }

  shrink_if_sparse(edit @pending, edit @most_pending)
}

// Records that a message is being written. Returns the id that acknowledges it, if it needs one.
pub fn Subscriptions.track(edit self, delivery: Delivery) -> AckId? fails Refusal {
  // Nothing that was pending is lost.
  claim every other, earlier in old @pending { @pending.get(other) == earlier }

  // The message is pending on its own subscription, numbered after all the others there.
  claim if succeeds { (result is none) == (@by_key[delivery.key].mode is :auto) }
  claim if succeeds and result is some(id) {
    id.key == delivery.key
      and @pending.get(id) == delivery
      and every other, _ in old @pending { other.key != id.key or other.number < id.number }
  }

  // Its id has never been given before, so repeating an old ACK can't settle it.
  claim if succeeds and result is some(id) { id.number > (old @by_key)[id.key].last_number }

  // Nothing else becomes pending, and each subscription keeps its id and mode.
  claim if succeeds {
    every other, _ in @pending { result == other or (old @pending).has(other) }
  }

  claim @last_key == old @last_key and every key: Int { @keeps(old self, key) }

  // A message is refused only if it would pass the limit, and that changes nothing.
  claim fails
    == (@by_key[delivery.key].mode is not :auto
      and old @pending_weight + delivery.message.weight() > 64 << 20)
  claim if fails { identical(self, old self) }

  if not @needs_ack(delivery) { return none }
  if not @has_room_for(delivery) { fail Refusal.too_many_unacknowledged }

  edit subscription = @by_key[delivery.key]
  subscription.last_number += 1
  ack = AckId { key: delivery.key, number: subscription.last_number }
  @pending[ack] = delivery
  @most_pending = max(@most_pending, @pending.size)
  @pending_weight += delivery.message.weight()
  ack
}

// Whether acknowledging `ack` is meant to settle `other`, in the words of SPEC.md.
spec fn Subscriptions.covers(self, ack: AckId, other: AckId) -> Bool {
  is_cumulative = @by_key.get(ack.key) is some(subscription) and subscription.mode is :client
  other == ack or (is_cumulative and other.key == ack.key and other.number < ack.number)
}

// The pending messages that `ack` covers among those numbered below `end`, oldest first.
spec fn Subscriptions.covered_below(self, ack: AckId, end: Int) -> [Delivery] {
  if end <= 1 or end > Int.max_value() + 1 { return [] }
  newest = AckId { key: ack.key, number: end - 1 }
  earlier = @covered_below(ack, end - 1)
  if @covers(ack, newest) and @pending.get(newest) is some(delivery) {
    earlier + [delivery]
  } else {
    earlier
  }
}

// Settles the pending messages that `ack` covers, and returns them, oldest first. It's no error if
// there are none, since a client's workers may acknowledge out of order, or after UNSUBSCRIBE.
pub fn Subscriptions.settle(edit self, ack: AckId) -> List<Delivery> fails Refusal {
  claim if (old @pending).has(ack) { succeeds }
  claim if not @key_base < ack.key <= @last_key { fails }
  claim if fails { identical(self, old self) }
  claim if succeeds {
    every other: AckId {
      @pending.get(other)
        == if (old self).covers(ack, other) { none } else { (old @pending).get(other) }
    }
  }

  // Whatever the mode, another subscription's message is never settled, and nor is a later one.
  claim every other, delivery in old @pending {
    if other.key != ack.key or other.number > ack.number { @pending.get(other) == delivery }
  }

  // It returns just the messages that it settled, so a NACK brings back those and no others.
  claim if succeeds { result.size == (old @pending).size - @pending.size }
  claim if succeeds { result == (old self).covered_below(ack, ack.number + 1) }
  claim if succeeds {
    every delivery in result { delivery.key == ack.key }
  }

  claim @last_key == old @last_key and every key: Int { @keeps(old self, key) }

  if not @key_base < ack.key <= @last_key { fail Refusal.unknown_ack }
  edit subscription = @by_key.get(ack.key) else return []
  if not 1 <= ack.number <= subscription.last_number { fail Refusal.unknown_ack }

  var first = ack.number
  if subscription.mode is :client {
    first = subscription.settled_through + 1
    subscription.settled_through = max(subscription.settled_through, ack.number)
  }

  var settled = List<Delivery>()
  for number in first..ack.number + 1 {
    invariant every other: AckId {
      is_done = other.key == ack.key and first <= other.number < number
      @pending.get(other) == if is_done { none } else { (old @pending).get(other) }
    }

    invariant settled == (old self).covered_below(ack, number)
    invariant settled.size == (old @pending).size - @pending.size
    invariant every delivery in settled { delivery.key == ack.key }
    invariant @pending_weight == @pending.values().sum(each => each.message.weight())
    invariant 0 <= @pending_weight <= max_pending_weight

    delivery = @pending.swap_remove(AckId { key: ack.key, number }) else continue
    @pending_weight -= delivery.message.weight()
    settled.push(delivery)
  }

  shrink_if_sparse(edit @pending, edit @most_pending)
  settled
}
