// One connection's subscriptions.
//
// A client names a subscription by an id, which it may use again after UNSUBSCRIBE. The broker goes
// by a key, which is never used again on that connection.
import ./protocol { Refusal }

const max_subscriptions = 1000

pub type Subscription { pub readonly id: Text }

pub type Subscriptions { pub readonly by_key: Map<Int, Subscription> = Map(), last_key: Int = 0 }

pub fn Subscriptions.new() -> Subscriptions { Subscriptions {} }

pub fn Subscriptions.key_of(self, id: Str) -> Int? {
  for key, subscription in @by_key {
    if subscription.id == id { return key }
  }

  none
}

// Returns the new subscription's key.
pub fn Subscriptions.add(edit self, id: Str) -> Int fails Refusal {
  if @key_of(id) is not none { fail Refusal.duplicate_subscription }
  if @by_key.size >= max_subscriptions { fail Refusal.too_many_subscriptions }
  @last_key += 1
  @by_key[@last_key] = Subscription { id }
  @last_key
}

pub fn Subscriptions.remove(edit self, key: Int) { @by_key.swap_remove(key) }
