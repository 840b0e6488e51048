// The subscriptions that one destination has, in the order that they began.
import shared_state { KeyQueue, Visitor }

pub data Subscriber { client: Int, key: Int }

// A KeyQueue doesn't claim that its size counts its keys, so `members` is here to show that.
pub type Route {
  queue: KeyQueue<Subscriber> = KeyQueue(),
  pub readonly members: ProofOnly<SpecSet<Subscriber>> = proof_only(SpecSet<Subscriber>()),
}
  claim @queue.size() == @members.size()
  claim every subscriber: Subscriber { @queue.has(subscriber) == @members.has(subscriber) }

pub fn Route.new() -> Route { Route {} }

pub fn Route.visit_tables(edit self, edit visitor: Visitor) { @queue.visit(edit visitor) }

pub fn Route.add(edit self, subscriber: Subscriber) {
  @queue.push_back(subscriber)
  @members = proof_only(@members.with_key(subscriber))
}

pub fn Route.remove(edit self, subscriber: Subscriber) {
  @queue.remove(subscriber)
  @members = proof_only(@members.without(subscriber))
}

pub fn Route.size(self) -> Size { @queue.size() }

pub fn Route.is_empty(self) -> Bool {
  claim if result {
    every subscriber: Subscriber { not @members.has(subscriber) }
  }

  @queue.is_empty()
}

// That this lists every member, and each just once, is up to KeyQueue, and is only tested.
pub fn Route.subscribers(self) -> List<Subscriber> {
  claim every subscriber in result { @members.has(subscriber) }

  @queue.keys()
}
