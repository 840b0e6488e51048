// The state that all connections share: who subscribes to each destination, and the messages that
// wait for each client. Nothing here waits for a client to read, since only its own task writes to
// it. This file routes markers, and its parts oust clients and serve durable subscriptions.
part hub/ousting, hub/forwarding

import shared_state { SharedState, Table, Tx, Visitor }
import tasks
import ./backlog { Given }
import ./durables { Registry, Terms }
import ./inbox { Inbox }
import ./latest { LatestMarkers }
import ./message { Delivery, Message }
import ./protocol { AckId, Answer, Refusal }
import ./route { Route, Subscriber }

const inbox_changed = tasks.Notify.new()

pub shared port Hub = SharedState<State>

shared port Latest = LatestMarkers { get, put, forget_some }
default Latest = LatestMarkers()

type Client {
  inbox: Inbox = Inbox(),
  destinations: Table<Int, Text> = Table(),  // by subscription key
  standing: Standing = :staying,
}

pub type State {
  last_client: Int = 0,
  clients: Table<Int, Client> = Table(),
  routes: Table<Text, Route> = Table(),
}

// Whether each subscription is on the route of the destination that it asked for, and on no other.
// Each change keeps this. It can't be a claim on State, since a proof can't follow visit_with_rows.
spec fn State.is_consistent(self) -> Bool {
  (every client: Int { not @clients.has(client) or client <= @last_client }) and every name: Text {
    every subscriber: Subscriber {
      @is_routed(name, subscriber) == (@destination_of(subscriber) == name)
    }
  }
}

// The destination of a subscription, or none if it hasn't begun or has ended.
spec fn State.destination_of(self, subscriber: Subscriber) -> Text? {
  (try @clients.get(subscriber.client)).destinations.get(subscriber.key)
}

// Whether a marker that's sent to `destination` goes to `subscriber`.
spec fn State.is_routed(self, destination: Text, subscriber: Subscriber) -> Bool {
  @routes.get(destination) is some(route) and route.members.has(subscriber)
}

// Whether this client has the inbox that it had `earlier`, or is in neither.
spec fn State.keeps_inbox(self, earlier: State, client: Int) -> Bool {
  was = earlier.clients.get(client) else return not @clients.has(client)
  @clients.get(client) is some(now) and identical(now.inbox, was.inbox)
}

// One copy of `message` for each of `subscribers` that is this client's.
spec fn copies_for(client: Int, subscribers: [Subscriber], message: Message) -> [Delivery] {
  subscribers.filter(each => each.client == client).map(each => Delivery { key: each.key, message })
}

pub fn new() -> SharedState<State> { shared_state.new(State.empty(), State.visit_tables) }

fn State.empty() -> State {
  claim result.is_consistent()

  State {}
}

fn State.visit_tables(edit self, edit visitor: Visitor) {
  @clients.visit_with_rows(edit visitor, Client.visit_tables)
  @routes.visit_with_rows(edit visitor, Route.visit_tables)
}

fn Client.visit_tables(edit self, edit visitor: Visitor) {
  @inbox.visit_tables(edit visitor)
  @destinations.visit(edit visitor)
}

fn State.keys_of(self, client: Int) -> List<Int> {
  claim every key: Int {
    @destination_of(Subscriber { client, key }) is none or result.has(key)
  }

  @clients.get(client)?.destinations.keys() else []
}

fn State.join(edit self) -> Int {
  claim if (old self).is_consistent() { @is_consistent() and not (old @clients).has(result) }
  claim @clients.at(result).inbox.added == []
  claim every other: Int { other == result or @keeps_inbox(old self, other) }
  claim identical(@routes, old @routes)

  @last_client += 1
  @clients.put(@last_client, Client {})
  @last_client
}

// Removes a client that has no subscriptions, if it's still there.
fn State.leave(edit self, client: Int) {
  require @keys_of(client).is_empty()
  claim if (old self).is_consistent() { @is_consistent() }
  claim not @clients.has(client)
  claim every other: Int { other == client or @keeps_inbox(old self, other) }
  claim every other: Subscriber {
    other.client == client or @destination_of(other) == (old self).destination_of(other)
  }

  @clients.remove(client)
}

fn State.subscribe(edit self, subscriber: Subscriber, destination: Str, first: Message?) {
  require not @clients.at(subscriber.client).destinations.has(subscriber.key)
  claim if (old self).is_consistent() { @is_consistent() }
  claim every client: Int {
    (client == subscriber.client and first is not none) or @keeps_inbox(old self, client)
  }

  claim if first is some(message) and (old @clients).get(subscriber.client) is some(was) {
    @clients.get(subscriber.client) is some(now)
      and now.inbox.added == was.inbox.added + [Delivery { key: subscriber.key, message }]
      and now.inbox.taken == was.inbox.taken
  }

  claim @destination_of(subscriber) == destination
  claim every other: Subscriber {
    other == subscriber or @destination_of(other) == (old self).destination_of(other)
  }

  edit client = @clients.at_to_edit(subscriber.client)
  client.destinations.put(subscriber.key, destination)
  if first is some(message) { client.inbox.add(Delivery { key: subscriber.key, message }) }
  @routes.get_or_insert(destination, Route()).add(subscriber)
}

fn State.unsubscribe(edit self, subscriber: Subscriber) {
  claim if (old self).is_consistent() { @is_consistent() }
  claim every client: Int { @keeps_inbox(old self, client) }
  claim @destination_of(subscriber) is none
  claim every other: Subscriber {
    other == subscriber or @destination_of(other) == (old self).destination_of(other)
  }

  edit destinations = @clients.at_to_edit(subscriber.client).destinations
  destination = copy destinations.at(subscriber.key)
  destinations.remove(subscriber.key)

  edit route = @routes.at_to_edit(destination)
  route.remove(subscriber)
  if route.is_empty() { @routes.remove(destination) }
}

fn State.publish(edit self, edit tx: Tx, destination: Str, message: Message) {
  claim if (old self).is_consistent() { @is_consistent() }
  claim identical(@routes, old @routes)
  claim every subscriber: Subscriber {
    @destination_of(subscriber) == (old self).destination_of(subscriber)
  }

  // Each client's inbox is given one copy for each of its subscriptions that the route lists.
  claim every client: Int {
    if (old @clients).get(client) is some(was) {
      listed = @routes.get(destination)?.subscribers() else []
      @clients.get(client) is some(now)
        and now.inbox.added == was.inbox.added + copies_for(client, listed, message)
        and now.inbox.taken == was.inbox.taken
    }
  }

  // Only subscriptions to this destination are listed.
  claim if (old self).is_consistent() and @routes.get(destination) is some(route) {
    every subscriber in route.subscribers() { @destination_of(subscriber) == destination }
  }

  subscribers = @routes.get(destination)?.subscribers() else return
  for at, subscriber in subscribers {
    invariant every client: Int { @clients.has(client) == (old @clients).has(client) }
    invariant every other: Subscriber { @destination_of(other) == (old self).destination_of(other) }
    invariant every client: Int {
      if (old @clients).get(client) is some(was) {
        @clients.get(client) is some(now)
          and now.inbox.added == was.inbox.added + copies_for(client, subscribers[..at], message)
          and now.inbox.taken == was.inbox.taken
      }
    }

    @clients.at_to_edit(subscriber.client).inbox.add(Delivery { key: subscriber.key, message })
    tx.wake_all(inbox_changed.derive(subscriber.client))
  }
}

// Returns the number of copies that connections are to write.
pub fn publish(destination: Str, message: Message) -> ignorable Int {
  // Each marker becomes the latest of its own destination, whoever is subscribed.
  claim Latest.put(destination, message) returned _
  claim Latest.put.calls.size == 1

  shared_state.change(Hub, (state, tx) => state.publish(edit tx, destination, message))
  Latest.put(destination, message)
  durable_copies = forward(destination, message)
  subscriber_count(destination) + durable_copies
}

pub fn client_count() -> Size { shared_state.read(Hub, state => state.clients.size()) }

// Returns false if too few are left to forget any, besides the `spared` destination's.
pub fn forget_some_latest(spared: Text?) -> Bool { Latest.forget_some(spared) }

pub fn subscriber_count(destination: Str) -> Size {
  shared_state.read(Hub, state => state.routes.get(destination)?.size() else 0)
}

// A client's place in the hub. It's given up however the connection ends, even in a panic.
pub unique type Member { client: Int } cleanup leave(client)

pub fn join() -> Member {
  Member { client: shared_state.change(Hub, (state, _) => state.join()) }
}

// This is safe to repeat, as a cleanup has to be. Each subscription ends in a change of its own,
// since a change copies what it edits, and a large one would be stopped when memory is short.
fn leave(client: Int) {
  // Each subscription that the client has is ended, and nobody else's.
  claim any keys_of(asked) returned keys {
    asked == client and every key in keys { unsubscribe(client, key) returned _ }
  }

  claim before unsubscribe(owner, _) { owner == client }
  claim State.leave(_, client) returned _

  Durables.send_away(client)
  keys = keys_of(client)
  for at, key in keys {
    invariant every done in keys[..at] { unsubscribe(client, done) returned _ }

    unsubscribe(client, key)
  }

  Taken.set(client, 0)
  shared_state.change(Hub, (state, tx) => {
    // allow(slow-guard): the list of keys that it makes is empty by now.
    state.leave(client)
    tx.wake_all(departures_changed)
  })
}

fn keys_of(client: Int) -> List<Int> {
  claim any State.keys_of(_, asked) returned keys { asked == client and result == keys }

  shared_state.read(Hub, state => state.keys_of(client))
}

fn unsubscribe(client: Int, key: Int) {
  claim any State.unsubscribe(_, ended) returned _ { ended == Subscriber { client, key } }
  claim before State.unsubscribe(_, ended) { ended == Subscriber { client, key } }

  shared_state.change(Hub, (state, _) => state.unsubscribe(Subscriber { client, key }))
}

// The marker that a new subscription begins with. Nothing may wait between this and subscribing, or
// the subscription would miss those that are sent meanwhile.
fn first_marker(destination: Str, wants_latest: Bool) -> Message? {
  claim if wants_latest { Latest.get(destination) returned result } else { result is none }

  if wants_latest { Latest.get(destination) } else { none }
}

// Returns the weight that it adds to the inbox.
pub fn Member.subscribe(
  self,
  key: Int,
  destination: Str,
  wants_latest: Bool = false,
) -> ignorable Int {
  claim State.subscribe returned _
  claim before State.subscribe(_, _, name, given) {
    name == destination and first_marker(destination, wants_latest) returned given
  }

  subscriber = Subscriber { client: @client, key }
  first = first_marker(destination, wants_latest)
  shared_state.change(Hub, (state, _) => state.subscribe(subscriber, destination, first))
  first?.weight() else 0
}

// Stops new messages for this subscription. Those that are already waiting stay in the inbox.
pub fn Member.unsubscribe(self, key: Int) { unsubscribe(@client, key) }

pub fn Member.inbox_changed(self) -> tasks.Notify { inbox_changed.derive(@client) }

pub fn Member.has_news(self) -> Bool {
  shared_state.read(Hub, state => state.clients.at(@client).inbox.has_news())
}

pub fn Member.waiting_count(self) -> Size {
  @check_staying()
  shared_state.read(Hub, state => state.clients.at(@client).inbox.count())
}

pub fn Member.take_waiting(self, limit: Size) -> List<Delivery> {
  @check_staying()
  shared_state.change(Hub, (state, _) => state.clients.at_to_edit(@client).inbox.take_oldest(limit))
}
