// The state that all connections share: who subscribes to each destination, the messages that wait
// for each client, and how much each holds. Nothing here waits for a client to read, since only its
// own task writes to it.
import shared_state { SharedState, Table, Tx, Visitor }
import tasks
import ./backlog { Given }
import ./durables { Registry, Terms }
import ./inbox { Inbox }
import ./latest { LatestMarkers }
import ./message { Delivery, Message }
import ./protocol { AckId, Answer, Refusal }
import ./route { Route, Subscriber }

pub const min_weight_to_oust = 64 << 10

const inbox_changed = tasks.Notify.new()
const standing_changed = tasks.Notify.new()

// for when any client is ousted, lets go of its messages or leaves
const departures_changed = tasks.Notify.new()

pub shared port Hub = SharedState<State>

shared port Durables = Registry {
  would_resume,
  subscribe,
  unsubscribe,
  send_away,
  publish,
  due_count,
  rejected_count,
  client_of,
  give,
  settle,
  with_held_weights,
  away_weights,
  drop_heaviest_away,
}

default Durables = Registry()

shared port Latest = LatestMarkers { get, put, forget_some }
default Latest = LatestMarkers()

// What each client still holds of the messages that have left its inbox. It changes with each ACK,
// which is too often for a change to State.
shared port Taken = TakenWeights { set, all }
default Taken = TakenWeights {}

pub type Weights = Map<Int, Int>  // by client
type TakenWeights { by_client: Weights = Map() }

fn TakenWeights.set(edit self, client: Int, weight: Int) {
  if weight == 0 { @by_client.swap_remove(client) } else { @by_client[client] = weight }
}

fn TakenWeights.all(self) -> Weights { @by_client }

// To oust a client is to end its connection for one of these causes. It hears the ACKs that have
// arrived and lets go of its messages, but may finish the write that it has begun, so that its
// ERROR can follow.
table Cause | refusal: Refusal {
  room      | :holds_the_most
  takeover  | :taken_over               // Another client resumed its durable subscription.
  overflow  | :too_many_unacknowledged  // A marker took its durable subscription past the limit.
}

type Stage =
  | holding    // Its task has yet to let go of its messages.
  | finishing  // It has let go of all but those that are being written.
  | cut_off    // It has been ousted again, to make room, and has to give those up too.

type Standing = staying | ousted(Cause, Stage)

type Client {
  inbox: Inbox = Inbox(),
  destinations: Table<Int, Text> = Table(),  // by subscription key
  standing: Standing = :staying,
}

pub type State {
  last_client: Int = 0,
  clients: Table<Int, Client> = Table(),
  routes: Table<Text, Route> = Table(),
}

// Whether each subscription is on the route of the destination that it asked for, and on no other.
// Each change keeps this. It can't be a claim on State, since a proof can't follow visit_with_rows.
spec fn State.is_consistent(self) -> Bool {
  (every client: Int { not @clients.has(client) or client <= @last_client }) and every name: Text {
    every subscriber: Subscriber {
      @is_routed(name, subscriber) == (@destination_of(subscriber) == name)
    }
  }
}

// The destination of a subscription, or none if it hasn't begun or has ended.
spec fn State.destination_of(self, subscriber: Subscriber) -> Text? {
  (try @clients.get(subscriber.client)).destinations.get(subscriber.key)
}

// Whether a marker that's sent to `destination` goes to `subscriber`.
spec fn State.is_routed(self, destination: Text, subscriber: Subscriber) -> Bool {
  @routes.get(destination) is some(route) and route.members.has(subscriber)
}

// Whether this client has the inbox that it had `earlier`, or is in neither.
spec fn State.keeps_inbox(self, earlier: State, client: Int) -> Bool {
  was = earlier.clients.get(client) else return not @clients.has(client)
  @clients.get(client) is some(now) and identical(now.inbox, was.inbox)
}

// One copy of `message` for each of `subscribers` that is this client's.
spec fn copies_for(client: Int, subscribers: [Subscriber], message: Message) -> [Delivery] {
  subscribers.filter(each => each.client == client).map(each => Delivery { key: each.key, message })
}

pub fn new() -> SharedState<State> { shared_state.new(State.empty(), State.visit_tables) }

fn State.empty() -> State {
  claim result.is_consistent()

  State {}
}

fn State.visit_tables(edit self, edit visitor: Visitor) {
  @clients.visit_with_rows(edit visitor, Client.visit_tables)
  @routes.visit_with_rows(edit visitor, Route.visit_tables)
}

fn Client.visit_tables(edit self, edit visitor: Visitor) {
  @inbox.visit_tables(edit visitor)
  @destinations.visit(edit visitor)
}

fn State.keys_of(self, client: Int) -> List<Int> {
  claim every key: Int {
    @destination_of(Subscriber { client, key }) is none or result.has(key)
  }

  @clients.get(client)?.destinations.keys() else []
}

fn State.join(edit self) -> Int {
  claim if (old self).is_consistent() { @is_consistent() and not (old @clients).has(result) }
  claim @clients.at(result).inbox.added == []
  claim every other: Int { other == result or @keeps_inbox(old self, other) }
  claim identical(@routes, old @routes)

  @last_client += 1
  @clients.put(@last_client, Client {})
  @last_client
}

// Removes a client that has no subscriptions, if it's still there.
fn State.leave(edit self, client: Int) {
  require @keys_of(client).is_empty()
  claim if (old self).is_consistent() { @is_consistent() }
  claim not @clients.has(client)
  claim every other: Int { other == client or @keeps_inbox(old self, other) }
  claim every other: Subscriber {
    other.client == client or @destination_of(other) == (old self).destination_of(other)
  }

  @clients.remove(client)
}

fn State.subscribe(edit self, subscriber: Subscriber, destination: Str, first: Message?) {
  require not @clients.at(subscriber.client).destinations.has(subscriber.key)
  claim if (old self).is_consistent() { @is_consistent() }
  claim every client: Int {
    (client == subscriber.client and first is not none) or @keeps_inbox(old self, client)
  }

  claim if first is some(message) and (old @clients).get(subscriber.client) is some(was) {
    @clients.get(subscriber.client) is some(now)
      and now.inbox.added == was.inbox.added + [Delivery { key: subscriber.key, message }]
      and now.inbox.taken == was.inbox.taken
  }

  claim @destination_of(subscriber) == destination
  claim every other: Subscriber {
    other == subscriber or @destination_of(other) == (old self).destination_of(other)
  }

  edit client = @clients.at_to_edit(subscriber.client)
  client.destinations.put(subscriber.key, destination)
  if first is some(message) { client.inbox.add(Delivery { key: subscriber.key, message }) }
  @routes.get_or_insert(destination, Route()).add(subscriber)
}

fn State.unsubscribe(edit self, subscriber: Subscriber) {
  claim if (old self).is_consistent() { @is_consistent() }
  claim every client: Int { @keeps_inbox(old self, client) }
  claim @destination_of(subscriber) is none
  claim every other: Subscriber {
    other == subscriber or @destination_of(other) == (old self).destination_of(other)
  }

  edit destinations = @clients.at_to_edit(subscriber.client).destinations
  destination = copy destinations.at(subscriber.key)
  destinations.remove(subscriber.key)

  edit route = @routes.at_to_edit(destination)
  route.remove(subscriber)
  if route.is_empty() { @routes.remove(destination) }
}

fn State.publish(edit self, edit tx: Tx, destination: Str, message: Message) {
  claim if (old self).is_consistent() { @is_consistent() }
  claim identical(@routes, old @routes)
  claim every subscriber: Subscriber {
    @destination_of(subscriber) == (old self).destination_of(subscriber)
  }

  // Each client's inbox is given one copy for each of its subscriptions that the route lists.
  claim every client: Int {
    if (old @clients).get(client) is some(was) {
      listed = @routes.get(destination)?.subscribers() else []
      @clients.get(client) is some(now)
        and now.inbox.added == was.inbox.added + copies_for(client, listed, message)
        and now.inbox.taken == was.inbox.taken
    }
  }

  // Only subscriptions to this destination are listed.
  claim if (old self).is_consistent() and @routes.get(destination) is some(route) {
    every subscriber in route.subscribers() { @destination_of(subscriber) == destination }
  }

  subscribers = @routes.get(destination)?.subscribers() else return
  for at, subscriber in subscribers {
    invariant every client: Int { @clients.has(client) == (old @clients).has(client) }
    invariant every other: Subscriber { @destination_of(other) == (old self).destination_of(other) }
    invariant every client: Int {
      if (old @clients).get(client) is some(was) {
        @clients.get(client) is some(now)
          and now.inbox.added == was.inbox.added + copies_for(client, subscribers[..at], message)
          and now.inbox.taken == was.inbox.taken
      }
    }

    @clients.at_to_edit(subscriber.client).inbox.add(Delivery { key: subscriber.key, message })
    tx.wake_all(inbox_changed.derive(subscriber.client))
  }
}

// What each client holds outside its inbox, which includes its durable subscriptions' markers.
pub fn taken_weights() -> Weights { Durables.with_held_weights(Taken.all()) }

// What a client holds: the messages that wait for it, and those that it has taken.
fn State.weight_of(self, client: Int, taken: Weights) -> Int {
  @clients.at(client).inbox.weight + (taken.get(client) else 0)
}

spec fn State.held_by(self, client: Int, taken: Weights) -> Int {
  found = @clients.get(client) else return 0
  found.inbox.weight + (taken.get(client) else 0)
}

fn State.heaviest(self, taken: Weights) -> Int? {
  claim if result is some(chosen) { @clients.has(chosen) and @held_by(chosen, taken) >= 64 << 10 }
  claim every other: Int {
    @held_by(other, taken)
      <= if result is some(chosen) { @held_by(chosen, taken) } else { (64 << 10) - 1 }
  }

  clients = @clients.keys()
  prove every client: Int { @clients.get(client) is none or clients.has(client) }
  var heaviest: Int? = none, most = min_weight_to_oust - 1
  for at, client in clients {
    // Nobody so far holds more than `most`.
    invariant every earlier in clients[..at] { @held_by(earlier, taken) <= most }
    invariant if heaviest is some(chosen) {
      @held_by(chosen, taken) == most and most >= min_weight_to_oust
    } else {
      most == min_weight_to_oust - 1
    }

    weight = @weight_of(client, taken)
    if weight > most {
      heaviest = client
      most = weight
    }
  }

  heaviest
}

// What an away subscription has to hold, to be dropped before any client is ousted.
fn State.weight_to_match(self, taken: Weights) -> Int {
  claim result >= 64 << 10 and every client: Int { @held_by(client, taken) <= result }
  claim result == if @heaviest(taken) is some(client) { @held_by(client, taken) } else { 64 << 10 }

  @heaviest(taken).map(client => @weight_of(client, taken)) else min_weight_to_oust
}

// Returns the client that's ousted, or none if they all hold too little.
fn State.oust_heaviest(edit self, taken: Weights) -> Int? {
  claim if (old self).is_consistent() { @is_consistent() }
  claim result == (old self).heaviest(taken)
  claim if result is some(chosen) {
    @clients.get(chosen) is some(now) and now.standing is not :staying and now.inbox.is_closed
  }

  // Nobody else is ended, or loses a message.
  claim every other: Int {
    result == other
      or (@keeps_inbox(old self, other)
        and @clients.get(other)?.standing == (old @clients).get(other)?.standing)
  }

  heaviest = try @heaviest(taken)
  edit client = @clients.at_to_edit(heaviest)
  client.standing = match client.standing {
    :staying => :ousted(:room, :holding)
    :ousted(cause, _) => :ousted(cause, :cut_off)
  }

  client.inbox.close()
  heaviest
}

fn State.oust_for_loss(edit self, loser: Int, cause: Cause) {
  claim if (old self).is_consistent() { @is_consistent() }
  claim @clients.get(loser) is some(now)
    and now.standing == :ousted(cause, :holding)
    and now.inbox.is_closed
  claim every other: Int {
    other == loser or identical(@clients.get(other), (old @clients).get(other))
  }

  edit client = @clients.at_to_edit(loser)
  client.standing = :ousted(cause, :holding)
  client.inbox.close()
}

// Returns the number of copies that connections are to write.
pub fn publish(destination: Str, message: Message) -> ignorable Int {
  // Each marker becomes the latest of its own destination, whoever is subscribed.
  claim Latest.put(destination, message) returned _
  claim Latest.put.calls.size == 1

  shared_state.change(Hub, (state, tx) => state.publish(edit tx, destination, message))
  Latest.put(destination, message)
  reach = Durables.publish(destination, message)
  for client in reach.receivers { inbox_changed.derive(client).wake_all() }
  for client in reach.overflowed { oust_for_loss(client, :overflow) }
  subscriber_count(destination) + reach.receivers.size
}

pub fn client_count() -> Size { shared_state.read(Hub, state => state.clients.size()) }

pub fn client_weights() -> List<Int> {
  taken = taken_weights()
  shared_state.read(
    Hub,
    state => state.clients.keys().map(client => state.weight_of(client, taken)),
  )
}

pub fn away_weights() -> List<Int> { Durables.away_weights() }

// Returns false if no away subscription holds `at_least`.
pub fn drop_heaviest_away(at_least: Int) -> Bool {
  Durables.drop_heaviest_away(at_least) is not none
}

// Returns false if too few are left to forget any, besides the `spared` destination's.
pub fn forget_some_latest(spared: Text?) -> Bool { Latest.forget_some(spared) }

pub fn has_client_to_oust() -> Bool {
  taken = taken_weights()
  shared_state.read(Hub, state => state.heaviest(taken) is not none)
}

pub fn subscriber_count(destination: Str) -> Size {
  shared_state.read(Hub, state => state.routes.get(destination)?.size() else 0)
}

// A client's place in the hub. It's given up however the connection ends, even in a panic.
pub unique type Member { client: Int } cleanup leave(client)

pub fn join() -> Member {
  Member { client: shared_state.change(Hub, (state, _) => state.join()) }
}

// This is safe to repeat, as a cleanup has to be. Each subscription ends in a change of its own,
// since a change copies what it edits, and a large one would be stopped when memory is short.
fn leave(client: Int) {
  // Each subscription that the client has is ended, and nobody else's.
  claim any keys_of(asked) returned keys {
    asked == client and every key in keys { unsubscribe(client, key) returned _ }
  }

  claim before unsubscribe(owner, _) { owner == client }
  claim State.leave(_, client) returned _

  Durables.send_away(client)
  keys = keys_of(client)
  for at, key in keys {
    invariant every done in keys[..at] { unsubscribe(client, done) returned _ }

    unsubscribe(client, key)
  }

  Taken.set(client, 0)
  shared_state.change(Hub, (state, tx) => {
    // allow(slow-guard): the list of keys that it makes is empty by now.
    state.leave(client)
    tx.wake_all(departures_changed)
  })
}

fn keys_of(client: Int) -> List<Int> {
  claim any State.keys_of(_, asked) returned keys { asked == client and result == keys }

  shared_state.read(Hub, state => state.keys_of(client))
}

fn unsubscribe(client: Int, key: Int) {
  claim any State.unsubscribe(_, ended) returned _ { ended == Subscriber { client, key } }
  claim before State.unsubscribe(_, ended) { ended == Subscriber { client, key } }

  shared_state.change(Hub, (state, _) => state.unsubscribe(Subscriber { client, key }))
}

// The marker that a new subscription begins with. Nothing may wait between this and subscribing, or
// the subscription would miss those that are sent meanwhile.
fn first_marker(destination: Str, wants_latest: Bool) -> Message? {
  claim if wants_latest { Latest.get(destination) returned result } else { result is none }

  if wants_latest { Latest.get(destination) } else { none }
}

// Returns the weight that it adds to the inbox.
pub fn Member.subscribe(
  self,
  key: Int,
  destination: Str,
  wants_latest: Bool = false,
) -> ignorable Int {
  claim State.subscribe returned _
  claim before State.subscribe(_, _, name, given) {
    name == destination and first_marker(destination, wants_latest) returned given
  }

  subscriber = Subscriber { client: @client, key }
  first = first_marker(destination, wants_latest)
  shared_state.change(Hub, (state, _) => state.subscribe(subscriber, destination, first))
  first?.weight() else 0
}

// Stops new messages for this subscription. Those that are already waiting stay in the inbox.
pub fn Member.unsubscribe(self, key: Int) { unsubscribe(@client, key) }

pub fn Member.would_resume(self, terms: Terms) -> Bool { Durables.would_resume(@client, terms) }

// Begins a takeover. It ousts any client that has this durable subscription, and waits for it to
// hear its last ACKs, which would no longer count once the subscription was resumed. That waits for
// its task to run, and never for its socket.
pub fn Member.oust_holder(self, name: Str) {
  holder = Durables.client_of(name) else return
  oust_for_loss(holder, :takeover)
  _ = departures_changed.wait_until(() => not @is_staying() or Durables.client_of(name) != holder)
  @check_staying()
}

// Returns whether the subscription was resumed.
pub fn Member.subscribe_durably(self, key: Int, terms: Terms, wants_latest: Bool = false) -> Bool {
  claim if succeeds { Durables.subscribe returned _ }
  claim before Durables.subscribe(_, asked, given) {
    asked == terms and first_marker(terms.destination, wants_latest) returned given
  }

  first = first_marker(terms.destination, wants_latest)
  start = Durables.subscribe(Subscriber { client: @client, key }, terms, first)

  // The client that oust_holder saw has let go by now. But a rival may have taken the name while
  // this one waited, for that or for room, and the rival has to be ousted in its turn.
  if start is :resumed(some(rival)) { oust_for_loss(rival, :takeover) }
  start is :resumed(_)
}

pub fn Member.drop_durable(self, key: Int, name: Str) {
  @check_staying()
  Durables.unsubscribe(name, Subscriber { client: @client, key })
}

// The number of a durable subscription's markers that are yet to be written.
pub fn due_count(name: Str) -> Int { Durables.due_count(name) }

pub fn rejected_count(name: Str) -> Int { Durables.rejected_count(name) }

pub fn Member.take_kept(self, key: Int, name: Str) -> Given? {
  @check_staying()
  Durables.give(name, Subscriber { client: @client, key })
}

// Returns whether it settled any marker.
pub fn Member.settle_kept(self, ack: AckId, name: Str, answer: Answer) -> Bool {
  Durables.settle(name, Subscriber { client: @client, key: ack.key }, ack.number, answer)
}

pub fn Member.inbox_changed(self) -> tasks.Notify { inbox_changed.derive(@client) }

pub fn Member.has_news(self) -> Bool {
  shared_state.read(Hub, state => state.clients.at(@client).inbox.has_news())
}

pub fn Member.waiting_count(self) -> Size {
  @check_staying()
  shared_state.read(Hub, state => state.clients.at(@client).inbox.count())
}

pub fn Member.take_waiting(self, limit: Size) -> List<Delivery> {
  @check_staying()
  shared_state.change(Hub, (state, _) => state.clients.at_to_edit(@client).inbox.take_oldest(limit))
}

pub fn Member.set_taken_weight(self, weight: Int) { Taken.set(@client, weight) }

fn Member.standing(self) -> Standing {
  shared_state.read(Hub, state => state.clients.at(@client).standing)
}

pub fn Member.is_staying(self) -> Bool { @standing() is :staying }

pub fn Member.check_staying(self) {
  if @standing() is :ousted(cause, _) { fail cause.refusal }
}

// Waits for each ousted client's task to run, and never for its socket. It ends early if this
// client is ousted too, and returns false if the wait is canceled.
pub fn Member.wait_for_the_ousted(self) -> Bool {
  departures_changed.wait_until(() => not @is_staying() or not is_anyone_letting_go())
}

// Whether a client that was ousted, for any cause, has yet to free what it's been asked to.
pub fn is_anyone_letting_go() -> Bool {
  shared_state.read(
    Hub,
    state => state.clients.any((_, client) => client.standing is :ousted(_, :holding | :cut_off)),
  )
}

pub fn weight_to_match(taken: Weights) -> Int {
  shared_state.read(Hub, state => state.weight_to_match(taken))
}

// Returns false if every client holds too little.
pub fn oust_heaviest(taken: Weights) -> Bool {
  ousted = shared_state.change(Hub, (state, tx) => {
    chosen = state.oust_heaviest(taken)
    if chosen is some(client) { wake_ousted(edit tx, client) }
    chosen
  })

  ousted is not none
}

fn oust_for_loss(client: Int, cause: Cause) {
  shared_state.change(Hub, (state, tx) => {
    state.oust_for_loss(client, cause)
    wake_ousted(edit tx, client)
  })
}

fn wake_ousted(edit tx: Tx, client: Int) {
  tx.wake_all(inbox_changed.derive(client))
  tx.wake_all(standing_changed.derive(client))
  tx.wake_all(departures_changed)
}

pub fn Member.standing_changed(self) -> tasks.Notify { standing_changed.derive(@client) }

pub fn Member.is_ousted_for_room(self) -> Bool { @standing() is :ousted(:room, _) }

pub fn Member.is_cut_off(self) -> Bool { @standing() is :ousted(_, :cut_off) }

// Records that an ousted client now holds only what it's writing, which counts for `weight`.
pub fn Member.finish(self, weight: Int) {
  Durables.send_away(@client)
  @set_taken_weight(weight)
  shared_state.change(Hub, (state, tx) => {
    edit client = state.clients.at_to_edit(@client)
    if client.standing is :ousted(cause, :holding) { client.standing = :ousted(cause, :finishing) }
    tx.wake_all(departures_changed)
  })
}
