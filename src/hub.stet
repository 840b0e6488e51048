// The state that all connections share: who subscribes to each destination, and the messages that
// wait for each client. Nothing here waits for a client, since only its own task writes to it.
import shared_state { KeyQueue, SharedState, Table, Tx, Visitor }
import tasks
import ./inbox { Inbox }
import ./message { Delivery, Message }

const inbox_changed = tasks.Notify.new()

pub shared port Hub = SharedState<State>

data Subscriber { client: Int, key: Int }

// `destinations` is indexed by subscription key.
type Client { inbox: Inbox = Inbox(), destinations: Table<Int, Text> = Table() }

pub type State {
  last_client: Int = 0,
  clients: Table<Int, Client> = Table(),
  routes: Table<Text, KeyQueue<Subscriber>> = Table(),
}

pub fn new() -> SharedState<State> { shared_state.new(State {}, State.visit_tables) }

fn State.visit_tables(edit self, edit visitor: Visitor) {
  @clients.visit_with_rows(edit visitor, Client.visit_tables)
  @routes.visit_with_rows(edit visitor, visit_route)
}

fn Client.visit_tables(edit self, edit visitor: Visitor) {
  @inbox.visit_tables(edit visitor)
  @destinations.visit(edit visitor)
}

fn visit_route(edit route: KeyQueue<Subscriber>, edit visitor: Visitor) {
  route.visit(edit visitor)
}

fn State.join(edit self) -> Int {
  @last_client += 1
  @clients.put(@last_client, Client {})
  @last_client
}

// This is safe to repeat, as a cleanup has to be.
fn State.leave(edit self, client: Int) {
  keys = @clients.get(client)?.destinations.keys() else return
  for key in keys { @unsubscribe(Subscriber { client, key }) }
  @clients.remove(client)
}

fn State.subscribe(edit self, subscriber: Subscriber, destination: Str) {
  @clients.at_to_edit(subscriber.client).destinations.put(subscriber.key, destination)
  @routes.get_or_insert(destination, KeyQueue()).push_back(subscriber)
}

fn State.unsubscribe(edit self, subscriber: Subscriber) {
  edit destinations = @clients.at_to_edit(subscriber.client).destinations
  destination = copy destinations.at(subscriber.key)
  destinations.remove(subscriber.key)

  edit route = @routes.at_to_edit(destination)
  route.remove(subscriber)
  if route.is_empty() { @routes.remove(destination) }
}

fn State.publish(edit self, edit tx: Tx, destination: Str, message: Message) {
  subscribers = @routes.get(destination)?.keys() else return
  for subscriber in subscribers {
    @clients.at_to_edit(subscriber.client).inbox.add(Delivery { key: subscriber.key, message })
    tx.wake_all(inbox_changed.derive(subscriber.client))
  }
}

pub fn publish(destination: Str, message: Message) {
  shared_state.change(Hub, (state, tx) => state.publish(edit tx, destination, message))
}

// A client's place in the hub. It's given up however the connection ends, even in a panic.
pub unique type Member { client: Int } cleanup leave(client)

pub fn join() -> Member {
  Member { client: shared_state.change(Hub, (state, _) => state.join()) }
}

fn leave(client: Int) { shared_state.change(Hub, (state, _) => state.leave(client)) }

pub fn Member.subscribe(self, key: Int, destination: Str) {
  subscriber = Subscriber { client: @client, key }
  shared_state.change(Hub, (state, _) => state.subscribe(subscriber, destination))
}

// Stops new messages for this subscription. Those that are already waiting stay in the inbox.
pub fn Member.unsubscribe(self, key: Int) {
  subscriber = Subscriber { client: @client, key }
  shared_state.change(Hub, (state, _) => state.unsubscribe(subscriber))
}

pub fn Member.inbox_changed(self) -> tasks.Notify { inbox_changed.derive(@client) }

pub fn Member.has_news(self) -> Bool {
  shared_state.read(Hub, state => state.clients.at(@client).inbox.has_news())
}

pub fn Member.waiting_count(self) -> Size {
  shared_state.read(Hub, state => state.clients.at(@client).inbox.count())
}

pub fn Member.take_waiting(self, limit: Size) -> List<Delivery> {
  shared_state.change(Hub, (state, _) => state.clients.at_to_edit(@client).inbox.take_oldest(limit))
}
