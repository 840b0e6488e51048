// Forwards markers and clients' requests to the durable subscriptions in durables.stet, and ousts a
// client that loses one.
part of hub

shared port Durables = Registry {
  would_resume,
  subscribe,
  unsubscribe,
  send_away,
  publish,
  due_count,
  rejected_count,
  client_of,
  give,
  settle,
  with_held_weights,
  away_weights,
  drop_heaviest_away,
}

default Durables = Registry()

// Returns the number of copies that connections are to write.
fn forward(destination: Str, message: Message) -> Int {
  reach = Durables.publish(destination, message)
  for client in reach.receivers { inbox_changed.derive(client).wake_all() }
  for client in reach.overflowed { oust_for_loss(client, :overflow) }
  reach.receivers.size
}

pub fn Member.would_resume(self, terms: Terms) -> Bool { Durables.would_resume(@client, terms) }

// Begins a takeover. It ousts any client that has this durable subscription, and waits for it to
// hear its last ACKs, which would no longer count once the subscription was resumed. That waits for
// its task to run, and never for its socket.
pub fn Member.oust_holder(self, name: Str) {
  holder = Durables.client_of(name) else return
  oust_for_loss(holder, :takeover)
  _ = departures_changed.wait_until(() => not @is_staying() or Durables.client_of(name) != holder)
  @check_staying()
}

// Returns whether the subscription was resumed.
pub fn Member.subscribe_durably(self, key: Int, terms: Terms, wants_latest: Bool = false) -> Bool {
  claim if succeeds { Durables.subscribe returned _ }
  claim before Durables.subscribe(_, asked, given) {
    asked == terms and first_marker(terms.destination, wants_latest) returned given
  }

  first = first_marker(terms.destination, wants_latest)
  start = Durables.subscribe(Subscriber { client: @client, key }, terms, first)

  // The client that oust_holder saw has let go by now. But a rival may have taken the name while
  // this one waited, for that or for room, and the rival has to be ousted in its turn.
  if start is :resumed(some(rival)) { oust_for_loss(rival, :takeover) }
  start is :resumed(_)
}

pub fn Member.drop_durable(self, key: Int, name: Str) {
  @check_staying()
  Durables.unsubscribe(name, Subscriber { client: @client, key })
}

// The number of a durable subscription's markers that are yet to be written.
pub fn due_count(name: Str) -> Int { Durables.due_count(name) }

pub fn rejected_count(name: Str) -> Int { Durables.rejected_count(name) }

pub fn Member.take_kept(self, key: Int, name: Str) -> Given? {
  @check_staying()
  Durables.give(name, Subscriber { client: @client, key })
}

// Returns whether it settled any marker.
pub fn Member.settle_kept(self, ack: AckId, name: Str, answer: Answer) -> Bool {
  Durables.settle(name, Subscriber { client: @client, key: ack.key }, ack.number, answer)
}

pub fn away_weights() -> List<Int> { Durables.away_weights() }

// Returns false if no away subscription holds `at_least`.
pub fn drop_heaviest_away(at_least: Int) -> Bool {
  Durables.drop_heaviest_away(at_least) is not none
}
