// A plain model of the broker, written from SPEC.md, README.md and NOTES.md. It shares no code with
// the broker, and scenes/trial.tests compares the two.

// With only two of each, drawn steps often meet.
pub type Client = display | logger
pub type Id = x | y
pub type Topic = a | b

pub table Mode | header: Str {
  auto         | "auto"
  cumulative   | "client"
  individual   | "client-individual"
}

// Each durable name is always asked for with the same destination and mode.
pub table Name | topic: Topic | mode: Mode {
  log          | :a           | :cumulative
  audit        | :a           | :individual
}

// A marker that a durable subscription has yet to settle.
data Owed { marker: Int, attempt: Int = 1, is_seen: Bool }

// `serial` tells a subscription from an earlier one that had its id.
pub data Subscription { serial: Int, client: Client, id: Id, topic: Topic, mode: Mode, name: Name? }

// One MESSAGE frame. Markers are numbered in the order that they're sent.
pub data Given {
  to: Subscription,
  marker: Int,
  attempt: Int = 1,
  was_seen: Bool = false,
  is_pending: Bool,
}

// `given` has every MESSAGE so far, in order.
pub data Model {
  subscriptions: List<Subscription> = [],
  given: List<Given> = [],
  owed: Map<Name, List<Owed>> = Map(),
  latest: Map<Topic, Int> = Map(),
  last_serial: Int = 0,
  last_marker: Int = 0,
}

pub fn Model.has(self, client: Client, id: Id) -> Bool {
  @subscriptions.any(each => each.client == client and each.id == id)
}

pub fn Model.subscribe(
  edit self,
  client: Client,
  id: Id,
  topic: Topic,
  mode: Mode,
  name: Name? = none,
) {
  @last_serial += 1
  @subscriptions.push(Subscription { serial: @last_serial, client, id, topic, mode, name })
}

// The subscription that has just begun asked for the latest marker.
pub fn Model.give_latest(edit self) {
  to = copy @subscriptions[@subscriptions.size - 1]
  marker = @latest.get(to.topic) else return
  @given.push(Given { to, marker, is_pending: to.mode != :auto })
  if to.name is some(name) { @owed[name].push(Owed { marker, is_seen: true }) }
}

pub fn Model.holder_of(self, name: Name) -> Client? {
  @subscriptions.first_where(each => each.name == name)?.client
}

// Returns whether it's resumed.
pub fn Model.subscribe_durably(edit self, client: Client, id: Id, name: Name) -> Bool {
  if @holder_of(name) is some(loser) { @leave(loser) }
  @subscribe(client, id, name.topic, name.mode, name)
  to = copy @subscriptions[@subscriptions.size - 1]
  is_resumed = @owed.has(name)
  for edit each in @owed.get_or_insert(name, []) {
    @given.push(Given {
      to,
      marker: each.marker,
      attempt: each.attempt,
      was_seen: each.is_seen,
      is_pending: true,
    })

    each.is_seen = true
  }

  is_resumed
}

pub fn Model.unsubscribe(edit self, client: Client, id: Id) {
  for each in @subscriptions {
    if each.client == client and each.id == id and each.name is some(name) {
      @owed.swap_remove(name)
    }
  }

  @end(client, id)
}

pub fn Model.leave(edit self, client: Client) {
  for id in Id.all { @end(client, id) }
}

fn Model.end(edit self, client: Client, id: Id) {
  @subscriptions.retain(each => not (each.client == client and each.id == id))
  for edit each in @given {
    if each.to.client == client and each.to.id == id { each.is_pending = false }
  }
}

// Returns the marker's number.
pub fn Model.send(edit self, topic: Topic) -> Int {
  @last_marker += 1
  @latest[topic] = @last_marker
  for to in @subscriptions.filter(each => each.topic == topic) {
    @given.push(Given { to, marker: @last_marker, is_pending: to.mode != :auto })
  }

  for name in @owed.keys().filter(each => each.topic == topic) {
    is_seen = @holder_of(name) is not none
    @owed[name].push(Owed { marker: @last_marker, is_seen })
  }

  @last_marker
}

// Acknowledges or rejects the message at this place in `given`.
pub fn Model.answer(edit self, at: Int, is_rejection: Bool) {
  to = copy @given[at].to
  for index in 0..=at {
    message = copy @given[index]
    is_covered = index == at or (to.mode == :cumulative and message.to == to)
    if is_covered and message.is_pending {
      @given[index].is_pending = false
      comes_again = is_rejection and message.attempt < 3
      if comes_again {
        @given.push(Given { ..message, attempt: message.attempt + 1 })
      }

      if to.name is some(name) {
        @owed[name].retain(each => comes_again or each.marker != message.marker)
        for edit each in @owed[name] {
          if each.marker == message.marker { each.attempt += 1 }
        }
      }
    }
  }
}
