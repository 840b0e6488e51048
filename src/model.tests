// A plain model of the broker, written from SPEC.md, README.md and NOTES.md. It shares no code with
// the broker, and main.tests compares the two.

// With only two of each, drawn steps often meet.
pub type Client = display | logger
pub type Id = x | y
pub type Topic = a | b

pub table Mode | header: Str {
  auto         | "auto"
  cumulative   | "client"
  individual   | "client-individual"
}

// `serial` tells a subscription from an earlier one that had its id.
pub data Subscription { serial: Int, client: Client, id: Id, topic: Topic, mode: Mode }

// One MESSAGE frame. Markers are numbered in the order that they're sent.
pub data Given { to: Subscription, marker: Int, attempt: Int = 1, is_pending: Bool }

// `given` has every MESSAGE so far, in order.
pub data Model {
  subscriptions: List<Subscription> = [],
  given: List<Given> = [],
  last_serial: Int = 0,
  last_marker: Int = 0,
}

pub fn Model.has(self, client: Client, id: Id) -> Bool {
  @subscriptions.any(each => each.client == client and each.id == id)
}

pub fn Model.subscribe(edit self, client: Client, id: Id, topic: Topic, mode: Mode) {
  @last_serial += 1
  @subscriptions.push(Subscription { serial: @last_serial, client, id, topic, mode })
}

pub fn Model.unsubscribe(edit self, client: Client, id: Id) {
  @subscriptions.retain(each => not (each.client == client and each.id == id))
  for edit each in @given {
    if each.to.client == client and each.to.id == id { each.is_pending = false }
  }
}

// Returns the marker's number.
pub fn Model.send(edit self, topic: Topic) -> Int {
  @last_marker += 1
  for to in @subscriptions.filter(each => each.topic == topic) {
    @given.push(Given { to, marker: @last_marker, is_pending: to.mode != :auto })
  }

  @last_marker
}

// Acknowledges or rejects the message at this place in `given`.
pub fn Model.answer(edit self, at: Int, is_rejection: Bool) {
  to = copy @given[at].to
  for index in 0..=at {
    message = copy @given[index]
    is_covered = index == at or (to.mode == :cumulative and message.to == to)
    if is_covered and message.is_pending {
      @given[index].is_pending = false
      if is_rejection and message.attempt < 3 {
        @given.push(Given { ..message, attempt: message.attempt + 1 })
      }
    }
  }
}
