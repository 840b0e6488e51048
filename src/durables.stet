// The broker's durable subscriptions, by name, and which connection has each.
//
// They're edited in place, and not in a shared_state, since they change with each delivery and each
// ACK, and one ACK may settle 64 MiB of small markers just when there's no memory for a draft.
import ./backlog { Answer, Backlog, Given }
import ./message { Message }
import ./protocol { AckMode, Refusal }
import ./route { Subscriber }

const max_durables = 256

// What a durable SUBSCRIBE asks for.
pub data Terms { name: Text, destination: Text, mode: AckMode }

// A subscription with no holder is away.
type Durable { destination: Text, mode: AckMode, holder: Subscriber?, backlog: Backlog = Backlog() }

pub type Registry { by_name: Map<Text, Durable> = Map() }

// `taken_from` is the client that had the subscription, unless it was away.
pub type Start = fresh | resumed(taken_from: Int?)

// The clients whose subscriptions kept a marker, and those whose subscriptions it overflowed.
pub data Reach { kept: List<Int> = [], overflowed: List<Int> = [] }

pub fn Registry.new() -> Registry { Registry {} }

// Returns whether this client's SUBSCRIBE would resume a subscription, or fails if it's refused.
pub fn Registry.would_resume(self, client: Int, terms: Terms) -> Bool fails Refusal {
  existing = @by_name.get(terms.name) else {
    if @by_name.size >= max_durables { fail Refusal.too_many_durables }
    return false
  }

  if existing.holder?.client == client { fail Refusal.durable_in_use }
  if existing.destination != terms.destination or existing.mode != terms.mode {
    fail Refusal.durable_differs
  }

  true
}

pub fn Registry.subscribe(edit self, holder: Subscriber, terms: Terms) -> Start fails Refusal {
  if not @would_resume(holder.client, terms) {
    @by_name[terms.name] = Durable { destination: terms.destination, mode: terms.mode, holder }
    return :fresh
  }

  edit durable = @by_name[terms.name]
  taken_from = durable.holder?.client
  durable.holder = holder
  durable.backlog.rewind()
  :resumed(taken_from)
}

fn Registry.check_holder(self, name: Str, holder: Subscriber) fails Refusal {
  if @by_name.get(name) is some(durable) and durable.holder == holder { return }
  fail Refusal.taken_over
}

pub fn Registry.unsubscribe(edit self, name: Str, holder: Subscriber) fails Refusal {
  @check_holder(name, holder)
  @by_name.swap_remove(name)
}

pub fn Registry.send_away(edit self, client: Int) {
  for _, edit durable in @by_name {
    if durable.holder?.client == client { durable.holder = none }
  }
}

// Each subscription to this destination keeps the marker, or else is dropped.
pub fn Registry.publish(edit self, destination: Str, message: Message) -> Reach {
  var reach = Reach {}, dropped = List<Text>()
  for name, edit durable in @by_name {
    if durable.destination != destination { continue }
    is_kept = durable.backlog.add(message)
    if not is_kept { dropped.push(name) }
    if durable.holder is some(holder) {
      if is_kept { reach.kept.push(holder.client) } else { reach.overflowed.push(holder.client) }
    }
  }

  for name in dropped { @by_name.swap_remove(name) }
  reach
}

pub fn Registry.due_count(self, name: Str) -> Int { @by_name.get(name)?.backlog.due_count() else 0 }

pub fn Registry.give(edit self, name: Str, holder: Subscriber) -> Given? fails Refusal {
  @check_holder(name, holder)
  @by_name[name].backlog.give()
}

// Returns how many markers are to come again.
pub fn Registry.settle(edit self, name: Str, holder: Subscriber, number: Int, answer: Answer) -> Int
    fails Refusal {
  @check_holder(name, holder)
  edit durable = @by_name[name]
  durable.backlog.settle(number, durable.mode, answer)
}

// Adds what each client's durable subscriptions hold to its entry in `weights`.
pub fn Registry.with_held_weights(self, take weights: Map<Int, Int>) -> Map<Int, Int> {
  for _, durable in @by_name {
    if durable.holder is some(holder) {
      weights.get_or_insert(holder.client, 0) += durable.backlog.weight()
    }
  }

  weights
}

pub fn Registry.away_weights(self) -> List<Int> {
  @by_name.filter_map((_, each) => if each.holder is none { each.backlog.weight() } else { none })
}

// Drops the away subscription that holds the most, if that's `at_least`, and returns its name.
pub fn Registry.drop_heaviest_away(edit self, at_least: Int) -> Text? {
  var heaviest: Text? = none, most = at_least
  for name, durable in @by_name {
    if durable.holder is none and durable.backlog.weight() >= most {
      heaviest = name
      most = durable.backlog.weight()
    }
  }

  @by_name.swap_remove(try heaviest)
  heaviest
}
