// The broker's durable subscriptions, by name, and which connection has each.
//
// They're edited in place, and not in a shared_state, since they change with each delivery and each
// ACK, and one ACK may settle 64 MiB of small markers just when there's no memory for a draft.
// So a panic in an edit would end the whole broker.
//
// Edits `take` their Terms and Messages. To lend such a record to a port's edit, the runtime asks
// for room to copy all of the caller's memory, and ends the connection if there's none.
must only panic explicitly

import ./backlog { Backlog, Given }
import ./message { Message }
import ./protocol { AckMode, Answer, Refusal }
import ./route { Subscriber }

const max_durables = 256

// What a durable SUBSCRIBE asks for.
pub data Terms { name: Text, destination: Text, mode: AckMode }

// A subscription with no holder is away.
type Durable { destination: Text, mode: AckMode, holder: Subscriber?, backlog: Backlog }

pub type Registry { by_name: Map<Text, Durable> = Map() }
  claim @by_name.size <= 256

// Whether this subscription is just as it was `earlier`, or is in neither.
spec fn Registry.keeps(self, earlier: Registry, name: Text) -> Bool {
  identical(@by_name.get(name), earlier.by_name.get(name))
}

spec fn Durable.differs_only_in_backlog(self, was: Durable) -> Bool {
  @destination == was.destination and @mode == was.mode and @holder == was.holder
}

spec fn Registry.has_added(self, name: Text, was: Durable, message: Message) -> Bool {
  now = @by_name.get(name) else return false
  now.differs_only_in_backlog(was) and now.backlog.has_added(was.backlog, message)
}

spec fn Registry.is_held(self, name: Str, holder: Subscriber) -> Bool {
  @by_name.get(name) is some(durable) and durable.holder == holder
}

// `taken_from` is the client that had the subscription, unless it was away.
pub type Start = fresh | resumed(taken_from: Int?)

// The clients whose subscriptions a marker was added to, and those whose it overflowed.
pub data Reach { receivers: List<Int> = [], overflowed: List<Int> = [] }

pub fn Registry.new() -> Registry { Registry {} }

// Returns whether this client's SUBSCRIBE would resume a subscription, or fails if it's refused.
pub fn Registry.would_resume(self, client: Int, terms: Terms) -> Bool fails Refusal {
  existing = @by_name.get(terms.name) else {
    if @by_name.size >= max_durables { fail Refusal.too_many_durables }
    return false
  }

  if existing.holder?.client == client { fail Refusal.durable_in_use }
  if existing.destination != terms.destination or existing.mode != terms.mode {
    fail Refusal.durable_differs
  }

  true
}

// A new subscription begins with `first`. One that's resumed doesn't, since it began earlier.
pub fn Registry.subscribe(
  edit self,
  holder: Subscriber,
  take terms: Terms,
  take first: Message? = none,
) -> Start fails Refusal {
  claim every other: Text { other == terms.name or @keeps(old self, other) }
  claim if succeeds { @is_held(terms.name, holder) } else { identical(self, old self) }
  claim if succeeds {
    now = @by_name[terms.name]
    now.destination == terms.destination and now.mode == terms.mode
  }

  // A name that exists is resumed with just its own markers, and a new one has just `first`.
  claim if succeeds {
    backlog = @by_name[terms.name].backlog
    match (old @by_name).get(terms.name) {
      some(was) => result == :resumed(was.holder?.client) and backlog.is_rewound(was.backlog)
      none => result is :fresh and backlog.has_only(old first)
    }
  }

  claim succeeds == match (old @by_name).get(terms.name) {
    some(was) => was.holder?.client != holder.client
      and was.destination == terms.destination
      and was.mode == terms.mode
    none => (old @by_name).size < 256
  }

  if not @would_resume(holder.client, terms) {
    backlog = Backlog(first)
    @by_name[terms.name] = Durable {
      destination: terms.destination,
      mode: terms.mode,
      holder,
      backlog,
    }

    return :fresh
  }

  edit durable = @by_name[terms.name]
  taken_from = durable.holder?.client
  durable.holder = holder
  durable.backlog.rewind()
  :resumed(taken_from)
}

fn Registry.check_holder(self, name: Str, holder: Subscriber) fails Refusal {
  if @by_name.get(name) is some(durable) and durable.holder == holder { return }
  fail Refusal.taken_over
}

pub fn Registry.unsubscribe(edit self, name: Str, holder: Subscriber) fails Refusal {
  claim succeeds == (old self).is_held(name, holder)
  claim if succeeds { not @by_name.has(name) } else { identical(self, old self) }
  claim every other: Text { other == name or @keeps(old self, other) }

  @check_holder(name, holder)
  @by_name.swap_remove(name)
}

pub fn Registry.send_away(edit self, client: Int) {
  claim every name: Text {
    if (old @by_name).get(name) is some(was) and was.holder?.client == client {
      @by_name.get(name) is some(now) and identical(now, Durable { ..was, holder: none })
    } else {
      @keeps(old self, name)
    }
  }

  for _, edit durable in @by_name {
    if durable.holder?.client == client { durable.holder = none }
  }
}

// Each subscription to this destination keeps the marker, or else is dropped.
pub fn Registry.publish(edit self, destination: Str, take message: Message) -> Reach {
  claim every name: Text {
    if (old @by_name).get(name) is some(was) and was.destination == destination {
      if was.backlog.weight() + message.weight() > 64 << 20 {
        not @by_name.has(name)
      } else {
        @has_added(name, was, message)
      }
    } else {
      @keeps(old self, name)
    }
  }

  var reach = Reach {}, dropped = List<Text>()
  for name, edit durable in @by_name {
    invariant every each: Text {
      if not _rest.has(each)
          and (old @by_name).get(each) is some(was)
          and was.destination == destination {
        if was.backlog.weight() + message.weight() > 64 << 20 {
          dropped.has(each)
        } else {
          not dropped.has(each) and @has_added(each, was, message)
        }
      } else {
        not dropped.has(each) and @keeps(old self, each)
      }
    }

    if durable.destination != destination { continue }
    is_kept = durable.backlog.add(message)
    if not is_kept { dropped.push(name) }
    if durable.holder is some(holder) {
      if is_kept {
        reach.receivers.push(holder.client)
      } else {
        reach.overflowed.push(holder.client)
      }
    }
  }

  spec added = self
  for at, name in dropped {
    invariant every each: Text {
      if dropped[..at].has(each) { not @by_name.has(each) } else { @keeps(added, each) }
    }

    @by_name.swap_remove(name)
  }

  reach
}

pub fn Registry.due_count(self, name: Str) -> Int { @by_name.get(name)?.backlog.due_count() else 0 }

pub fn Registry.rejected_count(self, name: Str) -> Int {
  @by_name.get(name)?.backlog.rejected_count() else 0
}

pub fn Registry.client_of(self, name: Str) -> Int? { (try @by_name.get(name)).holder?.client }

pub fn Registry.give(edit self, name: Str, holder: Subscriber) -> Given? fails Refusal {
  claim if succeeds {
    any Backlog.give(_) returned given { result == given }
  }

  claim succeeds == (old self).is_held(name, holder)
  claim every other: Text { other == name or @keeps(old self, other) }
  claim if succeeds {
    (was, now) = ((old @by_name)[name], @by_name[name])
    now.differs_only_in_backlog(was) and now.backlog.keeps_all(was.backlog)
  } else {
    identical(self, old self)
  }

  @check_holder(name, holder)
  @by_name[name].backlog.give()
}

// Returns whether it settled any marker.
pub fn Registry.settle(
  edit self,
  name: Str,
  holder: Subscriber,
  number: Int,
  answer: Answer,
) -> Bool fails Refusal {
  // Only the holder can settle a marker, and never another subscription's.
  claim fails or (old self).is_held(name, holder)
  claim every other: Text { other == name or @keeps(old self, other) }
  claim if succeeds {
    (was, now) = ((old @by_name)[name], @by_name[name])
    now.differs_only_in_backlog(was)
      and now.backlog.has_settled(was.backlog, number, was.mode, answer)
  } else {
    every each: Text { @keeps(old self, each) }
  }

  @check_holder(name, holder)
  edit durable = @by_name[name]
  durable.backlog.settle(number, durable.mode, answer)
}

// Adds what each client's durable subscriptions hold to its entry in `weights`.
pub fn Registry.with_held_weights(self, take weights: Map<Int, Int>) -> Map<Int, Int> {
  for _, durable in @by_name {
    if durable.holder is some(holder) {
      edit weight = weights.get_or_insert(holder.client, 0)
      weight = weight.checked_add(durable.backlog.weight()) else panic("a client has limits")
    }
  }

  weights
}

pub fn Registry.away_weights(self) -> List<Int> {
  @by_name.filter_map((_, each) => if each.holder is none { each.backlog.weight() } else { none })
}

// Drops the away subscription that holds the most, if that's `at_least`, and returns its name.
pub fn Registry.drop_heaviest_away(edit self, at_least: Int) -> Text? {
  claim every other: Text { result == other or @keeps(old self, other) }
  claim if result is some(name) {
    not @by_name.has(name)
      and (old @by_name).get(name) is some(was)
      and was.holder is none
      and was.backlog.weight() >= at_least
  }

  claim every _, other in old @by_name {
    other.holder is not none or match result {
      some(name) => other.backlog.weight() <= (old @by_name)[name].backlog.weight()
      none => other.backlog.weight() < at_least
    }
  }

  var heaviest: Text? = none, most = at_least
  for name, durable in @by_name {
    invariant match heaviest {
      some(chosen) => @by_name.get(chosen) is some(found)
        and found.holder is none
        and found.backlog.weight() == most
        and most >= at_least
      none => most == at_least
    }

    if durable.holder is none and durable.backlog.weight() >= most {
      heaviest = name
      most = durable.backlog.weight()
    }
  }

  @by_name.swap_remove(try heaviest)
  heaviest
}
