// The messages that wait to be written to one client, and the limit on how far it may fall behind.
import shared_state { Visitor }
import ./long_queue { LongQueue }
import ./message { Delivery }
import ./protocol { Refusal }

// The claims spell these limits out as README.md gives them, so that a slip here can't pass.
const max_weight = 32 << 20
const batch_weight = 64 << 10

// An inbox is closed when it overflows or its client is ousted. It then stays empty for good, so
// that its client never gets a later message after one that it missed.
pub type Inbox {
  waiting: LongQueue<Delivery> = LongQueue(),
  pub readonly weight: Int = 0,
  pub readonly is_closed: Bool = false,

  // All that was ever added to it, and all that was ever taken from it.
  pub readonly added: ProofOnly<List<Delivery>> = proof_only([]),
  pub readonly taken: ProofOnly<List<Delivery>> = proof_only([]),
}
  // What's taken is what was added, in order, with no gap, no repeat and nothing else.
  claim @taken.is_prefix_of(@added)

  // Unless it's closed, all the rest is waiting.
  claim @waiting.items() == @backlog()
  claim @weight == weight_of(@backlog()) and 0 <= @weight <= 32 << 20

spec fn Inbox.backlog(self) -> [Delivery] {
  if @is_closed or @taken.size > @added.size { [] } else { @added[@taken.size..] }
}

spec fn weight_of(deliveries: [Delivery]) -> Int {
  deliveries.sum(delivery => delivery.message.weight())
}

pub fn Inbox.new() -> Inbox { Inbox {} }

pub fn Inbox.visit_tables(edit self, edit visitor: Visitor) { @waiting.visit(edit visitor) }

pub fn Inbox.add(edit self, delivery: Delivery) {
  claim @added == old @added + [delivery] and @taken == old @taken

  // It overflows just when its client would be more than 32 MiB behind.
  claim @is_closed == (old @is_closed or weight_of(@added[@taken.size..]) > 32 << 20)

  @added = proof_only(@added + [delivery])
  if @is_closed { return }
  @weight += delivery.message.weight()
  @waiting.push(delivery)
  if @weight > max_weight {
    self = Inbox { is_closed: true, added: @added, taken: @taken }
  }
}

pub fn Inbox.close(edit self) {
  claim @is_closed and @weight == 0 and @added == old @added and @taken == old @taken

  self = Inbox { is_closed: true, added: @added, taken: @taken }
}

// Whether the client has to be told of a message, or that there will be no more.
pub fn Inbox.has_news(self) -> Bool {
  claim result == (@is_closed or @taken != @added)

  @is_closed or @waiting.size > 0
}

pub fn Inbox.count(self) -> Size fails Refusal {
  claim if @is_closed {
    fails :too_far_behind
  } else {
    succeeds and result == @added.size - @taken.size
  }

  if @is_closed { fail Refusal.too_far_behind }
  @waiting.size
}

// Removes the oldest messages, until it has `limit` of them or they fill a batch.
pub fn Inbox.take_oldest(edit self, limit: Size) -> List<Delivery> fails Refusal {
  claim fails == old @is_closed
  claim @added == old @added and @is_closed == old @is_closed
  claim if succeeds { @taken == old @taken + result } else { @taken == old @taken }
  claim if succeeds {
    wanted = min(limit, @added.size - (old @taken).size)
    result.size == wanted or (result.size < wanted and weight_of(result) >= 64 << 10)
  }

  // What's taken no longer counts toward the 32 MiB, so it's under 64 KiB and one more message.
  claim if succeeds and result.size > 0 { weight_of(result[..result.size - 1]) < 64 << 10 }

  spec before = @backlog()
  count = min(limit, @count())
  var oldest = List<Delivery>(), weight = 0
  while oldest.size < count and weight < batch_weight {
    invariant oldest.size <= count and oldest == before[..oldest.size]
    invariant @waiting.items() == before[oldest.size..] and weight == weight_of(oldest)
    invariant oldest.size == 0 or weight_of(oldest[..oldest.size - 1]) < batch_weight

    delivery = @waiting.pop()
    weight += delivery.message.weight()
    oldest.push(delivery)
  }

  @weight -= weight
  @taken = proof_only(@taken + oldest)
  prove @backlog() == before[oldest.size..]
  oldest
}
