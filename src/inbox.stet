// The messages that wait to be written to one client, and the limit on how far it may fall behind.
import shared_state { Queue, Visitor }
import ./message { Delivery }
import ./protocol { Refusal }

const max_weight = 32 << 20

// An inbox that has overflowed stays empty for good, so that its client never gets a later message
// after one that it missed.
pub type Inbox { waiting: Queue<Delivery> = Queue(), weight: Int = 0, has_overflowed: Bool = false }

pub fn Inbox.new() -> Inbox { Inbox {} }

pub fn Inbox.visit_tables(edit self, edit visitor: Visitor) { @waiting.visit(edit visitor) }

pub fn Inbox.add(edit self, delivery: Delivery) {
  if @has_overflowed { return }
  @weight += delivery.message.weight()
  @waiting.push_back(delivery)
  if @weight > max_weight { self = Inbox { has_overflowed: true } }
}

// Whether the client has to be told of a message, or of an overflow.
pub fn Inbox.has_news(self) -> Bool { @has_overflowed or not @waiting.is_empty() }

pub fn Inbox.count(self) -> Size fails Refusal {
  if @has_overflowed { fail Refusal.too_far_behind }
  @waiting.size()
}

// Removes the oldest messages, up to `limit` of them.
pub fn Inbox.take_oldest(edit self, limit: Size) -> List<Delivery> fails Refusal {
  count = min(limit, @count())
  taken = List.filled_by(count, _ => @waiting.pop_front() else panic("that many are waiting"))
  @weight -= taken.sum(delivery => delivery.message.weight())
  taken
}
