// Whether the broker's memory has room for more. Each client has limits, but together they could
// still use it up.
import runtime
import server/config
import ./frame
import ./hub { Member }
import ./message { bookkeeping_size }
import ./protocol { Refusal }

const frame_room = 3 * frame.max_body_size  // to keep one marker and read the next

// Up to this many copies of a marker fit in the 64 KB that a task may use when memory is short.
const max_ordinary_copies = 256

// The memory that a connection's record may need for each unacknowledged message, as it grows.
const pending_entry_size = 128

// Making room mustn't forget the very marker that the subscription has come for.
pub fn make_for_subscription(member: Member, destination: Str, wants_latest: Bool) {
  spared: Text? = if wants_latest { destination } else { none }
  if not make(member, 0, () => bookkeeping_size, spared) { fail Refusal.broker_full }
}

pub fn make_for_marker(member: Member, destination: Str, body_size: Size) {
  while not make(member, body_size, () => marker_bookkeeping(destination)) {
    // Absent loggers mustn't get a marker refused, even if each holds too little to be ranked.
    if not hub.drop_one_of_the_away() { fail Refusal.broker_full }
  }
}

// An ordinary marker's bookkeeping isn't counted, since that would make it easier for other
// clients' subscriptions to shut a roaster out.
fn marker_bookkeeping(destination: Str) -> Int {
  copies = hub.subscriber_count(destination)
  if copies > max_ordinary_copies { copies * bookkeeping_size } else { 0 }
}

// `bookkeeping` gives the bytes that the frame needs, which may fall as subscribers are ousted.
// Returns whether it now fits.
fn make(member: Member, body_size: Size, bookkeeping: fn() -> Int, spared: Text? = none) -> Bool {
  keep_half_free(2 * body_size, spared)
  has_room = member.make_room(spared: spared, () => {
    // Stuck clients' buffers add up too, and past 75% the runtime stops a large marker's sender.
    // A body is copied twice on its way to being shared.
    needed = bookkeeping()
    fits(needed) and stays_within(75, frame_room + 2 * body_size + needed)
  })

  has_room or fits(bookkeeping())
}

// Nobody is ousted for a frame until it has arrived, but latest markers mustn't crowd it out.
pub fn make_for_partial_frame(size: Size) {
  if size > frame.max_head_size { keep_half_free(size) }
}

// Input is read ahead only while that leaves room for a roaster's largest frame.
pub fn has_room_to_read_ahead() -> Bool {
  hub.forget_latest_until(() => stays_within(65, frame_room))
}

// Latest markers give way well before the broker is full. Left to fill it, they'd keep it so for
// good, and clients need memory that no room is made for, such as for input that's read ahead.
fn keep_half_free(needed: Int, spared: Text? = none) {
  _ = hub.forget_latest_until(() => stays_within(50, needed), spared)
}

fn fits(bookkeeping: Int) -> Bool {
  config.has_memory_for_growth(frame_room)
    and (bookkeeping == 0 or stays_within(70, bookkeeping) or could_free_much())
}

// This also counts what connections hold themselves, such as their subscriptions' ids.
fn stays_within(percent: Int, needed: Int) -> Bool {
  limit = runtime.read(:memory_limit) else return true
  used = runtime.read(:memory) else return true
  used + needed <= limit / 100 * percent
}

// The 70% keeps room for roasters, who don't need that while ousting would give them as much. And
// the gaps that small messages leave count as used, so getting back under it could oust many.
fn could_free_much() -> Bool {
  runtime.read(:memory_limit) is some(limit) and hub.oustable_weight() > limit / 10
}

// Once memory is half full, the clients' records of unacknowledged messages share an eighth of it
// equally. So a careless client is refused well before a roaster is, and a careful one isn't.
pub fn check_pending_share(pending_count: Size) {
  if not hub.forget_latest_until(() => may_leave_pending(pending_count)) {
    fail Refusal.broker_full
  }
}

pub fn may_leave_pending(pending_count: Size) -> Bool {
  limit = runtime.read(:memory_limit) else return true
  used = runtime.read(:memory) else return true
  needed = pending_count * pending_entry_size
  used + needed <= limit / 2 or needed <= limit / 8 / hub.client_count()
}
