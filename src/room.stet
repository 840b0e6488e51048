// Whether the broker's memory has room for more. Each client has limits, but together they could
// still use it up.
import runtime
import server/config
import ./frame
import ./hub { Member }
import ./message { bookkeeping_size }
import ./protocol { Refusal }

const frame_room = 3 * frame.max_body_size  // to keep one marker and read the next

const max_small_size = 64 << 10  // what a task may use when memory is short

// Up to this many copies of a marker fit in that.
const max_ordinary_copies = 256

const inbox_growth_size = 2 << 10  // for an inbox's row, and a new block

// The memory that a connection's record may need for each unacknowledged message, as it grows.
const pending_entry_size = 128

// Making room mustn't forget the very marker that the subscription has come for.
pub fn make_for_subscription(member: Member, destination: Str, wants_latest: Bool) {
  spared: Text? = if wants_latest { destination } else { none }
  if not make(member, 0, () => 0, () => bookkeeping_size, spared) { fail Refusal.broker_full }
}

pub fn make_for_marker(member: Member, destination: Str, body_size: Size) {
  while not make(
    member,
    body_size,
    () => change_size(destination),
    () => marker_bookkeeping(destination),
  ) {
    // Absent loggers mustn't get a marker refused, even if each holds too little to be ranked.
    if not hub.drop_one_of_the_away() { fail Refusal.broker_full }
  }
}

// An ordinary marker's bookkeeping isn't counted, since that would make it easier for other
// clients' subscriptions to shut a roaster out.
fn marker_bookkeeping(destination: Str) -> Int {
  copies = hub.subscriber_count(destination)
  if copies > max_ordinary_copies { copies * bookkeeping_size } else { 0 }
}

// The most that the change which passes a marker on may need. It's built, and then copied.
fn change_size(destination: Str) -> Int {
  copies = hub.subscriber_count(destination)
  2 * (copies * bookkeeping_size + min(copies, hub.client_count()) * inbox_growth_size)
}

// `change` gives the bytes that the frame needs for a moment, and `bookkeeping` those that it needs
// for good. Both may fall as subscribers are ousted. Returns whether it now fits.
fn make(
  member: Member,
  body_size: Size,
  change: fn() -> Int,
  bookkeeping: fn() -> Int,
  spared: Text? = none,
) -> Bool {
  keep_half_free(2 * body_size, spared)

  // A body is copied twice on its way to being shared.
  has_room = member.make_room(
    spared: spared,
    () => fits(bookkeeping()) and spares_sender(2 * body_size + change()),
  )

  has_room or fits(bookkeeping())
}

// A large frame's sender mustn't be crowded out before it has arrived. But it may never arrive, so
// unless some connection holds much, no absent logger gives way for it yet.
pub fn make_for_partial_frame(member: Member, size: Size) {
  if size <= frame.max_head_size { return }
  keep_half_free(size)
  _ = member.make_room(() => spares_sender(size) or not hub.has_client_to_oust())
}

// Whether a connection may enlarge its buffers. No room is made for that, so it stops well short.
pub fn has_room_for_buffers() -> Bool { stays_within(65, frame_room + unreported()) }

pub fn make_for_read_ahead() -> Bool { hub.forget_latest_until(has_room_for_buffers) }

// Latest markers give way well before the broker is full. Left to fill it, they'd keep it so for
// good, and clients need memory that no room is made for, such as for their output.
fn keep_half_free(needed: Int, spared: Text? = none) {
  _ = hub.forget_latest_until(() => stays_within(50, needed), spared)
}

fn fits(bookkeeping: Int) -> Bool {
  config.has_memory_for_growth(frame_room)
    and (bookkeeping == 0 or stays_within(70, bookkeeping) or could_free_much())
}

// This also counts what connections hold themselves, such as their subscriptions' ids.
fn stays_within(percent: Int, needed: Int) -> Bool {
  limit = runtime.read(:memory_limit) else return true
  used = runtime.read(:memory) else return true
  used + needed <= limit / 100 * percent
}

// Stuck clients' buffers add up too, and past 75% the runtime stops a sender that needs much.
fn spares_sender(needed: Int) -> Bool {
  stays_within(75, frame_room + needed + if needed > max_small_size { unreported() } else { 0 })
}

// As measured, the runtime then counts connections' own memory as a sixth more than it reports.
fn unreported() -> Int {
  used = runtime.read(:memory) else return 0
  shared = runtime.read(:memory_long_lived) else return 0
  max(used - shared, 0) / 6
}

// The 70% keeps room for roasters, who don't need that while ousting would give them as much. And
// the gaps that small messages leave count as used, so getting back under it could oust many.
fn could_free_much() -> Bool {
  runtime.read(:memory_limit) is some(limit) and hub.oustable_weight() > limit / 10
}

// Once memory is half full, the clients' records of unacknowledged messages share an eighth of it
// equally. So a careless client is refused well before a roaster is, and a careful one isn't.
pub fn check_pending_share(pending_count: Size) {
  if not hub.forget_latest_until(() => may_leave_pending(pending_count)) {
    fail Refusal.broker_full
  }
}

pub fn may_leave_pending(pending_count: Size) -> Bool {
  limit = runtime.read(:memory_limit) else return true
  used = runtime.read(:memory) else return true
  needed = pending_count * pending_entry_size
  used + needed <= limit / 2 or needed <= limit / 8 / hub.client_count()
}
