// Who gives way when memory is short. Each client has limits, but together they could still use it
// up. All of those decisions are here, and the hub only carries them out.
//
// To make room for a SEND or a SUBSCRIBE, these give way in turn, until there's enough:
// 1. Latest markers are forgotten.
// 2. Connections are ousted and away subscriptions dropped, heaviest first, if they hold 64 KiB.
// 3. For a SEND, lighter away subscriptions are dropped, while they hold 64 KiB between them.
// 4. The frame is refused.
import runtime
import server/config
import ./frame
import ./hub { Member, min_weight_to_oust }
import ./message { bookkeeping_size }
import ./protocol { Refusal }

// What happens as more of the memory is in use.
table Level | percent: Int {
  // Latest markers are forgotten, and each client is held to its equal share of unacknowledged
  // messages.
  half      | 50

  // Connections stop enlarging their buffers, so writes are small and little input is read ahead.
  crowded   | 65

  // A SEND or a SUBSCRIBE needs room to be made, as above. config.has_memory_for_growth has the
  // same figure built in.
  full      | 70

  // The runtime stops any task that needs much, so room is made to keep a sender below this. That
  // includes one whose large frame is still arriving.
  critical  | 75
}

// Past `half`, all the clients' records of unacknowledged messages share one part in this many of
// the memory.
const pending_share_divisor = 8

// If ousting could free one part in this many of the memory, bookkeeping may pass `full`.
const much_to_free_divisor = 10

const frame_room = 3 * frame.max_body_size  // to keep one marker and read the next

const max_small_size = 64 << 10  // what a task may use when memory is short

// Up to this many copies of a marker fit in that.
const max_ordinary_copies = 256

const inbox_growth_size = 2 << 10  // for an inbox's row, and a new block

// The memory that a connection's record may need for each unacknowledged message, as it grows.
const pending_entry_size = 128

// Making room mustn't forget the very marker that the subscription has come for.
pub fn make_for_subscription(member: Member, destination: Str, wants_latest: Bool) {
  spared: Text? = if wants_latest { destination } else { none }
  if not make_for_frame(member, 0, () => 0, () => bookkeeping_size, spared) {
    fail Refusal.broker_full
  }
}

pub fn make_for_marker(member: Member, destination: Str, body_size: Size) {
  while not make_for_frame(
    member,
    body_size,
    () => change_size(destination),
    () => marker_bookkeeping(destination),
  ) {
    // Absent loggers mustn't get a marker refused, even if each holds too little to be ranked.
    if not drop_one_of_the_away() { fail Refusal.broker_full }
  }
}

// Has others give way for a frame, and returns whether it may then be taken. `change` gives the
// bytes that it needs for a moment, and `bookkeeping` those that it needs for good. Both may fall
// as subscribers are ousted.
fn make_for_frame(
  member: Member,
  body_size: Size,
  change: fn() -> Int,
  bookkeeping: fn() -> Int,
  spared: Text? = none,
) -> Bool {
  keep_half_free(2 * body_size, spared)

  // A body is copied twice on its way to being shared.
  has_room = give_way_until(
    member,
    spared: spared,
    () => may_take_frame(bookkeeping()) and spares_sender(2 * body_size + change()),
  )

  has_room or may_take_frame(bookkeeping())
}

// A large frame's sender mustn't be crowded out before it has arrived. But it may never arrive, so
// unless some connection holds much, no absent logger gives way for it yet.
pub fn make_for_partial_frame(member: Member, size: Size) {
  if size <= frame.max_head_size { return }
  keep_half_free(size)
  _ = give_way_until(member, () => spares_sender(size) or not hub.has_client_to_oust())
}

// Whether a connection may enlarge its buffers. Nobody is ousted for that, so it stops well short
// of `full`.
pub fn has_room_for_buffers() -> Bool { stays_within(:crowded, frame_room + unreported()) }

// Output can do with a small buffer, but a client whose input isn't read may be stuck. So latest
// markers give way for input, though nothing else does.
pub fn make_for_read_ahead() -> Bool { forget_latest_until(has_room_for_buffers) }

// The equal share gets a careless client refused well before a roaster is, and spares a careful
// one.
pub fn check_pending_share(pending_count: Size) {
  if not forget_latest_until(() => may_leave_pending(pending_count)) { fail Refusal.broker_full }
}

pub fn may_leave_pending(pending_count: Size) -> Bool {
  needed = pending_count * pending_entry_size
  if stays_within(:half, needed) { return true }
  limit = runtime.read(:memory_limit) else return true
  needed <= limit / pending_share_divisor / hub.client_count()
}

// Takes steps 1 and 2 above, a little at a time, until there's room. Returns false if there's still
// none, and fails if `member` is ousted itself.
fn give_way_until(member: Member, has_room: fn() -> Bool, spared: Text? = none) -> Bool {
  while not forget_latest_until(has_room, spared) {
    // What's about to be freed may be enough, so nobody else is chosen until it has been.
    may_go_on = if hub.is_anyone_letting_go() {
      member.wait_for_the_ousted()
    } else {
      remove_heaviest()
    }

    if not may_go_on { return false }
    member.check_staying()
  }

  true
}

// Latest markers give way well before the broker is full. Left to fill it, they'd keep it so for
// good, and clients need memory that no room is made for, such as for their output.
fn keep_half_free(needed: Int, spared: Text? = none) {
  _ = forget_latest_until(() => stays_within(:half, needed), spared)
}

// Forgets latest markers until there's room, but not the `spared` destination's. Returns false if
// there's still none.
fn forget_latest_until(has_room: fn() -> Bool, spared: Text? = none) -> Bool {
  while not has_room() {
    if not hub.forget_some_latest(spared) { return false }
  }

  true
}

// Drops the away subscription or ousts the client that holds the most. In a tie, the subscription
// goes. Returns false if they all hold too little.
fn remove_heaviest() -> Bool {
  taken = hub.taken_weights()
  hub.drop_heaviest_away(at_least: hub.weight_to_match(taken)) or hub.oust_heaviest(taken)
}

// Drops the heaviest away subscription, if those that are away hold enough between them to be
// ousted.
fn drop_one_of_the_away() -> Bool {
  hub.away_weights().sum() >= min_weight_to_oust and hub.drop_heaviest_away(at_least: 0)
}

// Whether the broker would stay short of `full` with a frame that needs this much for good.
fn may_take_frame(bookkeeping: Int) -> Bool {
  config.has_memory_for_growth(frame_room)
    and (bookkeeping == 0 or stays_within(:full, bookkeeping) or could_free_much())
}

// Staying short of `full` keeps room for roasters, who don't need that while ousting would give
// them as much. And the gaps that small messages leave count as used, so getting back under it
// could oust many.
fn could_free_much() -> Bool {
  limit = runtime.read(:memory_limit) else return false
  weights = hub.client_weights() + hub.away_weights()
  weights.filter(weight => weight >= min_weight_to_oust).sum() > limit / much_to_free_divisor
}

// Whether the runtime would let a sender use this much. Stuck clients' buffers count against it
// too.
fn spares_sender(needed: Int) -> Bool {
  stays_within(
    :critical,
    frame_room + needed + if needed > max_small_size { unreported() } else { 0 },
  )
}

// This also counts what connections hold themselves, such as their subscriptions' ids.
fn stays_within(level: Level, needed: Int) -> Bool {
  limit = runtime.read(:memory_limit) else return true
  used = runtime.read(:memory) else return true
  used + needed <= limit / 100 * level.percent
}

// As measured, at `critical` the runtime counts connections' own memory as a sixth more than it
// reports.
fn unreported() -> Int {
  used = runtime.read(:memory) else return 0
  shared = runtime.read(:memory_long_lived) else return 0
  max(used - shared, 0) / 6
}

// An ordinary marker's bookkeeping isn't counted, since that would make it easier for other
// clients' subscriptions to shut a roaster out.
fn marker_bookkeeping(destination: Str) -> Int {
  copies = hub.subscriber_count(destination)
  if copies > max_ordinary_copies { copies * bookkeeping_size } else { 0 }
}

// The most that the change which passes a marker on may need. It's built, and then copied.
fn change_size(destination: Str) -> Int {
  copies = hub.subscriber_count(destination)
  2 * (copies * bookkeeping_size + min(copies, hub.client_count()) * inbox_growth_size)
}
