// Handles one connection: it reads each frame, acts on it, and writes the replies and the messages
// that are waiting for this client.
import net
import runtime
import semaphore { Semaphore }
import tasks
import uuid
import server/config
import server/listener { Connection, EndReason }
import ./frame { Frame }
import ./hub { Member }
import ./message { Delivery, Message, bookkeeping_size }
import ./protocol { AckId, Refusal }
import ./subscriptions { Subscriptions }

const connect_timeout = 10s
const write_size = 64 << 10  // Frames are gathered into writes of about this size.

// The input that's kept while a write waits. A client may well send more before it reads again, and
// if the broker didn't read either, each would wait for the other.
const max_read_ahead = 8 << 20

// Up to this many copies of a marker fit in the 64 KB that a task may use when memory is short.
const max_ordinary_copies = 256

// The memory that a connection's record may need for each unacknowledged message, as it grows.
const pending_entry_size = 128

// Busy roasters take turns with each other, so that together they get no more of the broker's time
// than one subscriber does. Otherwise it would take markers faster than it could pass them on.
pub shared port Turns = Semaphore
const turn_weight = 32 << 10  // A turn ends once its messages count for this much.

pub const options: listener.Options = listener.Options {
  shutdown_timeout: 4s,
  files_per_connection: 0,
  memory_per_connection: 2 * write_size,  // for a busy client's input and output

  // Otherwise a client that's been busy waits in line, for seconds, until other busy ones are done.
  queues_new_callers: false,
}

type Phase = awaiting_connect | connected | closing

// `output` has the frames that are yet to be written to the connection.
type Session {
  member: Member,
  phase: Phase = :awaiting_connect,
  subscriptions: Subscriptions,
  output: List<u8> = [],
  sent_this_turn: Int = 0,
}

pub fn handle_connection(edit connection: Connection) {
  // An ack id has its subscription's key in it. Each connection's keys begin at random, so that an
  // id from another connection, even one from before a restart, names none of this one's messages.
  subscriptions = Subscriptions(key_base: Random.below(1 << 56))
  var session = Session { member: hub.join(), subscriptions }
  session.run(edit connection) catch :draining {
    // No marker is taken once a shutdown has begun, so these are the last. Then send_goodbye runs.
    if session.phase is not :closing { session.deliver_or_refuse(edit connection) }
    session.flush(edit connection)
    connection.mark_idle()
    if session.phase is not :closing { fail EndReason.draining }
  }
}

fn Session.run(edit self, edit connection: Connection) {
  connect_deadline = Clock.monotonic() + connect_timeout
  while @phase is not :closing {
    // A client that has connected may only listen. TCP keepalive drops a dead one.
    timeout = if @phase is :connected { forever } else { connect_deadline - Clock.monotonic() }
    if timeout <= 0s { fail EndReason.idle }

    connection.mark_idle()
    _ = connection.wait_for_more_input_or(
      @member.inbox_changed(),
      timeout,
      () => @member.has_news(),
    )
    @deliver_or_refuse(edit connection)
    @handle_input(edit connection)
    @flush(edit connection)
  }
}

// Handles all the whole frames that have arrived, so that ACKs keep up with deliveries. Those that
// arrive meanwhile stay buffered, so that a busy client still gets its messages.
fn Session.handle_input(edit self, edit connection: Connection) {
  var left: Int = connection.buffered_size()
  while left > 0 and @phase is not :closing {
    padding = frame.padding_size(connection.buffered())
    connection.skip(padding)
    next = frame.decode(connection.buffered()) catch malformed {
      return @refuse(:malformed(malformed), malformed.receipt)
    }

    decoded = next else return
    connection.skip(decoded.size)
    left -= padding + decoded.size
    @handle_frame(edit connection, decoded.frame) catch Refusal(refusal) {
      @refuse(refusal, decoded.frame.headers.get("receipt"))
    }

    if @output.size >= write_size { @flush(edit connection) }

    // One read can bring thousands of frames, and other clients mustn't wait for them all.
    if not tasks.yield_now() { fail EndReason.draining }
  }
}

fn Session.handle_frame(edit self, edit connection: Connection, received: Frame) {
  request = protocol.parse_request(received)
  if @phase is :awaiting_connect {
    if request is not :connect { fail Refusal.not_connected }
    @phase = :connected
    return @reply(protocol.connected_frame())
  }

  match request {
    :connect => fail Refusal.already_connected
    :send(destination) => @publish(edit connection, destination, received)
    :subscribe(id, destination, mode) => {
      check_memory()
      check_total_memory(bookkeeping_size)
      @member.subscribe(@subscriptions.add(id, mode), destination)
    }
    :unsubscribe(id) => @unsubscribe(edit connection, id)
    :ack(id) => _ = @subscriptions.settle(id)
    :nack(id) => @reject(edit connection, id)
    :disconnect => {
      @deliver_waiting(edit connection)
      @phase = :closing
    }
  }

  if received.headers.get("receipt") is some(id) { @reply(protocol.receipt_frame(id)) }
}

// Each client has limits, but together they could still use up the broker's memory.
fn check_memory() {
  if not config.has_memory_for_growth(3 * frame.max_body_size) { fail Refusal.broker_full }
}

// This also counts what connections hold themselves, such as their subscriptions' ids. An ordinary
// marker isn't held to it, since that would make it easier for other clients to shut a roaster out.
fn check_total_memory(needed: Int) {
  limit = runtime.read(:memory_limit) else return
  used = runtime.read(:memory) else return
  if used + needed > limit / 10 * 7 { fail Refusal.broker_full }
}

// Once memory is half full, the clients' records of unacknowledged messages share an eighth of it
// equally. So a careless client is refused well before a roaster is, and a careful one isn't.
fn check_pending_share(pending_count: Size) {
  limit = runtime.read(:memory_limit) else return
  used = runtime.read(:memory) else return
  needed = pending_count * pending_entry_size
  if used + needed > limit / 2 and needed > limit / 8 / hub.client_count() {
    fail Refusal.broker_full
  }
}

// The permit is held only while the other tasks run once, so no client's socket can hold it up.
fn wait_for_turn() {
  _ = semaphore.with_permit(Turns, forever, () => tasks.sleep(0s)) catch _ {
    fail EndReason.draining
  }
}

fn Session.publish(edit self, edit connection: Connection, destination: Str, received: Frame) {
  if @sent_this_turn >= turn_weight {
    // A client may be sending to itself, and its markers mustn't pile up until its input is done.
    for delivery in @member.take_waiting(@member.waiting_count()) {
      @deliver(edit connection, delivery)
    }

    wait_for_turn()
    @sent_this_turn = 0
  }

  // A subscriber may already have been sent away, and a receipt would say that it has this marker.
  if listener.is_draining() { fail EndReason.draining }

  copies = hub.subscriber_count(destination)
  check_memory()
  if copies > max_ordinary_copies { check_total_memory(copies * bookkeeping_size) }

  id = uuid.v4(Random.bytes(16))
  message = Message("{id}", received.headers, received.body)
  @sent_this_turn += message.weight() * copies
  hub.publish(destination, message)
}

// The order matters: the inbox must have nothing left for a subscription when it's removed.
fn Session.unsubscribe(edit self, edit connection: Connection, id: Str) {
  key = @subscriptions.key_of(id) else fail Refusal.unknown_subscription
  @member.unsubscribe(key)
  @deliver_waiting(edit connection)
  @subscriptions.remove(key)
}

fn Session.reject(edit self, edit connection: Connection, id: AckId) {
  for rejected in @subscriptions.settle(id) {
    if rejected.retry() is some(delivery) { @deliver(edit connection, delivery) }
  }
}

// Delivers the messages that are waiting now, and none that arrive meanwhile, so that a busy
// destination can't keep the client's own frames from being handled.
fn Session.deliver_waiting(edit self, edit connection: Connection) {
  var left = @member.waiting_count()
  while left > 0 {
    batch = @member.take_waiting(left)
    left -= batch.size
    for delivery in batch { @deliver(edit connection, delivery) }
  }
}

fn Session.deliver_or_refuse(edit self, edit connection: Connection) {
  @deliver_waiting(edit connection) catch Refusal(refusal) { @refuse(refusal) }
}

fn Session.deliver(edit self, edit connection: Connection, delivery: Delivery) {
  ack = @subscriptions.track(delivery)
  if ack is not none { check_pending_share(@subscriptions.pending_count()) }
  delivery.put_frame_start(edit @output, @subscriptions.id_of(delivery.key), ack)
  if delivery.message.frame_end.value.size < write_size {
    @output.extend(delivery.message.frame_end.value)
    if @output.size >= write_size { @flush(edit connection) }
  } else {
    // There may be no room for each subscriber to have a copy, so it's written from the shared one.
    @flush(edit connection)
    connection.send_while_reading(delivery.message.frame_end.value, max_read_ahead)
  }
}

fn Session.reply(edit self, reply: [u8]) { @output.extend(reply) }

fn Session.refuse(edit self, refusal: Refusal, receipt: Text? = none) {
  @reply(protocol.error_frame(refusal, receipt))
  @phase = :closing
}

fn Session.flush(edit self, edit connection: Connection) {
  if not @output.is_empty() {
    connection.send_while_reading(replace(edit @output, []), max_read_ahead)
  }
}

// The listener calls this whenever a connection ends, unless handle_connection returned normally.
pub fn send_goodbye(socket: net.Conn, reason: EndReason) {
  refusal: Refusal = match reason {
    :full => :broker_full
    :idle => :timed_out
    :draining => :shutting_down
    :too_long | :stopped(_) | :closed | :aborted => return
  }

  _ = Net.write(socket, protocol.error_frame(refusal))
}
