// Handles one connection: it reads each frame, acts on it, and writes the replies and the messages
// that are waiting for this client.
part hearing

import net
import tasks
import uuid
import server/listener { Connection, EndReason }
import ./durables { Terms }
import ./frame { Decoded, Frame }
import ./holdings { Holdings }
import ./hub { Member }
import ./input { Input, max_read_ahead, min_read_ahead }
import ./message { Delivery, Envelope, Message }
import ./output { Output, write_size }
import ./protocol { AckId, Refusal, Refused, Request }
import ./room
import ./subscriptions { Subscriptions }
import ./turns { Turn }

const connect_timeout = 10s
const partial_frame_timeout = 60s
const reading_timeout = 60s   // how long a write waits for a sign that the client is reading
const progress_interval = 1s  // Nothing wakes a write when the client reads only a little.

// Durable subscriptions' markers are written in rounds of about this weight, with the client's
// frames handled in between.
const round_weight = 1 << 20
const whole_backlog = Int.max_value()

// An ousted client counts as reading for as long as it takes each piece of a write in time.
const piece_size = 128 << 10
const ousted_piece_timeout = 2s

pub const options: listener.Options = listener.Options {
  read_timeout: partial_frame_timeout,
  shutdown_timeout: 4s,
  files_per_connection: 0,
  memory_per_connection: 2 * write_size,  // for a busy client's input and output

  // Otherwise a client that's been busy waits in line, for seconds, until other busy ones are done.
  queues_new_callers: false,
}

type Phase = awaiting_connect | connected | closing

type Session {
  member: Member,
  phase: Phase = :awaiting_connect,
  holdings: Holdings,
  turn: Turn = Turn(),
  input: Input,
  output: Output = Output(),
}

pub fn handle_connection(edit connection: Connection) {
  // Nothing is written but what Output.written records.
  claim never uses Net.write_some except [Output.write_some]
  claim never uses Connection.send_while_reading
  claim before Connection.send(_, bytes) { bytes.size == 0 }

  var session = Session { member: hub.join(), holdings: Holdings(), input: Input() }
  session.run(edit connection) catch reason {
    if reason is not :draining {
      session.hear_last_answers(edit connection)
      fail reason
    }

    // No marker is taken once a shutdown has begun, so these are the last. Then send_goodbye runs.
    if session.phase is not :closing { session.deliver_or_refuse(edit connection, whole_backlog) }
    session.flush(edit connection)
    connection.mark_idle()
    if session.phase is not :closing { fail EndReason.draining }
  }
}

fn Session.run(edit self, edit connection: Connection) {
  connect_deadline = Clock.monotonic() + connect_timeout
  while @phase is not :closing {
    if not @input.has_frame() { @wait_for_work(edit connection, connect_deadline) }
    @deliver_or_refuse(edit connection, round_weight)
    @handle_input(edit connection)
    @flush(edit connection)
  }

  @hear_last_answers(edit connection)
}

fn Session.wait_for_work(edit self, edit connection: Connection, connect_deadline: MonotonicTime) {
  // The listener times only the part of a frame that it has itself.
  timeout = if @phase is :awaiting_connect {
    connect_deadline - Clock.monotonic()
  } else if @input.has_part() and Net.peek(connection.socket) is :quiet {
    @input.arrived_at + partial_frame_timeout - Clock.monotonic()
  } else {
    forever  // A client that has connected may only listen. TCP keepalive drops a dead one.
  }

  @report_weight()
  connection.mark_idle()
  if timeout <= 0s { fail EndReason.idle }
  outcome = connection.wait_for_more_input_or(
    @member.inbox_changed(),
    timeout,
    () => @holdings.has_due() or @member.has_news() or @holdings.has_kept_due(),
  )
  if outcome is :input { @input.note_arrival() }
}

// Handles all the whole frames that have arrived. Those that arrive meanwhile wait for the next
// call, so that a busy client still gets its messages.
fn Session.handle_input(edit self, edit connection: Connection) {
  if @input.has_part() { @hear_buffered(edit connection) }
  var left: Int = @input.size() + connection.buffered_size()
  while (left > 0 or @input.has_refused_frame()) and @phase is not :closing {
    @member.check_staying() catch refusal { return @refuse(edit connection, Refused { refusal }) }
    if @input.take_receipt() is some(receipt) {
      left -= receipt.size
      @output.add_reply(receipt)
    } else {
      next = @input.take_frame(edit connection) catch refused {
        return @refuse_frame(edit connection, refused)
      }

      decoded = next else return @make_room_for_the_rest(edit connection)
      left -= decoded.size
      @handle_frame(edit connection, decoded)
    }

    @flush_if_full(edit connection)

    // One read can bring thousands of frames, and other clients mustn't wait for them all.
    @report_weight()
    if not tasks.yield_now() { fail EndReason.draining }
  }
}

fn Session.make_room_for_the_rest(edit self, edit connection: Connection) {
  if @phase is not :connected { return }
  part = @input.part(connection)
  room.make_for_partial_frame(@member, part.size) catch refusal {
    @refuse(edit connection, Refused { refusal, receipt: frame.receipt_in(part) })
  }
}

fn Session.handle_frame(edit self, edit connection: Connection, take decoded: Decoded) {
  @carry_out(edit connection, decoded.frame) catch Refusal(refusal) {
    @refuse_frame(edit connection, protocol.refused_frame(decoded.frame, refusal))
  }

  @input.finish_frame()
}

fn Session.carry_out(edit self, edit connection: Connection, received: Frame) {
  request = protocol.parse_request(received)
  if @phase is :awaiting_connect {
    if request is not :connect { fail Refusal.not_connected }
    @phase = :connected
    return @output.add_reply(protocol.connected_frame())
  }

  match request {
    :connect => fail Refusal.already_connected
    :send(destination) => @publish(edit connection, destination, received)
    :subscribe(id, destination, mode, durable, wants_latest) => {
      if wants_latest { @end_turn_if_spent(edit connection) }
      key = @holdings.subscriptions.add(id, mode)
      @report_weight()
      if durable is some(name) {
        return @subscribe_durably(key, Terms { name, destination, mode }, wants_latest, received)
      }

      room.make_for_subscription(@member, destination, wants_latest)
      @turn.spend(@member.subscribe(key, destination, wants_latest))
    }
    :unsubscribe(id) => @unsubscribe(edit connection, id)
    :ack(id) => @holdings.settle(@member, id, :ack)
    :nack(id) => {
      @holdings.settle(@member, id, :nack)

      // With no receipt to wait for, it's done. The ACKs for its redeliveries can then get their
      // receipts as those are written, where otherwise they could fill the input.
      if not received.headers.has("receipt") { @input.finish_frame() }
      @redeliver(edit connection, id.key)
    }
    :disconnect => {
      @input.close()
      @deliver_waiting(edit connection)
      @deliver_backlogs(edit connection, whole_backlog)
      @phase = :closing
    }
  }

  if received.headers.get("receipt") is some(id) { @output.add_reply(protocol.receipt_frame(id)) }
}

// Tells the hub what this client holds. That has to be done before any other task may run.
fn Session.report_weight(self) {
  // An ousted client's weight is reported as it lets go.
  if @member.is_staying() {
    @member.set_taken_weight(@holdings.weight() + @output.weight.auto + @stalled_size())
  }
}

// What a client holds besides messages, because a write is waiting for it: input and replies.
fn Session.stalled_size(self) -> Int {
  if not @output.is_waiting() { return 0 }
  @input.held_size() + @output.waiting_reply_size()
}

fn Session.end_turn_if_spent(edit self, edit connection: Connection) {
  if @turn.is_spent() {
    // A client may be sending to itself or asking for many latest markers, and they mustn't pile up
    // until its input is done.
    @deliver_all(edit connection, @member.take_waiting(@member.waiting_count()))
    @report_weight()
    @turn.wait_for_next()
    @member.check_staying()
  }
}

fn Session.publish(edit self, edit connection: Connection, destination: Str, received: Frame) {
  @end_turn_if_spent(edit connection)
  @report_weight()
  if not listener.is_draining() {
    room.make_for_marker(@member, destination, received.body.size)
  }

  // A subscriber may already have been sent away, and a receipt would say that it has this marker.
  if listener.is_draining() { fail EndReason.draining }

  id = uuid.v4(Random.bytes(16))
  message = Message("{id}", received.headers, received.body)
  copies = hub.publish(destination, message)
  @turn.spend(message.weight() * copies)
}

fn Session.subscribe_durably(
  edit self,
  key: Int,
  terms: Terms,
  wants_latest: Bool,
  received: Frame,
) {
  protocol.check_durable(terms.name, terms.mode, received.headers.has("receipt"))

  if @member.would_resume(terms) { @member.end_holder(terms.name) }

  // Resuming needs no room, and making some could drop the backlog that the logger has come for.
  if not @member.would_resume(terms) {
    room.make_for_subscription(@member, terms.destination, wants_latest)
  }

  is_resumed = @member.subscribe_durably(key, terms, wants_latest)
  @holdings.name_durable(key, terms.name)
  @output.add_reply(protocol.durable_receipt_frame(received.headers["receipt"], is_resumed))
}

// The order matters: the inbox must have nothing left for a subscription when it's removed.
fn Session.unsubscribe(edit self, edit connection: Connection, id: Str) {
  key = @holdings.subscriptions.key_of(id) else fail Refusal.unknown_subscription
  @holdings.begin_leaving(key)
  if copy @holdings.durable_names.get(key) is some(name) {
    @deliver_waiting(edit connection)
    @deliver_kept(edit connection, key, hub.due_count(name), whole_backlog)
    @member.drop_durable(key, name)
  } else {
    @member.unsubscribe(key)
    @deliver_waiting(edit connection)
  }

  @holdings.remove(key)
}

fn Session.redeliver(edit self, edit connection: Connection, key: Int) {
  name = @holdings.durable_names.get(key) else return @deliver_all(edit connection, [])
  @deliver_kept(edit connection, key, hub.rejected_count(name), whole_backlog)
}

// Delivers the messages that are waiting now, and none that arrive meanwhile, so that a busy
// destination can't keep the client's own frames from being handled.
fn Session.deliver_waiting(edit self, edit connection: Connection) {
  var left = @member.waiting_count()
  if @holdings.has_due() { @deliver_all(edit connection, []) }
  while left > 0 {
    batch = @member.take_waiting(left)
    left -= batch.size
    @deliver_all(edit connection, batch)
  }
}

// The durable subscriptions that have markers due share `weight` equally.
fn Session.deliver_backlogs(edit self, edit connection: Connection, weight: Int) {
  due = @holdings.durable_names
    .map((key, name) => (key, hub.due_count(name)))
    .filter(((_, count)) => count > 0)
  for (key, count) in due {
    @deliver_kept(edit connection, key, count, weight / due.size)
  }
}

// Delivers a durable subscription's next `count` markers, but stops once they count for `weight`.
fn Session.deliver_kept(edit self, edit connection: Connection, key: Int, count: Int, weight: Int) {
  var left = weight
  for _ in 0..count {
    given = @member.take_kept(key, @holdings.durable_names[key]) else panic("that many are due")
    ack = AckId { key, number: given.number }
    envelope = Envelope { key, ack, is_redelivery: given.kept.deliveries > 1 }
    @put_message(edit connection, envelope, given.kept.message)
    @give_ack_receipts(edit connection)
    left -= given.kept.message.weight()
    if left <= 0 { return }
  }
}

fn Session.deliver_or_refuse(edit self, edit connection: Connection, backlog_weight: Int) {
  {
    @deliver_waiting(edit connection)
    @deliver_backlogs(edit connection, backlog_weight)
  } catch Refusal(refusal) {
    @refuse(edit connection, Refused { refusal })
  }
}

// It fails if the client is ousted meanwhile, since some of them may then have been dropped.
fn Session.deliver_all(edit self, edit connection: Connection, take deliveries: List<Delivery>) {
  for delivery in take deliveries { @holdings.add_due(delivery) }
  while @holdings.take_due() is some(delivery) {
    @check_limits(edit connection, delivery)
    @deliver(edit connection, delivery)
    @give_ack_receipts(edit connection)
  }

  @member.check_staying()
}

// Before a client is ended for what it hasn't acknowledged, the ACKs that have arrived are heard.
fn Session.check_limits(edit self, edit connection: Connection, delivery: Delivery) {
  if not @holdings.subscriptions.needs_ack(delivery) { return }
  if @holdings.subscriptions.has_room_for(delivery)
      and room.may_leave_pending(@holdings.subscriptions.pending_count() + 1) {
    return
  }

  @hear_arrived(edit connection)
  if not @holdings.subscriptions.has_room_for(delivery) { fail Refusal.too_many_unacknowledged }
  room.check_pending_share(@holdings.subscriptions.pending_count() + 1)
}

fn Session.deliver(edit self, edit connection: Connection, delivery: Delivery) {
  // One whole MESSAGE, head and then body, follows all that came before it.
  claim if succeeds {
    any Subscriptions.track(_, _) returned ack {
      envelope = Envelope { key: delivery.key, ack, is_redelivery: delivery.rejections > 0 }
      @output.stream()
        == (old @output).stream()
          + envelope.frame_start((old @holdings).subscriptions.id_of(delivery.key))
          + delivery.message.frame_end.value
    }
  }

  // It stops partway through one only if the connection is aborted, which no ERROR follows.
  claim succeeds or fails :aborted or @output.stream() == (old @output).stream()

  ack = @holdings.subscriptions.track(delivery)
  envelope = Envelope { key: delivery.key, ack, is_redelivery: delivery.rejections > 0 }
  @put_message(edit connection, envelope, delivery.message)
}

fn Session.put_message(
  edit self,
  edit connection: Connection,
  envelope: Envelope,
  message: Message,
) {
  claim if succeeds {
    @output.stream()
      == (old @output).stream()
        + envelope.frame_start((old @holdings).subscriptions.id_of(envelope.key))
        + message.frame_end.value
  } else {
    fails :aborted
  }

  @output.count(envelope, message)
  @output.add_frame_start(envelope, @holdings.subscriptions.id_of(envelope.key))
  if @output.add_frame_end(message) { return @flush_if_full(edit connection) }

  // There may be no room for each subscriber to have a copy, so it's written from the shared one.
  // That's a second write, and the message counts during both.
  @flush(edit connection)
  @output.count(envelope, message)
  @write(edit connection, message.frame_end.value)
}

// What a client sends after a frame that's its own fault has no effect, unless it has been heard.
fn Session.refuse_frame(edit self, edit connection: Connection, refused: Refused) {
  if @member.is_staying() { @input.close() }
  @refuse(edit connection, refused)
}

fn Session.refuse(edit self, edit connection: Connection, refused: Refused) {
  @hear_last_answers(edit connection)

  // An ousted client is about to let go. An ACK that came after this could get no receipt.
  if not @member.is_staying() { @input.close() }
  @give_ack_receipts(edit connection)
  @output.add_reply(protocol.error_frame(refused))
  @phase = :closing
}

fn Session.flush(edit self, edit connection: Connection) {
  claim if succeeds {
    @output.written == (old @output).stream() and @output.gathered == []
  } else {
    fails :aborted
  }

  @write(edit connection, @output.take_gathered())
}

fn Session.flush_if_full(edit self, edit connection: Connection) {
  claim if succeeds { @output.stream() == (old @output).stream() } else { fails :aborted }

  if @output.is_full() { @flush(edit connection) }
}

// Writes bytes that count for the output's weight.
fn Session.write(edit self, edit connection: Connection, bytes: [u8]) {
  claim if succeeds { @output.written == old @output.written + bytes } else { fails :aborted }
  claim @output.gathered == old @output.gathered

  var done = 0
  while done < bytes.size {
    end = min(done + piece_size, bytes.size)
    @write_piece(edit connection, bytes[done..end])
    done = end
  }

  // A quick reader may never make a write wait, and its ACKs count too.
  needs_acks = @output.end_write()
  if needs_acks { @hear_arrived(edit connection, min_read_ahead) }
}

// The listener's own writes keep the input from us until they end, so this goes to the socket.
fn Session.write_piece(edit self, edit connection: Connection, piece: [u8]) {
  claim if succeeds { @output.written == old @output.written + piece } else { fails :aborted }
  claim @output.gathered == old @output.gathered

  // This tells the listener that a response has begun, so that a shutdown waits for it.
  connection.send("") catch _ { fail EndReason.aborted }
  @report_weight()
  if not tasks.yield_now() { fail EndReason.aborted }
  if not @member.is_staying() { @let_go(edit connection) }

  start = Clock.monotonic()
  var done = @output.write_some(connection.socket, piece), read_at = start
  while done < piece.size {
    unread = Net.unacked_bytes(connection.socket)
    @output.begin_waiting(piece.size)
    @hear_arrived(edit connection)
    @report_weight()
    if not @member.is_staying() { @let_go(edit connection) }
    deadline = if @member.is_ousted_for_room() {
      start + ousted_piece_timeout
    } else {
      max(read_at, @holdings.settled_at) + reading_timeout
    }

    @wait_for_socket(connection.socket, deadline - Clock.monotonic())
    has_read = Net.unacked_bytes(connection.socket) < unread
    sent = @output.write_some(connection.socket, piece[done..])
    if has_read or sent > 0 { read_at = Clock.monotonic() }
    done += sent
  }

  @output.stop_waiting()
}

// Waits a while for room to write, for input or to be ousted. A failure resets the connection.
fn Session.wait_for_socket(self, socket: net.ConnId, time_left: Duration) {
  if time_left <= 0s and @member.is_staying() {
    Log.line("a client was reset, because it read nothing for {reading_timeout}")
  }

  if time_left <= 0s or @member.is_cut_off() or tasks.is_canceled() { fail EndReason.aborted }
  to_read: List<net.ConnId> = if @input.allowance(max_read_ahead) is none { [] } else { [socket] }
  timeout = min(time_left, progress_interval)
  _ = tasks.cancel_on_wake(@member.standing_changed(), () => {
    tasks.limit_waits(timeout, () => Net.wait_for_any(to_read, [socket]))
  })
}

// An ousted client lets go of all the messages but those that are being written. It still gets its
// ACKs' receipts, unless their room is needed.
fn Session.let_go(edit self, edit connection: Connection) {
  @hear_last_answers(edit connection)
  @holdings.let_go()
  if @member.is_ousted_for_room() { @input.drop_queued() }
  @input.close()
  @member.finish(@output.weight.all + @stalled_size())
}

// The listener calls this whenever a connection ends, unless handle_connection returned normally.
pub fn send_goodbye(socket: net.Conn, reason: EndReason) {
  refusal: Refusal = match reason {
    :full => :broker_full
    :idle => :timed_out
    :draining => :shutting_down
    :too_long | :stopped(_) | :closed | :aborted => return
  }

  _ = Net.write(socket, protocol.error_frame(Refused { refusal }))
}
