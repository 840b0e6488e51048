// Runs one connection. This file has its loop and its endings, and each part has one of its jobs.
part talk/requests, talk/delivering, talk/writing, talk/hearing

import net
import tasks
import uuid
import server/listener { Connection, EndReason }
import ./durables { Terms }
import ./frame { Decoded, Frame }
import ./holdings { Holdings }
import ./hub { Member }
import ./input { Input, max_read_ahead, min_read_ahead }
import ./message { Delivery, Envelope, Message }
import ./output { Output, write_size }
import ./protocol { AckId, Refusal, Refused, Request }
import ./room
import ./subscriptions { Subscriptions }
import ./turns { Turn }

const connect_timeout = 10s
const partial_frame_timeout = 60s

pub const options: listener.Options = listener.Options {
  read_timeout: partial_frame_timeout,
  shutdown_timeout: 4s,
  files_per_connection: 0,
  memory_per_connection: 2 * write_size,  // for a busy client's input and output

  // Otherwise a client that's been busy waits in line, for seconds, until other busy ones are done.
  queues_new_callers: false,
}

type Phase = awaiting_connect | connected | closing

type Session {
  member: Member,
  phase: Phase = :awaiting_connect,
  holdings: Holdings,
  turn: Turn = Turn(),
  input: Input,
  output: Output = Output(),
}

pub fn handle_connection(edit connection: Connection) {
  // Nothing is written but what Output.written records.
  claim never uses Net.write_some except [Output.write_some]
  claim never uses Connection.send_while_reading
  claim before Connection.send(_, bytes) { bytes.size == 0 }

  var session = Session { member: hub.join(), holdings: Holdings(), input: Input() }
  session.run(edit connection) catch reason {
    if reason is not :draining {
      session.hear_last_answers(edit connection)
      fail reason
    }

    // No marker is taken once a shutdown has begun, so these are the last. Then send_goodbye runs.
    if session.phase is not :closing { session.deliver_or_refuse(edit connection, whole_backlog) }
    session.flush(edit connection)
    connection.mark_idle()
    if session.phase is not :closing { fail EndReason.draining }
  }
}

fn Session.run(edit self, edit connection: Connection) {
  connect_deadline = Clock.monotonic() + connect_timeout
  while @phase is not :closing {
    if not @input.has_frame() { @wait_for_work(edit connection, connect_deadline) }
    @deliver_or_refuse(edit connection, round_weight)
    @handle_input(edit connection)
    @flush(edit connection)
  }

  @hear_last_answers(edit connection)
}

fn Session.wait_for_work(edit self, edit connection: Connection, connect_deadline: MonotonicTime) {
  // The listener times only the part of a frame that it has itself.
  timeout = if @phase is :awaiting_connect {
    connect_deadline - Clock.monotonic()
  } else if @input.has_part() and Net.peek(connection.socket) is :quiet {
    @input.arrived_at + partial_frame_timeout - Clock.monotonic()
  } else {
    forever  // A client that has connected may only listen. TCP keepalive drops a dead one.
  }

  @report_weight()
  connection.mark_idle()
  if timeout <= 0s { fail EndReason.idle }
  outcome = connection.wait_for_more_input_or(
    @member.inbox_changed(),
    timeout,
    () => @holdings.has_due() or @member.has_news() or @holdings.has_kept_due(),
  )
  if outcome is :input { @input.note_arrival() }
}

// Handles all the whole frames that have arrived. Those that arrive meanwhile wait for the next
// call, so that a busy client still gets its messages.
fn Session.handle_input(edit self, edit connection: Connection) {
  if @input.has_part() { @hear_buffered(edit connection) }
  var left: Int = @input.size() + connection.buffered_size()
  while (left > 0 or @input.has_refused_frame()) and @phase is not :closing {
    @member.check_staying() catch refusal { return @refuse(edit connection, Refused { refusal }) }
    if @input.take_receipt() is some(receipt) {
      left -= receipt.size
      @output.add_reply(receipt)
    } else {
      next = @input.take_frame(edit connection) catch refused {
        return @refuse_frame(edit connection, refused)
      }

      decoded = next else return @make_room_for_the_rest(edit connection)
      left -= decoded.size
      @handle_frame(edit connection, decoded)
    }

    @flush_if_full(edit connection)

    // One read can bring thousands of frames, and other clients mustn't wait for them all.
    @report_weight()
    if not tasks.yield_now() { fail EndReason.draining }
  }
}

fn Session.make_room_for_the_rest(edit self, edit connection: Connection) {
  if @phase is not :connected { return }
  part = @input.part(connection)
  room.make_for_partial_frame(@member, part.size) catch refusal {
    @refuse(edit connection, Refused { refusal, receipt: frame.receipt_in(part) })
  }
}

// What a client sends after a frame that's its own fault has no effect, unless it has been heard.
fn Session.refuse_frame(edit self, edit connection: Connection, refused: Refused) {
  if @member.is_staying() { @input.close() }
  @refuse(edit connection, refused)
}

fn Session.refuse(edit self, edit connection: Connection, refused: Refused) {
  @hear_last_answers(edit connection)

  // An ousted client is about to let go. An ACK that came after this could get no receipt.
  if not @member.is_staying() { @input.close() }
  @give_ack_receipts(edit connection)
  @output.add_reply(protocol.error_frame(refused))
  @phase = :closing
}

// Tells the hub what this client holds. That has to be done before any other task may run.
fn Session.report_weight(self) {
  // An ousted client's weight is reported as it lets go.
  if @member.is_staying() {
    @member.set_taken_weight(@holdings.weight() + @output.weight.auto + @stalled_size())
  }
}

// What a client holds besides messages, because a write is waiting for it: input and replies.
fn Session.stalled_size(self) -> Int {
  if not @output.is_waiting() { return 0 }
  @input.held_size() + @output.waiting_reply_size()
}

// An ousted client lets go of all the messages but those that are being written. It still gets its
// ACKs' receipts, unless their room is needed.
fn Session.let_go(edit self, edit connection: Connection) {
  @hear_last_answers(edit connection)
  @holdings.let_go()
  if @member.is_ousted_for_room() { @input.drop_queued() }
  @input.close()
  @member.finish(@output.weight.all + @stalled_size())
}

// The listener calls this whenever a connection ends, unless handle_connection returned normally.
pub fn send_goodbye(socket: net.Conn, reason: EndReason) {
  refusal: Refusal = match reason {
    :full => :broker_full
    :idle => :timed_out
    :draining => :shutting_down
    :too_long | :stopped(_) | :closed | :aborted => return
  }

  _ = Net.write(socket, protocol.error_frame(Refused { refusal }))
}
