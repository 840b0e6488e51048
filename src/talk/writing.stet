// Writes a client's output. While a write waits, its ACKs are still heard, and it may be ousted.
part of talk

const reading_timeout = 60s   // how long a write waits for a sign that the client is reading
const progress_interval = 1s  // Nothing wakes a write when the client reads only a little.

// An ousted client counts as reading for as long as it takes each piece of a write in time.
const piece_size = 128 << 10
const ousted_piece_timeout = 2s

fn Session.put_message(
  edit self,
  edit connection: Connection,
  envelope: Envelope,
  message: Message,
) {
  claim if succeeds {
    @output.stream()
      == (old @output).stream()
        + envelope.frame_start((old @holdings).subscriptions.id_of(envelope.key))
        + message.frame_end.value
  } else {
    fails :aborted
  }

  @output.count(envelope, message)
  @output.add_frame_start(envelope, @holdings.subscriptions.id_of(envelope.key))
  if @output.add_frame_end(message) { return @flush_if_full(edit connection) }

  // There may be no room for each subscriber to have a copy, so it's written from the shared one.
  // That's a second write, and the message counts during both.
  @flush(edit connection)
  @output.count(envelope, message)
  @write(edit connection, message.frame_end.value)
}

fn Session.flush_if_full(edit self, edit connection: Connection) {
  claim if succeeds { @output.stream() == (old @output).stream() } else { fails :aborted }

  if @output.is_full() { @flush(edit connection) }
}

fn Session.flush(edit self, edit connection: Connection) {
  claim if succeeds {
    @output.written == (old @output).stream() and @output.gathered == []
  } else {
    fails :aborted
  }

  @write(edit connection, @output.take_gathered())
}

// Writes bytes that count for the output's weight.
fn Session.write(edit self, edit connection: Connection, bytes: [u8]) {
  claim if succeeds { @output.written == old @output.written + bytes } else { fails :aborted }
  claim @output.gathered == old @output.gathered

  var done = 0
  while done < bytes.size {
    end = min(done + piece_size, bytes.size)
    @write_piece(edit connection, bytes[done..end])
    done = end
  }

  // A quick reader may never make a write wait, and its ACKs count too.
  needs_acks = @output.end_write()
  if needs_acks { @hear_arrived(edit connection, min_read_ahead) }
}

// The listener's own writes keep the input from us until they end, so this goes to the socket.
fn Session.write_piece(edit self, edit connection: Connection, piece: [u8]) {
  claim if succeeds { @output.written == old @output.written + piece } else { fails :aborted }
  claim @output.gathered == old @output.gathered

  // This tells the listener that a response has begun, so that a shutdown waits for it.
  connection.send("") catch _ { fail EndReason.aborted }
  @report_weight()
  if not tasks.yield_now() { fail EndReason.aborted }
  if not @member.is_staying() { @let_go(edit connection) }

  start = Clock.monotonic()
  var done = @output.write_some(connection.socket, piece), read_at = start
  while done < piece.size {
    unread = Net.unacked_bytes(connection.socket)
    @output.begin_waiting(piece.size)
    @hear_arrived(edit connection)
    @report_weight()
    if not @member.is_staying() { @let_go(edit connection) }
    deadline = if @member.is_ousted_for_room() {
      start + ousted_piece_timeout
    } else {
      max(read_at, @holdings.settled_at) + reading_timeout
    }

    @wait_for_socket(connection.socket, deadline - Clock.monotonic())
    has_read = Net.unacked_bytes(connection.socket) < unread
    sent = @output.write_some(connection.socket, piece[done..])
    if has_read or sent > 0 { read_at = Clock.monotonic() }
    done += sent
  }

  @output.stop_waiting()
}

// Waits a while for room to write, for input or to be ousted. A failure resets the connection.
fn Session.wait_for_socket(self, socket: net.ConnId, time_left: Duration) {
  if time_left <= 0s and @member.is_staying() {
    Log.line("a client was reset, because it read nothing for {reading_timeout}")
  }

  if time_left <= 0s or @member.is_cut_off() or tasks.is_canceled() { fail EndReason.aborted }
  to_read: List<net.ConnId> = if @input.allowance(max_read_ahead) is none { [] } else { [socket] }
  timeout = min(time_left, progress_interval)
  _ = tasks.cancel_on_wake(@member.standing_changed(), () => {
    tasks.limit_waits(timeout, () => Net.wait_for_any(to_read, [socket]))
  })
}
