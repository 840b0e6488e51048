// Handles one connection: it reads each frame, acts on it, and sends the reply.
import net
import tasks
import server/listener { Connection }
import ./frame { Frame }
import ./protocol { Refusal }

const connect_timeout = 10s
const never_woken = tasks.Notify.new()

pub const options: listener.Options = listener.Options {
  shutdown_timeout: 4s,
  files_per_connection: 0,
}

type Phase = awaiting_connect | connected | closing

// `output` has the frames that are yet to be written to the connection.
type Session { phase: Phase = :awaiting_connect, output: List<u8> = [] }

pub fn handle_connection(edit connection: Connection) {
  connect_deadline = Clock.monotonic() + connect_timeout
  var session = Session {}
  while session.phase is not :closing {
    // A client that has connected may only listen. TCP keepalive drops a dead one.
    timeout = if session.phase is :connected {
      forever
    } else {
      connect_deadline - Clock.monotonic()
    }

    if timeout <= 0s { fail listener.EndReason.idle }

    connection.mark_idle()
    _ = connection.wait_for_more_input_or(never_woken, timeout, () => false)
    session.handle_input(edit connection)
    session.flush(edit connection)
  }
}

// Handles the whole frames that have arrived, and leaves the rest of the input buffered.
fn Session.handle_input(edit self, edit connection: Connection) {
  while @phase is not :closing {
    connection.skip(frame.padding_size(connection.buffered()))
    next = frame.decode(connection.buffered()) catch malformed {
      return @refuse(:malformed(malformed), malformed.receipt)
    }

    decoded = next else return
    connection.skip(decoded.size)
    @handle_frame(decoded.frame) catch refusal {
      @refuse(refusal, decoded.frame.headers.get("receipt"))
    }
  }
}

fn Session.handle_frame(edit self, received: Frame) {
  request = protocol.parse_request(received)
  if @phase is :awaiting_connect {
    if request is not :connect { fail Refusal.not_connected }
    @phase = :connected
    return @reply(protocol.connected_frame())
  }

  match request {
    :connect => fail Refusal.already_connected
    :disconnect => @phase = :closing
  }

  if received.headers.get("receipt") is some(id) { @reply(protocol.receipt_frame(id)) }
}

fn Session.reply(edit self, reply: [u8]) { @output.extend(reply) }

fn Session.refuse(edit self, refusal: Refusal, receipt: Text?) {
  @reply(protocol.error_frame(refusal, receipt))
  @phase = :closing
}

fn Session.flush(edit self, edit connection: Connection) {
  if not @output.is_empty() { connection.send(replace(edit @output, [])) }
}

// The listener calls this whenever a connection ends, unless handle_connection returned normally.
pub fn send_goodbye(socket: net.Conn, reason: listener.EndReason) {
  refusal: Refusal = match reason {
    :full => :broker_full
    :idle => :timed_out
    :draining => :shutting_down
    :too_long | :stopped(_) | :closed | :aborted => return
  }

  _ = Net.write(socket, protocol.error_frame(refusal))
}
