// What one client has sent and the broker has yet to handle. Frames usually come straight from the
// listener's buffer. Those that have to be read ahead, as while a write waits, are queued here.
import net
import server/listener { Connection }
import ./ahead { ReadAhead }
import ./frame { Decoded, Frame }
import ./output { write_size }
import ./protocol { Refusal, Refused, Request }
import ./room

// The input that's buffered while a write waits. A client may well send more before it reads again,
// and if the broker didn't read either, each would wait for the other.
pub const max_read_ahead = 8 << 20

// This much may be buffered even if memory is short, or no write is waiting. Any ACK's head fits.
pub const min_read_ahead = frame.max_head_size + 1

// A client's bytes are in `ahead`, then in `unscanned`, and then in the listener's buffer. Once
// it's closed, nothing after `ahead` has any effect.
pub type Input {
  ahead: ReadAhead = ReadAhead(),
  unscanned: List<u8> = [],  // Between scans, this is part of one frame.
  pub readonly is_closed: Bool = false,
  refused: Refused? = none,  // the frame that closed it, if that has yet to get its ERROR
  in_hand: FrameInHand? = none,
  has_ended: Bool = false,                 // whether the socket has no more to give
  pub readonly arrived_at: MonotonicTime,  // when the last bytes came
}

// The frame that's being handled. It counts toward what its client holds, and no later frame's
// receipt may overtake its own.
data FrameInHand { size: Int }

pub fn Input.new() -> Input { Input { arrived_at: Clock.monotonic() } }

pub fn Input.note_arrival(edit self) { @arrived_at = Clock.monotonic() }

pub fn Input.queued_size(self) -> Int { @ahead.size }

// The size of all that has been read ahead.
pub fn Input.size(self) -> Int { @ahead.size + @unscanned.size }

pub fn Input.held_size(self) -> Int { @size() + (@in_hand?.size else 0) }

pub fn Input.has_frame(self) -> Bool { @ahead.size > 0 or @has_refused_frame() }

pub fn Input.has_refused_frame(self) -> Bool { @refused is not none }

// Whether the first part of a frame has been read ahead.
pub fn Input.has_part(self) -> Bool { not @unscanned.is_empty() }

// What has arrived of the next frame, when take_frame has no whole one.
pub fn Input.part(self, connection: Connection) -> [u8] {
  if @has_part() { @unscanned[..] } else { connection.buffered() }
}

// Takes an ACK's RECEIPT, if that's next and no frame is in hand.
pub fn Input.take_receipt(edit self) -> List<u8>? {
  if @in_hand is none { @ahead.take_receipt() } else { none }
}

// Takes the next whole frame, which is then in hand until finish_frame. Any receipts that are ahead
// of it have to be taken first.
pub fn Input.take_frame(edit self, edit connection: Connection) -> Decoded? fails Refused {
  decoded = try @next_frame(edit connection)
  @in_hand = FrameInHand { size: decoded.size }
  decoded
}

fn Input.next_frame(edit self, edit connection: Connection) -> Decoded? fails Refused {
  if @ahead.take_frame() is some(decoded) { return decoded }
  if @refused is some(refused) { fail refused }

  connection.skip(frame.padding_size(connection.buffered()))
  decoded = try protocol.read_frame(connection.buffered())
  connection.skip(decoded.size)
  decoded
}

pub fn Input.finish_frame(edit self) { @in_hand = none }

// Returns how much to read ahead next, or none if no more may be buffered.
pub fn Input.allowance(self, limit: Int) -> Int? {
  buffered = @size()
  if @has_ended or buffered >= limit { return none }
  if buffered < min_read_ahead { return min_read_ahead - buffered }
  if room.make_for_read_ahead() { min(limit - buffered, write_size) } else { none }
}

// Reads what has arrived, without waiting, and returns its size. It then has to be scanned.
pub fn Input.read_some(edit self, socket: net.ConnId, wanted: Int) -> Int {
  :ok(size) = Net.read_some(socket, edit @unscanned, wanted) else {
    @has_ended = true
    return 0
  }

  if size > 0 { @note_arrival() }
  size
}

// Takes over what the listener has read. It then has to be scanned.
pub fn Input.adopt_buffered(edit self, edit connection: Connection) {
  @unscanned.extend(connection.buffered())
  connection.skip(connection.buffered_size())
}

// Shows `hear` each whole request that has been read ahead, and queues what's left to do about it.
// If `hear` returns false, nothing is left.
pub fn Input.scan(edit self, hear: fn(Request) -> Bool fails Refusal) {
  var bytes = replace(edit @unscanned, []), at = 0
  while not @is_closed {
    at += frame.padding_size(bytes[at..])
    next = protocol.read_frame(bytes[at..]) catch refused { return @close(refused) }
    decoded = next else {
      bytes.remove_range(0, at)
      @unscanned = bytes
      return
    }

    @admit(decoded.frame, bytes[at..at + decoded.size], hear) catch refusal {
      return @close(protocol.refused_frame(decoded.frame, refusal))
    }

    at += decoded.size
  }
}

fn Input.admit(edit self, received: Frame, bytes: [u8], hear: fn(Request) -> Bool fails Refusal)
    fails Refusal {
  request = protocol.parse_request(received)
  if not hear(request) { return }

  receipt = received.headers.get("receipt")
  match request {
    :ack(_) => if receipt is some(id) { @ahead.queue_receipt(id) }

    // When it's handled it settles nothing more, and its receipt follows the redeliveries.
    :nack(_) => if receipt is not none { @ahead.queue_request(bytes) }
    :connect | :disconnect => {
      @close()
      @ahead.queue_request(bytes)
    }
    :send(_) | :subscribe(_, _, _, _, _) | :unsubscribe(_) => @ahead.queue_request(bytes)
  }
}

pub fn Input.free_spare_room(edit self) { @unscanned.shrink_to_fit() }

pub fn Input.close(edit self, take refused: Refused? = none) {
  @is_closed = true
  @refused = refused
  @unscanned = []
}

pub fn Input.drop_queued(edit self) { @ahead = ReadAhead() }
