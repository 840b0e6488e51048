// The frames that are on their way to one client's socket, and what they count for until they've
// been written. Nothing here waits.
import net
import server/listener { EndReason }
import ./message { Envelope, Message }
import ./room

pub const write_size = 64 << 10  // Frames are gathered into writes of about this size.

// A marker's subscribers all fill their output at once, with no chance to make room in between. So
// writes are smaller while memory is short, and a marker that's over a quarter of one isn't copied.
const small_write_size = 4 << 10

// What the messages in one write count for: all of them, and those that need no acknowledgment.
pub data WriteWeight { all: Int = 0, auto: Int = 0 }

pub type Output {
  pub readonly gathered: List<u8> = [],  // for the next write
  limit: Int = write_size,
  pub readonly weight: WriteWeight = WriteWeight {},
  waiting_size: Int = 0,  // of the piece that the socket has no room for, if there is one
  pub readonly written: ProofOnly<List<u8>> = proof_only([]),  // all that the socket has been given
}

pub spec fn Output.stream(self) -> [u8] { @written + @gathered }

pub fn Output.new() -> Output { Output {} }

pub fn Output.is_full(self) -> Bool { @gathered.size >= @limit }

fn Output.choose_limit(edit self) {
  if @gathered.is_empty() {
    @limit = if room.has_room_for_buffers() { write_size } else { small_write_size }
  }
}

pub fn Output.add_reply(edit self, reply: [u8]) {
  @choose_limit()
  @gathered.extend(reply)
}

pub fn Output.add_frame_start(edit self, envelope: Envelope, subscription: Str) {
  claim @gathered == old @gathered + envelope.frame_start(subscription)

  @choose_limit()
  envelope.put_frame_start(edit @gathered, subscription)
}

// Returns false if the message is too large to copy, and has to be written from where it is.
pub fn Output.add_frame_end(edit self, message: Message) -> Bool {
  claim @gathered == if result { old @gathered + message.frame_end.value } else { old @gathered }

  if message.frame_end.value.size >= @limit / 4 { return false }
  @gathered.extend(message.frame_end.value)
  true
}

// Counts a message toward the next write.
pub fn Output.count(edit self, envelope: Envelope, message: Message) {
  @weight.all += message.weight()
  if envelope.ack is none { @weight.auto += message.weight() }
}

pub fn Output.take_gathered(edit self) -> List<u8> {
  claim result == old @gathered and @gathered == []

  @gathered.shrink_to_fit()  // If the write waits, only its size counts toward what's held.
  replace(edit @gathered, [])
}

// Returns how many of the bytes the socket had room for.
pub fn Output.write_some(edit self, socket: net.ConnId, bytes: [u8]) -> Int {
  // This ties `written` to what the socket is really given.
  claim before Net.write_some(_, given) { given == bytes }
  claim Net.write_some.calls.size == 1
  claim if succeeds {
    Net.write_some returned :sent(result) and @written == old @written + bytes[..result]
  } else {
    fails :aborted
  }

  :sent(size) = Net.write_some(socket, bytes) else fail EndReason.aborted
  @written = proof_only(@written + bytes[..size])
  size
}

pub fn Output.begin_waiting(edit self, piece_size: Int) { @waiting_size = piece_size }

pub fn Output.stop_waiting(edit self) { @waiting_size = 0 }

pub fn Output.is_waiting(self) -> Bool { @waiting_size > 0 }

// The part of the waiting piece that its messages don't account for.
pub fn Output.waiting_reply_size(self) -> Int { max(@waiting_size - @weight.all, 0) }

// Returns whether any of the messages that were written needs an acknowledgment.
pub fn Output.end_write(edit self) -> Bool {
  needs_acks = @weight.all > @weight.auto
  @weight = WriteWeight {}
  needs_acks
}
