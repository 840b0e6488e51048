// The whole frames that a connection has read ahead, in the order that they're to be handled. An
// ACK has had its effect already, so its RECEIPT is queued in its place.
//
// Requests and RECEIPTs share one queue of plain bytes, so that they keep their order and take no
// more memory than they count for. Their first word tells them apart. A client can't forge a
// RECEIPT, since a frame is queued only after protocol.parse_request has accepted it, and that's
// proved to accept no command that begins that way.
import ./frame { Decoded }
import ./protocol

// Frames are stored in blocks of about this size, so that memory is taken and freed a little at a
// time.
const block_size = 16 << 10

pub type ReadAhead {
  blocks: Deque<List<u8>> = Deque(),
  position: Int = 0,  // in the first block
  pub readonly size: Int = 0,
}

pub fn ReadAhead.new() -> ReadAhead { ReadAhead {} }

fn is_receipt(bytes: [u8]) -> Bool { bytes.starts_with("RECEIPT") }

// Queues the bytes of one whole frame that protocol.parse_request has accepted.
pub fn ReadAhead.queue_request(edit self, bytes: [u8]) {
  require not is_receipt(bytes)

  @queue(bytes)
}

pub fn ReadAhead.queue_receipt(edit self, receipt: Str) { @queue(protocol.receipt_frame(receipt)) }

fn ReadAhead.queue(edit self, bytes: [u8]) {
  @size += bytes.size
  if edit @blocks.last() is some(block) {
    if block.size + bytes.size <= block_size { return block.extend(bytes) }
    block.shrink_to_fit()
  }

  @blocks.push_back(copy bytes)
}

// Takes the next frame if it's a RECEIPT.
pub fn ReadAhead.take_receipt(edit self) -> List<u8>? {
  rest = (try @blocks.first())[@position..]
  if not is_receipt(rest) { return none }
  receipt = copy rest[..rest.find_or_end(0) + 1]
  @skip(receipt.size)
  receipt
}

pub fn ReadAhead.take_frame(edit self) -> Decoded? {
  rest = (try @blocks.first())[@position..]
  decoded = (frame.decode(rest) catch _ { none }) else panic("it was read before")
  @skip(decoded.size)
  decoded
}

fn ReadAhead.skip(edit self, size: Int) {
  @size -= size
  @position += size
  if @position == @blocks[0].size {
    @blocks.pop_front()
    @position = 0
    if @blocks.is_empty() { @blocks = Deque() }
  }
}
