// A marker on its way from a SEND frame to the MESSAGE frames that deliver it.
part proofs/message

import ./frame { Headers }
import ./grammar { Header, lines_of }
import ./protocol { AckId }

// A sender's headers with these names aren't passed on, so that it can't forge the broker's.
const reserved_headers = [
  "message-id", "subscription", "ack", "redelivered", "content-length", "receipt",
]

// so that a message which a client always rejects doesn't circle forever
pub const max_rejections = 3
pub const bookkeeping_size = 256  // roughly the memory that a message needs besides its bytes

// `frame_end` is the part of a MESSAGE frame that's the same for all subscribers, who share it.
pub type Message { pub readonly frame_end: Frozen<List<u8>> }

// A message for the ordinary subscription that has this key on its connection.
pub data Delivery { key: Int, message: Message, rejections: Int = 0 }

// What differs each time that a message is written, for either kind of subscription.
pub data Envelope { key: Int, ack: AckId?, is_redelivery: Bool }

// The sender's headers that its subscribers get, in the words of NOTES.md.
spec fn passed_on(entries: [MapEntry<Text, Text>]) -> [Header] {
  entries
    .filter(
      entry => entry.key is not ("receipt" | "message-id" | "subscription" | "ack" | "redelivered"
        | "content-length")
    )
    .map(entry => Header { name: entry.key, value: entry.value })
}

pub fn Message.new(id: Str, headers: Headers, body: [u8]) -> Message {
  claim result.frame_end.value
    == lines_of([Header { name: "message-id", value: id }] + passed_on(headers.entry_list()))
      + "content-length:{body.size}\n\n".bytes
      + body
      + [0]

  var out = List<u8>()
  frame.put_header(edit out, "message-id", id)
  spec entries = headers.entry_list()
  spec start = out
  spec var done = 0
  for name, value in headers {
    invariant 0 <= done <= entries.size and _rest.entry_list() == entries[done..]
    invariant out == start + lines_of(passed_on(entries[..done]))

    prove entries[..done + 1] == entries[..done] + [entries[done]]
    prove passed_on(entries[..done + 1]) == passed_on(entries[..done]) + passed_on([entries[done]])
    spec done += 1
    if not reserved_headers.has(name) { frame.put_header(edit out, name, value) }
  }

  frame.put_body(edit out, body)
  Message { frame_end: Frozen.of(out) }
}

// The number of bytes that this message counts for, against a client's limits.
pub fn Message.weight(self) -> Int {
  claim result == @frame_end.value.size + 256

  @frame_end.value.size + bookkeeping_size
}

// Returns the delivery that follows a NACK of this one, or none if the message is to be dropped.
pub fn Delivery.retry(self) -> Delivery? {
  claim (result is none) == (@rejections >= 2)
  claim if result is some(again) {
    again.key == @key and again.message == @message and again.rejections == @rejections + 1
  }

  if @rejections >= max_rejections - 1 { return none }
  Delivery { ..self, rejections: @rejections + 1 }
}

spec fn Envelope.own_headers(self, subscription: Str) -> [Header] {
  [Header { name: "subscription", value: subscription }]
    + (if @ack is some(id) { [Header { name: "ack", value: id.header() }] } else { [] })
    + (if @is_redelivery { [Header { name: "redelivered", value: "true" }] } else { [] })
}

pub spec fn Envelope.frame_start(self, subscription: Str) -> [u8] {
  "MESSAGE\n".bytes + lines_of(@own_headers(subscription))
}

// Adds the start of a MESSAGE frame to `out`. The message's `frame_end` has to be written next.
pub fn Envelope.put_frame_start(self, edit out: List<u8>, subscription: Str) {
  claim out == old out + @frame_start(subscription)

  out.extend("MESSAGE\n")
  frame.put_header(edit out, "subscription", subscription)
  if @ack is some(id) { frame.put_header(edit out, "ack", id.header()) }
  if @is_redelivery { frame.put_header(edit out, "redelivered", "true") }
}
