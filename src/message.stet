// A marker on its way from a SEND frame to the MESSAGE frames that deliver it.
import ./frame { Headers }
import ./protocol { AckId }

// A sender's headers with these names aren't passed on, so that it can't forge the broker's.
const reserved_headers = [
  "message-id", "subscription", "ack", "redelivered", "content-length", "receipt",
]

const max_attempts = 3  // so that a message which a client always rejects doesn't circle forever
const bookkeeping_size = 256  // roughly the memory that a message needs besides its bytes

// `frame_end` is the part of a MESSAGE frame that's the same for all subscribers, who share it.
pub type Message { frame_end: Frozen<List<u8>> }

// A message for the subscription that has this key on its connection.
pub data Delivery { key: Int, message: Message, attempt: Int = 1 }

pub fn Message.new(id: Str, headers: Headers, body: [u8]) -> Message {
  claim result.frame_end.value.ends_with("content-length:{body.size}\n\n".bytes + body + [0])

  var out = List<u8>()
  frame.put_header(edit out, "message-id", id)
  for name, value in headers {
    if not reserved_headers.has(name) { frame.put_header(edit out, name, value) }
  }

  frame.put_body(edit out, body)
  Message { frame_end: Frozen.of(out) }
}

// The number of bytes that this message counts for, against a client's limits.
pub fn Message.weight(self) -> Int {
  claim result == @frame_end.value.size + 256

  @frame_end.value.size + bookkeeping_size
}

// Returns the delivery that follows a NACK of this one, or none if the message is to be dropped.
pub fn Delivery.retry(self) -> Delivery? {
  claim (result is none) == (@attempt >= 3)
  claim if result is some(again) {
    again.key == @key and again.message == @message and again.attempt == @attempt + 1
  }

  if @attempt < max_attempts { Delivery { ..self, attempt: @attempt + 1 } } else { none }
}

// Adds a MESSAGE frame to `out`.
pub fn Delivery.put_frame(self, edit out: List<u8>, subscription: Str, ack: AckId?) {
  claim out.ends_with(@message.frame_end.value)

  out.extend("MESSAGE\n")
  frame.put_header(edit out, "subscription", subscription)
  if ack is some(id) { frame.put_header(edit out, "ack", id.header()) }
  if @attempt > 1 { frame.put_header(edit out, "redelivered", "true") }
  out.extend(@message.frame_end.value)
}
