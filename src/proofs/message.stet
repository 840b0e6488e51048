// The proof that what the broker writes for a marker is read back as that marker.
part of message

// A MESSAGE that's written for a marker is read back whole, whatever follows it, with the same body
// and with just the headers that it should have. Its head has to be within the decoder's limits.
pub proof fn messages_read_back(
  envelope: Envelope,
  subscription: Text,
  message: Message,
  id: Text,
  headers: Headers,
  body: List<u8>,
  wire: List<u8>,
  input: [u8],
) {
  require message == Message(id, headers, body)
  require wire == envelope.written(subscription, message)
  require input.starts_with(wire)
  require not id.has(0), not subscription.has(0)
  require frame.are_writable(headers)
  require body.size <= 1 << 20, wire.size - body.size - 1 <= 16 << 10
  require envelope.all_headers(subscription, id, headers, body).size <= 128

  claim frame.decode(input) is some(decoded)
    and decoded.size == wire.size
    and decoded.frame.command == "MESSAGE"
    and decoded.frame.body == body
    and every name: Text {
      decoded.frame.headers.get(name)
        == grammar.first_named(envelope.all_headers(subscription, id, headers, body), name)
    }

  spec own = envelope.own_headers(subscription)
  spec shared = [Header { name: "message-id", value: id }] + passed_on(headers.entry_list())
  spec length = Header { name: "content-length", value: signed_decimal(body.size) }
  spec all = own + shared + [length]
  spec head = "MESSAGE\n".bytes + lines_of(all) + ['\n']

  // put_body writes its header with no escapes, and it needs none.
  grammar.nothing_is_escaped(length.name)
  grammar.nothing_is_escaped(length.value)
  prove lines_of(all) == lines_of(own) + lines_of(shared) + lines_of([length])
  prove wire == head + body + [0]
  prove every header in own { grammar.is_writable(header) and header.name != length.name }
  prove every header in shared { grammar.is_writable(header) and header.name != length.name }
  grammar.written_head_is_valid(head, all)
  grammar.absent_name_has_no_value(own + shared, length.name)
  prove all[..all.size - 1] == own + shared
  prove grammar.header_of(head, "content-length") == length.value
  frame.valid_frames_are_read(input, head, body)
}

spec fn Envelope.all_headers(
  self,
  subscription: Str,
  id: Str,
  headers: Headers,
  body: [u8],
) -> [Header] {
  @own_headers(subscription)
    + ([Header { name: "message-id", value: id }] + passed_on(headers.entry_list()))
    + [Header { name: "content-length", value: signed_decimal(body.size) }]
}

// A claim can't call put_frame_start itself, since that edits its argument.
fn Envelope.written(self, subscription: Str, message: Message) -> List<u8> {
  var out = List<u8>()
  @put_frame_start(edit out, subscription)
  out.extend(message.frame_end.value)
  out
}
