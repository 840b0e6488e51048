// What the scenes share. A scene runs the real main on a simulated network and clock, so a wait
// takes no time and a race can be repeated. Each client is a connection with a name.
import net
import runtime
import tasks
import server/scenarios { close, wait, write_bytes }
import /src/frame { Frame }

// Frames

pub const connect_frame = "CONNECT\naccept-version:1.2\nhost:roastery\n\n\0"
pub const connected_frame = "CONNECTED\nversion:1.2\nheart-beat:0,0\n\n\0"
pub const disconnect_frame = "DISCONNECT\n\n\0"
pub const taken_over = "another connection took over a durable subscription"

pub fn marker(destination: Str, body: Str) -> Text { "SEND\ndestination:{destination}\n\n{body}\0" }

// Returns the ACK or NACK frame for a MESSAGE.
pub fn answer(command: Str, message: Frame) -> Text {
  "{command}\nid:{message.headers["ack"]}\n\n\0"
}

pub fn durable_frame(
  id: Str,
  name: Str,
  mode: Str = "client",
  destination: Str = "/roaster/1",
) -> Text {
  "SUBSCRIBE\nid:{id}\ndestination:{destination}\nack:{mode}\ndurable:{name}\nreceipt:r\n\n\0"
}

pub fn latest_frame(id: Str, headers: Str = "ack:auto") -> Text {
  "SUBSCRIBE\nid:{id}\n{headers}\ndestination:/roaster/1\nlatest:true\nreceipt:r\n\n\0"
}

pub fn error(message: Str, receipt: Str? = none) -> Text {
  receipt_line = if receipt is some(id) { "receipt-id:{id}\n" } else { "" }
  "ERROR\nmessage:{message}\n{receipt_line}\n\0"
}

pub fn frames_in(bytes: [u8]) -> List<Frame> {
  var frames = List<Frame>(), rest = bytes
  while not rest.is_empty() {
    decoded = frame.decode(rest) else panic("a frame was cut short")
    frames.push(decoded.frame)
    rest = rest[decoded.size..]
  }

  frames
}

// Gives a MESSAGE as "subscription=body", and any other frame as its command.
pub fn summary(frames: [Frame]) -> List<Text> {
  frames.map(each => {
    id = each.headers.get("subscription") else return each.command
    "{id}={each.body.utf8_lossy()}"
  })
}

// Talking to the broker

// Sends bytes on the named connection, which stays open, and returns what arrives within a second.
pub fn send(client: Str, bytes: [u8]) -> Text {
  write_bytes(client, bytes, 1s).bytes().utf8_lossy()
}

pub fn receive(client: Str) -> Text { send(client, "") }

pub fn exchange(client: Str, bytes: [u8]) -> List<Frame> {
  frames_in(write_bytes(client, bytes, 1s).bytes())
}

pub fn heard(client: Str) -> List<Text> { summary(exchange(client, "")) }

// Sends a frame with a receipt header added, and returns the messages that come before the receipt.
pub fn call(client: Str, request: Str) -> List<Frame> {
  (command, some(rest)) = request.cut('\n') else panic("a frame has lines")
  var frames = exchange(client, "{command}\nreceipt:r\n{rest}")
  expect frames.pop() == Frame { command: "RECEIPT", headers: Map.of_pairs([("receipt-id", "r")]) }
  frames
}

// Expects `reply` in answer to `bytes`, and then the end of the connection.
pub fn expect_last_reply(client: Str, bytes: [u8], reply: Str) {
  response = write_bytes(client, bytes, 1s)
  expect response.bytes().utf8_lossy() == reply
  expect response.is_closed()
}

// A scene's own connections read as they write. This reads nothing until `bytes` have arrived.
pub fn write_then_read(socket: net.Conn, bytes: [u8]) -> List<Frame> {
  expect Net.write(socket, bytes) is :sent
  wait(1s)

  var wire = List<u8>()
  while tasks.limit_waits(1s, () => Net.read(socket, edit wire, 64 << 10)) is :ok(_) {}
  frames_in(wire)
}

// What clients do

pub fn connect(client: Str) { expect send(client, connect_frame) == connected_frame }

pub fn reconnect(client: Str) {
  close(client)
  connect(client)
}

pub fn roast(bodies: [Str]) {
  for body in bodies {
    wire = "SEND\ndestination:/roaster/1\nbatch:7\ncontent-length:{body.size}\n\n{body}\0"
    expect call("roaster", wire).is_empty()
  }
}

// Sends a SUBSCRIBE that has a receipt header, and returns the messages that follow its receipt.
// Only a durable one's says whether it's resumed.
pub fn attach(client: Str, request: Str, is_resumed: Bool? = none) -> List<Frame> {
  resumed_line = if is_resumed is some(value) { "resumed:{value}\n" } else { "" }
  wire = write_bytes(client, request, 1s).bytes()
  expect wire.starts_with("RECEIPT\nreceipt-id:r\n{resumed_line}\n\0")
  frames_in(wire)[1..]
}

pub fn subscribe(client: Str, id: Str, destination: Str, mode: Str = "auto") {
  request = "SUBSCRIBE\nid:{id}\ndestination:{destination}\nack:{mode}\nreceipt:r\n\n\0"
  expect attach(client, request).is_empty()
}

pub fn begin(client: Str, request: Str) {
  expect attach(client, request, is_resumed: false).is_empty()
}

pub fn resume(client: Str, request: Str) -> List<Frame> {
  attach(client, request, is_resumed: true)
}

pub fn join_late(client: Str, id: Str, mode: Str = "auto") -> List<Frame> {
  attach(client, latest_frame(id, "ack:{mode}"))
}

// Hard times

// Connects a client that subscribes to /a, and leaves the broker waiting to write to it. The second
// marker doesn't fit in its socket.
pub fn get_stuck(client: Str) {
  for name in ["roaster", client] { connect(name) }
  subscribe(client, "s", "/a")
  for _ in 0..2 {
    expect send("roaster", marker("/a", "x".repeat(60_000))) == ""
  }
}

// Nothing that the broker frees ends a simulated shortage, so it ousts everyone that it may.
pub fn while_full(scenario: fn()) {
  runtime.simulate_memory_shortage(true)
  scenario()
  runtime.simulate_memory_shortage(false)
}

pub type BodySizes = List<u16> where it.size <= 6
