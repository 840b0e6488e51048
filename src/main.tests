// These tests run the real main on a simulated network and clock, so a wait takes no time and a
// race can be repeated.
import server/scenarios { checkpoint, send_sigterm, wait, write_bytes }

with scenarios

const connect_frame = "CONNECT\naccept-version:1.2\nhost:roastery\n\n\0"
const connected_frame = "CONNECTED\nversion:1.2\nheart-beat:0,0\n\n\0"

fn with_broker(scenario: fn()) {
  scenarios.run(main, settings: ["--listen", "127.0.0.1:8090"], scenario)
}

// Sends bytes on the named connection, which stays open, and returns what arrives within a second.
fn send(client: Str, bytes: [u8]) -> Text { write_bytes(client, bytes, 1s).bytes().utf8_lossy() }

fn receive(client: Str) -> Text { send(client, "") }

fn connect(client: Str) { expect send(client, connect_frame) == connected_frame }

fn error(message: Str) -> Text { "ERROR\nmessage:{message}\n\n\0" }

// Expects `reply` in answer to `bytes`, and then the end of the connection.
fn expect_last_reply(client: Str, bytes: [u8], reply: Str) {
  response = write_bytes(client, bytes, 1s)
  expect response.bytes().utf8_lossy() == reply
  expect response.is_closed()
}

test "a client connects, and gets a receipt when it disconnects" {
  with_broker(() => {
    connect("a")
    expect_last_reply("a", "DISCONNECT\nreceipt:77\n\n\0FLY\n\n\0", "RECEIPT\nreceipt-id:77\n\n\0")
  })
}

test "STOMP connects too, with CR LF, other versions and a wish for heartbeats" {
  with_broker(() => {
    hello = "\r\n\nSTOMP\r\naccept-version:1.0,1.1,1.2\r\nheart-beat:100,100\r\n\r\n\0\r\n"
    expect send("a", hello) == connected_frame
  })
}

test "a client that doesn't speak 1.2 is told which version to use" {
  with_broker(() => {
    expect_last_reply(
      "a",
      each("CONNECT\n\n\0", "CONNECT\naccept-version:1.0,1.1,1.20\n\n\0"),
      "ERROR\nmessage:only STOMP 1.2 is supported\nversion:1.2\n\n\0",
    )
  })
}

test "the first frame has to be CONNECT" {
  with_broker(() => {
    expect_last_reply("a", "DISCONNECT\n\n\0", error("the first frame must be CONNECT"))
  })
}

test "a bad frame gets an ERROR, and ends only its own connection" {
  with_broker(() => {
    connect("bystander")
    for index, (bytes, message) in [
      (connect_frame, "already connected"),
      ("disconnect\n\n\0", "unknown command"),
      ("BEGIN\ntransaction:t\n\n\0", "transactions aren't supported"),
      ("DISCONNECT\n\nbye\0", "only SEND may have a body"),
      ("DISCONNECT\nreceipt\n\n\0", "a header needs a name and a colon"),
    ] {
      connect("client-{index}")
      expect_last_reply("client-{index}", bytes, error(message))
    }

    expect send("bystander", "DISCONNECT\nreceipt:1\n\n\0") == "RECEIPT\nreceipt-id:1\n\n\0"
  })
}

test "an ERROR names the receipt of the frame that caused it" {
  with_broker(() => {
    connect("a")
    reply = "ERROR\nmessage:unknown command\nreceipt-id:9\n\n\0"
    expect_last_reply("a", "FLY\nreceipt:9\n\n\0", reply)

    connect("b")
    malformed_reply = "ERROR\nmessage:content-length isn't a number\nreceipt-id:a\\cb\n\n\0"
    expect_last_reply("b", "SEND\nreceipt:a\\cb\ncontent-length:x\n\n\0", malformed_reply)
  })
}

test "a client has ten seconds to connect, and may then be silent between frames but not in one" {
  with_broker(() => {
    connect("quiet")
    connect("stalled")
    expect send("quiet", "\n") == ""
    expect send("stalled", "DISCONN") == ""
    expect send("stranger", "\n") == ""
    wait(10s)
    expect_last_reply("stranger", "", error("timed out waiting for a frame"))

    wait(5m)
    expect_last_reply("stalled", "", error("timed out waiting for a frame"))
    expect send("quiet", "DISCONNECT\nreceipt:1\n\n\0") == "RECEIPT\nreceipt-id:1\n\n\0"
  })
}

test "a shutdown tells an idle client, and doesn't wait for it" {
  with_broker(() => {
    connect("a")
    since = checkpoint()
    send_sigterm()
    expect since.exit_codes() == [0]
    expect checkpoint().at - since.at < 1000
    expect receive("a") == error("the broker is shutting down")
  })
}
