// Connecting, the errors that end a connection, and the time that a client has for a frame.
import server/scenarios { wait }
import /src/main { with_broker }
import ./helpers {
  call, connect, connect_frame, connected_frame, disconnect_frame, error, expect_last_reply, heard,
  receive, reconnect, send, subscribe,
}

with scenarios

test "a client connects, and gets a receipt when it disconnects" {
  with_broker(() => {
    connect("a")
    expect_last_reply("a", "DISCONNECT\nreceipt:77\n\n\0FLY\n\n\0", "RECEIPT\nreceipt-id:77\n\n\0")
  })
}

test "STOMP connects too, with CR LF, other versions and a wish for heartbeats" {
  with_broker(() => {
    hello = "\r\n\nSTOMP\r\naccept-version:1.0,1.1,1.2\r\nheart-beat:100,100\r\n\r\n\0\r\n"
    expect send("a", hello) == connected_frame
  })
}

test "a client that doesn't speak 1.2 is told which version to use" {
  with_broker(() => {
    expect_last_reply(
      "a",
      each("CONNECT\n\n\0", "CONNECT\naccept-version:1.0,1.1,1.20\n\n\0"),
      "ERROR\nmessage:only STOMP 1.2 is supported\nversion:1.2\n\n\0",
    )
  })
}

test "the first frame has to be CONNECT" {
  with_broker(() => {
    expect_last_reply("a", "DISCONNECT\n\n\0", error("the first frame must be CONNECT"))
  })
}

test "a bad frame gets an ERROR, and ends only its own connection" {
  with_broker(() => {
    connect("bystander")
    subscribe("bystander", "s", "/a")
    for index, (bytes, message) in [
      (connect_frame, "already connected"),
      ("disconnect\n\n\0", "unknown command"),
      ("BEGIN\ntransaction:t\n\n\0", "transactions aren't supported"),
      ("SEND\ndestination:/a\ntransaction:t\n\n\0", "transactions aren't supported"),
      ("SEND\n\n\0", "the destination header is missing or empty"),
      ("SUBSCRIBE\nid:1\ndestination:\n\n\0", "the destination header is missing or empty"),
      ("SUBSCRIBE\ndestination:/a\n\n\0", "the id header is missing or empty"),
      (
        "SUBSCRIBE\nid:1\ndestination:/a\nack:x\n\n\0",
        "ack must be auto, client or client-individual",
      ),
      ("ACK\n\n\0", "the id header is missing or empty"),
      ("UNSUBSCRIBE\nid:1\n\n\0", "no subscription has that id"),
      ("SUBSCRIBE\nid:1\ndestination:/b\n\n\0".repeat(2), "that subscription id is in use"),
      (
        "SEND\ndestination:/a\ncontent-length:1\n\nab\0",
        "no NUL follows content-length bytes of body",
      ),
      ("DISCONNECT\n\nbye\0", "only SEND may have a body"),
      ("DISCONNECT\nreceipt\n\n\0", "a header needs a name and a colon"),
    ] {
      connect("client-{index}")
      expect_last_reply("client-{index}", bytes, error(message))
    }

    expect call("bystander", disconnect_frame).is_empty()
  })
}

test "an ERROR names the receipt of the frame that caused it" {
  with_broker(() => {
    connect("a")
    expect_last_reply("a", "FLY\nreceipt:9\n\n\0", error("unknown command", receipt: "9"))

    connect("b")
    malformed_reply = error("content-length isn't a number", receipt: "a\\cb")
    expect_last_reply("b", "SEND\nreceipt:a\\cb\ncontent-length:x\n\n\0", malformed_reply)
  })
}

test "an ERROR for a bad header names the receipt, whether that comes before or after it" {
  with_broker(() => {
    for client in ["roaster", "logger"] { connect(client) }
    subscribe("logger", "s", "/a")
    (bad, message) = each(
      (concat(["note:a\\tb\n"]), "a header has an undefined escape"),
      (concat(["note\n"]), "a header needs a name and a colon"),
      (concat(["note:caf", [0xE9], "\n"]), "the headers aren't UTF-8"),
    )
    lines = each(concat([bad, "receipt:r7\n"]), concat(["receipt:r7\n", bad]))
    wire = concat(["SEND\ndestination:/a\n", lines, "\ncrack\0"])
    expect_last_reply("roaster", wire, error(message, receipt: "r7"))

    reconnect("roaster")
    unreadable = "SEND\ndestination:/a\nreceipt:a\\tb\n\ncrack\0"
    expect_last_reply("roaster", unreadable, error("a header has an undefined escape"))
    expect heard("logger").is_empty()
  })
}

test "a client has ten seconds to connect, and may then be silent between frames but not in one" {
  with_broker(() => {
    connect("quiet")
    connect("stalled")
    expect send("quiet", "\n") == ""
    expect send("stalled", "DISCONN") == ""
    expect send("stranger", "\n") == ""
    wait(10s)
    expect_last_reply("stranger", "", error("timed out waiting for a frame"))

    wait(5m)
    expect_last_reply("stalled", "", error("timed out waiting for a frame"))
    expect call("quiet", disconnect_frame).is_empty()
  })
}

test "the ten seconds to connect count from the start, whatever is sent meanwhile" {
  with_broker(() => {
    expect send("a", "\n") == ""
    wait(7s)
    expect send("a", connect_frame[..5]) == ""
    if each(true, false) {
      expect send("a", connect_frame[5..]) == connected_frame
    } else {
      wait(1s)
      expect_last_reply("a", "", error("timed out waiting for a frame"))
    }
  })
}

test "a client that's partway through a frame has 60 s for each piece of it" {
  with_broker(() => {
    connect("a")
    for piece in ["SEND\n", "destination:/a\n"] {
      expect send("a", piece) == ""
      wait(57s)
    }

    expect receive("a") == ""
    wait(2s)
    expect_last_reply("a", "", error("timed out waiting for a frame"))
  })
}
