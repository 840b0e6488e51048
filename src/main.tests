// These tests run the real main on a simulated network and clock, so a wait takes no time and a
// race can be repeated.
import net
import tasks
import server/scenarios {
  checkpoint, close, send_sigterm, start, wait, write_bytes, write_bytes_until,
}
import ./frame { Frame }
import ./model { Client, Id, Mode, Model, Name, Topic }
import ./scenes/helpers {
  BodySizes, answer, attach, begin, call, connect, connect_frame, connected_frame, disconnect_frame,
  durable_frame, error, exchange, expect_last_reply, frames_in, get_stuck, heard, join_late,
  latest_frame, marker, receive, reconnect, resume, roast, send, subscribe, summary, taken_over,
  while_full, write_then_read,
}

with scenarios

fn with_broker(scenario: fn()) {
  scenarios.run(main, settings: ["--listen", "127.0.0.1:8090"], scenario)
}

test "a client connects, and gets a receipt when it disconnects" {
  with_broker(() => {
    connect("a")
    expect_last_reply("a", "DISCONNECT\nreceipt:77\n\n\0FLY\n\n\0", "RECEIPT\nreceipt-id:77\n\n\0")
  })
}

test "STOMP connects too, with CR LF, other versions and a wish for heartbeats" {
  with_broker(() => {
    hello = "\r\n\nSTOMP\r\naccept-version:1.0,1.1,1.2\r\nheart-beat:100,100\r\n\r\n\0\r\n"
    expect send("a", hello) == connected_frame
  })
}

test "a client that doesn't speak 1.2 is told which version to use" {
  with_broker(() => {
    expect_last_reply(
      "a",
      each("CONNECT\n\n\0", "CONNECT\naccept-version:1.0,1.1,1.20\n\n\0"),
      "ERROR\nmessage:only STOMP 1.2 is supported\nversion:1.2\n\n\0",
    )
  })
}

test "the first frame has to be CONNECT" {
  with_broker(() => {
    expect_last_reply("a", "DISCONNECT\n\n\0", error("the first frame must be CONNECT"))
  })
}

test "a bad frame gets an ERROR, and ends only its own connection" {
  with_broker(() => {
    connect("bystander")
    subscribe("bystander", "s", "/a")
    for index, (bytes, message) in [
      (connect_frame, "already connected"),
      ("disconnect\n\n\0", "unknown command"),
      ("BEGIN\ntransaction:t\n\n\0", "transactions aren't supported"),
      ("SEND\ndestination:/a\ntransaction:t\n\n\0", "transactions aren't supported"),
      ("SEND\n\n\0", "the destination header is missing or empty"),
      ("SUBSCRIBE\nid:1\ndestination:\n\n\0", "the destination header is missing or empty"),
      ("SUBSCRIBE\ndestination:/a\n\n\0", "the id header is missing or empty"),
      (
        "SUBSCRIBE\nid:1\ndestination:/a\nack:x\n\n\0",
        "ack must be auto, client or client-individual",
      ),
      ("ACK\n\n\0", "the id header is missing or empty"),
      ("UNSUBSCRIBE\nid:1\n\n\0", "no subscription has that id"),
      ("SUBSCRIBE\nid:1\ndestination:/b\n\n\0".repeat(2), "that subscription id is in use"),
      (
        "SEND\ndestination:/a\ncontent-length:1\n\nab\0",
        "no NUL follows content-length bytes of body",
      ),
      ("DISCONNECT\n\nbye\0", "only SEND may have a body"),
      ("DISCONNECT\nreceipt\n\n\0", "a header needs a name and a colon"),
    ] {
      connect("client-{index}")
      expect_last_reply("client-{index}", bytes, error(message))
    }

    expect call("bystander", disconnect_frame).is_empty()
  })
}

test "an ERROR names the receipt of the frame that caused it" {
  with_broker(() => {
    connect("a")
    expect_last_reply("a", "FLY\nreceipt:9\n\n\0", error("unknown command", receipt: "9"))

    connect("b")
    malformed_reply = error("content-length isn't a number", receipt: "a\\cb")
    expect_last_reply("b", "SEND\nreceipt:a\\cb\ncontent-length:x\n\n\0", malformed_reply)
  })
}

test "an ERROR for a bad header names the receipt, whether that comes before or after it" {
  with_broker(() => {
    for client in ["roaster", "logger"] { connect(client) }
    subscribe("logger", "s", "/a")
    (bad, message) = each(
      (concat(["note:a\\tb\n"]), "a header has an undefined escape"),
      (concat(["note\n"]), "a header needs a name and a colon"),
      (concat(["note:caf", [0xE9], "\n"]), "the headers aren't UTF-8"),
    )
    lines = each(concat([bad, "receipt:r7\n"]), concat(["receipt:r7\n", bad]))
    wire = concat(["SEND\ndestination:/a\n", lines, "\ncrack\0"])
    expect_last_reply("roaster", wire, error(message, receipt: "r7"))

    reconnect("roaster")
    unreadable = "SEND\ndestination:/a\nreceipt:a\\tb\n\ncrack\0"
    expect_last_reply("roaster", unreadable, error("a header has an undefined escape"))
    expect heard("logger").is_empty()
  })
}

test "a client has ten seconds to connect, and may then be silent between frames but not in one" {
  with_broker(() => {
    connect("quiet")
    connect("stalled")
    expect send("quiet", "\n") == ""
    expect send("stalled", "DISCONN") == ""
    expect send("stranger", "\n") == ""
    wait(10s)
    expect_last_reply("stranger", "", error("timed out waiting for a frame"))

    wait(5m)
    expect_last_reply("stalled", "", error("timed out waiting for a frame"))
    expect call("quiet", disconnect_frame).is_empty()
  })
}

test "the ten seconds to connect count from the start, whatever is sent meanwhile" {
  with_broker(() => {
    expect send("a", "\n") == ""
    wait(7s)
    expect send("a", connect_frame[..5]) == ""
    if each(true, false) {
      expect send("a", connect_frame[5..]) == connected_frame
    } else {
      wait(1s)
      expect_last_reply("a", "", error("timed out waiting for a frame"))
    }
  })
}

test "a shutdown tells an idle client, and doesn't wait for it" {
  with_broker(() => {
    connect("a")
    since = checkpoint()
    send_sigterm()
    expect since.exit_codes() == [0]
    expect checkpoint().at - since.at < 1000
    expect receive("a") == error("the broker is shutting down")
  })
}

test "a marker goes to each subscription that its destination has at the time" {
  with_broker(() => {
    for client in ["roaster", "display", "logger"] { connect(client) }
    expect send("roaster", marker("/a", "early")) == ""
    subscribe("display", "1", "/a")
    subscribe("display", "2", "/a")
    subscribe("logger", "1", "/a")
    subscribe("logger", "2", "/b")

    markers = marker("/a", "charge") + marker("/A", "stray") + marker("/b", "crack")
    expect send("roaster", markers) == ""
    expect heard("display") == ["1=charge", "2=charge"]
    expect heard("logger") == ["1=charge", "2=crack"]

    close("display")
    expect call("roaster", marker("/a", "drop")).is_empty()
    expect heard("logger") == ["1=drop"]
  })
}

test "a marker still reaches the logger once after a client with four subscriptions drops" {
  with_broker(() => {
    for client in ["roaster", "display", "logger"] { connect(client) }
    for id in 0..4 { subscribe("display", "{id}", "/roaster/1") }
    subscribe("logger", "s", "/roaster/1")
    close("display")

    expect call("roaster", marker("/roaster/1", "crack")).is_empty()
    expect heard("logger") == ["s=crack"]
  })
}

test "a sender's headers are passed on, but it can't forge the broker's" {
  with_broker(() => {
    connect("a")
    subscribe("a", "s\\c1", "/a")
    forged = "message-id:x\nsubscription:x\nack:x\nredelivered:true\nreceipt:r"
    wire = send("a", "SEND\ndestination:/a\nat:9\\c41\\n\nat:0\n{forged}\n\ncrack\0")
    id = frames_in(wire)[1].headers["message-id"]
    expect wire
      == "RECEIPT\nreceipt-id:r\n\n\0MESSAGE\nsubscription:s\\c1\nmessage-id:{id}\n"
        + "destination:/a\nat:9\\c41\\n\ncontent-length:5\n\ncrack\0"
    expect id != "x" and id != exchange("a", marker("/a", ""))[0].headers["message-id"]
  })
}

test "a binary body arrives unchanged, wherever the frame is split" {
  with_broker(() => {
    for client in ["roaster", "logger"] { connect(client) }
    subscribe("logger", "s", "/a")
    body = concat(["\0\n\n\0\r\n\\", [255, 0]])
    wire = concat(["\r\nSEND\r\ndestination:/a\ncontent-length:9\n\r\n", body, "\0"])
    for at in 0..wire.size {
      expect send("roaster", wire[..at]) == ""
      expect heard("logger").is_empty()
      expect send("roaster", wire[at..]) == ""
      expect exchange("logger", "").map(each => each.body) == [body]
    }
  })
}

test "a frame that's cut off by a disconnection isn't delivered" {
  with_broker(() => {
    for client in ["roaster", "logger"] { connect(client) }
    subscribe("logger", "s", "/a")
    _ = send("roaster", marker("/a", "whole") + "SEND\ndestination:/a\ncontent-length:2\n\na\0")
    close("roaster")
    expect heard("logger") == ["s=whole"]
  })
}

test "a client gets its messages while it's partway through a frame" {
  with_broker(() => {
    for client in ["roaster", "display"] { connect(client) }
    subscribe("display", "s", "/a")
    expect send("display", "SEND\ndest") == ""
    _ = send("roaster", marker("/a", "crack"))
    expect heard("display") == ["s=crack"]
  })
}

test "a subscription gets what was sent before it ended, and its id can be used again" {
  with_broker(() => {
    connect("a")
    subscribe("a", "s", "/a")
    frames = concat([
      marker("/a", "1"),
      "UNSUBSCRIBE\nid:s\nreceipt:r\n\n\0",
      marker("/a", "2"),
      "SUBSCRIBE\nid:s\ndestination:/b\n\n\0",
      marker("/a", "3"),
      marker("/b", "4"),
      "DISCONNECT\nreceipt:r\n\n\0",
    ])
    expect summary(exchange("a", frames)) == ["s=1", "RECEIPT", "s=4", "RECEIPT"]
  })
}

test "a connection may have a thousand subscriptions" {
  with_broker(() => {
    connect("a")
    frames = List.filled_by(1000, id => "SUBSCRIBE\nid:{id}\ndestination:/a\n\n\0")
    expect send("a", frames.join("")) == ""
    expect_last_reply("a", "SUBSCRIBE\nid:x\ndestination:/a\n\n\0", error("too many subscriptions"))
  })
}

test "when roasters send at once, all subscribers get every marker in the same order" {
  with_broker(() => {
    for client in ["roaster-0", "roaster-1", "roaster-2", "display", "logger"] { connect(client) }
    for client in ["display", "logger"] { subscribe(client, "s", "/a") }
    _ = simulate(only: [], () => tasks.map_index(3, i => {
      send("roaster-{i}", marker("/a", "{i}a")) + send("roaster-{i}", marker("/a", "{i}b"))
    }))

    seen = heard("display")
    expect heard("logger") == seen and seen.size == 6
    for i in 0..3 {
      expect seen.filter(each => each.starts_with("s={i}")) == ["s={i}a", "s={i}b"]
    }
  })
}

test "busy roasters take turns, and none waits for one that has stopped reading" {
  with_broker(() => {
    for client in ["roaster-0", "roaster-1", "stuck", "logger"] { connect(client) }
    subscribe("logger", "s", "/a")
    subscribe("stuck", "s", "/a")

    // Each of these markers uses up a turn, and two of them fill the stuck client's socket.
    padding = ".".repeat(40_000)
    _ = write_bytes("stuck", marker("/a", "stuck{padding}"), 0s)
    _ = simulate(only: [], () => tasks.map_index(2, i => {
      markers = List.filled_by(3, number => marker("/a", "{i}:{number}{padding}")).join("")
      expect send("roaster-{i}", markers + "DISCONNECT\nreceipt:r\n\n\0").starts_with("RECEIPT")
    }))

    seen = heard("logger").map(each => each.trim_chars("."))
    expect seen.size == 7
    for i in 0..2 {
      expect seen.filter(each => each.starts_with("s={i}")) == ["s={i}:0", "s={i}:1", "s={i}:2"]
    }
  })
}

test "a subscription that begins and ends while a roaster sends gets an unbroken run of markers" {
  with_broker(() => {
    for client in ["roaster", "display", "logger"] { connect(client) }
    subscribe("logger", "s", "/a")
    markers = List.filled_by(8, number => marker("/a", "{number}"))
    visit = "SUBSCRIBE\nid:s\ndestination:/a\nreceipt:r\n\n\0"
      + marker("/a", "in")
      + marker("/b", "aside").repeat(2)
      + marker("/a", "out")
      + "UNSUBSCRIBE\nid:s\nreceipt:r\n\n\0"
    replies = simulate(only: [], () => {
      tasks.map([("roaster", markers.join("")), ("display", visit)], ((client, bytes)) => {
        summary(exchange(client, bytes))
      })
    })

    [first, .., last] = replies[1] else panic("a receipt is missing")
    expect first == "RECEIPT" and last == "RECEIPT" and heard("display").is_empty()
    seen = replies[1][1..replies[1].size - 1]
    all = heard("logger")
    expect all.size == 10 and seen.has("s=in") and seen.has("s=out")
    expect all.join(" ").contains(seen.join(" "))
  })
}

test "when a client's frames need more than one write of receipts, it gets them all in order" {
  with_broker(() => {
    connect("a")

    // A colon is escaped in the receipt, which makes that twice the size of its frame.
    ids = List.filled_by(10, number => "{number}{":".repeat(5000)}")
    frames = ids.map(id => "SEND\ndestination:/a\nreceipt:{id}\n\n\0")
    expect exchange("a", frames.join("")).map(each => each.headers["receipt-id"]) == ids
  })
}

test "a marker whose head is at the limits is passed on, though its MESSAGE has more" {
  with_broker(() => {
    connect("a")
    subscribe("a", "s", "/a")
    lines = "destination:/a\n" + List.filled_by(126, number => "h{number}:\n").join("")
    headers = lines + "last:{"x".repeat(16_384 - lines.size - 12)}\n"
    expect "SEND\n{headers}\n".size == 16_384
    expect send("a", "SEND\n{headers}\ncrack\0").ends_with("{headers}content-length:5\n\ncrack\0")
  })
}

test "a client that stops reading holds nobody up, and gets an ERROR in place of a gap" {
  with_broker(() => {
    for client in ["roaster", "stuck", "display"] { connect(client) }
    subscribe("display", "s", "/a")
    for id in 0..200 { subscribe("stuck", "{id}", "/a") }

    // Each marker is 8 MB for the stuck client, since it counts once for each subscription.
    bodies = List.filled_by(7, i => "{i}".repeat(40_000))
    for body in bodies {
      expect send("roaster", marker("/a", body)) == ""
      expect heard("display") == ["s={body}"]
    }

    response = write_bytes("stuck", "", 10s)
    expect response.is_closed()
    var frames = frames_in(response.bytes())
    expect frames.pop()?.headers["message"] == "too many messages are waiting to be read"
    expect frames.size > 0
    for id, each in frames { expect summary([each]) == ["{id}={bodies[0]}"] }
  })
}

test "a slow reader has no more than 32 MiB kept for it, besides what's being written" {
  with_broker(() => {
    for client in ["roaster", "slow"] { connect(client) }
    for id in 0..100 { subscribe("slow", "{id}", "/a") }

    // A marker counts once for each subscription, so these leave the client 36 MB behind.
    for _ in 0..3 {
      expect send("roaster", marker("/a", "x".repeat(100_000))) == ""
    }

    expect send("roaster", marker("/a", "x".repeat(60_000))) == ""
    last = frames_in(write_bytes("slow", "", 10s).bytes()).last()?.headers.get("message")
    expect last == "too many messages are waiting to be read"
  })
}

test "an ACK may be repeated, or follow UNSUBSCRIBE" {
  with_broker(() => {
    connect("a")
    subscribe("a", "s", "/a", each("client", "client-individual"))
    [first, second] = exchange("a", marker("/a", "1") + marker("/a", "2")) else panic("not two")
    expect send("a", answer("ACK", first).repeat(2)) == ""
    expect send("a", "UNSUBSCRIBE\nid:s\n\n\0" + answer("ACK", second)) == ""
  })
}

test "an ACK for a message that this connection wasn't sent is refused" {
  with_broker(() => {
    for client in ["a", "b"] { connect(client) }
    subscribe("a", "s", "/a", "client")
    given = exchange("a", marker("/a", "1"))[0].headers["ack"]
    key = given.trim_suffix("-1").to_int() else panic("an ack id is a key and a number")

    refused = error("no message was sent with that ack id")
    expect_last_reply("b", "ACK\nid:{given}\n\n\0", refused)
    near = each("{key}-2", "{key}-0", "{key + 1}-1", "{key - 1}-1", "+{key}-01", "{key}")
    expect_last_reply("a", "ACK\nid:{near}\n\n\0", refused)
  })
}

// A NACK brings a message back only if it's still pending, which shows what an ACK settled.
test "an ACK settles what its mode says, and nothing on another subscription or connection" {
  with_broker(() => {
    (mode, left) = each(("client", "x=3"), ("client-individual", "x=1 x=3"))
    for client in ["a", "b"] { connect(client) }
    subscribe("a", "x", "/a", mode)
    subscribe("a", "y", "/a", "client")
    subscribe("b", "x", "/a", "client")
    messages = exchange("a", marker("/a", "1") + marker("/a", "2") + marker("/a", "3"))
    expect summary(messages) == ["x=1", "y=1", "x=2", "y=2", "x=3", "y=3"]
    others = exchange("b", "")

    expect send("a", answer("ACK", messages[2])) == ""
    nacks = [0, 2, 4].map(at => answer("NACK", messages[at])).join("")
    expect summary(exchange("a", nacks)).join(" ") == left
    expect summary(exchange("a", answer("NACK", messages[5]))) == ["y=1", "y=2", "y=3"]
    expect summary(exchange("b", answer("NACK", others[2]))) == ["x=1", "x=2", "x=3"]
  })
}

test "an old ACK settles nothing on a new subscription with the same id" {
  with_broker(() => {
    connect("a")
    subscribe("a", "s", "/a", "client")
    earlier = exchange("a", marker("/a", "1") + "UNSUBSCRIBE\nid:s\n\n\0")[0]
    subscribe("a", "s", "/a", "client")
    later = exchange("a", marker("/a", "2"))[0]
    expect summary(exchange("a", answer("ACK", earlier) + answer("NACK", later))) == ["s=2"]
  })
}

test "an ACK from before a reconnection or a restart settles nothing on the new connection" {
  with_broker(() => {
    connect("logger")
    subscribe("logger", "s", "/a", "client")
    earlier = exchange("logger", marker("/a", "1") + marker("/a", "2"))[1]
    close("logger")
    if each(false, true) { start([]) }

    connect("logger")
    subscribe("logger", "s", "/a", "client")
    expect summary(exchange("logger", marker("/a", "3") + marker("/a", "4"))) == ["s=3", "s=4"]
    refused = error("no message was sent with that ack id")
    expect_last_reply("logger", answer("ACK", earlier), refused)
  })
}

test "a message that's rejected comes twice more, and is then dropped" {
  with_broker(() => {
    connect("a")
    subscribe("a", "s", "/a", each("client", "client-individual"))
    first = exchange("a", "SEND\ndestination:/a\ncontent-length:2\n\n\0a\0")[0]
    expect not first.headers.has("redelivered")

    var latest = first
    for _ in 0..2 {
      [again] = exchange("a", answer("NACK", latest).repeat(2)) else panic("not one message")
      expect again.body == "\0a" and again.headers["redelivered"] == "true"
      expect again.headers["message-id"] == first.headers["message-id"]
      latest = again
    }

    expect send("a", answer("NACK", latest)) == ""
  })
}

test "an ACK of an earlier message leaves a redelivery pending" {
  with_broker(() => {
    connect("a")
    subscribe("a", "s", "/a", each("client", "client-individual"))
    [first, second] = exchange("a", marker("/a", "1") + marker("/a", "2")) else panic("not two")
    [again] = exchange("a", answer("NACK", first)) else panic("not one message")

    // Neither the marker's first ack id nor that of the one sent after it settles the redelivery.
    expect send("a", answer("ACK", first) + answer("ACK", second)) == ""
    expect summary(exchange("a", answer("NACK", again))) == ["s=1"]
  })
}

test "an ACK of a redelivery settles the messages before it only in client mode" {
  with_broker(() => {
    (mode, left) = each(("client", ""), ("client-individual", "s=2"))
    connect("a")
    subscribe("a", "s", "/a", mode)
    [first, second] = exchange("a", marker("/a", "1") + marker("/a", "2")) else panic("not two")
    [again] = exchange("a", answer("NACK", first)) else panic("not one message")

    expect send("a", answer("ACK", again)) == ""
    expect summary(exchange("a", answer("NACK", second) + answer("NACK", again))).join("") == left
  })
}

test "a frame that's completed while the broker waits to write is handled" {
  with_broker(() => {
    for client in ["roaster", "display"] { connect(client) }
    subscribe("display", "s", "/a")
    goodbye = "DISCONNECT\nreceipt:r\n\n\0"
    at = each(0, 5)
    expect send("display", goodbye[..at]) == ""

    // The second marker doesn't fit in the display's socket. The rest of the frame is sent with no
    // time to read, so that it arrives while that write is waiting.
    for _ in 0..2 { _ = send("roaster", marker("/a", "x".repeat(60_000))) }
    wire =
      write_bytes("display", goodbye[at..], 0s).bytes() + write_bytes("display", "", 1s).bytes()
    expect frames_in(wire).map(each => each.command) == ["MESSAGE", "MESSAGE", "RECEIPT"]
  })
}

type Errand = ack | nack | send | subscribe
type Errands = List<(Errand, u16)> where it.size <= 7

test "all the frames that came during a round of markers are handled before the next" (
  errands: Errands,
) {
  with_broker(() => {
    connect("roaster")
    display = net.connect("127.0.0.1", 8090)
    opening = connect_frame + "SUBSCRIBE\nid:s\ndestination:/a\nack:client\n\n\0"
    settled = write_then_read(display, opening + marker("/a", ""))[1].headers["ack"]
    expect write_then_read(display, "ACK\nid:{settled}\n\n\0").is_empty()
    expect send("roaster", marker("/a", "x".repeat(300_000))) == ""

    // The frames arrive while that marker's write waits. Their receipts escape each colon, so they
    // may need two writes.
    var frames = ""
    for at, (errand, size) in errands {
      frames.add(match errand {
        :ack => "ACK\nid:{settled}"
        :nack => "NACK\nid:{settled}"
        :send => "SEND\ndestination:/b"
        :subscribe => "SUBSCRIBE\nid:{at}\ndestination:/c"
      })

      frames.add("\nreceipt:{":".repeat(8000 - Int(size) % 8000)}\n\n\0")
    }

    expect send("roaster", marker("/a", "late")) == ""
    replies = write_then_read(display, frames)
    expect summary(replies)[1..].join(" ") == "RECEIPT ".repeat(errands.size) + "s=late"
  })
}

test "a client that reads nothing for less than 60 s loses nothing" {
  with_broker(() => {
    get_stuck("display")
    wait(57s)
    expect call("display", disconnect_frame).map(each => each.command) == ["MESSAGE", "MESSAGE"]
  })
}

test "a client that reads nothing for 60 s is cut off, with no ERROR" {
  with_broker(() => {
    get_stuck("display")
    wait(61s)
    response = write_bytes("display", "", 1s)
    expect response.is_closed()
    expect response.bytes().count(byte => byte == 0) <= 1  // The second marker never ends.

    expect call("roaster", marker("/a", "")).is_empty()
  })
}

const holds_the_most = "the broker is full, and this connection holds the most"

test "a sender that holds the most is ended itself, and its marker goes to nobody" {
  with_broker(() => {
    for client in ["roaster", "logger"] { connect(client) }
    subscribe("roaster", "s", "/a", "client")
    subscribe("logger", "s", "/b", "client")
    _ = send("roaster", marker("/a", "x".repeat(90_000)) + marker("/b", "x".repeat(80_000)))
    expect heard("logger").size == 1

    while_full(() => expect_last_reply("roaster", marker("/b", "crack"), error(holds_the_most)))
    expect call("logger", disconnect_frame).is_empty()
  })
}

test "nobody is ended for a SUBSCRIBE that would be refused anyway" {
  with_broker(() => {
    get_stuck("display")
    expect send("roaster", marker("/a", "x".repeat(60_000))) == ""
    subscribe("roaster", "s", "/b")
    again = "SUBSCRIBE\nid:s\ndestination:/b\n\n\0"
    while_full(() => expect_last_reply("roaster", again, error("that subscription id is in use")))
    expect exchange("display", "").map(each => each.body.size) == [60_000, 60_000, 60_000]
  })
}

test "whenever a display that reads is ousted, it has whole markers in order and then its ERROR" (
  sizes: BodySizes,
  pause: u8,
) {
  with_broker(() => {
    for client in ["roaster-0", "roaster-1", "display"] { connect(client) }
    subscribe("display", "s", "/a", "client")
    bodies =
      List.filled_by(4, at => "{at}".repeat(40_000)) + sizes.map(size => ".".repeat(size / 8))
    expect send("roaster-0", bodies.map(body => marker("/a", body)).join("")) == ""

    // Two roasters find the broker full as the display begins to read, or just before.
    while_full(() => {
      (_, wire) = simulate(
        only: [],
        () => tasks.all(
          () => tasks.map_index(2, i => send("roaster-{i}", marker("/b", ""))),
          () => {
            _ = tasks.sleep(1ms * Int(pause))
            write_bytes_until("display", "", 5s, reply => reply.is_closed()).bytes()
          },
        ),
      )
      var frames = frames_in(wire)
      expect frames.pop()?.headers["message"] == holds_the_most
      expect frames.size > 0 and summary(frames) == bodies[..frames.size].map(body => "s={body}")
    })
  })
}

test "a display that's ousted and doesn't read is cut off, with no ERROR inside its MESSAGE" {
  with_broker(() => {
    get_stuck("display")
    expect send("roaster", marker("/a", "x".repeat(60_000))) == ""
    while_full(() => expect_last_reply("roaster", marker("/b", ""), error("the broker is full")))
    wait(2s)
    response = write_bytes("display", "", 1s)
    expect response.is_closed() and not response.bytes().contains("ERROR")
  })
}

test "a shutdown takes at most 4 s while a reader is stuck, and the others are still told" {
  with_broker(() => {
    get_stuck("display")
    connect("partway")
    expect send("partway", "SEND\ndest") == ""
    since = checkpoint()
    send_sigterm()
    expect since.exit_codes() == [0]
    expect checkpoint().at - since.at <= 4000
    for client in ["roaster", "partway"] {
      expect receive(client) == error("the broker is shutting down")
    }

    response = write_bytes("display", "", 1s)
    expect response.is_closed() and not response.bytes().contains("ERROR")
  })
}

// Sends SIGTERM, and runs `meanwhile` a second into the shutdown.
fn during_shutdown(meanwhile: fn()) {
  since = checkpoint()
  _ = tasks.all(
    () => send_sigterm(),
    () => {
      _ = tasks.sleep(1s)
      meanwhile()
    },
  )
  expect since.exit_codes() == [0]
  expect checkpoint().at - since.at <= 4000
}

test "at a shutdown, a display that's behind still gets the markers that wait for it" {
  with_broker(() => {
    get_stuck("display")
    expect call("roaster", marker("/a", "drop")).is_empty()
    during_shutdown(() => { expect heard("display")[2..] == ["s=drop", "ERROR"] })
  })
}

test "during a shutdown, a marker gets no receipt unless its subscriber gets the marker" {
  with_broker(() => {
    for client in ["roaster", "display"] { connect(client) }
    subscribe("display", "s", "/a")
    expect send("roaster", "SEND\ndestination:/a\nreceipt:r\n") == ""
    during_shutdown(() => {
      first = exchange("roaster", "\ncrack\0SEND\ndestination:/a\nreceipt:r\n")
      replies = first + exchange("roaster", "\ndrop\0")
      receipts = replies.count(each => each.command == "RECEIPT")
      expect receipts == exchange("display", "").count(each => each.command == "MESSAGE")
    })
  })
}

test "whenever SIGTERM comes, a display that reads gets just the markers that have receipts" (
  sizes: BodySizes,
  split: u32,
  pause: u8,
) {
  with_broker(() => {
    for client in ["roaster", "display"] { connect(client) }
    subscribe("display", "s", "/a")
    bodies = List.filled_by(sizes.size, at => "{at}{".".repeat(sizes[at])}")
    wire = bodies.map(body => "SEND\ndestination:/a\nreceipt:r\n\n{body}\0").join("")
    cut = Int(split) % (wire.size + 1)

    // The rest of the markers race the signal, and the display begins to read within 2.6 s.
    var replies = exchange("roaster", wire[..cut]), seen = List<Frame>()
    simulate(only: [], () => {
      (_, late, read) = tasks.all(
        () => send_sigterm(),
        () => exchange("roaster", wire[cut..]),
        () => {
          _ = tasks.sleep(10ms * Int(pause))
          frames_in(write_bytes_until("display", "", 5s, reply => reply.is_closed()).bytes())
        },
      )
      replies.extend(late)
      seen = read
    })

    receipts = replies.count(each => each.command == "RECEIPT")
    expect receipts >= wire[..cut].count("\0")
    expect summary(seen) == bodies[..receipts].map(body => "s={body}") + ["ERROR"]
  })
}

test "the broker keeps 8 MiB of input from a client that writes and never reads, and no more" {
  with_broker(() => {
    // A scene's own connections read as they write, so this client has a plain socket.
    socket = net.connect("127.0.0.1", 8090)
    expect Net.write(socket, connect_frame + "SUBSCRIBE\nid:s\ndestination:/a\n\n\0") is :sent

    // Its markers come back to it, so the broker soon waits to write.
    wire = marker("/a", "x".repeat(60_000))
    var accepted = 0
    while accepted < 10 << 20 and tasks.limit_waits(5s, () => Net.write(socket, wire)) is :sent {
      accepted += wire.size
    }

    // A few markers were handled first, and the sockets hold 64 KB each way.
    expect 8 << 20 <= accepted <= (8 << 20) + 300_000
  })
}

test "a client that's partway through a frame has 60 s for each piece of it" {
  with_broker(() => {
    connect("a")
    for piece in ["SEND\n", "destination:/a\n"] {
      expect send("a", piece) == ""
      wait(57s)
    }

    expect receive("a") == ""
    wait(2s)
    expect_last_reply("a", "", error("timed out waiting for a frame"))
  })
}

test "a logger that restarts carries on where it left off, until it unsubscribes" {
  with_broker(() => {
    for client in ["roaster", "logger"] { connect(client) }
    begin("logger", durable_frame("s", "log"))
    roast(["charge", "turn"])
    [charge, turn] = exchange("logger", "") else panic("not two")
    expect call("logger", answer("ACK", charge)).is_empty()
    reconnect("logger")
    roast(["dry end", "first\0crack\0"])

    kept = resume("logger", durable_frame("t", "log"))
    expect summary(kept) == ["t=turn", "t=dry end", "t=first\0crack\0"]
    expect kept[0].headers["message-id"] == turn.headers["message-id"]
    expect kept[0].headers["redelivered"] == "true"
      and kept[0].headers["ack"] != turn.headers["ack"]
    expect not kept[1..].any(each => each.headers.has("redelivered"))
    expect kept.all(each => each.headers["batch"] == "7")

    expect call("logger", answer("ACK", kept[2])).is_empty()
    expect call("logger", disconnect_frame).is_empty()
    reconnect("logger")
    expect resume("logger", durable_frame("s", "log")).is_empty()

    expect call("logger", "UNSUBSCRIBE\nid:s\n\n\0").is_empty()
    roast(["drop"])
    begin("logger", durable_frame("s", "log"))
  })
}

test "two durable subscriptions are settled apart, and not by an earlier connection's ack ids" {
  with_broker(() => {
    for client in ["roaster", "logger"] { connect(client) }
    (a, b) = (durable_frame("a", "a"), durable_frame("b", "b", "client-individual"))
    for request in [a, b] { begin("logger", request) }
    roast(["1", "2", "3", "4"])
    read = Map.of(exchange("logger", ""), each => (summary([each])[0], each))
    for name in ["a=3", "b=2"] { expect call("logger", answer("ACK", read[name])).is_empty() }

    for _ in 0..2 {
      reconnect("logger")
      expect summary(resume("logger", a)) == ["a=4"]
      expect summary(resume("logger", b)) == ["b=1", "b=3", "b=4"]
      stale = answer("ACK", read["a=4"])
      expect_last_reply("logger", stale, error("no message was sent with that ack id"))
    }
  })
}

test "rejections are counted across connections, and reconnecting isn't one" {
  with_broker(() => {
    for client in ["roaster", "logger"] { connect(client) }
    request = durable_frame("s", "log", "client-individual")
    begin("logger", request)
    roast(["1", "2"])
    var read = exchange("logger", "")
    for _ in 0..2 { read = call("logger", answer("NACK", read[0])) }
    for _ in 0..5 {
      reconnect("logger")
      read = resume("logger", request)
      expect summary(read) == ["s=1", "s=2"]
    }

    expect call("logger", answer("NACK", read[0])).is_empty()
    expect summary(call("logger", answer("NACK", read[1]))) == ["s=2"]
    reconnect("logger")
    expect summary(resume("logger", request)) == ["s=2"]
  })
}

test "resuming takes a subscription from a live connection, whose others go away" {
  with_broker(() => {
    for client in ["roaster", "x", "y"] { connect(client) }
    for name in ["log", "spare"] { begin("x", durable_frame(name, name)) }
    roast(["1", "2"])
    expect heard("x").size == 4

    kept = resume("y", durable_frame("log", "log"))
    expect summary(kept) == ["log=1", "log=2"]
    expect kept.all(each => each.headers["redelivered"] == "true")
    expect_last_reply("x", "", error(taken_over))
    expect summary(resume("y", durable_frame("spare", "spare"))) == ["spare=1", "spare=2"]
  })
}

test "a takeover doesn't wait for a stuck connection, whose late frames do nothing" {
  with_broker(() => {
    for client in ["roaster", "x", "y"] { connect(client) }
    begin("x", durable_frame("s", "big"))
    roast(["first"])
    [first] = exchange("x", "") else panic("not one message")
    late = each(answer("ACK", first), "UNSUBSCRIBE\nid:s\n\n\0")
    for digit in 0..4 { roast(["{digit}".repeat(60_000)]) }

    kept = summary(resume("y", durable_frame("s", "big")))
    expect kept.map(each => each[..3]) == ["s=f", "s=0", "s=1", "s=2", "s=3"]
    wait(10s)
    var frames = exchange("x", late)
    expect frames.pop()?.headers["message"] == taken_over
    expect summary(frames) == kept[1..3]

    reconnect("y")
    expect summary(resume("y", durable_frame("s", "big"))) == kept
  })
}

test "a durable SUBSCRIBE gets the first refusal that applies, and disturbs nobody" {
  with_broker(() => {
    for client in ["roaster", "x", "other"] { connect(client) }
    begin("x", durable_frame("s", "log"))
    bad_name = "a durable name must be 1 to 255 bytes"
    differs = "that durable name has another destination or mode"
    for (headers, reply) in [
      ("durable:", error(bad_name)),
      ("durable:{"é".repeat(128)}\nack:client\nreceipt:r", error(bad_name, receipt: "r")),
      (
        "durable:log\nreceipt:r",
        error("a durable subscription needs acknowledgments", receipt: "r"),
      ),
      ("durable:log\nack:auto", error("a durable subscription needs acknowledgments")),
      ("durable:log\nack:client", error("a durable subscription needs a receipt")),
      ("durable:log\nack:client\nreceipt:r\ndestination:/roaster/2", error(differs, receipt: "r")),
      ("durable:log\nack:client-individual\nreceipt:r", error(differs, receipt: "r")),
    ] {
      expect_last_reply("other", "SUBSCRIBE\nid:s\n{headers}\ndestination:/roaster/1\n\n\0", reply)
      reconnect("other")
    }

    subscribe("other", "s", "/a")
    expect_last_reply(
      "other",
      durable_frame("s", ""),
      error("that subscription id is in use", receipt: "r"),
    )
    roast(["charge"])
    expect heard("x") == ["s=charge"]
    again = durable_frame("t", "log", each("client", "client-individual"))
    expect_last_reply("x", again, error("that durable name is in use", receipt: "r"))

    reconnect("other")
    more = List.filled_by(255, id => durable_frame("{id}", "L".repeat(id + 1)))
    expect summary(exchange("other", more.join(""))) == List.filled(255, "RECEIPT")
    for client in ["other", "x"] { reconnect(client) }
    expect_last_reply(
      "other",
      durable_frame("s", "Log"),
      error("too many durable subscriptions", receipt: "r"),
    )
    expect summary(resume("x", durable_frame("s", "log"))) == ["s=charge"]
  })
}

test "a logger can resume and collect its markers while the broker is full" {
  with_broker(() => {
    for client in ["roaster", "logger"] { connect(client) }
    begin("logger", durable_frame("s", "log"))
    reconnect("logger")
    roast(["x".repeat(90_000)])
    while_full(() => { expect resume("logger", durable_frame("s", "log")).size == 1 })
  })
}

test "when an ACK, a takeover and a roaster race, only a marker whose ACK got a receipt is gone" {
  with_broker(() => {
    for client in ["roaster", "x", "y"] { connect(client) }
    request = durable_frame("s", "log")
    begin("x", request)
    roast(["1", "2"])
    ack = "ACK\nid:{exchange("x", "")[0].headers["ack"]}\nreceipt:r\n\n\0"
    (replies, kept, _) = simulate(
      only: [],
      () => tasks.all(
        () => exchange("x", ack),
        () => resume("y", request),
        () => roast(["3", "4"]),
      ),
    )

    expect replies.last()?.headers["message"] == taken_over
    left = if summary(replies).has("RECEIPT") { "s=2 s=3 s=4" } else { "s=1 s=2 s=3 s=4" }
    expect (summary(kept) + heard("y")).join(" ") == left
  })
}

test "a backlog of several rounds all comes before an UNSUBSCRIBE's or a DISCONNECT's receipt" {
  with_broker(() => {
    for client in ["roaster", "logger"] { connect(client) }
    request = durable_frame("s", "log")
    begin("logger", request)
    reconnect("logger")
    for _ in 0..20 { roast(["x".repeat(60_000)]) }

    ending = each("UNSUBSCRIBE\nid:s", "DISCONNECT")
    commands = exchange("logger", "{request}{ending}\nreceipt:r\n\n\0").map(each => each.command)
    expect commands.join(" ") == "RECEIPT {"MESSAGE ".repeat(20)}RECEIPT"
  })
}

test "only a display that asks begins with the latest marker" {
  with_broker(() => {
    for client in ["roaster", "late", "declining", "plain"] { connect(client) }
    roast(["charge"])
    _ = call("roaster", "SEND\ndestination:/roaster/1\nat:92\ncontent-length:6\n\n\0turn\0\0")
    _ = call("roaster", disconnect_frame)
    reconnect("roaster")

    [turn] = join_late("late", "s") else panic("not one message")
    expect turn.body == "\0turn\0" and turn.headers["at"] == "92"
    expect not turn.headers.has("redelivered")
    expect attach("declining", latest_frame("s", "latest:false")).is_empty()
    subscribe("plain", "s", "/roaster/1")

    roast(["dry end"])
    for client in ["late", "declining", "plain"] { expect heard(client) == ["s=dry end"] }
  })
}

test "with no latest marker for its destination, a subscription begins with the next" {
  with_broker(() => {
    for client in ["roaster", "display"] { connect(client) }
    _ = call("roaster", marker("/roaster/2", "charge"))
    expect join_late("display", "s").is_empty()
    roast(["turn"])
    expect heard("display") == ["s=turn"]
  })
}

test "the latest marker is settled apart from another subscription's copy of it" {
  with_broker(() => {
    for client in ["roaster", "display"] { connect(client) }
    subscribe("display", "a", "/roaster/1", "client")
    roast(["charge", "turn"])
    [_, turn] = exchange("display", "") else panic("not two")

    [latest] = join_late("display", "b", "client") else panic("not one message")
    expect summary([latest]) == ["b=turn"] and latest.headers["ack"] != turn.headers["ack"]
    expect latest.headers["message-id"] == turn.headers["message-id"]
    expect call("display", answer("ACK", latest)).is_empty()
    expect summary(call("display", answer("NACK", turn))) == ["a=charge", "a=turn"]
  })
}

test "each subscription may reject the latest marker three times" {
  with_broker(() => {
    for client in ["roaster", "first", "second"] { connect(client) }
    roast(["first crack"])
    for client in ["first", "second"] {
      var read = join_late(client, "s", "client-individual")
      for attempt in 1..=3 {
        expect summary(read) == ["s=first crack"]
        expect read[0].headers.has("redelivered") == (attempt > 1)
        read = call(client, answer("NACK", read[0]))
      }

      expect read.is_empty()
    }
  })
}

test "a durable subscription begins with the latest marker, and isn't given it anew on resuming" {
  with_broker(() => {
    for client in ["roaster", "logger"] { connect(client) }
    request = latest_frame("s", "ack:client\ndurable:log")
    roast(["charge", "turn"])
    [turn] = attach("logger", request, is_resumed: false) else panic("not one message")
    expect turn.body == "turn" and not turn.headers.has("redelivered")
    roast(["dry end"])
    expect heard("logger") == ["s=dry end"]

    reconnect("logger")
    kept = resume("logger", request)
    expect summary(kept) == ["s=turn", "s=dry end"]
    expect call("logger", answer("ACK", kept[1])).is_empty()
    reconnect("logger")
    expect resume("logger", request).is_empty()
  })
}

test "any other value of latest is refused, and takes over nothing" {
  with_broker(() => {
    for client in ["roaster", "logger", "display"] { connect(client) }
    roast(["charge"])
    begin("logger", durable_frame("s", "log"))
    for value in ["yes", "TRUE", "", "true ", "1\nack:client\ndurable:log"] {
      request = latest_frame("s", "latest:{value}")
      expect_last_reply("display", request, error("latest must be true or false", receipt: "r"))
      reconnect("display")
    }

    roast(["turn"])
    expect heard("logger") == ["s=turn"]
  })
}

test "a marker that's refused isn't the latest, and a full broker keeps a small one that is" {
  with_broker(() => {
    for client in ["roaster", "display"] { connect(client) }
    roast(["charge"])
    _ = call("roaster", marker("/large", "x".repeat(70_000)))
    refused = marker("/roaster/1", "turn")
    while_full(() => expect_last_reply("roaster", refused, error("the broker is full")))
    expect summary(join_late("display", "s")) == ["s=charge"]
    expect attach("display", latest_frame("t", "destination:/large")).is_empty()
  })
}

test "a SUBSCRIBE doesn't make room by forgetting the marker that it asks for" {
  with_broker(() => {
    for client in ["roaster", "early", "display"] { connect(client) }
    roast(["x".repeat(70_000)])
    request = latest_frame("s", each("ack:auto", "ack:client\ndurable:log"))
    while_full(() => expect_last_reply("early", request, error("the broker is full", receipt: "r")))
    expect join_late("display", "s").size == 1
  })
}

test "when late joiners race two roasters, each gets an unbroken run up to the last marker" {
  with_broker(() => {
    for client in ["roaster", "other", "witness", "display", "logger"] { connect(client) }
    subscribe("witness", "s", "/roaster/1")
    roast(["charge"])
    writes = [
      ("display", latest_frame("s")),
      ("logger", latest_frame("s", "ack:client\ndurable:log")),
      ("roaster", List.filled_by(4, number => marker("/roaster/1", "a{number}")).join("")),
      ("other", List.filled_by(4, number => marker("/roaster/1", "b{number}")).join("")),
    ]
    replies = simulate(only: [], () => {
      tasks.map(writes, ((client, bytes)) => summary(exchange(client, bytes)))
    })

    all = heard("witness")
    expect all.size == 9
    for reply in replies[..2] {
      expect reply.size >= 2 and reply[0] == "RECEIPT"
      expect reply[1..] == all.last_items(reply.size - 1)
    }
  })
}

table Wish | header: Str {
  unstated | ""
  declined | "\nlatest:false"
  latest   | "\nlatest:true"
}

// ACK and NACK choose among the messages that the connection was given, settled or not.
type Action =
  | subscribe(Id, Topic, Mode, Wish)
  | subscribe_durably(Id, Name, Wish)
  | unsubscribe(Id)
  | send(Topic)
  | ack(u8)
  | nack(u8)
  | leave(Exit)

// `stray_ack` chooses among the messages that any other connection was given, open or closed.
type Exit = disconnect | drop | refused_send | stray_ack(u8)
type Steps = List<(Client, Action)> where it.size <= 40

// Takes each step in the model and in the broker. One client's steps in a row go in one write, so
// the broker meets them while messages are still waiting for that client.
type Trial {
  model: Model = Model {},
  writer: Client = :display,
  stalls: Bool,  // whether each write's frames arrive while the broker waits to write
  unsent: List<Text> = [],
  resumed: List<Text> = [],  // the `resumed` headers that the unsent frames' receipts should have
  is_taking_over: Bool = false,  // whether they take a durable subscription from the other client
  checked: Size = 0,  // how many of the model's messages have been compared
  acks: Map<Int, Text> = Map(),  // by place in the model, for connections that are still open
  past_acks: List<Text> = [],  // for connections that have closed
  message_ids: Map<Int, Text> = Map(),  // by marker
}

// The client sends itself more than its socket holds, which has to be written before its next
// frame.
const stall: Text = "SUBSCRIBE\nid:stall\ndestination:/stall\n\n\0"
  + marker("/stall", ".".repeat(70_000))
  + "UNSUBSCRIBE\nid:stall\n\n\0"

fn body_of(marker: Int) -> Text { "\0\n\n{marker}\0" }

fn Trial.queue(edit self, command: Str, headers: Str, body: Str = "") {
  @unsent.push("{command}\nreceipt:{@unsent.size}\n{headers}\n\n{body}\0")
}

fn Trial.step(edit self, client: Client, action: Action) {
  if client != @writer { @compare() }
  @writer = client
  match action {
    :subscribe(id, topic, mode, wish) => {
      @step(client, :unsubscribe(id))
      @model.subscribe(client, id, topic, mode)
      if wish is :latest { @model.give_latest() }
      @queue("SUBSCRIBE", "id:{id.name}\ndestination:/{topic.name}\nack:{mode.header}{wish.header}")
    }
    :subscribe_durably(id, name, wish) => if @model.holder_of(name) != client {
      @step(client, :unsubscribe(id))
      @subscribe_durably(id, name, wish)
    }
    :unsubscribe(id) => if @model.has(client, id) {
      @model.unsubscribe(client, id)
      @queue("UNSUBSCRIBE", "id:{id.name}")
    }
    :send(topic) => {
      body = body_of(@model.send(topic))
      @queue("SEND", "destination:/{topic.name}\ncontent-length:{body.size}", body)
    }
    :ack(choice) | :nack(choice) => {
      @compare()
      places = @acks.keys().filter(at => @model.given[at].to.client == client).sorted()
      if places.is_empty() { return }
      @answer(places[places.size - 1 - Int(choice) % places.size], action is :nack(_))
    }
    :leave(exit) => @reconnect(exit)
  }
}

fn Trial.subscribe_durably(edit self, id: Id, name: Name, wish: Wish) {
  if @model.holder_of(name) is not none {
    @compare()
    @is_taking_over = true
  }

  is_resumed = @model.subscribe_durably(@writer, id, name)
  if wish is :latest and not is_resumed { @model.give_latest() }
  @resumed.push("{is_resumed}")
  terms = "durable:{name.name}\ndestination:/{name.topic.name}\nack:{name.mode.header}"
  @queue("SUBSCRIBE", "id:{id.name}\n{terms}{wish.header}")
}

// Moves the ack ids of this client's connection to `past_acks`.
fn Trial.retire_acks(edit self, client: Client) {
  @past_acks.extend(@acks.filter((at, _) => @model.given[at].to.client == client).values())
  @acks.retain((at, _) => @model.given[at].to.client != client)
}

fn Trial.answer(edit self, at: Int, is_rejection: Bool) {
  @model.answer(at, is_rejection)
  @queue(if is_rejection { "NACK" } else { "ACK" }, "id:{@acks[at]}")
}

fn Trial.reconnect(edit self, exit: Exit) {
  if exit is :disconnect { @queue("DISCONNECT", "from:{@writer.name}") }
  @compare()
  if exit is :refused_send {
    refused = "SEND\ndestination:/a\ntransaction:t\n\n\0" + marker("/a", "late")
    expect_last_reply(@writer.name, refused, error("transactions aren't supported"))
  }

  strays = @past_acks + @acks.filter((at, _) => @model.given[at].to.client != @writer).values()
  if exit is :stray_ack(choice) and not strays.is_empty() {
    stray = "ACK\nid:{strays[Int(choice) % strays.size]}\n\n\0"
    expect_last_reply(@writer.name, stray, error("no message was sent with that ack id"))
  }

  @model.leave(@writer)
  @retire_acks(@writer)
  reconnect(@writer.name)
}

// Writes the unsent frames, and expects each client to get just what the model gave it.
fn Trial.compare(edit self) {
  for client in Client.all.sorted_by(each => each != @writer) {
    if client != @writer and @is_taking_over {
      expect_last_reply(client.name, "", error(taken_over))
      @retire_acks(client)
      reconnect(client.name)
    }

    written: List<Text> = if client == @writer { @unsent } else { [] }
    wire = if @stalls and not written.is_empty() {
      stall + written.join("")
    } else {
      written.join("")
    }

    frames = exchange(client.name, wire).filter(each => each.headers.get("subscription") != "stall")
    receipts = frames.filter_map(each => each.headers.get("receipt-id"))
    expect receipts == List.filled_by(written.size, number => "{number}")

    if client == @writer {
      expect frames.filter_map(each => each.headers.get("resumed")) == @resumed
    }

    places = List
      .filled_by(@model.given.size - @checked, offset => @checked + offset)
      .filter(at => @model.given[at].to.client == client)
    @compare_messages(frames.filter(each => each.command != "RECEIPT"), places)
  }

  @unsent.clear()
  @resumed.clear()
  @is_taking_over = false
  @checked = @model.given.size
}

// Each id's messages are in the model's order, and so are all the ordinary subscriptions' together.
fn Trial.compare_messages(edit self, messages: [Frame], take places: List<Int>) {
  expect messages.size == places.size
  var ordinary = List<Int>()
  for message in messages {
    next = places.find_where(at => @model.given[at].to.id.name == message.headers["subscription"])
    at = places.remove(next else panic("the model has no such message"))
    expect message.body == body_of(@model.given[at].marker)
    @compare_headers(message.headers, at)
    if @model.given[at].to.name is none { ordinary.push(at) }
  }

  expect ordinary.is_sorted()
}

fn Trial.compare_headers(edit self, headers: frame.Headers, at: Int) {
  given = copy @model.given[at]
  expect headers["destination"] == "/{given.to.topic.name}"
  expect headers.has("redelivered") == (given.attempt > 1 or given.was_seen)
  expect headers.has("ack") == (given.to.mode != :auto)
  if headers.get("ack") is some(ack) {
    // An ack id names one message among all that the broker has sent, on any connection.
    expect not @past_acks.has(ack) and not @acks.values().has(ack)
    @acks[at] = ack
  }

  id = headers["message-id"]
  @message_ids[given.marker] = @message_ids.get(given.marker) else id
  expect @message_ids.all((marker, known) => (known == id) == (marker == given.marker))
}

fn run_trial(steps: [(Client, Action)], stalls: Bool = false) {
  with_broker(() => {
    var trial = Trial { stalls }
    for client in Client.all { connect(client.name) }
    for (client, action) in steps { trial.step(client, action) }
    trial.compare()

    // Only a NACK shows whether a message is still pending, so each gets one, oldest first.
    places = trial.acks.keys().sorted()
    for client in Client.all {
      trial.writer = client
      for at in places {
        if trial.model.given[at].to.client == client { trial.answer(at, true) }
      }

      trial.compare()
    }
  })
}

test "a mix of frames from two clients agrees with a plain model" (steps: Steps) {
  opening: List<(Client, Action)> = [
    (:display, :subscribe(:x, :a, :cumulative, :unstated)),
    (:display, :subscribe(:y, :a, :cumulative, :unstated)),
    (:logger, :subscribe(:x, :a, :individual, :unstated)),
    (:logger, :send(:a)),
    (:logger, :send(:a)),
    (:logger, :send(:a)),
  ]
  run_trial(opening + steps)
}

test "a mix that begins with durable subscriptions and ends by resuming them agrees too" (
  steps: Steps,
) {
  both: List<(Client, Action)> = [
    (:logger, :subscribe_durably(:x, :log, :unstated)),
    (:logger, :subscribe_durably(:y, :audit, :unstated)),
  ]
  markers = List.filled(3, (Client.display, Action.send(:a)))
  restart: List<(Client, Action)> = [(:logger, :leave(:drop))]
  run_trial(both + markers + steps + restart + both)
}

test "a mix whose subscriptions begin with the latest marker agrees too" (steps: Steps) {
  late: List<(Client, Action)> = [
    (:display, :subscribe(:x, :a, :cumulative, :latest)),
    (:logger, :subscribe_durably(:x, :log, :latest)),
    (:logger, :subscribe_durably(:y, :audit, :latest)),
  ]
  markers = List.filled(2, (Client.display, Action.send(:a)))
  restart: List<(Client, Action)> = [(:logger, :leave(:drop))]
  run_trial(markers + late + steps + restart + late)
}

test "a mix whose frames are read ahead of their turn agrees too" (steps: Steps) {
  opening: List<(Client, Action)> = [
    (:logger, :subscribe_durably(:x, :log, :unstated)),
    (:logger, :subscribe(:y, :a, :cumulative, :unstated)),
    (:display, :send(:a)),
    (:display, :send(:a)),
  ]
  run_trial(opening + steps, stalls: true)
}

// Has a durable logger read `count` markers, and leaves the broker waiting to write it a large one.
// Returns the logger's socket, and the markers that it read.
fn fall_behind(count: Int, mode: Str) -> (net.Conn, List<Frame>) {
  connect("roaster")
  logger = net.connect("127.0.0.1", 8090)
  _ = write_then_read(logger, connect_frame + durable_frame("s", "log", mode))
  for number in 0..count { roast(["{number}"]) }
  read = write_then_read(logger, "")
  roast([".".repeat(150_000)])
  (logger, read)
}

test "an ACK or a NACK counts as reading for the 60 s, but only if it settles a message" {
  with_broker(() => {
    (logger, read) = fall_behind(2, each("client", "client-individual"))
    (command, is_repeated) = (each("ACK", "NACK"), each(false, true))
    for at in 0..2 {
      wait(50s)
      _ = Net.write(logger, answer(command, read[if is_repeated { 0 } else { at }]))
    }

    wait(50s)
    expect (Net.write(logger, "\n") is :closed) == is_repeated
    wait(12s)
    expect Net.write(logger, "\n") is :closed
  })
}

test "a NACK that's behind its UNSUBSCRIBE brings nothing back, and one that's ahead of it does" {
  with_broker(() => {
    (logger, read) = fall_behind(2, "client-individual")
    frames =
      answer("NACK", read[0]) + "UNSUBSCRIBE\nid:s\nreceipt:r\n\n\0" + answer("NACK", read[1])
    expect summary(write_then_read(logger, frames))[1..] == ["s=0", "RECEIPT"]
  })
}

test "a frame that's begun while a write waits has the usual 60 s for each piece" {
  with_broker(() => {
    (logger, _) = fall_behind(0, "client")
    expect write_then_read(logger, "SEND\n").size == 1
    wait(55s)
    if each(true, false) {
      expect summary(write_then_read(logger, "destination:/a\nreceipt:r\n\n\0")) == ["RECEIPT"]
      wait(5m)
      expect summary(write_then_read(logger, "DISCONNECT\nreceipt:r\n\n\0")) == ["RECEIPT"]
    } else {
      expect write_then_read(logger, "destination:/a\n").is_empty()
      wait(55s)
      expect write_then_read(logger, "").is_empty()
      last = write_then_read(logger, "") + write_then_read(logger, "")
      expect last.map(each => each.headers["message"]) == ["timed out waiting for a frame"]
    }
  })
}

test "a frame that's begun before a write waits, and finished during it, starts no clock" {
  with_broker(() => {
    (logger, _) = fall_behind(0, "client")
    expect write_then_read(logger, "").size == 1
    expect write_then_read(logger, "SEND\n").is_empty()
    roast([".".repeat(150_000)])
    replies = write_then_read(logger, "destination:/a\nreceipt:r\n\n\0")
    expect replies.map(each => each.command) == ["MESSAGE", "RECEIPT"]
    wait(5m)
    expect summary(write_then_read(logger, "DISCONNECT\nreceipt:r\n\n\0")) == ["RECEIPT"]
  })
}

test "a frame that has stalled for 60 s by the end of a long write gets its ERROR" {
  with_broker(() => {
    (logger, _) = fall_behind(0, "client")
    wait(30s)
    expect Net.write(logger, "SEND\n") is :sent
    var wire = List<u8>()
    for _ in 0..3 {
      _ = Net.read(logger, edit wire, 20_000)
      wait(25s)
    }

    while Net.read(logger, edit wire, 64 << 10) is :ok(_) {}
    expect frames_in(wire).map(each => each.headers.get("message") else each.command)
      == ["MESSAGE", "timed out waiting for a frame"]
  })
}

type Deed = ack(u8) | nack(u8) | send(u16) | subscribe
type Deeds = List<(Deed, Bool)> where it.size <= 8  // each with whether it asks for a receipt
type Parting = closes | is_taken_over | freezes | stops_mid_frame | is_refused | disconnects
type Fate = unanswered | acknowledged | rejected

test "what a logger acknowledges while a write waits is gone, however its connection ends" (
  is_cumulative: Bool,
  deeds: Deeds,
  parting: Parting,
) {
  with_broker(() => {
    mode = if is_cumulative { "client" } else { "client-individual" }
    (logger, read) = fall_behind(4, mode)
    var wire = "", fates = List.filled(read.size, Fate.unanswered)
    for number, (deed, wants_receipt) in deeds {
      receipt = if wants_receipt { "\nreceipt:{number}" } else { "" }
      match deed {
        :ack(choice) | :nack(choice) => {
          at = Int(choice) % read.size
          command = if deed is :ack(_) { "ACK" } else { "NACK" }
          wire.add(answer(command + receipt, read[at]))
          for edit fate in fates[(if is_cumulative { 0 } else { at })..at + 1] {
            if fate is :unanswered {
              fate = if deed is :ack(_) { :acknowledged } else { :rejected }
            }
          }
        }
        :send(size) => wire.add(marker("/other{receipt}", "x".repeat(size)))
        :subscribe => wire.add("SUBSCRIBE\nid:{number}\ndestination:/quiet{receipt}\n\n\0")
      }
    }

    // An ACK that's behind the end of the conversation is no part of it.
    wire.add(match parting {
      :stops_mid_frame => answer("ACK", read[3]).trim_suffix("\0")
      :is_refused => "FLY\n\n\0" + answer("ACK", read[3])
      :disconnects => "DISCONNECT\n\n\0" + answer("ACK", read[3])
      :closes | :is_taken_over | :freezes => ""
    })

    expect Net.write(logger, wire) is :sent
    if parting is :closes {
      wait(1s)  // A simulated reset destroys unread input. test/acks.py has the real kind.
      Net.close(logger)
    }

    if parting is :freezes { wait(62s) }

    connect("next")
    var kept = resume("next", durable_frame("s", "log", mode))
    expect kept.pop()?.body.size == 150_000
    left = [0, 1, 2, 3].filter(at => fates[at] is not :acknowledged)
    expect summary(kept) == left.map(at => "s={at}")
  })
}
