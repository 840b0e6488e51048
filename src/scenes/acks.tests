// What an ACK or a NACK settles on an ordinary subscription.
import server/scenarios { close, start }
import /src/main { with_broker }
import ./helpers {
  answer, connect, error, exchange, expect_last_reply, marker, send, subscribe, summary,
}

with scenarios

test "an ACK may be repeated, or follow UNSUBSCRIBE" {
  with_broker(() => {
    connect("a")
    subscribe("a", "s", "/a", each("client", "client-individual"))
    [first, second] = exchange("a", marker("/a", "1") + marker("/a", "2")) else panic("not two")
    expect send("a", answer("ACK", first).repeat(2)) == ""
    expect send("a", "UNSUBSCRIBE\nid:s\n\n\0" + answer("ACK", second)) == ""
  })
}

test "an ACK for a message that this connection wasn't sent is refused" {
  with_broker(() => {
    for client in ["a", "b"] { connect(client) }
    subscribe("a", "s", "/a", "client")
    given = exchange("a", marker("/a", "1"))[0].headers["ack"]
    key = given.trim_suffix("-1").to_int() else panic("an ack id is a key and a number")

    refused = error("no message was sent with that ack id")
    expect_last_reply("b", "ACK\nid:{given}\n\n\0", refused)
    near = each("{key}-2", "{key}-0", "{key + 1}-1", "{key - 1}-1", "+{key}-01", "{key}")
    expect_last_reply("a", "ACK\nid:{near}\n\n\0", refused)
  })
}

// A NACK brings a message back only if it's still pending, which shows what an ACK settled.
test "an ACK settles what its mode says, and nothing on another subscription or connection" {
  with_broker(() => {
    (mode, left) = each(("client", "x=3"), ("client-individual", "x=1 x=3"))
    for client in ["a", "b"] { connect(client) }
    subscribe("a", "x", "/a", mode)
    subscribe("a", "y", "/a", "client")
    subscribe("b", "x", "/a", "client")
    messages = exchange("a", marker("/a", "1") + marker("/a", "2") + marker("/a", "3"))
    expect summary(messages) == ["x=1", "y=1", "x=2", "y=2", "x=3", "y=3"]
    others = exchange("b", "")

    expect send("a", answer("ACK", messages[2])) == ""
    nacks = [0, 2, 4].map(at => answer("NACK", messages[at])).join("")
    expect summary(exchange("a", nacks)).join(" ") == left
    expect summary(exchange("a", answer("NACK", messages[5]))) == ["y=1", "y=2", "y=3"]
    expect summary(exchange("b", answer("NACK", others[2]))) == ["x=1", "x=2", "x=3"]
  })
}

test "an old ACK settles nothing on a new subscription with the same id" {
  with_broker(() => {
    connect("a")
    subscribe("a", "s", "/a", "client")
    earlier = exchange("a", marker("/a", "1") + "UNSUBSCRIBE\nid:s\n\n\0")[0]
    subscribe("a", "s", "/a", "client")
    later = exchange("a", marker("/a", "2"))[0]
    expect summary(exchange("a", answer("ACK", earlier) + answer("NACK", later))) == ["s=2"]
  })
}

test "an ACK from before a reconnection or a restart settles nothing on the new connection" {
  with_broker(() => {
    connect("logger")
    subscribe("logger", "s", "/a", "client")
    earlier = exchange("logger", marker("/a", "1") + marker("/a", "2"))[1]
    close("logger")
    if each(false, true) { start([]) }

    connect("logger")
    subscribe("logger", "s", "/a", "client")
    expect summary(exchange("logger", marker("/a", "3") + marker("/a", "4"))) == ["s=3", "s=4"]
    refused = error("no message was sent with that ack id")
    expect_last_reply("logger", answer("ACK", earlier), refused)
  })
}

test "a message that's rejected comes twice more, and is then dropped" {
  with_broker(() => {
    connect("a")
    subscribe("a", "s", "/a", each("client", "client-individual"))
    first = exchange("a", "SEND\ndestination:/a\ncontent-length:2\n\n\0a\0")[0]
    expect not first.headers.has("redelivered")

    var latest = first
    for _ in 0..2 {
      [again] = exchange("a", answer("NACK", latest).repeat(2)) else panic("not one message")
      expect again.body == "\0a" and again.headers["redelivered"] == "true"
      expect again.headers["message-id"] == first.headers["message-id"]
      latest = again
    }

    expect send("a", answer("NACK", latest)) == ""
  })
}

test "an ACK of an earlier message leaves a redelivery pending" {
  with_broker(() => {
    connect("a")
    subscribe("a", "s", "/a", each("client", "client-individual"))
    [first, second] = exchange("a", marker("/a", "1") + marker("/a", "2")) else panic("not two")
    [again] = exchange("a", answer("NACK", first)) else panic("not one message")

    // Neither the marker's first ack id nor that of the one sent after it settles the redelivery.
    expect send("a", answer("ACK", first) + answer("ACK", second)) == ""
    expect summary(exchange("a", answer("NACK", again))) == ["s=1"]
  })
}

test "an ACK of a redelivery settles the messages before it only in client mode" {
  with_broker(() => {
    (mode, left) = each(("client", ""), ("client-individual", "s=2"))
    connect("a")
    subscribe("a", "s", "/a", mode)
    [first, second] = exchange("a", marker("/a", "1") + marker("/a", "2")) else panic("not two")
    [again] = exchange("a", answer("NACK", first)) else panic("not one message")

    expect send("a", answer("ACK", again)) == ""
    expect summary(exchange("a", answer("NACK", second) + answer("NACK", again))).join("") == left
  })
}
