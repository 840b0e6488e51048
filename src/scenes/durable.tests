// Durable subscriptions: going away, resuming and taking over.
import tasks
import server/scenarios { wait }
import /src/main { with_broker }
import ./helpers {
  answer, begin, call, connect, disconnect_frame, durable_frame, error, exchange, expect_last_reply,
  heard, reconnect, resume, roast, subscribe, summary, taken_over, while_full,
}

with scenarios

test "a logger that restarts carries on where it left off, until it unsubscribes" {
  with_broker(() => {
    for client in ["roaster", "logger"] { connect(client) }
    begin("logger", durable_frame("s", "log"))
    roast(["charge", "turn"])
    [charge, turn] = exchange("logger", "") else panic("not two")
    expect call("logger", answer("ACK", charge)).is_empty()
    reconnect("logger")
    roast(["dry end", "first\0crack\0"])

    kept = resume("logger", durable_frame("t", "log"))
    expect summary(kept) == ["t=turn", "t=dry end", "t=first\0crack\0"]
    expect kept[0].headers["message-id"] == turn.headers["message-id"]
    expect kept[0].headers["redelivered"] == "true"
      and kept[0].headers["ack"] != turn.headers["ack"]
    expect not kept[1..].any(each => each.headers.has("redelivered"))
    expect kept.all(each => each.headers["batch"] == "7")

    expect call("logger", answer("ACK", kept[2])).is_empty()
    expect call("logger", disconnect_frame).is_empty()
    reconnect("logger")
    expect resume("logger", durable_frame("s", "log")).is_empty()

    expect call("logger", "UNSUBSCRIBE\nid:s\n\n\0").is_empty()
    roast(["drop"])
    begin("logger", durable_frame("s", "log"))
  })
}

test "two durable subscriptions are settled apart, and not by an earlier connection's ack ids" {
  with_broker(() => {
    for client in ["roaster", "logger"] { connect(client) }
    (a, b) = (durable_frame("a", "a"), durable_frame("b", "b", "client-individual"))
    for request in [a, b] { begin("logger", request) }
    roast(["1", "2", "3", "4"])
    read = Map.of(exchange("logger", ""), each => (summary([each])[0], each))
    for name in ["a=3", "b=2"] { expect call("logger", answer("ACK", read[name])).is_empty() }

    for _ in 0..2 {
      reconnect("logger")
      expect summary(resume("logger", a)) == ["a=4"]
      expect summary(resume("logger", b)) == ["b=1", "b=3", "b=4"]
      stale = answer("ACK", read["a=4"])
      expect_last_reply("logger", stale, error("no message was sent with that ack id"))
    }
  })
}

test "rejections are counted across connections, and reconnecting isn't one" {
  with_broker(() => {
    for client in ["roaster", "logger"] { connect(client) }
    request = durable_frame("s", "log", "client-individual")
    begin("logger", request)
    roast(["1", "2"])
    var read = exchange("logger", "")
    for _ in 0..2 { read = call("logger", answer("NACK", read[0])) }
    for _ in 0..5 {
      reconnect("logger")
      read = resume("logger", request)
      expect summary(read) == ["s=1", "s=2"]
    }

    expect call("logger", answer("NACK", read[0])).is_empty()
    expect summary(call("logger", answer("NACK", read[1]))) == ["s=2"]
    reconnect("logger")
    expect summary(resume("logger", request)) == ["s=2"]
  })
}

test "a backlog of several rounds all comes before an UNSUBSCRIBE's or a DISCONNECT's receipt" {
  with_broker(() => {
    for client in ["roaster", "logger"] { connect(client) }
    request = durable_frame("s", "log")
    begin("logger", request)
    reconnect("logger")
    for _ in 0..20 { roast(["x".repeat(60_000)]) }

    ending = each("UNSUBSCRIBE\nid:s", "DISCONNECT")
    commands = exchange("logger", "{request}{ending}\nreceipt:r\n\n\0").map(each => each.command)
    expect commands.join(" ") == "RECEIPT {"MESSAGE ".repeat(20)}RECEIPT"
  })
}

test "a logger can resume and collect its markers while the broker is full" {
  with_broker(() => {
    for client in ["roaster", "logger"] { connect(client) }
    begin("logger", durable_frame("s", "log"))
    reconnect("logger")
    roast(["x".repeat(90_000)])
    while_full(() => { expect resume("logger", durable_frame("s", "log")).size == 1 })
  })
}

test "a durable SUBSCRIBE gets the first refusal that applies, and disturbs nobody" {
  with_broker(() => {
    for client in ["roaster", "x", "other"] { connect(client) }
    begin("x", durable_frame("s", "log"))
    bad_name = "a durable name must be 1 to 255 bytes"
    differs = "that durable name has another destination or mode"
    for (headers, reply) in [
      ("durable:", error(bad_name)),
      ("durable:{"é".repeat(128)}\nack:client\nreceipt:r", error(bad_name, receipt: "r")),
      (
        "durable:log\nreceipt:r",
        error("a durable subscription needs acknowledgments", receipt: "r"),
      ),
      ("durable:log\nack:auto", error("a durable subscription needs acknowledgments")),
      ("durable:log\nack:client", error("a durable subscription needs a receipt")),
      ("durable:log\nack:client\nreceipt:r\ndestination:/roaster/2", error(differs, receipt: "r")),
      ("durable:log\nack:client-individual\nreceipt:r", error(differs, receipt: "r")),
    ] {
      expect_last_reply("other", "SUBSCRIBE\nid:s\n{headers}\ndestination:/roaster/1\n\n\0", reply)
      reconnect("other")
    }

    subscribe("other", "s", "/a")
    expect_last_reply(
      "other",
      durable_frame("s", ""),
      error("that subscription id is in use", receipt: "r"),
    )
    roast(["charge"])
    expect heard("x") == ["s=charge"]
    again = durable_frame("t", "log", each("client", "client-individual"))
    expect_last_reply("x", again, error("that durable name is in use", receipt: "r"))

    reconnect("other")
    more = List.filled_by(255, id => durable_frame("{id}", "L".repeat(id + 1)))
    expect summary(exchange("other", more.join(""))) == List.filled(255, "RECEIPT")
    for client in ["other", "x"] { reconnect(client) }
    expect_last_reply(
      "other",
      durable_frame("s", "Log"),
      error("too many durable subscriptions", receipt: "r"),
    )
    expect summary(resume("x", durable_frame("s", "log"))) == ["s=charge"]
  })
}

test "resuming takes a subscription from a live connection, whose others go away" {
  with_broker(() => {
    for client in ["roaster", "x", "y"] { connect(client) }
    for name in ["log", "spare"] { begin("x", durable_frame(name, name)) }
    roast(["1", "2"])
    expect heard("x").size == 4

    kept = resume("y", durable_frame("log", "log"))
    expect summary(kept) == ["log=1", "log=2"]
    expect kept.all(each => each.headers["redelivered"] == "true")
    expect_last_reply("x", "", error(taken_over))
    expect summary(resume("y", durable_frame("spare", "spare"))) == ["spare=1", "spare=2"]
  })
}

test "a takeover doesn't wait for a stuck connection, whose late frames do nothing" {
  with_broker(() => {
    for client in ["roaster", "x", "y"] { connect(client) }
    begin("x", durable_frame("s", "big"))
    roast(["first"])
    [first] = exchange("x", "") else panic("not one message")
    late = each(answer("ACK", first), "UNSUBSCRIBE\nid:s\n\n\0")
    for digit in 0..4 { roast(["{digit}".repeat(60_000)]) }

    kept = summary(resume("y", durable_frame("s", "big")))
    expect kept.map(each => each[..3]) == ["s=f", "s=0", "s=1", "s=2", "s=3"]
    wait(10s)
    var frames = exchange("x", late)
    expect frames.pop()?.headers["message"] == taken_over
    expect summary(frames) == kept[1..3]

    reconnect("y")
    expect summary(resume("y", durable_frame("s", "big"))) == kept
  })
}

test "when an ACK, a takeover and a roaster race, only a marker whose ACK got a receipt is gone" {
  with_broker(() => {
    for client in ["roaster", "x", "y"] { connect(client) }
    request = durable_frame("s", "log")
    begin("x", request)
    roast(["1", "2"])
    ack = "ACK\nid:{exchange("x", "")[0].headers["ack"]}\nreceipt:r\n\n\0"
    (replies, kept, _) = simulate(
      only: [],
      () => tasks.all(
        () => exchange("x", ack),
        () => resume("y", request),
        () => roast(["3", "4"]),
      ),
    )

    expect replies.last()?.headers["message"] == taken_over
    left = if summary(replies).has("RECEIPT") { "s=2 s=3 s=4" } else { "s=1 s=2 s=3 s=4" }
    expect (summary(kept) + heard("y")).join(" ") == left
  })
}
