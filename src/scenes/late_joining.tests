// Subscriptions that begin with the latest marker.
import tasks
import server/scenarios
import /src/main { with_broker }
import ./helpers {
  answer, attach, begin, call, connect, disconnect_frame, durable_frame, error, exchange,
  expect_last_reply, heard, join_late, latest_frame, marker, reconnect, resume, roast, subscribe,
  summary, while_full,
}

with scenarios

test "only a display that asks begins with the latest marker" {
  with_broker(() => {
    for client in ["roaster", "late", "declining", "plain"] { connect(client) }
    roast(["charge"])
    _ = call("roaster", "SEND\ndestination:/roaster/1\nat:92\ncontent-length:6\n\n\0turn\0\0")
    _ = call("roaster", disconnect_frame)
    reconnect("roaster")

    [turn] = join_late("late", "s") else panic("not one message")
    expect turn.body == "\0turn\0" and turn.headers["at"] == "92"
    expect not turn.headers.has("redelivered")
    expect attach("declining", latest_frame("s", "latest:false")).is_empty()
    subscribe("plain", "s", "/roaster/1")

    roast(["dry end"])
    for client in ["late", "declining", "plain"] { expect heard(client) == ["s=dry end"] }
  })
}

test "with no latest marker for its destination, a subscription begins with the next" {
  with_broker(() => {
    for client in ["roaster", "display"] { connect(client) }
    _ = call("roaster", marker("/roaster/2", "charge"))
    expect join_late("display", "s").is_empty()
    roast(["turn"])
    expect heard("display") == ["s=turn"]
  })
}

test "the latest marker is settled apart from another subscription's copy of it" {
  with_broker(() => {
    for client in ["roaster", "display"] { connect(client) }
    subscribe("display", "a", "/roaster/1", "client")
    roast(["charge", "turn"])
    [_, turn] = exchange("display", "") else panic("not two")

    [latest] = join_late("display", "b", "client") else panic("not one message")
    expect summary([latest]) == ["b=turn"] and latest.headers["ack"] != turn.headers["ack"]
    expect latest.headers["message-id"] == turn.headers["message-id"]
    expect call("display", answer("ACK", latest)).is_empty()
    expect summary(call("display", answer("NACK", turn))) == ["a=charge", "a=turn"]
  })
}

test "each subscription may reject the latest marker three times" {
  with_broker(() => {
    for client in ["roaster", "first", "second"] { connect(client) }
    roast(["first crack"])
    for client in ["first", "second"] {
      var read = join_late(client, "s", "client-individual")
      for attempt in 1..=3 {
        expect summary(read) == ["s=first crack"]
        expect read[0].headers.has("redelivered") == (attempt > 1)
        read = call(client, answer("NACK", read[0]))
      }

      expect read.is_empty()
    }
  })
}

test "a durable subscription begins with the latest marker, and isn't given it anew on resuming" {
  with_broker(() => {
    for client in ["roaster", "logger"] { connect(client) }
    request = latest_frame("s", "ack:client\ndurable:log")
    roast(["charge", "turn"])
    [turn] = attach("logger", request, is_resumed: false) else panic("not one message")
    expect turn.body == "turn" and not turn.headers.has("redelivered")
    roast(["dry end"])
    expect heard("logger") == ["s=dry end"]

    reconnect("logger")
    kept = resume("logger", request)
    expect summary(kept) == ["s=turn", "s=dry end"]
    expect call("logger", answer("ACK", kept[1])).is_empty()
    reconnect("logger")
    expect resume("logger", request).is_empty()
  })
}

test "any other value of latest is refused, and takes over nothing" {
  with_broker(() => {
    for client in ["roaster", "logger", "display"] { connect(client) }
    roast(["charge"])
    begin("logger", durable_frame("s", "log"))
    for value in ["yes", "TRUE", "", "true ", "1\nack:client\ndurable:log"] {
      request = latest_frame("s", "latest:{value}")
      expect_last_reply("display", request, error("latest must be true or false", receipt: "r"))
      reconnect("display")
    }

    roast(["turn"])
    expect heard("logger") == ["s=turn"]
  })
}

test "a marker that's refused isn't the latest, and a full broker keeps a small one that is" {
  with_broker(() => {
    for client in ["roaster", "display"] { connect(client) }
    roast(["charge"])
    _ = call("roaster", marker("/large", "x".repeat(70_000)))
    refused = marker("/roaster/1", "turn")
    while_full(() => expect_last_reply("roaster", refused, error("the broker is full")))
    expect summary(join_late("display", "s")) == ["s=charge"]
    expect attach("display", latest_frame("t", "destination:/large")).is_empty()
  })
}

test "a SUBSCRIBE doesn't make room by forgetting the marker that it asks for" {
  with_broker(() => {
    for client in ["roaster", "early", "display"] { connect(client) }
    roast(["x".repeat(70_000)])
    request = latest_frame("s", each("ack:auto", "ack:client\ndurable:log"))
    while_full(() => expect_last_reply("early", request, error("the broker is full", receipt: "r")))
    expect join_late("display", "s").size == 1
  })
}

test "when late joiners race two roasters, each gets an unbroken run up to the last marker" {
  with_broker(() => {
    for client in ["roaster", "other", "witness", "display", "logger"] { connect(client) }
    subscribe("witness", "s", "/roaster/1")
    roast(["charge"])
    writes = [
      ("display", latest_frame("s")),
      ("logger", latest_frame("s", "ack:client\ndurable:log")),
      ("roaster", List.filled_by(4, number => marker("/roaster/1", "a{number}")).join("")),
      ("other", List.filled_by(4, number => marker("/roaster/1", "b{number}")).join("")),
    ]
    replies = simulate(only: [], () => {
      tasks.map(writes, ((client, bytes)) => summary(exchange(client, bytes)))
    })

    all = heard("witness")
    expect all.size == 9
    for reply in replies[..2] {
      expect reply.size >= 2 and reply[0] == "RECEIPT"
      expect reply[1..] == all.last_items(reply.size - 1)
    }
  })
}
