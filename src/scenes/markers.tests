// How markers get from roasters to ordinary subscriptions.
import tasks
import server/scenarios { close, write_bytes }
import /src/main { with_broker }
import ./helpers {
  call, connect, error, exchange, expect_last_reply, frames_in, heard, marker, send, subscribe,
  summary,
}

with scenarios

test "a marker goes to each subscription that its destination has at the time" {
  with_broker(() => {
    for client in ["roaster", "display", "logger"] { connect(client) }
    expect send("roaster", marker("/a", "early")) == ""
    subscribe("display", "1", "/a")
    subscribe("display", "2", "/a")
    subscribe("logger", "1", "/a")
    subscribe("logger", "2", "/b")

    markers = marker("/a", "charge") + marker("/A", "stray") + marker("/b", "crack")
    expect send("roaster", markers) == ""
    expect heard("display") == ["1=charge", "2=charge"]
    expect heard("logger") == ["1=charge", "2=crack"]

    close("display")
    expect call("roaster", marker("/a", "drop")).is_empty()
    expect heard("logger") == ["1=drop"]
  })
}

test "a marker still reaches the logger once after a client with four subscriptions drops" {
  with_broker(() => {
    for client in ["roaster", "display", "logger"] { connect(client) }
    for id in 0..4 { subscribe("display", "{id}", "/roaster/1") }
    subscribe("logger", "s", "/roaster/1")
    close("display")

    expect call("roaster", marker("/roaster/1", "crack")).is_empty()
    expect heard("logger") == ["s=crack"]
  })
}

test "a sender's headers are passed on, but it can't forge the broker's" {
  with_broker(() => {
    connect("a")
    subscribe("a", "s\\c1", "/a")
    forged = "message-id:x\nsubscription:x\nack:x\nredelivered:true\nreceipt:r"
    wire = send("a", "SEND\ndestination:/a\nat:9\\c41\\n\nat:0\n{forged}\n\ncrack\0")
    id = frames_in(wire)[1].headers["message-id"]
    expect wire
      == "RECEIPT\nreceipt-id:r\n\n\0MESSAGE\nsubscription:s\\c1\nmessage-id:{id}\n"
        + "destination:/a\nat:9\\c41\\n\ncontent-length:5\n\ncrack\0"
    expect id != "x" and id != exchange("a", marker("/a", ""))[0].headers["message-id"]
  })
}

test "a binary body arrives unchanged, wherever the frame is split" {
  with_broker(() => {
    for client in ["roaster", "logger"] { connect(client) }
    subscribe("logger", "s", "/a")
    body = concat(["\0\n\n\0\r\n\\", [255, 0]])
    wire = concat(["\r\nSEND\r\ndestination:/a\ncontent-length:9\n\r\n", body, "\0"])
    for at in 0..wire.size {
      expect send("roaster", wire[..at]) == ""
      expect heard("logger").is_empty()
      expect send("roaster", wire[at..]) == ""
      expect exchange("logger", "").map(each => each.body) == [body]
    }
  })
}

test "a marker whose head is at the limits is passed on, though its MESSAGE has more" {
  with_broker(() => {
    connect("a")
    subscribe("a", "s", "/a")
    lines = "destination:/a\n" + List.filled_by(126, number => "h{number}:\n").join("")
    headers = lines + "last:{"x".repeat(16_384 - lines.size - 12)}\n"
    expect "SEND\n{headers}\n".size == 16_384
    expect send("a", "SEND\n{headers}\ncrack\0").ends_with("{headers}content-length:5\n\ncrack\0")
  })
}

test "a frame that's cut off by a disconnection isn't delivered" {
  with_broker(() => {
    for client in ["roaster", "logger"] { connect(client) }
    subscribe("logger", "s", "/a")
    _ = send("roaster", marker("/a", "whole") + "SEND\ndestination:/a\ncontent-length:2\n\na\0")
    close("roaster")
    expect heard("logger") == ["s=whole"]
  })
}

test "a client gets its messages while it's partway through a frame" {
  with_broker(() => {
    for client in ["roaster", "display"] { connect(client) }
    subscribe("display", "s", "/a")
    expect send("display", "SEND\ndest") == ""
    _ = send("roaster", marker("/a", "crack"))
    expect heard("display") == ["s=crack"]
  })
}

test "a subscription gets what was sent before it ended, and its id can be used again" {
  with_broker(() => {
    connect("a")
    subscribe("a", "s", "/a")
    frames = concat([
      marker("/a", "1"),
      "UNSUBSCRIBE\nid:s\nreceipt:r\n\n\0",
      marker("/a", "2"),
      "SUBSCRIBE\nid:s\ndestination:/b\n\n\0",
      marker("/a", "3"),
      marker("/b", "4"),
      "DISCONNECT\nreceipt:r\n\n\0",
    ])
    expect summary(exchange("a", frames)) == ["s=1", "RECEIPT", "s=4", "RECEIPT"]
  })
}

test "a connection may have a thousand subscriptions" {
  with_broker(() => {
    connect("a")
    frames = List.filled_by(1000, id => "SUBSCRIBE\nid:{id}\ndestination:/a\n\n\0")
    expect send("a", frames.join("")) == ""
    expect_last_reply("a", "SUBSCRIBE\nid:x\ndestination:/a\n\n\0", error("too many subscriptions"))
  })
}

test "when a client's frames need more than one write of receipts, it gets them all in order" {
  with_broker(() => {
    connect("a")

    // A colon is escaped in the receipt, which makes that twice the size of its frame.
    ids = List.filled_by(10, number => "{number}{":".repeat(5000)}")
    frames = ids.map(id => "SEND\ndestination:/a\nreceipt:{id}\n\n\0")
    expect exchange("a", frames.join("")).map(each => each.headers["receipt-id"]) == ids
  })
}

test "when roasters send at once, all subscribers get every marker in the same order" {
  with_broker(() => {
    for client in ["roaster-0", "roaster-1", "roaster-2", "display", "logger"] { connect(client) }
    for client in ["display", "logger"] { subscribe(client, "s", "/a") }
    _ = simulate(only: [], () => tasks.map_index(3, i => {
      send("roaster-{i}", marker("/a", "{i}a")) + send("roaster-{i}", marker("/a", "{i}b"))
    }))

    seen = heard("display")
    expect heard("logger") == seen and seen.size == 6
    for i in 0..3 {
      expect seen.filter(each => each.starts_with("s={i}")) == ["s={i}a", "s={i}b"]
    }
  })
}

test "busy roasters take turns, and none waits for one that has stopped reading" {
  with_broker(() => {
    for client in ["roaster-0", "roaster-1", "stuck", "logger"] { connect(client) }
    subscribe("logger", "s", "/a")
    subscribe("stuck", "s", "/a")

    // Each of these markers uses up a turn, and two of them fill the stuck client's socket.
    padding = ".".repeat(40_000)
    _ = write_bytes("stuck", marker("/a", "stuck{padding}"), 0s)
    _ = simulate(only: [], () => tasks.map_index(2, i => {
      markers = List.filled_by(3, number => marker("/a", "{i}:{number}{padding}")).join("")
      expect send("roaster-{i}", markers + "DISCONNECT\nreceipt:r\n\n\0").starts_with("RECEIPT")
    }))

    seen = heard("logger").map(each => each.trim_chars("."))
    expect seen.size == 7
    for i in 0..2 {
      expect seen.filter(each => each.starts_with("s={i}")) == ["s={i}:0", "s={i}:1", "s={i}:2"]
    }
  })
}

test "a subscription that begins and ends while a roaster sends gets an unbroken run of markers" {
  with_broker(() => {
    for client in ["roaster", "display", "logger"] { connect(client) }
    subscribe("logger", "s", "/a")
    markers = List.filled_by(8, number => marker("/a", "{number}"))
    visit = "SUBSCRIBE\nid:s\ndestination:/a\nreceipt:r\n\n\0"
      + marker("/a", "in")
      + marker("/b", "aside").repeat(2)
      + marker("/a", "out")
      + "UNSUBSCRIBE\nid:s\nreceipt:r\n\n\0"
    replies = simulate(only: [], () => {
      tasks.map([("roaster", markers.join("")), ("display", visit)], ((client, bytes)) => {
        summary(exchange(client, bytes))
      })
    })

    [first, .., last] = replies[1] else panic("a receipt is missing")
    expect first == "RECEIPT" and last == "RECEIPT" and heard("display").is_empty()
    seen = replies[1][1..replies[1].size - 1]
    all = heard("logger")
    expect all.size == 10 and seen.has("s=in") and seen.has("s=out")
    expect all.join(" ").contains(seen.join(" "))
  })
}
