// Runs the real main for a scene, and tests how it shuts down. The other scenes are in scenes/,
// with a file for each subject.
import tasks
import server/scenarios { checkpoint, send_sigterm, write_bytes, write_bytes_until }
import ./frame { Frame }
import ./scenes/helpers {
  BodySizes, call, connect, error, exchange, frames_in, get_stuck, heard, marker, receive, send,
  subscribe, summary,
}

with scenarios

pub fn with_broker(scenario: fn()) {
  scenarios.run(main, settings: ["--listen", "127.0.0.1:8090"], scenario)
}

// Sends SIGTERM, and runs `meanwhile` a second into the shutdown.
fn during_shutdown(meanwhile: fn()) {
  since = checkpoint()
  _ = tasks.all(
    () => send_sigterm(),
    () => {
      _ = tasks.sleep(1s)
      meanwhile()
    },
  )
  expect since.exit_codes() == [0]
  expect checkpoint().at - since.at <= 4000
}

test "a shutdown tells an idle client, and doesn't wait for it" {
  with_broker(() => {
    connect("a")
    since = checkpoint()
    send_sigterm()
    expect since.exit_codes() == [0]
    expect checkpoint().at - since.at < 1000
    expect receive("a") == error("the broker is shutting down")
  })
}

test "a shutdown takes at most 4 s while a reader is stuck, and the others are still told" {
  with_broker(() => {
    get_stuck("display")
    connect("partway")
    expect send("partway", "SEND\ndest") == ""
    since = checkpoint()
    send_sigterm()
    expect since.exit_codes() == [0]
    expect checkpoint().at - since.at <= 4000
    for client in ["roaster", "partway"] {
      expect receive(client) == error("the broker is shutting down")
    }

    response = write_bytes("display", "", 1s)
    expect response.is_closed() and not response.bytes().contains("ERROR")
  })
}

test "at a shutdown, a display that's behind still gets the markers that wait for it" {
  with_broker(() => {
    get_stuck("display")
    expect call("roaster", marker("/a", "drop")).is_empty()
    during_shutdown(() => { expect heard("display")[2..] == ["s=drop", "ERROR"] })
  })
}

test "during a shutdown, a marker gets no receipt unless its subscriber gets the marker" {
  with_broker(() => {
    for client in ["roaster", "display"] { connect(client) }
    subscribe("display", "s", "/a")
    expect send("roaster", "SEND\ndestination:/a\nreceipt:r\n") == ""
    during_shutdown(() => {
      first = exchange("roaster", "\ncrack\0SEND\ndestination:/a\nreceipt:r\n")
      replies = first + exchange("roaster", "\ndrop\0")
      receipts = replies.count(each => each.command == "RECEIPT")
      expect receipts == exchange("display", "").count(each => each.command == "MESSAGE")
    })
  })
}

test "whenever SIGTERM comes, a display that reads gets just the markers that have receipts" (
  sizes: BodySizes,
  split: u32,
  pause: u8,
) {
  with_broker(() => {
    for client in ["roaster", "display"] { connect(client) }
    subscribe("display", "s", "/a")
    bodies = List.filled_by(sizes.size, at => "{at}{".".repeat(sizes[at])}")
    wire = bodies.map(body => "SEND\ndestination:/a\nreceipt:r\n\n{body}\0").join("")
    cut = Int(split) % (wire.size + 1)

    // The rest of the markers race the signal, and the display begins to read within 2.6 s.
    var replies = exchange("roaster", wire[..cut]), seen = List<Frame>()
    simulate(only: [], () => {
      (_, late, read) = tasks.all(
        () => send_sigterm(),
        () => exchange("roaster", wire[cut..]),
        () => {
          _ = tasks.sleep(10ms * Int(pause))
          frames_in(write_bytes_until("display", "", 5s, reply => reply.is_closed()).bytes())
        },
      )
      replies.extend(late)
      seen = read
    })

    receipts = replies.count(each => each.command == "RECEIPT")
    expect receipts >= wire[..cut].count("\0")
    expect summary(seen) == bodies[..receipts].map(body => "s={body}") + ["ERROR"]
  })
}
