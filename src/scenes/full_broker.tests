// Who is ended when the broker is full, and what it's told. room.tests has the ranking.
import tasks
import server/scenarios { wait, write_bytes, write_bytes_until }
import /src/main { with_broker }
import ./helpers {
  BodySizes, call, connect, disconnect_frame, error, exchange, expect_last_reply, frames_in,
  get_stuck, heard, marker, send, subscribe, summary, while_full,
}

with scenarios

const holds_the_most = "the broker is full, and this connection holds the most"

test "a sender that holds the most is ended itself, and its marker goes to nobody" {
  with_broker(() => {
    for client in ["roaster", "logger"] { connect(client) }
    subscribe("roaster", "s", "/a", "client")
    subscribe("logger", "s", "/b", "client")
    _ = send("roaster", marker("/a", "x".repeat(90_000)) + marker("/b", "x".repeat(80_000)))
    expect heard("logger").size == 1

    while_full(() => expect_last_reply("roaster", marker("/b", "crack"), error(holds_the_most)))
    expect call("logger", disconnect_frame).is_empty()
  })
}

test "nobody is ended for a SUBSCRIBE that would be refused anyway" {
  with_broker(() => {
    get_stuck("display")
    expect send("roaster", marker("/a", "x".repeat(60_000))) == ""
    subscribe("roaster", "s", "/b")
    again = "SUBSCRIBE\nid:s\ndestination:/b\n\n\0"
    while_full(() => expect_last_reply("roaster", again, error("that subscription id is in use")))
    expect exchange("display", "").map(each => each.body.size) == [60_000, 60_000, 60_000]
  })
}

test "whenever a display that reads is ousted, it has whole markers in order and then its ERROR" (
  sizes: BodySizes,
  pause: u8,
) {
  with_broker(() => {
    for client in ["roaster-0", "roaster-1", "display"] { connect(client) }
    subscribe("display", "s", "/a", "client")
    bodies =
      List.filled_by(4, at => "{at}".repeat(40_000)) + sizes.map(size => ".".repeat(size / 8))
    expect send("roaster-0", bodies.map(body => marker("/a", body)).join("")) == ""

    // Two roasters find the broker full as the display begins to read, or just before.
    while_full(() => {
      (_, wire) = simulate(
        only: [],
        () => tasks.all(
          () => tasks.map_index(2, i => send("roaster-{i}", marker("/b", ""))),
          () => {
            _ = tasks.sleep(1ms * Int(pause))
            write_bytes_until("display", "", 5s, reply => reply.is_closed()).bytes()
          },
        ),
      )
      var frames = frames_in(wire)
      expect frames.pop()?.headers["message"] == holds_the_most
      expect frames.size > 0 and summary(frames) == bodies[..frames.size].map(body => "s={body}")
    })
  })
}

test "a display that's ousted and doesn't read is cut off, with no ERROR inside its MESSAGE" {
  with_broker(() => {
    get_stuck("display")
    expect send("roaster", marker("/a", "x".repeat(60_000))) == ""
    while_full(() => expect_last_reply("roaster", marker("/b", ""), error("the broker is full")))
    wait(2s)
    response = write_bytes("display", "", 1s)
    expect response.is_closed() and not response.bytes().contains("ERROR")
  })
}
