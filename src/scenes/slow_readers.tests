// The limits on a client that falls behind or stops reading.
import net
import tasks
import server/scenarios { wait, write_bytes }
import /src/main { with_broker }
import ./helpers {
  call, connect, connect_frame, disconnect_frame, frames_in, get_stuck, heard, marker, send,
  subscribe, summary,
}

with scenarios

test "a client that stops reading holds nobody up, and gets an ERROR in place of a gap" {
  with_broker(() => {
    for client in ["roaster", "stuck", "display"] { connect(client) }
    subscribe("display", "s", "/a")
    for id in 0..200 { subscribe("stuck", "{id}", "/a") }

    // Each marker is 8 MB for the stuck client, since it counts once for each subscription.
    bodies = List.filled_by(7, i => "{i}".repeat(40_000))
    for body in bodies {
      expect send("roaster", marker("/a", body)) == ""
      expect heard("display") == ["s={body}"]
    }

    response = write_bytes("stuck", "", 10s)
    expect response.is_closed()
    var frames = frames_in(response.bytes())
    expect frames.pop()?.headers["message"] == "too many messages are waiting to be read"
    expect frames.size > 0
    for id, each in frames { expect summary([each]) == ["{id}={bodies[0]}"] }
  })
}

test "a slow reader has no more than 32 MiB kept for it, besides what's being written" {
  with_broker(() => {
    for client in ["roaster", "slow"] { connect(client) }
    for id in 0..100 { subscribe("slow", "{id}", "/a") }

    // A marker counts once for each subscription, so these leave the client 36 MB behind.
    for _ in 0..3 {
      expect send("roaster", marker("/a", "x".repeat(100_000))) == ""
    }

    expect send("roaster", marker("/a", "x".repeat(60_000))) == ""
    last = frames_in(write_bytes("slow", "", 10s).bytes()).last()?.headers.get("message")
    expect last == "too many messages are waiting to be read"
  })
}

test "a client that reads nothing for less than 60 s loses nothing" {
  with_broker(() => {
    get_stuck("display")
    wait(57s)
    expect call("display", disconnect_frame).map(each => each.command) == ["MESSAGE", "MESSAGE"]
  })
}

test "a client that reads nothing for 60 s is cut off, with no ERROR" {
  with_broker(() => {
    get_stuck("display")
    wait(61s)
    response = write_bytes("display", "", 1s)
    expect response.is_closed()
    expect response.bytes().count(byte => byte == 0) <= 1  // The second marker never ends.

    expect call("roaster", marker("/a", "")).is_empty()
  })
}

test "the broker keeps 8 MiB of input from a client that writes and never reads, and no more" {
  with_broker(() => {
    // A scene's own connections read as they write, so this client has a plain socket.
    socket = net.connect("127.0.0.1", 8090)
    expect Net.write(socket, connect_frame + "SUBSCRIBE\nid:s\ndestination:/a\n\n\0") is :sent

    // Its markers come back to it, so the broker soon waits to write.
    wire = marker("/a", "x".repeat(60_000))
    var accepted = 0
    while accepted < 10 << 20 and tasks.limit_waits(5s, () => Net.write(socket, wire)) is :sent {
      accepted += wire.size
    }

    // A few markers were handled first, and the sockets hold 64 KB each way.
    expect 8 << 20 <= accepted <= (8 << 20) + 300_000
  })
}
