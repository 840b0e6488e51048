// Frames that arrive while the broker waits to write to their sender.
import net
import server/scenarios { wait, write_bytes }
import /src/frame { Frame }
import /src/main { with_broker }
import ./helpers {
  answer, connect, connect_frame, durable_frame, frames_in, marker, resume, roast, send, subscribe,
  summary, write_then_read,
}

with scenarios

// Has a durable logger read `count` markers, and leaves the broker waiting to write it a large one.
// Returns the logger's socket, and the markers that it read.
fn fall_behind(count: Int, mode: Str) -> (net.Conn, List<Frame>) {
  connect("roaster")
  logger = net.connect("127.0.0.1", 8090)
  _ = write_then_read(logger, connect_frame + durable_frame("s", "log", mode))
  for number in 0..count { roast(["{number}"]) }
  read = write_then_read(logger, "")
  roast([".".repeat(150_000)])
  (logger, read)
}

test "a frame that's completed while the broker waits to write is handled" {
  with_broker(() => {
    for client in ["roaster", "display"] { connect(client) }
    subscribe("display", "s", "/a")
    goodbye = "DISCONNECT\nreceipt:r\n\n\0"
    at = each(0, 5)
    expect send("display", goodbye[..at]) == ""

    // The second marker doesn't fit in the display's socket. The rest of the frame is sent with no
    // time to read, so that it arrives while that write is waiting.
    for _ in 0..2 { _ = send("roaster", marker("/a", "x".repeat(60_000))) }
    wire =
      write_bytes("display", goodbye[at..], 0s).bytes() + write_bytes("display", "", 1s).bytes()
    expect frames_in(wire).map(each => each.command) == ["MESSAGE", "MESSAGE", "RECEIPT"]
  })
}

type Errand = ack | nack | send | subscribe
type Errands = List<(Errand, u16)> where it.size <= 7

test "all the frames that came during a round of markers are handled before the next" (
  errands: Errands,
) {
  with_broker(() => {
    connect("roaster")
    display = net.connect("127.0.0.1", 8090)
    opening = connect_frame + "SUBSCRIBE\nid:s\ndestination:/a\nack:client\n\n\0"
    settled = write_then_read(display, opening + marker("/a", ""))[1].headers["ack"]
    expect write_then_read(display, "ACK\nid:{settled}\n\n\0").is_empty()
    expect send("roaster", marker("/a", "x".repeat(300_000))) == ""

    // The frames arrive while that marker's write waits. Their receipts escape each colon, so they
    // may need two writes.
    var frames = ""
    for at, (errand, size) in errands {
      frames.add(match errand {
        :ack => "ACK\nid:{settled}"
        :nack => "NACK\nid:{settled}"
        :send => "SEND\ndestination:/b"
        :subscribe => "SUBSCRIBE\nid:{at}\ndestination:/c"
      })

      frames.add("\nreceipt:{":".repeat(8000 - Int(size) % 8000)}\n\n\0")
    }

    expect send("roaster", marker("/a", "late")) == ""
    replies = write_then_read(display, frames)
    expect summary(replies)[1..].join(" ") == "RECEIPT ".repeat(errands.size) + "s=late"
  })
}

test "an ACK or a NACK counts as reading for the 60 s, but only if it settles a message" {
  with_broker(() => {
    (logger, read) = fall_behind(2, each("client", "client-individual"))
    (command, is_repeated) = (each("ACK", "NACK"), each(false, true))
    for at in 0..2 {
      wait(50s)
      _ = Net.write(logger, answer(command, read[if is_repeated { 0 } else { at }]))
    }

    wait(50s)
    expect (Net.write(logger, "\n") is :closed) == is_repeated
    wait(12s)
    expect Net.write(logger, "\n") is :closed
  })
}

test "a NACK that's behind its UNSUBSCRIBE brings nothing back, and one that's ahead of it does" {
  with_broker(() => {
    (logger, read) = fall_behind(2, "client-individual")
    frames =
      answer("NACK", read[0]) + "UNSUBSCRIBE\nid:s\nreceipt:r\n\n\0" + answer("NACK", read[1])
    expect summary(write_then_read(logger, frames))[1..] == ["s=0", "RECEIPT"]
  })
}

test "a frame that's begun while a write waits has the usual 60 s for each piece" {
  with_broker(() => {
    (logger, _) = fall_behind(0, "client")
    expect write_then_read(logger, "SEND\n").size == 1
    wait(55s)
    if each(true, false) {
      expect summary(write_then_read(logger, "destination:/a\nreceipt:r\n\n\0")) == ["RECEIPT"]
      wait(5m)
      expect summary(write_then_read(logger, "DISCONNECT\nreceipt:r\n\n\0")) == ["RECEIPT"]
    } else {
      expect write_then_read(logger, "destination:/a\n").is_empty()
      wait(55s)
      expect write_then_read(logger, "").is_empty()
      last = write_then_read(logger, "") + write_then_read(logger, "")
      expect last.map(each => each.headers["message"]) == ["timed out waiting for a frame"]
    }
  })
}

test "a frame that's begun before a write waits, and finished during it, starts no clock" {
  with_broker(() => {
    (logger, _) = fall_behind(0, "client")
    expect write_then_read(logger, "").size == 1
    expect write_then_read(logger, "SEND\n").is_empty()
    roast([".".repeat(150_000)])
    replies = write_then_read(logger, "destination:/a\nreceipt:r\n\n\0")
    expect replies.map(each => each.command) == ["MESSAGE", "RECEIPT"]
    wait(5m)
    expect summary(write_then_read(logger, "DISCONNECT\nreceipt:r\n\n\0")) == ["RECEIPT"]
  })
}

test "a frame that has stalled for 60 s by the end of a long write gets its ERROR" {
  with_broker(() => {
    (logger, _) = fall_behind(0, "client")
    wait(30s)
    expect Net.write(logger, "SEND\n") is :sent
    var wire = List<u8>()
    for _ in 0..3 {
      _ = Net.read(logger, edit wire, 20_000)
      wait(25s)
    }

    while Net.read(logger, edit wire, 64 << 10) is :ok(_) {}
    expect frames_in(wire).map(each => each.headers.get("message") else each.command)
      == ["MESSAGE", "timed out waiting for a frame"]
  })
}

type Deed = ack(u8) | nack(u8) | send(u16) | subscribe
type Deeds = List<(Deed, Bool)> where it.size <= 8  // each with whether it asks for a receipt
type Parting = closes | is_taken_over | freezes | stops_mid_frame | is_refused | disconnects
type Fate = unanswered | acknowledged | rejected

test "what a logger acknowledges while a write waits is gone, however its connection ends" (
  is_cumulative: Bool,
  deeds: Deeds,
  parting: Parting,
) {
  with_broker(() => {
    mode = if is_cumulative { "client" } else { "client-individual" }
    (logger, read) = fall_behind(4, mode)
    var wire = "", fates = List.filled(read.size, Fate.unanswered)
    for number, (deed, wants_receipt) in deeds {
      receipt = if wants_receipt { "\nreceipt:{number}" } else { "" }
      match deed {
        :ack(choice) | :nack(choice) => {
          at = Int(choice) % read.size
          command = if deed is :ack(_) { "ACK" } else { "NACK" }
          wire.add(answer(command + receipt, read[at]))
          for edit fate in fates[(if is_cumulative { 0 } else { at })..at + 1] {
            if fate is :unanswered {
              fate = if deed is :ack(_) { :acknowledged } else { :rejected }
            }
          }
        }
        :send(size) => wire.add(marker("/other{receipt}", "x".repeat(size)))
        :subscribe => wire.add("SUBSCRIBE\nid:{number}\ndestination:/quiet{receipt}\n\n\0")
      }
    }

    // An ACK that's behind the end of the conversation is no part of it.
    wire.add(match parting {
      :stops_mid_frame => answer("ACK", read[3]).trim_suffix("\0")
      :is_refused => "FLY\n\n\0" + answer("ACK", read[3])
      :disconnects => "DISCONNECT\n\n\0" + answer("ACK", read[3])
      :closes | :is_taken_over | :freezes => ""
    })

    expect Net.write(logger, wire) is :sent
    if parting is :closes {
      wait(1s)  // A simulated reset destroys unread input. test/acks.py has the real kind.
      Net.close(logger)
    }

    if parting is :freezes { wait(62s) }

    connect("next")
    var kept = resume("next", durable_frame("s", "log", mode))
    expect kept.pop()?.body.size == 150_000
    left = [0, 1, 2, 3].filter(at => fates[at] is not :acknowledged)
    expect summary(kept) == left.map(at => "s={at}")
  })
}
