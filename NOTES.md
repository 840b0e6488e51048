# Notes

## Open questions
- **Does a client with subscriptions but no messages "hold nothing", for rule 17?** For now the
  rule covers only what's settled or unsubscribed from. Connections and live subscriptions take
  memory that nobody is ranked by, so enough of them can still cost an absent logger its markers.
  Preventing that needs a new limit on them, which no ticket gives.

## Rules that must always hold
1. A marker's body arrives exactly as it was sent, NULs and all, however the network splits it.
2. Acknowledging a message never settles a message of another subscription, durable or not, even on
   the same connection and destination.
3. In `client` mode an acknowledgment settles that message and the earlier ones, and no later one.
   In `client-individual` mode it settles only that message.
4. A subscription gets every marker that's sent to its destination while it lasts, in order, and no
   others, apart from a latest marker that it asks for. It never skips one and carries on.
5. A client that is slow, silent or broken never makes a roaster or another display wait for it,
   and can't make the broker keep an unlimited amount for it.
6. A receipt means that the frame took effect. A frame that's refused has no effect, though
   connections may have been ended, and latest markers forgotten, in trying to make room for it.
7. Displays that stop reading or acknowledging, however many are connected, never get a roaster
   reset or its marker refused, and never stop the broker.
8. No connection is ended and no away subscription is dropped to make room while another of either
   holds more, or while there's room. A connection under 64 KiB doesn't count, as it's never ended.
9. An ERROR never lands inside a MESSAGE.
10. After `resumed:true`, a logger gets every marker sent since its subscription began that it hasn't
    acknowledged or rejected three times, and never one whose ACK got a receipt. That doesn't cover
    an ACK that's ignored, such as one that quotes a rejected message's old `ack` id.
11. An absent logger never makes a roaster wait, or gets its marker refused.
12. A subscription that begins with the latest marker gets each later one too, in order, with no gap
    or repeat, even if roasters are sending as it subscribes.
13. A subscription that doesn't ask for the latest marker never gets one from before it began.
14. `latest:true` adds nothing when a durable subscription is resumed.
15. Latest markers may be forgotten when memory is short, and are forgotten before any connection is
    ended, away subscription dropped or frame refused for room.
16. An ACK that has reached the broker counts, even if the connection then ends. So a logger that
    acknowledges as it reads is never reset for not reading, or ended over messages that it has
    acknowledged. An ACK behind more input than the broker keeps hasn't reached it yet.
17. What a client has settled or unsubscribed from costs nobody room. So an absent logger never
    loses its markers to make room for clients that hold nothing.

## Other rules
- If the sender of a SEND or SUBSCRIBE holds the most, it's ended itself, and its frame is refused.
- If a connection and an away subscription tie for holding the most, the subscription goes first.
- Room is also made for a large frame while it's arriving, but only while some connection holds
  64 KiB or more.
- A SUBSCRIBE that resumes makes no room, and is never refused for room.
- When a SEND would otherwise be refused, away subscriptions under 64 KiB are dropped, heaviest
  first, until it fits or they hold under 64 KiB between them. A SUBSCRIBE never drops one.
- A slow reader can miss its ERROR. A connection that's ended to make room keeps the write that it
  has begun: under 64 KiB and one more message. It's reset if it takes 2 s over 128 KiB of that, or
  if there's no room and that write is now the most that anyone holds.
- A connection whose durable subscription is taken over, or passes 64 MiB, keeps its write in the
  same way, but has the usual 60 s in place of those 2 s. Its other durable subscriptions go away at
  once.
- Room is measured in the memory that's really in use. Ending a connection frees no marker that
  another still holds, and the gaps that small markers leave don't fit a large one. So one frame may
  end several connections. Memory that was freed in the last few seconds may still count, up to
  about a tenth of the limit.
- An `ack` id means something only on the connection that was given it. On any other, even the same
  client's after a reconnection or a restart, quoting it is an error.
- An ACK or NACK is ignored if its message is already settled, or if its subscription was on this
  connection and has ended. One for any other id that the connection wasn't given is an error.
- An ACK or NACK may take effect ahead of the connection's earlier frames, but receipts keep their
  order. It has no effect behind a DISCONNECT or a frame that's badly formed, and nor does a NACK
  behind its own UNSUBSCRIBE. Behind a frame that's refused for another reason, it may or may not.
- An ACK with a `receipt` stays in the kept input until the receipts before its own have been given.
- A redelivery counts as the newest message of its subscription, so acknowledging a message that came
  before it doesn't settle it.
- Markers that were sent before an UNSUBSCRIBE or a DISCONNECT arrive before its receipt. That
  includes a durable subscription's whole backlog, unless the UNSUBSCRIBE is for another
  subscription. Other frames are handled while a backlog is being collected, so their receipts may
  come amid it.
- A durable subscription's markers are in order among themselves, but not with those of the
  connection's other subscriptions.
- A kept marker has `redelivered:true` just if the broker has begun to write it before.
- A SEND's receipt means that the marker is queued for its subscribers, and not that they've read it.
- A SEND's headers are passed on, apart from `receipt` and those that the broker sets: `message-id`,
  `subscription`, `ack`, `redelivered` and `content-length`. Of repeated headers, only the first is.
- The broker adds its own headers, so a MESSAGE may pass the 16 KiB and 128 headers that a client's
  frame is held to.
- A `message-id` is a random UUID, so it isn't used again after a restart.
- A frame with a `transaction` header is refused, so that it doesn't take effect uncommitted.
- The ERROR for a bad frame has a `receipt-id` whenever the frame's first `receipt` header can be
  read: its line is whole, within the first 16 KiB, and UTF-8 with no undefined escape.
- A colon in a header's value is accepted without its escape.
- A marker that has no receipt may or may not have gone out.
- A client that has connected may stay silent between frames for as long as it likes.
- On SIGTERM the broker takes no more markers, and exits within 4 s. Each client gets the markers and
  receipts that wait for it, and then an ERROR that says why. One that hasn't read them in about
  3 s is cut off without the rest, or the ERROR. Unacknowledged markers aren't kept, and nor are
  durable subscriptions.
