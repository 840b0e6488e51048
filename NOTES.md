# Notes

## Rules that must always hold
1. A marker's body arrives exactly as it was sent, NULs and all, however the network splits it.
2. In `client` mode an acknowledgment settles that message and the earlier ones of its subscription,
   and in `client-individual` mode only that message. It never settles a later one, or one of
   another subscription, durable or not, even on the same connection and destination.
3. A subscription gets every marker that's sent to its destination while it lasts, in order and with
   no gap or repeat, even if roasters are sending as it subscribes. It never skips one and carries
   on. It gets no others, apart from the latest marker if it asks for that as it begins. Resuming a
   durable subscription isn't a beginning.
4. No client that is slow, silent or broken makes a roaster or another display wait for it, or makes
   the broker keep an unlimited amount for it. Displays that stop reading or acknowledging, however
   many, never stop the broker. Neither they nor absent loggers make a roaster wait, get it reset or
   get its marker refused. README.md's limit on large frames that arrive at once still applies.
5. A receipt means that the frame took effect. A frame that's refused has no effect, though
   connections may have been ended, and latest markers forgotten, in trying to make room for it.
6. Latest markers are forgotten before any connection is ended, away subscription dropped or frame
   refused for room. No connection is ended and no away subscription is dropped to make room while
   another of either holds more, or while there's room. A connection under 64 KiB doesn't count, as
   it's never ended.
7. An ERROR never lands inside a MESSAGE.
8. After `resumed:true`, a logger gets every marker sent since its subscription began that it hasn't
   acknowledged or rejected three times, and never one whose ACK got a receipt. That doesn't cover
   an ACK that's ignored, such as one that quotes a rejected message's old `ack` id.
9. An ACK that has reached the broker counts, even if the connection then ends. So a logger that
   acknowledges as it reads is never reset for not reading, or ended over messages that it has
   acknowledged. An ACK behind more input than the broker keeps hasn't reached it yet.
10. What a client has settled or unsubscribed from costs nobody room. So an absent logger never
    loses its markers to make room for clients that hold nothing. A client with live subscriptions
    isn't one of those.

## Other rules
**Frames**
- A frame with a `transaction` header is refused, so that it doesn't take effect uncommitted.
- A colon in a header's value is accepted without its escape.
- The ERROR for a bad frame has a `receipt-id` whenever the frame's first `receipt` header can be
  read: its line is whole, within the first 16 KiB, and UTF-8 with no undefined escape.
- A client that has connected may stay silent between frames for as long as it likes.

**Markers**
- A SEND's receipt means that the marker is queued for its subscribers, and not that they've read
  it. A marker that has no receipt may or may not have gone out.
- A SEND's headers are passed on, apart from `receipt` and those that the broker sets: `message-id`,
  `subscription`, `ack`, `redelivered` and `content-length`. Of repeated headers, only the first is.
  With the broker's own, a MESSAGE may pass the 16 KiB and 128 headers that a client is held to.
- A `message-id` is a random UUID, so it isn't used again after a restart.
- Markers that were sent before an UNSUBSCRIBE or a DISCONNECT arrive before its receipt. That
  includes a durable subscription's whole backlog, unless the UNSUBSCRIBE is for another
  subscription. Other frames are handled while a backlog is being collected, so their receipts may
  come amid it.
- A durable subscription's markers are in order among themselves, but not with those of the
  connection's other subscriptions. One has `redelivered:true` just if the broker has begun to write
  it before.

**Acknowledgments**
- An ACK or NACK is ignored if its message is already settled, or if its subscription was on this
  connection and has ended. One for any other id that the connection wasn't given is an error, even
  if the same client was given it before a reconnection or a restart.
- An ACK or NACK may take effect ahead of the connection's earlier frames, but receipts keep their
  order, so an ACK with a `receipt` counts toward the 8 MiB of input until the earlier ones are
  given.
- An ACK or NACK has no effect behind a DISCONNECT or a frame that's badly formed, and nor does a
  NACK behind its own UNSUBSCRIBE. Behind a frame that's refused for another reason, it may or may
  not.
- A redelivery counts as the newest message of its subscription, so acknowledging a message that
  came before it doesn't settle it.

**Making room**
- If the sender of a SEND or SUBSCRIBE holds the most, it's ended itself, and its frame is refused.
  If a connection and an away subscription tie for holding the most, the subscription goes first.
- Room is made for a large frame while it's arriving only if some connection holds 64 KiB or more.
- When a SEND would otherwise be refused, away subscriptions under 64 KiB are dropped, heaviest
  first, until it fits or they hold under 64 KiB between them. A SUBSCRIBE never drops one.
- Room is measured in the memory that's really in use. Ending a connection frees no marker that
  another still holds, and the gaps that small markers leave don't fit a large one. So one frame may
  end several connections. Memory that was freed in the last few seconds may still count, up to
  about a tenth of the limit.

**Ending a connection**
- A connection that's ended to make room, or whose durable subscription is taken over or passes
  64 MiB, keeps the write that it has begun: under 64 KiB and one more message. Its other durable
  subscriptions go away at once. It's reset, and misses its ERROR, if there's no room and that write
  is now the most that anyone holds. It's also reset if it's too slow. One that's ended for room has
  2 s for each 128 KiB, and the others have the usual 60 s.
- On SIGTERM the broker takes no more markers, and exits within 4 s. Each client gets the markers
  and receipts that wait for it, and then an ERROR that says why. One that hasn't read them in about
  3 s is cut off without the rest, or the ERROR. Unacknowledged markers aren't kept.
