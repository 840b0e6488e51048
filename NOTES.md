# Notes

## Open questions
- **How slowly may an ended connection read, and still get its ERROR?** The ERROR can't land inside
  a MESSAGE, so a connection that's ended to make room keeps the write that it has begun: under
  64 KiB and one more message. It's reset if it takes 2 s over 128 KiB of that, or if there's no room
  and that write is now the most that anyone holds. The second can reset a display that's reading,
  since otherwise a roaster would have to wait for it.

## Rules that must always hold
1. A marker's body arrives exactly as it was sent, NULs and all, however the network splits it.
2. Acknowledging a message never settles a message of another subscription, even on the same
   connection and destination.
3. In `client` mode an acknowledgment settles that message and the earlier ones, and no later one.
   In `client-individual` mode it settles only that message.
4. A subscription gets every marker that's sent to its destination while it lasts, in order, and no
   others. It never skips one and carries on.
5. A client that is slow, silent or broken never makes a roaster or another display wait for it,
   and can't make the broker keep an unlimited amount for it.
6. A receipt means that the frame took effect. A frame that's refused has no effect, though
   connections may have been ended in trying to make room for it.
7. Displays that stop reading or acknowledging never get a roaster's marker refused.
8. Nobody is ended to make room while another connection holds more, or while there's room.
9. An ERROR never lands inside a MESSAGE.

## Other rules
- If the sender of a SEND or SUBSCRIBE holds the most, it's ended itself, and its frame is refused.
- Room is measured in the memory that's really in use. Ending a connection frees no marker that
  another still holds, and the gaps that small markers leave don't fit a large one. So one frame may
  end several connections.
- An `ack` id means something only on the connection that was given it. On any other, even the same
  client's after a reconnection or a restart, quoting it is an error.
- An ACK or NACK is ignored if its message is already settled, or if its subscription was on this
  connection and has ended. One for any other id that the connection wasn't given is an error.
- A redelivery counts as the newest message of its subscription, so acknowledging a message that came
  before it doesn't settle it.
- Markers that were sent before an UNSUBSCRIBE or a DISCONNECT arrive before its receipt.
- A SEND's receipt means that the marker is queued for its subscribers, and not that they've read it.
- A SEND's headers are passed on, apart from `receipt` and those that the broker sets: `message-id`,
  `subscription`, `ack`, `redelivered` and `content-length`. Of repeated headers, only the first is.
- The broker adds its own headers, so a MESSAGE may pass the 16 KiB and 128 headers that a client's
  frame is held to.
- A `message-id` is a random UUID, so it isn't used again after a restart.
- A frame with a `transaction` header is refused, so that it doesn't take effect uncommitted.
- A colon in a header's value is accepted without its escape.
- A marker that has no receipt may or may not have gone out.
- A client that has connected may stay silent between frames for as long as it likes.
- On SIGTERM the broker takes no more markers, and exits within 4 s. Each client gets the markers and
  receipts that wait for it, and then an ERROR that says why. One that hasn't read them in about
  3 s is cut off without the rest, or the ERROR. Unacknowledged markers aren't kept.
