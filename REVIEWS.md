# Reviews

## 2027-01-07, of d865ed5
I ran the built broker with a Python client of my own, and found three bugs.

These were right: frames sent a byte at a time, odd headers, frames inside a body, the largest frame,
half-closed connections, the 60 s for a partial frame, SIGTERM with readers that are behind, and 30
late joiners racing three roasters. So were 36 random mixes of frozen displays, absent loggers and
latest markers, on brokers of 32 to 128 MB: no roaster was refused, no resumed logger had a gap, and
no latest marker was stale. I didn't try a third-party STOMP client.

### Bug 1: markers that were acknowledged count as unacknowledged, and a durable backlog is lost
**Input,** with no `STET_MEMORY`. A logger subscribes with `ack:client` and `durable:log`. It reads
50 markers of 1 MiB, and NACKs the last. As each comes again it sends an ACK, with no `receipt`, and
waits 10 ms. After the 30th it pauses, and a second later a roaster sends 20 more of 1 MiB, each with
a receipt. The logger then carries on.

**Right answer.** It gets the other 40. Its subscription holds 40 MiB, and README.md's limit is 64.

**What happened.** After six more it got `too many messages are unacknowledged`. Resuming gave
`resumed:false`, so 34 markers that had receipts were lost. Without `durable` it got the same ERROR
after 63 of the 70.

It also happens with no NACK. In both of these the logger has an ordinary subscription, and its
`SO_RCVBUF` is 64 KiB:
- It reads 40 markers of 1 MiB, 30 more are sent, and it reads 10 of those. It acknowledges all 50,
  waits a second, and goes on, acknowledging each. At most 20 MiB is unacknowledged, but after 13 of
  the 20 it got `too many messages are unacknowledged`, in either mode.
- With `STET_MEMORY=128M`, an absent logger has 50 markers of 1 MiB, and 200 clients are idle, so a
  share is 648 messages. 1,000 markers of 20,000 bytes are sent to a logger in `client` mode. It then
  reads one each millisecond, and acknowledges each at once. It should get them all, but after 658 it
  got `the broker is full`.

### Bug 2: loggers that hold nothing still fill the broker, and an absent logger loses its markers
**Input,** with `STET_MEMORY=128M`. Four loggers take turns, each on its own destination in `client`
mode. Each reads 100,000 empty markers, acknowledges the last, unsubscribes and stays connected. Its
ACK and UNSUBSCRIBE get receipts. Five seconds later a durable logger subscribes and leaves, 58
markers of 1 MiB are sent to it, and it returns.

**Right answer.** `resumed:true`, and the 58 markers. They're under half of the memory, and nobody
else has a message or a subscription, so there should be room (rule 8). If the four acknowledge every
1,000 instead, even 62 are kept.

**What happened.** `resumed:false`, and all 58 were lost. With about 145 such loggers, each taking as
long a run as the broker allowed, an away subscription of just 200 KB was dropped. With about 80 on a
64 MB broker, a lone roaster was reset when it sent 1 MiB.

### Bug 3: five displays that stop reading get a roaster reset
**Input,** with `STET_MEMORY=64M`. Five displays subscribe to `/a`, with an `SO_RCVBUF` of 4 KiB, and
never read. Six markers of 1 MiB are sent there. Each display then tries to send 12,000 markers of
1,000 bytes to `/n`, which has no subscriber. A second later, a roaster sends one marker of 1 MiB to
`/e`, with a `receipt`.

**Right answer.** A RECEIPT, by rule 7, with a display ended if there's no room. Only one large frame
is arriving, and README.md asks for at most 32 MiB for that.

**What happened.** The roaster was reset, with no ERROR, and so were four more tries on new
connections. Small markers got through. The log said `task stopped: Memory`, with 41 MB in use. Five
roasters that ask for receipts and never read them do the same. I didn't see it at 96 or 128 MB.

### For the owner to decide
README.md or NOTES.md allows each of these. I tried them, and they could hurt a user.
1. **A large NACK can leave the logger and the broker waiting for each other.** One NACK rejected
   190,000 empty markers, and the logger acknowledged each as it came again, in ACKs of about 130
   bytes. After about 110,000 it had passed the 8 MiB of input, and was still stuck when I gave up
   20 s later. A NACK of 100,000 was fine.
2. **An absent logger can get a prompt one ended.** On a 128 MB broker with 400 idle clients, an
   absent logger had 62 MiB. A burst of 1,000 one-byte markers ended a logger that was acknowledging
   each at once, for passing its equal share. The absent one, which held far more, was kept.
3. **An absent logger can leave a late display blank.** With 63 MiB kept for one on a 128 MB broker,
   a latest marker of 100 KB was forgotten at the next SEND. The display can't tell that from a
   destination where nothing was sent. One of 1 KB was kept.
4. **A marker can come back after its ACK got a receipt.** A durable logger in `client` mode read two
   markers and rejected the second, which rejects both. It then acknowledged the first by its old
   `ack` id, got a receipt, and was given it again on resuming. NOTES.md says that such an ACK is
   ignored, but rule 10 says "never one whose ACK got a receipt".
5. **One marker can end a display that isn't behind.** With 32 subscriptions to one destination, a
   single marker of 1 MiB got it `too many messages are waiting to be read`.
6. **Anyone can erase a logger's backlog,** by resuming its name and unsubscribing. Anyone can also
   take all 256 names, which never expire, so that no new logger can begin. That follows from having
   no sign-in, which you've accepted.
