# Reviews
Bugs 1 to 5 below have since been fixed, and their inputs are in the scripts in test/ and slow/.

## 2027-01-07, of d865ed5
I ran the built broker with a Python client of my own, and found three bugs.

These were right: frames sent a byte at a time, odd headers, frames inside a body, the largest frame,
half-closed connections, the 60 s for a partial frame, SIGTERM with readers that are behind, and 30
late joiners racing three roasters. So were 36 random mixes of frozen displays, absent loggers and
latest markers, on brokers of 32 to 128 MB: no roaster was refused, no resumed logger had a gap, and
no latest marker was stale. I didn't try a third-party STOMP client.

### Bug 1: markers that were acknowledged count as unacknowledged, and a durable backlog is lost
**Input,** with no `STET_MEMORY`. A logger subscribes with `ack:client` and `durable:log`. It reads
50 markers of 1 MiB, and NACKs the last. As each comes again it sends an ACK, with no `receipt`, and
waits 10 ms. After the 30th it pauses, and a second later a roaster sends 20 more of 1 MiB, each with
a receipt. The logger then carries on.

**Right answer.** It gets the other 40. Its subscription holds 40 MiB, and README.md's limit is 64.

**What happened.** After six more it got `too many messages are unacknowledged`. Resuming gave
`resumed:false`, so 34 markers that had receipts were lost. Without `durable` it got the same ERROR
after 63 of the 70.

It also happens with no NACK. In both of these the logger has an ordinary subscription, and its
`SO_RCVBUF` is 64 KiB:
- It reads 40 markers of 1 MiB, 30 more are sent, and it reads 10 of those. It acknowledges all 50,
  waits a second, and goes on, acknowledging each. At most 20 MiB is unacknowledged, but after 13 of
  the 20 it got `too many messages are unacknowledged`, in either mode.
- With `STET_MEMORY=128M`, an absent logger has 50 markers of 1 MiB, and 200 clients are idle, so a
  share is 648 messages. 1,000 markers of 20,000 bytes are sent to a logger in `client` mode. It then
  reads one each millisecond, and acknowledges each at once. It should get them all, but after 658 it
  got `the broker is full`.

### Bug 2: loggers that hold nothing still fill the broker, and an absent logger loses its markers
**Input,** with `STET_MEMORY=128M`. Four loggers take turns, each on its own destination in `client`
mode. Each reads 100,000 empty markers, acknowledges the last, unsubscribes and stays connected. Its
ACK and UNSUBSCRIBE get receipts. Five seconds later a durable logger subscribes and leaves, 58
markers of 1 MiB are sent to it, and it returns.

**Right answer.** `resumed:true`, and the 58 markers. They're under half of the memory, and nobody
else has a message or a subscription, so there should be room (rule 8). If the four acknowledge every
1,000 instead, even 62 are kept.

**What happened.** `resumed:false`, and all 58 were lost. With about 145 such loggers, each taking as
long a run as the broker allowed, an away subscription of just 200 KB was dropped. With about 80 on a
64 MB broker, a lone roaster was reset when it sent 1 MiB.

### Bug 3: five displays that stop reading get a roaster reset
**Input,** with `STET_MEMORY=64M`. Five displays subscribe to `/a`, with an `SO_RCVBUF` of 4 KiB, and
never read. Six markers of 1 MiB are sent there. Each display then tries to send 12,000 markers of
1,000 bytes to `/n`, which has no subscriber. A second later, a roaster sends one marker of 1 MiB to
`/e`, with a `receipt`.

**Right answer.** A RECEIPT, by rule 7, with a display ended if there's no room. Only one large frame
is arriving, and README.md asks for at most 32 MiB for that.

**What happened.** The roaster was reset, with no ERROR, and so were four more tries on new
connections. Small markers got through. The log said `task stopped: Memory`, with 41 MB in use. Five
roasters that ask for receipts and never read them do the same. I didn't see it at 96 or 128 MB.

### For the owner to decide
README.md or NOTES.md allows each of these. I tried them, and they could hurt a user.
1. **A large NACK can leave the logger and the broker waiting for each other.** One NACK rejected
   190,000 empty markers, and the logger acknowledged each as it came again, in ACKs of about 130
   bytes. After about 110,000 it had passed the 8 MiB of input, and was still stuck when I gave up
   20 s later. A NACK of 100,000 was fine.
2. **An absent logger can get a prompt one ended.** On a 128 MB broker with 400 idle clients, an
   absent logger had 62 MiB. A burst of 1,000 one-byte markers ended a logger that was acknowledging
   each at once, for passing its equal share. The absent one, which held far more, was kept.
3. **An absent logger can leave a late display blank.** With 63 MiB kept for one on a 128 MB broker,
   a latest marker of 100 KB was forgotten at the next SEND. The display can't tell that from a
   destination where nothing was sent. One of 1 KB was kept.
4. **A marker can come back after its ACK got a receipt.** A durable logger in `client` mode read two
   markers and rejected the second, which rejects both. It then acknowledged the first by its old
   `ack` id, got a receipt, and was given it again on resuming. NOTES.md says that such an ACK is
   ignored, but rule 10 says "never one whose ACK got a receipt".
5. **One marker can end a display that isn't behind.** With 32 subscriptions to one destination, a
   single marker of 1 MiB got it `too many messages are waiting to be read`.
6. **Anyone can erase a logger's backlog,** by resuming its name and unsubscribing. Anyone can also
   take all 256 names, which never expire, so that no new logger can begin. That follows from having
   no sign-in, which you've accepted.

## 2027-01-07, a second review, of fab1595
The code is the same as above, so bugs 1 to 3 still stand. I looked where that review didn't: at
crowds of displays, slow but steady readers, and long runs. I used the built broker and a Python
client of my own, and found two more bugs.

These were right:
- A broker at its limit of connections, and as many 1 MiB senders at once as README.md allows.
- 100 senders stalled partway through 1 MiB, and 256 absent loggers on one destination.
- Room for large markers after 20,000 connections, 500,000 subscriptions, long `auto` and durable
  backlogs, and small markers that were freed from among kept ones.
- Two minutes of silence after a trailing newline, and two of always being partway through a frame.
- 12 random runs, on 48 MB to 1 GB, in which eight `client-individual` clients raced three roasters
  with takeovers, NACKs, UNSUBSCRIBEs, stalls and `latest`. There was no gap, changed body or panic.

### Bug 4: many displays that stop reading take the broker down, sometimes until it's killed
**Input,** with `STET_MEMORY=128M`, which allows 512 connections. 400 displays subscribe to `/a` in
`auto` mode, with an `SO_RCVBUF` of 4 KiB, and never read. One roaster sends markers of 1,000 bytes
there, and waits for each receipt. Once it fails, every client closes its socket.

**Right answer.** A RECEIPT for each marker, by rule 7, with displays ended as room is needed. Other
clients carry on, by rule 5. Only about 4 MB of markers is sent, and no large frame.

**What happened.** In each of six runs, the roaster was reset at marker 4,340, with no ERROR. So was
a client with no subscription, when it sent two bytes to `/e`.
- In five runs the broker never came back. With no client left, it didn't answer CONNECT in the 90 s
  that I waited, or 330 s in one run. It didn't exit within 15 s of SIGTERM, where NOTES.md says 4,
  and had to be killed. The log kept saying `task stopped: Memory`, with 147 MB in use.
- In the other, it exited by itself with code 102.

Either way, every durable subscription and its markers are lost.

It depends on the number of displays and the markers' size, and many mixes were fine. These weren't:

| Memory | Displays | `SO_RCVBUF` | Body | The roaster was reset after about |
|-|-|-|-|-|
| 64M | 40 or 50 | 4 KiB | 100 bytes | 17,700 markers |
| 128M | 100 | 4 KiB | 100 bytes | 17,700 |
| 64M | 200 | the default | 1,000 bytes | 4,400 or 8,500 |
| 256M | 800 | the default | 1,000 bytes | 4,450 |

The run with 50 also never came back. The others did once the displays had gone. In the last two
rows I left the displays connected, and no new client could send for about a minute. Some runs logged
`Panic … the shared state can't grow`. With 300 displays on 128M, a prompt logger was reset too.

### Bug 5: a slow logger is reset while it's reading, loses its ACKs, and never catches up
**Input,** with no `STET_MEMORY`, and default sockets. A logger with `ack:client` and `durable:log`
is away while 2,000 numbered markers of 100 bytes are sent. It resumes, reads five markers a second,
and acknowledges each. Whenever its connection ends, it resumes again.

**Right answer.** It has all 2,000 after 400 s. It's far inside every limit, and README.md resets a
client only if it "reads nothing for 60 s". Even if it's reset, it should carry on where it left off.

**What happened.** After 61 s and about 305 markers it was reset, with no ERROR. On resuming, it was
given the first marker again, so none of its ACKs had counted. The same happened on each connection,
so it records those 305 over and over, and never reaches the rest or any new marker.

It was the same with a backlog of 50,000, in `client-individual` mode, with a `receipt` on each ACK
(none came), with Ethernet's segment size, and with 500 markers of 1,000 bytes at one a second. A
display in `auto` mode was reset in the same way. It didn't happen with a backlog of 1,000, at ten
markers a second, or with an `SO_RCVBUF` of 4 KiB.

### For the owner to decide
README.md or NOTES.md allows each of these too. I tried them, and they could hurt a user.

7. **A logger that stops partway through a backlog can lose all of that visit's ACKs.** With 50,000
   kept, one acknowledged 1,000 in 10 s, sent DISCONNECT, and closed 2 s later. Four such visits began
   at markers 0, 584, 584 and 584. To be safe it has to wait for a receipt, and a DISCONNECT's comes
   only after the whole backlog.
8. **A logger is told only once that it has a gap.** One was dropped for passing 64 MiB. It subscribed
   again, but its connection ended before it read `resumed:false`. Its next try got `resumed:true`,
   with no sign that 65 markers were missing. Rule 10 counts from the new subscription.
9. **A roaster that closes without reading loses markers.** One wrote 1,000 markers that asked for
   receipts, and a DISCONNECT, and closed at once. Only 53 went out. With no receipts asked for and
   CONNECTED unread, 907 of 5,000 did.
10. **Subscriptions cost their own client nothing, and an absent logger its markers.** On a 128 MB
    broker, six clients made about 5,450 subscriptions to a destination with a 16,000-byte name. They
    held no message, so an away subscription with one marker of 100 KB was dropped for them. With 300
    clients trying for 1,000 subscriptions each to `/a`, a marker for `/a` was refused.
