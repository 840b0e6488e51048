#!/usr/bin/env python3
"""Crowds the built broker with displays that never read, and sees that roasters carry on."""
import contextlib
import random
import time
from concurrent.futures import ThreadPoolExecutor

from durable import leave_away, logger
from giving_way import MIB, send
from stomp import Client, broker, encode, marker, subscriber


def push(displays, wire, seconds):
    """Each display sends as much of `wire` as the broker takes in that time."""
    deadline, left = time.monotonic() + seconds, {each: memoryview(wire) for each in displays}
    while left and time.monotonic() < deadline:
        for display, rest in list(left.items()):
            display.socket.setblocking(False)
            try:
                with contextlib.suppress(BlockingIOError):
                    left[display] = rest[display.socket.send(rest) :]
            except ConnectionError:
                left[display] = b""
        left = {display: rest for display, rest in left.items() if rest}
        time.sleep(0.001)


def crowd_never_stops_the_broker(process, count, receive_buffer, markers, size):
    leave_away("log", "/k")
    send(roaster := Client(), "/k", b"kept")
    displays = [subscriber("/a", receive_buffer) for _ in range(count)]
    for _ in range(markers):
        send(roaster, "/a", bytes(size))
    send(Client(), "/e", b"ok")

    for display in displays:
        display.close()
    assert logger("log", "/k", "true").read()[2] == b"kept"
    process.terminate()
    assert process.wait(4) == 0


def displays_that_go_on_sending():
    displays = [subscriber("/a", 4096) for _ in range(5)]
    send(Client(), "/a", *[bytes(MIB)] * 6)
    for display in displays:
        push([display], marker("/n", bytes(1000)) * 12_000, 1)
    time.sleep(1)
    send(Client(), "/e", bytes(MIB))


CHATTER = {
    "nothing": b"",
    "markers": marker("/n", bytes(1000)) * 9000,
    "receipts": encode("SEND", {"destination": "/n", "receipt": "r" * 4000}) * 3000,
    "large markers": marker("/n", bytes(MIB)) * 9,
    "part of a marker": marker("/n", bytes(MIB))[:-1],
}


def drawn_crowd_never_costs_a_roaster(process, seed):
    """Whatever frozen displays are like, and whatever they send, a 64 MB broker takes every marker,
    keeps up with a prompt logger, and keeps an absent one's small backlog. Others may have filled
    it already."""
    chance = random.Random(seed)
    count, size = chance.choice([5, 40, 120, 245]), chance.choice([0, 1000, 15_000, 70_000, MIB])
    receive_buffer, destinations = chance.choice([4096, None]), chance.choice([1, 1, 7, count])
    id_size, copies = chance.choice([(1, 1), (1, 1), (1, 20), (8000, 1)])
    chatter, chats_after = chance.choice(list(CHATTER)), chance.randrange(8)
    mode = chance.choice(["auto", "auto", "client", "client-individual"])
    ballast = chance.choice([0, 0, 30, 36])

    leave_away("log", "/k")
    send(roaster := Client(), "/k", b"kept")
    for number in range(ballast):
        leave_away(str(number), f"/away/{number}")
        send(roaster, f"/away/{number}", bytes(MIB))
    prompt, displays = subscriber("/0"), [Client(receive_buffer) for _ in range(count)]
    for at, display in enumerate(displays):
        for id in range(copies):
            terms = {"destination": f"/{at % destinations}", "ack": mode}
            display.call("SUBSCRIBE", {"id": f"{id:{id_size}}", **terms})

    others = [Client() for _ in range(3)]
    batch = [bytes(size)] * max(1, min(100, 100_000 // (size + 1)))
    markers = min(10 * MIB // (size + 300), 200_000 * destinations // (count * copies))
    turns = max(1, markers // len(batch))
    for round in range(10):
        for turn in range(round * turns, (round + 1) * turns):
            send(roaster, f"/{turn % destinations}", *batch)
            if turn % destinations == 0:
                assert [prompt.read()[2] for _ in batch] == batch
        if round == chats_after:
            push(displays, CHATTER[chatter], 0.5)
        with ThreadPoolExecutor(3) as pool:
            list(pool.map(lambda other: send(other, "/e", bytes(MIB)), others))

    assert logger("log", "/k", "true").read()[2] == b"kept"
    process.terminate()
    assert process.wait(5) == 0


if __name__ == "__main__":
    for memory, *crowd in [
        ("128M", 400, 4096, 10_000, 1000),
        ("64M", 40, 4096, 40_000, 100),
        ("128M", 100, 4096, 40_000, 100),
        ("64M", 200, None, 10_000, 1000),
        ("256M", 800, None, 10_000, 1000),
    ]:
        with broker(STET_MEMORY=memory) as process:
            crowd_never_stops_the_broker(process, *crowd)
    with broker(STET_MEMORY="64M"):
        displays_that_go_on_sending()
    for seed in range(16):
        with broker(STET_MEMORY="64M") as process:
            drawn_crowd_never_costs_a_roaster(process, seed)
