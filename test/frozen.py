#!/usr/bin/env python3
"""Crowds the built broker with displays that never read, and sees that roasters carry on."""
import time

from roastery import MIB, leave_away, logger, push, send
from stomp import Client, broker, marker, subscriber


def crowd_never_stops_the_broker(process, count, receive_buffer, markers, size):
    leave_away("log", "/k")
    send(roaster := Client(), "/k", b"kept")
    displays = [subscriber("/a", receive_buffer) for _ in range(count)]
    for _ in range(markers):
        send(roaster, "/a", bytes(size))
    send(Client(), "/e", b"ok")

    for display in displays:
        display.close()
    assert logger("log", "/k", "true").read()[2] == b"kept"
    process.terminate()
    assert process.wait(4) == 0


def displays_that_go_on_sending():
    displays = [subscriber("/a", 4096) for _ in range(5)]
    send(Client(), "/a", *[bytes(MIB)] * 6)
    for display in displays:
        push([display], marker("/n", bytes(1000)) * 12_000, 1)
    time.sleep(1)
    send(Client(), "/e", bytes(MIB))


if __name__ == "__main__":
    for memory, *crowd in [
        ("128M", 400, 4096, 10_000, 1000),
        ("64M", 40, 4096, 40_000, 100),
        ("128M", 100, 4096, 40_000, 100),
        ("64M", 200, None, 10_000, 1000),
        ("256M", 800, None, 10_000, 1000),
    ]:
        with broker(STET_MEMORY=memory) as process:
            crowd_never_stops_the_broker(process, *crowd)
    with broker(STET_MEMORY="64M"):
        displays_that_go_on_sending()
