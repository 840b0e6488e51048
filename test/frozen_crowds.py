#!/usr/bin/env python3
"""Sends many small markers to hundreds of frozen displays, and sees that the broker survives."""

from roastery import leave_away, logger, send
from stomp import Client, broker, subscriber


def crowd_never_stops_the_broker(process, count, receive_buffer, markers, size):
    leave_away("log", "/k")
    send(roaster := Client(), "/k", b"kept")
    displays = [subscriber("/a", receive_buffer) for _ in range(count)]
    for _ in range(markers):
        send(roaster, "/a", bytes(size))
    send(Client(), "/e", b"ok")

    for display in displays:
        display.close()
    assert logger("log", "/k", "true").read()[2] == b"kept"
    process.terminate()
    assert process.wait(4) == 0


if __name__ == "__main__":
    for memory, *crowd in [
        ("128M", 400, 4096, 10_000, 1000),
        ("64M", 40, 4096, 40_000, 100),
        ("128M", 100, 4096, 40_000, 100),
        ("64M", 200, None, 10_000, 1000),
        ("256M", 800, None, 10_000, 1000),
    ]:
        with broker(STET_MEMORY=memory) as process:
            crowd_never_stops_the_broker(process, *crowd)
