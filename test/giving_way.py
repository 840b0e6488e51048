#!/usr/bin/env python3
"""Fills the built broker with markers that clients hold in different ways, and sees who's ended."""
import contextlib
import socket
import time
from concurrent.futures import ThreadPoolExecutor

from roastery import MIB, OUSTED, Display, holder, is_connected, numbered, send
from stomp import Client, broker, encode, marker, subscriber

WAYS_TO_HOLD = ["unread", "half read", "unacknowledged", "rejected"]


def displays_that_never_acknowledge(count, mode):
    displays, errors = [Display(f"/{number}", mode) for number in range(count)], []
    logger, roaster = subscriber("/log", ack="client"), Client()
    for number in range(400):
        display, body = displays[number % count], numbered(number, MIB)
        send(roaster, display.destination, body)
        display.expect(body)
        errors += [display.error] if display.error else []

        send(roaster, "/log", numbered(number, 0))
        _, headers, logged = logger.read()
        assert logged == numbered(number, 0), headers
        logger.call("ACK", {"id": headers["ack"]})
    assert errors[0] == OUSTED, errors[0]


def careless_displays_spare_a_logger(count, mode):
    """Displays that never acknowledge fill the broker, and no client is reset for it."""
    displays = [subscriber("/small", ack=mode) for _ in range(count)]
    logger, roaster, body = subscriber("/large", ack="client"), Client(), b"x" * (1 << 20)

    def last_bytes(display):
        tail = b""
        while piece := display.socket.recv(1 << 20):
            tail = (tail + piece)[-100:]
        return tail

    with ThreadPoolExecutor(len(displays)) as pool:
        endings = pool.map(last_bytes, displays)
        try:
            for _ in range(100):
                roaster.socket.sendall(marker("/small", b"") * (16_000 // count))
                roaster.call("SEND", {"destination": "/large"}, body)
                _, headers, received = logger.read()
                assert received == body, headers
                logger.call("ACK", {"id": headers["ack"]})
        finally:
            for display in displays:
                with contextlib.suppress(OSError):  # The broker may have closed it already.
                    display.socket.shutdown(socket.SHUT_WR)

    full = encode("ERROR", {"message": "the broker is full"})
    errors = [ending for ending in endings if b"ERROR" in ending]
    assert errors and all(ending.endswith(full) for ending in errors), errors


def only_the_heaviest_is_ended(error_for_a):
    """B's markers are the oldest, and one of C's finds the broker full, but A holds the most."""
    a, b, c = (Display(f"/{name}", "client") for name in "abc")
    roaster = Client()
    for display, count in [(b, 5), (a, 50), (c, 40)]:
        for number in range(count):
            send(roaster, display.destination, numbered(number, MIB))
            display.expect(numbered(number, MIB))
        assert display.error is None

    send(roaster, "/a", b"drop")
    a.expect(b"drop")
    assert a.error == error_for_a, a.error
    b.client.socket.sendall(encode("NACK", {"id": b.last_ack}))
    assert [b.client.read()[2] for _ in range(5)] == [numbered(number, MIB) for number in range(5)]
    for display in [b, c]:
        display.client.call("DISCONNECT", {})


def markers_count_however_they_are_held(heaviest_way):
    """Markers count once each while they're held, and not at all afterward."""
    roaster = Client()
    past = ["read", "acknowledged", "unsubscribed"]
    others = [holder(f"/{way}", 40, way, roaster) for way in past]
    heaviest = holder("/heaviest", 22, heaviest_way, roaster)
    others += [holder(f"/{way}", 17, way, roaster) for way in WAYS_TO_HOLD]
    assert all(is_connected(client) for client in others)
    if heaviest_way in ["unacknowledged", "partway through a frame"]:
        assert heaviest.read() == OUSTED
    assert not is_connected(heaviest)


def slow_readers_get_their_errors():
    """They share their markers, so ending one frees nothing, and each is partway through one."""
    slow, roaster = [Display("/slow", "auto") for _ in range(4)], Client()
    bodies = [numbered(number, MIB) for number in range(30)]

    def read_slowly(display):
        for body in bodies:
            time.sleep(0 if display.error else 0.5)
            display.expect(body)
        return display.error

    with ThreadPoolExecutor(len(slow)) as pool:
        others = [holder(f"/{name}", 20, "unacknowledged", roaster) for name in "ab"]
        errors = pool.map(read_slowly, slow)
        send(roaster, "/slow", *bodies)
        others.append(holder("/c", 20, "unacknowledged", roaster))
        assert list(errors) == [OUSTED] * len(slow)
    assert all(is_connected(client) for client in others)


def gaps_are_used_again():
    """One display's small markers lie among the others', and ending it still makes room."""
    displays = [Display(f"/{number}", "client") for number in range(12)]
    roaster, visitor, body, rounds_left = Client(), Client(), bytes(1500), 200
    while rounds_left > 0:
        for display in displays:
            send(roaster, display.destination, body)
            display.expect(body)
        visitor.call("SUBSCRIBE", {"id": "s", "destination": "/visit"})
        visitor.call("UNSUBSCRIBE", {"id": "s"})
        rounds_left -= any(display.error for display in displays)
    assert [display.error for display in displays if display.error] == [OUSTED]


if __name__ == "__main__":
    for memory, test, *arguments in [
        ("128M", displays_that_never_acknowledge, 2, "client"),
        ("128M", displays_that_never_acknowledge, 40, "client-individual"),
        ("64M", careless_displays_spare_a_logger, 10, "client-individual"),
        ("64M", careless_displays_spare_a_logger, 40, "client"),
        ("64M", careless_displays_spare_a_logger, 200, "client-individual"),
        ("128M", only_the_heaviest_is_ended, OUSTED),
        ("1G", only_the_heaviest_is_ended, None),
        *[("128M", markers_count_however_they_are_held, way) for way in WAYS_TO_HOLD],
        ("128M", markers_count_however_they_are_held, "partway through a frame"),
        ("128M", slow_readers_get_their_errors),
        ("128M", gaps_are_used_again),
    ]:
        with broker(STET_MEMORY=memory):
            test(*arguments)
