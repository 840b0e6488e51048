#!/usr/bin/env python3
"""Asks the built broker for latest markers, and checks that keeping them costs nobody anything."""
import time
from concurrent.futures import ThreadPoolExecutor

from checks import large_frames_arrive_at_once
from roastery import (
    MIB, expect_only, holder, is_connected, leave_away, logger, numbered, send, send_numbered,
)
from stomp import Client, broker, encode, marker, subscriber


def latest(destination):
    """Returns the body that a subscription begins with, or None."""
    display = subscriber(destination, latest="true")
    display.socket.sendall(encode("DISCONNECT", {"receipt": "r"}))
    command, _, body = display.read()
    display.close()
    return body if command == "MESSAGE" else None


def displays_join_while_the_roaster_sends():
    roaster, receipted = Client(), 1
    send(roaster, "/roaster/1", b"1")

    def join(moment):
        display, deadline = Client(), time.monotonic() + 60
        while (earliest := receipted) < moment:
            assert time.monotonic() < deadline
            time.sleep(0.001)
        display.call("SUBSCRIBE", {"id": "s", "destination": "/roaster/1", "latest": "true"})
        assert (first := int(display.read()[2])) >= earliest
        for number in range(first + 1, 5001):
            assert int(display.read()[2]) == number
        display.call("DISCONNECT", {})

    with ThreadPoolExecutor(20) as pool:
        joins = pool.map(join, range(1, 5000, 250))
        for number in range(2, 5001):
            send(roaster, "/roaster/1", b"%d" % number)
            receipted = number
        list(joins)


def display_asks_for_many_at_once(count):
    """These markers are more than may wait for a connection."""
    roaster, display = Client(), Client()
    for number in range(count):
        send(roaster, f"/{number}", numbered(number, MIB))
    requests = [{"id": id, "destination": f"/{id}", "latest": "true"} for id in range(count)]
    display.socket.sendall(b"".join(encode("SUBSCRIBE", headers) for headers in requests))
    for number in range(count):
        assert (frame := display.read())[2] == numbered(number, MIB), frame[:2]
    display.call("DISCONNECT", {})


def fill(name_size, body_size):
    """Sends more than 64 MB of markers, each to a destination of its own."""
    roaster, body = Client(), bytes(body_size)
    send(roaster, "/roaster/1", b"charge")
    for number in range(80 * MIB // (3 * name_size + body_size + 300)):
        roaster.socket.sendall(marker(f"/{number:0{name_size}}", body))
    roaster.call("DISCONNECT", {})
    assert body_size + name_size < 1000 or latest("/roaster/1") == b"charge"


def new_markers_are_still_kept():
    roaster = Client()
    for body in [b"turn", bytes(5000), bytes(MIB), b"drop"]:
        send(roaster, "/roaster/1", body)
        assert latest("/roaster/1") == body


def nobody_is_ended_or_dropped():
    roaster = Client()
    leave_away("log", "/log")
    send_numbered(roaster, "/log", range(15))
    assert is_connected(holder("/display", 15, "unacknowledged", roaster))
    expect_only(logger("log", "/log", "true"), range(15))


def display_passes_its_equal_share():
    """That's allowed while under half of the memory is in use."""
    idle, display, roaster = [Client() for _ in range(50)], subscriber("/a", ack="client"), Client()
    for _ in range(10):
        send(roaster, "/a", *[b"x"] * 1000)
        for _ in range(1000):
            assert (frame := display.read())[0] == "MESSAGE", frame
    assert all(is_connected(client) for client in idle)


def many_displays_connect():
    """Each needs memory of its own for its output, with no frame to make room for it."""
    displays, bodies = [subscriber("/wide") for _ in range(250)], [bytes(15_000)] * 30
    send(Client(), "/wide", *bodies)
    for display in displays:
        assert [display.read()[2] for _ in bodies] == bodies


def writers_read_late():
    """Each sends 7 MB to itself before it reads. README.md says that the broker keeps less than
    8 MiB of input if memory is short, so they take turns, to keep it from being short."""
    clients, body = [subscriber(f"/echo/{number}") for number in range(3)], bytes(10_000)
    for number, client in enumerate(clients):
        client.socket.sendall(marker(f"/echo/{number}", body) * 700)
        time.sleep(0.5)
    for client in clients:
        assert all(client.read()[2] == body for _ in range(700))


if __name__ == "__main__":
    with broker():
        displays_join_while_the_roaster_sends()
    with broker(STET_MEMORY="160M"):  # The markers take just under half of it.
        display_asks_for_many_at_once(70)
    for sizes in [(1, 0), (1, 4000), (16_000, 0), (1, MIB)]:
        for test in [
            new_markers_are_still_kept,
            nobody_is_ended_or_dropped,
            large_frames_arrive_at_once,
            display_passes_its_equal_share,
            many_displays_connect,
            writers_read_late,
        ]:
            with broker(STET_MEMORY="64M"):
                fill(*sizes)
                test()
