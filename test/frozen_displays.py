#!/usr/bin/env python3
"""Fills the built broker with a few displays that never read, and sees that others carry on."""
import time

from checks import large_frames_arrive_at_once, largest_body_in_pieces
from roastery import MIB, numbered, push, send
from stomp import Client, broker, marker, subscriber


def memory_runs_short():
    """Several stuck clients, each within its own limit, never get a roaster refused."""
    stuck, roaster = [subscriber(f"/full/{number}") for number in range(10)], Client()
    for number in range(250):
        roaster.call("SEND", {"destination": f"/full/{number % 10}"}, b"x" * (1 << 20))

    for client in stuck:
        client.close()
    time.sleep(1)
    largest_body_in_pieces()


def stuck_readers_spare_a_logger():
    """A logger that acknowledges in batches isn't blamed for memory that stuck readers hold."""
    logger, roaster = subscriber("/log", ack="client"), Client()
    stuck = [subscriber(f"/full/{number}") for number in range(10)]
    for number in range(250):
        roaster.socket.sendall(marker("/log", b"x") * 1000)
        roaster.call("SEND", {"destination": f"/full/{number % len(stuck)}"}, b"x" * (1 << 20))
        for _ in range(1000):
            command, headers, _ = logger.read()
            assert command == "MESSAGE", headers
        logger.call("ACK", {"id": headers["ack"]})


def displays_that_never_read():
    frozen = [subscriber(f"/{number % 6}") for number in range(12)]
    logger, roaster = Client(), Client()
    for number in range(6):
        logger.call("SUBSCRIBE", {"id": number, "destination": f"/{number}"})
    for turn in range(2000):
        bodies = [numbered(50 * turn + number, 4096) for number in range(50)]
        send(roaster, f"/{turn % 6}", *bodies)
        assert [logger.read()[2] for _ in bodies] == bodies
    for display in frozen:
        display.close()


def displays_that_go_on_sending():
    displays = [subscriber("/a", 4096) for _ in range(5)]
    send(Client(), "/a", *[bytes(MIB)] * 6)
    for display in displays:
        push([display], marker("/n", bytes(1000)) * 12_000, 1)
    time.sleep(1)
    send(Client(), "/e", bytes(MIB))


def full_broker_takes_large_frames_at_once():
    roaster, displays = Client(), [subscriber(f"/{number}", 4096) for number in range(10)]
    for number in range(150):
        send(roaster, f"/{number % len(displays)}", bytes(MIB))
    large_frames_arrive_at_once()


def slow_reader():
    stuck, display, roaster = subscriber("/slow"), subscriber("/slow"), Client()
    for number in range(100):
        body = bytes([number]) * (1 << 20)
        roaster.socket.sendall(marker("/slow", body))
        assert display.read()[2] == body

    number = 0
    while (frame := stuck.read())[0] == "MESSAGE":
        assert frame[2] == bytes([number]) * (1 << 20)
        number += 1
    assert frame[1] == {"message": "too many messages are waiting to be read"}
    assert stuck.input.read() == b""


if __name__ == "__main__":
    with broker():
        slow_reader()
    for memory, test in [
        ("128M", memory_runs_short),
        ("128M", stuck_readers_spare_a_logger),
        ("128M", displays_that_never_read),
        ("64M", displays_that_go_on_sending),
        ("64M", full_broker_takes_large_frames_at_once),
    ]:
        with broker(STET_MEMORY=memory):
            test()
