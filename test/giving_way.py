#!/usr/bin/env python3
"""Fills the built broker with markers that stuck displays hold, and sees who gives way."""
import time

from stomp import Client, broker, encode, subscriber

MIB = 1 << 20
OUSTED = ("ERROR", {"message": "the broker is full, and this connection holds the most"}, b"")


def numbered(number, size):
    return (b"%d\0" % number).ljust(size, b"x")


def send(roaster, destination, *bodies):
    """Each marker gets its receipt, and long before a display's 60 s would have run out."""
    start = time.monotonic()
    for body in bodies:
        headers = {"destination": destination, "content-length": len(body), "receipt": "r"}
        roaster.socket.sendall(encode("SEND", headers, body))
    for _ in bodies:
        assert (reply := roaster.read())[0] == "RECEIPT", reply
    assert time.monotonic() - start < 10


class Display:
    """A subscriber that reads when it's told to, and never acknowledges."""

    def __init__(self, destination, mode):
        self.destination, self.client = destination, subscriber(destination, ack=mode)
        self.error = self.last_ack = None

    def expect(self, body):
        """Reads this marker, or else an ERROR and the end of the connection."""
        if self.error:
            return
        frame = self.client.read()
        if frame[0] == "ERROR":
            self.error = frame
            assert self.client.input.read() == b""
        else:
            assert frame[2] == body, frame[:2]
            self.last_ack = frame[1].get("ack")


def displays_that_never_acknowledge(count, mode):
    displays, errors = [Display(f"/{number}", mode) for number in range(count)], []
    logger, roaster = subscriber("/log", ack="client"), Client()
    for number in range(400):
        display, body = displays[number % count], numbered(number, MIB)
        send(roaster, display.destination, body)
        display.expect(body)
        errors += [display.error] if display.error else []

        send(roaster, "/log", numbered(number, 0))
        _, headers, logged = logger.read()
        assert logged == numbered(number, 0), headers
        logger.call("ACK", {"id": headers["ack"]})
    assert errors[0] == OUSTED, errors[0]


def displays_that_never_read():
    frozen = [subscriber(f"/{number % 6}") for number in range(12)]
    logger, roaster = Client(), Client()
    for number in range(6):
        logger.call("SUBSCRIBE", {"id": number, "destination": f"/{number}"})
    for turn in range(2000):
        bodies = [numbered(50 * turn + number, 4096) for number in range(50)]
        send(roaster, f"/{turn % 6}", *bodies)
        assert [logger.read()[2] for _ in bodies] == bodies
    for display in frozen:
        display.close()


def only_the_heaviest_is_ended(error_for_a):
    """B's markers are the oldest, and one of C's finds the broker full, but A holds the most."""
    a, b, c = (Display(f"/{name}", "client") for name in "abc")
    roaster = Client()
    for display, count in [(b, 5), (a, 50), (c, 40)]:
        for number in range(count):
            send(roaster, display.destination, numbered(number, MIB))
            display.expect(numbered(number, MIB))
        assert display.error is None

    send(roaster, "/a", b"drop")
    a.expect(b"drop")
    assert a.error == error_for_a, a.error
    b.client.socket.sendall(encode("NACK", {"id": b.last_ack}))
    assert [b.client.read()[2] for _ in range(5)] == [numbered(number, MIB) for number in range(5)]
    for display in [b, c]:
        display.client.call("DISCONNECT", {})


def subscriptions_end_nobody():
    clients = []
    for number in range(20_000):
        if number % 100 == 0:
            clients.append(Client())
        headers = {"id": f"{number:16000}", "destination": "/wide", "receipt": "r"}
        clients[-1].socket.sendall(encode("SUBSCRIBE", headers))
        if (reply := clients[-1].read())[0] != "RECEIPT":
            break
    assert reply[1] == {"message": "the broker is full", "receipt-id": "r"}, reply
    for client in clients[:-1]:
        client.call("DISCONNECT", {})


if __name__ == "__main__":
    for memory, test, *arguments in [
        ("128M", displays_that_never_acknowledge, 2, "client"),
        ("128M", displays_that_never_acknowledge, 40, "client-individual"),
        ("128M", displays_that_never_read),
        ("128M", only_the_heaviest_is_ended, OUSTED),
        ("1G", only_the_heaviest_is_ended, None),
        ("128M", subscriptions_end_nobody),
    ]:
        with broker(STET_MEMORY=memory):
            test(*arguments)
