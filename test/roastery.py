"""The roasters, displays and loggers that the scripts share. No script imports another."""
import contextlib
import time

from stomp import Client, encode, subscriber

MIB = 1 << 20
OUSTED = ("ERROR", {"message": "the broker is full, and this connection holds the most"}, b"")


# Roasters


def numbered(number, size):
    return (b"%d\0" % number).ljust(size, b"x")


def send(roaster, destination, *bodies):
    """Each marker gets its receipt, and long before a display's 60 s would have run out."""
    start = time.monotonic()
    for body in bodies:
        headers = {"destination": destination, "content-length": len(body), "receipt": "r"}
        roaster.socket.sendall(encode("SEND", headers, body))
    for _ in bodies:
        assert (reply := roaster.read())[0] == "RECEIPT", reply
    assert time.monotonic() - start < 10


def send_numbered(roaster, destination, numbers, size=MIB):
    """Sends a marker for each number, and waits for the receipts after each 100 KB or so."""
    count = max(1, 100_000 // size)
    for at in range(0, len(numbers), count):
        send(roaster, destination, *(numbered(number, size) for number in numbers[at : at + count]))


# Any subscriber


def expect_numbered(client, number, size=MIB):
    """Reads this marker, and returns its ack id."""
    _, headers, body = client.read()
    assert body == numbered(number, size), (number, headers, body[:10])
    return headers["ack"]


def expect_only(client, numbers):
    """Reads these markers of 1 MiB, and disconnects to see that no more are waiting."""
    for number in numbers:
        assert (frame := client.read())[2] == numbered(number, MIB), frame[:2]
    client.call("DISCONNECT", {})


def acknowledge(client, *ids):
    client.socket.sendall(b"".join(encode("ACK", {"id": id}) for id in ids))


def is_connected(client):
    try:
        client.socket.sendall(encode("DISCONNECT", {"receipt": "r"}))
        return client.input.read().endswith(encode("RECEIPT", {"receipt-id": "r"}))
    except ConnectionError:
        return False


# Displays


class Display:
    """A subscriber that reads when it's told to, and never acknowledges."""

    def __init__(self, destination, mode):
        self.destination, self.client = destination, subscriber(destination, ack=mode)
        self.error = self.last_ack = None

    def expect(self, body):
        """Reads this marker, or else an ERROR and the end of the connection."""
        if self.error:
            return
        frame = self.client.read()
        if frame[0] == "ERROR":
            self.error = frame
            assert self.client.input.read() == b""
        else:
            assert frame[2] == body, frame[:2]
            self.last_ack = frame[1].get("ack")


def holder(destination, count, way, roaster):
    """Returns a client that holds `count` markers of 1 MiB, or has held them, in the given way."""
    display = Display(destination, "auto" if way in ["unread", "read"] else "client")
    for number in range(count):
        send(roaster, destination, numbered(number, MIB))
        if way != "unread" and (way != "half read" or number < count // 2):
            display.expect(numbered(number, MIB))
    if way == "rejected":
        display.client.socket.sendall(encode("NACK", {"id": display.last_ack}))
    elif way == "partway through a frame":
        display.client.socket.sendall(encode("SEND", {"destination": "/no"}, b"x" * MIB)[:-1])
    elif way == "acknowledged":
        display.client.call("ACK", {"id": display.last_ack})
    elif way == "unsubscribed":
        display.client.call("UNSUBSCRIBE", {"id": "s"})
    return display.client


def push(displays, wire, seconds):
    """Each display sends as much of `wire` as the broker takes in that time."""
    deadline, left = time.monotonic() + seconds, {each: memoryview(wire) for each in displays}
    while left and time.monotonic() < deadline:
        for display, rest in list(left.items()):
            display.socket.setblocking(False)
            try:
                with contextlib.suppress(BlockingIOError):
                    left[display] = rest[display.socket.send(rest) :]
            except ConnectionError:
                left[display] = b""
        left = {display: rest for display, rest in left.items() if rest}
        time.sleep(0.001)


# Durable loggers


def durable_frame(name, destination, mode="client"):
    headers = {"id": name, "destination": destination, "ack": mode, "durable": name}
    return encode("SUBSCRIBE", {**headers, "receipt": name})


def logger(name, destination, resumed, mode="client", **socket_options):
    client = Client(**socket_options)
    client.socket.sendall(durable_frame(name, destination, mode))
    reply = client.read()
    assert reply == ("RECEIPT", {"receipt-id": name, "resumed": resumed}, b""), reply
    return client


def leave_away(name, destination, mode="client"):
    client = logger(name, destination, "false", mode)
    client.call("DISCONNECT", {})
    client.close()


def slow_logger(mode, kept):
    """Returns a logger that has resumed with this many markers, and reads 1 KiB at a time."""
    leave_away("log", "/a", mode)
    send_numbered(Client(), "/a", range(1, kept + 1), 100)
    return logger("log", "/a", "true", mode, piece_size=1024)


def take_five_a_second(client, count):
    for number in range(1, count + 1):
        acknowledge(client, expect_numbered(client, number, 100))
        time.sleep(0.2)
