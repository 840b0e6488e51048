#!/usr/bin/env python3
"""Runs the built broker, for what a simulation can't show: real sockets, sizes and loads.

The client here shares no code with the broker. PROGRAM is the broker's path, and PORT a free port.
"""
import contextlib
import io
import os
import queue
import random
import re
import socket
import subprocess
import threading
import time

PORT = int(os.environ["PORT"])


class Client:
    def __init__(self):
        self.socket = socket.create_connection(("127.0.0.1", PORT), timeout=60)
        self.socket.setsockopt(socket.IPPROTO_TCP, socket.TCP_NODELAY, 1)
        self.input = self.socket.makefile("rb")
        self.socket.sendall(encode("CONNECT", {"accept-version": "1.2", "host": "roastery"}))
        assert self.read()[0] == "CONNECTED"

    def read(self):
        """Returns the next frame's command, headers and body."""
        command = self.input.readline().decode()[:-1]
        assert command, "the broker closed the connection"
        headers = {}
        while line := self.input.readline().decode()[:-1]:
            headers.setdefault(*line.split(":"))
        body = self.input.read(int(headers.get("content-length", 0)))
        assert self.input.read(1) == b"\0"
        return command, headers, body

    def call(self, command, headers, body=b""):
        """Sends a frame, and waits for its receipt."""
        self.socket.sendall(encode(command, {**headers, "receipt": "r"}, body))
        reply = self.read()
        assert reply == ("RECEIPT", {"receipt-id": "r"}, b""), reply

    def close(self):
        self.input.close()
        self.socket.close()


def encode(command, headers, body=b""):
    lines = [command, *(f"{name}:{value}" for name, value in headers.items())]
    return "\n".join(lines).encode() + b"\n\n" + body + b"\0"


def subscriber(destination, **headers):
    client = Client()
    client.call("SUBSCRIBE", {"id": "s", "destination": destination, **headers})
    return client


def marker(destination, body):
    return encode("SEND", {"destination": destination, "content-length": len(body)}, body)


def many_clients():
    clients = [subscriber("/many") for _ in range(500)]
    clients[0].socket.sendall(marker("/many", b"first\0crack"))
    for client in clients:
        assert client.read()[2] == b"first\0crack"
        client.call("DISCONNECT", {})


def largest_body_in_pieces():
    logger, roaster, chance = subscriber("/large"), Client(), random.Random(1)
    body = chance.randbytes(1 << 20)
    wire = io.BytesIO(marker("/large", body) * 3)
    while piece := wire.read(chance.choice([1, 7, 1500, 70_000])):
        roaster.socket.sendall(piece)
        time.sleep(0.001)
    for _ in range(3):
        assert logger.read()[2] == body


def slow_reader():
    stuck, display, roaster = subscriber("/slow"), subscriber("/slow"), Client()
    for number in range(100):
        body = bytes([number]) * (1 << 20)
        roaster.socket.sendall(marker("/slow", body))
        assert display.read()[2] == body

    number = 0
    while (frame := stuck.read())[0] == "MESSAGE":
        assert frame[2] == bytes([number]) * (1 << 20)
        number += 1
    assert frame[1] == {"message": "too many messages are waiting to be read"}
    assert stuck.input.read() == b""


def never_acknowledging():
    careless, careful = subscriber("/ack", ack="client"), subscriber("/ack", ack="client")
    roaster, body = Client(), bytes(1 << 20)
    for number in range(100):
        roaster.socket.sendall(marker("/ack", body))
        ack = careful.read()[1]["ack"]
        if number % 10 == 9:
            careful.call("ACK", {"id": ack})
        if number < 63:
            assert careless.read()[2] == body
    assert careless.read()[1] == {"message": "too many messages are unacknowledged"}


def writer_that_reads_late():
    """Sends more than the sockets hold, to its own subscription, before it reads anything."""
    client, body = subscriber("/echo"), bytes(100_000)
    client.socket.sendall(marker("/echo", body) * 80)
    for _ in range(80):
        assert client.read()[2] == body


def many_roasters_at_once():
    logger, count = subscriber("/busy", ack="client-individual"), 5000
    threads = []
    for name in range(20):
        wire = b"".join(marker("/busy", b"%d\0%d" % (name, number)) for number in range(count))
        threads.append(threading.Thread(target=Client().socket.sendall, args=(wire,), daemon=True))
    for thread in threads:
        thread.start()

    expected = [0] * len(threads)
    for _ in range(count * len(threads)):
        command, headers, body = logger.read()
        assert command == "MESSAGE", headers
        name, number = map(int, body.split(b"\0"))
        assert number == expected[name]
        expected[name] += 1
        logger.socket.sendall(encode("ACK", {"id": headers["ack"]}))
    logger.call("DISCONNECT", {})


def prompt_logger_outlasts_a_flood(mode, wants_receipts):
    """A logger that reads and acknowledges at once gets far more markers than its limits hold."""
    destination = f"/flood/{mode}/{wants_receipts}"
    logger, roasters = subscriber(destination, ack=mode), [Client() for _ in range(16)]
    count, answers = 25_000, queue.SimpleQueue()
    wire = marker(destination, b"x") * count
    ending = b"\nreceipt:r\n\n\0" if wants_receipts else b"\n\n\0"

    def send_answers():
        while answer := answers.get():
            logger.socket.sendall(answer)

    answerer = threading.Thread(target=send_answers, daemon=True)
    answerer.start()
    for roaster in roasters:
        threading.Thread(target=roaster.socket.sendall, args=(wire,), daemon=True).start()

    # Client.read is slower than the broker, so this takes many frames at a time.
    left, rest = count * len(roasters), b""
    while left > 0:
        piece = logger.socket.recv(1 << 20)
        assert piece, "the broker closed the connection"
        frames, _, rest = (rest + piece).rpartition(b"\0")
        assert b"ERROR" not in frames, (left, frames[-60:])
        left -= frames.count(b"MESSAGE\n")
        if acks := re.findall(rb"\nack:(.*)", frames):
            answers.put(b"ACK\nid:" + (ending + b"ACK\nid:").join(acks) + ending)
    answers.put(None)
    answerer.join()
    assert left == 0


def backlog_slows_no_frame(mode):
    """No kind of frame costs much, however many messages its connection has left unacknowledged."""
    client, roaster, acks = subscriber(f"/{mode}", ack=mode), Client(), []
    for _ in range(18):
        roaster.socket.sendall(marker(f"/{mode}", b"") * 10_000)
        acks += [client.read()[1]["ack"] for _ in range(10_000)]

    begin = encode("SUBSCRIBE", {"id": "x", "destination": "/visit", "ack": mode})
    end = encode("UNSUBSCRIBE", {"id": "x"})
    for kind, wire in {
        "empty subscriptions": (begin + end) * 1000,
        "subscriptions with a message": (begin + marker("/visit", b"") + end) * 1000,
        "ACKs": b"".join(encode("ACK", {"id": ack}) for ack in acks[:1000]),
        "NACKs": b"".join(encode("NACK", {"id": ack}) for ack in acks[1000:2000]),
        "repeated ACKs": encode("ACK", {"id": acks[-1]}) * 1000,
        "repeated NACKs": encode("NACK", {"id": acks[-1]}) * 1000,
    }.items():
        start = time.monotonic()
        client.socket.sendall(wire + encode("SEND", {"destination": "/nowhere", "receipt": "r"}))
        while (reply := client.read())[0] == "MESSAGE":
            pass
        assert reply[0] == "RECEIPT", reply
        assert (took := time.monotonic() - start) < 2, f"1,000 {kind} took {took:.1f} s"
    client.call("DISCONNECT", {})


def sender_that_closes_at_once():
    logger, roaster = subscriber("/brief"), Client()
    roaster.socket.sendall(marker("/brief", b"drop") * 20_000)
    roaster.close()
    for _ in range(20_000):
        assert logger.read()[2] == b"drop"


def memory_runs_short():
    """Several stuck clients, each within its own limit, fill the broker until they leave."""
    stuck, roaster = [subscriber(f"/full/{number}") for number in range(10)], Client()
    for number in range(250):
        headers = {"destination": f"/full/{number % 10}", "receipt": "r"}
        roaster.socket.sendall(encode("SEND", headers, b"x" * (1 << 20)))
        if (reply := roaster.read())[0] != "RECEIPT":
            break
    assert reply[1] == {"message": "the broker is full", "receipt-id": "r"}

    for client in stuck:
        client.close()
    time.sleep(1)
    largest_body_in_pieces()


def marker_for_too_many_subscriptions():
    """A marker is small, but its places in all the inboxes need more memory than is left."""
    roaster, clients = Client(), [Client() for _ in range(250)]
    wire = b"".join(encode("SUBSCRIBE", {"id": id, "destination": "/wide"}) for id in range(1000))
    for client in clients:
        client.socket.sendall(wire)
        client.call("SEND", {"destination": "/nowhere"})

    roaster.socket.sendall(encode("SEND", {"destination": "/wide", "receipt": "r"}))
    assert roaster.read()[1] == {"message": "the broker is full", "receipt-id": "r"}
    for client in clients:
        client.call("DISCONNECT", {})


def subscriptions_fill_memory(id_size, destination_size, are_apart):
    """Whatever they're like, a SUBSCRIBE or SEND that doesn't fit gets an ERROR, and no reset."""
    full, roaster, clients = {"message": "the broker is full"}, Client(), []
    for number in range(2000):
        clients.append(client := Client())
        frames = []
        for id in range(1000):
            name = f"{number}/{id}" if are_apart else "wide"
            headers = {"id": f"{id:{id_size}}", "destination": f"{name:{destination_size}}"}
            frames.append(encode("SUBSCRIBE", headers))
        frames.append(encode("SEND", {"destination": "/no", "receipt": "r"}))
        client.socket.sendall(b"".join(frames))
        if (reply := client.read())[0] != "RECEIPT":
            break
    assert reply[1].items() >= full.items(), reply

    for destination, size in [("wide", 0), ("/no", 1 << 20)]:
        headers = {"destination": destination, "receipt": "r"}
        roaster.socket.sendall(encode("SEND", headers, b"x" * size))
        if (reply := roaster.read())[0] != "RECEIPT":
            assert reply[1] == {**full, "receipt-id": "r"}, reply
            break
    return clients


def memory_comes_back(clients):
    """Once the clients that filled the broker have left, it has room for 40 MiB of markers."""
    for client in clients:
        client.close()

    def has_room():
        client = Client()
        subscribe = encode("SUBSCRIBE", {"id": "s", "destination": "/room", "ack": "client"})
        for wire in [subscribe + marker("/room", b"")] + [marker("/room", bytes(1 << 20))] * 40:
            client.socket.sendall(wire)
            if (reply := client.read())[0] != "MESSAGE":
                assert reply[1] == {"message": "the broker is full"}, reply
                break
        client.close()
        return reply[0] == "MESSAGE"

    deadline = time.monotonic() + 20
    time.sleep(0.5)
    while not has_room():
        assert time.monotonic() < deadline, "the broker is still full"
        time.sleep(0.5)


@contextlib.contextmanager
def broker(**environment):
    command = [os.environ["PROGRAM"], "--listen", f"127.0.0.1:{PORT}"]
    process = subprocess.Popen(command, stdout=subprocess.PIPE, env={**os.environ, **environment})
    try:
        assert process.stdout.readline().startswith(b"listening on")
        yield
        process.terminate()
        assert process.wait(10) == 0
    finally:
        process.kill()
        process.wait()


if __name__ == "__main__":
    with broker():
        many_clients()
        largest_body_in_pieces()
        slow_reader()
        never_acknowledging()
        writer_that_reads_late()
        many_roasters_at_once()
        prompt_logger_outlasts_a_flood("auto", wants_receipts=False)
        for mode in ["client", "client-individual"]:
            prompt_logger_outlasts_a_flood(mode, wants_receipts=False)
            prompt_logger_outlasts_a_flood(mode, wants_receipts=True)
        backlog_slows_no_frame("client")
        backlog_slows_no_frame("client-individual")
        sender_that_closes_at_once()
    with broker(STET_MEMORY="128M"):
        memory_runs_short()
    with broker(STET_MEMORY="128M"):
        marker_for_too_many_subscriptions()
    for id_size, destination_size in [(1, 1), (1000, 1), (16_000, 1), (1, 16_000)]:
        for are_apart in [False, True]:
            with broker(STET_MEMORY="128M"):
                memory_comes_back(subscriptions_fill_memory(id_size, destination_size, are_apart))
