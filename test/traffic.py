#!/usr/bin/env python3
"""Sends markers through the built broker with memory to spare: real sockets, sizes and loads."""
import random
import threading
import time

from checks import largest_body_in_pieces, prompt_logger_outlasts_a_flood
from roastery import expect_only, send_numbered
from stomp import Client, broker, encode, marker, subscriber


def one_marker_for_500_displays():
    clients = [subscriber("/many") for _ in range(500)]
    clients[0].socket.sendall(marker("/many", b"first\0crack"))
    for client in clients:
        assert client.read()[2] == b"first\0crack"
        client.call("DISCONNECT", {})


def bodies_of_each_size_for_two_subscriptions():
    display, roaster = subscriber("/roaster/1"), Client()
    display.call("SUBSCRIBE", {"id": "t", "destination": "/roaster/1"})
    chance = random.Random(1)
    bodies = [(b"a\0" + chance.randbytes(size))[:size] for size in [5, 70_000, 0, 1 << 20]]
    for body in bodies:
        roaster.call("SEND", {"destination": "/roaster/1", "content-length": len(body)}, body)
    frames = [display.read() for _ in range(8)]
    seen = [(command, headers["subscription"], body) for command, headers, body in frames]
    assert seen == [("MESSAGE", id, body) for body in bodies for id in "st"]
    display.call("DISCONNECT", {})


def each_copy_of_a_marker_counts(count):
    """A client has this many subscriptions to one destination, and 32 copies pass its 32 MiB."""
    client = Client()
    for id in range(count):
        client.call("SUBSCRIBE", {"id": id, "destination": "/a"})
    send_numbered(Client(), "/a", [1])
    if count < 32:
        expect_only(client, [1] * count)
    else:
        error = ("ERROR", {"message": "too many messages are waiting to be read"}, b"")
        assert client.read_to_end() == [error]


def never_acknowledging():
    careless, careful = subscriber("/ack", ack="client"), subscriber("/ack", ack="client")
    roaster, body = Client(), bytes(1 << 20)
    for number in range(100):
        roaster.socket.sendall(marker("/ack", body))
        ack = careful.read()[1]["ack"]
        if number % 10 == 9:
            careful.call("ACK", {"id": ack})
        if number < 63:
            assert careless.read()[2] == body
    assert careless.read()[1] == {"message": "too many messages are unacknowledged"}


def writer_that_reads_late():
    """Sends more than the sockets hold, to its own subscription, before it reads anything."""
    client, body = subscriber("/echo"), bytes(100_000)
    client.socket.sendall(marker("/echo", body) * 80)
    for _ in range(80):
        assert client.read()[2] == body


def many_roasters_at_once():
    logger, count = subscriber("/busy", ack="client-individual"), 5000
    threads = []
    for name in range(20):
        wire = b"".join(marker("/busy", b"%d\0%d" % (name, number)) for number in range(count))
        threads.append(threading.Thread(target=Client().socket.sendall, args=(wire,), daemon=True))
    for thread in threads:
        thread.start()

    expected = [0] * len(threads)
    for _ in range(count * len(threads)):
        command, headers, body = logger.read()
        assert command == "MESSAGE", headers
        name, number = map(int, body.split(b"\0"))
        assert number == expected[name]
        expected[name] += 1
        logger.socket.sendall(encode("ACK", {"id": headers["ack"]}))
    logger.call("DISCONNECT", {})


def lagging_logger_is_heard():
    """A logger stays 20 MB behind, and acknowledges each marker as it reads it, with a receipt."""
    logger, roaster = subscriber("/lag", ack="client-individual"), Client()
    roaster.socket.sendall(marker("/lag", b"x") * 60_000)
    for _ in range(300):
        roaster.socket.sendall(marker("/lag", b"x") * 1000)
        roaster.call("SEND", {"destination": "/nowhere"})
        acks = []
        while len(acks) < 1000:
            command, headers, _ = logger.read()
            assert command != "ERROR", headers
            if command == "MESSAGE":
                acks.append(encode("ACK", {"id": headers["ack"], "receipt": "r"}))
        logger.socket.sendall(b"".join(acks))
    logger.close()


def client_keeps_up_with_itself(**headers):
    """A client floods its own subscription, and reads all the while."""
    client, count = subscriber("/self"), 300_000
    wire = encode("SEND", {"destination": "/self", **headers}) * count
    threading.Thread(target=client.socket.sendall, args=(wire,), daemon=True).start()
    while count > 0:
        frame = client.read()
        assert frame[0] != "ERROR", frame
        count -= frame[0] == "MESSAGE"
    client.call("DISCONNECT", {})


def backlog_slows_no_frame(mode):
    """No kind of frame costs much, however many messages its connection has left unacknowledged."""
    client, roaster, acks = subscriber(f"/{mode}", ack=mode), Client(), []
    for _ in range(18):
        roaster.socket.sendall(marker(f"/{mode}", b"") * 10_000)
        acks += [client.read()[1]["ack"] for _ in range(10_000)]

    begin = encode("SUBSCRIBE", {"id": "x", "destination": "/visit", "ack": mode})
    end = encode("UNSUBSCRIBE", {"id": "x"})
    for kind, wire in {
        "empty subscriptions": (begin + end) * 1000,
        "subscriptions with a message": (begin + marker("/visit", b"") + end) * 1000,
        "ACKs": b"".join(encode("ACK", {"id": ack}) for ack in acks[:1000]),
        "NACKs": b"".join(encode("NACK", {"id": ack}) for ack in acks[1000:2000]),
        "repeated ACKs": encode("ACK", {"id": acks[-1]}) * 1000,
        "repeated NACKs": encode("NACK", {"id": acks[-1]}) * 1000,
    }.items():
        start = time.monotonic()
        client.socket.sendall(wire + encode("SEND", {"destination": "/nowhere", "receipt": "r"}))
        while (reply := client.read())[0] == "MESSAGE":
            pass
        assert reply[0] == "RECEIPT", reply
        assert (took := time.monotonic() - start) < 2, f"1,000 {kind} took {took:.1f} s"
    client.call("DISCONNECT", {})


def sender_that_closes_at_once():
    logger, roaster = subscriber("/brief"), Client()
    roaster.socket.sendall(marker("/brief", b"drop") * 20_000)
    roaster.close()
    for _ in range(20_000):
        assert logger.read()[2] == b"drop"


if __name__ == "__main__":
    for count in [31, 32]:
        with broker():
            each_copy_of_a_marker_counts(count)
    with broker():
        one_marker_for_500_displays()
        largest_body_in_pieces()
        bodies_of_each_size_for_two_subscriptions()
        never_acknowledging()
        writer_that_reads_late()
        many_roasters_at_once()
        prompt_logger_outlasts_a_flood("auto", wants_receipts=False)
        for mode in ["client", "client-individual"]:
            prompt_logger_outlasts_a_flood(mode, wants_receipts=False)
            prompt_logger_outlasts_a_flood(mode, wants_receipts=True)
        lagging_logger_is_heard()
        client_keeps_up_with_itself()
        client_keeps_up_with_itself(receipt="r")
        backlog_slows_no_frame("client")
        backlog_slows_no_frame("client-individual")
        sender_that_closes_at_once()
