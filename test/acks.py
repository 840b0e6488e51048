#!/usr/bin/env python3
"""Acknowledges markers while the built broker is still writing others, and sees that it counts."""
import itertools
import signal
import time

from roastery import (
    MIB, acknowledge, expect_numbered, leave_away, logger, numbered, send_numbered, slow_logger,
    take_five_a_second,
)
from stomp import Client, broker, encode, marker, subscriber

MODES = ["client", "client-individual"]


def slow_logger_resumes_where_it_left_off(mode):
    client = slow_logger(mode, 2000)
    take_five_a_second(client, 20)
    time.sleep(1)
    client.close()
    expect_numbered(logger("log", "/a", "true", mode), 21, 100)


def redeliveries_are_acknowledged_as_they_come(is_durable):
    client = logger("log", "/a", "false") if is_durable else subscriber("/a", ack="client")
    roaster = Client()
    for number in range(1, 51):
        send_numbered(roaster, "/a", [number])
        last = expect_numbered(client, number)

    client.socket.sendall(encode("NACK", {"id": last}))
    for number in range(1, 71):
        acknowledge(client, expect_numbered(client, number))
        time.sleep(0.01)
        if number == 30:
            time.sleep(1)
            send_numbered(roaster, "/a", range(51, 71))
    client.call("DISCONNECT", {})


def logger_acknowledges_partway_through_catching_up(mode):
    client, roaster, ids = subscriber("/a", 64 << 10, ack=mode), Client(), []
    for number in range(1, 41):
        send_numbered(roaster, "/a", [number])
        ids.append(expect_numbered(client, number))
    send_numbered(roaster, "/a", range(41, 71))
    ids += [expect_numbered(client, number) for number in range(41, 51)]

    acknowledge(client, *ids)
    time.sleep(1)
    for number in range(51, 71):
        acknowledge(client, expect_numbered(client, number))
    client.call("DISCONNECT", {})


def prompt_logger_stays_within_its_share():
    roaster = Client()
    leave_away("absent", "/b")
    send_numbered(roaster, "/b", range(50))
    idle, client = [Client() for _ in range(200)], subscriber("/a", 64 << 10, ack="client")
    send_numbered(roaster, "/a", range(1, 1001), 20_000)
    for number in range(1, 1001):
        acknowledge(client, expect_numbered(client, number, 20_000))
        time.sleep(0.001)
    for each in [client, *idle]:
        each.call("DISCONNECT", {})


def new_logger(mode, is_durable):
    """Its socket holds 64 KiB. A default one can grow so large that no write waits."""
    if is_durable:
        return logger("log", "/a", "false", mode, receive_buffer=64 << 10)
    return subscriber("/a", 64 << 10, ack=mode)


def only_what_is_unacknowledged_counts(mode, is_durable, first, ahead, count):
    """The logger gets 70 large markers, and acknowledges only `count`, while a write waits.
    `first` is handled before that write, and `ahead` comes just before the ACKs."""
    client = new_logger(mode, is_durable)
    client.call("SUBSCRIBE", {"id": "other", "destination": "/other"})
    roaster, ids, waiting = Client(), [], 60 if is_durable else 70
    for number in range(1, 41):
        send_numbered(roaster, "/a", [number])
        ids.append(expect_numbered(client, number))
    send_numbered(roaster, "/a", range(41, waiting + 1))
    client.socket.sendall(first)
    for number in range(41, 46):
        expect_numbered(client, number)

    client.socket.sendall(ahead)
    acknowledge(client, *ids[:count])
    time.sleep(0.5)
    send_numbered(roaster, "/a", range(waiting + 1, 71))
    number = 46
    while number <= 70 and (frame := client.read())[0] == "MESSAGE":
        assert frame[2] == numbered(number, MIB)
        number += 1
    if 70 - count < 64:
        assert number == 71, (number, frame)
        client.call("DISCONNECT", {})
    else:
        assert frame[1] == {"message": "too many messages are unacknowledged"}, frame[:2]


def burst_of_acks_outlives_its_connection(does_close, is_behind):
    """The logger is back before the broker could have worked through its last ACKs."""
    client = slow_logger("client-individual", 20_000 if is_behind else 2000)
    ids = [expect_numbered(client, number, 100) for number in range(1, 2001)]
    acknowledge(client, *ids[:-1])
    if does_close:
        client.close()
    expect_numbered(logger("log", "/a", "true", "client-individual"), 2000, 100)


def acks_arrive_with_the_reset(process, kept):
    """The broker doesn't run until the logger has acknowledged, and closed with markers unread."""
    client = slow_logger("client-individual", kept)
    ids = [expect_numbered(client, number, 100) for number in range(1, 101)]
    process.send_signal(signal.SIGSTOP)
    acknowledge(client, *ids)
    client.close()
    process.send_signal(signal.SIGCONT)
    expect_numbered(logger("log", "/a", "true", "client-individual"), 101, 100)


def receipts_never_crowd_out_acks(is_durable):
    """One NACK rejects them all, and the ACKs that follow are far more input than is kept."""
    client, roaster, count = new_logger("client", is_durable), Client(), 20_000
    send_numbered(roaster, "/a", range(1, count + 1), 100)
    last = [expect_numbered(client, number, 100) for number in range(1, count + 1)][-1]

    client.socket.sendall(encode("NACK", {"id": last}))
    receipts = []
    while len(receipts) < count:
        command, headers, _ = client.read()
        if command == "MESSAGE":
            receipt = headers["ack"].split("-")[1].ljust(2000)
            client.socket.sendall(encode("ACK", {"id": headers["ack"], "receipt": receipt}))
        else:
            receipts.append(int(headers["receipt-id"]))
    assert receipts == sorted(set(receipts))


if __name__ == "__main__":
    for mode in MODES:
        with broker():
            slow_logger_resumes_where_it_left_off(mode)
        with broker():
            logger_acknowledges_partway_through_catching_up(mode)
    for is_durable in [True, False]:
        with broker():
            redeliveries_are_acknowledged_as_they_come(is_durable)
    with broker(STET_MEMORY="128M"):
        prompt_logger_stays_within_its_share()

    for mode, is_durable in itertools.product(MODES, [True, False]):
        for first, ahead, count in [
            (b"", b"", 7),
            (b"", b"", 6),
            (b"", marker("/nowhere", b"") * 100_000, 7),
            (encode("UNSUBSCRIBE", {"id": "other"}), marker("/nowhere", bytes(MIB)) * 7, 7),
        ]:
            with broker():
                only_what_is_unacknowledged_counts(mode, is_durable, first, ahead, count)
    for does_close, is_behind in itertools.product([True, False], repeat=2):
        with broker():
            burst_of_acks_outlives_its_connection(does_close, is_behind)
    for kept in [200, 20_000]:
        with broker() as process:
            acks_arrive_with_the_reset(process, kept)
    for is_durable in [True, False]:
        with broker():
            receipts_never_crowd_out_acks(is_durable)
