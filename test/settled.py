#!/usr/bin/env python3
"""Sees that what clients have settled or unsubscribed from takes none of the broker's room."""
import time

from roastery import expect_only, leave_away, logger, send, send_numbered
from stomp import Client, broker, encode, marker, subscriber


def read_run(client, roaster, destination, count):
    """Returns the ack ids of this many empty markers."""
    ids = []
    for _ in range(count // 1000):
        send(roaster, destination, *[b""] * 1000)
        ids += [client.read()[1].get("ack") for _ in range(1000)]
    return ids


def absent_logger_keeps(count):
    leave_away("log", "/a")
    send_numbered(Client(), "/a", range(count))
    expect_only(logger("log", "/a", "true"), range(count))


def loggers_that_hold_nothing_cost_nobody():
    roaster, clients = Client(), []
    for number in range(4):
        clients.append(client := subscriber(f"/{number}", ack="client"))
        client.call("ACK", {"id": read_run(client, roaster, f"/{number}", 100_000)[-1]})
        client.call("UNSUBSCRIBE", {"id": "s"})
    time.sleep(5)
    absent_logger_keeps(58)
    for client in clients:
        client.call("DISCONNECT", {})


def messages_before_receipt(client, command, headers):
    """Sends a frame with a receipt header."""
    client.socket.sendall(encode(command, {**headers, "receipt": "end"}))
    return list(iter(client.read, ("RECEIPT", {"receipt-id": "end"}, b"")))


def long_run(ending, mode="client", is_durable=False, is_read_late=False):
    """The client has a run of markers, and then does what `ending` says with their ack ids."""

    def past(name, roaster):
        if is_durable:
            client = logger(name, name, "false", mode, receive_buffer=4096)
        else:
            client = subscriber(name, 4096, id=name, ack=mode)
        if is_read_late:
            for _ in range(20):
                send(roaster, name, *[b""] * 1000)
            ids = [client.read()[1].get("ack") for _ in range(20_000)]
        else:
            ids = read_run(client, roaster, name, 20_000)
        ending(client, name, ids)
        return client

    return past


def acknowledge_last(client, _, ids):
    messages_before_receipt(client, "ACK", {"id": ids[-1]})


def acknowledge_all_but_one(client, _, ids):
    client.socket.sendall(b"".join(encode("ACK", {"id": id}) for id in ids[2:]))
    messages_before_receipt(client, "ACK", {"id": ids[1]})


def reject_three_times(client, _, ids):
    last = ids[-1]
    while again := messages_before_receipt(client, "NACK", {"id": last}):
        last = again[-1][1]["ack"]


def unsubscribe(client, name, _):
    messages_before_receipt(client, "UNSUBSCRIBE", {"id": name})


def many_subscriptions(name, _):
    client = Client()
    for command in ["SUBSCRIBE", "UNSUBSCRIBE"]:
        frames = [encode(command, {"id": id, "destination": name}) for id in range(1000)]
        client.socket.sendall(b"".join(frames))
    messages_before_receipt(client, "SEND", {"destination": "/nowhere"})
    return client


def input_read_ahead(name, _):
    client = subscriber(name, 64 << 10)
    client.socket.sendall(marker(name, bytes(10_000)) * 400)
    for _ in range(400):
        client.read()
    return client


def past_costs_nobody(past, count):
    """A fresh 64 MB broker keeps 39 markers of 1 MiB. Clients with this past may cost it only the
    few that their connections, and the allocator's gaps, come to."""
    roaster = Client()
    clients = [past(f"/{number}", roaster) for number in range(count)]
    time.sleep(3)  # The runtime counts some freed memory as used for about 2 s.
    absent_logger_keeps(36)
    for client in clients:
        client.call("DISCONNECT", {})


if __name__ == "__main__":
    with broker(STET_MEMORY="128M"):
        loggers_that_hold_nothing_cost_nobody()
    for past, count in [
        (long_run(acknowledge_last), 5),
        (long_run(acknowledge_last, is_durable=True), 5),
        (long_run(acknowledge_all_but_one, "client-individual"), 5),
        (long_run(acknowledge_all_but_one, "client-individual", is_durable=True), 5),
        (long_run(reject_three_times), 5),
        (long_run(unsubscribe), 5),
        (long_run(lambda *_: None, "auto", is_read_late=True), 5),
        (many_subscriptions, 100),
        (input_read_ahead, 5),
    ]:
        with broker(STET_MEMORY="64M"):
            past_costs_nobody(past, count)
