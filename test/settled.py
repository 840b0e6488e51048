#!/usr/bin/env python3
"""Sees that what clients have settled or unsubscribed from takes none of the broker's room."""
import time

from roastery import expect_only, leave_away, logger, send, send_numbered
from stomp import Client, broker, encode, marker, subscriber


def read_run(client, roaster, destination, count):
    """Returns the ack ids of this many empty markers."""
    ids = []
    for _ in range(count // 1000):
        send(roaster, destination, *[b""] * 1000)
        ids += [client.read()[1].get("ack") for _ in range(1000)]
    return ids


def absent_logger_keeps(count):
    leave_away("log", "/a")
    send_numbered(Client(), "/a", range(count))
    expect_only(logger("log", "/a", "true"), range(count))


def loggers_that_hold_nothing_cost_nobody():
    roaster, clients = Client(), []
    for number in range(4):
        clients.append(client := subscriber(f"/{number}", ack="client"))
        client.call("ACK", {"id": read_run(client, roaster, f"/{number}", 100_000)[-1]})
        client.call("UNSUBSCRIBE", {"id": "s"})
    time.sleep(5)
    absent_logger_keeps(58)
    for client in clients:
        client.call("DISCONNECT", {})


def ended_subscriptions_cost_nobody():
    """A 64 MB broker with 100 idle clients keeps 38 markers of 1 MiB. They all connect first, or
    each connection's own memory would lie amid what the last one freed, and leave gaps."""
    clients = [Client() for _ in range(100)]
    for number, client in enumerate(clients):
        for command in ["SUBSCRIBE", "UNSUBSCRIBE"]:
            headers = [{"id": id, "destination": f"/{number}"} for id in range(1000)]
            client.socket.sendall(b"".join(encode(command, each) for each in headers))
        client.call("SEND", {"destination": "/nowhere"})
    time.sleep(3)  # The runtime counts some freed memory as used for about 2 s.
    absent_logger_keeps(36)
    for client in clients:
        client.call("DISCONNECT", {})


def messages_before_receipt(client, command, headers):
    """Sends a frame with a receipt header."""
    client.socket.sendall(encode(command, {**headers, "receipt": "end"}))
    return list(iter(client.read, ("RECEIPT", {"receipt-id": "end"}, b"")))


def long_run(ending, mode="client", is_durable=False, is_read_late=False):
    """The client has a run of markers, and then does what `ending` says with their ack ids."""

    def past(name, roaster):
        if is_durable:
            client = logger(name, name, "false", mode, receive_buffer=4096)
        else:
            client = subscriber(name, 4096, id=name, ack=mode)
        if is_read_late:
            for _ in range(20):
                send(roaster, name, *[b""] * 1000)
            ids = [client.read()[1].get("ack") for _ in range(20_000)]
        else:
            ids = read_run(client, roaster, name, 20_000)
        ending(client, name, ids)
        return client

    return past


def acknowledge_last(client, _, ids):
    messages_before_receipt(client, "ACK", {"id": ids[-1]})


def acknowledge_all_but_one(client, _, ids):
    client.socket.sendall(b"".join(encode("ACK", {"id": id}) for id in ids[2:]))
    messages_before_receipt(client, "ACK", {"id": ids[1]})


def reject_three_times(client, _, ids):
    last = ids[-1]
    while again := messages_before_receipt(client, "NACK", {"id": last}):
        last = again[-1][1]["ack"]


def unsubscribe(client, name, _):
    messages_before_receipt(client, "UNSUBSCRIBE", {"id": name})


def input_read_ahead(name, _):
    client = subscriber(name, 64 << 10)
    client.socket.sendall(marker(name, bytes(10_000)) * 400)
    for _ in range(400):
        client.read()
    return client


def past_costs_nobody(past):
    """A fresh 64 MB broker keeps 39 markers of 1 MiB. Clients with this past may cost it only the
    few that their connections, and the allocator's gaps, come to."""
    roaster = Client()
    clients = [past(f"/{number}", roaster) for number in range(5)]
    time.sleep(3)  # The runtime counts some freed memory as used for about 2 s.
    absent_logger_keeps(36)
    for client in clients:
        client.call("DISCONNECT", {})


if __name__ == "__main__":
    with broker(STET_MEMORY="128M"):
        loggers_that_hold_nothing_cost_nobody()
    with broker(STET_MEMORY="64M"):
        ended_subscriptions_cost_nobody()
    for past in [
        long_run(acknowledge_last),
        long_run(acknowledge_last, is_durable=True),
        long_run(acknowledge_all_but_one, "client-individual"),
        long_run(acknowledge_all_but_one, "client-individual", is_durable=True),
        long_run(reject_three_times),
        long_run(unsubscribe),
        long_run(lambda *_: None, "auto", is_read_late=True),
        input_read_ahead,
    ]:
        with broker(STET_MEMORY="64M"):
            past_costs_nobody(past)
