#!/usr/bin/env python3
"""Sees that what clients have settled or unsubscribed from takes none of the built broker's room."""
import time

from durable import expect_large, leave_away, logger, send_large
from giving_way import send
from stomp import Client, broker, subscriber


def read_run(client, roaster, destination, count):
    """Returns the ack ids of this many empty markers."""
    ids = []
    for _ in range(count // 1000):
        send(roaster, destination, *[b""] * 1000)
        ids += [client.read()[1].get("ack") for _ in range(1000)]
    return ids


def absent_logger_keeps(count):
    leave_away("log", "/a")
    send_large(Client(), "/a", count)
    expect_large(logger("log", "/a", "true"), count)


def loggers_that_hold_nothing_cost_nobody():
    roaster, clients = Client(), []
    for number in range(4):
        clients.append(client := subscriber(f"/{number}", ack="client"))
        client.call("ACK", {"id": read_run(client, roaster, f"/{number}", 100_000)[-1]})
        client.call("UNSUBSCRIBE", {"id": "s"})
    time.sleep(5)
    absent_logger_keeps(58)
    for client in clients:
        client.call("DISCONNECT", {})


if __name__ == "__main__":
    with broker(STET_MEMORY="128M"):
        loggers_that_hold_nothing_cost_nobody()
