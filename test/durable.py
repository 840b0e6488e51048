#!/usr/bin/env python3
"""Runs durable subscriptions on the built broker, at full size and short of memory."""
import time
from concurrent.futures import ThreadPoolExecutor

from checks import prompt_logger_outlasts_a_flood
from roastery import (
    MIB, OUSTED, Display, durable_frame, expect_only, leave_away, logger, numbered, send,
    send_numbered,
)
from stomp import Client, broker, encode


def takeover_from_a_stuck_logger():
    stuck = logger("big", "/big", "false")
    send_numbered(Client(), "/big", range(20))
    start = time.monotonic()
    expect_only(logger("big", "/big", "true"), range(20))
    assert time.monotonic() - start < 10
    stuck.close()


def takeovers_at_once_end_only_the_holders():
    """Four clients race to resume one name, and the logger with the other name is left alone."""
    x, y = (logger(name, "/a", "false", receive_buffer=4096) for name in "xy")
    send_numbered(Client(), "/a", range(1, 7))
    rivals = [Client(4096) for _ in range(4)]
    for rival in rivals:
        rival.socket.sendall(durable_frame("x", "/a"))
    time.sleep(1)
    expect_only(logger("x", "/a", "true"), range(1, 7))
    expect_only(y, range(1, 7))
    for client in [x, *rivals]:
        client.close()


def gap_is_told_only_once():
    leave_away("log", "/a")
    send_numbered(Client(), "/a", range(1, 66))
    hasty = Client()
    hasty.socket.sendall(durable_frame("log", "/a"))
    time.sleep(1)
    hasty.close()
    expect_only(logger("log", "/a", "true"), [])


def four_backlogs_on_one_connection():
    counts, roaster, client = {"a": 63, "b": 63, "c": 63, "d": 64}, Client(), Client()
    for name, count in counts.items():
        leave_away(name, f"/{name}")
        send_numbered(roaster, f"/{name}", range(count))

    client.socket.sendall(b"".join(durable_frame(name, f"/{name}") for name in counts))
    resumed, read = {}, {}
    for _ in range(4 + 3 * 63):
        command, headers, body = client.read()
        if command == "RECEIPT":
            resumed[headers["receipt-id"]], read[headers["receipt-id"]] = headers["resumed"], 0
        else:
            assert body == numbered(read[headers["subscription"]], MIB), headers
            read[headers["subscription"]] += 1
    assert resumed == {"a": "true", "b": "true", "c": "true", "d": "false"}
    assert read == {"a": 63, "b": 63, "c": 63, "d": 0}
    client.call("DISCONNECT", {})


def overflow_ends_the_connection(is_reading):
    careless, roaster = logger("log", "/log", "false"), Client()
    careless.socket.sendall(durable_frame("spare", "/spare"))
    assert careless.read()[0] == "RECEIPT"
    for number in range(64):
        send(roaster, "/log", numbered(number, MIB))
        if is_reading and number < 63:
            assert careless.read()[2] == numbered(number, MIB)

    while (frame := careless.read())[0] == "MESSAGE":
        assert not is_reading
    assert frame[1] == {"message": "too many messages are unacknowledged"}
    send_numbered(roaster, "/spare", range(1))
    expect_only(logger("log", "/log", "false"), [])
    expect_only(logger("spare", "/spare", "true"), range(1))


def only_the_heaviest_is_dropped(is_a_connected):
    a, display, roaster = logger("a", "/a", "false"), Display("/c", "client"), Client()
    if not is_a_connected:
        a.call("DISCONNECT", {})
    leave_away("b", "/b")
    send_numbered(roaster, "/b", range(5))
    for number in range(50):
        send(roaster, "/a", numbered(number, MIB))
        assert not is_a_connected or a.read()[2] == numbered(number, MIB)
    for number in range(40):
        send(roaster, "/c", numbered(number, MIB))
        display.expect(numbered(number, MIB))

    assert not is_a_connected or a.read() == OUSTED
    expect_only(logger("b", "/b", "true"), range(5))
    expect_only(logger("a", "/a", "false"), [])
    display.client.socket.sendall(encode("NACK", {"id": display.last_ack}))
    expect_only(display.client, range(40))


def logger_restarts_while_the_roaster_sends():
    def roast(numbers):
        for first in numbers[::1000]:
            send(roaster, "/roaster/1", *(numbered(first + at, 100) for at in range(1000)))

    mode, roaster = "client-individual", Client()
    leave_away("log", "/roaster/1", mode)
    roast(range(50_000))
    with ThreadPoolExecutor(1) as pool:
        roasting = pool.submit(roast, range(50_000, 100_000))
        for first in range(0, 100_000, 10_000):
            client = logger("log", "/roaster/1", "true", mode)
            for number in range(first, first + 10_000):
                _, headers, body = client.read()
                assert body == numbered(number, 100), (number, body)
                receipt = {"receipt": "r"} if number == first + 9999 else {}
                client.socket.sendall(encode("ACK", {"id": headers["ack"], **receipt}))
            while client.read()[0] != "RECEIPT":
                pass
            client.close()
        roasting.result()
    logger("log", "/roaster/1", "true", mode).call("DISCONNECT", {})


def acks_are_heard_amid_the_longest_backlog():
    """The logger's ACKs are far more than the broker would read ahead of its writes."""
    mode, roaster, count = "client-individual", Client(), 190_000
    leave_away("log", "/a", mode)
    for _ in range(count // 1000):
        send(roaster, "/a", *[b""] * 1000)

    client, commands = logger("log", "/a", "true", mode), []
    for _ in range(2 * count):
        command, headers, _ = client.read()
        commands.append(command)
        if command == "MESSAGE":
            client.socket.sendall(encode("ACK", {"id": headers["ack"], "receipt": "r" * 100}))
    assert commands.count("RECEIPT") == count and commands.index("RECEIPT") < count
    client.call("DISCONNECT", {})


def prompt_durable_logger_outlasts_a_flood():
    def subscribe(destination, ack):
        return logger("log", destination, "false", ack)

    prompt_logger_outlasts_a_flood("client-individual", wants_receipts=True, subscribe=subscribe)


def absent_loggers_never_cost_a_roaster(destinations, size, rounds):
    """All 256 are away, and a 1 MiB marker still gets through after each round of theirs."""
    for number in range(256):
        leave_away(str(number), f"/{number % destinations}")
    roaster, display = Client(), Display("/large", "auto")
    for turn in range(rounds):
        send(roaster, f"/{turn % destinations}", *[bytes(size)] * min(100, MIB // (size + 1) + 1))
        send(roaster, "/large", bytes(MIB))
        display.expect(bytes(MIB))
    assert display.error is None


def small_backlogs_give_way_together():
    """Each holds less than 64 KiB, but between them they would fill this broker."""
    roaster = Client()
    for number in range(256):
        leave_away(str(number), f"/{number}")
    for number in range(256):
        send(roaster, f"/{number}", bytes(60_000 if number else 5))
    assert logger("0", "/0", "true").read()[2] == bytes(5)


def large_connection_needs_no_more_room():
    """This connection's ids take 16 MB, and the broker hasn't that much to spare."""
    client = logger("log", "/log", "false")
    for number in range(999):
        client.call("SUBSCRIBE", {"id": f"{number:16000}", "destination": "/wide"})
    leave_away("a", "/a")
    send_numbered(Client(), "/a", range(22))

    send(client, "/log", b"crack")
    client.socket.sendall(encode("NACK", {"id": client.read()[1]["ack"]}))
    client.call("ACK", {"id": client.read()[1]["ack"]})
    client.call("UNSUBSCRIBE", {"id": "log"})
    client.socket.sendall(durable_frame("a", "/a"))
    assert client.read()[1]["resumed"] == "true"
    expect_only(client, range(22))


if __name__ == "__main__":
    for test in [takeovers_at_once_end_only_the_holders, gap_is_told_only_once]:
        with broker():
            test()
    for memory, test, *arguments in [
        ("1G", takeover_from_a_stuck_logger),
        ("1G", four_backlogs_on_one_connection),
        *[("1G", overflow_ends_the_connection, is_reading) for is_reading in [True, False]],
        *[("128M", only_the_heaviest_is_dropped, is_connected) for is_connected in [False, True]],
        ("1G", logger_restarts_while_the_roaster_sends),
        ("1G", prompt_durable_logger_outlasts_a_flood),
        ("20M", small_backlogs_give_way_together),
        ("64M", large_connection_needs_no_more_room),
        ("64M", acks_are_heard_amid_the_longest_backlog),
        *[
            (memory, absent_loggers_never_cost_a_roaster, *load)
            for memory in ["64M", "128M"]
            for load in [(1, 0, 200), (16, 0, 1500), (256, 4000, 500), (256, MIB, 200)]
        ],
    ]:
        with broker(STET_MEMORY=memory):
            test(*arguments)
