#!/usr/bin/env python3
"""Fills the built broker with markers that stuck displays hold, and sees who gives way."""
import random
import time
from concurrent.futures import ThreadPoolExecutor

from roastery import MIB, OUSTED, Display, holder, is_connected, numbered, send
from stomp import Client, broker, encode, subscriber

WAYS_TO_HOLD = ["unread", "half read", "unacknowledged", "rejected"]


def displays_that_never_acknowledge(count, mode):
    displays, errors = [Display(f"/{number}", mode) for number in range(count)], []
    logger, roaster = subscriber("/log", ack="client"), Client()
    for number in range(400):
        display, body = displays[number % count], numbered(number, MIB)
        send(roaster, display.destination, body)
        display.expect(body)
        errors += [display.error] if display.error else []

        send(roaster, "/log", numbered(number, 0))
        _, headers, logged = logger.read()
        assert logged == numbered(number, 0), headers
        logger.call("ACK", {"id": headers["ack"]})
    assert errors[0] == OUSTED, errors[0]


def displays_that_never_read():
    frozen = [subscriber(f"/{number % 6}") for number in range(12)]
    logger, roaster = Client(), Client()
    for number in range(6):
        logger.call("SUBSCRIBE", {"id": number, "destination": f"/{number}"})
    for turn in range(2000):
        bodies = [numbered(50 * turn + number, 4096) for number in range(50)]
        send(roaster, f"/{turn % 6}", *bodies)
        assert [logger.read()[2] for _ in bodies] == bodies
    for display in frozen:
        display.close()


def only_the_heaviest_is_ended(error_for_a):
    """B's markers are the oldest, and one of C's finds the broker full, but A holds the most."""
    a, b, c = (Display(f"/{name}", "client") for name in "abc")
    roaster = Client()
    for display, count in [(b, 5), (a, 50), (c, 40)]:
        for number in range(count):
            send(roaster, display.destination, numbered(number, MIB))
            display.expect(numbered(number, MIB))
        assert display.error is None

    send(roaster, "/a", b"drop")
    a.expect(b"drop")
    assert a.error == error_for_a, a.error
    b.client.socket.sendall(encode("NACK", {"id": b.last_ack}))
    assert [b.client.read()[2] for _ in range(5)] == [numbered(number, MIB) for number in range(5)]
    for display in [b, c]:
        display.client.call("DISCONNECT", {})


def subscriptions_end_nobody():
    clients = []
    for number in range(20_000):
        if number % 100 == 0:
            clients.append(Client())
        headers = {"id": f"{number:16000}", "destination": "/wide", "receipt": "r"}
        clients[-1].socket.sendall(encode("SUBSCRIBE", headers))
        if (reply := clients[-1].read())[0] != "RECEIPT":
            break
    assert reply[1] == {"message": "the broker is full", "receipt-id": "r"}, reply
    for client in clients[:-1]:
        client.call("DISCONNECT", {})


def markers_count_however_they_are_held(heaviest_way):
    """Markers count once each while they're held, and not at all afterward."""
    roaster = Client()
    past = ["read", "acknowledged", "unsubscribed"]
    others = [holder(f"/{way}", 40, way, roaster) for way in past]
    heaviest = holder("/heaviest", 22, heaviest_way, roaster)
    others += [holder(f"/{way}", 17, way, roaster) for way in WAYS_TO_HOLD]
    assert all(is_connected(client) for client in others)
    if heaviest_way in ["unacknowledged", "partway through a frame"]:
        assert heaviest.read() == OUSTED
    assert not is_connected(heaviest)


def slow_readers_get_their_errors():
    """They share their markers, so ending one frees nothing, and each is partway through one."""
    slow, roaster = [Display("/slow", "auto") for _ in range(4)], Client()
    bodies = [numbered(number, MIB) for number in range(30)]

    def read_slowly(display):
        for body in bodies:
            time.sleep(0 if display.error else 0.5)
            display.expect(body)
        return display.error

    with ThreadPoolExecutor(len(slow)) as pool:
        others = [holder(f"/{name}", 20, "unacknowledged", roaster) for name in "ab"]
        errors = pool.map(read_slowly, slow)
        send(roaster, "/slow", *bodies)
        others.append(holder("/c", 20, "unacknowledged", roaster))
        assert list(errors) == [OUSTED] * len(slow)
    assert all(is_connected(client) for client in others)


def gaps_are_used_again():
    """One display's small markers lie among the others', and ending it still makes room."""
    displays = [Display(f"/{number}", "client") for number in range(12)]
    roaster, visitor, body, rounds_left = Client(), Client(), bytes(1500), 200
    while rounds_left > 0:
        for display in displays:
            send(roaster, display.destination, body)
            display.expect(body)
        visitor.call("SUBSCRIBE", {"id": "s", "destination": "/visit"})
        visitor.call("UNSUBSCRIBE", {"id": "s"})
        rounds_left -= any(display.error for display in displays)
    assert [display.error for display in displays if display.error] == [OUSTED]


def crowd_never_costs_a_roaster(count, destinations, sizes):
    """Roasters send markers of drawn sizes to frozen displays, while loggers come and go."""
    modes = ["auto", "client", "client-individual"]
    frozen = [subscriber(f"/{at % destinations}", ack=modes[at % 3]) for at in range(count)]

    def roast(seed):
        roaster, chance, sent = Client(), random.Random(seed), 0
        for round in range(1, 21):
            logger = subscriber(f"/log/{seed}")
            while sent < round * 6 * MIB:
                size = chance.choice(sizes)
                bodies = [bytes(size)] * max(1, 50_000 // size)
                send(roaster, f"/{chance.randrange(destinations)}", *bodies)
                sent += size * len(bodies)
            send(roaster, f"/log/{seed}", b"crack")
            assert logger.read()[2] == b"crack"
            logger.close()

    with ThreadPoolExecutor(3) as pool:
        list(pool.map(roast, range(3)))
    for display in frozen:
        display.close()


if __name__ == "__main__":
    for memory, test, *arguments in [
        ("128M", displays_that_never_acknowledge, 2, "client"),
        ("128M", displays_that_never_acknowledge, 40, "client-individual"),
        ("128M", displays_that_never_read),
        ("128M", only_the_heaviest_is_ended, OUSTED),
        ("1G", only_the_heaviest_is_ended, None),
        ("128M", subscriptions_end_nobody),
        *[("128M", markers_count_however_they_are_held, way) for way in WAYS_TO_HOLD],
        ("128M", markers_count_however_they_are_held, "partway through a frame"),
        ("128M", slow_readers_get_their_errors),
        *[
            ("128M", crowd_never_costs_a_roaster, count, destinations, sizes)
            for count, destinations in [(10, 10), (450, 10), (450, 450)]
            for sizes in [[MIB], [60_000], [1000, 4096, 30_000, 70_000, 300_000]]
        ],
        ("64M", crowd_never_costs_a_roaster, 200, 200, [15_000] * 7 + [MIB]),
        ("128M", gaps_are_used_again),
    ]:
        with broker(STET_MEMORY=memory):
            test(*arguments)
