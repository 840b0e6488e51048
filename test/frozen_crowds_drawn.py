#!/usr/bin/env python3
"""Crowds the built broker with frozen displays, drawing what they're like and what they're sent."""
import random
from concurrent.futures import ThreadPoolExecutor

from roastery import MIB, leave_away, logger, push, send
from stomp import Client, broker, encode, marker, subscriber

SEEDS_THAT_FAILED = [
    110,  # 1 MiB markers and long ids, on a broker that absent loggers have filled
    322,  # small markers, for 20 subscriptions on each display
    329,  # 15 KB markers, long ids and default sockets, on a broker that's fuller still
]

CHATTER = {
    "nothing": b"",
    "markers": marker("/n", bytes(1000)) * 9000,
    "receipts": encode("SEND", {"destination": "/n", "receipt": "r" * 4000}) * 3000,
    "large markers": marker("/n", bytes(MIB)) * 9,
    "part of a marker": marker("/n", bytes(MIB))[:-1],
}


def fill_with_absent_loggers(count):
    roaster = Client()
    for number in range(count):
        leave_away(str(number), f"/away/{number}")
        send(roaster, f"/away/{number}", bytes(MIB))


def drawn_crowd_never_costs_a_roaster(seed):
    """Whatever frozen displays are like, and whatever they send, a 64 MB broker takes every marker,
    keeps up with a prompt logger, and keeps an absent one's small backlog. Others may have filled
    it already."""
    chance = random.Random(seed)
    count, size = chance.choice([5, 40, 120, 245]), chance.choice([0, 1000, 15_000, 70_000, MIB])
    receive_buffer, destinations = chance.choice([4096, None]), chance.choice([1, 1, 7, count])
    id_size, copies = chance.choice([(1, 1), (1, 1), (1, 20), (8000, 1)])
    chatter, chats_after = chance.choice(list(CHATTER)), chance.randrange(8)
    mode = chance.choice(["auto", "auto", "client", "client-individual"])
    ballast = chance.choice([0, 0, 30, 36])

    leave_away("log", "/k")
    send(roaster := Client(), "/k", b"kept")
    fill_with_absent_loggers(ballast)
    prompt, displays = subscriber("/0"), [Client(receive_buffer) for _ in range(count)]
    for at, display in enumerate(displays):
        for id in range(copies):
            terms = {"destination": f"/{at % destinations}", "ack": mode}
            display.call("SUBSCRIBE", {"id": f"{id:{id_size}}", **terms})

    others, sent = [Client() for _ in range(3)], [0] * destinations
    batch = [bytes(size)] * max(1, min(100, 100_000 // (size + 1)))
    markers = min(10 * MIB // (size + 300), 200_000 * destinations // (count * copies))
    turns = max(1, markers // len(batch))
    for round in range(10):
        for turn in range(round * turns, (round + 1) * turns):
            send(roaster, f"/{turn % destinations}", *batch)
            sent[turn % destinations] += (size + 100) * len(batch) * copies
            if turn % destinations == 0:
                assert [prompt.read()[2] for _ in batch] == batch
        if round == chats_after:
            # Until a write waits for a display, README.md's limit on large frames at once applies.
            is_large = chatter in ["large markers", "part of a marker"]
            behind = [each for at, each in enumerate(displays) if sent[at % destinations] >= MIB]
            push(displays[:10] + behind if is_large else displays, CHATTER[chatter], 0.5)
        with ThreadPoolExecutor(3) as pool:
            list(pool.map(lambda other: send(other, "/e", bytes(MIB)), others))

    assert logger("log", "/k", "true").read()[2] == b"kept"
    for display in displays:
        display.close()


def displays_all_fill_their_output_at_once(ballast):
    fill_with_absent_loggers(ballast)
    roaster, displays = Client(), [Client(4096) for _ in range(245)]
    for display in displays:
        for id in range(20):
            display.call("SUBSCRIBE", {"id": id, "destination": "/a"})
    for _ in range(20):
        send(roaster, "/a", bytes(15_000))
        send(roaster, "/e", bytes(MIB))


def drawn_markers_never_cost_a_roaster(count, destinations, sizes):
    """Roasters send markers of drawn sizes to frozen displays, while loggers come and go."""
    modes = ["auto", "client", "client-individual"]
    frozen = [subscriber(f"/{at % destinations}", ack=modes[at % 3]) for at in range(count)]

    def roast(seed):
        roaster, chance, sent = Client(), random.Random(seed), 0
        for round in range(1, 21):
            logger = subscriber(f"/log/{seed}")
            while sent < round * 6 * MIB:
                size = chance.choice(sizes)
                bodies = [bytes(size)] * max(1, 50_000 // size)
                send(roaster, f"/{chance.randrange(destinations)}", *bodies)
                sent += size * len(bodies)
            send(roaster, f"/log/{seed}", b"crack")
            assert logger.read()[2] == b"crack"
            logger.close()

    with ThreadPoolExecutor(3) as pool:
        list(pool.map(roast, range(3)))
    for display in frozen:
        display.close()


if __name__ == "__main__":
    for seed in [*range(14), *SEEDS_THAT_FAILED]:
        with broker(STET_MEMORY="64M"):
            drawn_crowd_never_costs_a_roaster(seed)
    for ballast in [30, 40]:
        with broker(STET_MEMORY="64M"):
            displays_all_fill_their_output_at_once(ballast)
    for count, destinations in [(10, 10), (450, 10), (450, 450)]:
        for sizes in [[MIB], [60_000], [1000, 4096, 30_000, 70_000, 300_000]]:
            with broker(STET_MEMORY="128M"):
                drawn_markers_never_cost_a_roaster(count, destinations, sizes)
    with broker(STET_MEMORY="64M"):
        drawn_markers_never_cost_a_roaster(200, 200, [15_000] * 7 + [MIB])
