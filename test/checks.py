"""The checks that more than one script makes, each on a broker that it has prepared."""
import io
import queue
import random
import re
import threading
import time
from concurrent.futures import ThreadPoolExecutor

from roastery import MIB
from stomp import Client, encode, marker, subscriber


def largest_body_in_pieces():
    logger, roaster, chance = subscriber("/large"), Client(), random.Random(1)
    body = chance.randbytes(1 << 20)
    wire = io.BytesIO(marker("/large", body) * 3)
    while piece := wire.read(chance.choice([1, 7, 1500, 70_000])):
        roaster.socket.sendall(piece)
        time.sleep(0.001)
    for _ in range(3):
        assert logger.read()[2] == body


def large_frames_arrive_at_once():
    """README.md allows 3 MiB for each."""
    roasters = [Client() for _ in range(20)]
    wire = encode("SEND", {"destination": "/large", "receipt": "r"}, b"x" * MIB)
    with ThreadPoolExecutor(len(roasters)) as pool:
        list(pool.map(lambda roaster: roaster.socket.sendall(wire[:-1]), roasters))
    time.sleep(0.2)
    for roaster in roasters:
        roaster.socket.sendall(wire[-1:])
    for roaster in roasters:
        assert (reply := roaster.read())[0] == "RECEIPT", reply


def prompt_logger_outlasts_a_flood(mode, wants_receipts, subscribe=subscriber):
    """A logger that reads and acknowledges at once gets far more markers than its limits hold."""
    destination = f"/flood/{mode}/{wants_receipts}"
    logger, roasters = subscribe(destination, ack=mode), [Client() for _ in range(16)]
    count, answers = 25_000, queue.SimpleQueue()
    wire = marker(destination, b"x") * count
    ending = b"\nreceipt:r\n\n\0" if wants_receipts else b"\n\n\0"

    def send_answers():
        while answer := answers.get():
            logger.socket.sendall(answer)

    answerer = threading.Thread(target=send_answers, daemon=True)
    answerer.start()
    for roaster in roasters:
        threading.Thread(target=roaster.socket.sendall, args=(wire,), daemon=True).start()

    # Client.read is slower than the broker, so this takes many frames at a time.
    left, rest = count * len(roasters), b""
    while left > 0:
        piece = logger.socket.recv(1 << 20)
        assert piece, "the broker closed the connection"
        frames, _, rest = (rest + piece).rpartition(b"\0")
        assert b"ERROR" not in frames, (left, frames[-60:])
        left -= frames.count(b"MESSAGE\n")
        if acks := re.findall(rb"\nack:(.*)", frames):
            answers.put(b"ACK\nid:" + (ending + b"ACK\nid:").join(acks) + ending)
    answers.put(None)
    answerer.join()
    assert left == 0
