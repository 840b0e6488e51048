#!/usr/bin/env python3
"""Sends frames while the built broker waits to write, and sees that each is handled in its turn."""
import socket
import time
from concurrent.futures import ThreadPoolExecutor

from roastery import MIB, expect_only, numbered, send_numbered
from stomp import Client, broker, encode, subscriber


def stuck_client():
    client = subscriber("/a", 4096)
    send_numbered(Client(), "/a", range(1, 9))
    return client


def replies_at_last(client):
    """Reads to the end a second later. Returns the frames besides the markers, which have to be
    whole and in order. No marker may follow an ERROR."""
    time.sleep(1)
    frames = client.read_to_end()
    markers = [body for command, _, body in frames if command == "MESSAGE"]
    assert markers and markers == [numbered(at + 1, MIB) for at in range(len(markers))]
    assert all(command != "ERROR" for command, _, _ in frames[:-1])
    return [(command, headers) for command, headers, _ in frames if command != "MESSAGE"]


def markers_outlast_a_half_close(client, display):
    bodies = [numbered(number, 1000) for number in range(1, 3001)]
    with ThreadPoolExecutor(1) as pool:
        shown = pool.submit(lambda: [display.read()[2] for _ in bodies])
        for number, body in enumerate(bodies, 1):
            headers = {"destination": "/b", "content-length": len(body), "receipt": number}
            client.socket.sendall(encode("SEND", headers, body))
        client.socket.shutdown(socket.SHUT_WR)
        receipts = [("RECEIPT", {"receipt-id": str(number)}) for number in range(1, 3001)]
        assert replies_at_last(client) == receipts
        assert shown.result() == bodies


def bad_frame_ends_the_input_in_its_turn(client, display):
    client.socket.sendall(
        b"SEND\ndestination:/b\nreceipt:r1\n\none\0"
        b"SEND\ndestination:/b\nnote\nreceipt:r2\n\ntwo\0"
        b"SEND\ndestination:/b\nreceipt:r3\n\nthree\0"
    )
    assert replies_at_last(client) == [
        ("RECEIPT", {"receipt-id": "r1"}),
        ("ERROR", {"message": "a header needs a name and a colon", "receipt-id": "r2"}),
    ]
    assert display.read()[2] == b"one"


def client_cannot_forge_a_receipt(client, _):
    client.socket.sendall(encode("RECEIPT", {"receipt-id": "x"}))
    assert replies_at_last(client) == [("ERROR", {"message": "unknown command"})]


if __name__ == "__main__":
    for test in [
        markers_outlast_a_half_close,
        bad_frame_ends_the_input_in_its_turn,
        client_cannot_forge_a_receipt,
    ]:
        with broker():
            test(stuck_client(), display := subscriber("/b"))
            expect_only(display, [])
