#!/usr/bin/env python3
"""Gives the built broker as many connections and subscriptions as its memory has room for."""
import random
import socket
import time

from stomp import PORT, Client, broker, encode, marker, subscriber


def marker_for_too_many_subscriptions():
    """A marker is small, but its places in all the inboxes need more memory than is left."""
    roaster, clients = Client(), [Client() for _ in range(250)]
    wire = b"".join(encode("SUBSCRIBE", {"id": id, "destination": "/wide"}) for id in range(1000))
    for client in clients:
        client.socket.sendall(wire)
        client.call("SEND", {"destination": "/nowhere"})

    roaster.socket.sendall(encode("SEND", {"destination": "/wide", "receipt": "r"}))
    assert roaster.read()[1] == {"message": "the broker is full", "receipt-id": "r"}
    for client in clients:
        client.call("DISCONNECT", {})


def subscriptions_fill_memory(id_size, destination_size, are_apart):
    """Whatever they're like, a SUBSCRIBE or SEND that doesn't fit gets an ERROR, and no reset."""
    full, roaster, clients = {"message": "the broker is full"}, Client(), []
    for number in range(2000):
        clients.append(client := Client())
        frames = []
        for id in range(1000):
            name = f"{number}/{id}" if are_apart else "wide"
            headers = {"id": f"{id:{id_size}}", "destination": f"{name:{destination_size}}"}
            frames.append(encode("SUBSCRIBE", headers))
        frames.append(encode("SEND", {"destination": "/no", "receipt": "r"}))
        client.socket.sendall(b"".join(frames))
        if (reply := client.read())[0] != "RECEIPT":
            break
    assert reply[1].items() >= full.items(), reply

    for destination, size in [("wide", 0), ("/no", 1 << 20)]:
        headers = {"destination": destination, "receipt": "r"}
        roaster.socket.sendall(encode("SEND", headers, b"x" * size))
        if (reply := roaster.read())[0] != "RECEIPT":
            assert reply[1] == {**full, "receipt-id": "r"}, reply
            break
    return clients


def subscriptions_end_nobody():
    clients = []
    for number in range(20_000):
        if number % 100 == 0:
            clients.append(Client())
        headers = {"id": f"{number:16000}", "destination": "/wide", "receipt": "r"}
        clients[-1].socket.sendall(encode("SUBSCRIBE", headers))
        if (reply := clients[-1].read())[0] != "RECEIPT":
            break
    assert reply[1] == {"message": "the broker is full", "receipt-id": "r"}, reply
    for client in clients[:-1]:
        client.call("DISCONNECT", {})


def memory_comes_back(clients):
    """Once the clients that filled the broker have left, it has room for 40 MiB of markers."""
    for client in clients:
        client.close()

    def has_room():
        client = Client()
        subscribe = encode("SUBSCRIBE", {"id": "s", "destination": "/room", "ack": "client"})
        for wire in [subscribe + marker("/room", b"")] + [marker("/room", bytes(1 << 20))] * 40:
            client.socket.sendall(wire)
            if (reply := client.read())[0] != "MESSAGE":
                assert reply[1] == {"message": "the broker is full"}, reply
                break
        client.close()
        return reply[0] == "MESSAGE"

    deadline = time.monotonic() + 20
    time.sleep(0.5)
    while not has_room():
        assert time.monotonic() < deadline, "the broker is still full"
        time.sleep(0.5)


def markers_for_many_displays(sizes):
    """Markers of any size reach every display, though there's no room for a copy for each."""
    modes = ["auto", "client", "client-individual"]
    displays, roaster = [subscriber("/wide", ack=mode) for mode in modes * 170], Client()
    chance = random.Random(1)
    bodies = [chance.randbytes(size) for size in sizes]
    for body in bodies:
        roaster.call("SEND", {"destination": "/wide", "content-length": len(body)}, body)
    for display in displays:
        assert [display.read()[2] for _ in bodies] == bodies


def no_room_for_another_connection():
    """128 MB has room for 512 connections. The next gets an ERROR, and displaces nobody."""
    clients = [subscriber("/all") for _ in range(512)]
    with socket.create_connection(("127.0.0.1", PORT), timeout=60) as extra:
        extra.sendall(encode("CONNECT", {"accept-version": "1.2"}))
        assert extra.makefile("rb").read() == encode("ERROR", {"message": "the broker is full"})

    clients[0].socket.sendall(marker("/all", b"crack"))
    for client in clients:
        assert client.read()[2] == b"crack"
        client.call("DISCONNECT", {})
        client.close()
    Client().close()


if __name__ == "__main__":
    with broker(STET_MEMORY="128M"):
        no_room_for_another_connection()
    for sizes in [[1 << 20], [0, 300_000] * 3, [65_000] * 16, [65_000, 66_000] * 8]:
        with broker(STET_MEMORY="128M"):
            markers_for_many_displays(sizes)
    for test in [marker_for_too_many_subscriptions, subscriptions_end_nobody]:
        with broker(STET_MEMORY="128M"):
            test()
    for id_size, destination_size in [(1, 1), (1000, 1), (16_000, 1), (1, 16_000)]:
        for are_apart in [False, True]:
            with broker(STET_MEMORY="128M"):
                memory_comes_back(subscriptions_fill_memory(id_size, destination_size, are_apart))
