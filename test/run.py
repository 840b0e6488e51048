#!/usr/bin/env python3
"""Runs the built broker, for what a simulation can't show: real sockets, sizes and loads.

The client here shares no code with the broker. PROGRAM is the broker's path, and PORT a free port.
"""
import os
import socket
import subprocess

PORT = int(os.environ["PORT"])


class Client:
    def __init__(self):
        self.socket = socket.create_connection(("127.0.0.1", PORT), timeout=60)
        self.socket.setsockopt(socket.IPPROTO_TCP, socket.TCP_NODELAY, 1)
        self.input = self.socket.makefile("rb")
        self.socket.sendall(encode("CONNECT", {"accept-version": "1.2", "host": "roastery"}))
        assert self.read()[0] == "CONNECTED"

    def read(self):
        """Returns the next frame's command, headers and body."""
        command = self.input.readline().decode()[:-1]
        assert command, "the broker closed the connection"
        headers = {}
        while line := self.input.readline().decode()[:-1]:
            headers.setdefault(*line.split(":"))
        body = self.input.read(int(headers.get("content-length", 0)))
        assert self.input.read(1) == b"\0"
        return command, headers, body

    def call(self, command, headers, body=b""):
        """Sends a frame, and waits for its receipt."""
        self.socket.sendall(encode(command, {**headers, "receipt": "r"}, body))
        reply = self.read()
        assert reply == ("RECEIPT", {"receipt-id": "r"}, b""), reply


def encode(command, headers, body=b""):
    lines = [command, *(f"{name}:{value}" for name, value in headers.items())]
    return "\n".join(lines).encode() + b"\n\n" + body + b"\0"


def many_clients():
    clients = [Client() for _ in range(500)]
    for client in clients:
        client.call("DISCONNECT", {})


def main():
    command = [os.environ["PROGRAM"], "--listen", f"127.0.0.1:{PORT}"]
    broker = subprocess.Popen(command, stdout=subprocess.PIPE)
    try:
        assert broker.stdout.readline().startswith(b"listening on")
        many_clients()
        broker.terminate()
        assert broker.wait(10) == 0
    finally:
        broker.kill()


if __name__ == "__main__":
    main()
