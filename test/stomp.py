"""A STOMP client that shares no code with the broker, and a way to start the built broker.

PROGRAM is the broker's path, and PORT a free port.
"""
import contextlib
import os
import socket
import subprocess

PORT = int(os.environ["PORT"])


class Client:
    def __init__(self, receive_buffer=None, piece_size=None):
        self.socket = socket.socket()
        if receive_buffer:
            self.socket.setsockopt(socket.SOL_SOCKET, socket.SO_RCVBUF, receive_buffer)
        self.socket.settimeout(60)
        self.socket.connect(("127.0.0.1", PORT))
        self.socket.setsockopt(socket.IPPROTO_TCP, socket.TCP_NODELAY, 1)
        self.input = self.socket.makefile("rb", piece_size)
        self.socket.sendall(encode("CONNECT", {"accept-version": "1.2", "host": "roastery"}))
        assert self.read()[0] == "CONNECTED"

    def read(self):
        """Returns the next frame's command, headers and body."""
        command = self.input.readline().decode()[:-1]
        assert command, "the broker closed the connection"
        headers = {}
        while line := self.input.readline().decode()[:-1]:
            headers.setdefault(*line.split(":"))
        body = self.input.read(int(headers.get("content-length", 0)))
        assert self.input.read(1) == b"\0"
        return command, headers, body

    def read_to_end(self):
        """Returns all the frames that come before the broker closes the connection."""
        frames = []
        while self.input.peek(1):
            frames.append(self.read())
        return frames

    def call(self, command, headers, body=b""):
        """Sends a frame, and waits for its receipt."""
        self.socket.sendall(encode(command, {**headers, "receipt": "r"}, body))
        reply = self.read()
        assert reply == ("RECEIPT", {"receipt-id": "r"}, b""), reply

    def close(self):
        self.input.close()
        self.socket.close()


def encode(command, headers, body=b""):
    lines = [command, *(f"{name}:{value}" for name, value in headers.items())]
    return "\n".join(lines).encode() + b"\n\n" + body + b"\0"


def subscriber(destination, receive_buffer=None, **headers):
    client = Client(receive_buffer)
    client.call("SUBSCRIBE", {"id": "s", "destination": destination, **headers})
    return client


def marker(destination, body):
    return encode("SEND", {"destination": destination, "content-length": len(body)}, body)


@contextlib.contextmanager
def broker(**environment):
    command = [os.environ["PROGRAM"], "--listen", f"127.0.0.1:{PORT}"]
    process = subprocess.Popen(command, stdout=subprocess.PIPE, env={**os.environ, **environment})
    try:
        assert process.stdout.readline().startswith(b"listening on")
        yield process
        process.terminate()
        assert process.wait(10) == 0
    finally:
        process.kill()
        process.wait()
