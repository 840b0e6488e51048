#!/usr/bin/env python3
"""Starts the built broker in ways that can't work, and checks its exit code."""
import os
import subprocess

from stomp import PORT, Client, broker


def exit_code(*options):
    return subprocess.run([os.environ["PROGRAM"], *options], timeout=30).returncode


if __name__ == "__main__":
    assert exit_code() == 2
    assert exit_code("--listen", "nonsense") == 2
    with broker():
        assert exit_code("--listen", f"127.0.0.1:{PORT}") == 1
        Client().call("SEND", {"destination": "/a"}, b"crack")
