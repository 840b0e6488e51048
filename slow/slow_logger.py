#!/usr/bin/env python3
"""Takes eight minutes on the real clock, so the gate doesn't run it. After `stet build`:

    PROGRAM=tmp/main PORT=61613 slow/slow_logger.py
"""
import pathlib
import select
import sys
import time

sys.path.insert(0, str(pathlib.Path(__file__).parent.parent / "test"))
from roastery import slow_logger, take_five_a_second
from stomp import broker


def slow_logger_catches_up():
    client = slow_logger("client", 2000)
    take_five_a_second(client, 2000)
    client.call("DISCONNECT", {})


def frozen_logger_is_reset():
    client, start, poll = slow_logger("client", 50_000), time.monotonic(), select.poll()
    poll.register(client.socket, select.POLLERR)
    assert poll.poll(70_000) and time.monotonic() - start > 59


if __name__ == "__main__":
    for test in [frozen_logger_is_reset, slow_logger_catches_up]:
        with broker():
            test()
