#!/usr/bin/env python3
"""Tries the built server, mostly on a slowed disk, with feeds that soon close their connections."""
import contextlib
import socket

from floods import expect_span, seconds_until_ok, send_and_close
from load import FEED_PORT, connect, payload, records_of_a, run
from restart import expect_fetch, new_folder, server, skip_without_strace


def a_slow_disk_turns_no_feed_away():
    with new_folder() as folder, server(folder, "--records 256", sync_ms=200):
        for n in range(4000):
            send_and_close(records_of_a([n]))
        seconds_until_ok()
        expect_span("A", 4000 - 256, 4000)
        expect_fetch(4000 - 256, range(4000 - 256, 4000))


def replies_to(data):
    """Sends on a new connection, closes only its sending side, and reads to the end."""
    with connect(FEED_PORT) as connection, connection.makefile("rb") as replies:
        connection.sendall(data)
        connection.shutdown(socket.SHUT_WR)
        return replies.read()


def feeds_that_send_sync_and_close_take_no_place():
    with new_folder() as folder, server(folder, sync_ms=30), contextlib.ExitStack() as stack:
        for n in range(1000):
            send_and_close(records_of_a([n]) + b"SYNC\n")
        assert replies_to(b"IU B 00 BHZ D\n" + payload(0) + b"SYNC\n") == b"OK\n"
        expect_fetch(0, range(1000))

        for _ in range(100):
            stack.enter_context(connect(FEED_PORT))
        assert replies_to(b"SYNC\n") == b"ERROR busy\n"


skip_without_strace()
run([
    a_slow_disk_turns_no_feed_away,
    feeds_that_send_sync_and_close_take_no_place,
])
