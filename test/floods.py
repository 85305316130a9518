#!/usr/bin/env python3
"""Tries the built server with new feeds that come while another sends at full speed."""
import concurrent.futures
import contextlib
import threading
import time

from load import FEED_PORT, PORT, connect, payload, records_of_a, run, sequence
from restart import expect_fetch, new_folder, server


@contextlib.contextmanager
def flood(count=None):
    """Feeds that many records of IU F on one connection, or else goes on until the block ends.
    Its value is a function that says how many it has written."""
    def send():
        nonlocal written
        burst = b"".join(b"IU F 00 BHZ D\n" + payload(n) for n in range(2000))
        while written < count if count else not is_done.is_set():
            connection.sendall(burst)
            written += 2000
        connection.sendall(b"SYNC\n")
        assert connection.recv(100) == b"OK\n"

    is_done, written = threading.Event(), 0
    with connect(FEED_PORT) as connection, concurrent.futures.ThreadPoolExecutor() as pool:
        flooder = pool.submit(send)
        try:
            yield lambda: written
        finally:
            is_done.set()
        flooder.result()


def send_and_close(data):
    with connect(FEED_PORT) as connection:
        connection.sendall(data)


def feed_until_ok(data=b""):
    """A new feed's OK comes after the records of all the feeds that have closed."""
    with connect(FEED_PORT) as connection:
        connection.sendall(data + b"SYNC\n")
        assert connection.recv(100) == b"OK\n"


def waits_of_new_feeds(count, interval, clock=time.monotonic):
    """Returns how far the clock moved while each waited for its OK."""
    def feed(n):
        began = clock()
        feed_until_ok(f"IU S{n} 00 BHZ D\n".encode() + payload(n))
        return clock() - began

    with concurrent.futures.ThreadPoolExecutor(count) as pool:
        waits = []
        for n in range(count):
            waits.append(pool.submit(feed, n))
            time.sleep(interval)
        return [wait.result() for wait in waits]


def expect_span(code, begin, end):
    with connect(PORT) as connection, connection.makefile("rb") as replies:
        connection.sendall(b"INFO STATIONS\rBYE\r")
        packets = replies.read()
    document = b"".join(packets[at + 72:at + 520] for at in range(0, len(packets), 520)).decode()
    span = f'begin_seq="{sequence(begin)}" end_seq="{sequence(end)}"'
    assert f'"{code}" network="IU" description="" {span}' in document, document


def a_backfill_costs_no_live_record():
    with new_folder() as folder, server(folder, "--records 4000000"):
        with flood(2_000_000):
            for n in range(100):
                time.sleep(0.05)
                send_and_close(records_of_a([n]))
        feed_until_ok()
        expect_fetch(0, range(100))
        expect_span("F", 0, 2_000_000)


def feeds_that_come_together_wait_for_a_flood_together():
    with new_folder() as folder, server(folder), flood():
        time.sleep(1)
        assert max(waits_of_new_feeds(50, interval=0)) < 5


def no_feed_waits_for_more_of_a_flood_because_others_came_before_it():
    """The sockets hold under 100,000 records. The rest of the bound is for this script's delays."""
    for interval in [0, 0.01]:
        with new_folder() as folder, server(folder), flood() as written:
            assert max(waits_of_new_feeds(90, interval, written)) < 400_000


CHECKS = [
    a_backfill_costs_no_live_record,
    feeds_that_come_together_wait_for_a_flood_together,
    no_feed_waits_for_more_of_a_flood_because_others_came_before_it,
]

if __name__ == "__main__":
    run(CHECKS)
