#!/usr/bin/env python3
"""Tries the built server with new feeds that come while another sends at full speed."""
import concurrent.futures
import contextlib
import itertools
import threading
import time

from load import FEED_PORT, PORT, connect, payload, records_of_a, run, sequence
from restart import expect_fetch, new_folder, server


@contextlib.contextmanager
def flood(count=None):
    """Feeds that many records of IU F on one connection, or else goes on until the block ends."""
    def send():
        burst = b"".join(b"IU F 00 BHZ D\n" + payload(n) for n in range(2000))
        with connect(FEED_PORT) as connection:
            for _ in range(count // 2000) if count else itertools.count():
                connection.sendall(burst)
                if is_done.is_set() and not count:
                    break
            connection.sendall(b"SYNC\n")
            assert connection.recv(100) == b"OK\n"

    is_done = threading.Event()
    with concurrent.futures.ThreadPoolExecutor() as pool:
        flooder = pool.submit(send)
        try:
            yield
        finally:
            is_done.set()
        flooder.result()


def send_and_close(data):
    with connect(FEED_PORT) as connection:
        connection.sendall(data)


def seconds_until_ok(data=b""):
    """A new feed's OK comes after the records of all the feeds that have closed."""
    began = time.monotonic()
    with connect(FEED_PORT) as connection:
        connection.sendall(data + b"SYNC\n")
        assert connection.recv(100) == b"OK\n"
    return time.monotonic() - began


def waits_of_new_feeds(count, interval):
    with concurrent.futures.ThreadPoolExecutor(count) as pool:
        waits = []
        for n in range(count):
            waits.append(pool.submit(seconds_until_ok, f"IU S{n} 00 BHZ D\n".encode() + payload(n)))
            time.sleep(interval)
        return [wait.result() for wait in waits]


def expect_span(code, begin, end):
    with connect(PORT) as connection, connection.makefile("rb") as replies:
        connection.sendall(b"INFO STATIONS\rBYE\r")
        packets = replies.read()
    document = b"".join(packets[at + 72:at + 520] for at in range(0, len(packets), 520)).decode()
    span = f'begin_seq="{sequence(begin)}" end_seq="{sequence(end)}"'
    assert f'"{code}" network="IU" description="" {span}' in document, document


def a_backfill_costs_no_live_record():
    with new_folder() as folder, server(folder, "--records 4000000"):
        with flood(2_000_000):
            for n in range(100):
                time.sleep(0.05)
                send_and_close(records_of_a([n]))
        seconds_until_ok()
        expect_fetch(0, range(100))
        expect_span("F", 0, 2_000_000)


def feeds_that_come_together_wait_for_a_flood_together():
    with new_folder() as folder, server(folder), flood():
        time.sleep(1)
        assert max(waits_of_new_feeds(50, interval=0)) < 5


CHECKS = [
    a_backfill_costs_no_live_record,
    feeds_that_come_together_wait_for_a_flood_together,
]

if __name__ == "__main__":
    run(CHECKS)
