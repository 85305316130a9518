#!/usr/bin/env python3
"""Tries the built server with new feeds that come while another sends at full speed."""
import concurrent.futures
import time

from harness import (
    expect_fetch, expect_span, feed_and_sync, flooding_feed, new_folder, open_feed, record, run,
    server)


def waits_of_new_feeds(count, interval, clock=time.monotonic):
    """Returns how far the clock moved while each waited for its OK."""
    def time_a_feed(n):
        began = clock()
        feed_and_sync(record(n, f"S{n}"))
        return clock() - began

    with concurrent.futures.ThreadPoolExecutor(count) as pool:
        waits = []
        for n in range(count):
            waits.append(pool.submit(time_a_feed, n))
            time.sleep(interval)
        return [wait.result() for wait in waits]


def a_backfill_costs_no_live_record():
    with new_folder() as folder, server(folder, "--records 4000000"):
        with flooding_feed(2_000_000):
            for n in range(100):
                time.sleep(0.05)
                open_feed(record(n)).close()
        feed_and_sync()
        expect_fetch(0, range(100))
        expect_span("F", 0, 2_000_000)


def feeds_that_come_together_wait_for_a_flood_together():
    with new_folder() as folder, server(folder), flooding_feed():
        time.sleep(1)
        assert max(waits_of_new_feeds(50, interval=0)) < 5


def no_feed_waits_for_more_of_a_flood_because_others_came_before_it():
    """The sockets hold under 100,000 records. The rest of the bound is for this script's delays."""
    for interval in [0, 0.01]:
        with new_folder() as folder, server(folder), flooding_feed() as written:
            assert max(waits_of_new_feeds(90, interval, written)) < 400_000


run([
    a_backfill_costs_no_live_record,
    feeds_that_come_together_wait_for_a_flood_together,
    no_feed_waits_for_more_of_a_flood_because_others_came_before_it,
])
