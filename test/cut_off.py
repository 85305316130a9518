#!/usr/bin/env python3
"""Ends feeds of the built server in each way that a real socket can, and reads what it logs."""
from floods import feed_until_ok, send_and_close
from load import records_of_a, run, sequence, subscribe
from restart import expect_fetch, new_folder, server

CUT_OFF = "a feed was cut off, so its last records may be lost\n"


def count_arrived():
    """Expects the records of IU A to be the first that were fed, with none left out."""
    feed_until_ok()
    with subscribe(["STATION A IU", f"FETCH {sequence(0)}"]) as replies:
        count = len(replies.read()) // 520
    expect_fetch(0, range(count))
    return count


def a_feed_that_ends_inside_a_record_or_leaves_its_replies_unread_is_logged():
    with new_folder() as folder, server(folder) as process:
        send_and_close(records_of_a(range(3)))
        assert count_arrived() == 3 and "feed" not in process.read_log()
        send_and_close(records_of_a(range(3, 6))[:-412])
        assert count_arrived() == 5 and process.read_log().count(CUT_OFF) == 1

        hundreds = (records_of_a(range(n, n + 100)) + b"SYNC\n" for n in range(5, 20_005, 100))
        send_and_close(b"".join(hundreds))
        assert count_arrived() == 20_005 or process.read_log().count(CUT_OFF) == 2


run([
    a_feed_that_ends_inside_a_record_or_leaves_its_replies_unread_is_logged,
])
