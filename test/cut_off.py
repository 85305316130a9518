#!/usr/bin/env python3
"""Ends feeds of the built server in each way that a real socket can, and reads what it logs."""
import random
import socket
import struct

from harness import (
    expect_fetch, feed_and_sync, new_folder, open_feed, record, records, run, sequence, server,
    subscribe)

CUT_OFF = "a feed was cut off, so its last records may be lost\n"


def count_arrived():
    """Expects the records of IU A to be the first that were fed, with none left out."""
    feed_and_sync()
    with subscribe(["STATION A IU", f"FETCH {sequence(0)}"]) as replies:
        count = len(replies.read()) // 520
    expect_fetch(0, range(count))
    return count


def a_feed_that_ends_inside_a_record_or_leaves_its_replies_unread_is_logged():
    with new_folder() as folder, server(folder) as process:
        open_feed(records(range(3))).close()
        assert count_arrived() == 3 and "feed" not in process.read_log()
        open_feed(records(range(3, 6))[:-412]).close()
        assert count_arrived() == 5 and process.read_log().count(CUT_OFF) == 1

        hundreds = (records(range(n, n + 100)) + b"SYNC\n" for n in range(5, 20_005, 100))
        open_feed(b"".join(hundreds)).close()
        assert count_arrived() == 20_005 or process.read_log().count(CUT_OFF) == 2


def no_way_of_ending_loses_a_record_unlogged_or_logs_a_normal_close():
    for seed in range(200):
        draw = random.Random(seed)
        count, every = draw.choice([1, 3, 100, 2000]), draw.choice([None, 1, 100])
        syncs = {n for n in range(count) if every and (n + 1) % every == 0}
        data = b"".join(record(n) + b"SYNC\n" * (n in syncs) for n in range(count))
        part = record(count)[:draw.choice([0, 0, draw.randrange(1, 526)])]
        ending = draw.choice(["reads to the end", "closes", "resets"])

        with new_folder() as folder:
            with server(folder) as process:
                with open_feed(data + part) as connection:
                    if ending == "reads to the end":
                        connection.shutdown(socket.SHUT_WR)
                        assert connection.makefile("rb").read() == b"OK\n" * len(syncs)
                    elif ending == "resets":
                        no_linger = struct.pack("ii", 1, 0)
                        connection.setsockopt(socket.SOL_SOCKET, socket.SO_LINGER, no_linger)
                arrived = count_arrived()

        logged = process.log.count(CUT_OFF)
        if ending == "resets":
            assert logged == 1, seed
        elif ending == "closes" and syncs:
            # The system makes this a reset if a reply comes before all the input has been sent.
            assert logged == 1 or (logged == 0 and arrived == count and not part), seed
        else:
            assert arrived == count and logged == bool(part), seed


run([
    a_feed_that_ends_inside_a_record_or_leaves_its_replies_unread_is_logged,
    no_way_of_ending_loses_a_record_unlogged_or_logs_a_normal_close,
])
