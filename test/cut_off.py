#!/usr/bin/env python3
"""Ends feeds of the built server in each way that a real socket can, and reads what it logs."""
import random
import socket
import struct

from harness import (
    FEED_PORT, connect, expect_fetch, feed_until_ok, new_folder, records_of_a, run, send_and_close,
    sequence, server, subscribe)

CUT_OFF = "a feed was cut off, so its last records may be lost\n"


def count_arrived():
    """Expects the records of IU A to be the first that were fed, with none left out."""
    feed_until_ok()
    with subscribe(["STATION A IU", f"FETCH {sequence(0)}"]) as replies:
        count = len(replies.read()) // 520
    expect_fetch(0, range(count))
    return count


def a_feed_that_ends_inside_a_record_or_leaves_its_replies_unread_is_logged():
    with new_folder() as folder, server(folder) as process:
        send_and_close(records_of_a(range(3)))
        assert count_arrived() == 3 and "feed" not in process.read_log()
        send_and_close(records_of_a(range(3, 6))[:-412])
        assert count_arrived() == 5 and process.read_log().count(CUT_OFF) == 1

        hundreds = (records_of_a(range(n, n + 100)) + b"SYNC\n" for n in range(5, 20_005, 100))
        send_and_close(b"".join(hundreds))
        assert count_arrived() == 20_005 or process.read_log().count(CUT_OFF) == 2


def no_way_of_ending_loses_a_record_unlogged_or_logs_a_normal_close():
    for seed in range(200):
        draw = random.Random(seed)
        count, every = draw.choice([1, 3, 100, 2000]), draw.choice([None, 1, 100])
        syncs = {n for n in range(count) if every and (n + 1) % every == 0}
        data = b"".join(records_of_a([n]) + b"SYNC\n" * (n in syncs) for n in range(count))
        part = records_of_a([count])[:draw.choice([0, 0, draw.randrange(1, 526)])]
        ending = draw.choice(["reads to the end", "closes", "resets"])

        with new_folder() as folder:
            with server(folder) as process:
                with connect(FEED_PORT) as connection:
                    connection.sendall(data + part)
                    if ending == "reads to the end":
                        connection.shutdown(socket.SHUT_WR)
                        assert connection.makefile("rb").read() == b"OK\n" * len(syncs)
                    elif ending == "resets":
                        no_linger = struct.pack("ii", 1, 0)
                        connection.setsockopt(socket.SOL_SOCKET, socket.SO_LINGER, no_linger)
                arrived = count_arrived()

        logged = process.log.count(CUT_OFF)
        if ending == "resets":
            assert logged == 1, seed
        elif ending == "closes" and syncs:
            # The system makes this a reset if a reply comes before all the input has been sent.
            assert logged == 1 or (logged == 0 and arrived == count and not part), seed
        else:
            assert arrived == count and logged == bool(part), seed


run([
    a_feed_that_ends_inside_a_record_or_leaves_its_replies_unread_is_logged,
    no_way_of_ending_loses_a_record_unlogged_or_logs_a_normal_close,
])
