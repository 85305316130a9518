#!/usr/bin/env python3
"""Tries the built server, mostly on a slowed disk, with feeds that soon close their connections."""
from floods import expect_span, seconds_until_ok, send_and_close
from load import records_of_a, run
from restart import expect_fetch, new_folder, server, skip_without_strace


def a_slow_disk_turns_no_feed_away():
    with new_folder() as folder, server(folder, "--records 256", sync_ms=200):
        for n in range(4000):
            send_and_close(records_of_a([n]))
        seconds_until_ok()
        expect_span("A", 4000 - 256, 4000)
        expect_fetch(4000 - 256, range(4000 - 256, 4000))


skip_without_strace()
run([
    a_slow_disk_turns_no_feed_away,
])
