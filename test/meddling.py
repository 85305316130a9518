#!/usr/bin/env python3
"""Changes the data folder under the built server while it runs."""
import contextlib
import os
import time

from harness import (
    FEED_PORT, connect, contents, expect_packets, feed, feed_and_sync, new_folder, record, records,
    run, server, slow_disk, subscribe)


def expect_no_ok(process, data, meanwhile=lambda: None):
    """Feeds `data` and a SYNC, which should end the server."""
    with connect(FEED_PORT) as connection, contextlib.suppress(ConnectionError):
        connection.sendall(data + b"SYNC\n")
        meanwhile()
        assert connection.recv(100) == b""
    assert process.wait(10) == 1


def nothing_is_acknowledged_or_sent_after_the_newest_segment_is_cut():
    with new_folder() as folder:
        with server(folder, stop=None) as process, subscribe(["STATION A IU"]) as replies:
            feed_and_sync(records(range(20)))
            expect_packets(replies, range(20))
            [segment] = folder.glob("*.segment")
            os.truncate(segment, 3000)
            expect_no_ok(process, records(range(20, 25)))
            assert replies.read() == b""
        assert segment.name in process.log


def a_folder_that_takes_the_place_of_a_running_servers_is_left_alone():
    for is_link, count in [(True, 50), (True, 10), (False, 50), (False, 10)]:
        with new_folder() as parent:
            given, own, other = parent / "D", parent / "A", parent / "B"
            with server(other):
                feed(records(range(count), "B"))
            before = contents(other)
            if is_link:
                own.mkdir()
                given.symlink_to("A")

            with server(given, stop=None) as process:
                feed_and_sync(records(range(10)))
                if is_link:
                    given.unlink()
                    given.symlink_to("B")
                else:
                    given.rename(own)
                    other.rename(given)
                expect_no_ok(process, record(10))

            assert f'{given}" no longer leads' in process.log and contents(given) == before
            with server(own) as process:
                assert "restored records=10 stations=1" in process.log


def a_cut_in_the_middle_of_a_save_is_noticed():
    """One that comes just before the write leaves a hole, in a file of the right length."""
    def cut():
        time.sleep(0.15)
        os.truncate(folder / "tremor.0000000000.segment", 3000)

    for call, count in [("pwrite64", 20), ("fsync", 20), ("fsync", 4096)]:
        with new_folder() as folder:
            with server(folder):
                feed_and_sync(records(range(count)))
            with server(folder, stop=None, disk=slow_disk(500, call)) as process:
                expect_no_ok(process, record(count), cut)
            assert "tremor.0000000000.segment" in process.log


run([
    nothing_is_acknowledged_or_sent_after_the_newest_segment_is_cut,
    a_folder_that_takes_the_place_of_a_running_servers_is_left_alone,
], needing_strace=[
    a_cut_in_the_middle_of_a_save_is_noticed,
])
