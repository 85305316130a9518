#!/usr/bin/env python3
"""Tries the built server's data folder on a real disk, with real signals, and at a large size."""
import contextlib
import os
import random
import resource
import signal
import threading
import time

from harness import (
    FEED_PORT, PORT, catalog, connect, contents, expect_fetch, expect_packets, feed, feed_and_sync,
    file_limit, new_folder, open_feed, packet, payload, record, records, refusal, run, sequence,
    server, subscribe)

LARGE = int(os.environ.get("RECORDS", 1_000_000))  # Set this to try a larger buffer by hand.


def feed_until_it_dies(data):
    with contextlib.suppress(ConnectionError):
        open_feed(data).close()


def a_client_resumes_after_a_kill_at_any_moment():
    """Over both connections it gets each record that was kept, once and under its number."""
    data, z = records(range(50_000)), 1 << 40
    for seed in range(8):
        with new_folder() as folder:
            with server(folder, stop=None) as process, subscribe(["STATION A IU"]) as replies:
                feeder = threading.Thread(target=feed_until_it_dies, args=[data])
                feeder.start()
                received = replies.read(520 * random.Random(seed).randrange(1, 4 ** seed + 2))
                process.kill()
                with contextlib.suppress(ConnectionError):
                    while more := replies.read1():
                        received += more
                feeder.join()

            count = len(received) // 520
            with server(folder):
                feed_and_sync(record(z))
                with subscribe(["STATION A IU", f"FETCH {sequence(count)}"]) as replies:
                    received = received[:520 * count] + replies.read()

            ids = [*range(len(received) // 520 - 1), z]
            assert received == b"".join(packet(n, id) for n, id in enumerate(ids)) + b"END"


def a_second_server_is_refused_until_the_first_is_killed():
    """The refused one changes nothing, not even the size, and the first goes on saving."""
    with new_folder() as folder:
        with server(folder, stop=signal.SIGKILL):
            feed_and_sync(records([0, 1]))
            assert "in use by another server" in refusal(folder, "--records 1", PORT + 2)
            feed_and_sync(record(2))
            expect_fetch(0, range(3))
        with server(folder, port=PORT + 2) as second:
            assert "restored records=3 stations=1" in second.log


def a_changed_byte_is_refused_and_nothing_is_changed():
    """One bit of a buffered record is flipped, and the refusal names its file."""
    with new_folder() as folder:
        with server(folder):
            feed(records(range(1000)))
        [file] = [file for file in folder.iterdir() if payload(9) in file.read_bytes()]
        stored = bytearray(file.read_bytes())
        stored[stored.index(payload(9)) + 100] ^= 1
        file.write_bytes(stored)

        before = contents(folder)
        assert file.name in refusal(folder)
        assert contents(folder) == before


@contextlib.contextmanager
def size_limit(folder, capacity):
    def watch():
        while not is_done.wait(0.001):
            with contextlib.suppress(FileNotFoundError):
                sizes.append(sum(file.stat().st_size for file in folder.iterdir()))

    is_done, sizes = threading.Event(), []
    watcher = threading.Thread(target=watch, daemon=True)
    watcher.start()
    yield
    is_done.set()
    watcher.join()
    assert max(sizes) <= 1200 * capacity + 10_000_000, max(sizes)


def the_folder_stays_small_and_a_larger_size_brings_nothing_back():
    """After 200 buffers' worth and a kill, only the last is restored, and the rest is a gap."""
    with new_folder() as folder:
        with server(folder, "--records 1000", signal.SIGKILL), size_limit(folder, 1000):
            feed_and_sync(map(record, range(200_000)))
        with server(folder, "--records 5000", gaps=1):
            expect_fetch(0, range(199_000, 200_000))


def the_most_stations_outlast_their_records():
    with new_folder() as folder:
        with server(folder, "--records 1", signal.SIGINT), size_limit(folder, 1):
            feed(record(0, f"{n % 10_000:05}") for n in range(30_000))
        with server(folder) as process, connect(FEED_PORT) as connection:
            assert "restored records=1 stations=10000" in process.log
            with subscribe(["STATION 00000 IU"]) as replies:
                connection.sendall(record(3, "00000") + record(0))
                assert connection.recv(100) == b"ERROR too many stations\n"
                expect_packets(replies, [3])


def a_forgotten_station_frees_its_place():
    """At the limit, forgetting one station lets in just one more, which is listed last."""
    codes = [f"S{n}" for n in range(10_000)]
    with new_folder() as folder:
        with server(folder, "--records 1"):
            feed_and_sync(record(0, code, "XX") for code in codes)
        with server(folder, "--forget XX_S0") as process:
            assert "restored records=1 stations=9999" in process.log
            feed_and_sync(record(0, "NEW", "XX"))
            for code in ["MORE", "S0"]:
                feed_and_sync(record(0, code, "XX"), b"ERROR too many stations\n")
        with server(folder) as process:
            assert "restored records=1 stations=10000" in process.log
            assert catalog() == [*codes[1:], "NEW"]


def the_most_stations_are_forgotten_at_once_again_and_again():
    with new_folder() as folder:
        for letter in "BCD":
            codes = [f"{letter}{n}" for n in range(10_000)]
            with server(folder):
                feed(record(0, code) for code in codes)
            options = " ".join(f"--forget IU_{code}" for code in codes)
            with server(folder, options, signal.SIGKILL) as process:
                assert process.log.splitlines()[:-1] == [f"forgot IU_{code}" for code in codes]

        with server(folder) as process:
            assert "restored records=30000 stations=0" in process.log
        with server(folder, "--records 1000"), size_limit(folder, 1000):
            began = time.monotonic()
            feed_and_sync(map(record, range(100_000)))
            assert time.monotonic() - began < 100_000 / 20_000
            assert catalog() == ["A"]


def a_folder_that_cannot_be_made_is_refused():
    with new_folder() as folder:
        folder.parent.write_text("a file")
        assert folder.parent.name in refusal(folder)


def every_spelling_of_a_folder_means_that_folder():
    for ending in ["/.", "/", "/./", "/./.", "//."]:
        with new_folder() as folder:
            with server(f"{folder}{ending}") as process:
                assert "restored records=0 stations=0" in process.log
            with server(folder):
                feed_and_sync(records(range(3)))
            with server(f"{folder}{ending}") as process:
                assert "restored records=3 stations=1" in process.log
                assert "in use by another server" in refusal(folder, port=PORT + 2)
                feed_and_sync(record(3))
            with server(".", cwd=folder):
                expect_fetch(0, range(4))


def a_write_that_fails_ends_the_server():
    def limit_files():
        resource.setrlimit(resource.RLIMIT_FSIZE, (100_000, 100_000))

    with new_folder() as folder:
        with server(folder, stop=None, preexec_fn=limit_files) as process:
            feed_and_sync(records(range(100)))
            feed_until_it_dies(records(range(100, 300)))
            assert process.wait(10) == 1
        assert "can't save records" in process.log
        with server(folder), subscribe(["STATION A IU", f"FETCH {sequence(0)}"]) as replies:
            expect_packets(replies, range(100))


def a_rush_of_connections_that_uses_up_the_files_does_not_end_the_server():
    with new_folder() as folder, server(folder, preexec_fn=file_limit(64)):
        with connect(FEED_PORT) as connection, contextlib.ExitStack() as stack:
            for n in range(200):
                connection.sendall(record(n))
                stack.enter_context(connect(PORT)).sendall(b"STATION B IU\rEND\r")
            time.sleep(0.5)
            stack.close()
            connection.sendall(b"SYNC\n")
            assert connection.recv(100) == b"OK\n"


def a_feed_that_asks_for_every_record_to_be_acknowledged_is_not_slowed():
    data = b"".join(record(n) + b"SYNC\n" for n in range(50_000))
    with new_folder() as folder, server(folder), connect(FEED_PORT) as connection:
        began = time.monotonic()
        connection.sendall(data)
        assert connection.makefile("rb").read(3 * 50_000) == b"OK\n" * 50_000
        assert time.monotonic() - began < 50_000 / 20_000


def a_large_buffer_is_fed_and_restored_in_time():
    with new_folder() as folder:
        with server(folder, f"--records {LARGE}"):
            began = time.monotonic()
            feed_and_sync(map(record, range(LARGE)))
            assert time.monotonic() - began < LARGE / 20_000

        began = time.monotonic()
        with server(folder) as process:
            assert time.monotonic() - began < LARGE / 100_000
            assert f"restored records={LARGE} stations=1" in process.log
            expect_fetch(0, range(LARGE))

            with subscribe(["STATION A IU"]) as replies, connect(FEED_PORT) as connection:
                began = time.monotonic()
                connection.sendall(record(LARGE))
                expect_packets(replies, [LARGE])
                assert time.monotonic() - began < 0.5


run([
    a_client_resumes_after_a_kill_at_any_moment,
    a_second_server_is_refused_until_the_first_is_killed,
    a_changed_byte_is_refused_and_nothing_is_changed,
    the_folder_stays_small_and_a_larger_size_brings_nothing_back,
    the_most_stations_outlast_their_records,
    a_forgotten_station_frees_its_place,
    the_most_stations_are_forgotten_at_once_again_and_again,
    a_folder_that_cannot_be_made_is_refused,
    every_spelling_of_a_folder_means_that_folder,
    a_write_that_fails_ends_the_server,
    a_rush_of_connections_that_uses_up_the_files_does_not_end_the_server,
    a_feed_that_asks_for_every_record_to_be_acknowledged_is_not_slowed,
    a_large_buffer_is_fed_and_restored_in_time,
])
