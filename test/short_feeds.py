#!/usr/bin/env python3
"""Tries the built server, mostly on a slowed disk, with feeds that soon close their connections."""
import contextlib
import random
import socket

from harness import (
    FEED_PORT, connect, expect_fetch, expect_packets, expect_span, feed, feed_and_sync, file_limit,
    flooding_feed, new_folder, open_feed, record, run, server, slow_disk, subscribe)

# Nobody reads while a crowd is being opened, and its packets wouldn't fit in one client's socket.
# So its records go to these channels in turn, and each channel has a client. The station's sequence
# numbers still show the order of them all.
CHANNELS = [f"BH{n}" for n in range(10)]


def a_slow_disk_turns_no_feed_away():
    with new_folder() as folder, server(folder, "--records 256", disk=slow_disk(200)):
        for n in range(4000):
            open_feed(record(n)).close()
        feed_and_sync()
        expect_span("A", 4000 - 256, 4000)
        expect_fetch(4000 - 256, range(4000 - 256, 4000))


def feeds_that_send_sync_and_close_take_no_place():
    with new_folder() as folder, contextlib.ExitStack() as stack:
        process = stack.enter_context(server(folder, disk=slow_disk(30)))
        for n in range(1000):
            open_feed(record(n) + b"SYNC\n").close()
        feed(record(0, "B") + b"SYNC\n", b"OK\n")
        expect_fetch(0, range(1000))
        assert "feed" not in process.read_log()

        for _ in range(100):
            stack.enter_context(connect(FEED_PORT))
        feed(b"SYNC\n", b"ERROR busy\n")


def draw_a_crowd(draw, sending, stack):
    """Opens 200 feeds without waiting for any, beside `sending` others. Returns how many records
    should arrive, and for each feed that's left to read, the replies that it should get."""
    count, expected = 0, []
    for _ in range(200):
        size, syncs = draw.choice([0, 1, 1, 1, 2, 40]), draw.choice([0, 1, 1, 3])
        ending = draw.choices(["closes", "closes its side", "stays open"], [20, 10, 1])[0]
        numbers = range(count, count + size)
        data = b"".join(record(n, channel=CHANNELS[n % len(CHANNELS)]) for n in numbers)
        connection = stack.enter_context(open_feed(data + b"SYNC\n" * syncs))
        is_busy = sending == 100
        if not is_busy:
            count += size

        if ending == "closes":
            connection.close()
        elif ending == "stays open" and not is_busy:
            sending += 1
        else:
            connection.shutdown(socket.SHUT_WR)
            expected.append((connection, b"ERROR busy\n" if is_busy else b"OK\n" * syncs))
    return count, expected


def only_100_open_sending_sides_turn_a_feed_away_and_the_rest_arrive_in_order():
    """Draws crowds of feeds, for each thing that could keep them waiting."""
    settings = [(30, 0), (10, 0), (0, 0), (0, 1)]
    for seed, (sync_ms, floods) in enumerate(settings * 3):
        draw, quiet = random.Random(seed), [80, 96, 0][seed % 3]
        options, files = f"--records {draw.choice([256, 100_000])}", draw.choice([700, 1000])
        with contextlib.ExitStack() as stack:
            folder = stack.enter_context(new_folder())
            stack.enter_context(
                server(folder, options, disk=slow_disk(sync_ms), preexec_fn=file_limit(files)))
            clients = [
                stack.enter_context(subscribe(["STATION A IU", f"SELECT {channel}"]))
                for channel in CHANNELS]
            for _ in range(quiet):
                stack.enter_context(connect(FEED_PORT))
            with flooding_feed() if floods else contextlib.nullcontext():
                count, expected = draw_a_crowd(draw, quiet + floods, stack)
                for first, packets in enumerate(clients):
                    expect_packets(packets, range(first, count, len(CHANNELS)))
                for connection, replies in expected:
                    assert connection.makefile("rb").read() == replies, seed


run([], needing_strace=[
    a_slow_disk_turns_no_feed_away,
    feeds_that_send_sync_and_close_take_no_place,
    only_100_open_sending_sides_turn_a_feed_away_and_the_rest_arrive_in_order,
])
