#!/usr/bin/env python3
"""Tries the built server on real sockets, at its largest sizes and with many clients."""
import contextlib
import io
import os
import random
import signal
import socket
import threading
import time

from harness import (
    FEED_PORT, PORT, connect, expect_packets, feed, feed_and_sync, flood, open_feed, packet,
    read_stations, record, records, run, sequence, server, subscribe)

RECORDS = int(os.environ.get("RECORDS", 100_000))  # Set this to try a larger buffer by hand.
SIZE = f"--records {RECORDS}"


def a_client_keeps_dropping_during_a_flood():
    with server(options=SIZE):
        feeder = threading.Thread(target=feed, args=[map(record, range(RECORDS))])
        feeder.start()
        count, lengths = 0, random.Random(1)
        while count < RECORDS:
            end = min(count + lengths.randrange(RECORDS // 20), RECORDS)
            with subscribe(["STATION A IU", f"DATA {sequence(count)}"]) as replies:
                expect_packets(replies, range(count, end))
            count = end
        feeder.join()


def an_overwritten_buffer_is_sent_whole_to_a_client_that_has_closed_its_side():
    with server(options=SIZE, gaps=2):
        feed(map(record, range(RECORDS + 500)))
        for action, ending in [("FETCH", b"END"), ("DATA", b"")]:
            with subscribe(["STATION A IU", f"{action} {sequence(0)}"], half_close=True) as replies:
                expect_packets(replies, range(500, RECORDS + 500))
                assert replies.read() == ending


def a_client_that_has_closed_its_side_gets_a_last_record_that_is_alone_in_its_batch():
    with server(options=SIZE):
        feed(record(0))
        for count in range(257, 2000, 256):
            feed(records(range(count - 256, count)))
            with subscribe(["STATION A IU", f"DATA {sequence(0)}"], half_close=True) as replies:
                expect_packets(replies, range(count))
                assert replies.read() == b""


def a_keepalive_does_not_cost_a_slow_client_the_end_of_its_fetch():
    """The server has written all of it by then, but most is still in the server's socket."""
    with server(options=SIZE), socket.socket() as connection, connection.makefile("rb") as replies:
        feed(records(range(200)))
        connection.setsockopt(socket.SOL_SOCKET, socket.SO_RCVBUF, 16_384)
        connection.settimeout(60)
        connection.connect(("127.0.0.1", PORT))
        connection.sendall(f"STATION A IU\rFETCH {sequence(0)}\rEND\r".encode())
        assert replies.read(8) == b"OK\r\n" * 2
        time.sleep(3)
        connection.sendall(b"INFO ID\r")
        time.sleep(0.1)
        expect_packets(replies, range(200))
        assert replies.read() == b"END"


def a_buffer_that_is_larger_than_the_default_keeps_all_its_records():
    with server(options="--records 120000"):
        feed(map(record, range(120_000)))
        with subscribe(["STATION A IU", f"FETCH {sequence(0)}"]) as replies:
            expect_packets(replies, range(120_000))


def a_shutdown_ends_a_long_transfer_early_and_between_packets():
    for half_close in [False, True]:
        with server(options=SIZE) as process:
            feed(map(record, range(RECORDS)))
            with subscribe(["STATION A IU", f"DATA {sequence(0)}"], half_close) as replies:
                expect_packets(replies, range(5000))
                process.terminate()
                time.sleep(0.5)
                rest = replies.read()
            assert len(rest) % 520 == 0 and len(rest) < 520 * (RECORDS - 5000)
            expect_packets(io.BytesIO(rest), range(5000, 5000 + len(rest) // 520))
            assert process.wait(10) == 0


def a_client_too_many_is_refused_and_the_others_carry_on():
    little_memory = {**os.environ, "STET_MEMORY": "32M"}  # This leaves room for only a few.
    with server(options=SIZE, env=little_memory):
        clients = []
        for _ in range(100):
            with connect(PORT) as connection:
                connection.sendall(b"STATION A IU\rEND\r")
                replies = connection.makefile("rb")
            reply = replies.readline()
            if reply != b"OK\r\n":
                break
            clients.append(replies)

        assert clients and reply == b"ERROR\r\n"
        feed(record(0))
        for replies in clients:
            expect_packets(replies, [0])


def a_flood_of_costly_commands_holds_up_nobody():
    """The flooder reads its replies at once, so the server never has to wait for it."""
    for handshake, command in [(b"", b"CAT\r"), (b"STATION 1 IU\rEND\r", b"INFO STATIONS\r")]:
        with server(options=SIZE), connect(PORT) as flooder:
            feed(record(0, station) for station in range(10_000))
            flooder.sendall(handshake + command * 4000 + b"BYE\r")
            flooder.recv(100)

            def drain():
                with contextlib.suppress(ConnectionResetError):
                    while flooder.recv(1 << 20):
                        pass

            drainer = threading.Thread(target=drain, daemon=True)
            drainer.start()
            with subscribe(["STATION 0 IU"]) as replies:
                feed(record(1, "0"))
                expect_packets(replies, [1])
            assert drainer.is_alive(), "the others had to wait for the whole flood"
            flooder.shutdown(socket.SHUT_RDWR)
            drainer.join()


def many_clients_follow_one_station_beside_a_stalled_one():
    with server(options=SIZE):
        stalled = subscribe(["STATION B IU"])
        feed(record(n, "B") for n in range(RECORDS // 2))
        clients = [subscribe(["STATION A IU", "SELECT BH?", "DATA"]) for _ in range(500)]
        for start in range(0, 400, 100):
            feed(records(range(start, start + 100)))
            for replies in clients:
                expect_packets(replies, range(start, start + 100))
        expect_packets(stalled, range(RECORDS // 2))


def expect_a_prompt_client_to_keep_up(feed_count, burst, size):
    """A simulated feed waits at every read, so only a real one can show what a burst does."""
    with server(options=f"--records {size}") as process, contextlib.ExitStack() as stack:
        replies = stack.enter_context(subscribe(["STATION A IU"]))
        feeds = [stack.enter_context(connect(FEED_PORT)) for _ in range(feed_count)]

        def expect_numbers(numbers):
            for number in numbers:
                assert replies.read(520) == packet(number, 0), number

        for number, connection in enumerate(feeds):  # This shows that each has been accepted.
            connection.sendall(record(0))
            expect_numbers([number])

        # The bursts arrive while the server is stopped, so that it finds all of them waiting. Their
        # packets have to fit in the socket, or this script would be a slow client itself.
        process.send_signal(signal.SIGSTOP)
        for connection in feeds:
            connection.sendall(record(0) * burst)
        process.send_signal(signal.SIGCONT)
        expect_numbers(range(feed_count, feed_count * (burst + 1)))


def a_burst_does_not_overtake_a_prompt_client():
    expect_a_prompt_client_to_keep_up(feed_count=1, burst=100, size=64)


def bursts_on_many_feeds_at_once_do_not_overtake_a_prompt_client():
    expect_a_prompt_client_to_keep_up(feed_count=16, burst=24, size=256)
    expect_a_prompt_client_to_keep_up(feed_count=100, burst=4, size=256)


def records_that_are_fed_one_connection_after_another_stay_in_order():
    """Like README.md's command in a loop, this doesn't wait for the server to read them."""
    for size, count in [(1, 2000), (3000, 4)]:
        with server(options=SIZE), subscribe(["STATION A IU"]) as replies:
            for data in [records(range(n * size, (n + 1) * size)) for n in range(count)]:
                open_feed(data).close()
            expect_packets(replies, range(size * count))


def a_new_feed_never_overtakes_what_was_written_before_it_connected():
    """Draws runs of feeds, which end in any way, on a server that's sometimes held up."""
    for seed in range(20):
        draw = random.Random(seed)
        with server(options=SIZE) as process, contextlib.ExitStack() as stack:
            replies = stack.enter_context(subscribe(["STATION A IU"]))
            count, connection, written = 0, None, 0
            for _ in range(40):
                size = draw.choice([0, 1, 1, 1, 2, 31, 33, 100, 2000])
                data = records(range(count, count + size))
                count += size
                written = size + (written if connection else 0)
                is_held_up = written <= 100 and draw.random() < 0.5  # It has to fit in the socket.
                process.send_signal(signal.SIGSTOP if is_held_up else signal.SIGCONT)
                connection = connection or stack.enter_context(connect(FEED_PORT))
                connection.sendall(data)

                ending = draw.choice(["goes on", "closes", "closes", "falls silent", "stalls"])
                if ending == "closes":
                    connection.close()
                elif ending == "stalls":
                    connection.sendall(record(0)[:draw.choice([5, 14, 300])])
                if ending != "goes on":
                    connection = None
                time.sleep(draw.choice([0, 0, 0, 0.002]))

            process.send_signal(signal.SIGCONT)
            began = time.monotonic()
            expect_packets(replies, range(count))
            assert time.monotonic() - began < 30, "a stalled feed held up the later ones"
            stack.close()


def a_feed_that_never_pauses_does_not_shut_out_a_new_one():
    burst = record(0, "B") * 20_000
    with server(options=SIZE), subscribe(["STATION A IU"]) as replies:
        with open_feed(burst) as endless, flood(endless, burst):
            feed(record(0))
            expect_packets(replies, [0])


def a_feed_that_does_not_read_its_replies_holds_up_nobody():
    """It sends more SYNC lines than the sockets have room to answer, and never pauses."""
    burst = b"SYNC\n" * 1_000_000
    with server(options=SIZE), connect(FEED_PORT) as deaf, subscribe(["STATION A IU"]) as replies:
        deaf.sendall(burst * 5 + record(0))
        with flood(deaf, burst) as bursts:
            expect_packets(replies, [0])
            feed_and_sync(record(1))
            expect_packets(replies, [1])

        deaf.shutdown(socket.SHUT_WR)
        assert deaf.makefile("rb").read() == b"OK\n" * 1_000_000 * (5 + bursts())


def a_client_takes_the_most_stations_with_the_most_selectors():
    stations = range(10_000)
    with server(options=SIZE):
        feed(record(0, station) for station in stations)
        with open_feed(record(0, "EXTRA")) as connection:
            assert connection.recv(100) == b"ERROR too many stations\n"

        choices = ["SELECT !LHZ"] * 63 + ["SELECT BHZ", f"DATA {sequence(0)}"]
        commands = [line for n in stations for line in [f"STATION {n} IU", *choices]]
        with subscribe(commands) as replies:
            expect_packets(replies, [0] * len(stations))

        with connect(PORT) as connection, connection.makefile("rb") as replies:
            connection.sendall(b"INFO STATIONS\rCAT\rBYE\r")
            assert len(read_stations(replies)) == len(stations)
            assert len(replies.readlines()) == len(stations) + 1


run([
    a_client_keeps_dropping_during_a_flood,
    an_overwritten_buffer_is_sent_whole_to_a_client_that_has_closed_its_side,
    a_client_that_has_closed_its_side_gets_a_last_record_that_is_alone_in_its_batch,
    a_keepalive_does_not_cost_a_slow_client_the_end_of_its_fetch,
    a_buffer_that_is_larger_than_the_default_keeps_all_its_records,
    a_shutdown_ends_a_long_transfer_early_and_between_packets,
    a_client_too_many_is_refused_and_the_others_carry_on,
    a_flood_of_costly_commands_holds_up_nobody,
    many_clients_follow_one_station_beside_a_stalled_one,
    a_burst_does_not_overtake_a_prompt_client,
    bursts_on_many_feeds_at_once_do_not_overtake_a_prompt_client,
    records_that_are_fed_one_connection_after_another_stay_in_order,
    a_new_feed_never_overtakes_what_was_written_before_it_connected,
    a_feed_that_never_pauses_does_not_shut_out_a_new_one,
    a_feed_that_does_not_read_its_replies_holds_up_nobody,
    a_client_takes_the_most_stations_with_the_most_selectors,
])
