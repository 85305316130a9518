#!/usr/bin/env python3
"""Starts the built server with options, ports and folders that it can't wholly use."""
import os
import socket
import time

from harness import (
    FEED_PORT, PORT, contents, feed_and_sync, listed_stations, new_folder, payload, record, records,
    refusal, run, run_to_exit, server, subscribe)

FROM_ZERO = "--first-sequence 0"


def a_bad_option_is_named_and_no_folder_is_made():
    for option in ["--records 0", "--records 4000001", "--first-sequence 16777216", "--network iu"]:
        with new_folder() as folder:
            complaint = refusal(folder, option, exit_code=2).splitlines()[0]
            assert option.split()[0] in complaint and not folder.parent.exists(), complaint


def a_port_that_is_taken_is_named():
    for port in [PORT, FEED_PORT]:
        with new_folder() as folder, socket.create_server(("127.0.0.1", port)):
            result = run_to_exit(folder, FROM_ZERO)
            assert result.returncode == 1 and str(port) in result.stderr, result


def a_size_that_drops_all_of_a_damaged_segment_gets_past_it_and_keeps_the_numbers():
    """The first segment has 4,096 records, so the second has the last 904."""
    with new_folder() as folder:
        with server(folder, FROM_ZERO):
            feed_and_sync(record(5000, "B") + records(range(4999)))
        segment = folder / "tremor.0000000000.segment"
        os.truncate(segment, 3000)

        before = contents(folder)
        assert segment.name in refusal(folder, f"{FROM_ZERO} --records 905")
        assert contents(folder) == before

        with server(folder, f"{FROM_ZERO} --records 904") as process:
            assert "dropped 4096 records for the smaller size\n" in process.log
            assert "restored records=904 stations=2\n" in process.log
            spans = [(s["name"], s["begin_seq"], s["end_seq"]) for s in listed_stations()]
            assert spans == [("B", "000001", "000001"), ("A", "000FFF", "001387")]
            with subscribe(["STATION A IU", "FETCH 000FFF"]) as replies:
                packets = (b"SL%06X" % n + payload(n) for n in range(4999 - 904, 4999))
                assert replies.read() == b"".join(packets) + b"END"


def a_removed_manifest_is_written_again_but_one_that_is_a_link_is_refused():
    with new_folder() as folder:
        manifest = folder / "tremor.manifest"
        with server(folder, FROM_ZERO):
            feed_and_sync(records(range(3)))
            manifest.unlink()
            feed_and_sync(record(3))
        with server(folder, FROM_ZERO) as process:
            assert "restored records=4 stations=1\n" in process.log

        manifest.rename(folder / "kept")
        manifest.symlink_to("kept")
        before = contents(folder)
        assert manifest.name in refusal(folder, FROM_ZERO)
        assert contents(folder) == before and manifest.is_symlink()


def a_generated_station_too_many_is_logged_and_the_others_are_generated():
    with new_folder() as folder:
        with server(folder, FROM_ZERO):
            feed_and_sync(record(n, f"S{n}") for n in range(10_000))
        with server(folder, f"{FROM_ZERO} --generate XX_NEW --generate IU_S0") as process:
            time.sleep(3)
            assert "can't generate XX_NEW: too many stations\n" in process.read_log()
            stations = listed_stations()
            assert len(stations) == 10_000 and stations[0]["name"] == "S0"
            assert int(stations[0]["end_seq"], 16) >= 4


run([
    a_bad_option_is_named_and_no_folder_is_made,
    a_port_that_is_taken_is_named,
    a_size_that_drops_all_of_a_damaged_segment_gets_past_it_and_keeps_the_numbers,
    a_removed_manifest_is_written_again_but_one_that_is_a_link_is_refused,
    a_generated_station_too_many_is_logged_and_the_others_are_generated,
])
