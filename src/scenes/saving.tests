// The data folder: restarts, and a disk that's slow, fails or is changed from outside.
import tasks
import server/scenarios {
  checkpoint, close, connect_to, send_sigterm, wait, write_bytes, write_bytes_until,
}
import ../samples { payload }
import ./helpers {
  arguments_with, ask, expect_fetch, feed_and_sync, feed_records, gaps_logged, ids_in, labeled,
  listed_stations, packets, receive, restart, send, subscribe, with_server,
}

with scenarios

const first_segment = "D/tremor.0000000000.segment"

fn cut_first_segment(size: Int) {
  stored = scenarios.read_file_bytes(first_segment) else panic("no segment")
  scenarios.write_file(first_segment, stored[..size])
}

test "records, numbers and the buffer's size last from run to run" {
  with_server("--data D --records 5 --first-sequence 16777214", () => {
    feed_records("IU KONO 00 BHZ D", [11])
    feed_records("IU ANMO 00 BHZ D", [1, 2, 3, 4])
    var since = restart("--data D --first-sequence 7")
    expect since.was_logged("restored records=5 stations=2")
    expect_fetch("ANMO", "FFFFFF", "FFFFFF:2 000000:3 000001:4")
    expect gaps_logged(since) == [] and since.exit_codes() == [0]

    feed_records("IU ANMO 00 BHZ D", [5])
    feed_records("GE WLF 00 BHZ D", [23])
    since = restart("--data D")
    expect since.was_logged("restored records=5 stations=3") and not since.was_logged("dropped")
    expect listed_stations() == "KONO:FFFFFF-FFFFFF ANMO:FFFFFF-000003 WLF:000007-000008"
    expect send("a", "CAT\r") == "IU KONO \r\nIU ANMO \r\nGE WLF  \r\nEND"
    expect_fetch("KONO", "FFFFFE", "")
    expect gaps_logged(since).size == 1

    since = restart("--data D --records 2")
    expect since.was_logged("restored records=2 stations=3")
      and since.was_logged("dropped 3 records")
    since = restart("--data D --records 100")
    expect since.was_logged("restored records=2 stations=3")
    expect_fetch("ANMO", "FFFFFF", "000002:5")
    expect gaps_logged(since).size == 1

    feed_records("IU KONO 00 BHZ D", [13])
    expect feed_and_sync("feed", [])
    scenarios.kill()
    since = restart("--data D")
    expect_fetch("KONO", "FFFFFF", "FFFFFF:13")
    expect gaps_logged(since) == []
  })
}

test "generated records come back too" {
  with_server("--data D --first-sequence 0 --generate XX_A", () => {
    wait(5s)
    before = subscribe("a", "STATION A,FETCH 0").strip_suffix("END") else panic("no END")
    _ = restart("--data D")
    expect before.size >= 12 * 520 and subscribe("a", "STATION A,FETCH 0").starts_with(before)
  })
}

test "without --data, nothing is written" {
  with_server(() => {
    feed_records("IU ANMO 00 BHZ D", [1])
    expect feed_and_sync("feed", [])
    send_sigterm()
    expect scenarios.count_writes_containing("ANMO") == 0
  })
}

test "on a slow disk, nobody hears of a record until it's saved" {
  with_server("--data D --first-sequence 0", () => {
    expect subscribe("b", "STATION ANMO IU") == []
    scenarios.set_disk_fault(:slow(10s))
    feed_records("IU ANMO 00 BHZ D", [1])
    expect send("feed", "SYNC\n") == "" and receive("b") == []
    expect listed_stations() == "" and send("a", "CAT\r") == "END"
    wait(45s)
    expect receive("feed") == "OK\n" and receive("b") == packets("000000:1")
    expect listed_stations() == "ANMO:000000-000001"
  })
}

test "a slow disk slows a burst, which doesn't overtake a prompt client" {
  with_server("--data D --first-sequence 0 --records 256", () => {
    since = checkpoint()
    expect subscribe("a", "STATION ANMO IU") == []
    scenarios.set_disk_fault(:slow(each(1s, 25s)))
    ids = List.filled_by(700, i => i)
    (_, reply) = tasks.all(
      // The feed's own write would otherwise give up after 30 s.
      () => tasks.idle_write_timeout(
        forever,
        () => write_bytes("feed", ids.flat_map(id => labeled("IU ANMO 00 BHZ D", id)), 15m),
      ),
      () => write_bytes_until("a", [], 15m, sofar => sofar.bytes().size >= 700 * 520),
    )
    expect ids_in(reply.bytes()) == ids and gaps_logged(since) == []
  })
}

test "on a slow disk, a feed isn't closed before its records are in the buffer" {
  with_server("--data D --first-sequence 0", () => {
    scenarios.set_disk_fault(:slow(1s))
    (ending, expected) = each(("", ""), ("SYNC\n", "OK\n"))
    bytes = concat([labeled("IU ANMO 00 BHZ D", 1), ending, "bad\n"])
    reply = write_bytes_until("feed", bytes, 1m, sofar => sofar.is_closed())
    expect reply.bytes() == "{expected}ERROR bad label\n"
    expect listed_stations() == "ANMO:000000-000001"
  })
}

test "on a slow disk, feeds that have ended don't use up the places" {
  with_server("--data D --first-sequence 0", () => {
    scenarios.set_disk_fault(:slow(20s))
    ids = List.filled_by(120, i => i)
    ending = each("", "SYNC\n")
    for id in ids {
      _ = write_bytes("feed", concat([labeled("IU ANMO 00 BHZ D", id), ending]), 10ms)
      close("feed")
    }

    wait(3m)
    expect ids_in(subscribe("a", "STATION ANMO IU,DATA 0")) == ids
  })
}

test "a feed that waits in line for longer than any timeout loses nothing, and isn't logged" {
  with_server("--data D --first-sequence 0 --records 256", () => {
    since = checkpoint()
    scenarios.set_disk_fault(:slow(40s))
    for id in 0..300 {
      _ = write_bytes("feed", labeled("IU ANMO 00 BHZ D", id), 10ms)
      close("feed")
    }

    wait(15m)
    expect listed_stations() == "ANMO:00002C-00012C"
    expect ids_in(subscribe("a", "STATION ANMO IU,DATA 2C")) == List.filled_by(256, i => 44 + i)
    expect not since.was_logged("feed")
  })
}

test "a shutdown waits for a slow disk to take every record" {
  with_server("--data D --first-sequence 0", () => {
    scenarios.set_disk_fault(:slow(3s))
    feed_records("IU ANMO 00 BHZ D", [1])
    feed_records("IU ANMO 00 BHZ D", [2])
    since = checkpoint()
    send_sigterm()
    expect since.exit_codes() == [0]
    scenarios.set_disk_fault(:ok)
    scenarios.power_loss()
    _ = restart("--data D")
    expect_fetch("ANMO", "0", "000000:1 000001:2")
  })
}

test "a write that fails ends the server, which comes back as after a kill" {
  with_server("--data D --first-sequence 0", () => {
    feed_records("IU ANMO 00 BHZ D", [1])
    expect subscribe("a", "STATION ANMO IU") == []
    since = checkpoint()
    scenarios.set_disk_fault(each(:full, :error))
    reply = write_bytes("feed", concat([labeled("IU ANMO 00 BHZ D", 2), "SYNC\n"]), 1s)
    expect reply.bytes() == [] and receive("a") == []
    expect since.exit_codes() == [1] and since.was_logged("can't save records: \"D/tremor.")

    scenarios.set_disk_fault(:ok)
    _ = restart("--data D")
    feed_records("IU ANMO 00 BHZ D", [3])
    scenarios.power_loss()
    _ = restart("--data D")
    expect_fetch("ANMO", "0", "000000:1 000001:3")
  })
}

test "once the newest segment has been cut, no SYNC is answered, even for records saved before" {
  with_server("--data D --first-sequence 0", () => {
    feed_records("IU ANMO 00 BHZ D", [1, 2])
    expect subscribe("a", "STATION ANMO IU") == []
    cut_first_segment(600)

    since = checkpoint()
    expect not feed_and_sync("feed", List.filled(each(0, 1), 3)) and receive("a") == []
    expect since.exit_codes() == [1] and since.was_logged(first_segment)
  })
}

test "an idle server goes on sending what it saved before a cut, which the next start refuses" {
  with_server("--data D --first-sequence 0", () => {
    ids = List.filled_by(20, i => i)
    feed_records("IU A 00 BHZ D", ids)
    expect feed_and_sync("feed", [])
    cut_first_segment(3000)
    expect_fetch("A", "0", ids.map(id => "{id.hex(6).upper_ascii()}:{id}").join(" "))

    since = checkpoint()
    send_sigterm()
    expect since.exit_codes() == [0]
    run = scenarios.run_command("--listen 127.0.0.1:8090 --data D --first-sequence 0")
    expect run.exit_code == 1 and run.stderr.contains(first_segment)
  })
}

test "a start on a damaged folder names the file, and exits with 1" {
  with_server("--data D", () => {
    feed_records("IU ANMO 00 BHZ D", [1, 2, 3])
    send_sigterm()
    var stored = scenarios.read_file_bytes(first_segment) else panic("no segment")
    stored[stored.find_bytes(payload(3)) else panic("not stored")] ^= 1
    scenarios.write_file(first_segment, stored)

    run = scenarios.run_command("--listen 127.0.0.1:8090 --data D")
    expect run.exit_code == 1 and run.stderr.contains("\"{first_segment}\" is damaged")
    expect run.stdout == "" and scenarios.read_file_bytes(first_segment) == stored
  })
}

test "whatever fails, what a feed or a client was told still holds" {
  with_server("--data D --first-sequence 16777215 --records 20", () => {
    connect_to("feed-2", 9000)
    since = checkpoint()
    ask("a", "STATION ANMO IU,DATA FFFFFF")
    (is_first_saved, is_second_saved, sent) = simulate(
      () => tasks.all(
        () => feed_and_sync("feed", [1, 2]) and feed_and_sync("feed", [3]),
        () => feed_and_sync("feed-2", [11, 12]),
        () => write_bytes_until("a", "END\r", 3s, reply => reply.bytes().size >= 5 * 520).bytes(),
      )
    )

    scenarios.power_loss()
    _ = restart("--data D --first-sequence 16777215")
    expect feed_and_sync("feed", [20])

    // The client resumes, and over both connections has had the whole buffer once.
    count = sent.size / 520
    resumed = subscribe("a", "STATION ANMO IU,DATA {(0xFFFFFF + count).floor_mod(1 << 24).hex(6)}")
    everything = subscribe("b", "STATION ANMO IU,DATA FFFFFF")
    expect sent[..520 * count] + resumed == everything and gaps_logged(since) == []

    ids = ids_in(everything)
    (first, second) = (ids.filter(id => id < 10), ids.filter(id => 10 < id < 20))
    expect ids.last() == 20
    expect first == [1, 2, 3].first_items(first.size)
      and second == [11, 12].first_items(second.size)
    expect (first.size == 3 or not is_first_saved) and (second.size == 2 or not is_second_saved)
  })
}

test "whatever fails during a start, the records that fit the new size are kept" {
  with_server("--data D --first-sequence 0", () => {
    expect feed_and_sync("feed", [1, 2, 3])
    simulate(() => scenarios.start(arguments_with("--data D --records 2")))
    scenarios.power_loss()
    _ = restart("--data D --records 5")
    expect_fetch("ANMO", "0", "000001:2 000002:3")
  })
}
