// Taking stations off the list with --forget.
import server/scenarios { checkpoint, send_sigterm, wait }
import ./helpers {
  arguments_with, expect_fetch, feed_and_sync, feed_records, gaps_logged, listed_stations, packets,
  receive, restart, send, subscribe, with_server,
}

with scenarios

// Returns what starts have logged about the folder.
fn start_log(since: scenarios.Checkpoint) -> Text {
  since.log_lines()
    .filter(line => ["forgot", "no station", "restored"].any(word => line.starts_with(word)))
    .join(", ")
}

fn folder_bytes() -> List<List<u8>> {
  ["manifest", "0000000000.segment"].map(name => {
    scenarios.read_file_bytes("D/tremor.{name}") else panic("no such file")
  })
}

test "a forgotten station stays unlisted through restarts, and the others are as they were" {
  with_server("--data D --records 3 --first-sequence 16777214", () => {
    for name in ["IU AMNO", "IU KONO", "GE WLF"] { feed_records("{name} 00 BHZ D", [9]) }
    feed_records("IU ANMO 00 BHZ D", [1, 2, 3])
    spans = "KONO:FFFFFF-FFFFFF WLF:FFFFFF-FFFFFF ANMO:FFFFFE-000001"
    catalog = "IU KONO \r\nGE WLF  \r\nIU ANMO \r\nEND"
    var since = restart("--data D --forget IU_AMNO")
    expect start_log(since) == "forgot IU_AMNO, restored records=3 stations=3"
    expect listed_stations() == spans and send("a", "CAT\r") == catalog

    scenarios.kill()
    since = restart("--data D")
    expect start_log(since) == "restored records=3 stations=3"
    expect listed_stations() == spans and send("a", "CAT\r") == catalog
    expect_fetch("ANMO", "FFFFFE", "FFFFFE:1 FFFFFF:2 000000:3")
    expect gaps_logged(since) == []

    since = restart("--data D --forget GE_WLF --forget IU_AMNO --forget GE_ANMO --forget GE_WLF")
    expect start_log(since)
      == "forgot GE_WLF, no station IU_AMNO to forget, no station GE_ANMO to forget, "
        + "restored records=3 stations=2"
    expect send("a", "CAT\r") == "IU KONO \r\nIU ANMO \r\nEND"
    feed_records("IU ANMO 00 BHZ D", [4])
    expect_fetch("ANMO", "000001", "000001:4")

    send_sigterm()
    before = folder_bytes()
    for (options, reason) in [("--data D --forget KONO", "such as IU_ANMO"), ("", "needs --data")] {
      run = scenarios.run_command("--listen 127.0.0.1:8090 --forget IU_KONO {options}")
      expect run.exit_code == 2 and run.stderr.contains(reason) and folder_bytes() == before
    }
  })
}

test "a client can resume a forgotten station's buffered records" {
  with_server("--data D --first-sequence 0", () => {
    expect feed_and_sync("feed", [1, 2, 3])
    since = restart("--data D --forget IU_ANMO")
    expect start_log(since) == "forgot IU_ANMO, restored records=3 stations=0"
    expect_fetch("ANMO", "1", "000001:2 000002:3")
    expect listed_stations() == "" and gaps_logged(since) == []
  })
}

test "a forgotten station that's fed again is listed last, and uses no number twice" {
  with_server("--data D --first-sequence 0 --records {each(2, 9)}", () => {
    feed_records("IU ANMO 00 BHZ D", [1, 2])
    feed_records("IU KONO 00 BHZ D", [11, 12])
    since = restart("--data D --first-sequence 0 --forget IU_ANMO")
    expect subscribe("b", "STATION ANMO IU") == []
    feed_records("IU ANMO 00 BHZ D", [3])
    expect receive("b") == packets("000002:3")
    expect send("a", "CAT\r") == "IU KONO \r\nIU ANMO \r\nEND"

    scenarios.power_loss()
    _ = restart("--data D")
    expect send("a", "CAT\r") == "IU KONO \r\nIU ANMO \r\nEND"
    expect_fetch("ANMO", "2", "000002:3")
    expect gaps_logged(since) == []
  })
}

test "a lost place in a forgotten station is still logged as a gap" {
  with_server("--data D --first-sequence 0", () => {
    feed_records("IU ANMO 00 BHZ D", [1])
    feed_records("IU KONO 00 BHZ D", [2])
    since = restart("--data D --first-sequence 0 --records 1 --forget IU_ANMO")
    expect_fetch("ANMO", "0", "")
    expect gaps_logged(since).size == 1
  })
}

test "a station that's forgotten and generated by one start is listed last" {
  with_server("--data D", () => {
    feed_records("XX A 00 BHZ D", [1])
    feed_records("XX B 00 BHZ D", [2])
    _ = restart("--data D --forget XX_A --generate XX_A")
    wait(2s)
    expect send("a", "CAT\r") == "XX B    \r\nXX A    \r\nEND"
  })
}

test "whatever fails during a start, a station that it logs as forgotten stays unlisted" {
  with_server("--data D --first-sequence 0", () => {
    feed_records("IU AMNO 00 BHZ D", [9])
    expect feed_and_sync("feed", [1, 2])
    since = checkpoint()
    simulate(() => scenarios.start(arguments_with("--data D --forget IU_AMNO")))
    scenarios.power_loss()
    _ = restart("--data D")
    listed = listed_stations()
    expect listed == "ANMO:000000-000002"
      or (listed == "AMNO:000000-000001 ANMO:000000-000002" and not since.was_logged("forgot"))
    expect_fetch("ANMO", "0", "000000:1 000001:2")
  })
}
