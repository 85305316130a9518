// These tests run the real main on a simulated network and clock, so a wait takes no time and a
// race can be repeated.
import tasks
import server/scenarios {
  checkpoint, close, connect_to, send_sigterm, wait, write_bytes, write_bytes_until,
}
import ./samples { payload }
import ./scenes/helpers {
  ask, ask_info, feed_records, gaps_logged, ids_in, info_text, labeled, packets, receive, send,
  subscribe, with_server,
}

with scenarios

const greeting = "SeedLink v3.0 (Tremor Station)\r\nTremor Station Stream Server\r\n"

test "a command may end with CR, LF or both, and may arrive in pieces" {
  with_server(() => {
    expect send("a", "HELLO\r") == greeting
    expect send("a", "\nhello\n\r\nHELLO\r\n") == greeting + greeting
    expect send("a", "HEL") == ""
    expect send("a", "LO\r") == greeting
  })
}

test "an unknown command is refused, and BYE closes the connection" {
  with_server(() => {
    expect send("a", "SLPROTO 4.0\r\n") == "ERROR\r\n"
    reply = write_bytes("a", "BYE\r\nHELLO\r\n", 1s)
    expect reply.bytes().is_empty() and reply.is_closed()
  })
}

test "a line of over 255 bytes ends the connection" {
  with_server(() => {
    expect send("a", "HELLO".pad_end(255) + "\r") == greeting
    reply = write_bytes("a", "HELLO".pad_end(256), 1s)
    expect reply.bytes() == "ERROR\r\n" and reply.is_closed()
  })
}

test "a shutdown doesn't wait for an idle client" {
  with_server(() => {
    expect send("a", "HELLO\r\n") == greeting
    expect send("b", "STATION ANMO IU\r\nEND\r\n") == "OK\r\n"
    feed_records("IU ANMO 00 BHZ D", [1])
    since = checkpoint()
    send_sigterm()
    expect since.exit_codes() == [0]
    expect checkpoint().at - since.at < 1000
  })
}

test "CAT lists the stations that have been fed" {
  with_server(() => {
    expect send("a", "CAT\r\n") == "END"
    feed_records("IU ANMO 00 BHZ D", [1, 2])
    feed_records("G CAN -- LOG L", [3])
    expect send("a", "CAT\r\n") == "IU ANMO \r\nG  CAN  \r\nEND"
  })
}

test "a bad label closes the feed, and nothing after it is taken" {
  with_server(() => {
    label = each("IU ANMO BHZ D", "iu anmo 00 bhz d", "IU ANMO 00 BHZ X", "", "IU".pad_end(99))
    reply = write_bytes("feed", labeled(label, 1) + labeled("IU COLA 00 BHZ D", 2), 1s)
    expect reply.bytes() == "ERROR bad label\n" and reply.is_closed()
    expect send("a", "CAT\r\n") == "END"
  })
}

test "a record that's cut off isn't taken" {
  with_server(() => {
    _ = write_bytes("feed", labeled("IU ANMO 00 BHZ D", 1)[..500], 1s)
    close("feed")
    expect send("a", "CAT\r\n") == "END"
  })
}

type Piece = record | sync

test "wherever a feed ends, its whole records are kept, and it's logged if any bytes are left" (
  pieces: List<Piece>,
  cut: u16,
) {
  with_server(() => {
    var bytes = List<u8>(), ids = List<Int>()
    for id, piece in pieces.first_items(8) {
      if piece is :sync {
        bytes.extend("SYNC\n")
      } else {
        bytes.extend(labeled("IU ANMO 00 BHZ D", id))
        ids.push(id)
      }
    }

    last = labeled("IU ANMO 00 BHZ D", 99)
    left = each(0, cut % last.size, last.size - 1 - cut % last.size)
    since = checkpoint()
    _ = write_bytes("feed", bytes + last[..left], 1s)
    wait(each(1s, 2m))  // Inside a record, the longer silence ends the connection.
    close("feed")
    expect ids_in(subscribe("a", "STATION ANMO IU,DATA 0")) == ids
    expect since.log_lines().filter(line => line.contains("feed"))
      == List.filled(min(left, 1), "a feed was cut off, so its last records may be lost")
  })
}

test "a feed that stops anywhere in a record holds up no new feed, and can carry on" {
  with_server(() => {
    bytes = labeled("IU ANMO 00 BHZ D".pad_end(64) + "\r", 2)
    cut = each(0, 5, 65, 66, 67, bytes.size - 1)
    expect subscribe("a", "STATION ANMO IU") == []
    _ = write_bytes("feed", bytes[..cut], 1s)
    connect_to("feed-2", 9000)
    _ = write_bytes("feed-2", labeled("IU ANMO 00 BHZ D", 1), 1s)
    expect receive("a") == packets("000000:1")
    _ = write_bytes("feed", bytes[cut..], 1s)
    expect receive("a") == packets("000001:2")
  })
}

test "a bad label is refused without waiting for its record" {
  with_server(() => {
    expect send("feed", each("IU ANMO\n", "IU".pad_end(66))) == "ERROR bad label\n"
  })
}

test "each SYNC gets OK once the records before it are in the buffer, and the feed can go on" {
  with_server(() => {
    expect send("feed", "SYNC\n") == "OK\n"
    reply = write_bytes("feed", concat([labeled("IU ANMO 00 BHZ D", 1), "SYNC\r\nSYNC\nSY"]), 1s)
    expect reply.bytes() == "OK\nOK\n" and not reply.is_closed()
    expect subscribe("a", "STATION ANMO IU,DATA 0") == packets("000000:1")
    expect send("feed", "NC\n") == "OK\n"
    wait(5m)
    feed_records("IU ANMO 00 BHZ D", [2])
    expect receive("a") == packets("000001:2")
  })
}

test "a SYNC is answered before a bad label that follows it is refused" {
  with_server(() => {
    label = each("sync", "SYNC 1", "IU".pad_end(99))
    reply = write_bytes("feed", concat([labeled("IU ANMO 00 BHZ D", 1), "SYNC\n{label}\n"]), 1s)
    expect reply.bytes() == "OK\nERROR bad label\n" and reply.is_closed()
  })
}

test "a feed may leave its replies unread for a long time, and loses none" {
  with_server(() => {
    bytes = concat(["SYNC\n".repeat(50_000), labeled("IU ANMO 00 BHZ D", 1)])
    first = write_bytes("feed", bytes, 0s).bytes()
    expect first.size < 3 * 20_000
    wait(5m)
    expect subscribe("a", "STATION ANMO IU,DATA 0") == packets("000000:1")
    expect first + receive("feed") == "OK\n".repeat(50_000).bytes
  })
}

test "a record that begins like SYNC is a record" {
  with_server(() => {
    record = "SYNC\n".repeat(103)[..512]
    expect send("feed", "IU ANMO 00 BHZ D\n") == "" and send("feed", record) == ""
    expect subscribe("a", "STATION ANMO IU,DATA 0") == "SL000000{record}"
  })
}

test "a label may have 64 bytes" {
  with_server(() => {
    feed_records("IU ANMO 00 BHZ D".pad_end(64), [1])
    reply = write_bytes("feed", labeled("IU COLA 00 BHZ D".pad_end(65), 2), 1s)
    expect reply.bytes() == "ERROR bad label\n" and reply.is_closed()
    expect send("a", "CAT\r\n") == "IU ANMO \r\nEND"
  })
}

test "a feed too many is refused, and the others carry on" {
  with_server(() => {
    for i in 0..=100 {
      connect_to("feed-{i}", 9000)
      reply =
        write_bytes("feed-{i}", labeled("IU ANMO 00 BHZ D", i), if i < 100 { 10ms } else { 10s })
      expect reply.bytes() == if i < 100 { "" } else { "ERROR busy\n" }
    }

    _ = write_bytes("feed-0", labeled("IU ANMO 00 BHZ D", 7), 1s)
    expect subscribe("a", "STATION ANMO IU,DATA 64") == packets("000064:7")
  })
}

test "a feed that has had nothing to send yet keeps its place when there's a feed too many" {
  with_server(() => {
    expect send("feed", "") == ""
    for i in 1..=100 {
      connect_to("feed-{i}", 9000)
      if i == 100 { wait(10s) }
      reply =
        write_bytes("feed-{i}", labeled("IU COLA 00 BHZ D", i), if i < 100 { 10ms } else { 1s })
      expect reply.bytes() == if i < 100 { "" } else { "ERROR busy\n" }
    }

    feed_records("IU ANMO 00 BHZ D", [7])
    expect subscribe("a", "STATION ANMO IU,DATA 0") == packets("000000:7")

    // The one that was refused doesn't hold up the next.
    close("feed")
    close("feed-100")
    _ = write_bytes("feed-100", labeled("IU ANMO 00 BHZ D", 8), 1s)
    expect receive("a") == packets("000001:8")
  })
}

test "a minute of silence ends a handshake, or a feed that's inside a record" {
  with_server(() => {
    (name, start) = each(("a", "STATION ANMO IU\r"), ("a", "STAT"), ("feed", "IU A 00 BHZ D\nabc"))
    _ = send(name, start)
    wait(55s)
    expect not write_bytes(name, [], 1s).is_closed()
    wait(10s)
    expect write_bytes(name, [], 1s).is_closed()
  })
}

test "each client gets the new records that it selected, as they were fed" {
  with_server("--first-sequence 0 --network IU", () => {
    feed_records("IU ANMO 00 BHZ D", [1])
    expect subscribe("a", "STATION ANMO IU,SELECT BH?,SELECT !BHN,DATA,STATION COLA,DATA") == []
    expect subscribe("b", "STATION ANMO,SELECT LHZ,SELECT") == []
    feed_records("IU ANMO 00 BHN D", [2])
    feed_records("IU COLA 00 LHZ D", [3])
    feed_records("II ANMO 00 BHZ D", [4])
    feed_records("IU ANMO 00 BHZ D", [5])
    expect receive("a") == packets("000000:3 000002:5")
    expect receive("b") == packets("000001:2 000002:5")
  })
}

test "a record is selected by every part of the label that it was fed with" {
  with_server(() => {
    expect subscribe("a", "STATION ANMO1 IU,SELECT 10BHZ.E,SELECT --LOG.L") == []
    labels = [
      "ANMO 10 BHZ E", "ANMO1 00 BHZ E", "ANMO1 10 BHZ D", "ANMO1 10 BHZ E", "ANMO1 -- LOG L",
    ]
    for id, label in labels { feed_records("IU {label}", [id]) }
    expect receive("a") == packets("000002:3 000003:4")
  })
}

test "a record that arrives between DATA and END isn't missed" {
  with_server(() => {
    expect send("a", "STATION ANMO IU\rDATA\r") == "OK\r\nOK\r\n"
    feed_records("IU ANMO 00 BHZ D", [1])
    expect write_bytes("a", "END\r", 1s).bytes() == packets("000000:1")
  })
}

test "SELECT, DATA and END need a station" {
  with_server(() => {
    expect send("a", "SELECT BHZ\rSELECT\rDATA\rEND\r") == "ERROR\r\n".repeat(4)
  })
}

test "what follows a refused STATION doesn't change the station before it" {
  with_server(() => {
    expect send("a", "STATION ANMO IU\rSELECT BHZ\rSTATION C* IU\rSELECT BHN\rDATA\rEND\r")
      == "OK\r\nOK\r\nERROR\r\nERROR\r\nERROR\r\n"
    feed_records("IU ANMO 00 BHN D", [1])
    feed_records("IU ANMO 00 BHZ D", [2])
    expect receive("a") == packets("000001:2")
  })
}

test "a station whose start is refused isn't sent" {
  with_server(() => {
    expect send("a", "STATION ANMO IU\rTIME 2020,1,1,0,0,0\rSTATION COLA IU\rEND\r")
      == "OK\r\nERROR\r\nOK\r\n"
    feed_records("IU ANMO 00 BHZ D", [1])
    feed_records("IU COLA 00 BHZ D", [2])
    expect receive("a") == packets("000000:2")
  })
}

test "a station may have 64 selectors" {
  with_server(() => {
    expect send("a", "STATION ANMO IU\r" + "SELECT BHZ\r".repeat(65))
      == "OK\r\n".repeat(65) + "ERROR\r\n"
  })
}

test "during a transfer, BYE closes the connection, and so does a command that's out of place" {
  with_server(() => {
    (line, answer) = each(("BYE\r\n", ""), ("SELECT BHZ\r\n", "ERROR\r\n"))
    expect subscribe("a", "STATION ANMO IU") == []
    reply = write_bytes("a", line, 1s)
    expect reply.bytes() == answer and reply.is_closed()
  })
}

test "a quiet station doesn't end its client's connection or its feed's" {
  with_server(() => {
    feed_records("IU ANMO 00 BHZ D", [1])
    expect send("a", "STATION ANMO IU\r\nEND\r\n") == "OK\r\n"
    wait(1h, jumps: 10)
    feed_records("IU ANMO 00 BHZ D", [2])
    expect receive("a") == packets("000001:2")
  })
}

test "a client that resumes gets just what it missed, and then new records" {
  with_server(() => {
    since = checkpoint()
    expect subscribe("a", "STATION ANMO IU,DATA,STATION COLA IU,DATA") == []
    feed_records("IU ANMO 00 BHZ D", [1, 2])
    feed_records("IU COLA 00 BHZ D", [3])
    expect receive("a") == packets("000000:1 000001:2 000000:3")
    close("a")

    feed_records("IU COLA 00 BHZ D", [4])
    feed_records("IU ANMO 00 BHZ D", [5])
    expect subscribe("a", "STATION ANMO IU,DATA 000002,STATION COLA IU,DATA 000001")
      == packets("000001:4 000002:5")
    feed_records("IU ANMO 00 BHZ D", [6])
    expect receive("a") == packets("000003:6")
    expect not since.was_logged("gap")
  })
}

test "a client can resume from either side of the wrap to zero" {
  with_server("--first-sequence 16777213 --records 4", () => {
    since = checkpoint()
    feed_records("IU ANMO 00 BHZ D", [1, 2, 3, 4, 5])
    (requested, expected) = each(
      ("FFFFFE", "FFFFFE:2 FFFFFF:3 000000:4 000001:5"),
      ("FFFFFF", "FFFFFF:3 000000:4 000001:5"),
      ("000000", "000000:4 000001:5"),
      ("0x1000000", "000000:4 000001:5"),
      ("000001", "000001:5"),
      ("000002", ""),
    )
    expect subscribe("a", "STATION ANMO IU,DATA {requested}") == packets(expected)
    expect not since.was_logged("gap")
  })
}

test "from a number that isn't buffered, the gap is logged and the oldest match comes first" {
  with_server("--first-sequence 16777213 --records 3", () => {
    since = checkpoint()
    feed_records("IU ANMO 00 BHZ D", [1, 2])
    feed_records("IU ANMO 00 BHN D", [3])
    feed_records("IU ANMO 00 BHZ D", [4, 5])

    // The first two were overwritten, and the others have never been used.
    requested = each("FFFFFD", "FFFFFE", "000003", "800000")
    expect subscribe("a", "STATION ANMO IU,SELECT BHZ,DATA {requested}")
      == packets("000000:4 000001:5")
    expect gaps_logged(since)
      == ["gap in IU_ANMO: a client needs {requested}, but the buffer starts at FFFFFF"]
  })
}

test "a place that's overwritten between DATA and END is a gap too" {
  with_server("--first-sequence 0 --records 2", () => {
    since = checkpoint()
    feed_records("IU ANMO 00 BHZ D", [1, 2])
    expect send("a", "STATION ANMO IU\rDATA 000001\r") == "OK\r\nOK\r\n"
    feed_records("IU ANMO 00 BHZ D", [3, 4])
    expect write_bytes("a", "END\r", 1s).bytes() == packets("000002:3 000003:4")
    expect gaps_logged(since).size == 1
  })
}

test "a FETCH that's overwritten whole isn't logged as going on" {
  with_server("--first-sequence 0 --records 2", () => {
    since = checkpoint()
    feed_records("IU ANMO 00 BHZ D", [1, 2])
    ask("a", "STATION ANMO IU,FETCH 0")
    feed_records("IU ANMO 00 BHZ D", [3, 4, 5, 6, 7])
    expect write_bytes("a", "END\r", 1s).bytes() == "END"
    expect gaps_logged(since)
      == ["gap in IU_ANMO: a client needs 000000, but the buffer starts at 000005"]
  })
}

test "after a restart, a number from the last run doesn't make a client skip records" {
  with_server("", () => {
    expect subscribe("a", "STATION ANMO IU") == []
    feed_records("IU ANMO 00 BHZ D", [1])
    last = receive("a")[2..8].parse_digits(16) else panic("no sequence number")

    scenarios.kill()
    scenarios.start([])
    close("feed")
    close("a")
    since = checkpoint()
    feed_records("IU ANMO 00 BHZ D", [2, 3])
    resumed = subscribe("a", "STATION ANMO IU,DATA {(last + 1).hex(6)}")
    expect resumed.chunks(520).map(bytes => copy bytes[8..]) == [payload(2), payload(3)]
    expect gaps_logged(since).size == 1
  })
}

test "FETCH sends what's buffered and then END" {
  with_server("--first-sequence 0 --records 3", () => {
    feed_records("IU ANMO 00 BHZ D", [1, 2, 3])
    feed_records("IU ANMO 00 BHN D", [4])
    (commands, expected) = each(
      ("FETCH 000002", "000002:3 000003:4"),
      ("SELECT BHZ,FETCH 000000", "000001:2 000002:3"),
      ("FETCH", ""),
      ("FETCH 000003,STATION NONE IU,FETCH 000005", "000003:4"),
    )
    ask("a", "STATION ANMO IU,{commands}")
    reply = write_bytes("a", "END\r", 1s)
    expect reply.bytes() == concat([packets(expected), "END"]) and reply.is_closed()
  })
}

test "a station's last DATA or FETCH replaces the one before it" {
  with_server(() => {
    feed_records("IU ANMO 00 BHZ D", [1, 2])
    expect subscribe("a", "STATION ANMO IU,FETCH 0,DATA 1") == packets("000001:2")
    expect subscribe("b", "STATION ANMO IU,FETCH 0,STATION ANMO IU,DATA") == []
    expect subscribe("c", "STATION ANMO IU,DATA 0,FETCH 1") == concat([packets("000001:2"), "END"])
    feed_records("IU ANMO 00 BHZ D", [3])
    expect receive("a") == packets("000002:3") and receive("b") == packets("000002:3")
  })
}

test "a station in real-time mode carries on after one in dial-up mode has stopped" {
  with_server(() => {
    feed_records("IU ANMO 00 BHZ D", [1])
    expect subscribe("a", "STATION ANMO IU,FETCH 0,STATION COLA IU,DATA") == packets("000000:1")
    feed_records("IU ANMO 00 BHZ D", [2])
    feed_records("IU COLA 00 BHZ D", [3])
    expect receive("a") == packets("000000:3")
  })
}

test "the generator makes a record a second for each channel, with no gap between them" {
  with_server("--first-sequence 0 --generate XX_A --generate XX_B --generate XX_A", () => {
    wait(5s)
    ask("a", "STATION A,SELECT HHZ,FETCH 0")
    received = write_bytes("a", "END\r", 1s).bytes().strip_suffix("END") else panic("no END")
    expect received.size == 5 * 520
    first_second = Int(received[8 + 26])
    for i, bytes in received.chunks(520).list() {
      expect bytes[..28] == "SL{(3 * i).hex(6).upper_ascii()}000000D A    00HHZXX"
      expect bytes[8 + 26] == (first_second + i) % 60
    }

    expect send("b", "CAT\r") == "XX A    \r\nXX B    \r\nEND"
  })
}

test "the generator doesn't overtake a prompt client" {
  stations = List.filled_by(100, i => "--generate XX_{i}").join(" ")
  with_server("--first-sequence 0 --records 256 {stations}", () => {
    since = checkpoint()
    ask("a", "STATION 0,DATA")
    _ = send("a", "END\r")
    wait(3s)
    expect receive("a").size >= 9 * 520 and gaps_logged(since) == []
  })
}

test "the generator carries on after the clock is set" {
  with_server("--generate XX_A", () => {
    scenarios.move_clock(each(-1h, 1h))
    wait(2s)
    ask("a", "STATION A")
    wait(3s)
    expect 9 <= write_bytes("a", "END\r", 1s).bytes().size / 520 <= 12
  })
}

test "INFO describes the server and its stations" {
  with_server("--first-sequence 16777215 --records 5", () => {
    for code in ["A", "B", "C", "D"] { feed_records("IU {code} 00 BHZ D", [1, 2]) }

    expect info_text(ask_info("ID"))
      .starts_with(`<?xml version="1.0"?>` + "\n" + `<seedlink software="SeedLink v3.0 `)
    expect info_text(ask_info("capabilities")).contains(`<capability name="multistation"/>`)
    expect info_text(ask_info("GAPS"), "ERR") == info_text(ask_info("ID"))

    stations = info_text(ask_info("STATIONS"))
    expect stations.count("<station ") == 4 and stations.ends_with("</seedlink>")
    expect stations.contains(`"B" network="IU" description="" begin_seq="000000" end_seq="000001"`)
    expect stations.contains(`"D" network="IU" description="" begin_seq="FFFFFF" end_seq="000001"`)
  })
}

test "INFO is answered between packets, as a keepalive, and part of one doesn't hold them up" {
  with_server(() => {
    ask("a", "STATION ANMO IU")
    expect write_bytes("a", "END\rINFO ID\r\nINFO ID\r\nINFO I", 1s).bytes().size == 2 * 520
    feed_records("IU ANMO 00 BHZ D", [1])
    expect receive("a") == packets("000000:1")
    expect info_text(write_bytes("a", "D\r\n", 1s).bytes()).ends_with("</seedlink>")
    wait(5m)
    feed_records("IU ANMO 00 BHZ D", [2])
    expect receive("a") == packets("000001:2")
  })
}

test "a client that stops reading holds up nobody, and its gap is logged when it reads again" {
  with_server("--first-sequence 0 --records 100", () => {
    since = checkpoint()
    expect subscribe("slow", "STATION ANMO IU") == [] and subscribe("fast", "STATION ANMO IU") == []
    for round in 0..6 {
      ids = List.filled_by(80, i => 80 * round + i)
      feed_records("IU ANMO 00 BHZ D", ids)
      expect ids_in(receive("fast")) == ids
    }

    expect gaps_logged(since) == []
    received = ids_in(receive("slow"))
    first_lost = received.size - 100
    expect received == List.filled_by(first_lost, i => i) + List.filled_by(100, i => 380 + i)
    from = first_lost.hex(6).upper_ascii()
    expect gaps_logged(since)
      == ["gap in IU_ANMO: a client needs {from}, but the buffer starts at 00017C"]
  })
}

test "a client that reads nothing for less than a minute loses nothing" {
  with_server(() => {
    expect subscribe("slow", "STATION ANMO IU") == []
    ids = List.filled_by(300, i => i)
    feed_records("IU ANMO 00 BHZ D", ids)
    wait(55s)
    expect ids_in(receive("slow")) == ids
  })
}

test "a client that reads nothing for a minute is dropped" {
  with_server(() => {
    expect subscribe("slow", "STATION ANMO IU") == []
    feed_records("IU ANMO 00 BHZ D", List.filled_by(300, i => i))
    wait(2m)
    expect write_bytes("slow", [], 1s).is_closed()
  })
}

test "clients that resume while two feeds race all see the same records in the same order" {
  with_server("--first-sequence 16777214", () => {
    connect_to("feed-2", 9000)
    clients = ["a", "b"]
    for client in clients { ask(client, "STATION ANMO IU,DATA FFFFFE") }

    received = simulate(only: [], () => tasks.map_index(4, i => {
      if i < 2 {
        records = [10 * i, 10 * i + 1].flat_map(id => labeled("IU ANMO 00 BHZ D", id))
        write_bytes(["feed", "feed-2"][i], records, 1s).bytes()
      } else {
        write_bytes_until(clients[i - 2], "END\r", 5s, reply => reply.bytes().size >= 4 * 520)
          .bytes()
      }
    }))

    expect received[2] == received[3]
    expect received[2].chunks(520).map(packet => packet[2..8].utf8_lossy())
      == ["FFFFFE", "FFFFFF", "000000", "000001"]
    ids = ids_in(received[2])
    expect ids.filter(id => id < 10) == [0, 1] and ids.filter(id => id >= 10) == [10, 11]
  })
}
