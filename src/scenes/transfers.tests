// Which records a client is sent: resuming, gaps, FETCH, and clients that read slowly.
import tasks
import server/scenarios { checkpoint, close, connect_to, wait, write_bytes, write_bytes_until }
import ../samples { payload }
import ./helpers {
  ask, feed_records, gaps_logged, ids_in, labeled, packets, receive, send, subscribe, with_server,
}

with scenarios

test "a client that resumes gets just what it missed, and then new records" {
  with_server(() => {
    since = checkpoint()
    expect subscribe("a", "STATION ANMO IU,DATA,STATION COLA IU,DATA") == []
    feed_records("IU ANMO 00 BHZ D", [1, 2])
    feed_records("IU COLA 00 BHZ D", [3])
    expect receive("a") == packets("000000:1 000001:2 000000:3")
    close("a")

    feed_records("IU COLA 00 BHZ D", [4])
    feed_records("IU ANMO 00 BHZ D", [5])
    expect subscribe("a", "STATION ANMO IU,DATA 000002,STATION COLA IU,DATA 000001")
      == packets("000001:4 000002:5")
    feed_records("IU ANMO 00 BHZ D", [6])
    expect receive("a") == packets("000003:6")
    expect not since.was_logged("gap")
  })
}

test "a client can resume from either side of the wrap to zero" {
  with_server("--first-sequence 16777213 --records 4", () => {
    since = checkpoint()
    feed_records("IU ANMO 00 BHZ D", [1, 2, 3, 4, 5])
    (requested, expected) = each(
      ("FFFFFE", "FFFFFE:2 FFFFFF:3 000000:4 000001:5"),
      ("FFFFFF", "FFFFFF:3 000000:4 000001:5"),
      ("000000", "000000:4 000001:5"),
      ("0x1000000", "000000:4 000001:5"),
      ("000001", "000001:5"),
      ("000002", ""),
    )
    expect subscribe("a", "STATION ANMO IU,DATA {requested}") == packets(expected)
    expect not since.was_logged("gap")
  })
}

test "from a number that isn't buffered, the gap is logged and the oldest match comes first" {
  with_server("--first-sequence 16777213 --records 3", () => {
    since = checkpoint()
    feed_records("IU ANMO 00 BHZ D", [1, 2])
    feed_records("IU ANMO 00 BHN D", [3])
    feed_records("IU ANMO 00 BHZ D", [4, 5])

    // The first two were overwritten, and the others have never been used.
    requested = each("FFFFFD", "FFFFFE", "000003", "800000")
    expect subscribe("a", "STATION ANMO IU,SELECT BHZ,DATA {requested}")
      == packets("000000:4 000001:5")
    expect gaps_logged(since)
      == ["gap in IU_ANMO: a client needs {requested}, but the buffer starts at FFFFFF"]
  })
}

test "a place that's overwritten between DATA and END is a gap too" {
  with_server("--first-sequence 0 --records 2", () => {
    since = checkpoint()
    feed_records("IU ANMO 00 BHZ D", [1, 2])
    expect send("a", "STATION ANMO IU\rDATA 000001\r") == "OK\r\nOK\r\n"
    feed_records("IU ANMO 00 BHZ D", [3, 4])
    expect write_bytes("a", "END\r", 1s).bytes() == packets("000002:3 000003:4")
    expect gaps_logged(since).size == 1
  })
}

test "a FETCH that's overwritten whole isn't logged as going on" {
  with_server("--first-sequence 0 --records 2", () => {
    since = checkpoint()
    feed_records("IU ANMO 00 BHZ D", [1, 2])
    ask("a", "STATION ANMO IU,FETCH 0")
    feed_records("IU ANMO 00 BHZ D", [3, 4, 5, 6, 7])
    expect write_bytes("a", "END\r", 1s).bytes() == "END"
    expect gaps_logged(since)
      == ["gap in IU_ANMO: a client needs 000000, but the buffer starts at 000005"]
  })
}

test "after a restart, a number from the last run doesn't make a client skip records" {
  with_server("", () => {
    expect subscribe("a", "STATION ANMO IU") == []
    feed_records("IU ANMO 00 BHZ D", [1])
    last = receive("a")[2..8].parse_digits(16) else panic("no sequence number")

    scenarios.kill()
    scenarios.start([])
    close("feed")
    close("a")
    since = checkpoint()
    feed_records("IU ANMO 00 BHZ D", [2, 3])
    resumed = subscribe("a", "STATION ANMO IU,DATA {(last + 1).hex(6)}")
    expect resumed.chunks(520).map(bytes => copy bytes[8..]) == [payload(2), payload(3)]
    expect gaps_logged(since).size == 1
  })
}

test "FETCH sends what's buffered and then END" {
  with_server("--first-sequence 0 --records 3", () => {
    feed_records("IU ANMO 00 BHZ D", [1, 2, 3])
    feed_records("IU ANMO 00 BHN D", [4])
    (commands, expected) = each(
      ("FETCH 000002", "000002:3 000003:4"),
      ("SELECT BHZ,FETCH 000000", "000001:2 000002:3"),
      ("FETCH", ""),
      ("FETCH 000003,STATION NONE IU,FETCH 000005", "000003:4"),
    )
    ask("a", "STATION ANMO IU,{commands}")
    reply = write_bytes("a", "END\r", 1s)
    expect reply.bytes() == concat([packets(expected), "END"]) and reply.is_closed()
  })
}

test "a station's last DATA or FETCH replaces the one before it" {
  with_server(() => {
    feed_records("IU ANMO 00 BHZ D", [1, 2])
    expect subscribe("a", "STATION ANMO IU,FETCH 0,DATA 1") == packets("000001:2")
    expect subscribe("b", "STATION ANMO IU,FETCH 0,STATION ANMO IU,DATA") == []
    expect subscribe("c", "STATION ANMO IU,DATA 0,FETCH 1") == concat([packets("000001:2"), "END"])
    feed_records("IU ANMO 00 BHZ D", [3])
    expect receive("a") == packets("000002:3") and receive("b") == packets("000002:3")
  })
}

test "a station in real-time mode carries on after one in dial-up mode has stopped" {
  with_server(() => {
    feed_records("IU ANMO 00 BHZ D", [1])
    expect subscribe("a", "STATION ANMO IU,FETCH 0,STATION COLA IU,DATA") == packets("000000:1")
    feed_records("IU ANMO 00 BHZ D", [2])
    feed_records("IU COLA 00 BHZ D", [3])
    expect receive("a") == packets("000000:3")
  })
}

test "a client that stops reading holds up nobody, and its gap is logged when it reads again" {
  with_server("--first-sequence 0 --records 100", () => {
    since = checkpoint()
    expect subscribe("slow", "STATION ANMO IU") == [] and subscribe("fast", "STATION ANMO IU") == []
    for round in 0..6 {
      ids = List.filled_by(80, i => 80 * round + i)
      feed_records("IU ANMO 00 BHZ D", ids)
      expect ids_in(receive("fast")) == ids
    }

    expect gaps_logged(since) == []
    received = ids_in(receive("slow"))
    first_lost = received.size - 100
    expect received == List.filled_by(first_lost, i => i) + List.filled_by(100, i => 380 + i)
    from = first_lost.hex(6).upper_ascii()
    expect gaps_logged(since)
      == ["gap in IU_ANMO: a client needs {from}, but the buffer starts at 00017C"]
  })
}

test "a client that reads nothing for less than a minute loses nothing" {
  with_server(() => {
    expect subscribe("slow", "STATION ANMO IU") == []
    ids = List.filled_by(300, i => i)
    feed_records("IU ANMO 00 BHZ D", ids)
    wait(55s)
    expect ids_in(receive("slow")) == ids
  })
}

test "a client that reads nothing for a minute is dropped" {
  with_server(() => {
    expect subscribe("slow", "STATION ANMO IU") == []
    feed_records("IU ANMO 00 BHZ D", List.filled_by(300, i => i))
    wait(2m)
    expect write_bytes("slow", [], 1s).is_closed()
  })
}

test "clients that resume while two feeds race all see the same records in the same order" {
  with_server("--first-sequence 16777214", () => {
    connect_to("feed-2", 9000)
    clients = ["a", "b"]
    for client in clients { ask(client, "STATION ANMO IU,DATA FFFFFE") }

    received = simulate(only: [], () => tasks.map_index(4, i => {
      if i < 2 {
        records = [10 * i, 10 * i + 1].flat_map(id => labeled("IU ANMO 00 BHZ D", id))
        write_bytes(["feed", "feed-2"][i], records, 1s).bytes()
      } else {
        write_bytes_until(clients[i - 2], "END\r", 5s, reply => reply.bytes().size >= 4 * 520)
          .bytes()
      }
    }))

    expect received[2] == received[3]
    expect received[2].chunks(520).map(packet => packet[2..8].utf8_lossy())
      == ["FFFFFE", "FFFFFF", "000000", "000001"]
    ids = ids_in(received[2])
    expect ids.filter(id => id < 10) == [0, 1] and ids.filter(id => id >= 10) == [10, 11]
  })
}
