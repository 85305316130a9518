// The feed's port: labels, SYNC, the limit on feeds, and how a feed ends.
import server/scenarios { checkpoint, close, connect_to, send_sigterm, wait, write_bytes }
import ../samples { payload }
import ./helpers {
  feed_records, ids_in, labeled, packets, receive, restart, send, subscribe, with_server,
}

with scenarios

const cut_off = "a feed was cut off, so its last records may be lost"

fn logged_about_feeds(since: scenarios.Checkpoint) -> List<Text> {
  since.log_lines().filter(line => line.contains("feed"))
}

test "a bad label closes the feed, and nothing after it is taken" {
  with_server(() => {
    label = each("IU ANMO BHZ D", "iu anmo 00 bhz d", "IU ANMO 00 BHZ X", "", "IU".pad_end(99))
    reply = write_bytes("feed", labeled(label, 1) + labeled("IU COLA 00 BHZ D", 2), 1s)
    expect reply.bytes() == "ERROR bad label\n" and reply.is_closed()
    expect send("a", "CAT\r\n") == "END"
  })
}

test "a record that's cut off isn't taken" {
  with_server(() => {
    _ = write_bytes("feed", labeled("IU ANMO 00 BHZ D", 1)[..500], 1s)
    close("feed")
    expect send("a", "CAT\r\n") == "END"
  })
}

type Piece = record | sync

test "wherever a feed ends, its whole records are kept, and it's logged if any bytes are left" (
  pieces: List<Piece>,
  cut: u16,
) {
  with_server(() => {
    var bytes = List<u8>(), ids = List<Int>()
    for id, piece in pieces.first_items(8) {
      if piece is :sync {
        bytes.extend("SYNC\n")
      } else {
        bytes.extend(labeled("IU ANMO 00 BHZ D", id))
        ids.push(id)
      }
    }

    last = labeled("IU ANMO 00 BHZ D", 99)
    left = each(0, cut % last.size, last.size - 1 - cut % last.size)
    since = checkpoint()
    _ = write_bytes("feed", bytes + last[..left], 1s)
    wait(each(1s, 2m))  // Inside a record, the longer silence ends the connection.
    close("feed")
    expect ids_in(subscribe("a", "STATION ANMO IU,DATA 0")) == ids
    expect logged_about_feeds(since) == List<Text>.filled(min(left, 1), cut_off)
  })
}

test "a feed that stops anywhere in a record holds up no new feed, and can carry on" {
  with_server(() => {
    bytes = labeled("IU ANMO 00 BHZ D".pad_end(64) + "\r", 2)
    cut = each(0, 5, 65, 66, 67, bytes.size - 1)
    expect subscribe("a", "STATION ANMO IU") == []
    _ = write_bytes("feed", bytes[..cut], 1s)
    connect_to("feed-2", 9000)
    _ = write_bytes("feed-2", labeled("IU ANMO 00 BHZ D", 1), 1s)
    expect receive("a") == packets("000000:1")
    _ = write_bytes("feed", bytes[cut..], 1s)
    expect receive("a") == packets("000001:2")
  })
}

test "a bad label is refused without waiting for its record" {
  with_server(() => {
    expect send("feed", each("IU ANMO\n", "IU".pad_end(66))) == "ERROR bad label\n"
  })
}

test "each SYNC gets OK once the records before it are in the buffer, and the feed can go on" {
  with_server(() => {
    expect send("feed", "SYNC\n") == "OK\n"
    reply = write_bytes("feed", concat([labeled("IU ANMO 00 BHZ D", 1), "SYNC\r\nSYNC\nSY"]), 1s)
    expect reply.bytes() == "OK\nOK\n" and not reply.is_closed()
    expect subscribe("a", "STATION ANMO IU,DATA 0") == packets("000000:1")
    expect send("feed", "NC\n") == "OK\n"
    wait(5m)
    feed_records("IU ANMO 00 BHZ D", [2])
    expect receive("a") == packets("000001:2")
  })
}

test "a SYNC is answered before a bad label that follows it is refused" {
  with_server(() => {
    label = each("sync", "SYNC 1", "IU".pad_end(99))
    reply = write_bytes("feed", concat([labeled("IU ANMO 00 BHZ D", 1), "SYNC\n{label}\n"]), 1s)
    expect reply.bytes() == "OK\nERROR bad label\n" and reply.is_closed()
  })
}

test "a feed may leave its replies unread for a long time, and loses none" {
  with_server(() => {
    bytes = concat(["SYNC\n".repeat(50_000), labeled("IU ANMO 00 BHZ D", 1)])
    first = write_bytes("feed", bytes, 0s).bytes()
    expect first.size < 3 * 20_000
    wait(5m)
    expect subscribe("a", "STATION ANMO IU,DATA 0") == packets("000000:1")
    expect first + receive("feed") == "OK\n".repeat(50_000).bytes
  })
}

test "a record that begins like SYNC is a record" {
  with_server(() => {
    record = "SYNC\n".repeat(103)[..512]
    expect send("feed", "IU ANMO 00 BHZ D\n") == "" and send("feed", record) == ""
    expect subscribe("a", "STATION ANMO IU,DATA 0") == "SL000000{record}"
  })
}

test "a label may have 64 bytes" {
  with_server(() => {
    feed_records("IU ANMO 00 BHZ D".pad_end(64), [1])
    reply = write_bytes("feed", labeled("IU COLA 00 BHZ D".pad_end(65), 2), 1s)
    expect reply.bytes() == "ERROR bad label\n" and reply.is_closed()
    expect send("a", "CAT\r\n") == "IU ANMO \r\nEND"
  })
}

test "a feed too many is refused, and the others carry on" {
  with_server(() => {
    for i in 0..=100 {
      connect_to("feed-{i}", 9000)
      reply =
        write_bytes("feed-{i}", labeled("IU ANMO 00 BHZ D", i), if i < 100 { 10ms } else { 10s })
      expect reply.bytes() == if i < 100 { "" } else { "ERROR busy\n" }
    }

    _ = write_bytes("feed-0", labeled("IU ANMO 00 BHZ D", 7), 1s)
    expect subscribe("a", "STATION ANMO IU,DATA 64") == packets("000064:7")
  })
}

test "a feed that has had nothing to send yet keeps its place when there's a feed too many" {
  with_server(() => {
    expect send("feed", "") == ""
    for i in 1..=100 {
      connect_to("feed-{i}", 9000)
      if i == 100 { wait(10s) }
      reply =
        write_bytes("feed-{i}", labeled("IU COLA 00 BHZ D", i), if i < 100 { 10ms } else { 1s })
      expect reply.bytes() == if i < 100 { "" } else { "ERROR busy\n" }
    }

    feed_records("IU ANMO 00 BHZ D", [7])
    expect subscribe("a", "STATION ANMO IU,DATA 0") == packets("000000:7")

    // The one that was refused doesn't hold up the next.
    close("feed")
    close("feed-100")
    _ = write_bytes("feed-100", labeled("IU ANMO 00 BHZ D", 8), 1s)
    expect receive("a") == packets("000001:8")
  })
}

test "a minute of silence ends a handshake, or a feed that's inside a record" {
  with_server(() => {
    (name, start) = each(("a", "STATION ANMO IU\r"), ("a", "STAT"), ("feed", "IU A 00 BHZ D\nabc"))
    _ = send(name, start)
    wait(55s)
    expect not write_bytes(name, [], 1s).is_closed()
    wait(10s)
    expect write_bytes(name, [], 1s).is_closed()
  })
}

test "each refusal is logged once, in its own words, and not as a feed that was cut off" {
  with_server("--data D --first-sequence 0", () => {
    since = checkpoint()
    for input in ["IU A\n", "x".repeat(100)] {
      expect send("feed", input) == "ERROR bad label\n"
      close("feed")
    }

    for i in 0..100 {
      connect_to("feed-{i}", 9000)
      _ = write_bytes("feed-{i}", [], 10ms)
    }

    expect send("feed", "SYNC\n") == "ERROR busy\n"
    close("feed")
    for i in 0..100 { close("feed-{i}") }
    send_sigterm()
    expect logged_about_feeds(since) == [
      `closed a feed: "bad label"`,
      "closed a feed: its label is too long",
      "closed a feed: busy",
    ]
  })
}

test "a shutdown logs a feed that's inside a record as cut off, and keeps its whole records" {
  with_server("--data D --first-sequence 0", () => {
    whole = [1, 2].flat_map(id => labeled("IU A 00 BHZ D", id))
    reply = write_bytes("feed", concat([whole, "SYNC\nIU A 00 BHZ D\n", payload(3)[..100]]), 1s)
    expect reply.bytes() == "OK\n" and not reply.is_closed()

    since = checkpoint()
    send_sigterm()
    expect since.exit_codes() == [0] and logged_about_feeds(since) == [cut_off]
    expect restart("--data D --first-sequence 0").was_logged("restored records=2 stations=1")
  })
}
