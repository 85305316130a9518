// These tests run the real main on a simulated network and clock, so a wait takes no time and a
// race can be repeated.
import server/scenarios { checkpoint, send_sigterm, write_bytes, connect_to, close }
import ./samples { payload }

with scenarios

const greeting = "SeedLink v3.0 (Tremor Station)\r\nTremor Station Stream Server\r\n"

fn with_server(options: Str = "--first-sequence 0", scenario: fn()) {
  arguments = "--listen 127.0.0.1:8090 --feed-port 9000 {options}"
  scenarios.run(main, settings: arguments.words().list(), () => {
    connect_to("feed", 9000)
    scenario()
  })
}

// Sends text on the named connection, which stays open, and returns what arrives within a second.
fn send(client: Str, text: Str) -> Text { write_bytes(client, text, 1s).bytes().utf8_lossy() }

fn labeled(label: Str, id: Int) -> List<u8> { concat([label, "\n", payload(id)]) }

// Feeds a record for each id, all with the same label.
fn feed_records(label: Str, ids: [Int]) {
  reply = write_bytes("feed", ids.flat_map(id => labeled(label, id)), 100ms)
  expect reply.bytes().is_empty() and not reply.is_closed()
}

test "a command may end with CR, LF or both, and may arrive in pieces" {
  with_server(() => {
    expect send("a", "HELLO\r") == greeting
    expect send("a", "\nhello\n\r\nHELLO\r\n") == greeting + greeting
    expect send("a", "HEL") == ""
    expect send("a", "LO\r") == greeting
  })
}

test "an unknown command is refused, and BYE closes the connection" {
  with_server(() => {
    expect send("a", "SLPROTO 4.0\r\n") == "ERROR\r\n"
    reply = write_bytes("a", "BYE\r\nHELLO\r\n", 1s)
    expect reply.bytes().is_empty() and reply.is_closed()
  })
}

test "a line of over 255 bytes ends the connection" {
  with_server(() => {
    expect send("a", "HELLO".pad_end(255) + "\r") == greeting
    reply = write_bytes("a", "HELLO".pad_end(256), 1s)
    expect reply.bytes() == "ERROR\r\n" and reply.is_closed()
  })
}

test "a shutdown doesn't wait for an idle client" {
  with_server(() => {
    expect send("a", "HELLO\r\n") == greeting
    since = checkpoint()
    send_sigterm()
    expect since.exit_codes() == [0]
    expect checkpoint().at - since.at < 1000
  })
}

test "CAT lists the stations that have been fed" {
  with_server(() => {
    expect send("a", "CAT\r\n") == "END"
    feed_records("IU ANMO 00 BHZ D", [1, 2])
    feed_records("G CAN -- LOG L", [3])
    expect send("a", "CAT\r\n") == "IU ANMO \r\nG  CAN  \r\nEND"
  })
}

test "a bad label closes the feed, and nothing after it is taken" {
  with_server(() => {
    label = each("IU ANMO BHZ D", "iu anmo 00 bhz d", "IU ANMO 00 BHZ X", "", "IU".pad_end(99))
    reply = write_bytes("feed", labeled(label, 1) + labeled("IU COLA 00 BHZ D", 2), 1s)
    expect reply.bytes() == "ERROR bad label\n" and reply.is_closed()
    expect send("a", "CAT\r\n") == "END"
  })
}

test "a record that's cut off isn't taken" {
  with_server(() => {
    _ = write_bytes("feed", labeled("IU ANMO 00 BHZ D", 1)[..500], 1s)
    close("feed")
    expect send("a", "CAT\r\n") == "END"
  })
}
