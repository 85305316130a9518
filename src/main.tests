// These tests run the real main on a simulated network and clock, so a wait takes no time and a
// race can be repeated.
import server/scenarios { checkpoint, send_sigterm, write_bytes }

with scenarios

const greeting = "SeedLink v3.0 (Tremor Station)\r\nTremor Station Stream Server\r\n"

fn with_server(scenario: fn()) {
  scenarios.run(main, settings: ["--listen", "127.0.0.1:8090"], scenario)
}

// Sends text on the named connection, which stays open, and returns what arrives within a second.
fn send(client: Str, text: Str) -> Text { write_bytes(client, text, 1s).bytes().utf8_lossy() }

test "a command may end with CR, LF or both, and may arrive in pieces" {
  with_server(() => {
    expect send("a", "HELLO\r") == greeting
    expect send("a", "\nhello\n\r\nHELLO\r\n") == greeting + greeting
    expect send("a", "HEL") == ""
    expect send("a", "LO\r") == greeting
  })
}

test "an unknown command is refused, and BYE closes the connection" {
  with_server(() => {
    expect send("a", "SLPROTO 4.0\r\n") == "ERROR\r\n"
    reply = write_bytes("a", "BYE\r\nHELLO\r\n", 1s)
    expect reply.bytes().is_empty() and reply.is_closed()
  })
}

test "a line of over 255 bytes ends the connection" {
  with_server(() => {
    expect send("a", "HELLO".pad_end(255) + "\r") == greeting
    reply = write_bytes("a", "HELLO".pad_end(256), 1s)
    expect reply.bytes() == "ERROR\r\n" and reply.is_closed()
  })
}

test "a shutdown doesn't wait for an idle client" {
  with_server(() => {
    expect send("a", "HELLO\r\n") == greeting
    since = checkpoint()
    send_sigterm()
    expect since.exit_codes() == [0]
    expect checkpoint().at - since.at < 1000
  })
}
