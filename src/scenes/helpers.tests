// The steps that the scenes in this folder share. A scene runs the real main on a simulated
// network, disk and clock, so a wait takes no time and a race can be repeated. Each connection has
// a name. "feed" goes to the feed's port, and the others are clients unless a scene connects them
// there.
import server/scenarios { checkpoint, write_bytes, connect_to, close }
import ../main
import ../samples { payload }

// The server

pub fn arguments_with(options: Str) -> List<Text> {
  "--listen 127.0.0.1:8090 --feed-port 9000 {options}".words().map(word => copy word)
}

pub fn with_server(options: Str = "--first-sequence 0", scenario: fn()) {
  scenarios.run(main.main, settings: arguments_with(options).map(word => word[..]), () => {
    connect_to("feed", 9000)
    scenario()
  })
}

// Starts the server again, by SIGTERM if it's still running, and returns a checkpoint before that.
pub fn restart(options: Str) -> scenarios.Checkpoint {
  since = checkpoint()
  scenarios.start(arguments_with(options))
  hang_up("feed")
  hang_up("a")
  since
}

pub fn gaps_logged(since: scenarios.Checkpoint) -> List<Text> {
  since.log_lines().filter(line => line.starts_with("gap"))
}

// Any connection

// Sends text on the named connection, which stays open, and returns what arrives within a second.
pub fn send(client: Str, text: Str) -> Text { write_bytes(client, text, 1s).bytes().utf8_lossy() }

pub fn receive(client: Str) -> List<u8> { write_bytes(client, [], 1s).bytes() }

// Closes the named connection, whether or not it's open.
pub fn hang_up(name: Str) {
  _ = write_bytes(name, [], 0s)
  close(name)
}

// Feeds

pub fn labeled(label: Str, id: Int) -> List<u8> { concat([label, "\n", payload(id)]) }

// Feeds a record for each id, all with the same label.
pub fn feed_records(label: Str, ids: [Int]) {
  reply = write_bytes("feed", ids.flat_map(id => labeled(label, id)), 100ms)
  expect reply.bytes().is_empty() and not reply.is_closed()
}

// Feeds `ids` to ANMO with a SYNC after them, and returns true if that's answered.
pub fn feed_and_sync(feed_name: Str, ids: [Int]) -> Bool {
  bytes = concat([ids.flat_map(id => labeled("IU ANMO 00 BHZ D", id)), "SYNC\n"])
  write_bytes(feed_name, bytes, 1s).bytes() == "OK\n"
}

// Clients

// Sends a handshake's commands, which commas separate here, and expects each to be accepted.
pub fn ask(client: Str, commands: Str) {
  for line in commands.split(',') { expect send(client, "{line}\r") == "OK\r\n" }
}

// Goes through a whole handshake, and returns what arrives after its END.
pub fn subscribe(client: Str, commands: Str) -> List<u8> {
  ask(client, commands)
  write_bytes(client, "END\r", 1s).bytes()
}

// Returns the packets for words such as "00001A:7", which gives a sequence number and a record's
// id.
pub fn packets(words: Str) -> List<u8> {
  words.words().list().flat_map(word => {
    concat(["SL", word[..6], payload(word[7..].to_int() else panic("not an id"))])
  })
}

pub fn ids_in(bytes: [u8]) -> List<Int> {
  bytes.chunks(520).map(packet => {
    id = Int(packet.be32(8) else panic("too short"))
    expect packet[8..] == payload(id)
    id
  })
}

pub fn expect_fetch(code: Str, from: Str, expected: Str) {
  hang_up("a")
  expect subscribe("a", "STATION {code} IU,FETCH {from}") == concat([packets(expected), "END"])
  close("a")
}

pub fn ask_info(level: Str) -> List<u8> { write_bytes("a", "INFO {level}\r", 1s).bytes() }

// Returns the XML in INFO packets, after checking their headers.
pub fn info_text(bytes: [u8], channel: Str = "INF") -> Text {
  var text = ""
  for at in 0..bytes.size by 520 {
    expect bytes[at..at + 8] == if at + 520 < bytes.size { "SLINFO *" } else { "SLINFO  " }
    record = bytes[at + 8..at + 520]
    expect record[15..18] == channel
    text.add(record[64..64 + Int(record.be16(30) else panic("too short"))].utf8_lossy())
  }

  text
}

// Returns each station that INFO lists, as in "ANMO:000001-000005".
pub fn listed_stations() -> Text {
  elements = info_text(ask_info("STATIONS")).split_text("<station ").list()[1..]
  elements
    .map(element => {
      values = element.split('"').list()
      "{values[1]}:{values[7]}-{values[9]}"
    })
    .join(" ")
}
