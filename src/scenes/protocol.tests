// A client's commands and their replies, and choosing stations and channels.
import server/scenarios { checkpoint, send_sigterm, wait, write_bytes }
import ./helpers {
  ask, ask_info, feed_records, info_text, packets, receive, send, subscribe, with_server,
}

with scenarios

const greeting = "SeedLink v3.0 (Tremor Station)\r\nTremor Station Stream Server\r\n"

test "a command may end with CR, LF or both, and may arrive in pieces" {
  with_server(() => {
    expect send("a", "HELLO\r") == greeting
    expect send("a", "\nhello\n\r\nHELLO\r\n") == greeting + greeting
    expect send("a", "HEL") == ""
    expect send("a", "LO\r") == greeting
  })
}

test "an unknown command is refused, and BYE closes the connection" {
  with_server(() => {
    expect send("a", "SLPROTO 4.0\r\n") == "ERROR\r\n"
    reply = write_bytes("a", "BYE\r\nHELLO\r\n", 1s)
    expect reply.bytes().is_empty() and reply.is_closed()
  })
}

test "a line of over 255 bytes ends the connection" {
  with_server(() => {
    expect send("a", "HELLO".pad_end(255) + "\r") == greeting
    reply = write_bytes("a", "HELLO".pad_end(256), 1s)
    expect reply.bytes() == "ERROR\r\n" and reply.is_closed()
  })
}

test "a shutdown doesn't wait for an idle client" {
  with_server(() => {
    expect send("a", "HELLO\r\n") == greeting
    expect send("b", "STATION ANMO IU\r\nEND\r\n") == "OK\r\n"
    feed_records("IU ANMO 00 BHZ D", [1])
    since = checkpoint()
    send_sigterm()
    expect since.exit_codes() == [0]
    expect checkpoint().at - since.at < 1000
  })
}

test "CAT lists the stations that have been fed" {
  with_server(() => {
    expect send("a", "CAT\r\n") == "END"
    feed_records("IU ANMO 00 BHZ D", [1, 2])
    feed_records("G CAN -- LOG L", [3])
    expect send("a", "CAT\r\n") == "IU ANMO \r\nG  CAN  \r\nEND"
  })
}

test "each client gets the new records that it selected, as they were fed" {
  with_server("--first-sequence 0 --network IU", () => {
    feed_records("IU ANMO 00 BHZ D", [1])
    expect subscribe("a", "STATION ANMO IU,SELECT BH?,SELECT !BHN,DATA,STATION COLA,DATA") == []
    expect subscribe("b", "STATION ANMO,SELECT LHZ,SELECT") == []
    feed_records("IU ANMO 00 BHN D", [2])
    feed_records("IU COLA 00 LHZ D", [3])
    feed_records("II ANMO 00 BHZ D", [4])
    feed_records("IU ANMO 00 BHZ D", [5])
    expect receive("a") == packets("000000:3 000002:5")
    expect receive("b") == packets("000001:2 000002:5")
  })
}

test "a record is selected by every part of the label that it was fed with" {
  with_server(() => {
    expect subscribe("a", "STATION ANMO1 IU,SELECT 10BHZ.E,SELECT --LOG.L") == []
    labels = [
      "ANMO 10 BHZ E", "ANMO1 00 BHZ E", "ANMO1 10 BHZ D", "ANMO1 10 BHZ E", "ANMO1 -- LOG L",
    ]
    for id, label in labels { feed_records("IU {label}", [id]) }
    expect receive("a") == packets("000002:3 000003:4")
  })
}

test "a record that arrives between DATA and END isn't missed" {
  with_server(() => {
    expect send("a", "STATION ANMO IU\rDATA\r") == "OK\r\nOK\r\n"
    feed_records("IU ANMO 00 BHZ D", [1])
    expect write_bytes("a", "END\r", 1s).bytes() == packets("000000:1")
  })
}

test "SELECT, DATA and END need a station" {
  with_server(() => {
    expect send("a", "SELECT BHZ\rSELECT\rDATA\rEND\r") == "ERROR\r\n".repeat(4)
  })
}

test "what follows a refused STATION doesn't change the station before it" {
  with_server(() => {
    expect send("a", "STATION ANMO IU\rSELECT BHZ\rSTATION C* IU\rSELECT BHN\rDATA\rEND\r")
      == "OK\r\nOK\r\nERROR\r\nERROR\r\nERROR\r\n"
    feed_records("IU ANMO 00 BHN D", [1])
    feed_records("IU ANMO 00 BHZ D", [2])
    expect receive("a") == packets("000001:2")
  })
}

test "a station whose start is refused isn't sent" {
  with_server(() => {
    expect send("a", "STATION ANMO IU\rTIME 2020,1,1,0,0,0\rSTATION COLA IU\rEND\r")
      == "OK\r\nERROR\r\nOK\r\n"
    feed_records("IU ANMO 00 BHZ D", [1])
    feed_records("IU COLA 00 BHZ D", [2])
    expect receive("a") == packets("000000:2")
  })
}

test "a station may have 64 selectors" {
  with_server(() => {
    expect send("a", "STATION ANMO IU\r" + "SELECT BHZ\r".repeat(65))
      == "OK\r\n".repeat(65) + "ERROR\r\n"
  })
}

test "during a transfer, BYE closes the connection, and so does a command that's out of place" {
  with_server(() => {
    (line, answer) = each(("BYE\r\n", ""), ("SELECT BHZ\r\n", "ERROR\r\n"))
    expect subscribe("a", "STATION ANMO IU") == []
    reply = write_bytes("a", line, 1s)
    expect reply.bytes() == answer and reply.is_closed()
  })
}

test "a quiet station doesn't end its client's connection or its feed's" {
  with_server(() => {
    feed_records("IU ANMO 00 BHZ D", [1])
    expect send("a", "STATION ANMO IU\r\nEND\r\n") == "OK\r\n"
    wait(1h, jumps: 10)
    feed_records("IU ANMO 00 BHZ D", [2])
    expect receive("a") == packets("000001:2")
  })
}

test "INFO describes the server and its stations" {
  with_server("--first-sequence 16777215 --records 5", () => {
    for code in ["A", "B", "C", "D"] { feed_records("IU {code} 00 BHZ D", [1, 2]) }

    expect info_text(ask_info("ID"))
      .starts_with(`<?xml version="1.0"?>` + "\n" + `<seedlink software="SeedLink v3.0 `)
    expect info_text(ask_info("capabilities")).contains(`<capability name="multistation"/>`)
    expect info_text(ask_info("GAPS"), "ERR") == info_text(ask_info("ID"))

    stations = info_text(ask_info("STATIONS"))
    expect stations.count("<station ") == 4 and stations.ends_with("</seedlink>")
    expect stations.contains(`"B" network="IU" description="" begin_seq="000000" end_seq="000001"`)
    expect stations.contains(`"D" network="IU" description="" begin_seq="FFFFFF" end_seq="000001"`)
  })
}

test "INFO is answered between packets, as a keepalive, and part of one doesn't hold them up" {
  with_server(() => {
    ask("a", "STATION ANMO IU")
    expect write_bytes("a", "END\rINFO ID\r\nINFO ID\r\nINFO I", 1s).bytes().size == 2 * 520
    feed_records("IU ANMO 00 BHZ D", [1])
    expect receive("a") == packets("000000:1")
    expect info_text(write_bytes("a", "D\r\n", 1s).bytes()).ends_with("</seedlink>")
    wait(5m)
    feed_records("IU ANMO 00 BHZ D", [2])
    expect receive("a") == packets("000001:2")
  })
}
