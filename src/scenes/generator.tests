// Records that are made up by --generate.
import server/scenarios { checkpoint, wait, write_bytes }
import ./helpers { ask, gaps_logged, receive, send, with_server }

with scenarios

test "the generator makes a record a second for each channel, with no gap between them" {
  with_server("--first-sequence 0 --generate XX_A --generate XX_B --generate XX_A", () => {
    wait(5s)
    ask("a", "STATION A,SELECT HHZ,FETCH 0")
    received = write_bytes("a", "END\r", 1s).bytes().strip_suffix("END") else panic("no END")
    expect received.size == 5 * 520
    first_second = Int(received[8 + 26])
    for i, bytes in received.chunks(520).list() {
      expect bytes[..28] == "SL{(3 * i).hex(6).upper_ascii()}000000D A    00HHZXX"
      expect bytes[8 + 26] == (first_second + i) % 60
    }

    expect send("b", "CAT\r") == "XX A    \r\nXX B    \r\nEND"
  })
}

test "the generator doesn't overtake a prompt client" {
  stations = List.filled_by(100, i => "--generate XX_{i}").join(" ")
  with_server("--first-sequence 0 --records 256 {stations}", () => {
    since = checkpoint()
    ask("a", "STATION 0,DATA")
    _ = send("a", "END\r")
    wait(3s)
    expect receive("a").size >= 9 * 520 and gaps_logged(since) == []
  })
}

test "the generator carries on after the clock is set" {
  with_server("--generate XX_A", () => {
    scenarios.move_clock(each(-1h, 1h))
    wait(2s)
    ask("a", "STATION A")
    wait(3s)
    expect 9 <= write_bytes("a", "END\r", 1s).bytes().size / 520 <= 12
  })
}
