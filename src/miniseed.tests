import codec
import ./samples { station }

test "a record has SEED's layout" {
  header = Header {
    station: station("ANMO"),
    stream: Stream.of("--", "HHZ", "D") else panic("not a stream"),
    start: time.parse("2027-02-01T04:05:06.789Z") else panic("not a time"),
    samples_per_second: 100,
    encoding: :int32,
  }

  bytes = record(header, [0, 0, 0, 7, 255, 255, 255, 254])
  expect bytes[..20] == "000000D ANMO   HHZIU"
  expect codec.hex(bytes[20..30]) == "07eb0020040506001ed2"
  expect codec.hex(bytes[30..48]) == "000200640001000000010000000000400030"
  expect codec.hex(bytes[48..64]) == "03e80000030109000000000000000000"
  expect codec.hex(bytes[64..72]) == "00000007fffffffe"
  expect bytes[72..].all(byte => byte == 0)
}
