// Stations and records for the tests.
import ./label { Station, Stream }
import ./ring { Payload, Record }

pub fn station(code: Str) -> Station { Station.of("IU", code) else panic("not a station") }

// Returns a payload that differs for each id, and has every byte value in it.
pub fn payload(id: Int) -> Payload {
  var bytes = List<u8>()
  bytes.put_be32(u32(id))
  while bytes.size < ring.record_size { bytes.push(u8.wrap(bytes.size + id)) }
  bytes
}

pub fn record(code: Str, channel: Str, id: Int) -> Record {
  stream = Stream.of("00", channel, "D") else panic("not a stream")
  Record { station: station(code), stream, payload: payload(id) }
}
