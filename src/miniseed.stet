// Writes the miniSEED 2 records that the server makes itself. Nothing here reads one.
import time
import ./label { Station, Stream }
import ./ring { Payload }

const fixed_header_size = 48
const header_size = 64
pub const max_data_size = ring.record_size - header_size

// The numbers are SEED's.
pub table Encoding | code: u8 | sample_size: Int {
  text             | 0        | 1
  int32            | 3        | 4
}

pub data Header {
  station: Station,
  stream: Stream,
  start: Moment,
  samples_per_second: u16,
  encoding: Encoding,
}

// `samples` are big-endian.
pub fn record(header: Header, samples: [u8]) -> Payload {
  require samples.size <= max_data_size

  var bytes = List<u8>()
  bytes.extend("000000D ")  // The record has no number of its own, and its quality is unknown.
  bytes.extend(header.station.code.pad_end(5))
  bytes.extend(header.stream.characters[..5].replace("-", " "))
  bytes.extend(header.station.network.pad_end(2))
  put_time(edit bytes, header.start)
  bytes.put_be16(u16(samples.size / header.encoding.sample_size))
  bytes.put_be16(header.samples_per_second)
  bytes.put_be16(1)           // the sample rate's multiplier
  bytes.extend([0, 0, 0, 1])  // no flags, and one blockette
  bytes.put_be32(0)           // no time correction
  bytes.put_be16(header_size)
  bytes.put_be16(fixed_header_size)

  // Blockette 1000 has no other after it, and says that the record is big-endian and 2^9 bytes
  // long.
  bytes.put_be16(1000)
  bytes.put_be16(0)
  bytes.extend([header.encoding.code, 1, 9, 0])

  bytes.grow_to(header_size, 0)
  bytes.extend(samples)
  bytes.grow_to(ring.record_size, 0)
  bytes
}

fn put_time(edit bytes: List<u8>, moment: Moment) {
  date = time.date(moment)
  clock = time.time_of_day(moment)
  bytes.put_be16(u16(date.year))
  bytes.put_be16(u16(date.day_of_year()))
  bytes.extend([u8(clock.hour), u8(clock.minute), u8(clock.second), 0])
  bytes.put_be16(u16(clock.ms * 10))
}
