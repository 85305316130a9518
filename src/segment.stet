// The bytes of a segment. It begins with a frame that has each listed station's next number, so it
// needs none of the segments before it. Then each record has a frame for its label and one for its
// payload.
import bytes { Bytes }
import crc
import ./frame
import ./label { Station, Stream }
import ./manifest { Manifest }
import ./ring { Entry, Payload, Record, Ring, record_size }

// The stations are in the order in which they're listed.
pub data Header { next_numbers: Map<Station, Size> }

pub Header is Bytes

data Label { station: Station, stream: Stream, number: Size }

Label is Bytes

// Returns the bytes that add `entries` to the folder of `manifest`, and brings `header` up to date.
pub fn encode(manifest: Manifest, edit header: Header, entries: [Entry]) -> List<u8> {
  require entries.size <= manifest.room()

  var out = List<u8>()
  if manifest.is_between_segments() {
    frame.put(edit out, seed(manifest, manifest.next), bytes.encode(header))
  }

  for i, entry in entries {
    record = entry.record
    label = Label { station: record.station, stream: record.stream, number: entry.number }
    record_seed = seed(manifest, manifest.next + i)
    frame.put(edit out, record_seed, bytes.encode(label))
    frame.put(edit out, record_seed, record.payload)
    header.next_numbers[record.station] = entry.number + 1
  }

  out
}

// Adds a segment's part of the buffer to `ring`, which has had the segments before it. Returns how
// many bytes of `input` the manifest accounts for, or none if any that's needed is damaged.
pub fn restore(manifest: Manifest, segment: Size, input: [u8], edit ring: Ring) -> Size? {
  start = segment * manifest.segment_size
  var at: Size = 0
  header = try bytes.try_decode<Header>(try frame.next(input, edit at, seed(manifest, start)))
  for station, number in header.next_numbers {
    // A later header has no station that the segments before it didn't.
    if segment == manifest.first_segment()
        and not relist(manifest, station, number - 1, edit ring) {
      return none
    }

    if not ring.continue_at(station, number) { return none }
  }

  for position in start..min(start + manifest.segment_size, manifest.next) {
    record_seed = seed(manifest, position)
    label = try bytes.try_decode<Label>(try frame.next(input, edit at, record_seed))
    if not relist(manifest, label.station, label.number, edit ring) { return none }

    // All that's needed of a record that was overwritten is its number.
    if position < manifest.oldest {
      if not ring.continue_at(label.station, label.number + 1) { return none }
      at += frame.overhead + record_size
      continue
    }

    payload = try Payload.of(copy try frame.next(input, edit at, record_seed))
    if not ring.continue_at(label.station, label.number) { return none }
    ring.store(Record { station: label.station, stream: label.stream, payload })
  }

  at
}

// Lists a station that had a record numbered `number`, unless it has been forgotten since. Returns
// false if it would be one too many.
fn relist(manifest: Manifest, station: Station, number: Int, edit ring: Ring) -> Bool {
  manifest.has_forgotten(station, number) or ring.list(station)
}

fn seed(manifest: Manifest, position: Size) -> u32 {
  crc.crc32c(manifest.folder_id, u64(position).be_bytes())
}
