import ./ring { Span }
import ./samples { record, station }

const empty = Manifest { folder_id: 1, segment_size: 4, capacity: 2 }

fn entry(code: Str, number: Int) -> Entry { Entry { number, record: record(code, "BHZ", number) } }

// Returns the second segment of a folder in which the last two of these records are buffered.
fn sample() -> (Manifest, List<u8>) {
  var manifest = empty, header = Header { next_numbers: Map() }
  _ = encode(manifest, edit header, [entry("K", 5), entry("A", 5), entry("A", 6), entry("A", 7)])
  manifest.extend(4)
  var out = encode(manifest, edit header, [entry("B", 20)])
  manifest.extend(1)
  out.extend(encode(manifest, edit header, [entry("A", 8), entry("C", 30)]))
  manifest.extend(2)
  (manifest, out)
}

fn restored(manifest: Manifest, input: [u8]) -> Ring? {
  var ring = Ring(2, 0)
  _ = try restore(manifest, 1, input, edit ring)
  ring
}

test "a segment gives back its buffered records, and every station's numbers in order" {
  (manifest, out) = sample()
  var ring = Ring(2, 0)
  expect restore(manifest, 1, out + [1, 2, 3], edit ring) == out.size
  expect ring.entries.map(found => found) == [entry("A", 8), entry("C", 30)]
  expect ring.spans.map((found, span) => "{found.code}:{span.oldest}-{span.next}").join(" ")
    == "K:6-6 A:8-9 B:21-21 C:30-31"
  expect ring.listed.keys() == ring.spans.keys()
}

test "a change to any byte is noticed, unless it's in the payload of an overwritten record" {
  (manifest, out) = sample()
  unneeded = (out.find_bytes(samples.payload(20)) else panic("not there")) - 4
  for i in 0..out.size {
    var changed = copy out
    changed[i] ^= 1
    expect (restored(manifest, changed) is none) != (unneeded <= i < unneeded + 520)
    expect restored(manifest, out[..i]) is none
  }
}

test "another folder's segment is refused, and so is one from another place" {
  (manifest, out) = sample()
  expect restored(Manifest { ..manifest, folder_id: 2 }, out) is none
  var ring = Ring(2, 0)
  expect restore(Manifest { ..manifest, oldest: 1, next: 3 }, 0, out, edit ring) is none
}
