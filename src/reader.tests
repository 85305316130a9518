import ./samples { record, station }

// Adds a record for each word, such as "A.BHZ".
fn add_all(edit ring: Ring, words: Str) {
  for word in words.words() {
    expect ring.add(record(word[..1], word[2..], ring.next_position()))
  }
}

fn subscription(patterns: Str, start: Int) -> Subscription {
  selectors = patterns.words().map(word => selector.parse(word) else panic("not a selector"))
  Subscription { selectors, start }
}

fn reader_of(wanted: [(Str, Subscription)]) -> Reader {
  Reader(Map.of(wanted, ((code, choice)) => (station(code), choice)))
}

// Describes the next batch, as in "A:0-2 A2 B0" for a gap in A and then two records.
fn Reader.next(edit self, ring: Ring, limit: Size = 100) -> Text {
  batch = @read(ring, limit)
  gaps = batch.gaps.map(gap => "{gap.station.code}:{gap.from}-{gap.to}")
  (gaps + batch.entries.map(entry => "{entry.record.station.code}{entry.number}")).join(" ")
}

test "a reader gets its stations' selected records once, in the order of their arrival" {
  var ring = Ring(10, 0)
  var reader = reader_of([("A", subscription("BHZ", 1)), ("B", subscription("", 0))])
  add_all(edit ring, "A.BHZ B.LHZ C.BHZ A.BHN A.BHZ B.BHZ")
  expect reader.next(ring, 4) == "B0"
  expect reader.next(ring, 4) == "A2 B1"
  expect reader.next(ring) == ""
  add_all(edit ring, "A.BHZ")
  expect reader.next(ring) == "A3"
}

test "a reader that's overtaken is told of the gap once, and continues from the oldest record" {
  var ring = Ring(3, 0), reader = reader_of([("A", subscription("", 0))])
  add_all(edit ring, "A.BHZ")
  expect reader.next(ring) == "A0"
  add_all(edit ring, "A.BHZ A.BHZ B.BHZ A.BHZ A.BHZ")
  expect reader.next(ring, 1) == "A:1-3"
  add_all(edit ring, "B.BHZ")
  expect reader.next(ring) == "A3 A4"
}

test "there's no gap if only other stations' records were overwritten" {
  var ring = Ring(2, 0), reader = reader_of([("A", subscription("BHZ", 0))])
  add_all(edit ring, "A.BHZ A.BHN")
  expect reader.next(ring) == "A0"
  add_all(edit ring, "B.BHZ B.BHZ B.BHZ A.BHZ")
  expect reader.next(ring) == "A2"
}

test "a station in dial-up mode stops where it was told to, and has no gaps after that" {
  fetch = Subscription { selectors: [], start: 0, stop: 2 }
  var ring = Ring(3, 0), reader = reader_of([("A", fetch)])
  add_all(edit ring, "A.BHZ A.BHZ A.BHZ")
  expect reader.next(ring, 1) == "A0" and not reader.is_finished()
  expect reader.next(ring) == "A1" and reader.is_finished()
  add_all(edit ring, "A.BHZ A.BHZ A.BHZ A.BHZ")
  expect reader.next(ring) == ""
}
