import ./samples { record, station }

fn ring_with(capacity: Capacity, codes: Str) -> Ring {
  var ring = Ring(capacity, 10)
  for id, code in codes.words().list() { expect ring.add(record(code, "BHZ", id)) }
  ring
}

fn Ring.contents(self) -> Text {
  @entries.map(entry => "{entry.record.station.code}{entry.number}").join(" ")
}

test "each station's records are numbered by themselves" {
  ring = ring_with(5, "A B A A B")
  expect ring.contents() == "A10 B10 A11 A12 B11"
  expect ring.span(station("A")) == Span { oldest: 10, next: 13 }
  expect ring.span(station("C")) == Span { oldest: 10, next: 10 }
}

test "the newest record overwrites the oldest" {
  ring = ring_with(3, "A B A A B")
  expect ring.contents() == "A11 A12 B11"
  expect ring.entries[0].record == record("A", "BHZ", 2)
  expect (ring.oldest_position, ring.next_position()) == (2, 5)
  expect ring.span(station("B")) == Span { oldest: 11, next: 12 }
}

test "a station's numbering carries on after all its records are overwritten" {
  expect ring_with(1, "A A B A").contents() == "A12"
}

test "a station can continue from an earlier run's number, but not against its buffered records" {
  var ring = ring_with(3, "A")
  expect ring.continue_at(station("B"), 50) and ring.continue_at(station("A"), 11)
  expect not ring.continue_at(station("A"), 12)
  expect ring.add(record("B", "BHZ", 1)) and ring.add(record("C", "BHZ", 2))
  expect ring.contents() == "A10 B50 C10"
}

fn Ring.catalog(self) -> Text { @listed.map(found => found.code).join(" ") }

test "a station can have numbers and records without being listed" {
  var ring = ring_with(5, "A")
  expect ring.continue_at(station("B"), 50)
  ring.store(record("B", "BHZ", 1))
  expect ring.list(station("C")) and ring.list(station("A"))
  expect ring.catalog() == "A C"
  expect ring.add(record("B", "BHZ", 2))
  expect ring.catalog() == "A C B" and ring.contents() == "A10 B50 B51"
}

test "a station too many is refused, and the others carry on" {
  var ring = Ring(2, 0), next = record("A", "BHZ", 0)
  for i in 0..max_stations {
    next.station = station("{i}")
    expect ring.add(next)
  }

  expect not ring.add(record("EXTRA", "BHZ", 1)) and not ring.list(station("EXTRA"))
  expect ring.next_position() == max_stations
  expect ring.add(record("0", "BHZ", 2))
}

type Small = Int where 1 <= it <= 8

// Each run is some records of one station, so that a station's share of the ring grows and shrinks.
test "the index finds the record that a search does" (capacity: Small, runs: List<(Bool, Small)>) {
  var ring = Ring(capacity, 10)
  for (is_a, count) in runs {
    for _ in 0..count {
      expect ring.add(record(if is_a { "A" } else { "B" }, "BHZ", 0))
    }

    entries = ring.entries.map(entry => (entry.record.station, entry.number))
    for chosen in [station("A"), station("B"), station("C")] {
      span = ring.span(chosen)
      for number in span.oldest - 1..=span.next + 1 {
        at = entries.find_where(entry => entry.0 == chosen and entry.1 >= number) else entries.size
        expect ring.find(chosen, number) == ring.oldest_position + at
      }
    }
  }
}
