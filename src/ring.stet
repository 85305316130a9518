// The ring buffer, which holds the newest records of all stations in the order of their arrival.
must only panic explicitly  // A panic while the shared ring is being changed would end the server.

import ./label { Station, Stream }
import ./positions { Positions }
import ./sequence { Sequence }

pub const record_size = 512
pub const max_stations = 10_000
pub const default_capacity = 100_000

// This is well under the count of sequence numbers, so no two buffered records of a station share
// one.
const max_capacity = 4_000_000

pub type Capacity = Int where 1 <= it <= max_capacity
pub type Payload = List<u8> where it.size == record_size

pub data Record { station: Station, stream: Stream, payload: Payload }

// A record with its number, which is one more than that of its station's previous record.
pub data Entry { number: Int, record: Record }

// The numbers of a station's buffered records, from `oldest` up to but not including `next`.
pub data Span { oldest: Size, next: Size }

// Returns the number of the record that a client means by `requested`, or of the next to arrive if
// it gave none. Comparing sequence numbers would go wrong where they wrap around, so this counts
// back from the newest. One that isn't buffered comes out below `oldest`.
pub fn Span.resolve(self, requested: Sequence?) -> Int {
  sequence.latest_number(requested else return @next, @next)
}

// A record's position counts the records of all stations that arrived before it.
pub type Ring {
  pub readonly capacity: Capacity,
  first_number: Sequence,
  pub readonly entries: Deque<Entry> = Deque(),
  pub readonly oldest_position: Size = 0,
  // A station stays here for good, even if it's unlisted, so that its numbering carries on.
  pub readonly spans: Map<Station, Span> = Map(),
  // The stations that clients are told of and that count toward the limit, in order.
  pub readonly listed: Set<Station> = Set(),
  // This lets a client resume without looking through the other stations' records.
  index: Map<Station, Positions> = Map(),
}
  claim @entries.size <= @capacity
  claim is_numbered(@entries.items(), @spans)

// Each station's records are numbered in order, with none left out, and they fill its span.
spec fn is_numbered(entries: [Entry], spans: Map<Station, Span>) -> Bool {
  (every i, entry in entries {
    station = entry.record.station
    spans.has(station) and entry.number == spans[station].oldest + count_of(entries[..i], station)
  }) and every station, span in spans { span.next == span.oldest + count_of(entries, station) }
}

spec fn count_of(entries: [Entry], station: Station) -> Int {
  entries.count(entry => entry.record.station == station)
}

pub fn Ring.new(capacity: Capacity, first_number: Sequence) -> Ring {
  claim result.capacity == capacity and result.next_position() == 0
  claim every station: Station { result.span(station).next == first_number }

  Ring { capacity, first_number }
}

pub fn Ring.next_position(self) -> Int { @oldest_position + @entries.size }

pub fn Ring.span(self, station: Station) -> Span {
  claim result.next - result.oldest == count_of(@entries.items(), station)

  @spans.get(station) else Span { oldest: @first_number, next: @first_number }
}

// Returns the position of the station's first buffered record from `number` on, or else the next
// position.
pub fn Ring.find(self, station: Station, number: Int) -> Int {
  spec entries = @entries.items()
  spec at = result - @oldest_position
  claim 0 <= at <= entries.size
  claim at == entries.size
    or (entries[at].record.station == station and entries[at].number >= number)
  claim every entry in entries[..at] { entry.record.station != station or entry.number < number }

  proof numbers_rise(self)
  span = @span(station)
  first = max(number, span.oldest)
  if first >= span.next { return @next_position() }

  // The index isn't proved, so its answer is checked.
  position =
    @index.get(station)?.queue.get(first - span.oldest) else panic("a record isn't indexed")
  if not (@oldest_position <= position < @next_position()) { panic("the index is out of date") }
  entry = @entries[position - @oldest_position]
  if entry.record.station != station or entry.number != first { panic("the index is wrong") }
  position
}

// Lists a record's station, and stores the record. Returns false, and changes nothing, if its
// station would be one too many.
pub fn Ring.add(edit self, take record: Record) -> Bool {
  claim result == (old @listed.size < max_stations or (old @listed).has(old record.station))
  claim if not result { identical(self, old self) }
  claim if result { lists_last(old @listed, @listed, old record.station) }

  // Only the oldest record is ever lost, and only when there's no room.
  spec dropped = if (old @entries).size == old @capacity { 1 } else { 0 }
  claim if result {
    added = Entry { number: (old self).span(old record.station).next, record: old record }
    @entries.items() == (old @entries).items()[dropped..] + [added]
      and @oldest_position == old @oldest_position + dropped
  }

  // A station's numbering only moves on with its own records.
  claim every station: Station {
    @span(station).next
      == (old self).span(station).next + Int(result and station == old record.station)
  }

  if not @list(record.station) { return false }
  @store(record)
  true
}

// Lists a station after the others, unless it's listed already. Returns false, and changes nothing,
// if it would be one too many.
pub fn Ring.list(edit self, station: Station) -> Bool {
  claim result == (old @listed.size < max_stations or (old @listed).has(station))
  claim if not result { identical(self, old self) }
  claim if result { lists_last(old @listed, @listed, station) }
  claim identical(self, Ring { ..old self, listed: @listed })

  if @listed.size >= max_stations { return @listed.has(station) }
  @listed.add(station)
  true
}

// Returns true if `after` is `before`, with the station at its end unless it was there already.
spec fn lists_last(before: Set<Station>, after: Set<Station>, station: Station) -> Bool {
  after.keys() == before.keys() + if before.has(station) { [] } else { [station] }
}

// Takes stations off the list, and returns those that were on it.
pub fn Ring.unlist(edit self, stations: Set<Station>) -> Set<Station> {
  claim identical(self, Ring { ..old self, listed: @listed })

  found = stations.intersection(@listed)
  @listed.retain(station => not stations.has(station))
  found
}

// Numbers a record, which overwrites the oldest if the ring is full. This doesn't list its station.
pub fn Ring.store(edit self, take record: Record) {
  if @entries.size == @capacity { _ = @take_oldest() }
  span = @span(record.station)
  next = Size.of(span.next + 1) else panic("no station is fed 2^56 records")
  @spans[record.station] = Span { ..span, next }
  @index.get_or_insert(record.station, Positions()).add(@oldest_position + @entries.size)
  @entries.push_back(Entry { number: span.next, record })
}

// Makes `number` the station's next, as it was in an earlier run. Returns false, and changes
// nothing, if that wouldn't follow its buffered records. This doesn't list the station.
pub fn Ring.continue_at(edit self, station: Station, number: Size) -> Bool {
  spec span = (old self).span(station)
  claim result == (span.next == number or span.oldest == span.next)
  claim if result { @span(station).next == number } else { identical(self, old self) }
  claim identical(self, Ring { ..old self, spans: @spans })
  claim every other: Station { other == station or @span(other) == (old self).span(other) }

  known = @spans.get(station)
  if known is some(found) and found.oldest < found.next { return found.next == number }
  @spans[station] = Span { oldest: number, next: number }
  true
}

pub fn Ring.take_oldest(edit self) -> Entry? {
  entry = try @entries.pop_front()
  @spans[entry.record.station].oldest += 1
  edit positions = @index.get(entry.record.station) else panic("each buffered record is indexed")
  positions.drop_oldest()
  @oldest_position += 1
  entry
}

// Returns an empty ring of the largest size, with the same stations, whose numbers go on from here.
pub fn Ring.sequel(self) -> Ring {
  claim result.entries.is_empty()
  claim every station: Station { result.span(station).oldest == @span(station).next }

  spans = Map.of_pairs(@spans.map((station, span) => (station, Span { ..span, oldest: span.next })))
  Ring { capacity: max_capacity, first_number: @first_number, spans, listed: @listed }
}

// A client whose last record is still buffered asks for the sequence number after that record's. It
// then starts with exactly those of the station's records that arrived later.
pub proof fn resumes_after_its_last_record(ring: Ring, last: Size) {
  require last < ring.entries.size

  spec entries = ring.entries.items()
  spec station = entries[last].record.station
  spec requested = (entries[last].number + 1).floor_mod(1 << 24)
  claim every i, entry in entries {
    if entry.record.station == station {
      (entry.number >= ring.span(station).resolve(requested)) == (i > last)
    }
  }

  counts_rise(entries, station)
  prove entries[last].number < ring.span(station).next <= entries[last].number + max_capacity
}

// A client that asks for a buffered record starts with that record, even if the one before it is
// gone.
pub proof fn resumes_at_a_buffered_record(ring: Ring, at: Size) {
  require at < ring.entries.size

  spec entries = ring.entries.items()
  spec station = entries[at].record.station
  claim ring.span(station).resolve(entries[at].number.floor_mod(1 << 24)) == entries[at].number
}

// A client that asks for a number that's neither buffered nor the next to arrive starts below the
// station's span, which a reader reports as a gap. So it gets all that's buffered.
pub proof fn an_overwritten_place_is_recognized(ring: Ring, station: Station, requested: Sequence) {
  require ring.span(station).next.floor_mod(1 << 24) != requested
  require every entry in ring.entries.items() {
    entry.record.station != station or entry.number.floor_mod(1 << 24) != requested
  }

  spec span = ring.span(station)
  claim span.resolve(requested) < span.oldest
  claim every entry in ring.entries.items() {
    if entry.record.station == station { entry.number >= span.oldest }
  }

  spec entries = ring.entries.items()
  spec offset = span.resolve(requested) - span.oldest
  if 0 <= offset < count_of(entries, station) {
    spec at = index_of_nth(entries, station, offset)
    prove entries[at].number == span.resolve(requested)
  }
}

// A station's buffered records are inside its span, and their numbers rise.
pub proof fn numbers_rise(ring: Ring) {
  spec entries = ring.entries.items()
  claim every entry in entries {
    ring.span(entry.record.station).oldest <= entry.number < ring.span(entry.record.station).next
  }

  claim every i, earlier in entries {
    every j, later in entries {
      if i < j and earlier.record.station == later.record.station { earlier.number < later.number }
    }
  }

  prove every i, entry in entries {
    every j in i + 1..=entries.size {
      count_of(entries[..i], entry.record.station) < count_of(entries[..j], entry.record.station)
    }
  }
}

// A station's span is empty, or ends with the number of a buffered record.
pub proof fn spans_are_full(ring: Ring) {
  spec entries = ring.entries.items()
  claim every station, span in ring.spans {
    span.oldest == span.next or any entry in entries {
      entry.record.station == station and entry.number + 1 == span.next
    }
  }

  prove every station, span in ring.spans {
    if span.oldest < span.next {
      last = entries[index_of_nth(entries, station, span.next - span.oldest - 1)]
      last.record.station == station and last.number + 1 == span.next
    }
  }
}

proof fn counts_rise(entries: [Entry], station: Station) {
  claim every i in 0..entries.size {
    every j in i + 1..=entries.size {
      if entries[i].record.station == station {
        count_of(entries[..i], station) < count_of(entries[..j], station)
      }
    }
  }
}

// Returns the index of the station's record that has `n` of the station's others before it.
spec fn index_of_nth(entries: [Entry], station: Station, n: Int) -> Int {
  claim if 0 <= n < count_of(entries, station) {
    0 <= result < entries.size
      and entries[result].record.station == station
      and count_of(entries[..result], station) == n
  }

  if entries.size == 0 { return 0 }
  earlier = entries[..entries.size - 1]
  if n < count_of(earlier, station) { index_of_nth(earlier, station, n) } else { earlier.size }
}
