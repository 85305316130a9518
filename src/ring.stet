// The ring buffer, which holds the newest records of all stations in the order of their arrival.
import ./label { Station, Stream }
import ./sequence { Sequence }

pub const record_size = 512
pub const max_stations = 10_000

// This is well under the count of sequence numbers, so no two buffered records of a station share
// one.
const max_capacity = 4_000_000

pub type Capacity = Int where 1 <= it <= max_capacity
pub type Payload = List<u8> where it.size == record_size

pub data Record { station: Station, stream: Stream, payload: Payload }

// A record with its number, which is one more than that of its station's previous record.
pub data Entry { number: Int, record: Record }

// The numbers of a station's buffered records, from `oldest` up to but not including `next`.
pub data Span { oldest: Int, next: Int }

// Returns the number of the record that a client means by `requested`, or of the next to arrive if
// it gave none. Comparing sequence numbers would go wrong where they wrap around, so this counts
// back from the newest. One that isn't buffered comes out below `oldest`.
pub fn Span.resolve(self, requested: Sequence?) -> Int {
  sequence.latest_number(requested else return @next, @next)
}

// A record's position counts the records of all stations that arrived before it.
pub type Ring {
  pub readonly capacity: Capacity,
  first_number: Sequence,
  pub readonly entries: Deque<Entry> = Deque(),
  pub readonly oldest_position: Int = 0,
  // A station stays here after its last record is overwritten, so that its numbering carries on.
  pub readonly spans: Map<Station, Span> = Map(),
}

pub fn Ring.new(capacity: Capacity, first_number: Sequence) -> Ring {
  Ring { capacity, first_number }
}

pub fn Ring.next_position(self) -> Int { @oldest_position + @entries.size }

pub fn Ring.span(self, station: Station) -> Span {
  @spans.get(station) else Span { oldest: @first_number, next: @first_number }
}

// Adds a record, which overwrites the oldest if the ring is full. Returns false, and changes
// nothing, if its station would be one too many.
pub fn Ring.add(edit self, take record: Record) -> Bool {
  if @spans.size >= max_stations and not @spans.has(record.station) { return false }
  if @entries.size == @capacity { @drop_oldest() }
  span = @span(record.station)
  @spans[record.station] = Span { ..span, next: span.next + 1 }
  @entries.push_back(Entry { number: span.next, record })
  true
}

fn Ring.drop_oldest(edit self) {
  entry = @entries.pop_front() else return
  span = @span(entry.record.station)
  @spans[entry.record.station] = Span { ..span, oldest: span.oldest + 1 }
  @oldest_position += 1
}
