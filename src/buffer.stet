// The one ring that the feed and all clients share. No other task runs during one of these calls.
import tasks
import ./label { Station }
import ./reader { Batch, Reader }
import ./ring { Record, Ring, Span }

// How many records a client looks at before the other tasks get a turn.
pub const batch_size = 256

pub const record_added = tasks.Notify.new()

pub shared port Buffer = SharedRing { add, span, stations, read, next_position, has_more }

// Waits until the buffer has had every record before `position`. Returns false if it's canceled.
pub fn wait_for(position: Int) -> Bool {
  record_added.wait_until(forever, () => Buffer.next_position() >= position)
}

pub data SharedRing { ring: Ring }

pub fn SharedRing.add(edit self, take record: Record) -> Bool {
  is_added = @ring.add(record)
  if is_added { record_added.wake_all() }
  is_added
}

pub fn SharedRing.span(self, station: Station) -> Span { @ring.span(station) }

pub fn SharedRing.read(self, edit reader: Reader) -> Batch {
  // However large the buffer is, a client's first read takes it to a record that it hasn't had.
  claim if (old reader).position == 0 and (old reader).is_in_step(@ring) {
    reader.is_at_its_next_record(@ring)
  }

  // Skipping costs a lookup for each of the client's stations, so it's only done once.
  is_first = reader.position == 0
  batch = reader.read(@ring, batch_size)
  if is_first { reader.skip_ahead(@ring) }
  batch
}

pub fn SharedRing.next_position(self) -> Int { @ring.next_position() }

pub fn SharedRing.has_more(self, position: Int) -> Bool { position < @ring.next_position() }

// Returns every station that has been fed, in the order of their first records.
pub fn SharedRing.stations(self) -> List<(Station, Span)> {
  @ring.spans.map((station, span) => (station, span))
}
