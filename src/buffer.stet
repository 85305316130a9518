// The records that the feeds and all clients share. Clients see only those in the ring. With a data
// folder, a record first waits in the backlog until it's saved. The two are kept together so that
// it moves from one to the other in a single call, and no other task runs during one of these
// calls.
import tasks
import ./backlog { Backlog }
import ./label { Station }
import ./reader { Batch, Reader }
import ./ring { Entry, Record, Ring, Span }

// How many records a client looks at before the other tasks get a turn.
pub const batch_size = 256

// A record has gone into the ring.
pub const record_added = tasks.Notify.new()

// The saver has a record to save, or the folder to check.
pub const saver_needed = tasks.Notify.new()

// A record in the backlog has been saved, and can be released into the ring.
pub const record_saved = tasks.Notify.new()

pub shared port Buffer = SharedRing {
  // Taking records
  add,
  capacity,
  taken_position,
  // Reading the ring
  read,
  next_position,
  span,
  stations,
  // Saving the backlog, and releasing it into the ring
  has_unsaved,
  unsaved,
  mark_saved,
  has_saved,
  release,
}

// Returns true if there's more for a client that has read up to `position`.
pub fn has_more(position: Int) -> Bool { position < Buffer.next_position() }

// Waits until the buffer has had every record before `position`. Returns false if it's canceled.
pub fn wait_for(position: Int) -> Bool {
  claim if result {
    any Buffer.next_position returned next { next >= position }
  }

  record_added.wait_until(forever, () => Buffer.next_position() >= position)
}

// There's a backlog only if there's a data folder.
pub type SharedRing { ring: Ring, backlog: Backlog? = none }
  claim if @backlog is some(backlog) { backlog.follows(@ring) }

pub fn SharedRing.new(take ring: Ring, is_saving: Bool) -> SharedRing {
  claim identical(result.ring, old ring) and (result.backlog is not none) == is_saving

  backlog = if is_saving { Backlog(ring) } else { none }
  SharedRing { ring, backlog }
}

pub fn SharedRing.add(edit self, take record: Record) -> Bool {
  claim if old @backlog is not none { identical(@ring, old @ring) }

  if edit @backlog is some(backlog) {
    is_taken = backlog.add(record)
    saver_needed.wake_all()
    return is_taken
  }

  is_added = @ring.add(record)
  if is_added { record_added.wake_all() }
  is_added
}

pub fn SharedRing.capacity(self) -> Int { @ring.capacity }

// Returns what the next position will be once the backlog is in the buffer.
pub fn SharedRing.taken_position(self) -> Int { @ring.next_position() + (@backlog?.size() else 0) }

pub fn SharedRing.read(self, edit reader: Reader) -> Batch {
  // However large the buffer is, a client's first read takes it to a record that it hasn't had.
  claim if (old reader).position == 0 and (old reader).is_in_step(@ring) {
    reader.is_at_its_next_record(@ring)
  }

  // Skipping costs a lookup for each of the client's stations, so it's only done once.
  is_first = reader.position == 0
  batch = reader.read(@ring, batch_size)
  if is_first { reader.skip_ahead(@ring) }
  batch
}

pub fn SharedRing.next_position(self) -> Int { @ring.next_position() }

pub fn SharedRing.span(self, station: Station) -> Span { @ring.span(station) }

// Returns the listed stations, in order.
pub fn SharedRing.stations(self) -> List<(Station, Span)> {
  @ring.listed.map(station => (station, @ring.span(station)))
}

pub fn SharedRing.has_unsaved(self) -> Bool { @backlog is some(backlog) and backlog.has_unsaved() }

pub fn SharedRing.unsaved(self, limit: Size) -> List<Entry> { @backlog?.unsaved(limit) else [] }

pub fn SharedRing.mark_saved(edit self, count: Size) {
  if edit @backlog is some(backlog) { backlog.mark_saved(count) }
  record_saved.wake_all()
}

pub fn SharedRing.has_saved(self) -> Bool { @backlog is some(backlog) and backlog.saved > 0 }

// Moves the oldest saved record into the buffer. Returns false if there's none.
pub fn SharedRing.release(edit self) -> Bool {
  claim if old @backlog is some(waiting) and waiting.saved > 0 {
    result and @ring.entries.items().last() == waiting.queue.entries.items()[0]
  } else {
    not result and identical(@ring, old @ring)
  }

  edit backlog = @backlog else return false
  is_released = backlog.release(edit @ring)
  if is_released { record_added.wake_all() }
  is_released
}
