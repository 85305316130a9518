// The one ring that the feed and all clients share. No other task runs during one of these calls.
import tasks
import ./label { Station }
import ./ring { Record, Ring, Span }

pub const record_added = tasks.Notify.new()

pub shared port Buffer = SharedRing { add, stations }

pub data SharedRing { ring: Ring }

pub fn SharedRing.add(edit self, take record: Record) -> Bool {
  is_added = @ring.add(record)
  if is_added { record_added.wake_all() }
  is_added
}

// Returns every station that has been fed, in the order of their first records.
pub fn SharedRing.stations(self) -> List<(Station, Span)> {
  @ring.spans.map((station, span) => (station, span))
}
