// The records that have been taken but aren't in the buffer yet. They're numbered as they're taken,
// and wait here until they're saved, so a client never learns of one that a crash could take back.
must only panic explicitly  // A panic while the shared ring is being changed would end the server.

import ./label { Station }
import ./ring { Entry, Record, Ring }

pub type Backlog {
  // The writers wait long before this could overwrite anything.
  pub readonly queue: Ring,
  // How many of the oldest are saved.
  pub readonly saved: Size = 0,
}
  claim @saved <= @queue.entries.size

// Returns true if each station's numbers go on from those in `buffered`.
pub spec fn Backlog.follows(self, buffered: Ring) -> Bool {
  every station: Station { @queue.span(station).oldest == buffered.span(station).next }
}

pub fn Backlog.new(buffered: Ring) -> Backlog {
  claim result.follows(buffered) and result.queue.entries.is_empty()

  Backlog { queue: buffered.sequel() }
}

pub fn Backlog.size(self) -> Size { @queue.entries.size }

pub fn Backlog.has_unsaved(self) -> Bool { @saved < @size() }

// Returns false, and changes nothing, if the record's station would be one too many.
pub fn Backlog.add(edit self, take record: Record) -> Bool {
  claim @saved == old @saved
  claim every buffered: Ring {
    if (old self).follows(buffered) { @follows(buffered) }
  }

  claim @queue.entries.items()
    == (old @queue).entries.items()
      + if result {
        [Entry { number: (old @queue).span(old record.station).next, record: old record }]
      } else {
        []
      }

  if @size() == @queue.capacity { panic("a writer didn't wait for the disk") }
  @queue.add(record)
}

// Returns the oldest records that aren't saved, up to `limit` of them.
pub fn Backlog.unsaved(self, limit: Size) -> List<Entry> {
  claim result == @queue.entries.items()[@saved..min(@saved + limit, @size())]

  var entries = List<Entry>()
  for i in @saved..min(@saved + limit, @size()) { entries.push(@queue.entries[i]) }
  entries
}

pub fn Backlog.mark_saved(edit self, count: Size) {
  claim @saved == old @saved + count and identical(@queue, old @queue)

  if count > @size() - @saved { panic("more records were saved than taken") }
  @saved += count
}

// Moves the oldest record into `buffered`, if it's saved. Returns false if it isn't.
pub fn Backlog.release(edit self, edit buffered: Ring) -> Bool {
  claim result == (old @saved > 0)
  claim if not result {
    identical(self, old self) and identical(buffered, old buffered)
  }

  claim if result {
    @saved == old @saved - 1 and @queue.entries.items() == (old @queue).entries.items()[1..]
  }

  // Clients get the record that was saved, under the number that was saved with it.
  claim if (old self).follows(old buffered) {
    @follows(buffered)
      and (not result or buffered.entries.items().last() == (old @queue).entries.items()[0])
  }

  if @saved == 0 { return false }
  @saved -= 1
  entry = @queue.take_oldest() else panic("a saved record is in the queue")
  if not buffered.add(entry.record) { panic("the queue has all of the buffer's stations") }
  true
}
