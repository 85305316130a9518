// Adds records to the buffer at a pace that a prompt client can keep up with.
import tasks
import ./buffer { Buffer }
import ./ring { Record }

// In a burst, a writer stops to let the clients run once it has added this many records, or all the
// writers together have added the second number. After that, each may add one more in that turn.
const records_per_turn = 32
pub const records_per_turn_of_all = 128

// The most records that may be on their way through the disk.
const max_backlog = 4096

pub type Writer { count: Int = 0, paused_at: Int = 0 }

pub fn Writer.new() -> Writer { Writer {} }

// Returns false if the record's station would be one too many.
pub fn Writer.add(edit self, take record: Record) -> Bool {
  if not Buffer.add(record) { return false }

  // What's saved together arrives together, so that mustn't be more than the buffer holds.
  limit = Buffer.capacity().clamp(buffer.batch_size, max_backlog)
  _ = buffer.wait_for(Buffer.taken_position() - limit + 1)

  @count += 1
  position = Buffer.next_position()
  if @count == records_per_turn or position - @paused_at >= records_per_turn_of_all {
    @count = 0
    @paused_at = position
    _ = tasks.sleep(0s)
  }

  true
}

// Moves records from the backlog into the buffer as they're saved, until it's canceled.
pub fn release_records() {
  per_turn = min(Buffer.capacity().ceil_div(2), records_per_turn_of_all)
  while buffer.record_saved.wait_until(forever, () => Buffer.has_saved()) {
    for _ in 0..per_turn {
      if not Buffer.release() { break }
    }

    if tasks.sleep(0s) is not :woke { return }
  }
}
