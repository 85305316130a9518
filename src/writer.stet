// Adds records to the buffer at a pace that a prompt client can keep up with.
import tasks
import ./buffer { Buffer }
import ./ring { Record }

// In a burst, a writer stops to let the clients run once it has added this many records, or all the
// writers together have added the second number. After that, each may add one more in that turn.
const records_per_turn = 32
pub const records_per_turn_of_all = 128

pub type Writer { count: Int = 0, paused_at: Int = 0 }

pub fn Writer.new() -> Writer { Writer {} }

// Returns false if the record's station would be one too many.
pub fn Writer.add(edit self, take record: Record) -> Bool {
  if not Buffer.add(record) { return false }

  @count += 1
  position = Buffer.next_position()
  if @count == records_per_turn or position - @paused_at >= records_per_turn_of_all {
    @count = 0
    @paused_at = position
    _ = tasks.sleep(0s)
  }

  true
}
