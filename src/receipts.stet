// The replies to one feed's SYNC lines. They're written by a task of their own, and only counted
// until then, so a feed's records are read whether or not it reads its replies.
import net
import tasks
import ./buffer { Buffer }
import ./folder_checks { FolderChecks }

const max_replies_per_write = 1000

// How long a feed whose input has ended may take to read its last replies.
const last_replies_timeout = 60s

pub shared port Receipts = Owed { add, due, pay, notify }

// `count` replies may be sent once the buffer's next position is `position`, and the folder has
// passed the check numbered `check` (folder_checks.stet says why).
pub data Due { count: Int = 0, position: Int = 0, check: Int = 0 }

pub type Owed { unpaid: Due = Due {}, changed: tasks.Notify }

pub fn Owed.new() -> Owed { Owed { changed: tasks.Notify.new() } }

// Owes `count` more replies, for all the records that have been taken so far.
pub fn owe(count: Int) {
  Receipts.add(count, Buffer.taken_position(), FolderChecks.ask())
}

// Sends each reply once its records are in the buffer, until it's canceled.
pub fn send(socket: net.Conn) {
  claim before write_replies(_, count) {
    last Receipts.due returned due
      and count == due.count
      and last buffer.wait_for(due.position) returned true
      and last folder_checks.wait_for(due.check) returned true
  }

  changed = Receipts.notify()
  while changed.wait_until(forever, () => Receipts.due().count > 0) and tasks.yield_now() {
    due = Receipts.due()
    if not buffer.wait_for(due.position) or not folder_checks.wait_for(due.check) { return }
    write_replies(socket, due.count)
    Receipts.pay(due.count)
  }
}

// If the feed has gone, its replies are dropped, and what it sent is still read.
fn write_replies(socket: net.Conn, count: Int) {
  for done in 0..count by max_replies_per_write {
    replies = "OK\n".repeat(min(count - done, max_replies_per_write))
    if tasks.idle_write_timeout(forever, () => Net.write(socket, replies)) is not :sent { return }
    if not tasks.yield_now() { return }
  }
}

// Waits for `send` to write what's owed.
pub fn finish() {
  if buffer.wait_for(Receipts.due().position) {
    _ = Receipts.notify().wait_until(last_replies_timeout, () => Receipts.due().count == 0)
  }
}

pub fn Owed.add(edit self, count: Int, position: Int, check: Int) {
  @unpaid = Due { count: @unpaid.count + count, position, check }
  @changed.wake_all()
}

pub fn Owed.due(self) -> Due { @unpaid }

pub fn Owed.pay(edit self, count: Int) {
  @unpaid.count -= count
  @changed.wake_all()
}

pub fn Owed.notify(self) -> tasks.Notify { @changed }
