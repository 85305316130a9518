// An OK promises that a feed's records would survive a restart. That's untrue if the folder has
// been cut or swapped since they were saved, so a SYNC is only answered after a fresh check of it.
//
// A save ends with such a check, so a SYNC that comes while records are unsaved only has to wait
// for those. Any other SYNC asks the saver for a check. One that's already running may have looked
// too early to count, so the requests are numbered:
// 1. The feed calls `ask`, which gives it a number (receipts.owe).
// 2. The saver notes the latest number by `due`, checks the folder, and then calls `mark_passed`
//    with the number that it noted. If the check fails, the server exits (saver.save_records).
// 3. The feed's `wait_for` returns, and it's sent its OK (receipts.send).
import tasks
import ./buffer { Buffer }

const check_passed = tasks.Notify.new()

pub shared port FolderChecks = Checks { ask, due, mark_passed, has_passed }

// Without a folder the numbers stay at zero, so nothing waits.
pub type Checks { has_folder: Bool, asked: Int = 0, passed: Int = 0 }

pub fn Checks.new(has_folder: Bool) -> Checks { Checks { has_folder } }

// Waits until the check with this number has passed. Returns false if it's canceled.
pub fn wait_for(check: Int) -> Bool {
  check_passed.wait_until(forever, () => FolderChecks.has_passed(check))
}

// Returns the number that a SYNC which comes now has to wait for.
pub fn Checks.ask(edit self) -> Int {
  if @has_folder and not Buffer.has_unsaved() {
    @asked += 1
    buffer.saver_needed.wake_all()
  }

  @asked
}

// Returns the latest number, unless that check has passed.
pub fn Checks.due(self) -> Int? {
  if @has_passed(@asked) { none } else { @asked }
}

pub fn Checks.mark_passed(edit self, check: Int) {
  @passed = check
  check_passed.wake_all()
}

pub fn Checks.has_passed(self, check: Int) -> Bool { check <= @passed }
