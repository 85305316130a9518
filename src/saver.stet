// Takes records from the backlog to the disk, and then into the buffer.
import tasks
import ./buffer { Buffer }
import ./folder { Folder }
import ./folder_checks { FolderChecks }
import ./writer

// Runs `serve`, and returns once all the records that it took are saved.
pub fn run(edit folder: Folder, serve: concurrent fn()) {
  tasks.cancel_when(
    () => save_records(edit folder) catch e {
      Log.line("can't save records: {e}")
      tasks.quit(1)
    },
    () => tasks.cancel_when(() => {
      serve()
      _ = buffer.wait_for(Buffer.taken_position())
    }, writer.release_records),
  )
}

// Each write has what was taken during the one before, so a burst shares its syncs.
pub fn save_records(edit folder: Folder) {
  // Records count as saved only once they've been appended, and each is appended once.
  claim before Folder.append(_, entries) {
    last Buffer.unsaved returned taken
      and taken == entries
      and Folder.append.calls.size == Buffer.mark_saved.calls.size
  }

  claim before Buffer.mark_saved(count) {
    last Folder.append(_, entries) returned _
      and count == entries.size
      and Folder.append.calls.size == Buffer.mark_saved.calls.size + 1
  }

  while buffer.saver_needed.wait_until(forever, has_work) {
    // This is noted first, since a check counts only for those who asked before it began.
    check = FolderChecks.due()
    if Buffer.has_unsaved() {
      entries = Buffer.unsaved(folder.manifest.room())
      folder.append(entries)  // This checks the folder too.
      Buffer.mark_saved(entries.size)
    } else {
      folder.check()
    }

    if check is some(passed) { FolderChecks.mark_passed(passed) }
  }
}

fn has_work() -> Bool { Buffer.has_unsaved() or FolderChecks.due() is not none }
