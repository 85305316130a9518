import ./samples { record, station }

fn describe(entries: [Entry]) -> Text {
  entries.map(entry => "{entry.record.station.code}{entry.number}").join(" ")
}

test "only saved records reach the buffer, in order and under the numbers that were saved" {
  var buffered = Ring(3, 10)
  expect buffered.continue_at(station("A"), 50) and buffered.add(record("A", "BHZ", 0))
  var backlog = Backlog(buffered)
  for code in ["B", "A", "B"] { expect backlog.add(record(code, "BHZ", 1)) }

  expect not backlog.release(edit buffered)
  expect describe(backlog.unsaved(2)) == "B10 A51"
  backlog.mark_saved(2)
  expect describe(backlog.unsaved(2)) == "B11"
  expect backlog.release(edit buffered) and backlog.release(edit buffered)
  expect not backlog.release(edit buffered)
  expect describe(buffered.entries.map(entry => entry)) == "A50 B10 A51"
}

test "the limit on stations counts both the buffer's and those that are waiting" {
  var buffered = Ring(3, 0)
  for i in 1..ring.max_stations { expect buffered.list(station("{i}")) }

  var backlog = Backlog(buffered)
  expect backlog.add(record("LAST", "BHZ", 0)) and not backlog.add(record("EXTRA", "BHZ", 0))
  expect backlog.add(record("1", "BHZ", 0))
}
