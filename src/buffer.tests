import ./reader { Subscription }
import ./samples { record, station }

test "a client that missed one record doesn't have to look through the whole buffer for it" {
  var ring = Ring(10_000, 0)
  for id in 0..10_000 { expect ring.add(record("A", "BHZ", id)) }

  buffer = SharedRing { ring }
  var reader = Reader(Map.of_pairs([(station("A"), Subscription { selectors: [], start: 9999 })]))
  entries = buffer.read(edit reader).entries + buffer.read(edit reader).entries
  expect entries.map(entry => entry.number) == [9999]
}
