// Runs a client through any mix of records, reads and dropped connections, beside a model that
// keeps every record ever fed. Like a real client, this one knows only what its packets said.
import ./packet
import ./reader { Reader }
import ./ring { Ring }
import ./samples { record, station }
import ./selector as selectors

// The client wants BHZ from stations A and B.
const codes = ["A", "B", "C"]

type Few = Int where 1 <= it <= 4
type StationIndex = Int where 0 <= it < 3
type Step = feed(StationIndex, is_vertical: Bool) | read(limit: Few) | skip_ahead | reconnect

// A record's id is its place in the list of all that were fed.
data Fed { station: StationIndex, is_vertical: Bool }

fn connect(ring: Ring, resume_at: [Sequence]) -> Reader {
  var request = Request()
  for i, sequence in resume_at {
    chosen = station(codes[i])
    expect request.choose_station(chosen, ring.span(chosen))
    expect request.select(selectors.parse("BHZ") else panic("not a selector"))
    expect request.start(:real_time, sequence, ring.span(chosen))
  }

  request.into_reader()
}

test "nothing buffered is skipped or repeated, and every loss is reported as a gap" (
  capacity: Few,
  before_wrap: Few,
  steps: List<Step>,
) {
  first: Sequence = 0x1000000 - before_wrap
  var ring = Ring(capacity, first), resume_at: List<Sequence> = [first, first]
  var reader = connect(ring, resume_at)
  var fed = List<Fed>(), next_id = 0
  for step in steps + [:read(4)] {
    match step {
      :feed(index, is_vertical) => {
        expect ring.add(record(codes[index], if is_vertical { "BHZ" } else { "BHN" }, fed.size))
        fed.push(Fed { station: index, is_vertical })
      }
      :reconnect => reader = connect(ring, resume_at)
      :skip_ahead => reader.skip_ahead(ring)
      :read(limit) => {
        batch = reader.read(ring, limit)
        oldest_id = max(fed.size - capacity, 0)
        for id in next_id..oldest_id {
          if fed[id].is_wanted() {
            expect batch.gaps.any(gap => gap.station.code == codes[fed[id].station])
          }
        }

        // Each packet has to be the first wanted record that's buffered and hasn't been received.
        next_id = max(next_id, oldest_id)
        for bytes in packet.data_packets(batch.entries).chunks(520) {
          id = next_id + (fed[next_id..].find_where(Fed.is_wanted) else panic("a packet too many"))
          seen = (first + fed[..id].count(other => other.station == fed[id].station)) % 0x1000000
          expect bytes == concat(["SL", seen.hex(6).upper_ascii(), samples.payload(id)])
          resume_at[fed[id].station] = (seen + 1) % 0x1000000
          next_id = id + 1
        }

        if limit >= capacity { expect not fed[next_id..].any(Fed.is_wanted) }
      }
    }
  }
}

fn Fed.is_wanted(self) -> Bool { @station < 2 and @is_vertical }

test "a client may choose as many stations as the server can have" {
  var request = Request()
  span = Span { oldest: 0, next: 0 }
  for i in 0..ring.max_stations { expect request.choose_station(station("{i}"), span) }

  expect not request.choose_station(station("EXTRA"), span) and not request.clear_selectors()
  expect request.choose_station(station("0"), span)
}
