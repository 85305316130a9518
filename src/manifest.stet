// What a data folder holds. Here a record's position counts all that the folder has ever taken
// before it. The records are in segments, which are files of `segment_size` positions each.
import bytes { Bytes }
import ./label { Station }
import ./ring { Capacity, Ring }

pub type SegmentSize = Int where it >= 1

pub data Manifest {
  folder_id: u32,  // This goes into each checksum, so another folder's file doesn't pass for ours.
  segment_size: SegmentSize,
  capacity: Capacity,
  // The buffer's records are those from `oldest` up to but not including `next`.
  oldest: Size = 0,
  next: Size = 0,
  // Each station that has ever been forgotten, with its next number as of the last time. It goes on
  // from there if it's fed again, since a client may still hold one of its old numbers.
  forgotten: Map<Station, Size> = Map(),
}

pub Manifest is Bytes

pub fn Manifest.count(self) -> Int { @next - @oldest }

pub fn Manifest.resize(edit self, capacity: Capacity) {
  // It keeps the newest records that fit, and never brings one back.
  claim @count() == min((old self).count(), capacity) and @oldest >= old @oldest
  claim self == Manifest { ..old self, capacity, oldest: @oldest }

  @capacity = capacity
  @oldest = max(@oldest, @next - capacity)
}

pub fn Manifest.extend(edit self, count: Size) {
  // A record is only given up to make room for a newer one.
  claim @next == old @next + count and @count() == min((old self).count() + count, @capacity)
  claim self == Manifest { ..old self, oldest: @oldest, next: @next }

  @next += count
  @resize(@capacity)
}

// Unlists stations in `ring`, and notes that for later starts. Returns those that were listed.
pub fn Manifest.forget(edit self, edit ring: Ring, stations: Set<Station>) -> Set<Station> {
  claim every station: Station {
    result.has(station) == (stations.has(station) and (old ring).listed.has(station))
  }

  // No record or number changes, and the other stations stay listed in their order.
  claim ring.listed.keys() == (old ring).listed.keys().filter(station => not stations.has(station))
  claim identical(ring.entries, (old ring).entries) and identical(ring.spans, (old ring).spans)
  claim identical(self, Manifest { ..old self, forgotten: @forgotten })

  // This covers all the records that those stations have had, and none that they'll have.
  claim every station in result { @forgotten.get(station) == ring.span(station).next }
  claim every station: Station {
    every number: Int {
      @has_forgotten(station, number)
        == if result.has(station) {
          number < ring.span(station).next
        } else {
          (old self).has_forgotten(station, number)
        }
    }
  }

  found = ring.unlist(stations)
  for station in found { @forgotten[station] = ring.span(station).next }
  found
}

// Returns true if the station has been forgotten since it had the record numbered `number`.
pub fn Manifest.has_forgotten(self, station: Station, number: Int) -> Bool {
  @forgotten.get(station) is some(next) and number < next
}

pub fn Manifest.segment_of(self, position: Size) -> Size { position / @segment_size }

// Returns the segment of the oldest record. Those before it aren't needed.
pub fn Manifest.first_segment(self) -> Size {
  claim result * @segment_size <= @oldest < (result + 1) * @segment_size

  @segment_of(@oldest)
}

// Returns the segment after the newest record's.
pub fn Manifest.segments_end(self) -> Size { @next.ceil_div(@segment_size) }

// Returns true if the next record will begin a segment.
pub fn Manifest.is_between_segments(self) -> Bool { @next % @segment_size == 0 }

// Returns how many more records the segment that's being filled has room for.
pub fn Manifest.room(self) -> Size { @segment_size - @next % @segment_size }
