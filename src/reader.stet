// A client's place in the ring, and the choice of what it's sent. A reader keeps no records of its
// own, so a slow one costs the others nothing, and just loses what's overwritten.
import ./label { Station }
import ./ring { Entry, Ring, numbers_rise, spans_are_full }
import ./selector { Selector }

// What a client wants of one station: the records that its selectors allow, from the one numbered
// `start` on. After FETCH, they end just before the one numbered `stop`.
pub data Subscription { selectors: List<Selector>, start: Int, stop: Int? = none }

// The station's records from number `from` up to but not including `to` aren't there to be read.
pub data Gap { station: Station, from: Int, to: Int }

pub data Batch { gaps: List<Gap>, entries: List<Entry> }

pub type Reader {
  pub readonly subscriptions: Map<Station, Subscription>,
  // The position in the ring of the next record to look at.
  pub readonly position: Int = 0,
  // For each station, the number of its first record that hasn't been looked at or reported in a
  // gap.
  pub readonly progress: Map<Station, Int>,
}
  claim every station, wanted in @subscriptions {
    @progress.get(station) is some(number) and wanted.start <= number
  }

pub fn Reader.new(take subscriptions: Map<Station, Subscription>) -> Reader {
  claim every ring: Ring { result.is_in_step(ring) }
  claim result.position == 0 and identical(result.subscriptions, old subscriptions)
  claim every station, wanted in result.subscriptions {
    result.progress.get(station) == wanted.start
  }

  progress = Map.of_pairs(subscriptions.map((station, wanted) => (station, wanted.start)))
  Reader { subscriptions, progress }
}

// Returns true if `number` is in the range that the client asked for.
pub spec fn Subscription.covers(self, number: Int) -> Bool {
  @start <= number and (@stop is none or (@stop is some(stop) and number < stop))
}

pub spec fn is_wanted(subscriptions: Map<Station, Subscription>, entry: Entry) -> Bool {
  subscription = subscriptions.get(entry.record.station) else return false
  subscription.covers(entry.number)
    and selector.is_selected(subscription.selectors, entry.record.stream)
}

// Returns true if the reader's two kinds of place, `position` and `progress`, agree about the ring.
pub spec fn Reader.is_in_step(self, ring: Ring) -> Bool {
  @position <= ring.next_position()
    and (every station, wanted in @subscriptions {
      number = @progress[station]
      span = ring.span(station)
      number <= max(wanted.start, span.next)
        and (@position <= ring.oldest_position
          or span.oldest <= number
          or not wanted.covers(number))
    })
    and every i, entry in ring.entries.items() {
      station = entry.record.station
      if @subscriptions.get(station) is some(wanted) and wanted.start <= entry.number {
        (entry.number < @progress[station]) == (ring.oldest_position + i < @position)
      }
    }
}

// Returns true if the reader is up to date, or is at a record of one of its stations that isn't
// before that station's start.
pub spec fn Reader.is_at_its_next_record(self, ring: Ring) -> Bool {
  entry = ring.entries.items().get(@position - ring.oldest_position)
    else return @position == ring.next_position()
  @subscriptions.get(entry.record.station) is some(wanted) and wanted.start <= entry.number
}

// Looks at up to `limit` more of the ring's records, and returns those that the client wants.
pub fn Reader.read(edit self, ring: Ring, limit: Size) -> Batch {
  // Each batch takes up where the last left off, or else at the oldest record, and has exactly the
  // wanted records of that stretch of the ring, unchanged and in order.
  spec first = max(old @position, ring.oldest_position)
  claim @position == min(first + limit, ring.next_position())
  claim if first <= ring.next_position() {
    stretch = ring.entries.items()[first - ring.oldest_position..@position - ring.oldest_position]
    result.entries == stretch.filter(entry => is_wanted(@subscriptions, entry))
  }

  claim identical(@subscriptions, old @subscriptions)

  // Progress moves on past each of the station's records that was looked at or lost, and no other.
  claim if (old self).is_in_step(ring) { @is_in_step(ring) }
  claim every station, _ in @subscriptions { @progress[station] >= (old @progress)[station] }

  // In either mode, a gap is reported if the next record that the client asked for is gone, and
  // only then. It runs from that record to the oldest that's left.
  claim if old @position <= ring.oldest_position or (old self).is_in_step(ring) {
    every station, wanted in @subscriptions {
      from = (old @progress)[station]
      to = ring.span(station).oldest
      if wanted.covers(from) and from < to { result.gaps.has(Gap { station, from, to }) }
    }
  }

  claim every gap in result.gaps {
    @subscriptions.get(gap.station) is some(wanted)
      and wanted.covers(gap.from)
      and gap.from == (old @progress)[gap.station]
      and gap.from < gap.to == ring.span(gap.station).oldest
      and gap.to <= @progress[gap.station]
  }

  claim result.gaps.all_distinct(gap => gap.station)

  // A FETCH does end, at the latest when the whole ring has been looked at.
  claim if (old self).is_in_step(ring) and @position == ring.next_position() {
    every station, wanted in @subscriptions {
      if wanted.stop is some(stop) and stop <= ring.span(station).next {
        not wanted.covers(@progress[station])
      }
    }
  }

  // No client is sent a record that it didn't ask for.
  claim every entry in result.entries {
    @subscriptions.get(entry.record.station) is some(subscription)
      and selector.is_selected(subscription.selectors, entry.record.stream)
  }

  // A reader that's past the oldest record can't have missed any.
  gaps = if @position <= ring.oldest_position { @skip_gaps(ring) } else { [] }

  from = max(@position - ring.oldest_position, 0)
  to = min(from + limit, ring.entries.size)
  var entries = List<Entry>()
  spec skipped = @progress
  proof numbers_rise(ring)
  proof spans_are_full(ring)
  for i in from..to {
    invariant every station, _ in @subscriptions {
      @progress.has(station)
        and skipped[station] <= @progress[station] <= max(skipped[station], ring.span(station).next)
    }

    invariant every j, other in ring.entries.items() {
      station = other.record.station
      if @subscriptions.has(station) {
        (other.number < @progress[station]) == (other.number < skipped[station] or from <= j < i)
          or j < from
      }
    }

    entry = ring.entries[i]
    subscription = @subscriptions.get(entry.record.station) else continue
    if subscription.wants(entry) { entries.push(entry) }
    if edit @progress.get(entry.record.station) is some(number) {
      number = max(number, entry.number + 1)
    }
  }

  @position = ring.oldest_position + to
  Batch { gaps, entries }
}

// Moves on to the next record of any of the client's stations, without looking at those before it.
// If some may have been overwritten, it stays where it is, for a read to report that.
pub fn Reader.skip_ahead(edit self, ring: Ring) {
  claim identical(self, Reader { ..old self, position: @position }) and @position >= old @position
  claim if old @position <= ring.oldest_position { @position == old @position }
  claim if (old self).is_in_step(ring) { @is_in_step(ring) }
  claim if (old self).is_in_step(ring) and old @position > ring.oldest_position {
    @is_at_its_next_record(ring)
  }

  if @position <= ring.oldest_position { return }

  var nearest = ring.next_position()
  for station, _ in @subscriptions {
    invariant every i, entry in ring.entries.items() {
      other = entry.record.station
      if @subscriptions.has(other) and not _rest.has(other) and ring.oldest_position + i < nearest {
        entry.number < @progress[other]
      }
    }

    nearest = min(nearest, ring.find(station, @progress[station]))
  }

  @position = max(@position, nearest)
}

fn Subscription.wants(self, entry: Entry) -> Bool {
  entry.number >= @start
    and not @has_stopped_at(entry.number)
    and selector.allows(@selectors, entry.record.stream)
}

fn Subscription.has_stopped_at(self, number: Int) -> Bool { @stop is some(stop) and number >= stop }

// Returns true if every station was asked for with FETCH, and has nothing left to send.
pub fn Reader.is_finished(self) -> Bool {
  claim result == every station, wanted in @subscriptions { not wanted.covers(@progress[station]) }

  @subscriptions.all((station, subscription) => subscription.has_stopped_at(@progress[station]))
}

fn Reader.skip_gaps(edit self, ring: Ring) -> List<Gap> {
  claim identical(@subscriptions, old @subscriptions) and @position == old @position
  claim every station, wanted in @subscriptions {
    from = (old @progress)[station]
    to = ring.span(station).oldest
    if wanted.covers(from) and from < to {
      result.has(Gap { station, from, to }) and @progress[station] == to
    } else {
      @progress[station] == from
    }
  }

  claim result.all_distinct(gap => gap.station)
  claim every gap in result {
    @subscriptions.get(gap.station) is some(wanted)
      and wanted.covers(gap.from)
      and gap.from == (old @progress)[gap.station]
      and gap.from < gap.to == ring.span(gap.station).oldest
  }

  gaps = @subscriptions.filter_map((station, subscription) => {
    from = @progress[station]
    to = ring.span(station).oldest
    if from < to and not subscription.has_stopped_at(from) {
      Gap { station, from, to }
    } else {
      none
    }
  })

  for done, gap in gaps {
    invariant every station, _ in @subscriptions {
      is_done = any earlier in gaps[..done] { earlier.station == station }
      @progress.get(station)
        == if is_done { ring.span(station).oldest } else { (old @progress)[station] }
    }

    @progress[gap.station] = gap.to
  }

  gaps
}
