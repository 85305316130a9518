// A client's place in the ring, and the choice of what it's sent. A reader keeps no records of its
// own, so a slow one costs the others nothing, and just loses what's overwritten.
import ./label { Station }
import ./ring { Entry, Ring }
import ./selector { Selector }

// What a client wants of one station: the records that its selectors allow, from the one numbered
// `start` on. After FETCH, they end just before the one numbered `stop`.
pub data Subscription { selectors: List<Selector>, start: Int, stop: Int? = none }

// The station's records from number `from` up to but not including `to` aren't there to be read.
pub data Gap { station: Station, from: Int, to: Int }

pub data Batch { gaps: List<Gap>, entries: List<Entry> }

pub type Reader {
  subscriptions: Map<Station, Subscription>,
  // The position in the ring of the next record to look at.
  pub readonly position: Int = 0,
  // For each station, the number of its first record that hasn't been looked at or reported in a
  // gap.
  progress: Map<Station, Int>,
}

pub fn Reader.new(take subscriptions: Map<Station, Subscription>) -> Reader {
  claim result.position == 0 and identical(result.subscriptions, old subscriptions)
  claim every station, wanted in result.subscriptions {
    result.progress.get(station) == wanted.start
  }

  progress = Map.of_pairs(subscriptions.map((station, wanted) => (station, wanted.start)))
  Reader { subscriptions, progress }
}

spec fn is_wanted(subscriptions: Map<Station, Subscription>, entry: Entry) -> Bool {
  subscription = subscriptions.get(entry.record.station) else return false
  subscription.start <= entry.number
    and (subscription.stop is none or (subscription.stop is some(stop) and entry.number < stop))
    and selector.is_selected(subscription.selectors, entry.record.stream)
}

// Looks at up to `limit` more of the ring's records, and returns those that the client wants.
pub fn Reader.read(edit self, ring: Ring, limit: Size) -> Batch {
  // Each batch takes up where the last left off, or else at the oldest record, and has exactly the
  // wanted records of that stretch of the ring, unchanged and in order.
  spec first = max(old @position, ring.oldest_position)
  claim @position == min(first + limit, ring.next_position())
  claim if first <= ring.next_position() {
    stretch = ring.entries.items()[first - ring.oldest_position..@position - ring.oldest_position]
    result.entries == stretch.filter(entry => is_wanted(@subscriptions, entry))
  }

  claim identical(@subscriptions, old @subscriptions)

  // A gap is reported for each station in real-time mode whose next record has been overwritten.
  claim if old @position <= ring.oldest_position {
    every station, subscription in @subscriptions {
      if subscription.stop is none
          and (old @progress).get(station) is some(from)
          and from < ring.span(station).oldest {
        result.gaps.has(Gap { station, from, to: ring.span(station).oldest })
      }
    }
  }

  // No client is sent a record that it didn't ask for.
  claim every entry in result.entries {
    @subscriptions.get(entry.record.station) is some(subscription)
      and selector.is_selected(subscription.selectors, entry.record.stream)
  }

  // A reader that's past the oldest record can't have missed any.
  gaps = if @position <= ring.oldest_position { @skip_gaps(ring) } else { [] }

  from = max(@position - ring.oldest_position, 0)
  to = min(from + limit, ring.entries.size)
  var entries = List<Entry>()
  for i in from..to {
    entry = ring.entries[i]
    subscription = @subscriptions.get(entry.record.station) else continue
    if subscription.wants(entry) { entries.push(entry) }
    if edit @progress.get(entry.record.station) is some(number) {
      number = max(number, entry.number + 1)
    }
  }

  @position = ring.oldest_position + to
  Batch { gaps, entries }
}

fn Subscription.wants(self, entry: Entry) -> Bool {
  entry.number >= @start
    and not @has_stopped_at(entry.number)
    and selector.allows(@selectors, entry.record.stream)
}

fn Subscription.has_stopped_at(self, number: Int) -> Bool { @stop is some(stop) and number >= stop }

// Returns true if every station was asked for with FETCH, and has nothing left to send.
pub fn Reader.is_finished(self) -> Bool {
  @subscriptions.all((station, subscription) => subscription.has_stopped_at(@progress[station]))
}

fn Reader.skip_gaps(edit self, ring: Ring) -> List<Gap> {
  gaps = @subscriptions.filter_map((station, subscription) => {
    from = @progress[station]
    to = ring.span(station).oldest
    if from < to and not subscription.has_stopped_at(from) {
      Gap { station, from, to }
    } else {
      none
    }
  })

  for gap in gaps { @progress[gap.station] = gap.to }
  gaps
}
