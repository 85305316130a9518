// A client's place in the ring, and the choice of what it's sent. A reader keeps no records of its
// own, so a slow one costs the others nothing, and just loses what's overwritten.
import ./label { Station }
import ./ring { Entry, Ring }
import ./selector { Selector }

// What a client wants of one station: the records that its selectors allow, from the one numbered
// `start` on. After FETCH, they end just before the one numbered `stop`.
pub data Subscription { selectors: List<Selector>, start: Int, stop: Int? = none }

// The station's records from number `from` up to but not including `to` aren't there to be read.
pub data Gap { station: Station, from: Int, to: Int }

pub data Batch { gaps: List<Gap>, entries: List<Entry> }

pub type Reader {
  subscriptions: Map<Station, Subscription>,
  // The position in the ring of the next record to look at.
  pub readonly position: Int = 0,
  // For each station, the number of its first record that hasn't been looked at or reported in a
  // gap.
  progress: Map<Station, Int>,
}

pub fn Reader.new(take subscriptions: Map<Station, Subscription>) -> Reader {
  progress = Map.of_pairs(subscriptions.map((station, wanted) => (station, wanted.start)))
  Reader { subscriptions, progress }
}

// Looks at up to `limit` more of the ring's records, and returns those that the client wants.
pub fn Reader.read(edit self, ring: Ring, limit: Size) -> Batch {
  // A reader that's past the oldest record can't have missed any.
  gaps = if @position <= ring.oldest_position { @skip_gaps(ring) } else { [] }

  from = max(@position - ring.oldest_position, 0)
  to = min(from + limit, ring.entries.size)
  var entries = List<Entry>()
  for i in from..to {
    entry = ring.entries[i]
    subscription = @subscriptions.get(entry.record.station) else continue
    if subscription.wants(entry) { entries.push(entry) }
    if edit @progress.get(entry.record.station) is some(number) {
      number = max(number, entry.number + 1)
    }
  }

  @position = ring.oldest_position + to
  Batch { gaps, entries }
}

fn Subscription.wants(self, entry: Entry) -> Bool {
  entry.number >= @start
    and not @has_stopped_at(entry.number)
    and selector.allows(@selectors, entry.record.stream)
}

fn Subscription.has_stopped_at(self, number: Int) -> Bool { @stop is some(stop) and number >= stop }

// Returns true if every station was asked for with FETCH, and has nothing left to send.
pub fn Reader.is_finished(self) -> Bool {
  @subscriptions.all((station, subscription) => subscription.has_stopped_at(@progress[station]))
}

fn Reader.skip_gaps(edit self, ring: Ring) -> List<Gap> {
  gaps = @subscriptions.filter_map((station, subscription) => {
    from = @progress[station]
    to = ring.span(station).oldest
    if from < to and not subscription.has_stopped_at(from) {
      Gap { station, from, to }
    } else {
      none
    }
  })

  for gap in gaps { @progress[gap.station] = gap.to }
  gaps
}
