// What a client gets from a whole transfer, however its reads and the feed's records interleave.
// The server doesn't call this module. It drives the real ring and reader as the server does, and
// keeps a history so that claims can speak of it.
import ./reader { Gap, Reader, is_wanted }
import ./request { Request }
import ./ring { Entry, Record, Ring, numbers_rise }

pub type Event = feed(Record) | read(limit: Size)

pub data History {
  ring: Ring,
  reader: Reader,
  fed: List<Entry>,  // the records that were buffered at first, and all that the ring took later
  sent: List<Entry>,
  gaps: List<Gap>,
}

spec fn is_in_a_gap(gaps: [Gap], entry: Entry) -> Bool {
  any gap in gaps {
    gap.station == entry.record.station and gap.from <= entry.number < gap.to
  }
}

spec fn is_owed(request: Request, gaps: [Gap], entry: Entry) -> Bool {
  is_wanted(request.subscriptions, entry) and not is_in_a_gap(gaps, entry)
}

pub fn transfer(at_first: Ring, request: Request, events: [Event]) -> History {
  // Up to the reader's place, the client has been sent each record that it asked for, once, in
  // order and unchanged, and no others. All that's missing is what was reported in a gap.
  spec passed = max(result.reader.position - at_first.oldest_position, 0)
  claim passed <= result.fed.size
    and result.sent == result.fed[..passed].filter(entry => is_owed(request, result.gaps, entry))

  // A gap never has a record that's still buffered.
  claim every gap in result.gaps { gap.to <= result.ring.span(gap.station).oldest }

  var ring = at_first, reader = (copy request).into_reader()
  var fed = at_first.entries.map(entry => entry), sent = List<Entry>(), gaps = List<Gap>()
  spec base = at_first.oldest_position
  for event in events {
    invariant identical(reader.subscriptions, request.subscriptions) and reader.is_in_step(ring)
    invariant base <= ring.oldest_position and fed.size == ring.next_position() - base
    invariant fed[ring.oldest_position - base..] == ring.entries.items()
    invariant every i, entry in fed {
      station = entry.record.station
      (entry.number < ring.span(station).oldest) == (base + i < ring.oldest_position)
    }

    invariant every i, entry in fed {
      if is_wanted(request.subscriptions, entry) {
        (entry.number < reader.progress[entry.record.station]) == (base + i < reader.position)
      }
    }

    invariant every gap in gaps { gap.to <= ring.span(gap.station).oldest }
    invariant sent
      == fed[..max(reader.position - base, 0)].filter(entry => is_owed(request, gaps, entry))

    proof numbers_rise(ring)
    match event {
      :feed(record) => {
        number = ring.span(record.station).next
        if ring.add(record) { fed.push(Entry { number, record }) }
        proof numbers_rise(ring)
      }
      :read(limit) => {
        spec known = gaps
        spec from = max(reader.position - base, 0)
        spec first = max(from, ring.oldest_position - base)
        batch = reader.read(ring, limit)
        sent.extend(batch.entries)
        gaps.extend(batch.gaps)
        spec to = reader.position - base
        prove 0 <= from <= first <= to <= fed.size
        prove every entry in fed[..from] {
          is_owed(request, gaps, entry) == is_owed(request, known, entry)
        }

        prove every entry in fed[from..first] { not is_owed(request, gaps, entry) }
        prove every entry in fed[first..to] {
          is_owed(request, gaps, entry) == is_wanted(request.subscriptions, entry)
        }

        prove batch.entries
          == fed[first..to].filter(entry => is_wanted(request.subscriptions, entry))
        proof filter_same(
          fed[..from],
          entry => is_owed(request, gaps, entry),
          entry => is_owed(request, known, entry),
        )
        proof filter_none(fed[from..first], entry => is_owed(request, gaps, entry))
        proof filter_same(
          fed[first..to],
          entry => is_owed(request, gaps, entry),
          entry => is_wanted(request.subscriptions, entry),
        )
        proof filter_join(fed[..from], fed[from..first], entry => is_owed(request, gaps, entry))
        proof filter_join(fed[..first], fed[first..to], entry => is_owed(request, gaps, entry))
        prove fed[..from] + fed[from..first] == fed[..first]
        prove fed[..first] + fed[first..to] == fed[..to]
      }
    }
  }

  History { ring, reader, fed, sent, gaps }
}
