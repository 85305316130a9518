// What a client gets from a whole transfer, however its reads and the feed's records interleave.
// The server doesn't call this module. It drives the real ring and reader as the server does, and
// keeps a history so that claims can speak of it.
import ./label { Station }
import ./reader { Gap, Reader, is_wanted }
import ./request { Mode, Request, is_started }
import ./ring {
  Entry, Record, Ring, an_overwritten_place_is_recognized, numbers_rise,
  resumes_at_a_buffered_record,
}
import ./selector
import ./sequence { Sequence }

pub type Event = feed(Record) | read(limit: Size) | skip_ahead

pub data History {
  ring: Ring,
  reader: Reader,
  fed: List<Entry>,  // the records that were buffered at first, and all that the ring took later
  sent: List<Entry>,
  gaps: List<Gap>,
}

spec fn is_in_a_gap(gaps: [Gap], entry: Entry) -> Bool {
  any gap in gaps {
    gap.station == entry.record.station and gap.from <= entry.number < gap.to
  }
}

spec fn is_owed(request: Request, gaps: [Gap], entry: Entry) -> Bool {
  is_wanted(request.subscriptions, entry) and not is_in_a_gap(gaps, entry)
}

// Returns true if `fed` is the ring's records, and then records with later numbers.
spec fn continues(ring: Ring, fed: [Entry]) -> Bool {
  ring.entries.items().is_prefix_of(fed) and every i, entry in fed {
    i < ring.entries.size or entry.number >= ring.span(entry.record.station).next
  }
}

spec fn reports_lost_starts(ring: Ring, request: Request, gaps: [Gap]) -> Bool {
  every station, wanted in request.subscriptions {
    if wanted.covers(wanted.start) and wanted.start < ring.span(station).oldest {
      any gap in gaps { gap.station == station and gap.from == wanted.start }
    }
  }
}

pub fn transfer(at_first: Ring, request: Request, events: [Event]) -> History {
  // Up to the reader's place, the client has been sent each record that it asked for, once, in
  // order and unchanged, and no others. All that's missing is what was reported in a gap.
  spec passed = max(result.reader.position - at_first.oldest_position, 0)
  claim passed <= result.fed.size
    and result.sent == result.fed[..passed].filter(entry => is_owed(request, result.gaps, entry))

  // A FETCH ends only once that holds of all the records, and not just of those up to some place.
  claim if result.reader.is_finished() {
    every entry in result.fed[passed..] { not is_owed(request, result.gaps, entry) }
  }

  // A gap begins at a record that the client asked for, and has none that's still buffered.
  claim every gap in result.gaps {
    request.subscriptions.get(gap.station) is some(wanted)
      and wanted.covers(gap.from)
      and gap.from < gap.to <= result.ring.span(gap.station).oldest
  }

  // No loss is reported twice.
  claim every i, earlier in result.gaps {
    every j, later in result.gaps {
      if i < j and earlier.station == later.station { earlier.to <= later.from }
    }
  }

  // A start that was already gone is reported by the first read.
  claim if events.any(event => event is :read(_)) {
    reports_lost_starts(at_first, request, result.gaps)
  }

  claim continues(at_first, result.fed)

  var ring = at_first, reader = (copy request).into_reader()
  var fed = at_first.entries.map(entry => entry), sent = List<Entry>(), gaps = List<Gap>()
  spec base = at_first.oldest_position
  for done, event in events {
    invariant identical(reader.subscriptions, request.subscriptions) and reader.is_in_step(ring)
    invariant base <= ring.oldest_position and fed.size == ring.next_position() - base
    invariant continues(at_first, fed)
    invariant every station: Station {
      ring.span(station).oldest >= at_first.span(station).oldest
        and ring.span(station).next >= at_first.span(station).next
    }

    invariant if events[..done].any(earlier => earlier is :read(_)) {
      reports_lost_starts(at_first, request, gaps)
    } else {
      reader.position == 0 and every station, wanted in request.subscriptions {
        reader.progress[station] == wanted.start
      }
    }

    invariant fed[ring.oldest_position - base..] == ring.entries.items()
    invariant every i, entry in fed {
      if base + i < ring.oldest_position { entry.number < ring.span(entry.record.station).oldest }
    }

    invariant every i, entry in fed {
      if is_wanted(request.subscriptions, entry) {
        (entry.number < reader.progress[entry.record.station]) == (base + i < reader.position)
      }
    }

    invariant every gap in gaps {
      request.subscriptions.get(gap.station) is some(wanted)
        and wanted.covers(gap.from)
        and gap.from < gap.to <= min(ring.span(gap.station).oldest, reader.progress[gap.station])
    }

    invariant every i, earlier in gaps {
      every j, later in gaps {
        if i < j and earlier.station == later.station { earlier.to <= later.from }
      }
    }

    invariant sent
      == fed[..max(reader.position - base, 0)].filter(entry => is_owed(request, gaps, entry))

    proof numbers_rise(ring)
    match event {
      :feed(record) => feed(edit ring, edit fed, record, reader)
      :skip_ahead => reader.skip_ahead(ring)
      :read(limit) => {
        spec known = gaps
        spec from = max(reader.position - base, 0)
        spec first = max(from, ring.oldest_position - base)
        batch = reader.read(ring, limit)
        sent.extend(batch.entries)
        gaps.extend(batch.gaps)
        proof a_read_extends_what_was_sent(
          request,
          fed,
          known,
          gaps,
          from,
          first,
          reader.position - base,
        )
      }
    }
  }

  History { ring, reader, fed, sent, gaps }
}

// Says which records a client's DATA or FETCH asks for, by their places in the history. `ring` is
// the ring as it was at that command, and `request` is the request as it is at END.
pub proof fn starts_where_it_was_asked_to(
  ring: Ring,
  request: Request,
  station: Station,
  mode: Mode,
  requested: Sequence?,
  events: [Event],
) {
  require request.subscriptions.get(station) is some(wanted)
    and is_started(wanted, mode, requested, ring.span(station))

  spec buffered = ring.entries.items()
  spec wanted = request.subscriptions[station]
  claim if transfer(ring, request, events) returns history {
    every i, entry in history.fed {
      if entry.record.station == station {
        is_wanted(request.subscriptions, entry)
          == (i >= first_place(ring, station, requested)
            and (mode is :real_time or i < buffered.size)
            and selector.is_selected(wanted.selectors, entry.record.stream))
      }
    }
  }

  // The start is reported as a gap exactly if its number is neither buffered nor the next.
  claim if events.any(event => event is :read(_))
      and transfer(ring, request, events) returns history {
    is_unknown = requested is some(number)
      and number != ring.span(station).next.floor_mod(1 << 24)
      and place_of(ring, station, number) is none
    is_unknown == any gap in history.gaps {
      gap.station == station and gap.from < ring.span(station).oldest
    }
  }

  numbers_rise(ring)
  if requested is some(number) {
    if place_of(ring, station, number) is some(at) {
      // A buffered number starts at its own record, and an unknown one below the station's span.
      resumes_at_a_buffered_record(ring, at)
    } else if ring.span(station).next.floor_mod(1 << 24) != number {
      an_overwritten_place_is_recognized(ring, station, number)
    }
  }
}

spec fn place_of(ring: Ring, station: Station, number: Sequence) -> Int? {
  ring.entries.items().find_where(
    entry => entry.record.station == station and entry.number.floor_mod(1 << 24) == number
  )
}

// A client starts at the buffered record whose header has its number. With no number, or the next
// to be used, it starts after all that's buffered. With any other, it starts at the oldest record.
spec fn first_place(ring: Ring, station: Station, requested: Sequence?) -> Int {
  number = requested else return ring.entries.size
  if number == ring.span(station).next.floor_mod(1 << 24) { return ring.entries.size }
  place_of(ring, station, number) else 0
}

// Adding a record keeps a reader in step, which the claims on its next read rely on.
fn feed(edit ring: Ring, edit fed: List<Entry>, record: Record, _reader: Reader) {
  proved require _reader.is_in_step(ring)
  claim _reader.is_in_step(ring)
  claim every station: Station { ring.span(station).oldest >= (old ring).span(station).oldest }
  claim every i, entry in (old ring).entries.items() {
    if (old ring).oldest_position + i < ring.oldest_position {
      entry.number < ring.span(entry.record.station).oldest
    }
  }

  proof numbers_rise(ring)
  number = ring.span(record.station).next
  if ring.add(record) { fed.push(Entry { number, record }) }
}

// A read skips the overwritten records in `from..first`, and looks at those in `first..to`. It adds
// to the `known` gaps, which makes `gaps`.
proof fn a_read_extends_what_was_sent(
  request: Request,
  fed: [Entry],
  known: [Gap],
  gaps: [Gap],
  from: Int,
  first: Int,
  to: Int,
) {
  require 0 <= from <= first <= to <= fed.size
  require every entry in fed[..from] {
    is_owed(request, gaps, entry) == is_owed(request, known, entry)
  }

  require every entry in fed[from..first] { not is_owed(request, gaps, entry) }
  require every entry in fed[first..to] { not is_in_a_gap(gaps, entry) }

  claim fed[..to].filter(entry => is_owed(request, gaps, entry))
    == fed[..from].filter(entry => is_owed(request, known, entry))
      + fed[first..to].filter(entry => is_wanted(request.subscriptions, entry))

  filter_same(
    fed[..from],
    entry => is_owed(request, gaps, entry),
    entry => is_owed(request, known, entry),
  )
}
