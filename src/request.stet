// What a client has asked for so far in its handshake. Each method returns false to refuse.
import ./label { Station }
import ./reader { Subscription }
import ./ring { Span }
import ./selector { Selector }
import ./sequence { Sequence }

const max_selectors = 64

// DATA asks for real-time mode. FETCH asks for dial-up mode, which sends only what's buffered.
pub type Mode = real_time | dial_up

pub type Request {
  pub readonly subscriptions: Map<Station, Subscription> = Map(),
  // The station that SELECT, DATA and FETCH are about.
  pub readonly current: Station? = none,
}
  claim if @current is some(station) { @subscriptions.has(station) }

  // No command changes what the client asked of any station but the one that it's about.
  claim every method {
    every other: Station {
      other == old @current
        or other == @current
        or @subscriptions.get(other) == (old @subscriptions).get(other)
    }
  }

pub fn Request.new() -> Request {
  claim result.is_empty() and result.current is none

  Request {}
}

// Until the client says more, it gets all of the station's new records.
pub fn Request.choose_station(edit self, station: Station, span: Span) -> Bool {
  spec earlier = old @subscriptions
  claim result == (earlier.has(station) or earlier.size < ring.max_stations)
  claim @current == if result { station } else { none }
  claim every known, wanted in earlier { @subscriptions.get(known) == wanted }
  claim if result and not earlier.has(station) {
    @subscriptions[station] == Subscription { selectors: [], start: span.next, stop: none }
  }

  @current = none
  if not @subscriptions.has(station) {
    if @subscriptions.size >= ring.max_stations { return false }
    @subscriptions[station] = Subscription { selectors: [], start: span.next }
  }

  @current = station
  true
}

// A client may not wait for its replies, so what follows a STATION that's refused mustn't be taken
// to be about the station before it.
pub fn Request.refuse_station(edit self) -> Bool {
  claim not result and @current is none and identical(@subscriptions, old @subscriptions)

  @current = none
  false
}

pub fn Request.select(edit self, selector: Selector) -> Bool {
  claim @current == old @current
  claim result == (@current is some(station) and (old @subscriptions)[station].selectors.size < 64)
  claim if not result { identical(self, old self) }
  claim if result and @current is some(station) {
    was = (old @subscriptions)[station]
    now = @subscriptions[station]
    now.selectors == was.selectors + [selector] and now.start == was.start and now.stop == was.stop
  }

  edit subscription = @subscriptions.get(@current else return false) else return false
  if subscription.selectors.size >= max_selectors { return false }
  subscription.selectors.push(selector)
  true
}

pub fn Request.clear_selectors(edit self) -> Bool {
  claim @current == old @current and result == (@current is not none)
  claim if @current is some(station) {
    @subscriptions[station] == Subscription { ..(old @subscriptions)[station], selectors: [] }
  }

  edit subscription = @subscriptions.get(@current else return false) else return false
  subscription.selectors.clear()
  true
}

// Returns true if `wanted` starts and stops as DATA or FETCH says, when its station has `span`.
pub spec fn is_started(wanted: Subscription, mode: Mode, requested: Sequence?, span: Span) -> Bool {
  wanted.start == (if requested is none { span.next } else { span.resolve(requested) })
    and wanted.stop == if mode is :dial_up { span.next } else { none }
}

// `span` is the current station's.
pub fn Request.start(edit self, mode: Mode, requested: Sequence?, span: Span) -> Bool {
  // Nothing is left of an earlier DATA or FETCH.
  claim @current == old @current and result == (@current is not none)
  claim if @current is some(station) {
    @subscriptions[station].selectors == (old @subscriptions)[station].selectors
      and is_started(@subscriptions[station], mode, requested, span)
  }

  edit subscription = @subscriptions.get(@current else return false) else return false
  subscription.start = span.resolve(requested)
  subscription.stop = if mode is :dial_up { span.next } else { none }
  true
}

// If the server can't start a station where the client asked, it sends none of its records, since
// they'd pass for the ones that were asked for.
pub fn Request.refuse_start(edit self) -> Bool {
  claim not result and @current is none
  claim if old @current is some(station) { not @subscriptions.has(station) }

  if @current.take() is some(station) { @subscriptions.swap_remove(station) }
  false
}

pub fn Request.is_empty(self) -> Bool { @subscriptions.is_empty() }

pub fn Request.into_reader(take self) -> reader.Reader {
  claim identical(result, reader.Reader(old @subscriptions))

  reader.Reader(@subscriptions)
}
