// What a client has asked for so far in its handshake. Each method returns false to refuse.
import ./label { Station }
import ./reader { Subscription }
import ./ring { Span }
import ./selector { Selector }
import ./sequence { Sequence }

const max_selectors = 64

// DATA asks for real-time mode. FETCH asks for dial-up mode, which sends only what's buffered.
pub type Mode = real_time | dial_up

pub type Request {
  subscriptions: Map<Station, Subscription> = Map(),
  // The station that SELECT, DATA and FETCH are about.
  pub readonly current: Station? = none,
}

pub fn Request.new() -> Request { Request {} }

// Until the client says more, it gets all of the station's new records.
pub fn Request.choose_station(edit self, station: Station, span: Span) -> Bool {
  @current = none
  if not @subscriptions.has(station) {
    if @subscriptions.size >= ring.max_stations { return false }
    @subscriptions[station] = Subscription { selectors: [], start: span.next }
  }

  @current = station
  true
}

// A client may not wait for its replies, so what follows a STATION that's refused mustn't be taken
// to be about the station before it.
pub fn Request.refuse_station(edit self) -> Bool {
  @current = none
  false
}

pub fn Request.select(edit self, selector: Selector) -> Bool {
  edit subscription = @subscriptions.get(@current else return false) else return false
  if subscription.selectors.size >= max_selectors { return false }
  subscription.selectors.push(selector)
  true
}

pub fn Request.clear_selectors(edit self) -> Bool {
  edit subscription = @subscriptions.get(@current else return false) else return false
  subscription.selectors.clear()
  true
}

// `span` is the current station's.
pub fn Request.start(edit self, mode: Mode, requested: Sequence?, span: Span) -> Bool {
  edit subscription = @subscriptions.get(@current else return false) else return false
  subscription.start = span.resolve(requested)
  subscription.stop = if mode is :dial_up { span.next } else { none }
  true
}

// If the server can't start a station where the client asked, it sends none of its records, since
// they'd pass for the ones that were asked for.
pub fn Request.refuse_start(edit self) -> Bool {
  if @current.take() is some(station) { @subscriptions.swap_remove(station) }
  false
}

pub fn Request.is_empty(self) -> Bool { @subscriptions.is_empty() }

pub fn Request.into_reader(take self) -> reader.Reader { reader.Reader(@subscriptions) }
