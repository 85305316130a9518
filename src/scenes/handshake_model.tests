// Compares any handshake with a plain model, which follows README.md and NOTES.md and shares no
// code with the server. It counts each station's records from zero.
import server/scenarios { checkpoint, write_bytes }
import ./helpers { feed_records, gaps_logged, packets, receive, send, with_server }

with scenarios

type Site = anmo | cola
type Channel = bhz | bhn
type Count = Int where -1 <= it <= 4

type Step =
  | feed(Site, Channel)
  | station(Site)
  | select(Channel, is_negative: Bool)
  | clear
  | start(Count?, is_fetch: Bool)
  | refused(Refusal)

type Steps = List<Step> where it.size <= 12

table Refusal | line: Str {
  station     | "STATION C* IU"
  select      | "SELECT BH"
  start       | "DATA X"
}

data Fed { site: Site, channel: Channel, count: Int }

data Choice {
  wanted: Set<Channel> = Set(),
  unwanted: Set<Channel> = Set(),
  from: Int,
  to: Int? = none,
}

data Model { fed: List<Fed> = [], choices: Map<Site, Choice> = Map(), current: Site? = none }

const model_capacity = 3

fn digits(count: Int) -> Text { ((0xFFFFFE + count) % 0x1000000).hex(6).upper_ascii() }

fn Model.count(self, site: Site) -> Int { @fed.count(record => record.site == site) }

fn Model.first_buffered(self) -> Int { max(@fed.size - model_capacity, 0) }

fn Model.feed(edit self, site: Site, channel: Channel) {
  feed_records("IU {site.name.upper_ascii()} 00 {channel.name.upper_ascii()} D", [@fed.size])
  @fed.push(Fed { site, channel, count: @count(site) })
}

// Takes a step on both the server and the model, and compares their replies.
fn Model.take_step(edit self, step: Step) {
  line: Text = match step {
    :feed(site, channel) => return @feed(site, channel)
    :station(site) => "STATION {site.name} IU"
    :select(channel, is_negative) => "SELECT {if is_negative { "!" } else { "" }}{channel.name}"
    :clear => "SELECT"
    :start(count, is_fetch) =>
      "{if is_fetch { "FETCH" } else { "DATA" }} {count.map(digits) else ""}"
    :refused(refusal) => refusal.line
  }

  expect send("a", "{line}\r") == if @accepts(step) { "OK\r\n" } else { "ERROR\r\n" }
}

fn Model.accepts(edit self, step: Step) -> Bool {
  if step is :station(chosen) {
    _ = @choices.get_or_insert(chosen, Choice { from: @count(chosen) })
    @current = chosen
    return true
  }

  site = @current else return false
  next = @count(site)
  edit choice = @choices[site]
  match step {
    :select(channel, false) => _ = choice.wanted.add(channel)
    :select(channel, true) => _ = choice.unwanted.add(channel)
    :clear => choice = Choice { from: choice.from, to: choice.to }
    :start(count, is_fetch) => {
      from = count else next
      choice.from = if from > next { -1 } else { from }  // A number that's not yet used is a gap.
      choice.to = if is_fetch { next } else { none }
    }
    :refused(:select) => return false
    :refused(refusal) => {
      if refusal is :start { @choices.swap_remove(site) }
      @current = none
      return false
    }
    :feed(_, _) | :station(_) => panic("handled above")
  }

  true
}

// Returns the packets that the client should get, of the records from the one at `first` on.
fn Model.packets_from(self, first: Int) -> List<u8> {
  var bytes = List<u8>()
  for id in first..@fed.size {
    record = @fed[id]
    choice = @choices.get(record.site) else continue
    if record.count < choice.from or (choice.to is some(to) and record.count >= to) { continue }
    if not choice.wanted.is_empty() and not choice.wanted.has(record.channel) { continue }
    if choice.unwanted.has(record.channel) { continue }
    bytes.extend(packets("{digits(record.count)}:{id}"))
  }

  bytes
}

fn Model.has_gap(self, site: Site) -> Bool {
  choice = @choices.get(site) else return false
  overwritten = @fed[..@first_buffered()].count(record => record.site == site)
  choice.from < overwritten and choice.from != choice.to
}

test "any handshake gets the replies, the records and the gaps that a model says" (steps: Steps) {
  with_server("--first-sequence 16777214 --records {model_capacity}", () => {
    since = checkpoint()
    var model = Model {}
    for step in [Step.feed(:anmo, :bhz), :feed(:anmo, :bhn), :station(:anmo)] {
      model.take_step(step)
    }

    for step in steps { model.take_step(step) }

    reply = write_bytes("a", "END\r", 1s)
    if model.choices.is_empty() {
      expect reply.bytes() == "ERROR\r\n"
      return
    }

    is_fetch = model.choices.all((_, choice) => choice.to is not none)
    expect reply.is_closed() == is_fetch
    expect reply.bytes()
      == concat([model.packets_from(model.first_buffered()), if is_fetch { "END" } else { "" }])

    gaps = Site.all.filter(site => model.has_gap(site)).map(site => "IU_{site.name.upper_ascii()}")
    if not is_fetch {
      first_new = model.fed.size
      for site in Site.all {
        for channel in Channel.all { model.feed(site, channel) }
      }

      expect receive("a") == model.packets_from(first_new)
    }

    expect gaps_logged(since).map(line => copy line[7..14]).sorted() == gaps
  })
}
