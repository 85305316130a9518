// The commands that a client sends, and how they're spelled.
import ./info { Level }
import ./label { NetworkCode, Station }
import ./request { Mode }
import ./selector { Selector }
import ./sequence { Sequence }

pub type Command =
  | hello
  | cat
  | info(Level?)  // The level is none if the server doesn't have it.
  | bye
  | station(Station)
  | bad_station
  | select(Selector)
  | clear_selectors
  | start(Mode, Sequence?)
  | bad_start  // a DATA, FETCH or TIME that the server can't carry out
  | end
  | unknown

// Case doesn't matter, and nor does the amount of space between words.
pub fn parse(line: [u8], default_network: NetworkCode) -> Command {
  text = line.utf8_lossy().upper_ascii()
  words = text.words().list()
  match words {
    ["HELLO"] => :hello
    ["CAT"] => :cat
    ["INFO", level] => :info(Level.from_name(level.lower_ascii()))
    ["BYE"] => :bye
    ["STATION", code] => :station(Station.of(default_network, code) else return :bad_station)
    ["STATION", code, network] => :station(Station.of(network, code) else return :bad_station)
    ["STATION", ..] => :bad_station
    ["SELECT"] => :clear_selectors
    ["SELECT", pattern] => :select(selector.parse(pattern) else return :unknown)
    ["DATA", ..] => parse_start(:real_time, words[1..])
    ["FETCH", ..] => parse_start(:dial_up, words[1..])
    ["TIME", ..] => :bad_start
    ["END"] => :end
    else => :unknown
  }
}

// Many clients add the time of their last record, which means nothing to a server that doesn't
// decode records. Refusing it would stop them from resuming.
fn parse_start(mode: Mode, arguments: [Str]) -> Command {
  number = match arguments {
    [] => return :start(mode, none)
    [first] => first
    [first, time] if is_time(time) => first
    else => return :bad_start
  }

  requested = sequence.parse(number) else return :bad_start
  :start(mode, requested)
}

// A time is year,month,day,hour,minute,second.
fn is_time(text: Str) -> Bool {
  parts = text.split(',').list()
  parts.size == 6 and parts.all(part => part.to_u64() is not none)
}
