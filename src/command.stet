// The commands that a client sends, and how they're spelled.
import ./info { Level }
import ./label { NetworkCode, Station }
import ./request { Mode }
import ./selector { Selector }
import ./sequence { Sequence }

pub type Command =
  | hello
  | cat
  | info(Level?)  // The level is none if the server doesn't have it.
  | bye
  | station(Station)
  | bad_station
  | select(Selector)
  | clear_selectors
  | start(Mode, Sequence?)
  | bad_start  // a DATA, FETCH or TIME that the server can't carry out
  | end
  | unknown

// Case doesn't matter, and nor does the amount of space between words.
pub fn parse(line: [u8], default_network: NetworkCode) -> Command {
  // A station, a selector, a mode or a number is only ever the one that the line names.
  spec said = line.utf8_lossy().upper_ascii().word_list()
  claim if result is :station(station) {
    said == ["STATION", station.code, station.network]
      or (said == ["STATION", station.code] and station.network == default_network)
  }

  claim if result is :select(chosen) {
    said.size == 2 and said[0] == "SELECT" and selector.parse(said[1]) == chosen
  }

  claim if result is :start(mode, requested) {
    said[0] == (if mode is :dial_up { "FETCH" } else { "DATA" })
      and (requested is none) == (said.size == 1)
      and (said.size == 1 or requested == sequence.parse(said[1]))
  }

  // A number that's written as it is in a packet's header is always accepted.
  claim every number: Sequence {
    if line.starts_with("DATA ") and sequence.spells(line[5..], number) {
      result == :start(:real_time, number)
    }
  }

  claim every number: Sequence {
    if line.starts_with("FETCH ") and sequence.spells(line[6..], number) {
      result == :start(:dial_up, number)
    }
  }

  text = line.utf8_lossy().upper_ascii()
  words = text.words().list()
  match words {
    ["HELLO"] => :hello
    ["CAT"] => :cat
    ["INFO", level] => :info(Level.from_name(level.lower_ascii()))
    ["BYE"] => :bye
    ["STATION", code] => :station(Station.of(default_network, code) else return :bad_station)
    ["STATION", code, network] => :station(Station.of(network, code) else return :bad_station)
    ["STATION", ..] => :bad_station
    ["SELECT"] => :clear_selectors
    ["SELECT", pattern] => :select(selector.parse(pattern) else return :unknown)
    ["DATA", ..] => parse_start(:real_time, words[1..])
    ["FETCH", ..] => parse_start(:dial_up, words[1..])
    ["TIME", ..] => :bad_start
    ["END"] => :end
    else => :unknown
  }
}

// Many clients add the time of their last record, which means nothing to a server that doesn't
// decode records. Refusing it would stop them from resuming.
fn parse_start(mode: Mode, arguments: [Str]) -> Command {
  number = match arguments {
    [] => return :start(mode, none)
    [first] => first
    [first, time] if is_time(time) => first
    else => return :bad_start
  }

  requested = sequence.parse(number) else return :bad_start
  :start(mode, requested)
}

// A time is year,month,day,hour,minute,second.
fn is_time(text: Str) -> Bool {
  parts = text.split(',').list()
  parts.size == 6 and parts.all(part => part.to_u64() is not none)
}
