// The commands that a client sends, and how they're spelled.
import ./label { NetworkCode, Station }
import ./selector { Selector }

pub type Command =
  | hello
  | cat
  | bye
  | station(Station)
  | bad_station
  | select(Selector)
  | clear_selectors
  | start
  | bad_start  // a DATA, FETCH or TIME that the server can't carry out
  | end
  | unknown

// Case doesn't matter, and nor does the amount of space between words.
pub fn parse(line: [u8], default_network: NetworkCode) -> Command {
  text = line.utf8_lossy().upper_ascii()
  match text.words().list() {
    ["HELLO"] => :hello
    ["CAT"] => :cat
    ["BYE"] => :bye
    ["STATION", code] => :station(Station.of(default_network, code) else return :bad_station)
    ["STATION", code, network] => :station(Station.of(network, code) else return :bad_station)
    ["STATION", ..] => :bad_station
    ["SELECT"] => :clear_selectors
    ["SELECT", pattern] => :select(selector.parse(pattern) else return :unknown)
    ["DATA"] => :start
    ["DATA" | "FETCH" | "TIME", ..] => :bad_start
    ["END"] => :end
    else => :unknown
  }
}
