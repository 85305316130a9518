// What the server says about itself, in its replies to HELLO, CAT and INFO.
import time
import ./buffer { Buffer }
import ./label { Station, Stream }
import ./miniseed
import ./sequence
import ./ring

// Clients read the protocol's version from the start of this.
const software = "SeedLink v3.0 (Tremor Station)"
const organization = "Tremor Station Stream Server"
const capabilities = ["dialup", "multistation", "info:id", "info:capabilities", "info:stations"]

pub const greeting = "{software}\r\n{organization}\r\n"

pub type Level = id | capabilities | stations

// The protocol has no line ending after this END.
pub fn catalog() -> Text {
  lines = Buffer.stations()
    .map(((station, _)) => "{station.network.pad_end(2)} {station.code.pad_end(5)}\r\n")
  lines.join("") + "END"
}

// The reply to INFO is an XML document, cut up into miniSEED log records. For a level that the
// server doesn't have, it's the document for ID, on the channel ERR.
pub fn packets(level: Level?, started: Moment) -> List<u8> {
  header = miniseed.Header {
    station: Station { network: "SL", code: "INFO" },
    stream: Stream.of(label.no_location, if level is none { "ERR" } else { "INF" }, "L")
      else panic("not a stream"),
    start: Clock.now(),
    samples_per_second: 0,
    encoding: :text,
  }

  xml = document(level else :id, started)
  pieces = xml.bytes.chunks(miniseed.max_data_size).list()
  var bytes = List<u8>()
  for i, piece in pieces {
    bytes.extend(if i + 1 < pieces.size { "SLINFO *" } else { "SLINFO  " })
    bytes.extend(miniseed.record(header, piece))
  }

  bytes
}

// Nothing needs escaping, since a code has only letters and digits.
fn document(level: Level, started: Moment) -> Text {
  elements: List<Text> = match level {
    :id => []
    :capabilities => capabilities.map(name => "<capability name=\"{name}\"/>")
    :stations => Buffer.stations().map(((station, span)) => station_element(station, span))
  }

  "<?xml version=\"1.0\"?>\n<seedlink software=\"{software}\" organization=\"{organization}\" "
    + "started=\"{format_time(started)}\">{elements.join("")}</seedlink>"
}

fn station_element(station: Station, span: ring.Span) -> Text {
  begin = sequence.format(sequence.of_number(span.oldest))
  end = sequence.format(sequence.of_number(span.next))
  "<station name=\"{station.code}\" network=\"{station.network}\" description=\"\" "
    + "begin_seq=\"{begin}\" end_seq=\"{end}\" stream_check=\"disabled\"/>"
}

fn format_time(moment: Moment) -> Text {
  stamp = time.format_ms(moment)
  "{stamp[..10].replace("-", "/")} {stamp[11..23]}0"
}

expect format_time(Moment.from_ms(86_400_250)) == "1970/01/02 00:00:00.2500"
