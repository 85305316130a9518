// The labels that say where a record comes from. They're all that the server knows about a record.

const code_characters = ascii_set_where(c => c is 'A'..='Z' | '0'..='9')

pub fn is_code(text: [u8], min_size: Int, max_size: Int) -> Bool {
  min_size <= text.size <= max_size and text.all(c => code_characters.has(c))
}

pub type NetworkCode = Text where is_code(it, 1, 2), "must be 1 or 2 capital letters or digits"
pub type StationCode = Text where is_code(it, 1, 5)

pub data Station { network: NetworkCode, code: StationCode }

pub fn Station.of(network: Str, code: Str) -> Station? {
  Station { network: try NetworkCode.of(network), code: try StationCode.of(code) }
}

pub Station is Shown {
  fn text(self) -> Text { "{@network}_{@code}" }
}

pub Station is FromText {
  misfit = "must be a station such as IU_ANMO"

  fn read(text: Str) -> Station? {
    (network, code) = text.cut('_')
    Station.of(network, try code)
  }
}

// The types of record: data, event, calibration, blockette, timing and log.
pub const record_types = ascii_set("DECOTL")

// What stands for a location code when there is none.
pub const no_location = "--"

// One of a station's streams of records, as the six characters LLCCCT: its location, its channel
// and the type of its records.
pub data Stream { characters: [u8; 6] }

pub fn Stream.of(location: Str, channel: Str, record_type: Str) -> Stream? {
  if location != no_location and not is_code(location, 2, 2) { return none }
  if not is_code(channel, 3, 3) { return none }
  if record_type.size != 1 or not record_types.has(record_type[0]) { return none }
  Stream {
    characters: [location[0], location[1], channel[0], channel[1], channel[2], record_type[0]],
  }
}

expect Station.of("IU", "ANMO")?.text() == "IU_ANMO"
expect Station.of(each("", "IUX", "iu", "I*"), "ANMO") is none
expect Station.of("IU", each("", "TOOLNG", "AN?O", "É")) is none
expect Stream.of("--", "BHZ", "D")?.characters == ['-', '-', 'B', 'H', 'Z', 'D']
expect Stream.of(each("", "0", "000", "??"), "BHZ", "D") is none
expect Stream.of("00", each("BH", "BHZZ", "BH?"), "D") is none
expect Stream.of("00", "BHZ", each("", "X", "DD")) is none
