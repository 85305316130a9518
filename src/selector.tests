const streams = ["00 BHZ D", "10 BHZ D", "-- BHN D", "00 BHZ E", "00 LHZ D", "-- LOG L"]

// Returns the positions in `streams` of those that the selectors allow.
fn allowed(patterns: Str) -> List<Int> {
  selectors = patterns.words().map(word => parse(word) else panic("not a selector"))
  var positions = List<Int>()
  for i, name in streams {
    stream = Stream.of(name[..2], name[3..6], name[7..]) else panic("not a stream")
    if allows(selectors, stream) { positions.push(i) }
  }

  positions
}

test "with no selectors, everything is allowed" { expect allowed("") == [0, 1, 2, 3, 4, 5] }

test "a selector may leave out the location, the type, or all but the type" {
  expect allowed("00BHZ.D") == [0]
  expect allowed("00BHZ") == [0, 3]
  expect allowed("BHZ.D") == [0, 1]
  expect allowed("BHZ") == [0, 1, 3]
  expect allowed("L") == [5]
}

test "a question mark matches any character, and dashes match only a missing location" {
  expect allowed("BH?") == [0, 1, 2, 3]
  expect allowed("?0?HZ.?") == [0, 1, 3, 4]
  expect allowed("??BHN") == [2]
  expect allowed("--???") == [2, 5]
}

test "positive selectors add up, and a negative one wins wherever it stands" {
  expect allowed("BHN E") == [2, 3]
  expect allowed("BH? !E") == [0, 1, 2]
  expect allowed("!E BH?") == [0, 1, 2]
  expect allowed("BHZ !BHZ") == []
  expect allowed("!L !10???") == [0, 2, 3, 4]
}

test "anything else isn't a selector" {
  expect parse(each("", "!", "!!BHZ", "BH", "0BHZ", "BH*", "BHZ.", "BHZ.X", "X", "B.D")) is none
  expect parse(each("00BHZD", "00BHZ-D", "00BHZ.DD", "B.Z.D", "BÉ")) is none
}

test "no text makes the parser panic" (text: Text) { _ = parse(text) }
