import ./samples { station }

test "case and spacing don't matter" {
  expect parse(" hello ", "XX") == :hello
  expect parse("station  anmo\tiu", "XX") == :station(station("ANMO"))
}

test "STATION may leave out the network, but can't have wildcards" {
  expect parse("STATION ANMO", "IU") == :station(station("ANMO"))
  expect parse(each("STATION", "STATION * IU", "STATION A IU X", "STATION A*"), "IU")
    == :bad_station
}

test "DATA and FETCH may have a sequence number, and a time after that" {
  expect parse("DATA", "XX") == :start(:real_time, none)
  expect parse("FETCH 1A", "XX") == :start(:dial_up, 0x1A)
  expect parse(each("DATA 00001A", "data 0x1a", "DATA 1A 2027,01,06,4,30,00"), "XX")
    == :start(:real_time, 0x1A)
  expect parse(each("DATA -1", "DATA 1A 2027", "DATA 1A 1,1,1,1,1,1 X"), "XX") == :bad_start
}

test "anything else is unknown" {
  expect parse(each("HELLO THERE", "SELECT BH", "SELECT BHZ BHN"), "XX") == :unknown
  expect parse([0xFF], "XX") == :unknown
}

test "no line makes the parser panic" (line: List<u8>) { _ = parse(line, "XX") }
