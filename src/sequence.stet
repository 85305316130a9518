// Sequence numbers. The server gives each station's records numbers that never wrap around, and
// clients see just their low 24 bits.

pub const modulus = 1 << 24

pub type Sequence = Int where 0 <= it < modulus

pub fn of_number(number: Int) -> Sequence { number.floor_mod(modulus) }

// Returns the highest number up to `limit` that a client would see as `sequence`.
pub fn latest_number(sequence: Sequence, limit: Int) -> Int {
  claim limit - modulus < result <= limit and of_number(result) == sequence

  limit - (limit - sequence).floor_mod(modulus)
}

// Returns true if `digits` are the six capital hexadecimal digits of `number`'s low 24 bits.
pub spec fn spells(digits: [u8], number: Int) -> Bool {
  digits.size == 6
    and (every digit in digits { digit is '0'..='9' | 'A'..='F' })
    and value_of_digits(digits, 16) == number.floor_mod(1 << 24)
}

// Reads upper-case hexadecimal. Some clients put 0x first, and some add one to FFFFFF without
// wrapping around.
pub fn parse(text: Str) -> Sequence? {
  claim result == match text.trim_prefix("0X").parse_digits(16) {
    some(number) if number <= 1 << 24 => some(number.floor_mod(1 << 24))
    else => none
  }

  // The digits in a packet's header read back as that packet's number.
  claim every number: Int {
    if spells(text, number) { result == number.floor_mod(1 << 24) }
  }

  number = try text.trim_prefix("0X").parse_digits(16)
  if number > modulus { return none }
  of_number(Int(number))
}

pub fn format(sequence: Sequence) -> Text {
  claim spells(result, sequence)

  sequence.hex(6).upper_ascii()
}

expect format(of_number(0x1A)) == "00001A"
expect format(of_number(0xFFFFFF)) == "FFFFFF"
expect format(of_number(0x1000000)) == "000000"

expect latest_number(5, 5) == 5
expect latest_number(0xFFFFFE, 0x1000003) == 0xFFFFFE
expect latest_number(1, 0x1000003) == 0x1000001
expect latest_number(4, 0x1000003) == 4

expect parse(each("00001A", "1A", "0X1A")) == 0x1A
expect parse("1000000") == 0
expect parse(each("", "0X", "-1", "1G", "1000001", "FFFFFFFFFFFFFFFFF")) is none
