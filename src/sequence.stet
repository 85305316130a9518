// Sequence numbers. The server gives each station's records numbers that never wrap around, and
// clients see just their low 24 bits.

pub const modulus = 1 << 24

pub type Sequence = Int where 0 <= it < modulus

pub fn of_number(number: Int) -> Sequence { number.floor_mod(modulus) }

pub fn format(sequence: Sequence) -> Text { sequence.hex(6).upper_ascii() }

expect format(of_number(0x1A)) == "00001A"
expect format(of_number(0xFFFFFF)) == "FFFFFF"
expect format(of_number(0x1000000)) == "000000"
