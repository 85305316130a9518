// The commands that a client sends, and how they're spelled.

pub type Command = hello | cat | bye | unknown

// Case doesn't matter, and nor does the amount of space between words.
pub fn parse(line: [u8]) -> Command {
  text = line.utf8_lossy().upper_ascii()
  match text.words().list() {
    ["HELLO"] => :hello
    ["CAT"] => :cat
    ["BYE"] => :bye
    else => :unknown
  }
}

expect parse(" hello ") == :hello
expect parse("HELLO THERE") == :unknown
expect parse([0xFF]) == :unknown
