// Selectors, the patterns by which a client narrows a station to some of its streams.
import ./label { Stream }

const wildcard: u8 = '?'
const name_characters = ascii_set_where(c => c is 'A'..='Z' | '0'..='9' | '-' | '?')

// The pattern has a character for each of a Stream's.
pub data Selector { is_negative: Bool, pattern: [u8; 6] }

// Reads LLCCC.T, LLCCC, CCC.T, CCC or T, which may follow a `!`. What's left out matches anything.
pub fn parse(text: Str) -> Selector? {
  claim if result is some(selector) {
    written = text.bytes[Int(selector.is_negative)..]
    selector.is_negative == text.starts_with("!")
      and selector.pattern == match written.size {
        1 => "?????" + written
        3 => "??" + written + "?"
        5 if written[3] == '.' => "??" + written[..3] + written[4..]
        5 => written + "?"
        else => written[..5] + written[6..]
      }
  }

  body = text.trim_prefix("!")
  full = match body.size {
    1 => "?????.{body}"
    3 => "??{body}.?"
    5 if body.has('.') => "??{body}"
    5 => "{body}.?"
    else => "{body}"
  }

  [l1, l2, c1, c2, c3, '.', record_type] = full.bytes else return none
  if not full.bytes[..5].all(c => name_characters.has(c)) { return none }
  if record_type != wildcard and not label.record_types.has(record_type) { return none }
  Selector { is_negative: text.starts_with("!"), pattern: [l1, l2, c1, c2, c3, record_type] }
}

spec fn fits(selector: Selector, stream: Stream) -> Bool {
  every i in 0..6 {
    selector.pattern[i] == '?' or selector.pattern[i] == stream.characters[i]
  }
}

fn Selector.matches(self, stream: Stream) -> Bool {
  claim result == fits(self, stream)

  for i in 0..6 {
    if @pattern[i] != wildcard and @pattern[i] != stream.characters[i] { return false }
  }

  true
}

// A stream has to match a positive selector, if there are any, and no negative one.
pub spec fn is_selected(selectors: [Selector], stream: Stream) -> Bool {
  has_positive = any selector in selectors { not selector.is_negative }
  is_included = any selector in selectors { not selector.is_negative and fits(selector, stream) }
  is_excluded = any selector in selectors { selector.is_negative and fits(selector, stream) }
  (is_included or not has_positive) and not is_excluded
}

pub fn allows(selectors: [Selector], stream: Stream) -> Bool {
  claim result == is_selected(selectors, stream)

  if selectors.any(selector => selector.is_negative and selector.matches(stream)) { return false }
  selectors.all(selector => selector.is_negative)
    or selectors.any(selector => not selector.is_negative and selector.matches(stream))
}
