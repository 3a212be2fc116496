// A community tag, such as 64500:666.

pub data Tag { high: u16, low: u16 }

pub Tag is Shown {
  fn text(self) -> Text { "{@high}:{@low}" }
}

spec fn is_half(digits: [u8]) -> Bool {
  digits.size > 0
    and digits.all(byte => '0' <= byte <= '9')
    and value_of_digits(digits, 10) <= 65535
}

// Says whether the text is two numbers from 0 to 65535, joined by a colon at this position.
pub spec fn is_tag_joined_at(text: [u8], colon: Int) -> Bool {
  0 <= colon < text.size
    and text[colon] == ':'
    and is_half(text[..colon])
    and is_half(text[colon + 1..])
}

pub fn parse(text: [u8]) -> Tag? {
  // Every tag is accepted, with the numbers that were written, and nothing else is.
  claim if result is not none {
    any colon in 0..text.size { is_tag_joined_at(text, colon) }
  }

  claim every colon in 0..text.size {
    if is_tag_joined_at(text, colon) {
      result is some(tag)
        and tag.high == value_of_digits(text[..colon], 10)
        and tag.low == value_of_digits(text[colon + 1..], 10)
    }
  }

  colon = try text.find(':')
  Tag { high: try parse_half(text[..colon]), low: try parse_half(text[colon + 1..]) }
}

fn parse_half(digits: [u8]) -> u16? {
  claim (result is not none) == is_half(digits)
  claim if result is some(number) { number == value_of_digits(digits, 10) }

  u16.of(try digits.parse_digits(10))
}
