// Session passwords. Only this module can look inside one, and nothing here gives one back.

sealed Hidden

// `line` is where the list of peers has it.
pub type Password { pub readonly line: Int, hidden: Hidden<List<u8>> }

pub fn Password.new(line: Int, bytes: [u8]) -> Password {
  claim result.line == line and result.bytes() == bytes

  Password { line, hidden: Hidden(copy bytes) }
}

fn Password.bytes(self) -> [u8] { reveal @hidden }

pub spec fn Password.equals(self, secret: [u8]) -> Bool { @bytes() == secret }

pub spec fn Password.is_in(self, text: [u8]) -> Bool { gives_away(text, @bytes()) }

// The text has the secret as it is, or one of its lines has it percent-encoded.
pub spec fn gives_away(text: [u8], secret: [u8]) -> Bool {
  text.contains(secret) or any line in text.parts('\n') { encodes(line, secret) }
}

// The line has the secret once it has been percent-decoded, one or more times. The last round
// may be a URL's query, in which a plus stands for a space.
spec fn encodes(line: [u8], secret: [u8]) -> Bool {
  decreases line.size

  decoded = line.percent_decoded_leniently(false)
  decoded.size < line.size
    and (decoded.contains(secret)
      or decoded.percent_decoded_leniently(true).contains(secret)
      or encodes(decoded, secret))
}

// Unlike a reference, a typed word may have a plus for a space and no other encoding.
spec fn is_readable(text: [u8], secret: [u8]) -> Bool {
  opaque
  gives_away(text, secret) or gives_away(text.percent_decoded_leniently(true), secret)
}

// An error quotes this word of this line, and would otherwise be `plain`. The secret isn't in the
// word, and is only in that error if it's in both. If it's on the line, the word has no part of it.
pub spec fn keeps_secret(secret: [u8], line: [u8], word: [u8], quoting: [u8], plain: [u8]) -> Bool {
  opaque
  not is_readable(word, secret)
    and (not is_readable(quoting, secret) or is_readable(plain, secret))
    and if is_readable(line, secret) {
      every part in secret.word_list() { not word.contains(part) }
    }
}

pub spec fn Password.is_kept(self, line: [u8], word: [u8], quoting: [u8], plain: [u8]) -> Bool {
  keeps_secret(@bytes(), line, word, quoting, plain)
}

pub fn Password.can_be_read_in(self, text: [u8]) -> Bool {
  claim result == is_readable(text, @bytes())

  Scanner([self]).can_read_any_in(text)
}

// Says whether the text contains any of the words that the password is made of.
pub fn Password.has_part_in(self, text: [u8]) -> Bool {
  claim result == any part in @bytes().word_list() { text.contains(part) }

  @bytes().words().any(part => text.contains(part))
}

// Searches a text for many passwords in one pass.
pub type Scanner { pub readonly passwords: List<read Password>, width: Size, hidden: Hidden<Index> }
  claim every password in @passwords { is_indexed(password, @width, index_in(@hidden)) }
  claim lists_only(index_in(@hidden), @passwords)

// Any number of passwords may begin alike, so the search tries their sizes, and not each one.
data Index {
  sizes: Map<List<u8>, List<Size>>,  // of the passwords that begin with these `width` bytes
  lines: Map<List<u8>, Int>,         // the first line that has this password
}

fn index_in(hidden: Hidden<Index>) -> read Index { reveal hidden }

spec fn is_indexed(password: Password, width: Size, index: Index) -> Bool {
  width <= password.bytes().size
    and index.lines.has(password.bytes())
    and index.sizes.get(password.bytes()[..width]) is some(sizes)
    and any size in sizes { size == password.bytes().size }
}

spec fn lists_only(index: Index, passwords: [read Password]) -> Bool {
  every secret, line in index.lines {
    any password in passwords { password.line == line and password.bytes() == secret }
  }
}

pub fn Scanner.new(take passwords: List<read Password>) -> Scanner {
  claim identical(result.passwords, old passwords)

  width = passwords.map(password => password.bytes().size).min() else 0
  var index = Index { sizes: Map(), lines: Map() }
  for password in passwords {
    secret = password.bytes()
    index.sizes.get_or_insert(secret[..width], []).push_unique(secret.size)
    if not index.lines.has(secret) { index.lines[secret] = password.line }
  }

  Scanner { passwords, width, hidden: Hidden(index) }
}

// Returns the line of a password that the text gives away, or none if there's no such password.
pub fn Scanner.find(self, text: [u8]) -> Int? {
  claim if result is none {
    every password in @passwords { not password.is_in(text) }
  }

  claim if result is some(line) {
    any password in @passwords { password.line == line and password.is_in(text) }
  }

  if @find_exact(text) is some(line) { return line }
  if not text.has('%') { return none }
  for text_line in text.split('\n') {
    if @find_encoded(text_line) is some(line) { return line }
  }

  none
}

pub fn Scanner.can_read_any_in(self, text: [u8]) -> Bool {
  claim result == any password in @passwords { is_readable(text, password.bytes()) }

  @find(text) is not none or @find(text.percent_decode_lenient(plus_is_space: true)) is not none
}

// One round isn't enough, since a URL has its password encoded already, and a reference to that
// URL encodes it again.
fn Scanner.find_encoded(self, text: [u8]) -> Int? {
  claim if result is none {
    every password in @passwords { not encodes(text, password.bytes()) }
  }

  claim if result is some(line) {
    any password in @passwords { password.line == line and encodes(text, password.bytes()) }
  }

  if not text.has('%') { return none }
  var rest = copy text
  loop {
    invariant every password in @passwords {
      encodes(text, password.bytes()) == encodes(rest, password.bytes())
    }

    decoded = rest.percent_decode_lenient()
    if decoded.size == rest.size { return none }
    if @find_exact(decoded) is some(line) { return line }
    if @find_exact(decoded.percent_decode_lenient(plus_is_space: true)) is some(line) {
      return line
    }

    rest = decoded
  }
}

fn Scanner.find_exact(self, text: [u8]) -> Int? {
  claim if result is none {
    every password in @passwords { not text.contains(password.bytes()) }
  }

  claim if result is some(line) {
    any password in @passwords { password.line == line and text.contains(password.bytes()) }
  }

  index = index_in(@hidden)
  for at in 0..text.size - @width + 1 {
    invariant every password in @passwords {
      every earlier in 0..at { not appears_at(text, password.bytes(), earlier) }
    }

    sizes = index.sizes.get(text[at..at + @width]) else continue
    for size in sizes {
      if size > text.size - at { continue }
      if index.lines.get(text[at..at + size]) is some(line) { return line }
    }
  }

  none
}
